// Measures a search as it's loaded, and refuses one that's too large. README.md gives the measure.
// A search's time and memory go by its size, so count anything new that it has to go through.
import error
import ./citation { VerseRange }
import ./numbering { Numbering, Verse }
import ./passage { Passage }

pub const max_search_size = 4_000_000

// What each of these counts for, where a verse counts for 1.
pub const stretch_size = 20  // Apart from its verses.
pub const volume_size = 200
pub const page_size = 5  // A missing page.
pub const run_size = 20  // Apart from its verses.
const candidate_size = 1_000

pub type Allowance { left: Size }

pub fn Allowance.new(limit: Size) -> Allowance { Allowance { left: limit } }

pub fn Allowance.spend(edit self, size: Size) {
  claim fails == (size > old @left)
  claim if succeeds { @left == old @left - size }

  if size > @left {
    fail error.bad_request(
      "this search is too large: ask for a shorter passage or fewer texts",
      code: "too_large",
    )
  }

  @left -= size
}

// Returns a limit for a statement whose rows each have this size. If the limit leaves any row out,
// then those that come can't be paid for, so a search never goes on with just some of them.
pub fn Allowance.row_limit(self, each: Size) -> Int {
  require each > 0
  claim result * each > @left

  @left / each + 1
}

// Reads and pays for all of a statement's rows, or refuses the search. `fetch` is given its limit.
pub fn Allowance.spend_on_rows<T>(
  edit self,
  each: Size,
  fetch: fn(Int) -> List<T> fails error.Error,
) -> List<T> {
  rows = fetch(@row_limit(each))
  @spend(rows.size * each)
  rows
}

// Adds up the verses of the part of a map that was loaded, and those in each of some stretches.
pub fn size_of_verses(
  map: Numbering,
  stretches: [VerseRange],
  edition: Str,
  passage: Passage,
) -> Size {
  var before: List<Size> = [0]
  for w, verse in map.verses { before.push(before[w] + size_of(verse, edition, passage)) }

  before[map.verses.size] + stretches.sum(range => {
    (from, to) = map.locate(range)
    before[to] - before[from]
  })
}

// What a language's candidate counts for in one edition, besides its stretches. Each candidate
// takes a quick pass of its own over the search's volumes, stretches and verses. Named texts do
// too, but there are at most 31 of those.
pub fn size_of_candidate(
  map: Numbering,
  edition: Str,
  passage: Passage,
  volumes: Size,
  stretches: Size,
) -> Size {
  verses = passage.verses.size + size_of_verses(map, [], edition, passage)
  candidate_size + volumes + (stretches + verses) / 20
}

fn size_of(verse: Verse, edition: Str, passage: Passage) -> Size {
  span = verse.positions else return 1
  if edition == passage.edition { return span.size() }

  var size = 0
  for position in span.first..=span.last { size += max(passage.verses_at(position).size, 1) }
  size
}
