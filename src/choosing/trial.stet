// A set of volumes that's being tried out, and what it still lacks for all of the wishes. Volumes
// can be added as well as put back, where a WishCover can only lose them.
import /src/text_cover { TextCover }
import /src/wish_cover { WishCover }
import ./divisions { Divisions }

// Here a verse is a cited verse for one wish. They're numbered wish by wish.
pub type Trial {
  pub readonly wish_covers: [WishCover],
  pub readonly divisions: read Divisions,
  texts_in: List<List<(Size, Size)>>,  // For each volume, the wishes and candidates that it has.
  progress: List<List<Progress>>,      // For each wish, and each candidate.
  // For each verse, the volumes of the cited edition and the candidates that have it.
  ways: List<Int>,
  is_wanted: List<Bool>,  // For each verse, whether its WishCover covers it.
  lacking: Int,           // How many of those have no way.
  pub readonly is_taken: List<Bool>,
  pub readonly steps: Int = 0,  // A measure of the work done so far.
}

// What the volumes of other editions have between them of one text.
data Progress {
  editions: Map<Text, Held> = Map(),
  suppliers: Counts = Map(),  // For each position, the editions that complete it.
  amounts: Counts = Map(),    // For each cited verse, its positions that are supplied.
}

// How many volumes can read each of an edition's verses, and how many of those with a reader are at
// each position.
data Held { readers: Counts = Map(), at_position: Counts = Map() }

type Counts = Map<Int, Int>

// The aim is to cover all that `wish_covers` do, with only some of the volumes that they have
// taken.
pub fn Trial.of(wish_covers: [WishCover], divisions: Divisions, is_taken: [Bool]) -> Trial {
  var texts_in = List.filled(is_taken.size, List<(Size, Size)>())
  for wish_index, of_wish in wish_covers {
    for c, of_text in of_wish.text_covers {
      for i, verses in of_text.supply.readable {
        if not verses.is_empty() { texts_in[i].push((wish_index, c)) }
      }
    }
  }

  is_wanted = wish_covers.flat_map(of_wish => of_wish.covered())
  var trial = Trial {
    wish_covers,
    divisions,
    texts_in,
    progress: wish_covers.map(of_wish => of_wish.text_covers.map(_ => Progress {})),
    ways: List.filled(is_wanted.size, 0),
    lacking: is_wanted.count(it => it),
    is_wanted,
    is_taken: is_taken.map(_ => false),
  }

  for i, is_in in is_taken {
    if is_in { trial.add(i) }
  }

  trial
}

// Whether the taken volumes cover all that's wanted.
pub fn Trial.is_complete(self) -> Bool { @lacking == 0 }

pub fn Trial.lacks(self, wish_index: Size, v: Size) -> Bool {
  verse = @number(wish_index, v)
  @is_wanted[verse] and @ways[verse] == 0
}

fn Trial.number(self, wish_index: Size, v: Size) -> Size {
  wish_index * @wish_covers[wish_index].passage.verses.size + v
}

// Returns the verses that the volume at an index could ever count toward, each once.
pub fn Trial.could_help_with(self, i: Size) -> List<Size> {
  var verses = List<Size>()
  for (wish_index, c) in @texts_in[i] {
    of_text = @wish_covers[wish_index].text_covers[c]
    if i >= of_text.supply.volumes.size { panic("every cover is of the same volumes") }
    for v in of_text.served_by_volume(i) { verses.push(@number(wish_index, v)) }
  }

  if not verses.is_sorted() { verses.sort() }
  verses.dedup()
  verses
}

// Whether the volume at an index has all that's lacking. It may have only the rest of a verse or a
// position, so what it has by itself doesn't tell.
pub fn Trial.is_completed_by(edit self, i: Size) -> Bool {
  @add(i)
  is_complete = @is_complete()
  _ = @put_back(i)
  is_complete
}

pub fn Trial.add(edit self, i: Size) {
  require not @is_taken[i]

  @is_taken[i] = true
  @lacking -= @change(i, 1).size
}

// Returns the verses that are lost.
pub fn Trial.put_back(edit self, i: Size) -> List<Size> {
  require @is_taken[i]

  @is_taken[i] = false
  lost = @change(i, -1)
  @lacking += lost.size
  lost
}

// Counts a volume in or out, and returns the verses that this gains or loses.
fn Trial.change(edit self, i: Size, step: Int) -> List<Size> {
  var changed = List<Size>()
  for (wish_index, c) in @texts_in[i] {
    of_text = @wish_covers[wish_index].text_covers[c]
    for v in @progress[wish_index][c].change(i, step, of_text, @divisions, edit @steps) {
      verse = @number(wish_index, v)
      if @is_wanted[verse] and crosses(edit @ways[verse], step, 1) { changed.push(verse) }
    }
  }

  changed
}

// Returns the indexes of the cited verses that gain or lose a way of being covered.
fn Progress.change(
  edit self,
  i: Size,
  step: Int,
  of_text: TextCover,
  divisions: Divisions,
  edit steps: Int,
) -> List<Size> {
  TextCover { passage, supply, cited_in, .. } = of_text
  volume = supply.volumes[i]
  steps += supply.readable[i].size
  if volume.edition == passage.edition { return cited_in[i] }

  edit held = @editions.get_or_insert(volume.edition, Held {})
  in_edition = divisions[volume.edition]
  var changed = List<Size>()
  for w in supply.readable[i] {
    span = volume.holding.numbering.verses[w].positions else continue
    if not crosses(edit held.readers.get_or_insert(w, 0), step, 1) { continue }
    steps += span.size()
    for position in span.first..=span.last {
      if not completes(edit held.at_position, position, step, in_edition[position]) { continue }
      if not crosses(edit @suppliers.get_or_insert(position, 0), step, 1) { continue }
      for v in passage.verses_at(position) {
        steps += 1
        whole = passage.verses[v].positions else panic("a verse at a position has one")
        if completes(edit @amounts, v, step, whole.size()) { changed.push(v) }
      }
    }
  }

  changed
}

// Adds to a count, and returns whether that takes it up to a mark, or down from it.
fn crosses(edit count: Int, step: Int, mark: Int) -> Bool {
  count += step
  (count >= mark) != (count - step >= mark)
}

// The same, for the parts that are had of a whole. Most wholes have one part, and need no count.
fn completes(edit parts: Counts, whole: Int, step: Int, size: Int) -> Bool {
  size == 1 or crosses(edit parts.get_or_insert(whole, 0), step, size)
}
