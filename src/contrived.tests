// Catalogs that come near the limit on a search's size, and whose volumes overlap in ways that make
// them hard to choose among. Choosing mustn't take much more than a pass or two over each.
import bitset { BitSet }
import random { Rng }
import tasks
import ./answer
import ./citation { Ref, Span, VerseRange }
import ./holdings { Holding, Stretch, Volume }
import ./passage { Passage }
import ./samples { numbering_of }
import ./wishes { Wish }

// Some verses of a text, by their indexes in the volumes' edition. Volumes vie for the first 2,000
// in `jps`, and have the other 48,000 in commentaries.
data Held { text: Text, from: Int, count: Int }

const contested = 2_000
const commentaries: List<Text> = List.filled_by(30, i => "t{i}")

fn in_jps(from: Int, count: Int) -> Held { Held { text: "jps", from, count } }

// Hands out verses of the commentaries that no volume has yet.
type Fresh { text: Int = 0, from: Int = contested }

fn Fresh.next(edit self, count: Int) -> Held {
  if @from + count > 50_000 { self = Fresh { text: @text + 1 } }
  @from += count
  Held { text: commentaries[@text], from: @from - count, count }
}

type Layout = stairs | twins | chain | windows | overlaps | scraps

// Returns what each volume has. Between them they have all of the contested verses.
fn contents_of(layout: Layout, edit rng: Rng) -> List<List<Held>> {
  var fresh = Fresh {}, shelf = List<List<Held>>()
  match layout {
    // Each volume that's picked takes just a little from every copy.
    :stairs => {
      for j in 0..1_400 { shelf.push([in_jps(j, 1), fresh.next(1_400 - j)]) }
      for _ in 0..1_500 { shelf.push([in_jps(0, 1_400)]) }
      shelf.push([in_jps(1_400, 600)])
    }
    // Each verse is in eight volumes, which have nothing else.
    :twins => for j in 0..8 * contested { shelf.push([in_jps(j / 8, 1)]) }
    // The first of each three can take the second's place, but only once the one before it has.
    :chain => {
      var link = in_jps(0, 1)
      for _ in 0..4_000 {
        (own, spare, next) = (fresh.next(1), fresh.next(1), fresh.next(1))
        shelf.push([copy own, copy next])
        shelf.push([own, link, copy spare])
        shelf.push([spare, fresh.next(1)])
        link = next
      }

      _ = shelf[shelf.size - 3].pop()
      shelf.push([in_jps(0, contested)])
    }
    :windows => for j in 0..4_000 {
      (from, length) = (j / 2, 1 + rng.below(1_000))
      shelf.push([in_jps(from, min(length, contested - from)), fresh.next(1 + rng.below(3) * 100)])
    }
    :overlaps => {
      shelf.push([in_jps(0, contested)])
      for _ in 0..1_500 {
        shelf.push(List.filled_by(4, _ => {
          Held {
            text: commentaries[rng.below(8)],
            from: contested + rng.below(47_000),
            count: 1 + rng.below(1_000),
          }
        }))
      }
    }
    :scraps => for j in 0..4_000 {
      shelf.push(
        List.filled_by(20, k => in_jps(if k == 0 { j / 2 } else { rng.below(contested) }, 1))
      )
    }
  }

  shelf
}

// The contested verses are as many cited ones, or parts of one, or shares of one position.
type Division = verses | parts | shares

fn map_of(contested_run: Str) -> Text {
  rest = List.filled_by(24, c => "{c + 2}:1-2000={(c + 1) * 2_000 + 1}-{(c + 2) * 2_000}")
  "{contested_run} {rest.join(" ")}"
}

fn verse_at(index: Int) -> Ref { Ref { chapter: index / 2_000 + 1, verse: index % 2_000 + 1 } }

test "a search near the size limit is answered within 10 seconds, however its volumes overlap" {
  set_time_limit(120s)
  (layout, division, is_shuffled) = (each(Layout.all), each(Division.all), each(false, true))
  (hers, theirs) = match division {
    :verses => ("1:1-2000=1-2000", "1:1-2000=1-2000")
    :parts => ("1:1=1-2000", "1:1-2000=1-2000")
    :shares => ("1:1=1", "1:1-2000=1")
  }

  var rng = random.new(1), shelf = contents_of(layout, edit rng)
  if is_shuffled { rng.shuffle(edit shelf) }
  numbering = Frozen.of(numbering_of(map_of(theirs)))
  volumes = List.filled_by(shelf.size, i => {
    stretches = shelf[i].map(held => {
      verses = VerseRange { first: verse_at(held.from), last: verse_at(held.from + held.count - 1) }
      Stretch { text: held.text, verses, pages: Span { first: 1, last: 1 } }
    })

    key = "v{i.zero_pad(5)}"
    holding = Holding { numbering, stretches, missing_pages: BitSet() }
    Volume { key, title: key, shelf_mark: key, edition: "theirs", is_available: true, holding }
  })

  passage = Passage.of("hers", numbering_of(map_of(hers)).verses)
  wishes = commentaries.map(Wish.named) + [Wish { language: "en", candidates: ["jps", "kjv"] }]
  found = tasks.isolated(
    limits: tasks.Limits { cpu: :total(10s) },
    () => answer.find(passage, wishes, volumes, []),
  )

  expect found.missing.all(line => line.verses.last.chapter > 1 or line.language is none)
  expect found.covered.any(line => line.language is not none)

  // However long the ties would take to settle, they go to the first keys.
  chosen = found.volumes.map(volume => volume.key[1..].to_int() else panic("not a key"))
  if layout == :twins {
    expect chosen
      == List
        .filled_by(shelf.size, i => i)
        .sorted_by(i => shelf[i][0].from)
        .chunks(8)
        .map(twins => twins[0])
        .sorted()
  } else if layout == :chain and not is_shuffled {
    expect chosen == List.filled_by(shelf.size, i => i).filter(i => i % 3 != 1)
  }
}
