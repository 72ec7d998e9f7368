// The verses that a teacher cites, and ways to find them from a volume's own verses.
import ./citation { Ref }
import ./numbering { Verse, are_in_order }

pub type Passage {
  pub readonly edition: Text,  // The one whose numbering she follows.
  pub readonly verses: List<Verse>,
  by_position: Map<Int, List<Size>>,
}
  claim are_in_order(@verses)
  claim is_index(@by_position, @verses)

spec fn lists(by_position: Map<Int, List<Size>>, position: Int, v: Size) -> Bool {
  by_position.get(position) is some(indexes) and indexes.has(v)
}

spec fn is_index(by_position: Map<Int, List<Size>>, verses: [Verse]) -> Bool {
  every position: Int {
    every v: Size {
      lists(by_position, position, v) == (v < verses.size and verses[v].touches(position))
    }
  }
}

pub fn Passage.of(edition: Str, verses: [Verse]) -> Passage {
  proved require are_in_order(verses)
  claim result.edition == edition and result.verses == verses

  var by_position = Map<Int, List<Size>>()
  for v, verse in verses {
    span = verse.positions else continue
    for position in span.first..span.last + 1 {
      invariant every other: Int {
        every w: Size {
          lists(by_position, other, w)
            == if w < v {
              verses[w].touches(other)
            } else {
              w == v and span.first <= other < position
            }
        }
      }

      by_position.get_or_insert(position, []).push(v)
    }
  }

  Passage { edition, verses, by_position }
}

// Returns the indexes of the verses that have some or all of a position.
pub fn Passage.verses_at(self, position: Int) -> [Size] {
  claim every v: Size {
    result.has(v) == (v < @verses.size and @verses[v].touches(position))
  }

  @by_position.get(position) else []
}

pub fn Passage.index_of(self, at: Ref) -> Size? {
  claim if result is some(v) { v < @verses.size }
  claim every v, verse in @verses { (result == v) == (verse.at == at) }

  v = @verses.partition_point(verse => verse.at < at)
  if v < @verses.size and @verses[v].at == at { v } else { none }
}
