// How finely the editions divide the common sequence.
import /src/holdings { Volume }
import /src/numbering { Verse }

// For each edition, how many verses it puts at each position.
pub type Divisions = Map<Text, Map<Int, Int>>

// Counts for the editions of the volumes that are taken, apart from the one that's cited.
pub fn divisions_of(volumes: [Volume], is_taken: [Bool], cited: Str) -> Divisions {
  var divisions = Divisions()
  for i, volume in volumes {
    if not is_taken[i] or volume.edition == cited { continue }
    verses = volume.holding.numbering.verses
    _ = divisions.get_or_insert_by(volume.edition, () => count_by_position(verses))
  }

  divisions
}

pub fn count_by_position(verses: [Verse]) -> Map<Int, Int> {
  var counts = Map<Int, Int>()
  for verse in verses {
    span = verse.positions else continue
    for position in span.first..=span.last { counts.increment(position) }
  }

  counts
}
