// Decides which volumes to suggest for a passage, and which of its verses they cover.
import bitset { BitSet }
import ./cover
import ./coverage { Coverage, Unit }
import ./holdings { Holding }
import ./numbering { Verse }

pub data Volume {
  key: Text,
  title: Text,
  shelf_mark: Text,
  edition: Text,
  is_available: Bool,
  holding: Holding,
}

// Whether the volumes that are taken have, between them, all of a verse in one text.
pub spec fn covers(volumes: [Volume], is_taken: [Bool], text: Str, verse: Verse) -> Bool {
  verse.positions is not none and every position: Int {
    if verse.touches(position) {
      any i in 0..min(volumes.size, is_taken.size) {
        is_taken[i] and volumes[i].holding.holds(text, position)
      }
    }
  }
}

pub data Plan {
  is_chosen: List<Bool>,         // For each volume.
  is_covered: List<List<Bool>>,  // For each text, and each verse of the passage.
  needed: Coverage,              // The positions of the verses that are covered.
}

pub fn make(passage: [Verse], texts: [Text], volumes: [Volume]) -> Plan {
  claim result.is_chosen.size == volumes.size and result.is_covered.size == texts.size
  claim every row in result.is_covered { row.size == passage.size }

  // Each verse is said to be covered if the chosen volumes have all of it, and only then.
  claim every t, text in texts {
    every v, verse in passage {
      result.is_covered[t][v] == covers(volumes, result.is_chosen, text, verse)
    }
  }

  // Taking all of the available volumes wouldn't cover any more.
  claim every t, text in texts {
    every v, verse in passage {
      result.is_covered[t][v] == covers(volumes, availability(volumes), text, verse)
    }
  }

  claim every i, volume in volumes {
    if result.is_chosen[i] { volume.is_available }
  }

  // Leaving out any chosen volume loses a verse that was covered.
  claim every i in 0..volumes.size {
    if result.is_chosen[i] {
      any t, text in texts {
        any v, verse in passage {
          result.is_covered[t][v]
            and not covers(volumes, result.is_chosen.with_item_at(i, false), text, verse)
        }
      }
    }
  }

  claim every unit: Unit {
    result.needed.has(unit)
      == (unit.text < texts.size and any v, verse in passage {
        result.is_covered[unit.text][v] and verse.touches(unit.position)
      })
  }

  offers = offers_of(volumes, texts)
  on_offer = Coverage.union(offers)
  is_covered = covered_by(on_offer, passage, texts.size)

  // Part of a verse isn't worth a volume, so only the verses that can be had whole are needed.
  needed = positions_of(passage, is_covered)
  Plan { is_chosen: cover.choose(needed, offers), is_covered, needed }
}

pub spec fn availability(volumes: [Volume]) -> [Bool] { volumes.map(volume => volume.is_available) }

pub fn coverage_of(holding: Holding, texts: [Text]) -> Coverage {
  claim every unit: Unit {
    result.has(unit) == (unit.text < texts.size and holding.holds(texts[unit.text], unit.position))
  }

  Coverage { by_text: texts.map(text => holding.positions(text)) }
}

// An unavailable volume offers nothing.
fn offers_of(volumes: [Volume], texts: [Text]) -> List<Coverage> {
  claim result.size == volumes.size
  claim every i, volume in volumes {
    every unit: Unit {
      result[i].has(unit)
        == (volume.is_available
          and unit.text < texts.size
          and volume.holding.holds(texts[unit.text], unit.position))
    }
  }

  volumes.map(volume => if volume.is_available {
    coverage_of(volume.holding, texts)
  } else {
    Coverage {}
  })
}

fn covered_by(on_offer: Coverage, passage: [Verse], text_count: Size) -> List<List<Bool>> {
  claim result.size == text_count and every row in result { row.size == passage.size }
  claim every text in 0..text_count {
    every v, verse in passage { result[text][v] == on_offer.includes(text, verse) }
  }

  List.filled_by(text_count, text => passage.map(verse => on_offer.has_verse(text, verse)))
}

fn positions_of(passage: [Verse], is_covered: [List<Bool>]) -> Coverage {
  require every row in is_covered { row.size == passage.size }
  claim every unit: Unit {
    result.has(unit)
      == (unit.text < is_covered.size
        and any v, verse in passage { is_covered[unit.text][v] and verse.touches(unit.position) })
  }

  Coverage { by_text: is_covered.map(row => positions_in_row(passage, row)) }
}

fn positions_in_row(passage: [Verse], is_covered: [Bool]) -> BitSet {
  require is_covered.size == passage.size
  claim every position: Int {
    result.has(position) == any v, verse in passage { is_covered[v] and verse.touches(position) }
  }

  var positions = BitSet()
  for v, verse in passage {
    if is_covered[v] and verse.positions is some(span) {
      holdings.add_between(edit positions, span.first, span.last + 1)
    }
  }

  positions
}
