// Says of each verse, in each text, which volumes cover it or why it is missing.
import ./coverage { Coverage, Unit }
import ./lines { Covered, Missing, Outcome, times_listed }
import ./names { are_distinct }
import ./numbering { Verse, are_in_order, has_ends_in }
import ./plan { Plan, Volume, covers }
import ./reasons { Prospects }

// The volumes that are taken cover each of the line's verses, and it names those that have some of
// it.
pub spec fn is_covered_truly(
  line: Covered,
  passage: [Verse],
  volumes: [Volume],
  is_taken: [Bool],
) -> Bool {
  has_ends_in(line.verses, passage) and every verse in passage {
    if line.verses.has(verse.at) {
      covers(volumes, is_taken, line.text, verse)
        and are_sources(line.volumes, volumes, is_taken, line.text, verse)
    }
  }
}

spec fn are_sources(
  keys: [Text],
  volumes: [Volume],
  is_taken: [Bool],
  text: Str,
  verse: Verse,
) -> Bool {
  every key: Text {
    keys.has(key) == any i in 0..min(volumes.size, is_taken.size) {
      is_taken[i] and volumes[i].key == key and any position: Int {
        verse.touches(position) and volumes[i].holding.holds(text, position)
      }
    }
  }
}

// All the available volumes together don't cover any of the line's verses, and it rightly says why.
pub spec fn is_missing_truly(line: Missing, passage: [Verse], volumes: [Volume]) -> Bool {
  has_ends_in(line.verses, passage) and every verse in passage {
    if line.verses.has(verse.at) {
      not covers(volumes, plan.availability(volumes), line.text, verse)
        and line.reason == reasons.reason_for(volumes, line.text, verse)
    }
  }
}

pub fn list_verses(
  passage: [Verse],
  texts: [Text],
  volumes: [Volume],
  chosen: Plan,
) -> (List<Covered>, List<Missing>) {
  proved require are_in_order(passage) and are_distinct(texts)
  proved require chosen.is_chosen.size == volumes.size and chosen.is_covered.size == texts.size
  proved require every row in chosen.is_covered { row.size == passage.size }
  proved require every t, text in texts {
    every v, verse in passage {
      chosen.is_covered[t][v] == covers(volumes, chosen.is_chosen, text, verse)
        and chosen.is_covered[t][v] == covers(volumes, plan.availability(volumes), text, verse)
    }
  }

  claim every text in texts {
    every verse in passage { times_listed(result.0, result.1, text, verse.at) == 1 }
  }

  claim every line in result.0 {
    texts.has(line.text) and is_covered_truly(line, passage, volumes, chosen.is_chosen)
  }

  claim every line in result.1 {
    texts.has(line.text) and is_missing_truly(line, passage, volumes)
  }

  sources = Sources.of(volumes, chosen.is_chosen, texts)
  prospects = Prospects.of(volumes, texts)
  var covered = List<Covered>(), missing = List<Missing>()
  for t, text in texts {
    invariant every u, other in texts {
      every verse in passage {
        times_listed(covered, missing, other, verse.at) == if u < t { 1 } else { 0 }
      }
    }

    outcomes = List.filled_by(passage.size, v => {
      if chosen.is_covered[t][v] {
        Outcome.covered(sources.keys_with(t, passage[v]))
      } else {
        :missing(prospects.why_missing(t, passage[v]))
      }
    })

    (covered_lines, missing_lines) = lines.join(text, passage, outcomes)
    covered.append(covered_lines)
    missing.append(missing_lines)
  }

  (covered, missing)
}

// The key of each chosen volume, and what it has.
data Source { key: Text, coverage: Coverage }
data Sources { all: List<Source> }

fn Sources.of(volumes: [Volume], is_chosen: [Bool], texts: [Text]) -> Sources {
  require is_chosen.size == volumes.size
  claim every t, text in texts {
    every verse: Verse {
      are_sources(result.keys_with(t, verse), volumes, is_chosen, text, verse)
    }
  }

  var all = List<Source>()
  for i, volume in volumes {
    // The sources have just what the chosen volumes so far do.
    invariant every key: Text {
      every unit: Unit {
        if unit.text < texts.size {
          (any source in all { source.key == key and source.coverage.has(unit) }) == any j in 0..i {
            is_chosen[j]
              and volumes[j].key == key
              and volumes[j].holding.holds(texts[unit.text], unit.position)
          }
        }
      }
    }

    if is_chosen[i] {
      all.push(Source { key: volume.key, coverage: plan.coverage_of(volume.holding, texts) })
    }
  }

  Sources { all }
}

fn Sources.keys_with(self, text: Size, verse: Verse) -> List<Text> {
  claim every key: Text {
    result.has(key) == any source in @all {
      source.key == key and any position: Int {
        verse.touches(position) and source.coverage.has(Unit { text, position })
      }
    }
  }

  @all.filter_map(source => if source.coverage.has_part_of(text, verse) {
    source.key
  } else {
    none
  })
}
