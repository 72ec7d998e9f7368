// Puts a plan into the words that a teacher gets.
import json { Json }
import ./citation { VerseRange }
import ./coverage { Coverage, Unit }
import ./holdings { Holding, Stretch }
import ./lines { Covered, Missing, Outcome, times_listed }
import ./numbering { Verse, are_in_order, has_ends_in }
import ./plan { Plan, Volume, covers }
import ./reasons { Prospects }

// `passage`, `covered` and `missing` are in the teacher's own numbering.
pub data Answer is Json {
  passage: VerseRange,
  is_complete: Bool,
  volumes: List<Suggestion>,
  covered: List<Covered>,
  missing: List<Missing>,
}

pub data Suggestion is Json {
  key: Text,
  title: Text,
  shelf_mark: Text,
  edition: Text,
  references: List<Stretch>,  // What to read, in the volume's own numbering.
}

// Whether each of the volumes is among the suggestions.
spec fn shown(volumes: [Volume], suggestions: [Suggestion]) -> [Bool] {
  volumes.map(volume => suggestions.any(suggestion => suggestion.key == volume.key))
}

spec fn Suggestion.describes(self, volume: Volume) -> Bool {
  @key == volume.key
    and @title == volume.title
    and @shelf_mark == volume.shelf_mark
    and @edition == volume.edition
}

// The volumes that are taken cover each of the line's verses, and it names those that have some of
// it.
spec fn is_covered_truly(
  line: Covered,
  passage: [Verse],
  volumes: [Volume],
  is_taken: [Bool],
) -> Bool {
  has_ends_in(line.verses, passage) and every verse in passage {
    if line.verses.has(verse.at) {
      covers(volumes, is_taken, line.text, verse)
        and are_sources(line.volumes, volumes, is_taken, line.text, verse)
    }
  }
}

spec fn are_sources(
  keys: [Text],
  volumes: [Volume],
  is_taken: [Bool],
  text: Str,
  verse: Verse,
) -> Bool {
  every key: Text {
    keys.has(key) == any i in 0..min(volumes.size, is_taken.size) {
      is_taken[i] and volumes[i].key == key and any position: Int {
        verse.touches(position) and volumes[i].holding.holds(text, position)
      }
    }
  }
}

// All the available volumes together don't cover any of the line's verses, and it rightly says why.
spec fn is_missing_truly(line: Missing, passage: [Verse], volumes: [Volume]) -> Bool {
  has_ends_in(line.verses, passage) and every verse in passage {
    if line.verses.has(verse.at) {
      not covers(volumes, plan.availability(volumes), line.text, verse)
        and line.reason == reasons.reason_for(volumes, line.text, verse)
    }
  }
}

// Whether each of a verse's positions is in a suggested volume whose references reach all of it.
spec fn lead_to(suggestions: [Suggestion], volumes: [Volume], text: Str, verse: Verse) -> Bool {
  every position: Int {
    if verse.touches(position) {
      any suggestion in suggestions {
        any volume in volumes {
          suggestion.key == volume.key
            and volume.holding.holds(text, position)
            and volume.holding.is_reached(text, position, suggestion.references)
        }
      }
    }
  }
}

// Whether each verse of a reference shares a position with a verse of the passage that's covered.
spec fn is_needed(
  reference: Stretch,
  holding: Holding,
  passage: [Verse],
  volumes: [Volume],
) -> Bool {
  every own in holding.numbering.verses {
    if reference.verses.has(own.at) {
      any verse in passage {
        covers(volumes, plan.availability(volumes), reference.text, verse)
          and any position: Int { own.touches(position) and verse.touches(position) }
      }
    }
  }
}

// The claims speak only of the answer, and not of the plan that it was made from.
pub fn find(passage: [Verse], texts: [Text], volumes: [Volume]) -> Answer {
  require not passage.is_empty()
  require every i in 1..volumes.size { volumes[i - 1].key < volumes[i].key }
  proved require are_in_order(passage)
  proved require are_distinct(texts)

  claim result.passage.first == passage[0].at
    and result.passage.last == passage[passage.size - 1].at

  // Each verse of each text is in exactly one line, and each line is true.
  claim every text in texts {
    every verse in passage {
      times_listed(result.covered, result.missing, text, verse.at) == 1
    }
  }

  claim every line in result.covered {
    texts.has(line.text)
      and is_covered_truly(line, passage, volumes, shown(volumes, result.volumes))
  }

  claim every line in result.missing {
    texts.has(line.text) and is_missing_truly(line, passage, volumes)
  }

  claim result.is_complete == every text in texts {
    every verse in passage { covers(volumes, shown(volumes, result.volumes), text, verse) }
  }

  // Each suggestion is an available volume, and none is made twice.
  claim every suggestion in result.volumes {
    any volume in volumes { volume.is_available and suggestion.describes(volume) }
  }

  claim are_distinct(result.volumes.map(suggestion => suggestion.key))

  // Leaving any of them on the shelf loses a verse.
  claim every i, is_shown in shown(volumes, result.volumes) {
    if is_shown {
      any text in texts {
        any verse in passage {
          covers(volumes, shown(volumes, result.volumes), text, verse)
            and not covers(
              volumes,
              shown(volumes, result.volumes).with_item_at(i, false),
              text,
              verse,
            )
        }
      }
    }
  }

  // Following the references, the teacher reads all of each covered verse.
  claim every line in result.covered {
    every verse in passage {
      if line.verses.has(verse.at) { lead_to(result.volumes, volumes, line.text, verse) }
    }
  }

  // They never send her to a verse that she can't read, or that has nothing that she needs.
  claim every suggestion in result.volumes {
    every volume in volumes {
      if suggestion.key == volume.key {
        every reference in suggestion.references {
          texts.has(reference.text)
            and volume.holding.bears_out(reference)
            and is_needed(reference, volume.holding, passage, volumes)
        }
      }
    }
  }

  prove every i in 0..volumes.size {
    every j in i + 1..volumes.size { volumes[i].key < volumes[j].key }
  }

  chosen = plan.make(passage, texts, volumes)
  suggestions = suggest_chosen(volumes, texts, chosen)
  (covered, missing) = list_verses(passage, texts, volumes, chosen)
  prove shown(volumes, suggestions) == chosen.is_chosen
  prove every t, text in texts {
    every v, verse in passage {
      if chosen.is_covered[t][v] { lead_to(suggestions, volumes, text, verse) }
    }
  } by {
    references_lead_to(suggestions, volumes, texts, chosen.is_chosen, chosen.needed, t, verse)
  }

  prove every suggestion in suggestions {
    every volume in volumes {
      if suggestion.key == volume.key {
        are_references(suggestion.references, volume.holding, texts, chosen.needed)
      }
    }
  }

  prove every volume in volumes {
    every suggestion in suggestions {
      if suggestion.key == volume.key {
        every reference in suggestion.references {
          is_needed(reference, volume.holding, passage, volumes)
        }
      }
    }
  } by {
    references_are_needed(
      suggestion.references, volume.holding, texts, chosen.needed, passage, volumes,
    )
  }

  Answer {
    passage: numbering.range_of(passage),
    is_complete: missing.is_empty(),
    volumes: suggestions,
    covered,
    missing,
  }
}

pub spec fn are_distinct(names: [Text]) -> Bool {
  every i in 0..names.size {
    every j in i + 1..names.size { names[i] != names[j] }
  }
}

fn list_verses(
  passage: [Verse],
  texts: [Text],
  volumes: [Volume],
  chosen: Plan,
) -> (List<Covered>, List<Missing>) {
  proved require are_in_order(passage) and are_distinct(texts)
  proved require chosen.is_chosen.size == volumes.size and chosen.is_covered.size == texts.size
  proved require every row in chosen.is_covered { row.size == passage.size }
  proved require every t, text in texts {
    every v, verse in passage {
      chosen.is_covered[t][v] == covers(volumes, chosen.is_chosen, text, verse)
        and chosen.is_covered[t][v] == covers(volumes, plan.availability(volumes), text, verse)
    }
  }

  claim every text in texts {
    every verse in passage { times_listed(result.0, result.1, text, verse.at) == 1 }
  }

  claim every line in result.0 {
    texts.has(line.text) and is_covered_truly(line, passage, volumes, chosen.is_chosen)
  }

  claim every line in result.1 {
    texts.has(line.text) and is_missing_truly(line, passage, volumes)
  }

  sources = Sources.of(volumes, chosen.is_chosen, texts)
  prospects = Prospects.of(volumes, texts)
  var covered = List<Covered>(), missing = List<Missing>()
  for t, text in texts {
    invariant every u, other in texts {
      every verse in passage {
        times_listed(covered, missing, other, verse.at) == if u < t { 1 } else { 0 }
      }
    }

    outcomes = List.filled_by(passage.size, v => {
      if chosen.is_covered[t][v] {
        Outcome.covered(sources.keys_with(t, passage[v]))
      } else {
        :missing(prospects.why_missing(t, passage[v]))
      }
    })

    (covered_lines, missing_lines) = lines.join(text, passage, outcomes)
    covered.append(covered_lines)
    missing.append(missing_lines)
  }

  (covered, missing)
}

// The key of each chosen volume, and what it has.
data Source { key: Text, coverage: Coverage }
data Sources { all: List<Source> }

fn Sources.of(volumes: [Volume], is_chosen: [Bool], texts: [Text]) -> Sources {
  require is_chosen.size == volumes.size
  claim every t, text in texts {
    every verse: Verse {
      are_sources(result.keys_with(t, verse), volumes, is_chosen, text, verse)
    }
  }

  var all = List<Source>()
  for i, volume in volumes {
    // The sources have just what the chosen volumes so far do.
    invariant every key: Text {
      every unit: Unit {
        if unit.text < texts.size {
          (any source in all { source.key == key and source.coverage.has(unit) }) == any j in 0..i {
            is_chosen[j]
              and volumes[j].key == key
              and volumes[j].holding.holds(texts[unit.text], unit.position)
          }
        }
      }
    }

    if is_chosen[i] {
      all.push(Source { key: volume.key, coverage: plan.coverage_of(volume.holding, texts) })
    }
  }

  Sources { all }
}

fn Sources.keys_with(self, text: Size, verse: Verse) -> List<Text> {
  claim every key: Text {
    result.has(key) == any source in @all {
      source.key == key and any position: Int {
        verse.touches(position) and source.coverage.has(Unit { text, position })
      }
    }
  }

  @all.filter_map(source => if source.coverage.has_part_of(text, verse) {
    source.key
  } else {
    none
  })
}

fn suggest_chosen(volumes: [Volume], texts: [Text], chosen: Plan) -> List<Suggestion> {
  proved require chosen.is_chosen.size == volumes.size
  proved require every i in 0..volumes.size {
    every j in i + 1..volumes.size { volumes[i].key != volumes[j].key }
  }

  claim shown(volumes, result) == chosen.is_chosen
  claim every suggestion in result {
    any i, volume in volumes {
      chosen.is_chosen[i]
        and suggestion.describes(volume)
        and are_references(suggestion.references, volume.holding, texts, chosen.needed)
    }
  }

  claim are_distinct(result.map(suggestion => suggestion.key))

  var suggestions = List<Suggestion>()
  for i, volume in volumes {
    invariant every suggestion in suggestions {
      any j in 0..i {
        chosen.is_chosen[j]
          and suggestion.describes(volumes[j])
          and are_references(suggestion.references, volumes[j].holding, texts, chosen.needed)
      }
    }

    invariant every j in 0..i {
      if chosen.is_chosen[j] {
        any suggestion in suggestions { suggestion.key == volumes[j].key }
      }
    }

    if chosen.is_chosen[i] { suggestions.push(suggest(volume, texts, chosen.needed)) }
  }

  suggestions
}

// Whether these references lead to all that the volume has of what's needed, and to nothing else.
spec fn are_references(
  references: [Stretch],
  holding: Holding,
  texts: [Text],
  needed: Coverage,
) -> Bool {
  (every reference in references {
    holding.bears_out(reference) and any t in 0..min(texts.size, needed.by_text.size) {
      reference.text == texts[t] and holding.has_only_wanted(reference, needed.by_text[t])
    }
  })
    and every t, text in texts {
      every position: Int {
        if needed.has(Unit { text: t, position }) and holding.holds(text, position) {
          holding.is_reached(text, position, references)
        }
      }
    }
}

fn suggest(volume: Volume, texts: [Text], needed: Coverage) -> Suggestion {
  claim result.describes(volume)
    and are_references(result.references, volume.holding, texts, needed)

  Volume { key, title, shelf_mark, edition, holding, .. } = volume
  var references = List<Stretch>()
  for t, text in texts {
    invariant are_references(references, holding, texts[..t], needed)

    references.append(holding.references(text, needed.by_text[t]))
  }

  Suggestion { key, title, shelf_mark, edition, references }
}

proof fn references_lead_to(
  suggestions: [Suggestion],
  volumes: [Volume],
  texts: [Text],
  is_chosen: [Bool],
  needed: Coverage,
  t: Size,
  verse: Verse,
) {
  require t < texts.size,
    is_chosen.size == volumes.size,
    covers(volumes, is_chosen, texts[t], verse)
  require every position: Int {
    if verse.touches(position) { needed.has(Unit { text: t, position }) }
  }

  require every i, volume in volumes {
    if is_chosen[i] {
      any suggestion in suggestions {
        suggestion.key == volume.key
          and are_references(suggestion.references, volume.holding, texts, needed)
      }
    }
  }

  claim lead_to(suggestions, volumes, texts[t], verse)
}

proof fn references_are_needed(
  references: [Stretch],
  holding: Holding,
  texts: [Text],
  needed: Coverage,
  passage: [Verse],
  volumes: [Volume],
) {
  require are_references(references, holding, texts, needed)
  require every t, text in texts {
    every position: Int {
      if needed.has(Unit { text: t, position }) {
        any verse in passage {
          verse.touches(position) and covers(volumes, plan.availability(volumes), text, verse)
        }
      }
    }
  }

  claim every reference in references { is_needed(reference, holding, passage, volumes) }
}
