// Puts a plan into the words that a teacher gets.
import json { Json }
import ./citation { VerseRange }
import ./coverage { Coverage }
import ./holdings { Stretch }
import ./lines { Covered, Missing, Outcome }
import ./numbering { Verse, are_in_order }
import ./plan { Volume }
import ./reasons { Prospects }

// `passage`, `covered` and `missing` are in the teacher's own numbering.
pub data Answer is Json {
  passage: VerseRange,
  is_complete: Bool,
  volumes: List<Suggestion>,
  covered: List<Covered>,
  missing: List<Missing>,
}

pub data Suggestion is Json {
  key: Text,
  title: Text,
  shelf_mark: Text,
  edition: Text,
  references: List<Stretch>,  // What to read, in the volume's own numbering.
}

// A chosen volume, and what it has.
data Source { key: Text, coverage: Coverage }

pub fn find(passage: [Verse], texts: [Text], volumes: [Volume]) -> Answer {
  require not passage.is_empty()
  proved require are_in_order(passage)

  chosen = plan.make(passage, texts, volumes)
  var suggestions = List<Suggestion>(), sources = List<Source>()
  for i, volume in volumes {
    if not chosen.is_chosen[i] { continue }
    suggestions.push(suggest(volume, texts, chosen.needed))
    sources.push(Source { key: volume.key, coverage: plan.coverage_of(volume.holding, texts) })
  }

  prospects = Prospects.of(volumes, texts)
  var covered = List<Covered>(), missing = List<Missing>()
  for t, text in texts {
    outcomes = List.filled_by(passage.size, v => {
      if chosen.is_covered[t][v] {
        Outcome.covered(keys_with(sources, t, passage[v]))
      } else {
        :missing(prospects.why_missing(t, passage[v]))
      }
    })

    (covered_lines, missing_lines) = lines.join(text, passage, outcomes)
    covered.append(covered_lines)
    missing.append(missing_lines)
  }

  Answer {
    passage: numbering.range_of(passage),
    is_complete: missing.is_empty(),
    volumes: suggestions,
    covered,
    missing,
  }
}

fn suggest(volume: Volume, texts: [Text], needed: Coverage) -> Suggestion {
  Volume { key, title, shelf_mark, edition, holding, .. } = volume
  var references = List<Stretch>()
  for t, text in texts {
    references.append(holding.references(text, needed.by_text[t]))
  }

  Suggestion { key, title, shelf_mark, edition, references }
}

fn keys_with(sources: [Source], text: Size, verse: Verse) -> List<Text> {
  sources.filter_map(source => if source.coverage.has_part_of(text, verse) {
    source.key
  } else {
    none
  })
}
