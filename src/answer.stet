// Puts a plan into the words that a teacher gets.
import json { Json }
import ./citation { VerseRange }
import ./coverage { Coverage }
import ./holdings { Stretch }
import ./numbering { Verse }
import ./plan { Volume }
import ./reasons { Prospects, Reason }

// `passage`, `covered` and `missing` are in the teacher's own numbering.
pub data Answer is Json {
  passage: VerseRange,
  is_complete: Bool,
  volumes: List<Suggestion>,
  covered: List<Covered>,
  missing: List<Missing>,
}

pub data Suggestion is Json {
  key: Text,
  title: Text,
  shelf_mark: Text,
  edition: Text,
  references: List<Stretch>,  // What to read, in the volume's own numbering.
}

// `volumes` has the key of each suggested volume that has some or all of each of these verses.
pub data Covered is Json { text: Text, verses: VerseRange, volumes: List<Text> }

pub data Missing is Json { text: Text, verses: VerseRange, reason: Reason }

// What became of one verse in one text.
type Outcome = covered(List<Text>) | missing(Reason)

// A chosen volume, and what it has.
data Source { key: Text, coverage: Coverage }

pub fn find(passage: [Verse], texts: [Text], volumes: [Volume]) -> Answer {
  require not passage.is_empty()

  chosen = plan.make(passage, texts, volumes)
  var suggestions = List<Suggestion>(), sources = List<Source>()
  for i, volume in volumes {
    if not chosen.is_chosen[i] { continue }
    suggestions.push(suggest(volume, texts, chosen.needed))
    sources.push(Source { key: volume.key, coverage: plan.coverage_of(volume.holding, texts) })
  }

  prospects = Prospects.of(volumes, texts)
  var covered = List<Covered>(), missing = List<Missing>()
  for t, text in texts {
    outcomes = List.filled_by(passage.size, v => {
      if chosen.is_covered[t][v] {
        Outcome.covered(keys_with(sources, t, passage[v]))
      } else {
        :missing(prospects.why_missing(t, passage[v]))
      }
    })

    var start = 0
    for alike in outcomes.chunks_by(outcome => outcome) {
      verses = numbering.range_of(passage[start..start + alike.size])
      start += alike.size
      match alike[0] {
        :covered(keys) => covered.push(Covered { text, verses, volumes: keys })
        :missing(reason) => missing.push(Missing { text, verses, reason })
      }
    }
  }

  Answer {
    passage: numbering.range_of(passage),
    is_complete: missing.is_empty(),
    volumes: suggestions,
    covered,
    missing,
  }
}

fn suggest(volume: Volume, texts: [Text], needed: Coverage) -> Suggestion {
  Volume { key, title, shelf_mark, edition, holding, .. } = volume
  var references = List<Stretch>()
  for t, text in texts {
    references.append(holding.references(text, needed.by_text[t]))
  }

  Suggestion { key, title, shelf_mark, edition, references }
}

fn keys_with(sources: [Source], text: Size, verse: Verse) -> List<Text> {
  sources.filter_map(source => if source.coverage.has_part_of(text, verse) {
    source.key
  } else {
    none
  })
}
