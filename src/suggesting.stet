// The volumes that an answer suggests, and what to read in each.
import json { Json }
import ./coverage { Coverage, Unit }
import ./holdings { Holding, Stretch }
import ./names { are_distinct }
import ./numbering { Verse }
import ./plan { Plan, Volume, covers }

pub data Suggestion is Json {
  key: Text,
  title: Text,
  shelf_mark: Text,
  edition: Text,
  references: List<Stretch>,  // What to read, in the volume's own numbering.
}

// Whether each of the volumes is among the suggestions.
pub spec fn shown(volumes: [Volume], suggestions: [Suggestion]) -> [Bool] {
  volumes.map(volume => suggestions.any(suggestion => suggestion.key == volume.key))
}

pub spec fn Suggestion.describes(self, volume: Volume) -> Bool {
  @key == volume.key
    and @title == volume.title
    and @shelf_mark == volume.shelf_mark
    and @edition == volume.edition
}

// Whether each of a verse's positions is in a suggested volume whose references reach all of it.
pub spec fn lead_to(suggestions: [Suggestion], volumes: [Volume], text: Str, verse: Verse) -> Bool {
  every position: Int {
    if verse.touches(position) {
      any suggestion in suggestions {
        any volume in volumes {
          suggestion.key == volume.key
            and volume.holding.holds(text, position)
            and volume.holding.is_reached(text, position, suggestion.references)
        }
      }
    }
  }
}

// Whether each verse of a reference shares a position with a verse of the passage that's covered.
pub spec fn is_needed(
  reference: Stretch,
  holding: Holding,
  passage: [Verse],
  volumes: [Volume],
) -> Bool {
  every own in holding.numbering.verses {
    if reference.verses.has(own.at) {
      any verse in passage {
        covers(volumes, plan.availability(volumes), reference.text, verse)
          and any position: Int { own.touches(position) and verse.touches(position) }
      }
    }
  }
}

pub fn suggest_chosen(volumes: [Volume], texts: [Text], chosen: Plan) -> List<Suggestion> {
  proved require chosen.is_chosen.size == volumes.size
  proved require every i in 0..volumes.size {
    every j in i + 1..volumes.size { volumes[i].key != volumes[j].key }
  }

  claim shown(volumes, result) == chosen.is_chosen
  claim every suggestion in result {
    any i, volume in volumes {
      chosen.is_chosen[i]
        and suggestion.describes(volume)
        and are_references(suggestion.references, volume.holding, texts, chosen.needed)
    }
  }

  claim are_distinct(result.map(suggestion => suggestion.key))

  var suggestions = List<Suggestion>()
  for i, volume in volumes {
    invariant every suggestion in suggestions {
      any j in 0..i {
        chosen.is_chosen[j]
          and suggestion.describes(volumes[j])
          and are_references(suggestion.references, volumes[j].holding, texts, chosen.needed)
      }
    }

    invariant every j in 0..i {
      if chosen.is_chosen[j] {
        any suggestion in suggestions { suggestion.key == volumes[j].key }
      }
    }

    if chosen.is_chosen[i] { suggestions.push(suggest(volume, texts, chosen.needed)) }
  }

  suggestions
}

// Whether these references lead to all that the volume has of what's needed, and to nothing else.
pub spec fn are_references(
  references: [Stretch],
  holding: Holding,
  texts: [Text],
  needed: Coverage,
) -> Bool {
  (every reference in references {
    holding.bears_out(reference) and any t in 0..min(texts.size, needed.by_text.size) {
      reference.text == texts[t] and holding.has_only_wanted(reference, needed.by_text[t])
    }
  })
    and every t, text in texts {
      every position: Int {
        if needed.has(Unit { text: t, position }) and holding.holds(text, position) {
          holding.is_reached(text, position, references)
        }
      }
    }
}

fn suggest(volume: Volume, texts: [Text], needed: Coverage) -> Suggestion {
  claim result.describes(volume)
    and are_references(result.references, volume.holding, texts, needed)

  Volume { key, title, shelf_mark, edition, holding, .. } = volume
  var references = List<Stretch>()
  for t, text in texts {
    invariant are_references(references, holding, texts[..t], needed)

    references.append(holding.references(text, needed.by_text[t]))
  }

  Suggestion { key, title, shelf_mark, edition, references }
}

pub proof fn references_lead_to(
  suggestions: [Suggestion],
  volumes: [Volume],
  texts: [Text],
  is_chosen: [Bool],
  needed: Coverage,
  t: Size,
  verse: Verse,
) {
  require t < texts.size,
    is_chosen.size == volumes.size,
    covers(volumes, is_chosen, texts[t], verse)
  require every position: Int {
    if verse.touches(position) { needed.has(Unit { text: t, position }) }
  }

  require every i, volume in volumes {
    if is_chosen[i] {
      any suggestion in suggestions {
        suggestion.key == volume.key
          and are_references(suggestion.references, volume.holding, texts, needed)
      }
    }
  }

  claim lead_to(suggestions, volumes, texts[t], verse)
}

pub proof fn references_are_needed(
  references: [Stretch],
  holding: Holding,
  texts: [Text],
  needed: Coverage,
  passage: [Verse],
  volumes: [Volume],
) {
  require are_references(references, holding, texts, needed)
  require every t, text in texts {
    every position: Int {
      if needed.has(Unit { text: t, position }) {
        any verse in passage {
          verse.touches(position) and covers(volumes, plan.availability(volumes), text, verse)
        }
      }
    }
  }

  claim every reference in references { is_needed(reference, holding, passage, volumes) }
}
