// Puts a plan into the words that a teacher gets.
import json { Json }
import ./citation { VerseRange }
import ./holdings { Volume }
import ./lines { Covered, Missing, times_listed }
import ./listing { is_covered_truly, is_missing_truly }
import ./names { are_distinct }
import ./numbering
import ./passage { Passage }
import ./plan { Plan, is_enough, is_essential, others, with_others }
import ./position_supply { have_one_map_per_edition }
import ./suggesting { Suggestion, are_references, lead_to, shown }
import ./text_cover
import ./wishes { Wish, are_all_different, is_given, meets }

// `passage`, `covered` and `missing` are in the teacher's own numbering.
pub data Answer is Json {
  passage: VerseRange,
  is_complete: Bool,
  volumes: List<Suggestion>,
  covered: List<Covered>,
  missing: List<Missing>,
}

// The claims speak only of the answer, and not of the plan that it was made from.
pub fn find(passage: Passage, wishes: [Wish], volumes: [Volume], avoided: [Text]) -> Answer {
  require not passage.verses.is_empty()

  // The answer tells volumes apart by their keys, and their order settles a tie.
  require every i in 1..volumes.size { volumes[i - 1].key < volumes[i].key }

  // Keep these apart, since `search` isn't proved to meet them if they're joined by `and`.
  proved require have_one_map_per_edition(volumes)
  proved require are_all_different(wishes)

  claim result.passage.first == passage.verses[0].at
    and result.passage.last == passage.verses[passage.verses.size - 1].at

  // Each verse is in exactly one line for each text and language, and each line is true.
  claim every wish in wishes {
    every verse in passage.verses {
      times_listed(result.covered, result.missing, wish, verse.at) == 1
    }
  }

  claim every line in result.covered {
    any wish in wishes {
      line.is_for(wish)
        and is_covered_truly(line, wish, passage, volumes, shown(volumes, result.volumes))
    }
  }

  claim every line in result.missing {
    any wish in wishes {
      line.is_for(wish) and is_missing_truly(line, wish, passage, volumes)
    }
  }

  claim result.is_complete == every wish in wishes {
    every verse in passage.verses {
      meets(volumes, shown(volumes, result.volumes), passage.edition, wish, verse)
    }
  }

  // Each suggestion is an available volume, and none is made twice.
  claim every suggestion in result.volumes {
    any volume in volumes { volume.is_available and suggestion.describes(volume) }
  }

  claim are_distinct(result.volumes.map(suggestion => suggestion.key))

  // Leaving any of them on the shelf loses a verse.
  claim every i, is_shown in shown(volumes, result.volumes) {
    if is_shown {
      is_essential(i, passage, wishes, volumes, shown(volumes, result.volumes))
    }
  }

  // One that she avoids would be missed even if she had every available volume that she doesn't.
  claim every i, is_shown in shown(volumes, result.volumes) {
    if is_shown and avoided.has(volumes[i].key) {
      beside = with_others(volumes, avoided, shown(volumes, result.volumes))
      is_essential(i, passage, wishes, volumes, beside)
    }
  }

  // So if the others have all that can be had, she's never sent to one that she avoids.
  claim if is_enough(passage, wishes, volumes, others(volumes, avoided)) {
    every suggestion in result.volumes { not avoided.has(suggestion.key) }
  }

  // Following the references, the teacher reads all of each covered verse in its line's one
  // text, so none is pieced together from two translations.
  claim every line in result.covered {
    every verse in passage.verses {
      if line.verses.has(verse.at) {
        lead_to(result.volumes, volumes, passage.edition, line.text, verse)
      }
    }
  }

  // Each volume's references give its share of those verses. They never send her to a verse that
  // she can't read, or that has nothing that she needs.
  claim every suggestion in result.volumes {
    every volume in volumes {
      if suggestion.key == volume.key {
        are_references(
          suggestion.references,
          volume,
          passage,
          wishes,
          volumes,
          shown(volumes, result.volumes),
        )
      }
    }
  }

  plan = Plan.of(passage, wishes, volumes, avoided)
  suggestions = suggesting.suggest_chosen(passage, wishes, volumes, plan)
  (covered, missing) = listing.list_verses(passage, wishes, volumes, plan)
  prove every wish in wishes {
    every text in wish.candidates {
      every v, verse in passage.verses {
        if is_given(volumes, plan.is_chosen, passage, wish, text, verse) {
          lead_to(suggestions, volumes, passage.edition, text, verse)
        }
      }
    }
  } by {
    suggesting.references_lead_to(
      suggestions, passage, wishes, volumes, plan.is_chosen, wish, text, v,
    )
  }

  // A verse that isn't missing is in a covered line, whose text is one of the candidates.
  prove every wish in wishes {
    every verse in passage.verses {
      if missing.is_empty() { meets(volumes, plan.is_chosen, passage.edition, wish, verse) }
    }
  } by {
    prove any line in covered { line.is_for(wish) and line.verses.has(verse.at) }

    // This can be proved without saying so, but not steadily.
    prove every line in covered {
      if line.is_for(wish) and line.verses.has(verse.at) {
        text_cover.covers(volumes, plan.is_chosen, passage.edition, line.text, verse)
      }
    }
  }

  Answer {
    passage: numbering.range_of(passage.verses),
    is_complete: missing.is_empty(),
    volumes: suggestions,
    covered,
    missing,
  }
}
