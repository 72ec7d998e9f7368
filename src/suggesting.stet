// The volumes that an answer suggests, and what to read in each.
import bitset { BitSet }
import json { Json }
import ./citation { Ref }
import ./holdings { Stretch, Volume }
import ./names { are_distinct }
import ./numbering { Verse }
import ./passage { Passage }
import ./plan { Plan }
import ./position_supply { can_read, completes, have_one_map_per_edition }
import ./text_cover { TextCover, gives }
import ./wish_cover { WishCover }
import ./wishes { Wish, is_given }

pub data Suggestion is Json {
  key: Text,
  title: Text,
  shelf_mark: Text,
  edition: Text,
  references: List<Stretch>,  // What to read, in the volume's own numbering.
}

// Whether each of the volumes is among the suggestions.
pub spec fn shown(volumes: [Volume], suggestions: [Suggestion]) -> [Bool] {
  volumes.map(volume => suggestions.any(suggestion => suggestion.key == volume.key))
}

pub spec fn Suggestion.describes(self, volume: Volume) -> Bool {
  @key == volume.key
    and @title == volume.title
    and @shelf_mark == volume.shelf_mark
    and @edition == volume.edition
}

// Whether a suggested volume of an edition has one of its verses, and references to all of that.
spec fn reach(
  suggestions: [Suggestion],
  volumes: [Volume],
  edition: Str,
  text: Str,
  at: Ref,
) -> Bool {
  any suggestion in suggestions {
    any volume in volumes {
      suggestion.key == volume.key
        and volume.edition == edition
        and volume.holding.has(text, at)
        and volume.holding.is_reached(text, at, suggestion.references)
    }
  }
}

// Whether the references reach a cited verse itself, or else, for each of its positions, every
// verse that some one edition puts there.
pub spec fn lead_to(
  suggestions: [Suggestion],
  volumes: [Volume],
  cited: Str,
  text: Str,
  verse: Verse,
) -> Bool {
  reach(suggestions, volumes, cited, text, verse.at) or every position: Size {
    if verse.touches(position) {
      any like in volumes {
        (any own in like.holding.numbering.verses { own.touches(position) })
          and every own in like.holding.numbering.verses {
            if own.touches(position) { reach(suggestions, volumes, like.edition, text, own.at) }
          }
      }
    }
  }
}

// Whether a volume's own verse counts toward a verse of the passage that's given in that text.
spec fn is_wanted(
  own: Verse,
  volume: Volume,
  wish: Wish,
  text: Text,
  passage: Passage,
  volumes: [Volume],
  is_taken: [Bool],
) -> Bool {
  any verse in passage.verses {
    is_given(volumes, is_taken, passage, wish, text, verse)
      and gives(volumes, is_taken, passage.edition, text, volume, own, verse)
  }
}

// Whether a reference is true, and leads only to what's wanted of the volume for a wish.
spec fn is_called_for(
  reference: Stretch,
  volume: Volume,
  wish: Wish,
  passage: Passage,
  volumes: [Volume],
  is_taken: [Bool],
) -> Bool {
  wish.candidates.has(reference.text)
    and volume.holding.bears_out(reference)
    and every own in volume.holding.numbering.verses {
      if reference.verses.has(own.at) {
        is_wanted(own, volume, wish, reference.text, passage, volumes, is_taken)
      }
    }
}

// Whether these references lead to all that's wanted of the volume, and to nothing else.
pub spec fn are_references(
  references: [Stretch],
  volume: Volume,
  passage: Passage,
  wishes: [Wish],
  volumes: [Volume],
  is_taken: [Bool],
) -> Bool {
  (every reference in references {
    any wish in wishes {
      is_called_for(reference, volume, wish, passage, volumes, is_taken)
    }
  })
    and every wish in wishes {
      every text in wish.candidates {
        every own in volume.holding.numbering.verses {
          if is_wanted(own, volume, wish, text, passage, volumes, is_taken) {
            volume.holding.is_reached(text, own.at, references)
          }
        }
      }
    }
}

pub fn suggest_chosen(
  passage: Passage,
  wishes: [Wish],
  volumes: [Volume],
  plan: Plan,
) -> List<Suggestion> {
  proved require plan.is_for(passage, wishes, volumes)
  proved require every i in 0..volumes.size {
    every j in i + 1..volumes.size { volumes[i].key != volumes[j].key }
  }

  claim shown(volumes, result) == plan.is_chosen
  claim every suggestion in result {
    any i, volume in volumes {
      plan.is_chosen[i]
        and suggestion.describes(volume)
        and are_references(suggestion.references, volume, passage, wishes, volumes, plan.is_chosen)
    }
  }

  claim are_distinct(result.map(suggestion => suggestion.key))

  var suggestions = List<Suggestion>()
  for i, volume in volumes {
    invariant every suggestion in suggestions {
      any j in 0..i {
        plan.is_chosen[j]
          and suggestion.describes(volumes[j])
          and are_references(
            suggestion.references,
            volumes[j],
            passage,
            wishes,
            volumes,
            plan.is_chosen,
          )
      }
    }

    invariant every j in 0..i {
      if plan.is_chosen[j] {
        any suggestion in suggestions { suggestion.key == volumes[j].key }
      }
    }

    if plan.is_chosen[i] { suggestions.push(suggest(i, passage, wishes, volumes, plan)) }
  }

  suggestions
}

fn suggest(i: Size, passage: Passage, wishes: [Wish], volumes: [Volume], plan: Plan) -> Suggestion {
  proved require i < volumes.size and plan.is_for(passage, wishes, volumes)
  claim result.describes(volumes[i])
    and are_references(result.references, volumes[i], passage, wishes, volumes, plan.is_chosen)

  Volume { key, title, shelf_mark, edition, .. } = volumes[i]
  var references = List<Stretch>()
  for wish_index in 0..wishes.size {
    invariant are_references(
      references,
      volumes[i],
      passage,
      wishes[..wish_index],
      volumes,
      plan.is_chosen,
    )

    references.append(references_for(i, plan.wish_covers[wish_index], plan.given[wish_index]))
  }

  Suggestion { key, title, shelf_mark, edition, references }
}

// Returns what to read for one wish, in the volume at an index.
fn references_for(i: Size, of_wish: WishCover, given: [Size?]) -> List<Stretch> {
  proved require i < of_wish.volumes.size and of_wish.are_given(given)
  claim are_references(
    result,
    of_wish.volumes[i],
    of_wish.passage,
    [of_wish.wish],
    of_wish.volumes,
    of_wish.is_taken,
  )

  var references = List<Stretch>()
  spec volume = of_wish.volumes[i]
  for c, text in of_wish.wish.candidates {
    invariant every reference in references {
      is_called_for(
        reference, volume, of_wish.wish, of_wish.passage, of_wish.volumes, of_wish.is_taken,
      )
    }

    invariant every earlier in of_wish.wish.candidates[..c] {
      every own in volume.holding.numbering.verses {
        if is_wanted(
          own, volume, of_wish.wish, earlier, of_wish.passage, of_wish.volumes, of_wish.is_taken,
        ) {
          volume.holding.is_reached(earlier, own.at, references)
        }
      }
    }

    wanted = wanted_verses(i, of_wish.text_covers[c], c, given)
    prove every w, own in volume.holding.numbering.verses {
      wanted.has(w) == is_wanted(
        own, volume, of_wish.wish, text, of_wish.passage, of_wish.volumes, of_wish.is_taken,
      )
    }

    references.append(of_wish.volumes[i].holding.references(text, wanted))
  }

  references
}

// Returns the indexes of a volume's verses that count toward those that are given in a candidate.
fn wanted_verses(i: Size, of_text: TextCover, candidate: Size, given: [Size?]) -> BitSet {
  proved require i < of_text.supply.volumes.size and given.size == of_text.passage.verses.size
  claim every w: Size {
    volume = of_text.supply.volumes[i]
    result.has(w)
      == (w < volume.holding.numbering.verses.size and any v, verse in of_text.passage.verses {
        given[v] == candidate and of_text.gives(volume, volume.holding.numbering.verses[w], verse)
      })
  }

  spec volume = of_text.supply.volumes[i]
  readable = of_text.supply.readable[i]
  var wanted = BitSet()
  for done, w in readable {
    invariant every u: Size {
      wanted.has(u)
        == (readable[..done].has(u) and any v, verse in of_text.passage.verses {
          given[v] == candidate and of_text.gives(volume, volume.holding.numbering.verses[u], verse)
        })
    }

    if of_text.served_by_verse(i, w).any(v => given[v] == candidate) { wanted.add(w) }
  }

  wanted
}

pub proof fn references_lead_to(
  suggestions: [Suggestion],
  passage: Passage,
  wishes: [Wish],
  volumes: [Volume],
  is_chosen: [Bool],
  wish: Wish,
  text: Text,
  v: Size,
) {
  require wishes.has(wish),
    v < passage.verses.size,
    is_chosen.size == volumes.size,
    have_one_map_per_edition(volumes)
  require is_given(volumes, is_chosen, passage, wish, text, passage.verses[v])
  require every i, volume in volumes {
    if is_chosen[i] {
      any suggestion in suggestions {
        suggestion.key == volume.key
          and are_references(suggestion.references, volume, passage, wishes, volumes, is_chosen)
      }
    }
  }

  claim lead_to(suggestions, volumes, passage.edition, text, passage.verses[v])

  spec verse = passage.verses[v]
  prove every i, volume in volumes {
    every own in volume.holding.numbering.verses {
      if is_chosen[i] and gives(volumes, is_chosen, passage.edition, text, volume, own, verse) {
        reach(suggestions, volumes, volume.edition, text, own.at)
      }
    }
  }

  prove every like in volumes {
    every position: Size {
      every own in like.holding.numbering.verses {
        if like.edition != passage.edition
            and verse.touches(position)
            and own.touches(position)
            and completes(volumes, is_chosen, like, text, position) {
          reach(suggestions, volumes, like.edition, text, own.at)
        }
      }
    }
  } by {
    prove every volume in volumes {
      if volume.edition == like.edition and volume.holding.can_read(text, own.at) {
        gives(volumes, is_chosen, passage.edition, text, volume, own, verse)
      }
    }
  }
}
