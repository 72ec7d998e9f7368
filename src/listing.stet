// Says of each verse, for each wish, which volumes cover it or why it is missing.
import ./holdings { Volume }
import ./lines { Covered, Missing, Outcome, times_listed }
import ./numbering { Verse, has_ends_in }
import ./passage { Passage }
import ./plan { Plan, availability, is_enough }
import ./reasons { Reason }
import ./text_cover { gives }
import ./wish_cover { WishCover }
import ./wishes { Wish, are_all_different, is_given, meets }

// Each of the line's verses is given in its text, so the volumes that are taken cover it there. The
// line names those that give some of it.
pub spec fn is_covered_truly(
  line: Covered,
  wish: Wish,
  passage: Passage,
  volumes: [Volume],
  is_taken: [Bool],
) -> Bool {
  has_ends_in(line.verses, passage.verses) and every verse in passage.verses {
    if line.verses.has(verse.at) {
      is_given(volumes, is_taken, passage, wish, line.text, verse)
        and are_sources(line.volumes, volumes, is_taken, passage.edition, line.text, verse)
    }
  }
}

spec fn are_sources(
  keys: [Text],
  volumes: [Volume],
  is_taken: [Bool],
  cited: Str,
  text: Str,
  verse: Verse,
) -> Bool {
  every key: Text {
    keys.has(key) == any i in 0..min(volumes.size, is_taken.size) {
      is_taken[i] and volumes[i].key == key and any own in volumes[i].holding.numbering.verses {
        gives(volumes, is_taken, cited, text, volumes[i], own, verse)
      }
    }
  }
}

// All the available volumes together don't cover any of the line's verses, and it rightly says why.
pub spec fn is_missing_truly(
  line: Missing,
  wish: Wish,
  passage: Passage,
  volumes: [Volume],
) -> Bool {
  has_ends_in(line.verses, passage.verses) and every verse in passage.verses {
    if line.verses.has(verse.at) {
      not meets(volumes, availability(volumes), passage.edition, wish, verse)
        and line.reason == reasons.reason_for(volumes, passage.edition, wish, verse)
    }
  }
}

pub fn list_verses(
  passage: Passage,
  wishes: [Wish],
  volumes: [Volume],
  plan: Plan,
) -> (List<Covered>, List<Missing>) {
  proved require are_all_different(wishes)
  proved require plan.is_for(passage, wishes, volumes)
  proved require is_enough(passage, wishes, volumes, plan.is_chosen)
  claim every wish in wishes {
    every verse in passage.verses { times_listed(result.0, result.1, wish, verse.at) == 1 }
  }

  claim every line in result.0 {
    any wish in wishes {
      line.is_for(wish) and is_covered_truly(line, wish, passage, volumes, plan.is_chosen)
    }
  }

  claim every line in result.1 {
    any wish in wishes {
      line.is_for(wish) and is_missing_truly(line, wish, passage, volumes)
    }
  }

  repaired = volumes.map(reasons.with_every_page)
  var covered = List<Covered>(), missing = List<Missing>()
  for wish_index, wish in wishes {
    invariant every other_index, other in wishes {
      every verse in passage.verses {
        times_listed(covered, missing, other, verse.at)
          == if other_index < wish_index { 1 } else { 0 }
      }
    }

    outcomes = outcomes_of(plan.wish_covers[wish_index], plan.given[wish_index], repaired)
    (covered_lines, missing_lines) = lines.join(wish, passage.verses, outcomes)
    prove every other_index, other in wishes {
      every verse in passage.verses {
        times_listed(covered_lines, missing_lines, other, verse.at)
          == if other_index == wish_index { 1 } else { 0 }
      }
    }

    covered.append(covered_lines)
    missing.append(missing_lines)
  }

  (covered, missing)
}

// Returns what became of each verse, for one wish.
fn outcomes_of(of_wish: WishCover, given: [Size?], repaired: [Volume]) -> List<Outcome> {
  proved require of_wish.are_given(given)
  proved require identical(repaired, of_wish.volumes.map(reasons.with_every_page))
  claim result.size == of_wish.passage.verses.size and every v, verse in of_wish.passage.verses {
    WishCover { passage, volumes, is_taken, wish, .. } = of_wish
    match result[v] {
      :covered(text, keys) => is_given(volumes, is_taken, passage, wish, text, verse)
        and are_sources(keys, volumes, is_taken, passage.edition, text, verse)
      :missing(reason) => not meets(volumes, is_taken, passage.edition, wish, verse)
        and reason == reasons.reason_for(volumes, passage.edition, wish, verse)
    }
  }

  why: List<Reason> = if given.has(none) {
    reasons.for_each_verse(of_wish.passage, of_wish.volumes, repaired, of_wish.wish)
  } else {
    []
  }

  if given.all(candidate => candidate is none) { return why.map(reason => Outcome.missing(reason)) }
  sources = sources_of(of_wish, given)
  List.filled_by(given.size, v => if given[v] is some(c) {
    Outcome.covered(of_wish.wish.candidates[c], sources[v])
  } else {
    :missing(why[v])
  })
}

// Returns, for each verse, the keys of the chosen volumes that give some of it in its candidate.
fn sources_of(of_wish: WishCover, given: [Size?]) -> List<List<Text>> {
  proved require given.size == of_wish.passage.verses.size
  claim result.size == given.size and every v, verse in of_wish.passage.verses {
    every c, text in of_wish.wish.candidates {
      if given[v] == c {
        are_sources(
          result[v],
          of_wish.volumes,
          of_wish.is_taken,
          of_wish.passage.edition,
          text,
          verse,
        )
      }
    }
  }

  var sources = List.filled(given.size, List<Text>())
  for i, volume in of_wish.volumes {
    invariant sources.size == given.size and every v in 0..given.size {
      every key: Text {
        sources[v].has(key) == any j in 0..i {
          of_wish.is_taken[j] and of_wish.volumes[j].key == key and is_source(j, v, of_wish, given)
        }
      }
    }

    if of_wish.is_taken[i] {
      add_source(edit sources, verses_with_source(i, of_wish, given), volume.key)
    }
  }

  sources
}

// Whether the volume at an index gives some of a verse, in the candidate that it's given in.
spec fn is_source(i: Int, v: Int, of_wish: WishCover, given: [Size?]) -> Bool {
  volume = of_wish.volumes.get(i) else return false
  verse = of_wish.passage.verses.get(v) else return false
  any c, of_text in of_wish.text_covers {
    given.get(v) == some(some(c))
      and any own in volume.holding.numbering.verses { of_text.gives(volume, own, verse) }
  }
}

// Returns the indexes of the verses that the volume at an index is a source of.
fn verses_with_source(i: Size, of_wish: WishCover, given: [Size?]) -> List<Size> {
  proved require i < of_wish.volumes.size and given.size == of_wish.passage.verses.size
  claim every v: Size { result.has(v) == is_source(i, v, of_wish, given) }

  var found = List<Size>()
  for c, of_text in of_wish.text_covers {
    invariant every v: Size {
      found.has(v)
        == (is_source(i, v, of_wish, given) and given[v] is some(earlier) and earlier < c)
    }

    found.append(of_text.served_by_volume(i).filter(v => given[v] == c))
  }

  found
}

fn add_source(edit sources: List<List<Text>>, verses: [Size], source: Text) {
  claim sources.size == (old sources).size and every v, before in old sources {
    every key: Text {
      sources[v].has(key) == (before.has(key) or (key == source and verses.has(v)))
    }
  }

  for index in verses { sources[index].push(source) }
}
