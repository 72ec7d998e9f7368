// Says of each verse, for each wish, which volumes cover it or why it is missing.
import ./holdings { Volume }
import ./lines { Covered, Missing, Outcome, times_listed }
import ./numbering { Verse, has_ends_in }
import ./passage { Passage }
import ./plan { Plan }
import ./wish_cover { WishCover }
import ./reasons { Reason }
import ./text_cover { gives }
import ./wishes { Wish, are_all_different, differ, is_given, meets }

// Each of the line's verses is given in its text, so the volumes that are taken cover it there. The
// line names those that give some of it.
pub spec fn is_covered_truly(
  line: Covered,
  wish: Wish,
  passage: Passage,
  volumes: [Volume],
  is_taken: [Bool],
) -> Bool {
  has_ends_in(line.verses, passage.verses) and every verse in passage.verses {
    if line.verses.has(verse.at) {
      is_given(volumes, is_taken, passage, wish, line.text, verse)
        and are_sources(line.volumes, volumes, is_taken, passage.edition, line.text, verse)
    }
  }
}

spec fn are_sources(
  keys: [Text],
  volumes: [Volume],
  is_taken: [Bool],
  cited: Str,
  text: Str,
  verse: Verse,
) -> Bool {
  every key: Text {
    keys.has(key) == any i in 0..min(volumes.size, is_taken.size) {
      is_taken[i] and volumes[i].key == key and any own in volumes[i].holding.numbering.verses {
        gives(volumes, is_taken, cited, text, volumes[i], own, verse)
      }
    }
  }
}

// All the available volumes together don't cover any of the line's verses, and it rightly says why.
pub spec fn is_missing_truly(
  line: Missing,
  wish: Wish,
  passage: Passage,
  volumes: [Volume],
) -> Bool {
  has_ends_in(line.verses, passage.verses) and every verse in passage.verses {
    if line.verses.has(verse.at) {
      not meets(volumes, plan.availability(volumes), passage.edition, wish, verse)
        and line.reason == reasons.reason_for(volumes, passage.edition, wish, verse)
    }
  }
}

pub fn list_verses(
  passage: Passage,
  wishes: [Wish],
  volumes: [Volume],
  chosen: Plan,
) -> (List<Covered>, List<Missing>) {
  proved require are_all_different(wishes)
  proved require chosen.is_for(passage, wishes, volumes)
  proved require plan.is_enough(passage, wishes, volumes, chosen.is_chosen)
  claim every wish in wishes {
    every verse in passage.verses { times_listed(result.0, result.1, wish, verse.at) == 1 }
  }

  claim every line in result.0 {
    any wish in wishes {
      line.is_for(wish) and is_covered_truly(line, wish, passage, volumes, chosen.is_chosen)
    }
  }

  claim every line in result.1 {
    any wish in wishes {
      line.is_for(wish) and is_missing_truly(line, wish, passage, volumes)
    }
  }

  repaired = volumes.map(reasons.with_every_page)
  var covered = List<Covered>(), missing = List<Missing>()
  for t, wish in wishes {
    invariant every u, other in wishes {
      every verse in passage.verses {
        times_listed(covered, missing, other, verse.at) == if u < t { 1 } else { 0 }
      }
    }

    outcomes = outcomes_of(chosen.wish_covers[t], chosen.given[t], repaired)
    (covered_lines, missing_lines) = lines.join(wish, passage.verses, outcomes)
    prove every u, other in wishes {
      every verse in passage.verses {
        times_listed(covered_lines, missing_lines, other, verse.at) == if u == t { 1 } else { 0 }
      }
    }

    covered.append(covered_lines)
    missing.append(missing_lines)
  }

  (covered, missing)
}

// Returns what became of each verse, for one wish.
fn outcomes_of(chosen: WishCover, given: [Size?], repaired: [Volume]) -> List<Outcome> {
  proved require chosen.are_given(given)
  proved require identical(repaired, chosen.volumes.map(reasons.with_every_page))
  claim result.size == chosen.passage.verses.size and every v, verse in chosen.passage.verses {
    WishCover { passage, volumes, is_taken, wish, .. } = chosen
    match result[v] {
      :covered(text, keys) => is_given(volumes, is_taken, passage, wish, text, verse)
        and are_sources(keys, volumes, is_taken, passage.edition, text, verse)
      :missing(reason) => not meets(volumes, is_taken, passage.edition, wish, verse)
        and reason == reasons.reason_for(volumes, passage.edition, wish, verse)
    }
  }

  why: List<Reason> = if given.has(none) {
    reasons.for_each_verse(chosen.passage, chosen.volumes, repaired, chosen.wish)
  } else {
    []
  }

  if given.all(candidate => candidate is none) { return why.map(reason => Outcome.missing(reason)) }
  sources = sources_of(chosen, given)
  List.filled_by(given.size, v => if given[v] is some(c) {
    Outcome.covered(chosen.wish.candidates[c], sources[v])
  } else {
    :missing(why[v])
  })
}

// Returns, for each verse, the keys of the chosen volumes that give some of it in its candidate.
fn sources_of(chosen: WishCover, given: [Size?]) -> List<List<Text>> {
  proved require given.size == chosen.passage.verses.size
  claim result.size == given.size and every v, verse in chosen.passage.verses {
    every c, text in chosen.wish.candidates {
      if given[v] == c {
        are_sources(result[v], chosen.volumes, chosen.is_taken, chosen.passage.edition, text, verse)
      }
    }
  }

  var sources = List.filled(given.size, List<Text>())
  for i, volume in chosen.volumes {
    invariant sources.size == given.size and every v in 0..given.size {
      every key: Text {
        sources[v].has(key) == any j in 0..i {
          chosen.is_taken[j] and chosen.volumes[j].key == key and serves(j, v, chosen, given)
        }
      }
    }

    if chosen.is_taken[i] {
      add_source(edit sources, served_by(i, chosen, given), volume.key)
    }
  }

  sources
}

// Whether the volume at an index gives some of a verse, in the candidate that it's given in.
spec fn serves(i: Int, v: Int, chosen: WishCover, given: [Size?]) -> Bool {
  volume = chosen.volumes.get(i) else return false
  verse = chosen.passage.verses.get(v) else return false
  any c, of_text in chosen.text_covers {
    given.get(v) == some(some(c))
      and any own in volume.holding.numbering.verses { of_text.gives(volume, own, verse) }
  }
}

fn served_by(i: Size, chosen: WishCover, given: [Size?]) -> List<Size> {
  proved require i < chosen.volumes.size and given.size == chosen.passage.verses.size
  claim every v: Size { result.has(v) == serves(i, v, chosen, given) }

  var served = List<Size>()
  for c, of_text in chosen.text_covers {
    invariant every v: Size {
      served.has(v) == (serves(i, v, chosen, given) and given[v] is some(earlier) and earlier < c)
    }

    served.append(of_text.served_by_volume(i).filter(v => given[v] == c))
  }

  served
}

fn add_source(edit sources: List<List<Text>>, verses: [Size], source: Text) {
  claim sources.size == (old sources).size and every v, before in old sources {
    every key: Text {
      sources[v].has(key) == (before.has(key) or (key == source and verses.has(v)))
    }
  }

  for served in verses { sources[served].push(source) }
}
