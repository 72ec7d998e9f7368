// Says of each verse, in each text, which volumes cover it or why it is missing.
import ./holdings { Volume }
import ./lines { Covered, Missing, Outcome, times_listed }
import ./names { are_distinct }
import ./numbering { Verse, has_ends_in }
import ./passage { Passage }
import ./plan { Plan }
import ./reasons
import ./stock { Stock, covers, gives }

// The volumes that are taken cover each of the line's verses, and it names those that give some of
// it.
pub spec fn is_covered_truly(
  line: Covered,
  passage: Passage,
  volumes: [Volume],
  is_taken: [Bool],
) -> Bool {
  has_ends_in(line.verses, passage.verses) and every verse in passage.verses {
    if line.verses.has(verse.at) {
      covers(volumes, is_taken, passage.edition, line.text, verse)
        and are_sources(line.volumes, volumes, is_taken, passage.edition, line.text, verse)
    }
  }
}

spec fn are_sources(
  keys: [Text],
  volumes: [Volume],
  is_taken: [Bool],
  cited: Str,
  text: Str,
  verse: Verse,
) -> Bool {
  every key: Text {
    keys.has(key) == any i in 0..min(volumes.size, is_taken.size) {
      is_taken[i] and volumes[i].key == key and any own in volumes[i].holding.numbering.verses {
        gives(volumes, is_taken, cited, text, volumes[i], own, verse)
      }
    }
  }
}

// All the available volumes together don't cover any of the line's verses, and it rightly says why.
pub spec fn is_missing_truly(line: Missing, passage: Passage, volumes: [Volume]) -> Bool {
  has_ends_in(line.verses, passage.verses) and every verse in passage.verses {
    if line.verses.has(verse.at) {
      not covers(volumes, plan.availability(volumes), passage.edition, line.text, verse)
        and line.reason == reasons.reason_for(volumes, passage.edition, line.text, verse)
    }
  }
}

pub fn list_verses(
  passage: Passage,
  texts: [Text],
  volumes: [Volume],
  chosen: Plan,
) -> (List<Covered>, List<Missing>) {
  proved require are_distinct(texts)
  proved require chosen.is_for(passage, texts, volumes)
  proved require plan.is_coverage(
    chosen.is_covered,
    passage,
    texts,
    volumes,
    plan.availability(volumes),
  )
  claim every text in texts {
    every verse in passage.verses { times_listed(result.0, result.1, text, verse.at) == 1 }
  }

  claim every line in result.0 {
    texts.has(line.text) and is_covered_truly(line, passage, volumes, chosen.is_chosen)
  }

  claim every line in result.1 {
    texts.has(line.text) and is_missing_truly(line, passage, volumes)
  }

  repaired = volumes.map(reasons.with_every_page)
  var covered = List<Covered>(), missing = List<Missing>()
  for t, text in texts {
    invariant every u, other in texts {
      every verse in passage.verses {
        times_listed(covered, missing, other, verse.at) == if u < t { 1 } else { 0 }
      }
    }

    outcomes = outcomes_of(t, passage, texts, volumes, repaired, chosen)
    (covered_lines, missing_lines) = lines.join(text, passage.verses, outcomes)
    prove every other in texts {
      every verse in passage.verses {
        times_listed(covered_lines, missing_lines, other, verse.at)
          == if other == text { 1 } else { 0 }
      }
    }

    covered.append(covered_lines)
    missing.append(missing_lines)
  }

  (covered, missing)
}

// Returns what became of each verse, in the text at an index.
fn outcomes_of(
  t: Size,
  passage: Passage,
  texts: [Text],
  volumes: [Volume],
  repaired: [Volume],
  chosen: Plan,
) -> List<Outcome> {
  proved require t < texts.size and chosen.is_for(passage, texts, volumes)
  proved require identical(repaired, volumes.map(reasons.with_every_page))
  claim result.size == passage.verses.size and every v, verse in passage.verses {
    match result[v] {
      :covered(keys) => chosen.is_covered[t][v]
        and are_sources(keys, volumes, chosen.is_chosen, passage.edition, texts[t], verse)
      :missing(reason) => not chosen.is_covered[t][v]
        and reason == reasons.reason_for(volumes, passage.edition, texts[t], verse)
    }
  }

  is_covered = chosen.is_covered[t]
  sources = sources_of(passage, volumes, chosen.is_chosen, texts[t], chosen.stocks[t])
  if not is_covered.has(false) { return sources.map(keys => Outcome.covered(keys)) }
  why = reasons.for_each_verse(passage, volumes, repaired, texts[t])
  List.filled_by(passage.verses.size, v => if is_covered[v] {
    Outcome.covered(sources[v])
  } else {
    :missing(why[v])
  })
}

// Returns, for each verse, the keys of the chosen volumes that give some of it.
fn sources_of(
  passage: Passage,
  volumes: [Volume],
  is_chosen: [Bool],
  text: Str,
  chosen: Stock,
) -> List<List<Text>> {
  proved require chosen.is_of(passage, volumes, is_chosen, text)
  claim result.size == passage.verses.size and every v, verse in passage.verses {
    are_sources(result[v], volumes, is_chosen, passage.edition, text, verse)
  }

  var sources = List.filled(passage.verses.size, List<Text>())
  for i, volume in volumes {
    invariant sources.size == passage.verses.size and every v, verse in passage.verses {
      every key: Text {
        sources[v].has(key) == any j in 0..i {
          is_chosen[j]
            and volumes[j].key == key
            and any own in volumes[j].holding.numbering.verses {
              chosen.gives(volumes[j], own, verse)
            }
        }
      }
    }

    if is_chosen[i] {
      add_source(edit sources, chosen.served_by_volume(i), volume.key)
    }
  }

  sources
}

fn add_source(edit sources: List<List<Text>>, verses: [Size], source: Text) {
  claim sources.size == (old sources).size and every v, before in old sources {
    every key: Text {
      sources[v].has(key) == (before.has(key) or (key == source and verses.has(v)))
    }
  }

  for served in verses { sources[served].push(source) }
}
