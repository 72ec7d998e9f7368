// The lines of an answer, which join neighboring verses that fared alike.
import json { Json }
import ./citation { Ref, VerseRange }
import ./numbering { Verse, are_in_order, has_ends_in }
import ./reasons { Reason }
import ./wishes { Wish }

// `volumes` has the key of each suggested volume that has some or all of each of these verses.
pub data Covered is Json { text: Text, language: Text?, verses: VerseRange, volumes: List<Text> }

// It has a text or a language, and never both.
pub data Missing is Json { text: Text?, language: Text?, verses: VerseRange, reason: Reason }

pub spec fn Covered.is_for(self, wish: Wish) -> Bool {
  @language == wish.language and wish.candidates.has(@text)
}

pub spec fn Missing.is_for(self, wish: Wish) -> Bool {
  @language == wish.language and @text == wish.named_text()
}

pub spec fn times_listed(covered: [Covered], missing: [Missing], wish: Wish, at: Ref) -> Int {
  covered.count(line => line.is_for(wish) and line.verses.has(at))
    + missing.count(line => line.is_for(wish) and line.verses.has(at))
}

// What became of one verse for one wish.
pub type Outcome = covered(text: Str, volumes: List<Text>) | missing(Reason)

// Whether the range is part of the passage, and all of its verses had this outcome.
pub spec fn all_had(
  outcome: Outcome,
  range: VerseRange,
  passage: [Verse],
  outcomes: [Outcome],
) -> Bool {
  has_ends_in(range, passage) and every v in 0..min(passage.size, outcomes.size) {
    if range.has(passage[v].at) { outcomes[v] == outcome }
  }
}

// Returns the lines for one wish, given the outcome of each verse.
pub fn join(wish: Wish, passage: [Verse], outcomes: [Outcome]) -> (List<Covered>, List<Missing>) {
  require outcomes.size == passage.size
  proved require are_in_order(passage)
  proved require every outcome in outcomes {
    if outcome is :covered(text, _) { wish.candidates.has(text) }
  }

  claim every verse in passage { times_listed(result.0, result.1, wish, verse.at) == 1 }
  claim every line in result.0 {
    line.is_for(wish) and all_had(:covered(line.text, line.volumes), line.verses, passage, outcomes)
  }

  claim every line in result.1 {
    line.is_for(wish) and all_had(:missing(line.reason), line.verses, passage, outcomes)
  }

  var covered = List<Covered>(), missing = List<Missing>(), start = 0
  for v, outcome in outcomes {
    invariant 0 <= start <= v
      and (start == v or v < outcomes.size)
      and every w in start..v { outcomes[w] == outcomes[v] }
    invariant every w, verse in passage {
      times_listed(covered, missing, wish, verse.at) == if w < start { 1 } else { 0 }
    }

    if v + 1 < outcomes.size and outcomes[v + 1] == outcome { continue }
    verses = numbering.range_of(passage[start..v + 1])
    start = v + 1
    language = wish.language
    match outcome {
      :covered(text, volumes) => covered.push(Covered { text, language, verses, volumes })
      :missing(reason) =>
        missing.push(Missing { text: wish.named_text(), language, verses, reason })
    }
  }

  (covered, missing)
}
