// How an edition's chapters and verses map to a work's common sequence, whose positions are
// numbered from 1. It's the only way from one edition's citations to another's.
import bitset { BitSet }
import json { Json }
import ./citation { Chapter, Citation, Ref, Span, VerseRange }

// One line of a map, within one chapter. It's one of these:
// - As many verses as positions, which pair up in order.
// - One verse that takes in several positions.
// - Several verses that divide one position among them.
// - Verses with no positions, which have no counterpart in the common sequence.
pub data Run { verses: VerseRange, positions: Span? = none }
  where verses.first.chapter == verses.last.chapter, "must stay within one chapter",
    pairs_up(verses, positions), "must have as many verses as positions, or just one of either"

pub Run is Json

fn pairs_up(verses: VerseRange, positions: Span?) -> Bool {
  span = positions else return true
  count = verses.last.verse - verses.first.verse + 1
  count == span.size() or count == 1 or span.size() == 1
}

pub fn Run.verse_count(self) -> Int {
  claim result == range_list(@verses.first.verse, @verses.last.verse + 1).size

  @verses.last.verse - @verses.first.verse + 1
}

// Whether the run says that the verse `at` has some or all of the words at `position`.
pub spec fn Run.maps(self, at: Ref, position: Int) -> Bool {
  span = @positions else return false
  @verses.has(at)
    and span.has(position)
    and (@verse_count() != span.size() or position - span.first == at.verse - @verses.first.verse)
}

// One of an edition's verses, and where it is in the common sequence.
pub data Verse { at: Ref, positions: Span? }

pub fn Verse.touches(self, position: Int) -> Bool {
  @positions is some(span) and span.has(position)
}

// Whether this is one of the run's verses, at just the positions that the run gives it.
pub spec fn Run.gives(self, verse: Verse) -> Bool {
  @verses.has(verse.at)
    and every position: Int { verse.touches(position) == @maps(verse.at, position) }
}

fn Run.verse(self, offset: Int) -> Verse {
  require 0 <= offset < @verse_count()
  claim @gives(result) and result.at.verse == @verses.first.verse + offset

  at = Ref { chapter: @verses.first.chapter, verse: @verses.first.verse + offset }
  if @positions is some(span) and span.size() == @verse_count() {
    return Verse { at, positions: Span { first: span.first + offset, last: span.first + offset } }
  }

  Verse { at, positions: @positions }
}

// Whether a map may have the verse `at` straight after `previous`.
spec fn may_follow(at: Ref, previous: Ref) -> Bool {
  if at.chapter == previous.chapter {
    at.verse == previous.verse + 1
  } else {
    at.chapter == previous.chapter + 1 and at.verse <= 1
  }
}

pub spec fn has_gap_before(runs: [Run], i: Int) -> Bool {
  run = runs.get(i) else return false
  previous = runs.get(i - 1) else return run.verses.first.verse > 1
  not may_follow(run.verses.first, previous.verses.last)
}

// Whether the verses are in the edition's order, with no number used twice.
pub spec fn are_in_order(verses: [Verse]) -> Bool {
  every i in 0..verses.size {
    every j in i + 1..verses.size { verses[i].at < verses[j].at }
  }
}

pub spec fn has_ends_in(range: VerseRange, verses: [Verse]) -> Bool {
  (any verse in verses { verse.at == range.first })
    and any verse in verses { verse.at == range.last }
}

spec fn skip_nothing(verses: [Verse]) -> Bool {
  (verses.size == 0 or verses[0].at.verse <= 1)
    and every i in 1..verses.size { may_follow(verses[i].at, verses[i - 1].at) }
}

// The verses of a map, or of some consecutive chapters of one.
pub type Numbering { pub readonly verses: List<Verse> }
  claim are_in_order(@verses) and skip_nothing(@verses)

pub fn Numbering.of(runs: [Run]) -> Numbering {
  // No such map is ever saved. If one were, a search has to fail, and not lose verses.
  require find_gap(runs) is none

  // No verse is made up or moved, and none is left out.
  claim every verse in result.verses {
    any run in runs { run.gives(verse) }
  }

  claim every run in runs {
    every at: Ref {
      if run.verses.has(at) {
        any verse in result.verses { verse.at == at }
      }
    }
  }

  var verses = List<Verse>()
  for i, run in runs {
    invariant are_in_order(verses) and skip_nothing(verses)
    invariant if i == 0 {
      verses.size == 0
    } else {
      verses.size > 0 and verses[verses.size - 1].at == runs[i - 1].verses.last
    }

    for offset in 0..run.verse_count() {
      invariant if offset > 0 {
        verses[verses.size - 1].at.chapter == run.verses.first.chapter
          and verses[verses.size - 1].at.verse == run.verses.first.verse + offset - 1
      }

      invariant if offset == 0 and i > 0 { verses[verses.size - 1].at == runs[i - 1].verses.last }

      verses.push(run.verse(offset))
    }
  }

  Numbering { verses }
}

// Returns where the range's verses begin in `verses`, and where those after it begin.
pub fn Numbering.locate(self, range: VerseRange) -> (Int, Int) {
  claim 0 <= result.0 <= result.1 <= @verses.size
  claim every i in 0..@verses.size { (result.0 <= i < result.1) == range.has(@verses[i].at) }

  (
    @verses.partition_point(verse => verse.at < range.first),
    @verses.partition_point(verse => verse.at <= range.last),
  )
}

// Returns the verses inside a range that are at any of these indexes, with neighbors joined.
pub fn Numbering.ranges_of(self, indexes: BitSet, inside: VerseRange) -> List<VerseRange> {
  claim every range in result { @is_piece_of(inside, range) and @has_only(indexes, range) }
  claim every i, verse in @verses {
    if inside.has(verse.at) and indexes.has(i) {
      any range in result { range.has(verse.at) }
    }
  }

  (from, to) = @locate(inside)
  var ranges = List<VerseRange>(), start = from
  for i in from..to {
    invariant from <= start <= i and every j in start..i { indexes.has(j) }
    invariant every j in from..i {
      if indexes.has(j) {
        (start <= j and i < to and indexes.has(i))
          or any range in ranges { range.has(@verses[j].at) }
      }
    }

    if not indexes.has(i) {
      start = i + 1
    } else if i + 1 == to or not indexes.has(i + 1) {
      ranges.push(VerseRange { first: @verses[start].at, last: @verses[i].at })
    }
  }

  ranges
}

pub spec fn Numbering.is_piece_of(self, whole: VerseRange, range: VerseRange) -> Bool {
  has_ends_in(range, @verses) and whole.has(range.first) and whole.has(range.last)
}

pub spec fn Numbering.has_only(self, indexes: BitSet, range: VerseRange) -> Bool {
  every i, verse in @verses {
    if range.has(verse.at) { indexes.has(i) }
  }
}

// Whether the map has the first and the last verse of a citation, or verses in its first and last
// chapter.
spec fn Numbering.has_ends_of(self, citation: Citation) -> Bool {
  match citation {
    :chapters(chapters) => (any verse in @verses { verse.at.chapter == chapters.first })
      and any verse in @verses { verse.at.chapter == chapters.last }
    :verses(range) => has_ends_in(range, @verses)
  }
}

spec fn cites(citation: Citation, at: Ref) -> Bool {
  match citation {
    :chapters(chapters) => chapters.has(at.chapter)
    :verses(range) => range.has(at)
  }
}

// Returns the verses that a citation means, or none if either of its ends isn't in the map.
pub fn Numbering.cited(self, citation: Citation) -> [Verse]? {
  claim (result is not none) == @has_ends_of(citation)
  claim if result is some(passage) {
    passage.size > 0
      and are_in_order(passage)
      and every verse in passage { cites(citation, verse.at) and @verses.has(verse) }
      and every verse in @verses {
        if cites(citation, verse.at) { passage.has(verse) }
      }
  }

  (from, to) = match citation {
    :chapters(chapters) => (
      @verses.partition_point(verse => verse.at.chapter < chapters.first),
      @verses.partition_point(verse => verse.at.chapter <= chapters.last),
    )
    :verses(range) => @locate(range)
  }

  if from >= to { return none }
  (first, last) = (@verses[from].at, @verses[to - 1].at)
  has_both_ends = match citation {
    :chapters(chapters) => first.chapter == chapters.first and last.chapter == chapters.last
    :verses(range) => first == range.first and last == range.last
  }

  if has_both_ends { @verses[from..to] } else { none }
}

// A citation never passes over a verse in silence. It has each verse that it spans, up to the last
// that the map gives that chapter.
pub proof fn no_verse_is_passed_over(map: Numbering, citation: Citation, at: Ref, later: Size) {
  require cites(citation, at), at.verse >= 1, later < map.verses.size
  require map.verses[later].at.chapter == at.chapter, map.verses[later].at.verse >= at.verse
  claim if map.cited(citation) is some(passage) {
    any verse in passage { verse.at == at }
  }

  decreases later

  if map.verses[later].at != at { no_verse_is_passed_over(map, citation, at, later - 1) }
}

// Nor does it pass over a chapter.
pub proof fn no_chapter_is_passed_over(map: Numbering, chapter: Chapter, later: Size) {
  require later < map.verses.size,
    map.verses[0].at.chapter <= chapter <= map.verses[later].at.chapter
  claim any verse in map.verses { verse.at.chapter == chapter }
  decreases later

  if map.verses[later].at.chapter != chapter { no_chapter_is_passed_over(map, chapter, later - 1) }
}

// Returns the range from the first of these verses to the last.
pub fn range_of(verses: [Verse]) -> VerseRange {
  require not verses.is_empty()

  VerseRange { first: verses[0].at, last: verses[verses.size - 1].at }
}

// Returns a span that has all of these verses' positions, or none if they have none.
pub fn extent_of(verses: [Verse]) -> Span? {
  claim every verse in verses {
    if verse.positions is some(span) {
      result is some(extent) and extent.first <= span.first and span.last <= extent.last
    }
  }

  var extent: Span? = none
  for verse in verses {
    span = verse.positions else continue
    so_far = extent else span
    extent = Span { first: min(so_far.first, span.first), last: max(so_far.last, span.last) }
  }

  extent
}

// Returns the index of the first run that doesn't begin where the one before it left off. A map may
// have no such gap, since a citation that spanned it would lose verses without anyone being told.
pub fn find_gap(runs: [Run]) -> Int? {
  claim (result is none) == every i in 0..runs.size { not has_gap_before(runs, i) }
  claim if result is some(gap) {
    has_gap_before(runs, gap) and every i in 0..gap { not has_gap_before(runs, i) }
  }

  for i, run in runs {
    start = run.verses.first
    follows = if i == 0 {
      start.verse <= 1
    } else {
      end = runs[i - 1].verses.last
      (start.chapter == end.chapter and start.verse == end.verse + 1)
        or (start.chapter == end.chapter + 1 and start.verse <= 1)
    }

    if not follows { return i }
  }

  none
}
