// Citations such as 20:13-17, and ranges of numbers such as 41-42, as people write them. A citation
// says nothing by itself: it takes an edition's numbering to tell which words it means.

pub type Chapter = Int where 1 <= it <= 9_999

// Verse 0 is for a heading that an edition prints without a number.
pub type VerseNumber = Int where 0 <= it <= 9_999

// One verse, as an edition numbers it.
pub data Ref { chapter: Chapter, verse: VerseNumber }
pub Ref is Ordered

// The verses from `first` to `last`, including both.
pub data VerseRange { first: Ref, last: Ref } where first <= last

spec fn is_before(a: Ref, b: Ref) -> Bool {
  a.chapter < b.chapter or (a.chapter == b.chapter and a.verse < b.verse)
}

pub fn VerseRange.has(self, at: Ref) -> Bool {
  claim result == not (is_before(at, @first) or is_before(@last, at))

  @first <= at and at <= @last
}

pub VerseRange is Shown, FromText {
  misfit = "must be verses in order, such as 20:13, 20:13-17 or 20:13-21:4"

  fn text(self) -> Text {
    start = "{@first.chapter}:{@first.verse}"
    if @first == @last { return start }
    if @first.chapter == @last.chapter { return "{start}-{@last.verse}" }
    "{start}-{@last.chapter}:{@last.verse}"
  }

  fn read(text: Str) -> VerseRange? {
    (start, rest) = text.cut('-')
    first = try read_ref(start)
    end = rest else start
    last = read_ref(end) else Ref { chapter: first.chapter, verse: try read_verse_number(end) }
    if last < first { return none }
    VerseRange { first, last }
  }
}

fn read_ref(text: Str) -> Ref? {
  (chapter, verse) = text.cut(':')
  Ref { chapter: try Chapter.of(try read_number(chapter)), verse: try read_verse_number(try verse) }
}

fn read_verse_number(text: Str) -> VerseNumber? { VerseNumber.of(try read_number(text)) }

// Reads digits alone, with no sign.
fn read_number(text: Str) -> Int? { Int.of(try text.to_u64()) }

pub const max_in_span = 50_000

// Pages, chapters, or positions in a work's common sequence, including both ends.
pub data Span { first: Int, last: Int } where 1 <= first <= last <= max_in_span

pub fn Span.size(self) -> Int {
  claim result == range_list(@first, @last + 1).size

  @last - @first + 1
}

pub fn Span.has(self, number: Int) -> Bool {
  claim result == not (number < @first or @last < number)

  @first <= number <= @last
}

pub Span is Shown, FromText {
  misfit = "must be a number or a range in order, such as 41 or 41-42, from 1 to 50000"

  fn text(self) -> Text {
    if @first == @last { "{@first}" } else { "{@first}-{@last}" }
  }

  fn read(text: Str) -> Span? {
    (start, end) = text.cut('-')
    (first, last) = (try read_number(start), try read_number(end else start))
    if 1 <= first <= last <= max_in_span { Span { first, last } } else { none }
  }
}

pub type Citation = chapters(Span) | verses(VerseRange)

pub Citation is Shown, FromText {
  misfit = "must be chapters or verses in order, such as 20, 20-21, 20:13, 20:13-17 or 20:13-21:4"

  fn text(self) -> Text {
    match self {
      :chapters(chapters) => "{chapters}"
      :verses(range) => "{range}"
    }
  }

  fn read(text: Str) -> Citation? {
    if text.has(':') { :verses(try VerseRange.read(text)) } else { :chapters(try Span.read(text)) }
  }
}

// Ranges and citations are sent as text, which has to mean the same verses and pages.
pub proof fn reads_back(verses: VerseRange, span: Span) {
  claim VerseRange.read(verses.text()) == verses
  claim Span.read(span.text()) == span
  claim Citation.read(verses.text()) == :verses(verses)
  claim Citation.read(span.text()) == :chapters(span)
}
