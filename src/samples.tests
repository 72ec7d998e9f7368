// Short ways for tests to write the core's values.
import ./citation { Citation, Span, VerseRange }
import ./numbering { Numbering, Run, Verse }

pub fn span(text: Str) -> Span { Span.read(text) else panic("not a span") }
pub fn range(text: Str) -> VerseRange { VerseRange.read(text) else panic("not a range of verses") }
pub fn cite(text: Str) -> Citation { Citation.read(text) else panic("not a citation") }

// Reads runs such as "1:1-3=1-3 1:4", where the last has no positions.
pub fn runs_of(text: Str) -> List<Run> {
  text.words().map(word => {
    (verses, positions) = word.cut('=')
    Run { verses: range(verses), positions: positions.map(given => span(given)) }
  })
}

pub fn numbering_of(text: Str) -> Numbering { Numbering.of(runs_of(text)) }
