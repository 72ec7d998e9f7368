// Short ways for tests to write the core's values.
import bitset { BitSet }
import json
import ./citation { Citation, Span, VerseRange }
import ./holdings { Holding, Stretch, Volume }
import ./model { ModelEdition, ModelVolume }
import ./numbering { Numbering, Run, Verse }
import ./wishes { Wish }

pub fn span(text: Str) -> Span { Span.read(text) else panic("not a span") }
pub fn range(text: Str) -> VerseRange { VerseRange.read(text) else panic("not a range of verses") }
pub fn cite(text: Str) -> Citation { Citation.read(text) else panic("not a citation") }

// Reads runs such as "1:1-3=1-3 1:4", where the last has no positions.
pub fn runs_of(text: Str) -> List<Run> {
  text.words().map(word => {
    (verses, positions) = word.cut('=')
    Run { verses: range(verses), positions: positions.map(given => span(given)) }
  })
}

pub fn numbering_of(text: Str) -> Numbering { Numbering.of(runs_of(text)) }

// Reads stretches such as "rashi/1:1-5/10-11", each of which is a text, its verses and its pages.
pub fn stretches_of(text: Str) -> List<Stretch> {
  text.words().map(word => {
    [key, verses, pages] = word.split('/').list() else panic("not a stretch")
    Stretch { text: key, verses: range(verses), pages: span(pages) }
  })
}

pub fn holding_of(map: Str, stretches: Str, missing_pages: [Size] = []) -> Holding {
  Holding {
    numbering: Frozen.of(numbering_of(map)),
    stretches: stretches_of(stretches),
    missing_pages: BitSet.of(missing_pages),
  }
}

// Volumes with the same map are of one edition.
pub fn volume_of(key: Str, map: Str, stretches: Str, missing_pages: [Size] = []) -> Volume {
  holding = holding_of(map, stretches, missing_pages)
  Volume { key, title: key, shelf_mark: key, edition: map, is_available: true, holding }
}

// Reads texts such as "original rashi".
pub fn named(texts: Str) -> List<Wish> { texts.words().map(text => Wish.named(text)) }

pub fn numbering_like(edition: ModelEdition) -> Numbering {
  Numbering.of(json.decode<List<Run>>(json.encode(edition.runs)))
}

// Returns all that a model's volume has of a work, in the server's own types.
pub fn volume_like(volume: ModelVolume) -> Volume {
  holding = Holding {
    numbering: Frozen.of(numbering_like(volume.edition)),
    stretches: stretches_of(volume.contents()),
    missing_pages: BitSet.of(volume.missing_pages.map(page => Size(page))),
  }

  ModelVolume { key, edition, is_available, .. } = volume
  Volume { key, title: key, shelf_mark: key, edition: edition.key, is_available, holding }
}
