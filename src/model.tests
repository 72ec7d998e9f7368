// A slow, plain library that's made up at random, and a check of the server's answers against it.
// It's written from the spec's words, and shares no code with the server.
import json { Json }
import random { Rng }

pub const texts: List<Text> = ["original", "rashi", "ramban"]

pub data ModelVerse { name: Text, positions: List<Int> }
pub data ModelEdition { key: Text, verses: List<ModelVerse>, runs: List<Map<Text, Text>> }

// `from` and `to` are indexes in the edition's verses, and both ends are included.
pub data ModelStretch { text: Text, from: Int, to: Int, first_page: Int, last_page: Int }

pub data ModelVolume {
  key: Text,
  edition: ModelEdition,
  stretches: List<ModelStretch>,
  missing_pages: List<Int>,
  is_available: Bool,
}

fn numbers(first: Int, count: Int) -> List<Int> { List.filled_by(count, i => first + i) }

// Its runs pair, join, divide or omit positions, and now and then jump to another place.
pub fn random_edition(edit rng: Rng, key: Str) -> ModelEdition {
  var edition = ModelEdition { key, verses: [], runs: [] }, chapter = 1, verse = 1, position = 1
  for _ in 0..7 {
    if rng.chance(0.2) { position = 1 + rng.below(12) }
    size = 2 + rng.below(2)
    shapes = [(size, size), (size, size), (1, 1), (1, size), (size, 1), (1, 0)]
    (count, width) = shapes[rng.below(shapes.size)]
    var run = Map<Text, Text>()
    run["verses"] = "{chapter}:{verse}-{verse + count - 1}"
    if width > 0 { run["positions"] = "{position}-{position + width - 1}" }
    edition.runs.push(run)
    for i in 0..count {
      positions = if count == width { numbers(position + i, 1) } else { numbers(position, width) }
      edition.verses.push(ModelVerse { name: "{chapter}:{verse + i}", positions })
    }

    position += width
    verse += count
    if rng.chance(0.4) {
      chapter += 1
      verse = rng.below(2)
    }
  }

  edition
}

pub fn ModelEdition.random_range(self, edit rng: Rng) -> (Int, Int) {
  (a, b) = (rng.below(@verses.size), rng.below(@verses.size))
  (min(a, b), max(a, b))
}

pub fn ModelEdition.cite(self, from: Int, to: Int) -> Text {
  "{@verses[from].name}-{@verses[to].name}"
}

// Returns the indexes of the verses in a range that the server wrote.
fn ModelEdition.indexes(self, range: Str) -> List<Int> {
  (first, rest) = range.cut('-')
  end = rest else first
  last: Text = if end.has(':') { end } else { "{first.cut(':').0}:{end}" }
  from = @verses.find_where(verse => verse.name == first) else panic("no such verse")
  to = @verses.find_where(verse => verse.name == last) else panic("no such verse")
  numbers(from, to - from + 1)
}

pub fn random_volume(edit rng: Rng, key: Str, edition: ModelEdition) -> ModelVolume {
  var stretches = List<ModelStretch>()
  for _ in 0..1 + rng.below(5) {
    (from, to) = edition.random_range(edit rng)
    first_page = 1 + rng.below(8)
    text = texts[rng.below(texts.size)]
    stretches.push(ModelStretch {
      text,
      from,
      to,
      first_page,
      last_page: first_page + rng.below(3),
    })
  }

  missing_pages = numbers(1 + rng.below(10), rng.below(2))
  ModelVolume { key, edition, stretches, missing_pages, is_available: rng.chance(0.8) }
}

fn ModelStretch.pages(self) -> Text {
  if @first_page == @last_page { "{@first_page}" } else { "{@first_page}-{@last_page}" }
}

pub fn ModelVolume.contents(self) -> Text {
  @stretches.map(it => "{it.text}/{@edition.cite(it.from, it.to)}/{it.pages()}").join(" ")
}

fn ModelVolume.stretches_with(self, text: Str, index: Int) -> List<ModelStretch> {
  @stretches.filter(stretch => stretch.text == text and stretch.from <= index <= stretch.to)
}

fn ModelVolume.has(self, text: Str, position: Int) -> Bool {
  indexes = numbers(0, @edition.verses.size).filter(i => @edition.verses[i].positions.has(position))
  not indexes.is_empty() and indexes.all(index => {
    found = @stretches_with(text, index)
    not found.is_empty() and found.all(stretch => {
      not @missing_pages.any(page => stretch.first_page <= page <= stretch.last_page)
    })
  })
}

fn have(volumes: [ModelVolume], text: Str, verse: ModelVerse) -> Bool {
  not verse.positions.is_empty()
    and verse.positions.all(position => volumes.any(volume => volume.has(text, position)))
}

// The parts of the server's JSON.
data Reference is Json { text: Text, verses: Text, pages: Text }
data Suggested is Json { key: Text, references: List<Reference> }
data Line is Json { text: Text, verses: Text, volumes: List<Text> = [], reason: Text = "" }

data Found is Json {
  is_complete: Bool,
  volumes: List<Suggested>,
  covered: List<Line>,
  missing: List<Line>,
}

pub data ModelQuestion { edition: ModelEdition, from: Int, to: Int, texts: List<Text> }

fn ModelQuestion.coverage(self, volumes: [ModelVolume]) -> List<(Text, Int)> {
  @texts.flat_map(text => {
    numbers(@from, @to - @from + 1)
      .filter(i => have(volumes, text, @edition.verses[i]))
      .map(i => (copy text, i))
  })
}

fn expected_outcome(
  shelf: [ModelVolume],
  chosen: [ModelVolume],
  text: Str,
  verse: ModelVerse,
) -> Text {
  if have(shelf.filter(volume => volume.is_available), text, verse) {
    sources = chosen.filter(volume => verse.positions.any(position => volume.has(text, position)))
    return sources.map(volume => volume.key).join("+")
  }

  if verse.positions.is_empty() { return "not_mapped" }
  if have(shelf, text, verse) { return "unavailable" }
  repaired = shelf.map(volume => ModelVolume { ..copy volume, missing_pages: [] })
  if have(repaired, text, verse) { "missing_pages" } else { "not_held" }
}

pub fn check_answer(shelf: [ModelVolume], question: ModelQuestion, body: Str) {
  found = json.decode<Found>(body)
  chosen = shelf.filter(volume => found.volumes.any(suggested => suggested.key == volume.key))
  expect chosen.size == found.volumes.size and chosen.all(volume => volume.is_available)
  expect found.is_complete == found.missing.is_empty()

  // Each verse is listed exactly once for each text, with the right volumes or reason.
  var listed = List<(Text, Int, Text)>(), expected = List<(Text, Int, Text)>()
  for line in found.covered + found.missing {
    for i in question.edition.indexes(line.verses) {
      listed.push((copy line.text, i, line.volumes.join("+") + line.reason))
    }
  }

  for text in question.texts {
    for i in question.from..=question.to {
      expected.push(
        (copy text, i, expected_outcome(shelf, chosen, text, question.edition.verses[i]))
      )
    }
  }

  expect listed.sorted() == expected.sorted()

  // The chosen volumes cover all that can be covered, and none of them is spare.
  coverage = question.coverage(chosen)
  expect coverage == question.coverage(shelf.filter(volume => volume.is_available))
  for spare in chosen {
    expect question.coverage(chosen.filter(volume => volume.key != spare.key)).size < coverage.size
  }

  for i, volume in chosen {
    wanted = coverage.flat_map(((text, index)) => {
      question.edition.verses[index].positions.map(position => (copy text, position))
    })

    check_references(volume, wanted, found.volumes[i].references)
  }
}

// The references lead to just the verses and pages that have what the volume can give.
fn check_references(volume: ModelVolume, wanted: [(Text, Int)], references: [Reference]) {
  var given = List<(Text, Int, Text)>(), expected = List<(Text, Int, Text)>()
  for reference in references {
    for i in volume.edition.indexes(reference.verses) {
      given.push((copy reference.text, i, copy reference.pages))
    }
  }

  for text in texts {
    for i, verse in volume.edition.verses {
      if verse.positions.any(at => wanted.has((copy text, at)) and volume.has(text, at)) {
        for stretch in volume.stretches_with(text, i) {
          expected.push((copy text, i, stretch.pages()))
        }
      }
    }
  }

  expect given.sorted() == expected.sorted()
}
