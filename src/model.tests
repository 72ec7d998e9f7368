// A slow, plain library that's made up at random, and a check of the server's answers against it.
// It's written from the spec's words, and shares no code with the server.
import json { Json }
import random { Rng }

pub const texts: List<Text> = ["original", "rashi", "ramban"]
pub const translations: List<Text> = ["jps", "kjv", "synodal", "web"]

pub data ModelVerse { name: Text, positions: List<Int> }
pub data ModelEdition { key: Text, verses: List<ModelVerse>, runs: List<Map<Text, Text>> }

// `from` and `to` are indexes in the edition's verses, and both ends are included.
pub data ModelStretch { text: Text, from: Int, to: Int, first_page: Int, last_page: Int }

pub data ModelVolume {
  key: Text,
  edition: ModelEdition,
  stretches: List<ModelStretch>,
  missing_pages: List<Int>,
  is_available: Bool,
}

fn numbers(first: Int, count: Int) -> List<Int> { List.filled_by(count, i => first + i) }

// Its runs pair, join, divide or omit positions, and now and then jump to another place.
pub fn random_edition(edit rng: Rng, key: Str) -> ModelEdition {
  var edition = ModelEdition { key, verses: [], runs: [] }, chapter = 1, verse = 1, position = 1
  for _ in 0..7 {
    if rng.chance(0.2) { position = 1 + rng.below(12) }
    size = 2 + rng.below(2)
    shapes = [(size, size), (size, size), (1, 1), (1, size), (size, 1), (1, 0)]
    (count, width) = shapes[rng.below(shapes.size)]
    var run = Map<Text, Text>()
    run["verses"] = "{chapter}:{verse}-{verse + count - 1}"
    if width > 0 { run["positions"] = "{position}-{position + width - 1}" }
    edition.runs.push(run)
    for i in 0..count {
      positions = if count == width { numbers(position + i, 1) } else { numbers(position, width) }
      edition.verses.push(ModelVerse { name: "{chapter}:{verse + i}", positions })
    }

    position += width
    verse += count
    if rng.chance(0.4) {
      chapter += 1
      verse = rng.below(2)
    }
  }

  edition
}

pub fn ModelEdition.random_range(self, edit rng: Rng) -> (Int, Int) {
  (a, b) = (rng.below(@verses.size), rng.below(@verses.size))
  (min(a, b), max(a, b))
}

pub fn ModelEdition.cite(self, from: Int, to: Int) -> Text {
  "{@verses[from].name}-{@verses[to].name}"
}

// Returns the indexes of the verses in a range that the server wrote.
fn ModelEdition.indexes(self, range: Str) -> List<Int> {
  (first, rest) = range.cut('-')
  end = rest else first
  last: Text = if end.has(':') { end } else { "{first.cut(':').0}:{end}" }
  from = @verses.find_where(verse => verse.name == first) else panic("no such verse")
  to = @verses.find_where(verse => verse.name == last) else panic("no such verse")
  numbers(from, to - from + 1)
}

pub fn random_volume(
  edit rng: Rng,
  key: Str,
  edition: ModelEdition,
  printed: [Text] = texts,
) -> ModelVolume {
  var stretches = List<ModelStretch>()
  for _ in 0..1 + rng.below(5) {
    (from, to) = edition.random_range(edit rng)
    first_page = 1 + rng.below(8)
    text = printed[rng.below(printed.size)]
    stretches.push(ModelStretch {
      text,
      from,
      to,
      first_page,
      last_page: first_page + rng.below(3),
    })
  }

  missing_pages = numbers(1 + rng.below(10), rng.below(2))
  ModelVolume { key, edition, stretches, missing_pages, is_available: rng.chance(0.8) }
}

// Each edition is printed in volumes of a few verses, which may overlap, or end within a position.
// Some are lent, damaged or not in the library. They're returned in order of their keys.
pub fn random_series(
  edit rng: Rng,
  editions: [ModelEdition],
  printed: [Text] = texts,
  chance: F64 = 0.8,
) -> List<ModelVolume> {
  var shelf = List<ModelVolume>()
  for edition in editions {
    var from = 0
    while from < edition.verses.size {
      to = min(from + rng.below(4), edition.verses.size - 1)
      stretches = printed.filter(_ => rng.chance(chance)).map(text => {
        page = 1 + rng.below(3)
        ModelStretch { text, from, to, first_page: page, last_page: page }
      })

      key = "v{rng.below(10)}-{shelf.size}"
      missing_pages = numbers(1 + rng.below(12), 1)
      is_available = rng.chance(0.85)
      shelf.push(ModelVolume { key, edition, stretches, missing_pages, is_available })
      from += 1 + rng.below(to - from + 2)
    }
  }

  shelf.sorted_by(volume => volume.key[..])
}

fn ModelStretch.pages(self) -> Text {
  if @first_page == @last_page { "{@first_page}" } else { "{@first_page}-{@last_page}" }
}

pub fn ModelVolume.contents(self) -> Text {
  @stretches.map(it => "{it.text}/{@edition.cite(it.from, it.to)}/{it.pages()}").join(" ")
}

fn ModelVolume.stretches_with(self, text: Str, index: Int) -> List<ModelStretch> {
  @stretches.filter(stretch => stretch.text == text and stretch.from <= index <= stretch.to)
}

fn ModelVolume.can_read(self, text: Str, index: Int) -> Bool {
  found = @stretches_with(text, index)
  not found.is_empty() and found.all(stretch => {
    not @missing_pages.any(page => stretch.first_page <= page <= stretch.last_page)
  })
}

fn ModelEdition.verses_at(self, position: Int) -> List<Int> {
  numbers(0, @verses.size).filter(i => @verses[i].positions.has(position))
}

fn can_read(volumes: [ModelVolume], edition: ModelEdition, text: Str, index: Int) -> Bool {
  volumes.any(volume => volume.edition.key == edition.key and volume.can_read(text, index))
}

fn supply(volumes: [ModelVolume], edition: ModelEdition, text: Str, position: Int) -> Bool {
  indexes = edition.verses_at(position)
  not indexes.is_empty() and indexes.all(index => can_read(volumes, edition, text, index))
}

// Whether the volumes have all of a verse of the edition that's cited.
fn have(volumes: [ModelVolume], cited: ModelEdition, text: Str, index: Int) -> Bool {
  positions = cited.verses[index].positions
  if positions.is_empty() { return false }
  can_read(volumes, cited, text, index)
    or positions.all(position => volumes.any(it => supply(volumes, it.edition, text, position)))
}

// Returns the indexes of the verses that one of the chosen volumes gives toward a cited verse.
fn ModelVolume.share(
  self,
  chosen: [ModelVolume],
  cited: ModelEdition,
  text: Str,
  index: Int,
) -> List<Int> {
  supplied = cited.verses[index].positions.filter(at => supply(chosen, @edition, text, at))
  wanted: List<Int> = if @edition.key == cited.key {
    [index]
  } else {
    supplied.flat_map(at => @edition.verses_at(at))
  }

  wanted.filter(own => @can_read(text, own))
}

// The parts of the server's JSON.
data Reference is Json { text: Text, verses: Text, pages: Text }
data Suggested is Json { key: Text, references: List<Reference> }

data Line is Json {
  text: Text = "",
  language: Text = "",
  verses: Text,
  volumes: List<Text> = [],
  reason: Text = "",
}

data Found is Json {
  is_complete: Bool,
  volumes: List<Suggested>,
  covered: List<Line>,
  missing: List<Line>,
}

// `languages` has all of the catalog's translations into each language that's asked for.
pub data ModelQuestion {
  edition: ModelEdition,
  from: Int,
  to: Int,
  texts: List<Text>,
  languages: List<(Text, List<Text>)> = [],
  avoided: List<Text> = [],
}

// A named text or a language. The other of the two is blank.
data Sought { text: Text = "", language: Text = "", candidates: List<Text> }

fn ModelQuestion.sought(self) -> List<Sought> {
  @texts.map(text => Sought { text, candidates: [text] }) + @languages.map(((language, all)) => {
    Sought { language, candidates: all.filter(text => not @texts.has(text)) }
  })
}

fn ModelQuestion.cited(self) -> List<Int> { numbers(@from, @to - @from + 1) }

fn ModelQuestion.is_covered(self, volumes: [ModelVolume], sought: Sought, index: Int) -> Bool {
  sought.candidates.any(text => have(volumes, @edition, text, index))
}

fn ModelQuestion.coverage(self, volumes: [ModelVolume]) -> List<(Text, Text, Int)> {
  @sought().flat_map(sought => {
    @cited()
      .filter(i => @is_covered(volumes, sought, i))
      .map(i => (copy sought.text, copy sought.language, i))
  })
}

// Whether any of a cited verse can be read in a volume, in a text that would do.
pub fn ModelQuestion.asks_for_any_of(self, volume: ModelVolume) -> Bool {
  positions = @cited().flat_map(i => @edition.verses[i].positions)
  own = if volume.edition.key == @edition.key {
    @cited()
  } else {
    positions.flat_map(position => volume.edition.verses_at(position))
  }

  @sought().any(sought => sought.candidates.any(text => own.any(i => volume.can_read(text, i))))
}

fn ModelQuestion.ranked(self, chosen: [ModelVolume], candidates: [Text]) -> List<Text> {
  candidates.sorted_by(text => (-@cited().count(i => have(chosen, @edition, text, i)), text[..]))
}

fn ModelQuestion.reason(self, shelf: [ModelVolume], sought: Sought, index: Int) -> Text {
  if @edition.verses[index].positions.is_empty() { return "not_mapped" }
  if @is_covered(shelf, sought, index) { return "unavailable" }
  repaired = shelf.map(volume => ModelVolume { ..copy volume, missing_pages: [] })
  if @is_covered(repaired, sought, index) { "missing_pages" } else { "not_held" }
}

// Returns a line for each verse, with its index. Neighbors have to be joined if they're alike.
fn ModelEdition.by_verse(self, lines: [Line]) -> List<(Int, Line)> {
  var listed = List<(Int, Line)>()
  for line in lines {
    (indexes, rest) = (@indexes(line.verses), Line { ..copy line, verses: "" })
    if listed.last() is some(before) { expect before != (indexes[0] - 1, rest) }
    for i in indexes { listed.push((i, copy rest)) }
  }

  listed
}

pub fn check_answer(shelf: [ModelVolume], question: ModelQuestion, body: Str) {
  found = json.decode<Found>(body)
  chosen = shelf.filter(volume => found.volumes.any(suggested => suggested.key == volume.key))
  expect chosen.size == found.volumes.size and chosen.all(volume => volume.is_available)
  expect found.is_complete == found.missing.is_empty()

  // Each verse is listed exactly once for each text and language, in order, with the right text and
  // volumes or the right reason.
  cited = question.edition
  var covered = List<(Int, Line)>(), missing = List<(Int, Line)>()
  for sought in question.sought() {
    ranked = question.ranked(chosen, sought.candidates)
    line = Line { text: sought.text, language: sought.language, verses: "" }
    for i in question.cited() {
      if ranked.first_where(text => have(chosen, cited, text, i)) is some(text) {
        sources = chosen.filter(volume => not volume.share(chosen, cited, text, i).is_empty())
        covered.push((i, Line { ..copy line, text, volumes: sources.map(volume => volume.key) }))
      } else {
        missing.push((i, Line { ..copy line, reason: question.reason(shelf, sought, i) }))
      }
    }
  }

  expect cited.by_verse(found.covered) == covered and cited.by_verse(found.missing) == missing

  // The chosen volumes cover all that can be covered, and none of them is spare.
  coverage = question.coverage(chosen)
  expect coverage == question.coverage(shelf.filter(volume => volume.is_available))
  for spare in chosen {
    expect question.coverage(chosen.filter(volume => volume.key != spare.key)).size < coverage.size
  }

  // She's only sent to a volume that she avoids if all of the others couldn't take its place.
  others = shelf.filter(volume => volume.is_available and not question.avoided.has(volume.key))
  unavoidable = chosen.filter(volume => question.avoided.has(volume.key))
  for spare in unavoidable {
    rest = others + unavoidable.filter(volume => volume.key != spare.key)
    expect question.coverage(rest).size < coverage.size
  }

  avoided = shelf.filter(volume => volume.is_available and question.avoided.has(volume.key))
  question.check_one_would_do(chosen, among: avoided, beside: others)
  question.check_one_would_do(chosen, among: others, beside: unavoidable)
  question.check_ties(chosen, among: avoided)
  question.check_ties(chosen, among: others)

  for i, volume in chosen {
    wanted = covered.flat_map(((index, line)) => {
      volume.share(chosen, cited, line.text, index).map(own => (copy line.text, own))
    })

    references = found.volumes[i].references
    check_references(volume, wanted, references)
    order = question.sought().flat_map(sought => sought.candidates.sorted())
    expect references.filter_map(reference => order.find(reference.text)).is_sorted()
  }
}

// If one among some volumes would do beside the rest, only the first of those is chosen.
fn ModelQuestion.check_one_would_do(
  self,
  chosen: [ModelVolume],
  among: [ModelVolume],
  beside: [ModelVolume],
) {
  coverage = @coverage(chosen)
  if @coverage(beside) == coverage { return }
  first = among.first_where(it => @coverage(beside + [copy it]) == coverage) else return
  expect chosen.map(it => it.key).filter(key => among.any(it => it.key == key)) == [first.key]
}

// No chosen volume among these could give its place to another whose key sorts before its own.
fn ModelQuestion.check_ties(self, chosen: [ModelVolume], among: [ModelVolume]) {
  coverage = @coverage(chosen)
  for later in among.filter(it => chosen.any(volume => volume.key == it.key)) {
    rest = chosen.filter(volume => volume.key != later.key)
    for earlier in among.filter(it => it.key < later.key) {
      expect @coverage(rest + [copy earlier]) != coverage
    }
  }
}

// The references lead to just the wanted verses, on all of the pages that have them.
fn check_references(volume: ModelVolume, wanted: [(Text, Int)], references: [Reference]) {
  var given = List<(Text, Int, Text)>(), expected = List<(Text, Int, Text)>()
  for reference in references {
    for i in volume.edition.indexes(reference.verses) {
      given.push((copy reference.text, i, copy reference.pages))
    }
  }

  for (text, i) in Set.of(wanted) {
    for stretch in volume.stretches_with(text, i) { expected.push((copy text, i, stretch.pages())) }
  }

  expect given.sorted() == expected.sorted()
}
