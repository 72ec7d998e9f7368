// A plain model of a catalog with several works, and of the changes that catalogers make to it.
// It's written from README.md and NOTES.md, and shares no code with the server.
import json { Json }
import random { Rng }
import ./model { ModelEdition, ModelStretch, ModelVolume }

pub const works: List<Text> = ["exodus", "psalms"]
pub const editions: List<Text> = ["a", "b", "c"]
pub const languages: List<Text> = ["en", "ru"]
pub const keys: List<Text> = ["v1", "v10", "v2", "v3", "v4", "v5"]

// A stretch, as a cataloger writes it.
pub data Content is Json { work: Text, text: Text, verses: Text, pages: Text }

pub type Change =
  | put_map(work: Text, map: ModelEdition)
  | remove_map(work: Text, edition: Text)
  | describe(key: Text, edition: Text, contents: List<Content>)
  | remove_volume(key: Text)
  | lose_pages(key: Text, pages: Text)
  | restore_pages(key: Text, pages: Text)
  | set_available(key: Text, is_available: Bool)
  | set_language(text: Text, language: Text?)

// Each of the `contents` names its first and last verse, even if it was given as whole chapters.
data Book {
  edition: Text,
  contents: List<Content>,
  missing_pages: List<Int> = [],
  is_available: Bool = true,
}

pub type Library {
  maps: Map<(Text, Text), ModelEdition> = Map(),  // By work and edition.
  books: Map<Text, Book> = Map(),
  languages: Map<Text, Text?> = Map(),  // By text.
}

pub fn Library.new() -> Library { Library {} }

pub fn Library.map(self, work: Text, edition: Text) -> ModelEdition? { @maps.get((work, edition)) }

pub fn Library.has_volume(self, key: Text) -> Bool { @books.has(key) }

pub fn Library.translations(self, into: [Text]) -> List<Text> {
  @languages.keys().filter(text => @languages[text] is some(language) and into.has(language))
}

// Returns the indexes of the first and last verse of a citation such as 1:2-3:1 or 1-3, or none if
// the map lacks either end.
pub fn ends_of(citation: Str, map: ModelEdition) -> (Int, Int)? {
  (first, last) = citation.cut('-')
  from = try map.verses.find_where(verse => is_named(verse.name, first))
  to = try map.verses.find_last_where(verse => is_named(verse.name, last else first))
  (from, to)
}

fn is_named(verse: Str, name: Str) -> Bool { verse == name or chapter_of(verse) == name }
fn chapter_of(verse: Str) -> Str { verse.cut(':').0 }

fn page_numbers(pages: Str) -> List<Int> {
  [first, last] = pages.split('-').filter_map(page => page.to_int()) else panic("not pages")
  List.filled_by(last - first + 1, i => first + i)
}

fn Library.cataloged_by(self, work: Str, edition: Str) -> List<Content> {
  books = @books.values().filter(book => book.edition == edition)
  books.flat_map(book => book.contents.filter(content => content.work == work))
}

fn Library.would_accept(self, work: Str, map: ModelEdition) -> Bool {
  @cataloged_by(work, map.key).all(content => ends_of(content.verses, map) is not none)
}

// Makes the change, or refuses it, and returns the status that the server should answer with.
pub fn Library.apply(edit self, change: Change) -> Int {
  match change {
    :put_map(work, map) => {
      if not @would_accept(work, map) { return 409 }
      @maps[(work, map.key)] = map
    }
    :remove_map(work, edition) => {
      if not @cataloged_by(work, edition).is_empty() { return 409 }
      _ = @maps.swap_remove((work, edition)) else return 404
    }
    :describe(key, edition, given) => {
      contents = given.filter_map(content => {
        map = try @map(content.work, edition)
        (from, to) = try ends_of(content.verses, map)
        Content { ..copy content, verses: map.cite(from, to) }
      })

      if contents.size < given.size { return 422 }
      edit book = @books.get_or_insert(key, Book { edition, contents: [] })
      book.edition = edition
      book.contents = contents
    }
    :remove_volume(key) => _ = @books.swap_remove(key) else return 404
    :lose_pages(key, pages) => {
      edit book = @books.get(key) else return 404
      book.missing_pages.append(page_numbers(pages))
    }
    :restore_pages(key, pages) => {
      edit book = @books.get(key) else return 404
      book.missing_pages.retain(page => not page_numbers(pages).has(page))
    }
    :set_available(key, is_available) => {
      edit book = @books.get(key) else return 404
      book.is_available = is_available
    }
    :set_language(text, language) => {
      @languages[text] = language
      return 200
    }
  }

  204
}

// Returns what each volume has of one work, by its edition's map as that is now.
pub fn Library.shelf(self, work: Text) -> List<ModelVolume> {
  @books.keys().sorted().filter_map(key => {
    Book { edition, contents, missing_pages, is_available } = try @books.get(key)
    map = try @map(work, edition)
    stretches = contents.filter(content => content.work == work).map(content => {
      (from, to) = ends_of(content.verses, map) else panic("a map keeps its stretches")
      pages = page_numbers(content.pages)
      (first_page, last_page) = (pages[0], pages[pages.size - 1])
      ModelStretch { text: content.text, from, to, first_page, last_page }
    })

    ModelVolume { key, edition: map, stretches, missing_pages, is_available }
  })
}

// Returns a line for each run, volume, stretch and missing page, in order.
pub fn Library.records(self) -> List<Text> {
  var records = List<Text>()
  for (work, edition), map in @maps {
    for run in map.runs {
      records.push("run {work} {edition} {run["verses"]} {run.get("positions") else ""}")
    }
  }

  for key, book in @books {
    records.push("volume {key} {book.edition} {book.is_available}")
    for page in Set.of(book.missing_pages) { records.push("page {key} {page}") }
    for line, it in book.contents {
      records.push("stretch {key} {line} {it.work} {it.text} {it.verses} {it.pages}")
    }
  }

  records.sorted()
}

// ## Random changes

pub fn one_of(edit rng: Rng, names: [Text]) -> Text { names[rng.below(names.size)] }

fn random_pages(edit rng: Rng, most: Int) -> Text {
  first = 1 + rng.below(8)
  "{first}-{first + rng.below(most)}"
}

// Cites verses or whole chapters. Now and then they're from some other map, so they may not fit.
pub fn Library.random_citation(self, edit rng: Rng, work: Text, edition: Text) -> Text {
  other = model.random_edition(edit rng, edition)
  map = if rng.chance(0.05) { other } else { @map(work, edition) else other }
  (from, to) = map.random_range(edit rng)
  if rng.chance(0.7) { return map.cite(from, to) }
  (first, last) = (chapter_of(map.verses[from].name), chapter_of(map.verses[to].name))
  if first == last { first } else { "{first}-{last}" }
}

pub fn Library.random_description(self, edit rng: Rng, key: Text) -> Change {
  edition = one_of(edit rng, editions)
  var contents = List<Content>()
  for _ in 0..rng.below(9) {
    (work, text) = (one_of(edit rng, works), one_of(edit rng, model.texts))
    verses = @random_citation(edit rng, work, edition)
    contents.push(Content { work, text, verses, pages: random_pages(edit rng, 3) })
  }

  :describe(key, edition, contents)
}

// A map that's made up afresh seldom keeps the cataloged stretches, so this mostly looks for one
// that does.
fn Library.random_correction(self, edit rng: Rng, work: Text, edition: Text) -> Change {
  var map = model.random_edition(edit rng, edition)
  tries = if rng.chance(0.8) { 300 } else { 0 }
  for _ in 0..tries {
    if @would_accept(work, map) { break }
    map = model.random_edition(edit rng, edition)
  }

  :put_map(work, map)
}

// The model's commentaries stand in for translations too.
pub fn random_language(edit rng: Rng) -> Change {
  :set_language(one_of(edit rng, model.texts[1..]), languages.get(rng.below(3)))
}

pub fn Library.random_change(self, edit rng: Rng) -> Change {
  (work, edition) = (one_of(edit rng, works), one_of(edit rng, editions))
  key = one_of(edit rng, keys)
  match rng.below(16) {
    0..=3 => @random_correction(edit rng, work, edition)
    4..=7 => @random_description(edit rng, key)
    8..=9 => :lose_pages(key, random_pages(edit rng, 3))
    10..=11 => :restore_pages(key, random_pages(edit rng, 6))
    12..=13 => :set_available(key, rng.chance(0.5))
    14 => :remove_volume(key)
    else => :remove_map(work, edition)
  }
}

// Returns two changes to the same volume, or to a volume and its map.
pub fn Library.random_rivals(self, edit rng: Rng) -> List<Change> {
  (work, key) = (one_of(edit rng, works), one_of(edit rng, keys))
  description = @random_description(edit rng, key)
  :describe(_, edition, _) = description else panic("not a description")
  List.filled_by(2, _ => match rng.below(10) {
    0..=2 => description
    3..=4 => @random_correction(edit rng, work, edition)
    5 => @random_description(edit rng, key)
    6 => :lose_pages(key, random_pages(edit rng, 3))
    7 => :restore_pages(key, random_pages(edit rng, 6))
    8 => :remove_volume(key)
    else => :remove_map(work, edition)
  })
}
