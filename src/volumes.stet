// The routes for the library's volumes, and the stretches of text that each contains.
import error
import format
import json { Json }
import sql { Row }
import server/db { Page, Tx }
import server/http { Anyone }
import server/verbs { Verbs }
import ./access
import ./catalog { Paging }
import ./citation { Chapter, Citation, Ref, Span, VerseNumber, VerseRange }
import ./edition_maps
import ./holdings { Stretch }
import ./names { Slug, Title }
import ./numbering
import ./turns { Turn }

pub fn add_routes(edit router: http.Router<Text>) {
  router.read("GET /volumes", list_volumes)
  router.query("GET /volumes/:key", show_volume)
  turns.change(edit router, "DELETE /volumes/:key", delete_volume)
  turns.change(edit router, "PUT /volumes/:key/availability", put_availability)
  turns.change(edit router, "PUT /volumes/:key/missing-pages/:pages", mark_pages_missing)
  turns.change(edit router, "DELETE /volumes/:key/missing-pages/:pages", mark_pages_restored)
  router.with(http.Options { max_body: 2_000_000, cpu: 2s }, group => {
    turns.change(edit group, "PUT /volumes/:key", put_volume)
  })
}

// The most that one volume's stretches of one work may add up to. It only limits what can be
// cataloged. A search's work is bounded by its size, in allowance.stet.
pub const max_verses_of_work = 500_000

// A stretch, as a cataloger writes it.
data Content is Json { work: Slug, text: Slug, verses: Citation, pages: Span }

type Contents = List<Content> where it.size <= 10_000, "may have up to 10,000 stretches"
data Description is Json { title: Title, shelf_mark: Title, edition: Slug, contents: Contents }

pub data VolumeRow is Json, Row {
  key: Text,
  title: Text,
  shelf_mark: Text,
  edition: Text,
  is_available: Bool,
}

data VolumeView is Json {
  volume: format.Flat<VolumeRow>,
  contents: List<Content>,
  missing_pages: List<Span>,
}

pub data StretchRow is Row {
  volume: Slug,
  line: Int,  // Its index in the volume's contents.
  edition: Text,
  work: Slug,
  columns: StretchColumns,
}

// A search may read many thousands of stretches, and needs only these columns.
pub data StretchColumns is Row {
  text: Slug,
  first_chapter: Chapter,
  first_verse: VerseNumber,
  last_chapter: Chapter,
  last_verse: VerseNumber,
  first_page: Int,
  last_page: Int,
}

fn StretchColumns.of(text: Slug, verses: VerseRange, pages: Span) -> StretchColumns {
  StretchColumns {
    text,
    first_chapter: verses.first.chapter,
    first_verse: verses.first.verse,
    last_chapter: verses.last.chapter,
    last_verse: verses.last.verse,
    first_page: pages.first,
    last_page: pages.last,
  }
}

pub fn StretchColumns.stretch(self) -> Stretch {
  Stretch {
    text: @text,
    verses: VerseRange {
      first: Ref { chapter: @first_chapter, verse: @first_verse },
      last: Ref { chapter: @last_chapter, verse: @last_verse },
    },
    pages: Span { first: @first_page, last: @last_page },
  }
}

// Returns the volumes that have any of these keys, in order of their keys.
pub fn with_keys(edit tx: Tx, keys: [Text]) -> List<VolumeRow> {
  if keys.is_empty() { return [] }

  // Asking for the primary key's order has Postgres use that index. If it took the table to be
  // empty, it could otherwise go through all of the one by edition, once for each key.
  rows = tx.all<VolumeRow>("select * from {access.volumes()} where key = any({keys}) order by key")
  rows.sorted_by(row => row.key[..])  // The database may sort by a language.
}

fn list_volumes(_: Anyone, paging: Paging) -> Page<VolumeRow> {
  db.page<VolumeRow>(access.volumes(), "key", paging.page())
}

fn show_volume(_: Anyone, edit tx: Tx, key: Slug) -> VolumeView {
  volume = error.found(tx.one<VolumeRow>("select * from {access.volumes()} where key = {key}"))
  rows = tx.all<StretchRow>("select * from {access.stretches()} where volume = {key} order by line")
  contents = rows.map(row => {
    stretch = row.columns.stretch()
    Content {
      work: row.work,
      text: row.columns.text,
      verses: :verses(stretch.verses),
      pages: stretch.pages,
    }
  })

  pages =
    tx.all<Int>("select page from {access.missing_pages()} where volume = {key} order by page")
  VolumeView { volume: format.Flat(volume), contents, missing_pages: spans_of(pages) }
}

// Joins rising page numbers into ranges.
fn spans_of(pages: [Int]) -> List<Span> {
  var spans = List<Span>()
  for page in pages {
    if edit spans.last() is some(span) and span.last + 1 == page {
      span.last = page
    } else {
      spans.push(Span { first: page, last: page })
    }
  }

  spans
}

// Adds the volume, or replaces its description. Its availability and missing pages stay as they
// are.
fn put_volume(turn: Turn, edit tx: Tx, key: Slug, given: Description) {
  if not catalog.has_edition(edit tx, given.edition) {
    fail catalog.unknown("edition", "isn't an edition in the catalog", "unknown_edition")
  }

  rows = checked_rows(edit tx, key, given)
  stretches = access.stretches_to_edit(turn)
  tx.execute("delete from {stretches} where volume = {key}")
  tx.execute("""
    insert into {access.volumes_to_edit(turn)} (key, title, shelf_mark, edition)
    values ({key}, {given.title}, {given.shelf_mark}, {given.edition})
    on conflict (key) do update
    set title = excluded.title, shelf_mark = excluded.shelf_mark, edition = excluded.edition
    """)
  _ = tx.insert_all(stretches, rows)
}

// Refuses a stretch unless its text is in the catalog, and its verses are in the edition's map.
fn checked_rows(edit tx: Tx, volume: Slug, given: Description) -> List<StretchRow> {
  texts = catalog.known_texts(edit tx, given.contents.map(content => content.text))
  var lines_by_work = Map<Text, List<Int>>()
  for line, content in given.contents {
    if not texts.has(content.text) { fail catalog.unknown_text("contents[{line}].text") }
    lines_by_work.get_or_insert(content.work, []).push(line)
  }

  // A map may take megabytes, so only one is loaded at a time.
  var rows = List<StretchRow>()
  for work, lines in lines_by_work {
    map = edition_maps.load(edit tx, given.edition, work, field: "contents[{lines[0]}].work")
    var verse_count = 0
    for line in lines {
      content = given.contents[line]
      verses =
        map.cited(content.verses) else fail edition_maps.not_in_map("contents[{line}].verses")
      verse_count += verses.size
      if verse_count > max_verses_of_work {
        fail error.bad_request(
          "a volume may have up to {max_verses_of_work} verses of a work",
          code: "too_large",
        )
      }

      columns = StretchColumns.of(content.text, numbering.range_of(verses), content.pages)
      rows.push(StretchRow { volume, line, edition: given.edition, work: content.work, columns })
    }
  }

  rows
}

fn delete_volume(turn: Turn, edit tx: Tx, key: Slug) {
  tx.must_change("delete from {access.volumes_to_edit(turn)} where key = {key}")
}

data Availability is Json { is_available: Bool }

fn put_availability(turn: Turn, edit tx: Tx, key: Slug, given: Availability) {
  tx.must_change("""
    update {access.volumes_to_edit(turn)} set is_available = {given.is_available}
    where key = {key}
    """)
}

fn check_exists(edit tx: Tx, key: Str) {
  _ = error.found(tx.one<Text>("select key from {access.volumes()} where key = {key}"))
}

// This adds to the missing pages and doesn't replace them, so two catalogers can't undo each other.
fn mark_pages_missing(turn: Turn, edit tx: Tx, key: Slug, pages: Span) {
  check_exists(edit tx, key)
  tx.execute("""
    insert into {access.missing_pages_to_edit(turn)} (volume, page)
    select {key}, generate_series({pages.first}, {pages.last})
    on conflict do nothing
    """)
}

fn mark_pages_restored(turn: Turn, edit tx: Tx, key: Slug, pages: Span) {
  check_exists(edit tx, key)
  tx.execute("""
    delete from {access.missing_pages_to_edit(turn)}
    where volume = {key} and page between {pages.first} and {pages.last}
    """)
}
