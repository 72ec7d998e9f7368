// The routes for the things that volumes and searches name: works such as Exodus, texts such as
// Rashi's commentary, and editions. Each is a key and a title, and a text may have a language.
import error
import json { Json }
import sql { Row }
import server/db { Page, Tx }
import server/http { Anyone }
import server/owned
import server/verbs { Verbs }
import ./access
import ./names { Slug, Title }
import ./turns { Turn }

pub fn add_routes(edit router: http.Router<Text>) {
  router.read("GET /works", list_works)
  turns.change(edit router, "PUT /works/:key", put_work)
  turns.change(edit router, "DELETE /works/:key", delete_work)
  router.read("GET /texts", list_texts)
  turns.change(edit router, "PUT /texts/:key", put_text)
  turns.change(edit router, "DELETE /texts/:key", delete_text)
  router.read("GET /editions", list_editions)
  turns.change(edit router, "PUT /editions/:key", put_edition)
  turns.change(edit router, "DELETE /editions/:key", delete_edition)
}

// The key of the text that is a work itself. A migration adds it.
pub const original: Str = "original"

// Reads a list's `after` and `limit` from the query string.
pub type Paging = owned.Wanted<200>

data Titled is Json { title: Title }
data Entry is Json, Row { key: Text, title: Text }

data TextDescription is Json { title: Title, translation_into: Slug? = none }
data TextEntry is Json, Row { key: Text, title: Text, translation_into: Text? }

// Returns the error for an input that's well formed, but names something that the catalog lacks.
pub fn unknown(field: Str, take reason: error.Sentence, code: error.Sentence) -> error.Error {
  error.with_field(error.new(422, reason, code), field)
}

pub fn unknown_text(field: Str) -> error.Error {
  unknown(field, "isn't a text in the catalog", "unknown_text")
}

pub fn has_work(edit tx: Tx, key: Str) -> Bool {
  tx.one<Text>("select key from {access.works()} where key = {key}") is not none
}

fn list_works(_: Anyone, paging: Paging) -> Page<Entry> {
  db.page<Entry>(access.works(), "key", paging.page())
}

fn put_work(turn: Turn, edit tx: Tx, key: Slug, given: Titled) -> Entry {
  tx.execute("""
    insert into {access.works_to_edit(turn)} (key, title) values ({key}, {given.title})
    on conflict (key) do update set title = excluded.title
    """)
  Entry { key, title: given.title }
}

fn delete_work(turn: Turn, edit tx: Tx, key: Slug) {
  tx.must_change("delete from {access.works_to_edit(turn)} where key = {key}")
}

// Returns those of these keys that are in the catalog.
pub fn known_texts(edit tx: Tx, keys: [Slug]) -> Set<Text> {
  Set.of(tx.all<Text>("select key from {access.texts()} where key = any({keys})"))
}

// Returns those of these languages that some text translates into.
pub fn known_languages(edit tx: Tx, languages: [Slug]) -> List<Text> {
  if languages.is_empty() { return [] }
  tx.all<Text>("""
    select distinct translation_into from {access.texts()} where translation_into = any({languages})
    """)
}

fn list_texts(_: Anyone, paging: Paging) -> Page<TextEntry> {
  db.page<TextEntry>(access.texts(), "key", paging.page())
}

fn put_text(turn: Turn, edit tx: Tx, key: Slug, given: TextDescription) -> TextEntry {
  TextDescription { title, translation_into } = given
  if key == original and translation_into is not none {
    fail error.with_field(error.bad_request("the original isn't a translation"), "translation_into")
  }

  tx.execute("""
    insert into {access.texts_to_edit(turn)} (key, title, translation_into)
    values ({key}, {title}, {translation_into})
    on conflict (key) do update
    set title = excluded.title, translation_into = excluded.translation_into
    """)
  TextEntry { key, title, translation_into }
}

fn delete_text(turn: Turn, edit tx: Tx, key: Slug) {
  if key == original {
    fail error.conflict("every search needs the original", code: "in_use")
  }

  tx.must_change("delete from {access.texts_to_edit(turn)} where key = {key}")
}

pub fn has_edition(edit tx: Tx, key: Str) -> Bool {
  tx.one<Text>("select key from {access.editions()} where key = {key}") is not none
}

fn list_editions(_: Anyone, paging: Paging) -> Page<Entry> {
  db.page<Entry>(access.editions(), "key", paging.page())
}

fn put_edition(turn: Turn, edit tx: Tx, key: Slug, given: Titled) -> Entry {
  tx.execute("""
    insert into {access.editions_to_edit(turn)} (key, title) values ({key}, {given.title})
    on conflict (key) do update set title = excluded.title
    """)
  Entry { key, title: given.title }
}

fn delete_edition(turn: Turn, edit tx: Tx, key: Slug) {
  tx.must_change("delete from {access.editions_to_edit(turn)} where key = {key}")
}
