// The requests that a cataloger sends. Those that return no reply are expected to succeed.
import json { Json }
import server/scenarios { Reply, TestClient, as_user }
import server/test_db
import /src/library { Content }
import /src/main { admin_token }
import /src/samples

// ## Callers

pub fn with_token(name: Str, token: Str) -> TestClient {
  as_user(name).with_header("authorization", "Bearer {token}")
}

pub fn admin() -> TestClient { with_token("admin", admin_token) }

pub fn add_cataloger(name: Str) -> TestClient {
  with_token(name, admin().post("/catalogers/{name}/token", "").text_at("token"))
}

// ## Works, texts and editions

// Takes a path such as "works/exodus".
pub fn put_entry(path: Str, title: Str = "A title") -> Reply {
  admin().put("/{path}", json.object().put("title", title).finish())
}

pub fn add_entries(paths: Str) {
  for path in paths.words() { expect put_entry(path).status() == 200 }
}

pub fn put_translation(key: Str, language: Str) -> Reply {
  body = json.object().put("title", "A title").put("translation_into", language).finish()
  admin().put("/texts/{key}", body)
}

// ## Maps

// The runs may be the server's own, or a model's.
pub fn map_body<R: Json>(runs: List<R>) -> Text { json.object().put("runs", runs).finish() }

pub fn put_runs<R: Json>(edition: Str, work: Str, runs: List<R>) -> Reply {
  admin().put("/editions/{edition}/numberings/{work}", map_body(runs))
}

// Reads runs such as "1:1-3=1-3 1:4", where the last has no positions.
pub fn put_map(edition: Str, work: Str, runs: Str) -> Reply {
  put_runs(edition, work, samples.runs_of(runs))
}

// ## Volumes

// Reads stretches such as "rashi/1:1-5/10-11", each of which is a text, its verses and its pages.
pub fn contents_of(work: Str, stretches: Str) -> List<Content> {
  stretches.words().map(word => {
    [text, verses, pages] = word.split('/').list() else panic("not a stretch")
    Content { work, text, verses, pages }
  })
}

pub fn volume_body(edition: Str, contents: List<Content>, shelf_mark: Str = "222.12") -> Text {
  json.object()
    .put("title", "A volume")
    .put("shelf_mark", shelf_mark)
    .put("edition", edition)
    .put("contents", contents)
    .finish()
}

pub fn put_contents(key: Str, edition: Str, contents: List<Content>) -> Reply {
  admin().put("/volumes/{key}", volume_body(edition, contents))
}

// Describes a volume of one work.
pub fn put_volume(key: Str, edition: Str, stretches: Str, work: Str = "exodus") -> Reply {
  put_contents(key, edition, contents_of(work, stretches))
}

// For a volume whose pages don't matter. It reads stretches such as "rashi/20", and puts each on
// pages 1-9.
pub fn shelve(key: Str, edition: Str, stretches: Str) {
  on_pages = stretches.words().map(stretch => "{stretch}/1-9").join(" ")
  expect put_volume(key, edition, on_pages).status() == 204
}

pub fn lose_pages(key: Str, pages: Str) -> Reply {
  admin().put("/volumes/{key}/missing-pages/{pages}", "")
}

pub fn restore_pages(key: Str, pages: Str) -> Reply {
  admin().delete("/volumes/{key}/missing-pages/{pages}")
}

pub fn set_available(key: Str, is_available: Bool) -> Reply {
  body = json.object().put("is_available", is_available).finish()
  admin().put("/volumes/{key}/availability", body)
}

// ## What was saved

// Returns what the database has, in the form of the model's records.
pub fn saved_records() -> List<Text> {
  rows = test_db.rows("""
    select concat('run ', work, ' ', edition, ' ', chapter, ':', first_verse, '-', last_verse, ' ',
      first_position || '-' || last_position) from run
    union all select concat_ws(' ', 'volume', key, edition, is_available::text) from volume
    union all select concat_ws(' ', 'page', volume, page) from missing_page
    union all select concat(concat_ws(' ', 'stretch', volume, line, work, text, first_chapter), ':',
      first_verse, '-', last_chapter, ':', last_verse, ' ', first_page, '-', last_page) from stretch
    """)
  rows.filter_map(row => row[0]).sorted()
}
