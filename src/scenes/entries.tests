// Recording and listing works, texts and editions.
import server/scenarios { anonymous }
import server/test_db
import /src/main { with_server }
import ./helpers/cataloger { admin, put_entry, put_translation }

with main

test "a work is recorded under its key, and can be given another title" {
  with_server(() => {
    expect anonymous().put("/works/exodus", `{"title":"Exodus"}`).status() == 401
    expect put_entry("works/exodus", "Exodus").status() == 200
    expect put_entry("works/exodus", "שמות").text_at("title") == "שמות"
    expect put_entry("works/exodus", " ").status() == 400
    expect put_entry("works/Exodus", "Exodus").status() == 400
    expect test_db.rows("select title from work").size == 1
  })
}

test "anyone can list the works, texts and editions, but only a cataloger can remove one" {
  with_server(() => {
    for kind in ["works", "texts", "editions"] {
      for key in ["b", "a"] { _ = put_entry("{kind}/{key}", "Some title") }
      first = anonymous().get("/{kind}?limit=1")
      expect first.text_at("items.0.key") == "a"
      expect anonymous().get("/{kind}?after={first.text_at("next")}").text_at("items.0.key") == "b"
      expect anonymous().delete("/{kind}/a").status() == 401
      expect admin().delete("/{kind}/a").status() == 204
      expect admin().delete("/{kind}/a").status() == 404
      expect anonymous().get("/{kind}").text_at("items.0.key") == "b"
    }
  })
}

test "the original is always among the texts" {
  with_server(() => {
    expect admin().delete("/texts/original").status() == 409
    expect anonymous().get("/texts").text_at("items.0.key") == "original"
  })
}

test "a text shows the language that it translates into, until it's described without one" {
  with_server(() => {
    translated = `{"key":"jps","title":"A title","translation_into":"en"}`
    expect put_translation("jps", "ru").status() == 200
    expect put_translation("jps", "en").body == translated
    for malformed in ["", "EN", "en us", "e".repeat(65)] {
      expect put_translation("jps", malformed).status() == 400
    }

    expect anonymous().get("/texts").json_at("items.0") == translated
    plain = `{"key":"jps","title":"JPS"}`
    body = each(`{"title":"JPS"}`, `{"title":"JPS","translation_into":null}`)
    expect admin().put("/texts/jps", body).body == plain
    expect anonymous().get("/texts").json_at("items.0") == plain
  })
}

test "the original, a work or an edition can't be given a language" {
  with_server(() => {
    refusal = put_translation("original", "en")
    expect refusal.status() == 400 and refusal.text_at("field") == "translation_into"
    expect anonymous().get("/texts").json_at("items.0")
      == `{"key":"original","title":"Original text"}`
    expect put_entry("texts/original", "מקור").status() == 200
    for path in ["/works/a", "/editions/a"] {
      expect admin().put(path, `{"title":"A title","translation_into":"en"}`).status() == 400
    }
  })
}
