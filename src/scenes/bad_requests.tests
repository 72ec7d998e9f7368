// Malformed paths and generated requests, on every route.
import server/access_test { Customer }
import server/request_search
import server/scenarios { Reply }
import server/test_db
import /src/main { with_server }
import ./helpers/cataloger {
  add_cataloger, add_entries, admin, lose_pages, put_entry, put_map, put_translation, put_volume,
  restore_pages, saved_records,
}
import ./helpers/catalogs { add_exodus }
import ./helpers/teacher { ask }

with main

test "a malformed key or page range in a path gets 400, and one that the catalog lacks gets 404" {
  with_server(() => {
    add_exodus()
    _ = put_volume("mg", "hebrew", "original/20/1-9")
    _ = lose_pages("mg", "41-42")
    before = saved_records()
    var refusals: List<(Text, Reply)> = [
      ("key", put_entry("works/Exodus", "Exodus")),
      ("key", admin().get("/volumes/MG")),
      ("work", put_map("hebrew", "Exodus", "1:1=1")),
    ]

    for pages in ["42-41", "0", "50001"] {
      refusals.push(("pages", lose_pages("mg", pages)))
      refusals.push(("pages", restore_pages("mg", pages)))
    }

    for (field, reply) in refusals {
      expect reply.status() == 400 and reply.text_at("field") == field
    }

    expect saved_records() == before and test_db.rows("select key from work").size == 1
    expect admin().get("/volumes/nothing").status() == 404
    expect lose_pages("nothing", "41").status() == 404
    expect admin().get("/shelves/MG").status() == 404
  })
}

test "on every route, a malformed value in the path is told what it would be in a body" {
  with_server(() => {
    bad_key = put_volume("a", "Hebrew", "").text_at("error").replace("edition: ", "")
    bad_pages =
      put_volume("a", "hebrew", "rashi/20/0").text_at("error").replace("contents[0].pages: ", "")
    var tried = 0
    for (method, pattern) in scenarios.served_routes() {
      segments = pattern.split('/').list()
      for parameter in segments.filter(segment => segment.starts_with(":")) {
        field = parameter[1..]
        (form, values): (Text, List<Text>) = if field == "pages" {
          (bad_pages, ["0", "50001", "1-50001", "2-1", "1-", "-1", "1,2", "a", "9".repeat(30)])
        } else {
          (bad_key, ["A", "a_b", "a b", "שמות", "a".repeat(65)])
        }

        for value in values {
          // "1" is well formed, both as a key and as pages.
          path = segments.map(segment => {
            if segment == parameter { return value.percent_encode() }
            if segment.starts_with(":") { "1" } else { segment }
          })

          reply = admin().call(method, path.join("/"), "")
          expect reply.status() == 400 and reply.text_at("field") == field
          expect reply.text_at("error") == "{field}: {form}"
          tried += 1
        }
      }
    }

    expect tried > 100
  })
}

fn set_up_cataloger(name: Str) -> Customer {
  cataloger = add_cataloger(name.lower_ascii())
  add_entries("works/exodus texts/rashi editions/hebrew")
  _ = put_map("hebrew", "exodus", "20:1-12=1-12 20:13=13-16 20:14")
  _ = put_volume("a", "hebrew", "original/20/1-4 rashi/20:13/5")
  _ = lose_pages("a", "5")
  _ = ask("hebrew", "20:12-14", "rashi")
  _ = put_translation("rashi", "en")
  _ = ask("hebrew", "20:12-14", "translation=en")
  _ = ask("hebrew", "20:12-14", "avoid=a")
  Customer { people: [admin(), cataloger] }
}

test "no run of generated requests makes the server panic or answer with a 500" (
  seed: request_search.Seed,
) {
  set_time_limit(5m)
  request_search.run(with_server, seed, set_up_cataloger, requests: 250)
}
