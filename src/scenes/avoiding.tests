// Avoiding volumes.
import tasks
import server/scenarios { anonymous }
import /src/main { with_server }
import ./helpers/cataloger { add_entries, put_map, put_volume, set_available, shelve }
import ./helpers/catalogs { add_translations }
import ./helpers/teacher { answer_to, ask }

with main

fn add_alternatives() {
  add_translations()
  shelve("r", "hebrew", "original/20 rashi/20")
  shelve("n", "english", "ramban/20")
}

// Returns the keys of the volumes in a complete answer for English 20:13-17.
fn complete_with(query: Str) -> List<Text> {
  found = answer_to("english", "20:13-17", query)
  expect found.is_complete
  found.keys
}

test "a teacher is sent to other volumes in place of one that she avoids, and nobody else is" {
  with_server(() => {
    add_alternatives()
    before = anonymous().get("/volumes/mg")
    found = answer_to("english", "20:13-17", "rashi ramban avoid=mg")
    expect found.is_complete
    expect found.references
      == ["n ramban/20:13-17/1-9", "r original/20:13-14/1-9 rashi/20:13-14/1-9"]
    expect before.json_at("is_available") == "true"
    expect anonymous().get("/volumes/mg").body == before.body
    expect complete_with("rashi ramban") == ["mg"]
  })
}

test "avoiding one copy of a book doesn't avoid its others" {
  with_server(() => {
    add_alternatives()
    shelve("mg-2", "hebrew", "original/20 rashi/20 ramban/20")
    expect complete_with("rashi ramban avoid=mg") == ["mg-2"]
    expect complete_with("rashi ramban avoid=mg avoid=mg-2") == ["n", "r"]
  })
}

test "another translation into her language takes the place of one in an avoided volume" {
  with_server(() => {
    add_alternatives()
    expect complete_with("translation=en avoid=j") == ["k", "mg"]
    reply = ask("english", "20:13-17", "translation=en avoid=j")
    expect reply.int_at("covered.size") == 2
    expect reply.json_at("covered.1")
      == `{"text":"kjv","language":"en","verses":"20:13-17","volumes":["k"]}`
    expect complete_with("translation=en avoid=j avoid=mg") == ["k", "r"]
  })
}

test "several volumes may divide the passage in place of an avoided one" {
  with_server(() => {
    add_alternatives()
    shelve("r", "hebrew", "original/20:1-13 rashi/20:1-13")
    shelve("s", "hebrew", "original/20:14-23 rashi/20:14-23")
    found = answer_to("english", "20:13-17", "rashi avoid=mg")
    expect found.is_complete
    expect found.covered
      == ["original 20:13-16 r", "original 20:17 s", "rashi 20:13-16 r", "rashi 20:17 s"]
    expect found.references
      == ["r original/20:13/1-9 rashi/20:13/1-9", "s original/20:14/1-9 rashi/20:14/1-9"]
  })
}

test "avoiding volumes that are lent, or are of no use to her, leaves the answer as it was" {
  with_server(() => {
    add_alternatives()
    _ = set_available("j", false)
    add_entries("works/job")
    _ = put_map("hebrew", "job", "20:1=1")
    expect put_volume("job", "hebrew", "original/20/1-9 jps/20/1-9", "job").status() == 204
    usual = ask("english", "20:1", "jps")
    expect answer_to("english", "20:1", "jps").keys == ["mg"]
    expect usual.json_at("missing") == `[{"text":"jps","verses":"20:1","reason":"unavailable"}]`
    for avoided in ["avoid=j avoid=k", "avoid=j avoid=k avoid=job"] {
      expect ask("english", "20:1", "jps {avoided}").body == usual.body
    }
  })
}

test "a verse that only an avoided volume has isn't called missing" {
  with_server(() => {
    add_alternatives()
    expect complete_with("jps avoid=j avoid=mg") == ["j", "r"]
    expect complete_with("translation=en avoid=k avoid=j") == ["j", "mg"]

    // She needs `mg` for Ramban, so `r` would be carried for nothing.
    _ = set_available("n", false)
    expect ask("english", "20:13-17", "rashi ramban avoid=mg").body
      == ask("english", "20:13-17", "rashi ramban").body
    expect complete_with("rashi ramban avoid=mg") == ["mg"]
  })
}

test "a search may avoid 20 of the catalog's volumes, however often it names each" {
  with_server(() => {
    add_alternatives()
    for query in ["avoid=nothing", "avoid=mg avoid=nothing avoid=mg"] {
      refusal = ask("english", "20:1", query)
      expect refusal.status() == 422 and refusal.text_at("code") == "unknown_volume"
      expect refusal.text_at("field") == "avoid"
    }

    for i in 0..20 { shelve("v{i}", "hebrew", "original/20") }
    twenty = List.filled_by(20, i => "avoid=v{i}").join(" ")
    expect complete_with("{twenty} {twenty}") == ["mg"]
    for query in ["avoid=MG", "avoid=", "avoid=mg avoid=", "avoid=mg,r", "{twenty} avoid=mg"] {
      refusal = ask("english", "20:1", query)
      expect refusal.status() == 400 and refusal.text_at("field").starts_with("avoid")
    }

    expect ask("english", "20:13-17", "rashi ramban {"avoid=mg ".repeat(25)}").body
      == ask("english", "20:13-17", "rashi ramban avoid=mg").body
  })
}

test "teachers who search at once each avoid only their own volumes" {
  with_server(() => {
    add_alternatives()
    queries = ["rashi avoid=mg", "rashi", "rashi avoid=r", "rashi ramban avoid=mg"]
    found = simulate(only: [], () => tasks.map_index(4, i => complete_with(queries[i]).join("+")))
    expect found == ["r", "mg", "mg", "n+r"]
  })
}
