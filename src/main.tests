// These tests run the real server beside an empty database, on a simulated network and clock.
import error
import json
import random { Rng }
import tasks
import server/db
import server/row
import server/scenarios { Reply, anonymous, set_peer, wait }
import server/test_db
import /src/holdings { Holding }
import /src/library { Change, Library }
import /src/model { ModelQuestion, ModelVolume }
import /src/names { Slug }
import /src/numbering { Run }
import /src/passage { Passage }
import /src/samples
import /src/search
import /src/window { Window }
import ./scenes/helpers/cataloger {
  add_cataloger, add_entries, admin, contents_of, lose_pages, put_contents, put_entry, put_map,
  put_runs, put_translation, put_volume, restore_pages, saved_records, set_available, shelve,
  volume_body,
}
import ./scenes/helpers/catalogs { add_exodus, add_translations }
import ./scenes/helpers/teacher { answer_to, ask }

with main

// ## Volumes

test "if a map is lengthened while a long volume is added, only one of them is saved" {
  with_server(() => {
    add_entries("works/exodus editions/kjv")
    _ = put_map("kjv", "exodus", "1:1 2:1")
    statuses = simulate(only: [], () => tasks.map_index(2, i => {
      if i == 0 { return put_map("kjv", "exodus", "1:1-9999 2:1").status() }
      put_volume("a", "kjv", "original/1-2/1 ".repeat(51)).status()
    }))

    expect statuses == [204, 400] or statuses == [409, 204]
  })
}

test "if a map is shortened while a volume is added at its end, only one of them is saved" {
  with_server(() => {
    add_exodus()
    statuses = simulate(only: [], () => tasks.map_index(2, i => {
      if i == 0 { return put_map("english", "exodus", "20:1-26=1-26").status() }
      put_volume("a", "english", "rashi/21/1-9").status()
    }))

    expect statuses == [204, 422] or statuses == [409, 204]
  })
}

test "catalogers who report missing pages at once don't undo each other" {
  with_server(() => {
    add_exodus()
    _ = put_volume("a", "hebrew", "original/20/1-9")
    pages = ["1-2", "2-3", "7"]
    statuses = simulate(only: [], () => tasks.map_index(3, i => lose_pages("a", pages[i]).status()))
    expect statuses == [204, 204, 204]
    expect anonymous().get("/volumes/a").json_at("missing_pages") == `["1-3","7"]`
  })
}

// ## Searches

test "a teacher gets a passage with two commentaries and a translation from several editions" {
  with_server(() => {
    add_exodus()
    _ = put_volume("plain", "hebrew", "original/20-21/1-9")
    _ = put_volume("rashi", "hebrew", "original/20-21/1-20 rashi/20-21/1-20")
    _ = put_volume("ramban", "odd", "ramban/20:1-21:3/1-30")
    _ = put_volume("targum", "english", "onkelos/20/1-4")

    found = answer_to("english", "20:12-17", "rashi ramban onkelos")
    expect found.keys == ["ramban", "rashi", "targum"] and not found.is_complete
    expect found.covered == [
      "original 20:12-17 rashi",
      "rashi 20:12-17 rashi",
      "ramban 20:12-15 ramban",
      "onkelos 20:12-17 targum",
    ]
    expect found.missing == ["ramban 20:16-17 not_held"]
    expect answer_to("english", "20:12-15", "ramban ramban original").is_complete
  })
}

test "equal numbers in two editions don't make a match" {
  with_server(() => {
    add_exodus()
    _ = put_volume("a", "odd", "original/21:1-4/1")
    expect answer_to("english", "21:1-4").missing == ["original 21:1-4 not_held"]
    expect answer_to("hebrew", "20:13").covered == ["original 20:13 a"]

    // A corrected map applies to the volumes that are already cataloged.
    _ = put_map("odd", "exodus", "21:1-4=27-30")
    expect answer_to("english", "21:1-4").keys == ["a"]
    expect answer_to("hebrew", "20:13").keys.is_empty()
  })
}

test "a search follows loans and missing pages" {
  with_server(() => {
    add_exodus()
    _ = put_volume("a", "english", "original/20:1-10/1 original/20:11-26/2")
    _ = put_volume("b", "hebrew", "original/20:8-23/5-6")
    expect answer_to("english", "20").keys == ["a"]
    _ = lose_pages("a", "2")
    expect answer_to("english", "20").covered
      == ["original 20:1-7 a", "original 20:8-10 a+b", "original 20:11-26 b"]
    _ = set_available("b", false)
    expect answer_to("english", "20").missing == ["original 20:11-26 unavailable"]
  })
}

test "while the database is down, no verse is called missing and no token is called wrong" {
  with_server(() => {
    add_exodus()
    _ = put_volume("a", "hebrew", "original/20/1-4")
    ruth = add_cataloger("ruth")

    set_peer("sql", :down)
    expect ask("hebrew", "20").status() == 503
    expect ruth.put("/volumes/a/missing-pages/1", "").status() == 503

    set_peer("sql", :ok)
    wait(1m)
    expect answer_to("hebrew", "20").is_complete
    expect ruth.put("/volumes/a/missing-pages/1", "").status() == 204
  })
}

test "a change that the database never answers gets 503, and doesn't hold up the next" {
  with_server(() => {
    add_exodus()
    set_peer("sql", :stall)
    began = Clock.monotonic()
    expect put_volume("a", "hebrew", "original/20/1-4").status() == 503
    expect Clock.monotonic() - began < 35s

    set_peer("sql", :ok)
    expect put_volume("a", "hebrew", "original/20/1-4").status() == 204
  })
}

test "a verse that the map can't place is listed as missing" {
  with_server(() => {
    add_exodus()
    _ = put_volume("a", "odd", "original/20-21/1-9")
    expect answer_to("odd", "21:4-6").missing == ["original 21:5 not_mapped"]
    expect answer_to("odd", "21:5").keys.is_empty()
  })
}

test "a question that can't be translated is refused" {
  with_server(() => {
    add_exodus()
    expect ask("hebrew", "20:20-26").text_at("code") == "not_in_map"
    expect ask("vilna", "20:1").text_at("code") == "no_numbering"
    expect ask("hebrew", "20:1", "rashi sforno").text_at("code") == "unknown_text"
    expect ask("hebrew", "20:5-1").status() == 400
  })
}

test "a commentary that's asked for under another name isn't dropped in silence" {
  with_server(() => {
    add_exodus()
    _ = put_volume("a", "hebrew", "original/20/1-9")

    // Many HTTP clients write a list this way.
    reply = anonymous().get("/search?work=exodus&edition=hebrew&passage=20:1&with[]=rashi")
    expect reply.status() == 400 and reply.text_at("code") == "unknown_name"
  })
}

test "a search accounts for every text in its query, under whatever name, or else is refused" (
  other_name: Text,
) {
  with_server(() => {
    add_exodus()
    names = ["with", "With", "with ", "with[0]", "wiht", "companions", "work", "", other_name]
    for name in names[..] + ["avoid", "translation"] {
      (given, usual) = ("{name.percent_encode()}=rashi", "work=exodus&edition=hebrew&passage=20:1")
      for query in ["{given}&{usual}&with=ramban", "{usual}&with=ramban&{given}"] {
        reply = anonymous().get("/search?{query}")
        if name == "with" {
          texts =
            List.filled_by(reply.int_at("missing.size"), i => reply.text_at("missing.{i}.text"))
          expect texts.sorted() == ["original", "ramban", "rashi"]
        } else if name is "avoid" | "translation" {
          expect reply.status() == 422 and reply.text_at("field") == name
        } else {
          expect reply.status() == 400
        }
      }
    }

    expect anonymous().get("/search?w%6Frk=exodus&edition=hebrew&passage=20:1&").status() == 200
  })
}

test "each volume comes with its own references" {
  with_server(() => {
    add_exodus()
    _ = put_volume("a", "hebrew", "original/20/1-9 original/21/10-12")
    _ = put_volume("b", "odd", "rashi/20-21/31-50")
    found = answer_to("english", "20:12-21:2", "rashi")
    expect found.references == [
      "a original/20:12-23/1-9 original/21:1-2/10-12",
      "b rashi/20:12-21:4/31-50 rashi/21:6-17/31-50",
    ]

    // A volume that has the teacher's verse inside a longer one refers her to that.
    expect ask("english", "20:15").json_at("volumes.0.references")
      == `[{"text":"original","verses":"20:13","pages":"1-9"}]`
  })
}

test "each missing verse has its reason" {
  with_server(() => {
    add_exodus()
    _ = put_volume("damaged", "english", "original/20:1-2/1 original/20:3-8/2")
    _ = put_volume("lent", "hebrew", "original/20:1-4/1")
    _ = lose_pages("damaged", "2")
    _ = set_available("lent", false)
    expect answer_to("odd", "20:1-10").missing == [
      "original 20:3-4 unavailable",
      "original 20:5-8 missing_pages",
      "original 20:9-10 not_held",
    ]
  })
}

test "a search is answered up to a size of 4,000,000, and a larger one is refused" {
  set_time_limit(120s)
  with_server(() => {
    add_entries("works/exodus texts/rashi editions/kjv")
    _ = put_map("kjv", "exodus", "1:1-4978=1-4978 2:1=4979")

    // The map's first run and each of these 799 stretches count for 20 and their 4,978 verses. The
    // volumes make up the last 1,600.
    for i in 0..8 {
      stretches = "original/1/1 ".repeat(if i == 0 { 99 } else { 100 })
      expect put_volume("v{i}", "kjv", stretches + "rashi/2/2").status() == 204
    }

    _ = put_volume("commentary", "kjv", "rashi/1:1/1")
    expect answer_to("kjv", "1").keys == ["v0"]
    expect answer_to("kjv", "1", "avoid=v0 avoid=commentary").keys == ["v1"]
    for refusal in [ask("kjv", "1-2"), ask("kjv", "1", "rashi")] {
      expect refusal.status() == 400 and refusal.text_at("code") == "too_large"
      expect refusal.contains("ask for a shorter passage or fewer texts")
    }

    _ = lose_pages("v7", "9")
    expect ask("kjv", "1").text_at("code") == "too_large"
    expect ask("kjv", "1", "avoid=v7").text_at("code") == "too_large"
    expect answer_to("kjv", "2", "rashi").keys == ["v0"]
  })
}

// One volume has 1:1 in the original and in `t1` to `t31`.
fn add_many_texts() -> List<Text> {
  texts = List.filled_by(31, i => "t{i + 1}")
  add_entries("works/exodus editions/e {texts.map(text => "texts/{text}").join(" ")}")
  expect put_map("e", "exodus", "1:1=1").status() == 204
  shelve("a", "e", "original/1 {texts.map(text => "{text}/1").join(" ")}")
  texts
}

test "neither the original nor a repeat counts toward a search's 30 texts" {
  with_server(() => {
    thirty = add_many_texts()[..30].join(" ")
    expect answer_to("e", "1:1", thirty).covered.size == 31
    for texts in ["original {thirty}", "{thirty} {thirty}"] {
      expect ask("e", "1:1", texts).body == ask("e", "1:1", thirty).body
    }

    expect ask("e", "1:1", "t1 ".repeat(31)).body == ask("e", "1:1", "t1").body
    refusal = ask("e", "1:1", "{thirty} t31")
    expect refusal.status() == 400 and refusal.text_at("field") == "with"
  })
}

test "each of a search's lists is limited only by how many different things it adds" {
  var rng = random.new(each(0..4))
  with_server(() => {
    texts = add_many_texts()
    for i in 0..4 { _ = put_translation("in-{i}", "l{i}") }
    for i in 0..21 { shelve("v{i}", "e", "original/1") }
    lists: List<(Text, Int, List<Text>, List<Text>)> = [
      ("with", 30, texts, ["original"]),
      ("translation", 3, List.filled_by(4, i => "l{i}"), []),
      ("avoid", 20, List.filled_by(21, i => "v{i}"), []),
    ]

    for (name, limit, values, implied) in lists {
      for count in [1 + rng.below(limit), limit, limit + 1] {
        var padded = List<Text>()
        for i in 0..count {
          padded.push(values[i])
          idle = values[..i + 1] + implied
          for _ in 0..rng.below(6) { padded.push(library.one_of(edit rng, idle)) }
        }

        plain = ask("e", "1:1", values[..count].map(value => "{name}={value}").join(" "))
        reply = ask("e", "1:1", (padded + implied).map(value => "{name}={value}").join(" "))
        expect reply.status() == if count <= limit { 200 } else { 400 }
        expect reply.body == plain.body
      }
    }
  })
}

// ## Verses that share a position

// Two editions put 20:13-16 at one position, and volumes `a` and `b` each have half of it.
fn add_divided_exodus() {
  add_entries("works/exodus editions/english editions/other editions/hebrew")
  for edition in ["english", "other"] {
    expect put_map(edition, "exodus", "20:1-12=1-12 20:13-16=13 20:17-26=14-23").status() == 204
  }

  expect put_map("hebrew", "exodus", "20:1-23=1-23").status() == 204
  expect put_volume("a", "english", "original/20:1-14/1-2").status() == 204
  expect put_volume("b", "english", "original/20:15-26/3-4").status() == 204
}

test "a volume of the cited edition covers its verses, whatever shares their position" {
  with_server(() => {
    add_divided_exodus()
    one = answer_to("english", "20:13")
    expect one.references == ["a original/20:13/1-2"]
    expect one.is_complete and one.covered == ["original 20:13 a"]

    all = answer_to("english", "20:13-16")
    expect all.references == ["a original/20:13-14/1-2", "b original/20:15-16/3-4"]
    expect all.is_complete and all.covered == ["original 20:13-14 a", "original 20:15-16 b"]
  })
}

test "volumes of one edition supply a position between them" {
  with_server(() => {
    add_divided_exodus()
    found = answer_to("hebrew", "20:13")
    expect found.references == ["a original/20:13-14/1-2", "b original/20:15-16/3-4"]
    expect found.is_complete and found.covered == ["original 20:13 a+b"]
  })
}

test "a share whose other half is lent or damaged is of use only in the cited edition" {
  reason = each("unavailable", "missing_pages")
  with_server(() => {
    add_divided_exodus()
    _ = if reason == "unavailable" { set_available("b", false) } else { lose_pages("b", "3") }
    cited = answer_to("english", "20:13-16")
    expect cited.references == ["a original/20:13-14/1-2"]
    expect cited.covered == ["original 20:13-14 a"]
    expect cited.missing == ["original 20:15-16 {reason}"]

    other = answer_to("hebrew", "20:13")
    expect other.references.is_empty() and other.covered.is_empty()
    expect other.missing == ["original 20:13 {reason}"]

    longer = answer_to("hebrew", "20:12-13")
    expect longer.references == ["a original/20:12/1-2"]
    expect longer.covered == ["original 20:12 a"]
    expect longer.missing == ["original 20:13 {reason}"]
  })
}

test "volumes of different editions never share a position" {
  with_server(() => {
    add_divided_exodus()
    _ = put_volume("b", "other", "original/20:15-26/3-4")
    other = answer_to("hebrew", "20:13")
    expect other.references.is_empty() and other.covered.is_empty()
    expect other.missing == ["original 20:13 not_held"]

    cited = answer_to("english", "20:13-16")
    expect cited.references == ["a original/20:13-14/1-2"]
    expect cited.covered == ["original 20:13-14 a"]
    expect cited.missing == ["original 20:15-16 not_held"]
  })
}

test "a volume that has all of a position is preferred to those that share it" {
  with_server(() => {
    add_divided_exodus()
    _ = put_volume("c", "hebrew", "original/20:1-23/5-6")
    whole = answer_to("hebrew", "20:13")
    expect whole.references == ["c original/20:13/5-6"]
    expect whole.is_complete and whole.covered == ["original 20:13 c"]

    _ = set_available("b", false)
    divided = answer_to("english", "20:13-16")
    expect divided.references == ["c original/20:13/5-6"]
    expect divided.is_complete and divided.covered == ["original 20:13-16 c"]
  })
}

// ## Asking by language

const with_english: Str = "rashi ramban translation=en"

test "a teacher who asks by language gets whichever translation is on the shelf" {
  with_server(() => {
    add_translations()
    found = answer_to("english", "20:13-17", with_english)
    expect found.is_complete and found.keys == ["j", "mg"]
    expect found.references[0] == "j jps/20:13-14/1-9"
    expect ask("english", "20:13-17", with_english).json_at("covered.3")
      == `{"text":"jps","language":"en","verses":"20:13-17","volumes":["j"]}`

    _ = set_available("j", false)
    other = answer_to("english", "20:13-17", with_english)
    expect other.is_complete and other.keys == ["k", "mg"]
    expect other.covered[3..] == ["kjv:en 20:13-17 k"]

    _ = set_available("k", false)
    expect answer_to("english", "20:13-17", with_english).keys == ["mg"]
    expect ask("english", "20:13-17", with_english).json_at("missing")
      == `[{"language":"en","verses":"20:13-17","reason":"unavailable"}]`
  })
}

test "a translation in a volume that she needs anyway saves her another" {
  (more, given) = each(("kjv/20", "kjv"), ("kjv/20 jps/20", "jps"))
  with_server(() => {
    add_translations()
    shelve("mg", "hebrew", "{more} original/20 rashi/20 ramban/20")
    found = answer_to("english", "20:13-17", with_english)
    expect found.is_complete and found.covered[3..] == ["{given}:en 20:13-17 mg"]
    expect found.references
      == ["mg original/20:13-14/1-9 rashi/20:13-14/1-9 ramban/20:13-14/1-9 {given}/20:13-14/1-9"]
  })
}

test "each verse is given in the translation that has most of the passage, and then by key" {
  with_server(() => {
    add_translations()
    shelve("j", "hebrew", "jps/20:1-13")
    shelve("k", "english", "kjv/20:10-26")
    found = answer_to("english", "20", "translation=en")
    expect found.is_complete
    expect found.covered[1..] == ["jps:en 20:1-9 j", "kjv:en 20:10-26 k"]
    expect found.references == ["j jps/20:1-9/1-9", "k kjv/20:10-26/1-9", "mg original/20:1-23/1-9"]

    shelve("k", "english", "kjv/20:11-26")
    tied = answer_to("english", "20", "translation=en")
    expect tied.covered[1..] == ["jps:en 20:1-16 j", "kjv:en 20:17-26 k"]
    expect tied.references == ["j jps/20:1-13/1-9", "k kjv/20:17-26/1-9", "mg original/20:1-23/1-9"]
  })
}

test "no verse is pieced together from two translations" {
  with_server(() => {
    add_translations()
    shelve("j", "english", "jps/20:1-14")
    shelve("k", "english", "kjv/20:15-26")
    found = answer_to("hebrew", "20:12-14", "translation=en")
    expect found.covered[1..] == ["jps:en 20:12 j", "kjv:en 20:14 k"]
    expect found.missing == [":en 20:13 not_held"]
    expect found.references[..2] == ["j jps/20:12/1-9", "k kjv/20:17/1-9"]

    divided = answer_to("english", "20:13-16", "translation=en")
    expect divided.is_complete
    expect divided.covered[1..] == ["jps:en 20:13-14 j", "kjv:en 20:15-16 k"]

    shelve("k", "english", "jps/20:15-26")
    whole = answer_to("hebrew", "20:12-14", "translation=en")
    expect whole.is_complete
    expect whole.covered[1..] == ["jps:en 20:12 j", "jps:en 20:13 j+k", "jps:en 20:14 k"]
  })
}

test "a verse that's missing in a language has the most hopeful of its candidates' reasons" {
  with_server(() => {
    add_translations()
    _ = set_available("j", false)
    for (damaged, reason) in [("k", "unavailable"), ("j", "missing_pages")] {
      _ = lose_pages(damaged, "1")
      found = answer_to("english", "20:1", "translation=en")
      expect found.keys == ["mg"] and found.missing == [":en 20:1 {reason}"]
    }
  })
}

test "a translation that she names is no candidate for its language" {
  with_server(() => {
    add_translations()
    found = answer_to("english", "20:1", "jps translation=ru translation=en")
    expect found.keys == ["j", "k", "mg"] and not found.is_complete
    expect found.covered == ["original 20:1 mg", "jps 20:1 j", "kjv:en 20:1 k"]
    expect found.missing == [":ru 20:1 not_held"]
    expect answer_to("english", "20:1", "jps kjv translation=ru translation=en").missing
      == [":ru 20:1 not_held", ":en 20:1 not_held"]
  })
}

test "a search follows the languages that the texts have now" {
  with_server(() => {
    add_translations()
    refusal = ask("english", "20:1", "translation=en translation=fr")
    expect refusal.status() == 422 and refusal.text_at("code") == "unknown_language"
    expect refusal.text_at("field") == "translation"

    add_entries("texts/jps")
    found = answer_to("english", "20:13-17", with_english)
    expect found.is_complete and found.keys == ["k", "mg"]
  })
}

test "a search may have three well-formed languages, however often each, besides its 30 texts" {
  with_server(() => {
    add_translations()
    for language in ["de", "fr"] { _ = put_translation(language, language) }
    texts = List.filled_by(30, i => "t{i}")
    for text in texts { add_entries("texts/{text}") }
    three = "translation=ru translation=de translation=ru translation=en translation=de"
    found = answer_to("english", "20:1", "{three} {texts.join(" ")}")
    expect found.missing[30..] == [":ru 20:1 not_held", ":de 20:1 not_held"]
    expect found.covered == ["original 20:1 mg", "jps:en 20:1 j"]

    for more in ["{three} translation=fr", "translation=EN", "translation=", "translation=en,ru"] {
      refusal = ask("english", "20:1", more)
      expect refusal.status() == 400 and refusal.text_at("field").starts_with("translation")
    }
  })
}

// ## Avoiding volumes

fn add_alternatives() {
  add_translations()
  shelve("r", "hebrew", "original/20 rashi/20")
  shelve("n", "english", "ramban/20")
}

// Returns the keys of the volumes in a complete answer for English 20:13-17.
fn complete_with(query: Str) -> List<Text> {
  found = answer_to("english", "20:13-17", query)
  expect found.is_complete
  found.keys
}

test "a teacher is sent to other volumes in place of one that she avoids, and nobody else is" {
  with_server(() => {
    add_alternatives()
    before = anonymous().get("/volumes/mg")
    found = answer_to("english", "20:13-17", "rashi ramban avoid=mg")
    expect found.is_complete
    expect found.references
      == ["n ramban/20:13-17/1-9", "r original/20:13-14/1-9 rashi/20:13-14/1-9"]
    expect before.json_at("is_available") == "true"
    expect anonymous().get("/volumes/mg").body == before.body
    expect complete_with("rashi ramban") == ["mg"]
  })
}

test "avoiding one copy of a book doesn't avoid its others" {
  with_server(() => {
    add_alternatives()
    shelve("mg-2", "hebrew", "original/20 rashi/20 ramban/20")
    expect complete_with("rashi ramban avoid=mg") == ["mg-2"]
    expect complete_with("rashi ramban avoid=mg avoid=mg-2") == ["n", "r"]
  })
}

test "another translation into her language takes the place of one in an avoided volume" {
  with_server(() => {
    add_alternatives()
    expect complete_with("translation=en avoid=j") == ["k", "mg"]
    reply = ask("english", "20:13-17", "translation=en avoid=j")
    expect reply.int_at("covered.size") == 2
    expect reply.json_at("covered.1")
      == `{"text":"kjv","language":"en","verses":"20:13-17","volumes":["k"]}`
    expect complete_with("translation=en avoid=j avoid=mg") == ["k", "r"]
  })
}

test "several volumes may divide the passage in place of an avoided one" {
  with_server(() => {
    add_alternatives()
    shelve("r", "hebrew", "original/20:1-13 rashi/20:1-13")
    shelve("s", "hebrew", "original/20:14-23 rashi/20:14-23")
    found = answer_to("english", "20:13-17", "rashi avoid=mg")
    expect found.is_complete
    expect found.covered
      == ["original 20:13-16 r", "original 20:17 s", "rashi 20:13-16 r", "rashi 20:17 s"]
    expect found.references
      == ["r original/20:13/1-9 rashi/20:13/1-9", "s original/20:14/1-9 rashi/20:14/1-9"]
  })
}

test "avoiding volumes that are lent, or are of no use to her, leaves the answer as it was" {
  with_server(() => {
    add_alternatives()
    _ = set_available("j", false)
    add_entries("works/job")
    _ = put_map("hebrew", "job", "20:1=1")
    expect put_volume("job", "hebrew", "original/20/1-9 jps/20/1-9", "job").status() == 204
    usual = ask("english", "20:1", "jps")
    expect answer_to("english", "20:1", "jps").keys == ["mg"]
    expect usual.json_at("missing") == `[{"text":"jps","verses":"20:1","reason":"unavailable"}]`
    for avoided in ["avoid=j avoid=k", "avoid=j avoid=k avoid=job"] {
      expect ask("english", "20:1", "jps {avoided}").body == usual.body
    }
  })
}

test "a verse that only an avoided volume has isn't called missing" {
  with_server(() => {
    add_alternatives()
    expect complete_with("jps avoid=j avoid=mg") == ["j", "r"]
    expect complete_with("translation=en avoid=k avoid=j") == ["j", "mg"]

    // She needs `mg` for Ramban, so `r` would be carried for nothing.
    _ = set_available("n", false)
    expect ask("english", "20:13-17", "rashi ramban avoid=mg").body
      == ask("english", "20:13-17", "rashi ramban").body
    expect complete_with("rashi ramban avoid=mg") == ["mg"]
  })
}

test "a search may avoid 20 of the catalog's volumes, however often it names each" {
  with_server(() => {
    add_alternatives()
    for query in ["avoid=nothing", "avoid=mg avoid=nothing avoid=mg"] {
      refusal = ask("english", "20:1", query)
      expect refusal.status() == 422 and refusal.text_at("code") == "unknown_volume"
      expect refusal.text_at("field") == "avoid"
    }

    for i in 0..20 { shelve("v{i}", "hebrew", "original/20") }
    twenty = List.filled_by(20, i => "avoid=v{i}").join(" ")
    expect complete_with("{twenty} {twenty}") == ["mg"]
    for query in ["avoid=MG", "avoid=", "avoid=mg avoid=", "avoid=mg,r", "{twenty} avoid=mg"] {
      refusal = ask("english", "20:1", query)
      expect refusal.status() == 400 and refusal.text_at("field").starts_with("avoid")
    }

    expect ask("english", "20:13-17", "rashi ramban {"avoid=mg ".repeat(25)}").body
      == ask("english", "20:13-17", "rashi ramban avoid=mg").body
  })
}

test "teachers who search at once each avoid only their own volumes" {
  with_server(() => {
    add_alternatives()
    queries = ["rashi avoid=mg", "rashi", "rashi avoid=r", "rashi ramban avoid=mg"]
    found = simulate(only: [], () => tasks.map_index(4, i => complete_with(queries[i]).join("+")))
    expect found == ["r", "mg", "mg", "n+r"]
  })
}

// ## Ties

test "of two volumes that would each complete the set, she's sent to the first by key" {
  (with_rashi, with_sforno) = each(("a", "b"), ("b", "a"))
  with_server(() => {
    texts = "rashi ramban sforno onkelos jps kjv"
    add_entries("works/exodus editions/e")
    for text in texts.words() { add_entries("texts/{text}") }
    expect put_map("e", "exodus", "1:1=1").status() == 204
    shelve(with_rashi, "e", "original/1 rashi/1 ramban/1")
    shelve(with_sforno, "e", "original/1 sforno/1 onkelos/1")
    shelve("c", "e", "rashi/1 sforno/1 jps/1")
    shelve("d", "e", "ramban/1 onkelos/1 kjv/1")
    (found, other) = (answer_to("e", "1:1", texts), answer_to("e", "1:1", "{texts} avoid=a"))
    expect found.is_complete and found.keys == ["a", "c", "d"]
    expect other.is_complete and other.keys == ["b", "c", "d"]
  })
}

// ## Random libraries

test "searches agree with a plain model, in libraries that are made up at random" {
  set_time_limit(120s)
  var rng = random.new(each(0..16))
  is_in_series = each(false, true)
  with_server(() => {
    add_entries("works/exodus texts/rashi texts/ramban editions/a editions/b editions/c")
    editions = ["a", "b", "c"].map(key => model.random_edition(edit rng, key))
    for edition in editions {
      expect put_runs(edition.key, "exodus", edition.runs).status() == 204
    }

    shelf = if is_in_series {
      model.random_series(edit rng, editions)
    } else {
      List.filled_by(9, i => model.random_volume(edit rng, "v{i}", editions[i % 3]))
    }

    for volume in shelf {
      expect put_volume(volume.key, volume.edition.key, volume.contents()).status() == 204
      for page in volume.missing_pages { _ = lose_pages(volume.key, "{page}") }
      _ = set_available(volume.key, volume.is_available)
    }

    for i in 0..24 {
      edition = editions[i % 3]
      (from, to) = edition.random_range(edit rng)
      texts = copy model.texts[..1 + rng.below(3)]
      reply = ask(edition.key, edition.cite(from, to), texts[1..].join(" "))
      model.check_answer(shelf, ModelQuestion { edition, from, to, texts }, reply.body)
    }
  })
}

// ## A catalog that changes

fn send(change: Change) -> Reply {
  match change {
    :put_map(work, map) => put_runs(map.key, work, map.runs)
    :remove_map(work, edition) => admin().delete("/editions/{edition}/numberings/{work}")
    :describe(key, edition, contents) => put_contents(key, edition, contents)
    :remove_volume(key) => admin().delete("/volumes/{key}")
    :lose_pages(key, pages) => lose_pages(key, pages)
    :restore_pages(key, pages) => restore_pages(key, pages)
    :set_available(key, is_available) => set_available(key, is_available)
    :set_language(text, some(language)) => put_translation(text, language)
    :set_language(text, none) => put_entry("texts/{text}")
  }
}

fn change_both(edit modeled: Library, change: Change) {
  expect send(change).status() == modeled.apply(change)
}

// Fills the server's catalog at random, and returns the model of it.
fn random_library(edit rng: Rng) -> Library {
  add_entries("works/exodus works/psalms texts/rashi texts/ramban editions/a editions/b editions/c")
  var modeled = Library()
  for work in library.works {
    for edition in library.editions {
      change_both(edit modeled, :put_map(work, model.random_edition(edit rng, edition)))
    }
  }

  for text in model.texts[1..] {
    change_both(edit modeled, :set_language(text, library.one_of(edit rng, library.languages)))
  }

  for key in library.keys {
    change_both(edit modeled, modeled.random_description(edit rng, key))
  }

  modeled
}

fn check_random_search(
  modeled: Library,
  edit rng: Rng,
  work: Text,
  languages: [Text],
  avoided: [Text] = [],
) {
  key = library.one_of(edit rng, library.editions)
  citation = modeled.random_citation(edit rng, work, key)
  companions =
    model.texts[1..].filter(_ => rng.chance(if languages.is_empty() { 0.7 } else { 0.2 }))
  more = languages.map(name => "translation={name}") + avoided.map(volume => "avoid={volume}")
  reply = ask(key, citation, (companions + more).join(" "), work)
  edition = modeled.map(work, key) else {
    expect reply.text_at("code") == "no_numbering"
    return
  }

  (from, to) = library.ends_of(citation, edition) else {
    expect reply.text_at("code") == "not_in_map"
    return
  }

  translations = languages.map(name => (copy name, modeled.translations([copy name])))
  if translations.any(((_, texts)) => texts.is_empty()) {
    expect reply.text_at("code") == "unknown_language"
    return
  }

  if not avoided.all(volume => modeled.has_volume(volume)) {
    expect reply.text_at("code") == "unknown_volume"
    return
  }

  question = ModelQuestion {
    edition,
    from,
    to,
    texts: [model.texts[0]] + companions,
    languages: translations,
    avoided,
  }

  model.check_answer(modeled.shelf(work), question, reply.body)
}

test "searches in two works agree with a plain model after every change to the catalog" {
  set_time_limit(120s)
  var rng = random.new(each(0..24))
  with_server(() => {
    var modeled = random_library(edit rng)
    for _ in 0..30 {
      change_both(edit modeled, modeled.random_change(edit rng))
      for work in library.works { check_random_search(modeled, edit rng, work, []) }

      if rng.chance(0.2) { change_both(edit modeled, library.random_language(edit rng)) }
      var languages = library.languages
      rng.shuffle(edit languages)
      work = library.one_of(edit rng, library.works)
      check_random_search(modeled, edit rng, work, languages[..1 + rng.below(2)])
      avoided = library.keys.filter(_ => rng.chance(0.4))
      check_random_search(modeled, edit rng, work, languages[..rng.below(2)], avoided)
    }
  })
}

test "a search that overlaps a change sees the catalog as it was before or after, and never a mix" {
  with_server(() => {
    add_exodus()
    _ = put_volume("a", "hebrew", "original/20:13/1")
    before = ask("english", "20:12-17").body
    change = each(0..3)
    bodies = simulate(only: [], () => tasks.map_index(3, i => {
      if i > 0 { return ask("english", "20:12-17").body }
      reply = match change {
        0 => put_volume("a", "odd", "original/21:2-6/7")
        1 => put_map("hebrew", "exodus", "19:1=12 20:1-12=21-32 20:13=17")
        else => admin().delete("/volumes/a")
      }

      expect reply.status() == 204
      reply.body
    }))

    after = ask("english", "20:12-17").body
    expect after != before and bodies[1..].all(body => body == before or body == after)
  })
}

// The size of a search, in README.md's words.
fn plain_size(shelf: [ModelVolume], passage: Passage, named: [Slug], candidates: [Text]) -> Size {
  texts = named.map(text => Text(text)) + candidates
  var size = 0, volumes = 0, stretches = 0
  var verses_of = Map<Text, Int>(), held = Set<(Text, Text)>()  // Both go by edition.
  for volume in shelf {
    whole = samples.volume_like(volume).holding
    window = Window.on(whole, passage.verses, texts) else continue
    size += 200 + 20 * window.stretches.size + 5 * whole.missing_pages.count()
    volumes += 1
    stretches += window.stretches.size
    for stretch in window.stretches {
      if candidates.has(stretch.text) { held.add((volume.edition.key, stretch.text)) }
    }

    is_new = not verses_of.has(volume.edition.key)
    runs = json.decode<List<Run>>(json.encode(volume.edition.runs))
    if is_new {
      size += 20 * runs.count(run => window.verses.any(it => run.verses.has(it.at)))
    }

    for verse in window.verses {
      times = window.stretches.count(stretch => stretch.verses.has(verse.at)) + Int(is_new)
      each = List.filled_by(100, p => p).filter(p => verse.touches(p)).sum(p => {
        cited = passage.verses.count(it => it.touches(p))
        if volume.edition.key == passage.edition { 1 } else { max(cited, 1) }
      })

      size += times * max(each, 1)
      if is_new {
        verses_of.get_or_insert(volume.edition.key, 0) += max(each, 1)
      }
    }
  }

  for (edition, _) in held {
    size += 1_000 + volumes + (stretches + passage.verses.size + verses_of[edition]) / 20
  }

  size
}

fn check_windows(
  edit tx: db.Tx,
  modeled: Library,
  work: Text,
  passage: Passage,
  texts: [Slug],
  languages: [Slug],
) {
  candidates = modeled.translations(languages).filter(text => not texts.any(named => named == text))
  expected = modeled.shelf(work).filter_map(volume => {
    whole = samples.volume_like(volume).holding
    window = try Window.on(whole, passage.verses, texts.map(text => Text(text)) + candidates)
    (volume.key, volume.is_available, window, whole.missing_pages.list())
  })

  // It's all loaded if the limit is just its size, and is refused under any lower one.
  size = plain_size(modeled.shelf(work), passage, texts, candidates)
  loaded = search.load_volumes(edit tx, work, passage, texts, languages, size).volumes
  for limit in [size - 1, size * 3 / 4, size / 4, 0].filter(limit => 0 <= limit < size) {
    expect search.load_volumes(edit tx, work, passage, texts, languages, limit) fails error.Error {
      status: 400,
      ..,
    }
  }

  expect expected == loaded.map(volume => {
    Holding { numbering, stretches, missing_pages } = volume.holding
    window = Window { verses: numbering.verses, stretches }
    (volume.key, volume.is_available, window, missing_pages.list())
  })
}

test "a search loads exactly the window on each volume that's proved to be enough, or is refused" {
  set_time_limit(120s)
  var rng = random.new(each(0..6))
  with_server(() => {
    var modeled = random_library(edit rng)
    for _ in 0..20 { change_both(edit modeled, modeled.random_change(edit rng)) }
    with db.Pool = db.new_pool(), db.Db = test_db.of_scene() {
      for first in 1..=20 {
        for last in [first, first + 1, first + 5] {
          verses = samples.numbering_of("1:1={last} 1:2 1:3={first}").verses
          passage = Passage.of(library.one_of(edit rng, library.editions), verses)
          texts: List<Slug> = if rng.chance(0.5) { ["original", "rashi"] } else { ["ramban"] }
          languages = library.languages.filter(_ => rng.chance(0.5)).map(name => Slug(name))
          db.snapshot(
            tx => for work in library.works {
              check_windows(edit tx, modeled, work, passage, texts, [])
              check_windows(edit tx, modeled, work, passage, texts, languages)
            }
          )
        }
      }
    }
  })
}

// ## Whatever Postgres expects

// Records volumes of another work, each with a run, a stretch and ten missing pages.
fn add_other_work(first: Int, last: Int) {
  db.transaction(tx => {
    tx.execute("insert into numbering values ('other', 'english') on conflict do nothing")
    tx.execute("""
      insert into run select 'other', 'english', n, 1, 1, n, n
      from generate_series({first}::int, {last}::int) n
      """)
    tx.execute("""
      insert into volume select lpad(n::text, 64, 'x'), 'A volume', '1', 'english'
      from generate_series({first}::int, {last}::int) n
      """)
    tx.execute("""
      insert into stretch
      select lpad(n::text, 64, 'x'), 0, 'english', 'other', 'jps', n, 1, n, 1, 1, 1
      from generate_series({first}::int, {last}::int) n
      """)
    tx.execute("""
      insert into missing_page select lpad(n::text, 64, 'x'), page
      from generate_series({first}::int, {last}::int) n, generate_series(2, 11) page
      """)
  })
}

// Returns how many rows and blocks of the catalog's tables and indexes this connection has read.
fn count_reads(edit tx: db.Tx) -> Int {
  row.required(tx.one<Int>("""
    select sum(pg_stat_get_xact_tuples_returned(oid) + pg_stat_get_xact_blocks_fetched(oid))::bigint
    from pg_class where relnamespace = 'public'::regnamespace
    """))
}

// When Postgres last sampled the tables, which is all that it knows of them.
type Sampled = not_yet | when_empty | early | when_emptied | before_her_work | just_now

fn sample_if(is_time: Bool) {
  if is_time { _ = db.execute("analyze") }
}

test "a search reads next to nothing of another work, whatever Postgres expects to find" {
  set_time_limit(120s)
  sampled = each(Sampled.all)
  with_server(() => with db.Pool = db.new_pool(), db.Db = test_db.of_scene() {
    add_entries("works/other editions/english")
    _ = put_translation("jps", "en")
    sample_if(sampled == :when_empty)
    add_other_work(1, 2)
    sample_if(sampled == :early)
    _ = db.execute("delete from volume")
    _ = db.execute("delete from numbering")
    sample_if(sampled == :when_emptied)
    add_other_work(1, 5_000)
    sample_if(sampled == :before_her_work)
    add_translations()
    for i in 0..20 { shelve("v{i}", "english", "original/20 jps/20") }
    sample_if(sampled == :just_now)

    question = search.Question {
      work: "exodus",
      edition: "hebrew",
      passage: samples.cite("20"),
      languages: ["en"],
      avoided: ["mg", "v1"],
    }

    // After some searches on one connection, Postgres may keep one plan for all of them.
    for mode in ["force_generic_plan", "auto"] {
      db.snapshot(tx => {
        _ = tx.one<Text>("select set_config('plan_cache_mode', {mode}, true)")
        before = count_reads(edit tx)
        expect search.load(edit tx, question).1.volumes.size == 23
        expect count_reads(edit tx) - before < 1_000  // Its own work takes about 400.
      })
    }
  })
}

// ## Catalogers at work together

test "two changes at once have the replies and the outcome that they would if one had gone first" {
  set_time_limit(120s)
  var rng = random.new(each(0..8))
  with_server(() => {
    var modeled = random_library(edit rng)
    set_peer("sql", :slow(10ms))  // So that their statements alternate.
    for _ in 0..30 {
      changes = modeled.random_rivals(edit rng)
      statuses = tasks.map_index(2, i => send(changes[i]).status())
      saved = saved_records()
      outcomes = [[0, 1], [1, 0]].filter_map(order => {
        var after = copy modeled
        is_alike = order.all(i => after.apply(changes[i]) == statuses[i])
        if is_alike and after.records() == saved { after } else { none }
      })

      expect not outcomes.is_empty()
      modeled = outcomes[0]
    }
  })
}

// Returns the description of a volume that quotes 80 works. Each of those takes a statement, and
// each statement then takes a quarter of a second.
fn prepare_slow_volume() -> Text {
  add_exodus()
  expect put_volume("a", "english", "original/20/1").status() == 204
  contents = List.filled_by(80, i => {
    add_entries("works/w{i}")
    expect put_map("english", "w{i}", "1:1=1").status() == 204
    contents_of("w{i}", "original/1:1/1")[0]
  })

  set_peer("sql", :slow(250ms))
  volume_body("english", contents)
}

// Makes one of each kind of change, which leaves the slow volume as good as it was.
fn make_small_change(kind: Int, round: Int) -> Reply {
  match kind {
    0 => put_volume("small-{round}", "english", "original/1:1/1", "w0")
    1 => put_map("english", "w0", "1:1={round + 2}")
    2 => put_volume("slow", "english", "original/1:1/{round + 1}", "w0")
    3 => lose_pages("slow", "{round + 1}")
    4 => set_available("slow", round % 2 == 0)
    5 => put_entry("works/w0")
    6 => put_entry("texts/original")
    else => put_entry("editions/english")
  }
}

test "a slow write is saved whatever another cataloger keeps changing, and so is each of those" {
  set_time_limit(120s)
  kind = each(0..8)
  with_server(() => {
    slow = prepare_slow_volume()
    expect admin().put("/volumes/slow", slow).status() == 204
    _ = tasks.all(
      () => expect admin().put("/volumes/slow", slow).status() == 204,
      () => for round in 0..24 { expect make_small_change(kind, round).status() is 200 | 204 },
    )
  })
}

test "many slow writes at once are all saved, and searches are answered meanwhile" {
  set_time_limit(120s)
  with_server(() => {
    slow = prepare_slow_volume()
    patient = admin().with_timeout(10m)
    (statuses, _) = tasks.all(
      () => tasks.map_index(20, i => patient.put("/volumes/slow-{i}", slow).status()),
      () => for _ in 0..3 {
        wait(3s)
        began = Clock.monotonic()
        expect answer_to("english", "20:1").is_complete
        expect Clock.monotonic() - began < 10s
      },
    )

    expect statuses == List.filled(20, 204)
  })
}

// ## Every route
