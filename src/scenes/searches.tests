// What a search answers, and which questions it refuses.
import server/scenarios { anonymous }
import /src/main { with_server }
import ./helpers/cataloger { add_entries, lose_pages, put_map, put_volume, set_available, shelve }
import ./helpers/catalogs { add_exodus, add_psalm }
import ./helpers/teacher { answer_to, ask }

with main

// ## Answers

test "a teacher gets a passage with two commentaries and a translation from several editions" {
  with_server(() => {
    add_exodus()
    _ = put_volume("plain", "hebrew", "original/20-21/1-9")
    _ = put_volume("rashi", "hebrew", "original/20-21/1-20 rashi/20-21/1-20")
    _ = put_volume("ramban", "odd", "ramban/20:1-21:3/1-30")
    _ = put_volume("targum", "english", "onkelos/20/1-4")

    found = answer_to("english", "20:12-17", "rashi ramban onkelos")
    expect found.keys == ["ramban", "rashi", "targum"] and not found.is_complete
    expect found.covered == [
      "original 20:12-17 rashi",
      "rashi 20:12-17 rashi",
      "ramban 20:12-15 ramban",
      "onkelos 20:12-17 targum",
    ]
    expect found.missing == ["ramban 20:16-17 not_held"]
    expect answer_to("english", "20:12-15", "ramban ramban original").is_complete
  })
}

test "equal numbers in two editions don't make a match" {
  with_server(() => {
    add_exodus()
    _ = put_volume("a", "odd", "original/21:1-4/1")
    expect answer_to("english", "21:1-4").missing == ["original 21:1-4 not_held"]
    expect answer_to("hebrew", "20:13").covered == ["original 20:13 a"]

    // A corrected map applies to the volumes that are already cataloged.
    _ = put_map("odd", "exodus", "21:1-4=27-30")
    expect answer_to("english", "21:1-4").keys == ["a"]
    expect answer_to("hebrew", "20:13").keys.is_empty()
  })
}

test "a heading is verse 0 only in an edition that doesn't number it" {
  with_server(() => {
    add_psalm()
    found = answer_to("heb", "3:1-2", work: "ps")
    expect found.is_complete and found.references == ["k original/3:0-1/1"]
    expect ask("eng", "3", work: "ps").text_at("passage") == "3:0-8"

    refusal = ask("heb", "3:0", work: "ps")
    expect refusal.status() == 422 and refusal.text_at("code") == "not_in_map"
    expect refusal.text_at("field") == "passage"
  })
}

test "each volume comes with its own references" {
  with_server(() => {
    add_exodus()
    _ = put_volume("a", "hebrew", "original/20/1-9 original/21/10-12")
    _ = put_volume("b", "odd", "rashi/20-21/31-50")
    found = answer_to("english", "20:12-21:2", "rashi")
    expect found.references == [
      "a original/20:12-23/1-9 original/21:1-2/10-12",
      "b rashi/20:12-21:4/31-50 rashi/21:6-17/31-50",
    ]

    // A volume that has the teacher's verse inside a longer one refers her to that.
    expect ask("english", "20:15").json_at("volumes.0.references")
      == `[{"text":"original","verses":"20:13","pages":"1-9"}]`
  })
}

test "a search follows loans and missing pages" {
  with_server(() => {
    add_exodus()
    _ = put_volume("a", "english", "original/20:1-10/1 original/20:11-26/2")
    _ = put_volume("b", "hebrew", "original/20:8-23/5-6")
    expect answer_to("english", "20").keys == ["a"]
    _ = lose_pages("a", "2")
    expect answer_to("english", "20").covered
      == ["original 20:1-7 a", "original 20:8-10 a+b", "original 20:11-26 b"]
    _ = set_available("b", false)
    expect answer_to("english", "20").missing == ["original 20:11-26 unavailable"]
  })
}

test "each missing verse has its reason" {
  with_server(() => {
    add_exodus()
    _ = put_volume("damaged", "english", "original/20:1-2/1 original/20:3-8/2")
    _ = put_volume("lent", "hebrew", "original/20:1-4/1")
    _ = lose_pages("damaged", "2")
    _ = set_available("lent", false)
    expect answer_to("odd", "20:1-10").missing == [
      "original 20:3-4 unavailable",
      "original 20:5-8 missing_pages",
      "original 20:9-10 not_held",
    ]
  })
}

test "a verse that the map can't place is listed as missing" {
  with_server(() => {
    add_exodus()
    _ = put_volume("a", "odd", "original/20-21/1-9")
    expect answer_to("odd", "21:4-6").missing == ["original 21:5 not_mapped"]
    expect answer_to("odd", "21:5").keys.is_empty()
  })
}

test "of two volumes that would each complete the set, she's sent to the first by key" {
  (with_rashi, with_sforno) = each(("a", "b"), ("b", "a"))
  with_server(() => {
    texts = "rashi ramban sforno onkelos jps kjv"
    add_entries("works/exodus editions/e")
    for text in texts.words() { add_entries("texts/{text}") }
    expect put_map("e", "exodus", "1:1=1").status() == 204
    shelve(with_rashi, "e", "original/1 rashi/1 ramban/1")
    shelve(with_sforno, "e", "original/1 sforno/1 onkelos/1")
    shelve("c", "e", "rashi/1 sforno/1 jps/1")
    shelve("d", "e", "ramban/1 onkelos/1 kjv/1")
    (found, other) = (answer_to("e", "1:1", texts), answer_to("e", "1:1", "{texts} avoid=a"))
    expect found.is_complete and found.keys == ["a", "c", "d"]
    expect other.is_complete and other.keys == ["b", "c", "d"]
  })
}

// ## Refusals

test "a question that can't be translated is refused" {
  with_server(() => {
    add_exodus()
    expect ask("hebrew", "20:20-26").text_at("code") == "not_in_map"
    expect ask("vilna", "20:1").text_at("code") == "no_numbering"
    expect ask("hebrew", "20:1", "rashi sforno").text_at("code") == "unknown_text"
    expect ask("hebrew", "20:5-1").status() == 400
  })
}

test "a commentary that's asked for under another name isn't dropped in silence" {
  with_server(() => {
    add_exodus()
    _ = put_volume("a", "hebrew", "original/20/1-9")

    // Many HTTP clients write a list this way.
    reply = anonymous().get("/search?work=exodus&edition=hebrew&passage=20:1&with[]=rashi")
    expect reply.status() == 400 and reply.text_at("code") == "unknown_name"
  })
}

test "a search accounts for every text in its query, under whatever name, or else is refused" (
  other_name: Text,
) {
  with_server(() => {
    add_exodus()
    names = ["with", "With", "with ", "with[0]", "wiht", "companions", "work", "", other_name]
    for name in names[..] + ["avoid", "translation"] {
      (given, usual) = ("{name.percent_encode()}=rashi", "work=exodus&edition=hebrew&passage=20:1")
      for query in ["{given}&{usual}&with=ramban", "{usual}&with=ramban&{given}"] {
        reply = anonymous().get("/search?{query}")
        if name == "with" {
          texts =
            List.filled_by(reply.int_at("missing.size"), i => reply.text_at("missing.{i}.text"))
          expect texts.sorted() == ["original", "ramban", "rashi"]
        } else if name is "avoid" | "translation" {
          expect reply.status() == 422 and reply.text_at("field") == name
        } else {
          expect reply.status() == 400
        }
      }
    }

    expect anonymous().get("/search?w%6Frk=exodus&edition=hebrew&passage=20:1&").status() == 200
  })
}
