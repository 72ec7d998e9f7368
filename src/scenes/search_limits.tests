// The limits on a search. loading.tests checks how its size is counted.
import random
import server/scenarios { anonymous, wait }
import /src/library
import /src/main { with_server }
import ./helpers/cataloger { add_entries, lose_pages, put_map, put_translation, put_volume, shelve }
import ./helpers/catalogs { add_psalm }
import ./helpers/teacher { answer_to, ask }

with main

test "a search is answered up to a size of 4,000,000, and a larger one is refused" {
  set_time_limit(120s)
  with_server(() => {
    add_entries("works/exodus texts/rashi editions/kjv")
    _ = put_map("kjv", "exodus", "1:1-4978=1-4978 2:1=4979")

    // The map's first run and each of these 799 stretches count for 20 and their 4,978 verses. The
    // volumes make up the last 1,600.
    for i in 0..8 {
      stretches = "original/1/1 ".repeat(if i == 0 { 99 } else { 100 })
      expect put_volume("v{i}", "kjv", stretches + "rashi/2/2").status() == 204
    }

    _ = put_volume("commentary", "kjv", "rashi/1:1/1")
    expect answer_to("kjv", "1").keys == ["v0"]
    expect answer_to("kjv", "1", "avoid=v0 avoid=commentary").keys == ["v1"]
    for refusal in [ask("kjv", "1-2"), ask("kjv", "1", "rashi")] {
      expect refusal.status() == 400 and refusal.text_at("code") == "too_large"
      expect refusal.contains("ask for a shorter passage or fewer texts")
    }

    _ = lose_pages("v7", "9")
    expect ask("kjv", "1").text_at("code") == "too_large"
    expect ask("kjv", "1", "avoid=v7").text_at("code") == "too_large"
    expect answer_to("kjv", "2", "rashi").keys == ["v0"]
  })
}

// One volume has 1:1 in the original and in `t1` to `t31`.
fn add_many_texts() -> List<Text> {
  texts = List.filled_by(31, i => "t{i + 1}")
  add_entries("works/exodus editions/e {texts.map(text => "texts/{text}").join(" ")}")
  expect put_map("e", "exodus", "1:1=1").status() == 204
  shelve("a", "e", "original/1 {texts.map(text => "{text}/1").join(" ")}")
  texts
}

test "neither the original nor a repeat counts toward a search's 30 texts" {
  with_server(() => {
    thirty = add_many_texts()[..30].join(" ")
    expect answer_to("e", "1:1", thirty).covered.size == 31
    for texts in ["original {thirty}", "{thirty} {thirty}"] {
      expect ask("e", "1:1", texts).body == ask("e", "1:1", thirty).body
    }

    expect ask("e", "1:1", "t1 ".repeat(31)).body == ask("e", "1:1", "t1").body
    refusal = ask("e", "1:1", "{thirty} t31")
    expect refusal.status() == 400 and refusal.text_at("field") == "with"
  })
}

test "each of a search's lists is limited only by how many different things it adds" {
  var rng = random.new(each(0..4))
  with_server(() => {
    texts = add_many_texts()
    for i in 0..4 { _ = put_translation("in-{i}", "l{i}") }
    for i in 0..21 { shelve("v{i}", "e", "original/1") }
    lists: List<(Text, Int, List<Text>, List<Text>)> = [
      ("with", 30, texts, ["original"]),
      ("translation", 3, List.filled_by(4, i => "l{i}"), []),
      ("avoid", 20, List.filled_by(21, i => "v{i}"), []),
    ]

    for (name, limit, values, implied) in lists {
      for count in [1 + rng.below(limit), limit, limit + 1] {
        var padded = List<Text>()
        for i in 0..count {
          padded.push(values[i])
          idle = values[..i + 1] + implied
          for _ in 0..rng.below(6) { padded.push(library.one_of(edit rng, idle)) }
        }

        plain = ask("e", "1:1", values[..count].map(value => "{name}={value}").join(" "))
        reply = ask("e", "1:1", (padded + implied).map(value => "{name}={value}").join(" "))
        expect reply.status() == if count <= limit { 200 } else { 400 }
        expect reply.body == plain.body
      }
    }
  })
}

test "one address may search 600 times a minute, and can still read the catalog after that" {
  set_time_limit(120s)
  with_server(() => {
    add_psalm()
    for _ in 0..600 { expect ask("eng", "3", work: "ps").status() == 200 }
    expect ask("eng", "3", work: "ps").status() == 429
    expect anonymous().get("/volumes/k").status() == 200
    wait(61s)
    expect answer_to("eng", "3", work: "ps").is_complete
  })
}
