// The limits on what a cataloger may record.
import random { Rng }
import server/scenarios { anonymous }
import /src/main { with_server }
import /src/numbering { Run }
import /src/samples
import ./helpers/cataloger {
  add_entries, admin, contents_of, map_body, put_contents, put_entry, put_map, put_runs, put_volume,
  volume_body,
}
import ./helpers/catalogs { add_psalm }
import ./helpers/teacher { answer_to, ask }

with main

test "a title or a shelf mark may have 300 characters, however many bytes those take" {
  with_server(() => {
    add_psalm()
    (longest, too_long) = ("א".repeat(300), "א".repeat(301))
    expect put_entry("works/ps", longest).status() == 200
    of_title = put_entry("works/ps", too_long)
    expect of_title.status() == 400 and of_title.text_at("field") == "title"

    contents = contents_of("ps", "original/3/1")
    expect admin().put("/volumes/k", volume_body("eng", contents, longest)).status() == 204
    of_mark = admin().put("/volumes/k", volume_body("eng", contents, too_long))
    expect of_mark.status() == 400 and of_mark.text_at("field") == "shelf_mark"
  })
}

test "chapters and verses go up to 9,999, and pages and positions to 50,000" {
  with_server(() => {
    add_psalm()
    add_entries("works/edge")
    expect put_map("eng", "edge", "9999:1-9999=50000").status() == 204
    expect put_volume("last", "eng", "original/9999/50000", "edge").status() == 204
    found = answer_to("eng", "9999:9999", work: "edge")
    expect found.is_complete and found.references == ["last original/9999:9999/50000"]
    for passage in ["9999:10000", "10000:1"] {
      refusal = ask("eng", passage, work: "edge")
      expect refusal.status() == 400 and refusal.text_at("field") == "passage"
    }
  })
}

test "a volume can't have over 10,000 stretches, and stays as it was" {
  with_server(() => {
    add_psalm()
    before = anonymous().get("/volumes/k").body
    refusal = put_volume("k", "eng", "original/3:1/1 ".repeat(10_001), "ps")
    expect refusal.status() == 400 and refusal.text_at("field") == "contents"
    expect anonymous().get("/volumes/k").body == before
  })
}

test "a volume may quote from a hundred long works" {
  set_time_limit(120s)
  with_server(() => {
    add_entries("editions/kjv")
    runs = List.filled_by(20, i => "{i + 1}:1-5000").join(" ")
    contents = List.filled_by(100, i => {
      add_entries("works/w{i}")
      expect put_map("kjv", "w{i}", runs).status() == 204
      contents_of("w{i}", "original/1:1/1")[0]
    })

    expect put_contents("a", "kjv", contents).status() == 204
    expect anonymous().get("/volumes/a").int_at("contents.size") == 100
  })
}

test "a corrected map can't take a volume past its limit on verses" {
  with_server(() => {
    add_entries("works/exodus editions/kjv")
    _ = put_map("kjv", "exodus", "1:1=1 2:1=2")
    expect put_volume("a", "kjv", "original/1:1-2:1/1 ".repeat(100)).status() == 204
    expect put_map("kjv", "exodus", "1:1-4999=1 2:1=2").status() == 204  // 500,000 verses

    refusal = put_map("kjv", "exodus", "1:1-4999=1 2:0-1=2")
    expect refusal.status() == 409 and refusal.text_at("error").starts_with("volume a ")
    expect anonymous().get("/editions/kjv/numberings/exodus").body
      == map_body(samples.runs_of("1:1-4999=1 2:1=2"))
  })
}

test "each of a volume's works has its own limit on verses" {
  with_server(() => {
    add_entries("works/exodus works/job editions/kjv")
    contents = ["exodus", "job"].flat_map(work => {
      _ = put_map("kjv", work, "1:1-5000")
      contents_of(work, "original/1/1 ".repeat(100))
    })

    expect put_contents("a", "kjv", contents).status() == 204
    expect put_map("kjv", "job", "1:1-5001").status() == 204
  })
}

// Four chapters, each of which has verse 1 and may have thousands more. There are no positions.
fn random_long_map(edit rng: Rng) -> List<Run> {
  runs = List.filled_by(4, i => "{i + 1}:{rng.below(2)}-{1 + rng.below(2) * rng.below(9_999)}")
  samples.runs_of(runs.join(" "))
}

fn count_verses(stretches: Str, map: [Run]) -> Int {
  samples.stretches_of(stretches).sum(stretch => map.sum(run => {
    (first, last) =
      (max(run.verses.first, stretch.verses.first), min(run.verses.last, stretch.verses.last))
    if first <= last { last.verse - first.verse + 1 } else { 0 }
  }))
}

data LongVolume { edition: Text, work: Text, stretches: Text }

test "a change is refused just if it would leave a volume with over 500,000 verses of a work" {
  set_time_limit(120s)
  var rng = random.new(each(0..6))
  with_server(() => {
    add_entries("works/exodus works/psalms editions/a editions/b")
    pairs: List<(Text, Text)> = [("a", "exodus"), ("a", "psalms"), ("b", "exodus")]
    var maps = Map<(Text, Text), List<Run>>(), shelf = Map<Text, LongVolume>()
    for _ in 0..60 {
      pair = pairs[rng.below(pairs.size)]
      (edition, work) = pair
      if maps.get(pair) is some(map) and rng.chance(0.4) {
        key = "v{rng.below(6)}"
        stretches = List
          .filled_by(20 + rng.below(80), _ => {
            "original/{1 + rng.below(2)}:1-{3 + rng.below(2)}:1/1"
          })
          .join(" ")
        fits = count_verses(stretches, map) <= 500_000
        expect put_volume(key, edition, stretches, work).status() == if fits { 204 } else { 400 }
        if fits { shelf[key] = LongVolume { edition, work, stretches } }
      } else {
        runs = random_long_map(edit rng)
        fits = shelf.all((_, volume) => {
          (volume.edition, volume.work) != pair or count_verses(volume.stretches, runs) <= 500_000
        })

        expect put_runs(edition, work, runs).status() == if fits { 204 } else { 409 }
        if fits { maps[pair] = runs }
      }
    }
  })
}
