// Recording and correcting an edition's numbering map.
import server/scenarios { anonymous }
import /src/main { with_server }
import /src/samples
import ./helpers/cataloger { add_entries, admin, map_body, put_map, put_volume }
import ./helpers/catalogs { add_exodus, add_psalm }
import ./helpers/teacher { answer_to }

with main

test "a map reads back as it was recorded, and a new one replaces all of it" {
  with_server(() => {
    add_entries("works/psalms editions/kjv")
    path = "/editions/kjv/numberings/psalms"
    expect anonymous().get(path).status() == 404
    for runs in ["1:1-6=1-6 2:0=7-8 2:1-2=9 2:3", "1:1-5=2-6"] {
      expect put_map("kjv", "psalms", runs).status() == 204
      expect anonymous().get(path).body == map_body(samples.runs_of(runs))
    }

    expect admin().delete("/works/psalms").status() == 409
    expect admin().delete("/editions/kjv").status() == 409
    expect admin().delete(path).status() == 204
    expect anonymous().get(path).status() == 404
  })
}

test "a faulty map is refused, and the recorded one stays" {
  with_server(() => {
    add_entries("works/psalms editions/kjv")
    path = "/editions/kjv/numberings/psalms"
    _ = put_map("kjv", "psalms", "1:1-6=1-6")
    expect put_map("kjv", "psalms", "1:1-2=1-2 1:4=4").text_at("field") == "runs[1].verses"
    expect put_map("kjv", "psalms", "1:1=1-50000 1:2=1-50000 1:3").text_at("code") == "too_large"
    expect put_map("kjv", "psalms", "").status() == 400
    expect admin().put(path, `{"runs":[{"verses":"1:1-3","positions":"1-4"}]}`).status() == 400
    expect put_map("kjv", "job", "1:1=1").status() == 404
    expect put_map("jps", "psalms", "1:1=1").status() == 404
    expect anonymous().get(path).body == map_body(samples.runs_of("1:1-6=1-6"))
  })
}

test "a new map has to keep the verses that volumes are cataloged by" {
  with_server(() => {
    add_exodus()
    _ = put_volume("a", "english", "rashi/20:26-21:10/1-9")
    before = anonymous().get("/editions/english/numberings/exodus").body
    for runs in ["20:1-25=1-25 21:1-10=27-36", "20:1-26=1-26 21:1-9=27-35"] {
      refusal = put_map("english", "exodus", runs)
      expect refusal.status() == 409 and refusal.text_at("error").starts_with("volume a ")
      expect anonymous().get("/editions/english/numberings/exodus").body == before
    }

    expect put_map("english", "exodus", "20:1-26=2-27 21:1-10=28-37").status() == 204
    expect put_map("hebrew", "exodus", "1:1=1").status() == 204
  })
}

test "a stretch that was given as a whole chapter doesn't grow with its map" {
  with_server(() => {
    add_psalm()
    expect put_map("eng", "ps", "3:0-9=1-10").status() == 204
    expect anonymous().get("/volumes/k").text_at("contents.0.verses") == "3:0-8"
    found = answer_to("eng", "3", work: "ps")
    expect found.keys == ["k"] and found.covered == ["original 3:0-8 k"]
    expect found.missing == ["original 3:9 not_held"]

    expect put_volume("k", "eng", "original/3/1", "ps").status() == 204
    afresh = answer_to("eng", "3", work: "ps")
    expect afresh.is_complete and afresh.references == ["k original/3:0-9/1"]
  })
}
