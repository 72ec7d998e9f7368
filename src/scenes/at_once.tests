// Changes that overlap each other, or a search.
import random
import tasks
import server/scenarios { Reply, anonymous, set_peer, wait }
import /src/main { with_server }
import ./helpers/cataloger {
  add_entries, admin, contents_of, lose_pages, put_entry, put_map, put_volume, saved_records,
  set_available, volume_body,
}
import ./helpers/catalogs { add_exodus }
import ./helpers/teacher { answer_to, ask }
import ./helpers/with_model { random_library, send }

with main

test "if a map is lengthened while a long volume is added, only one of them is saved" {
  with_server(() => {
    add_entries("works/exodus editions/kjv")
    _ = put_map("kjv", "exodus", "1:1 2:1")
    statuses = simulate(only: [], () => tasks.map_index(2, i => {
      if i == 0 { return put_map("kjv", "exodus", "1:1-9999 2:1").status() }
      put_volume("a", "kjv", "original/1-2/1 ".repeat(51)).status()
    }))

    expect statuses == [204, 400] or statuses == [409, 204]
  })
}

test "if a map is shortened while a volume is added at its end, only one of them is saved" {
  with_server(() => {
    add_exodus()
    statuses = simulate(only: [], () => tasks.map_index(2, i => {
      if i == 0 { return put_map("english", "exodus", "20:1-26=1-26").status() }
      put_volume("a", "english", "rashi/21/1-9").status()
    }))

    expect statuses == [204, 422] or statuses == [409, 204]
  })
}

test "catalogers who report missing pages at once don't undo each other" {
  with_server(() => {
    add_exodus()
    _ = put_volume("a", "hebrew", "original/20/1-9")
    pages = ["1-2", "2-3", "7"]
    statuses = simulate(only: [], () => tasks.map_index(3, i => lose_pages("a", pages[i]).status()))
    expect statuses == [204, 204, 204]
    expect anonymous().get("/volumes/a").json_at("missing_pages") == `["1-3","7"]`
  })
}

test "two changes at once have the replies and the outcome that they would if one had gone first" {
  set_time_limit(120s)
  var rng = random.new(each(0..8))
  with_server(() => {
    var modeled = random_library(edit rng)
    set_peer("sql", :slow(10ms))  // So that their statements alternate.
    for _ in 0..30 {
      changes = modeled.random_rivals(edit rng)
      statuses = tasks.map_index(2, i => send(changes[i]).status())
      saved = saved_records()
      outcomes = [[0, 1], [1, 0]].filter_map(order => {
        var after = copy modeled
        is_alike = order.all(i => after.apply(changes[i]) == statuses[i])
        if is_alike and after.records() == saved { after } else { none }
      })

      expect not outcomes.is_empty()
      modeled = outcomes[0]
    }
  })
}

test "a search that overlaps a change sees the catalog as it was before or after, and never a mix" {
  with_server(() => {
    add_exodus()
    _ = put_volume("a", "hebrew", "original/20:13/1")
    before = ask("english", "20:12-17").body
    change = each(0..3)
    bodies = simulate(only: [], () => tasks.map_index(3, i => {
      if i > 0 { return ask("english", "20:12-17").body }
      reply = match change {
        0 => put_volume("a", "odd", "original/21:2-6/7")
        1 => put_map("hebrew", "exodus", "19:1=12 20:1-12=21-32 20:13=17")
        else => admin().delete("/volumes/a")
      }

      expect reply.status() == 204
      reply.body
    }))

    after = ask("english", "20:12-17").body
    expect after != before and bodies[1..].all(body => body == before or body == after)
  })
}

// ## Slow writes

// Returns the description of a volume that quotes 80 works. Each of those takes a statement, and
// each statement then takes a quarter of a second.
fn prepare_slow_volume() -> Text {
  add_exodus()
  expect put_volume("a", "english", "original/20/1").status() == 204
  contents = List.filled_by(80, i => {
    add_entries("works/w{i}")
    expect put_map("english", "w{i}", "1:1=1").status() == 204
    contents_of("w{i}", "original/1:1/1")[0]
  })

  set_peer("sql", :slow(250ms))
  volume_body("english", contents)
}

// Makes one of each kind of change, which leaves the slow volume as good as it was.
fn make_small_change(kind: Int, round: Int) -> Reply {
  match kind {
    0 => put_volume("small-{round}", "english", "original/1:1/1", "w0")
    1 => put_map("english", "w0", "1:1={round + 2}")
    2 => put_volume("slow", "english", "original/1:1/{round + 1}", "w0")
    3 => lose_pages("slow", "{round + 1}")
    4 => set_available("slow", round % 2 == 0)
    5 => put_entry("works/w0")
    6 => put_entry("texts/original")
    else => put_entry("editions/english")
  }
}

test "a slow write is saved whatever another cataloger keeps changing, and so is each of those" {
  set_time_limit(120s)
  kind = each(0..8)
  with_server(() => {
    slow = prepare_slow_volume()
    expect admin().put("/volumes/slow", slow).status() == 204
    _ = tasks.all(
      () => expect admin().put("/volumes/slow", slow).status() == 204,
      () => for round in 0..24 { expect make_small_change(kind, round).status() is 200 | 204 },
    )
  })
}

test "many slow writes at once are all saved, and searches are answered meanwhile" {
  set_time_limit(120s)
  with_server(() => {
    slow = prepare_slow_volume()
    patient = admin().with_timeout(10m)
    (statuses, _) = tasks.all(
      () => tasks.map_index(20, i => patient.put("/volumes/slow-{i}", slow).status()),
      () => for _ in 0..3 {
        wait(3s)
        began = Clock.monotonic()
        expect answer_to("english", "20:1").is_complete
        expect Clock.monotonic() - began < 10s
      },
    )

    expect statuses == List.filled(20, 204)
  })
}
