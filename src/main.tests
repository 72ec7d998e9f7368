// These tests run the real server beside an empty database, on a simulated network and clock.
import error
import json
import random { Rng }
import tasks
import server/db
import server/row
import server/scenarios { Reply, anonymous, set_peer, wait }
import server/test_db
import /src/holdings { Holding }
import /src/library { Change, Library }
import /src/model { ModelQuestion, ModelVolume }
import /src/names { Slug }
import /src/numbering { Run }
import /src/passage { Passage }
import /src/samples
import /src/search
import /src/window { Window }
import ./scenes/helpers/cataloger {
  add_cataloger, add_entries, admin, contents_of, lose_pages, put_contents, put_entry, put_map,
  put_runs, put_translation, put_volume, restore_pages, saved_records, set_available, shelve,
  volume_body,
}
import ./scenes/helpers/catalogs { add_exodus, add_translations }
import ./scenes/helpers/teacher { answer_to, ask }

with main

// ## Volumes

test "if a map is lengthened while a long volume is added, only one of them is saved" {
  with_server(() => {
    add_entries("works/exodus editions/kjv")
    _ = put_map("kjv", "exodus", "1:1 2:1")
    statuses = simulate(only: [], () => tasks.map_index(2, i => {
      if i == 0 { return put_map("kjv", "exodus", "1:1-9999 2:1").status() }
      put_volume("a", "kjv", "original/1-2/1 ".repeat(51)).status()
    }))

    expect statuses == [204, 400] or statuses == [409, 204]
  })
}

test "if a map is shortened while a volume is added at its end, only one of them is saved" {
  with_server(() => {
    add_exodus()
    statuses = simulate(only: [], () => tasks.map_index(2, i => {
      if i == 0 { return put_map("english", "exodus", "20:1-26=1-26").status() }
      put_volume("a", "english", "rashi/21/1-9").status()
    }))

    expect statuses == [204, 422] or statuses == [409, 204]
  })
}

test "catalogers who report missing pages at once don't undo each other" {
  with_server(() => {
    add_exodus()
    _ = put_volume("a", "hebrew", "original/20/1-9")
    pages = ["1-2", "2-3", "7"]
    statuses = simulate(only: [], () => tasks.map_index(3, i => lose_pages("a", pages[i]).status()))
    expect statuses == [204, 204, 204]
    expect anonymous().get("/volumes/a").json_at("missing_pages") == `["1-3","7"]`
  })
}

// ## Searches

test "while the database is down, no verse is called missing and no token is called wrong" {
  with_server(() => {
    add_exodus()
    _ = put_volume("a", "hebrew", "original/20/1-4")
    ruth = add_cataloger("ruth")

    set_peer("sql", :down)
    expect ask("hebrew", "20").status() == 503
    expect ruth.put("/volumes/a/missing-pages/1", "").status() == 503

    set_peer("sql", :ok)
    wait(1m)
    expect answer_to("hebrew", "20").is_complete
    expect ruth.put("/volumes/a/missing-pages/1", "").status() == 204
  })
}

test "a change that the database never answers gets 503, and doesn't hold up the next" {
  with_server(() => {
    add_exodus()
    set_peer("sql", :stall)
    began = Clock.monotonic()
    expect put_volume("a", "hebrew", "original/20/1-4").status() == 503
    expect Clock.monotonic() - began < 35s

    set_peer("sql", :ok)
    expect put_volume("a", "hebrew", "original/20/1-4").status() == 204
  })
}

// ## Random libraries

test "searches agree with a plain model, in libraries that are made up at random" {
  set_time_limit(120s)
  var rng = random.new(each(0..16))
  is_in_series = each(false, true)
  with_server(() => {
    add_entries("works/exodus texts/rashi texts/ramban editions/a editions/b editions/c")
    editions = ["a", "b", "c"].map(key => model.random_edition(edit rng, key))
    for edition in editions {
      expect put_runs(edition.key, "exodus", edition.runs).status() == 204
    }

    shelf = if is_in_series {
      model.random_series(edit rng, editions)
    } else {
      List.filled_by(9, i => model.random_volume(edit rng, "v{i}", editions[i % 3]))
    }

    for volume in shelf {
      expect put_volume(volume.key, volume.edition.key, volume.contents()).status() == 204
      for page in volume.missing_pages { _ = lose_pages(volume.key, "{page}") }
      _ = set_available(volume.key, volume.is_available)
    }

    for i in 0..24 {
      edition = editions[i % 3]
      (from, to) = edition.random_range(edit rng)
      texts = copy model.texts[..1 + rng.below(3)]
      reply = ask(edition.key, edition.cite(from, to), texts[1..].join(" "))
      model.check_answer(shelf, ModelQuestion { edition, from, to, texts }, reply.body)
    }
  })
}

// ## A catalog that changes

fn send(change: Change) -> Reply {
  match change {
    :put_map(work, map) => put_runs(map.key, work, map.runs)
    :remove_map(work, edition) => admin().delete("/editions/{edition}/numberings/{work}")
    :describe(key, edition, contents) => put_contents(key, edition, contents)
    :remove_volume(key) => admin().delete("/volumes/{key}")
    :lose_pages(key, pages) => lose_pages(key, pages)
    :restore_pages(key, pages) => restore_pages(key, pages)
    :set_available(key, is_available) => set_available(key, is_available)
    :set_language(text, some(language)) => put_translation(text, language)
    :set_language(text, none) => put_entry("texts/{text}")
  }
}

fn change_both(edit modeled: Library, change: Change) {
  expect send(change).status() == modeled.apply(change)
}

// Fills the server's catalog at random, and returns the model of it.
fn random_library(edit rng: Rng) -> Library {
  add_entries("works/exodus works/psalms texts/rashi texts/ramban editions/a editions/b editions/c")
  var modeled = Library()
  for work in library.works {
    for edition in library.editions {
      change_both(edit modeled, :put_map(work, model.random_edition(edit rng, edition)))
    }
  }

  for text in model.texts[1..] {
    change_both(edit modeled, :set_language(text, library.one_of(edit rng, library.languages)))
  }

  for key in library.keys {
    change_both(edit modeled, modeled.random_description(edit rng, key))
  }

  modeled
}

fn check_random_search(
  modeled: Library,
  edit rng: Rng,
  work: Text,
  languages: [Text],
  avoided: [Text] = [],
) {
  key = library.one_of(edit rng, library.editions)
  citation = modeled.random_citation(edit rng, work, key)
  companions =
    model.texts[1..].filter(_ => rng.chance(if languages.is_empty() { 0.7 } else { 0.2 }))
  more = languages.map(name => "translation={name}") + avoided.map(volume => "avoid={volume}")
  reply = ask(key, citation, (companions + more).join(" "), work)
  edition = modeled.map(work, key) else {
    expect reply.text_at("code") == "no_numbering"
    return
  }

  (from, to) = library.ends_of(citation, edition) else {
    expect reply.text_at("code") == "not_in_map"
    return
  }

  translations = languages.map(name => (copy name, modeled.translations([copy name])))
  if translations.any(((_, texts)) => texts.is_empty()) {
    expect reply.text_at("code") == "unknown_language"
    return
  }

  if not avoided.all(volume => modeled.has_volume(volume)) {
    expect reply.text_at("code") == "unknown_volume"
    return
  }

  question = ModelQuestion {
    edition,
    from,
    to,
    texts: [model.texts[0]] + companions,
    languages: translations,
    avoided,
  }

  model.check_answer(modeled.shelf(work), question, reply.body)
}

test "searches in two works agree with a plain model after every change to the catalog" {
  set_time_limit(120s)
  var rng = random.new(each(0..24))
  with_server(() => {
    var modeled = random_library(edit rng)
    for _ in 0..30 {
      change_both(edit modeled, modeled.random_change(edit rng))
      for work in library.works { check_random_search(modeled, edit rng, work, []) }

      if rng.chance(0.2) { change_both(edit modeled, library.random_language(edit rng)) }
      var languages = library.languages
      rng.shuffle(edit languages)
      work = library.one_of(edit rng, library.works)
      check_random_search(modeled, edit rng, work, languages[..1 + rng.below(2)])
      avoided = library.keys.filter(_ => rng.chance(0.4))
      check_random_search(modeled, edit rng, work, languages[..rng.below(2)], avoided)
    }
  })
}

test "a search that overlaps a change sees the catalog as it was before or after, and never a mix" {
  with_server(() => {
    add_exodus()
    _ = put_volume("a", "hebrew", "original/20:13/1")
    before = ask("english", "20:12-17").body
    change = each(0..3)
    bodies = simulate(only: [], () => tasks.map_index(3, i => {
      if i > 0 { return ask("english", "20:12-17").body }
      reply = match change {
        0 => put_volume("a", "odd", "original/21:2-6/7")
        1 => put_map("hebrew", "exodus", "19:1=12 20:1-12=21-32 20:13=17")
        else => admin().delete("/volumes/a")
      }

      expect reply.status() == 204
      reply.body
    }))

    after = ask("english", "20:12-17").body
    expect after != before and bodies[1..].all(body => body == before or body == after)
  })
}

// The size of a search, in README.md's words.
fn plain_size(shelf: [ModelVolume], passage: Passage, named: [Slug], candidates: [Text]) -> Size {
  texts = named.map(text => Text(text)) + candidates
  var size = 0, volumes = 0, stretches = 0
  var verses_of = Map<Text, Int>(), held = Set<(Text, Text)>()  // Both go by edition.
  for volume in shelf {
    whole = samples.volume_like(volume).holding
    window = Window.on(whole, passage.verses, texts) else continue
    size += 200 + 20 * window.stretches.size + 5 * whole.missing_pages.count()
    volumes += 1
    stretches += window.stretches.size
    for stretch in window.stretches {
      if candidates.has(stretch.text) { held.add((volume.edition.key, stretch.text)) }
    }

    is_new = not verses_of.has(volume.edition.key)
    runs = json.decode<List<Run>>(json.encode(volume.edition.runs))
    if is_new {
      size += 20 * runs.count(run => window.verses.any(it => run.verses.has(it.at)))
    }

    for verse in window.verses {
      times = window.stretches.count(stretch => stretch.verses.has(verse.at)) + Int(is_new)
      each = List.filled_by(100, p => p).filter(p => verse.touches(p)).sum(p => {
        cited = passage.verses.count(it => it.touches(p))
        if volume.edition.key == passage.edition { 1 } else { max(cited, 1) }
      })

      size += times * max(each, 1)
      if is_new {
        verses_of.get_or_insert(volume.edition.key, 0) += max(each, 1)
      }
    }
  }

  for (edition, _) in held {
    size += 1_000 + volumes + (stretches + passage.verses.size + verses_of[edition]) / 20
  }

  size
}

fn check_windows(
  edit tx: db.Tx,
  modeled: Library,
  work: Text,
  passage: Passage,
  texts: [Slug],
  languages: [Slug],
) {
  candidates = modeled.translations(languages).filter(text => not texts.any(named => named == text))
  expected = modeled.shelf(work).filter_map(volume => {
    whole = samples.volume_like(volume).holding
    window = try Window.on(whole, passage.verses, texts.map(text => Text(text)) + candidates)
    (volume.key, volume.is_available, window, whole.missing_pages.list())
  })

  // It's all loaded if the limit is just its size, and is refused under any lower one.
  size = plain_size(modeled.shelf(work), passage, texts, candidates)
  loaded = search.load_volumes(edit tx, work, passage, texts, languages, size).volumes
  for limit in [size - 1, size * 3 / 4, size / 4, 0].filter(limit => 0 <= limit < size) {
    expect search.load_volumes(edit tx, work, passage, texts, languages, limit) fails error.Error {
      status: 400,
      ..,
    }
  }

  expect expected == loaded.map(volume => {
    Holding { numbering, stretches, missing_pages } = volume.holding
    window = Window { verses: numbering.verses, stretches }
    (volume.key, volume.is_available, window, missing_pages.list())
  })
}

test "a search loads exactly the window on each volume that's proved to be enough, or is refused" {
  set_time_limit(120s)
  var rng = random.new(each(0..6))
  with_server(() => {
    var modeled = random_library(edit rng)
    for _ in 0..20 { change_both(edit modeled, modeled.random_change(edit rng)) }
    with db.Pool = db.new_pool(), db.Db = test_db.of_scene() {
      for first in 1..=20 {
        for last in [first, first + 1, first + 5] {
          verses = samples.numbering_of("1:1={last} 1:2 1:3={first}").verses
          passage = Passage.of(library.one_of(edit rng, library.editions), verses)
          texts: List<Slug> = if rng.chance(0.5) { ["original", "rashi"] } else { ["ramban"] }
          languages = library.languages.filter(_ => rng.chance(0.5)).map(name => Slug(name))
          db.snapshot(
            tx => for work in library.works {
              check_windows(edit tx, modeled, work, passage, texts, [])
              check_windows(edit tx, modeled, work, passage, texts, languages)
            }
          )
        }
      }
    }
  })
}

// ## Whatever Postgres expects

// Records volumes of another work, each with a run, a stretch and ten missing pages.
fn add_other_work(first: Int, last: Int) {
  db.transaction(tx => {
    tx.execute("insert into numbering values ('other', 'english') on conflict do nothing")
    tx.execute("""
      insert into run select 'other', 'english', n, 1, 1, n, n
      from generate_series({first}::int, {last}::int) n
      """)
    tx.execute("""
      insert into volume select lpad(n::text, 64, 'x'), 'A volume', '1', 'english'
      from generate_series({first}::int, {last}::int) n
      """)
    tx.execute("""
      insert into stretch
      select lpad(n::text, 64, 'x'), 0, 'english', 'other', 'jps', n, 1, n, 1, 1, 1
      from generate_series({first}::int, {last}::int) n
      """)
    tx.execute("""
      insert into missing_page select lpad(n::text, 64, 'x'), page
      from generate_series({first}::int, {last}::int) n, generate_series(2, 11) page
      """)
  })
}

// Returns how many rows and blocks of the catalog's tables and indexes this connection has read.
fn count_reads(edit tx: db.Tx) -> Int {
  row.required(tx.one<Int>("""
    select sum(pg_stat_get_xact_tuples_returned(oid) + pg_stat_get_xact_blocks_fetched(oid))::bigint
    from pg_class where relnamespace = 'public'::regnamespace
    """))
}

// When Postgres last sampled the tables, which is all that it knows of them.
type Sampled = not_yet | when_empty | early | when_emptied | before_her_work | just_now

fn sample_if(is_time: Bool) {
  if is_time { _ = db.execute("analyze") }
}

test "a search reads next to nothing of another work, whatever Postgres expects to find" {
  set_time_limit(120s)
  sampled = each(Sampled.all)
  with_server(() => with db.Pool = db.new_pool(), db.Db = test_db.of_scene() {
    add_entries("works/other editions/english")
    _ = put_translation("jps", "en")
    sample_if(sampled == :when_empty)
    add_other_work(1, 2)
    sample_if(sampled == :early)
    _ = db.execute("delete from volume")
    _ = db.execute("delete from numbering")
    sample_if(sampled == :when_emptied)
    add_other_work(1, 5_000)
    sample_if(sampled == :before_her_work)
    add_translations()
    for i in 0..20 { shelve("v{i}", "english", "original/20 jps/20") }
    sample_if(sampled == :just_now)

    question = search.Question {
      work: "exodus",
      edition: "hebrew",
      passage: samples.cite("20"),
      languages: ["en"],
      avoided: ["mg", "v1"],
    }

    // After some searches on one connection, Postgres may keep one plan for all of them.
    for mode in ["force_generic_plan", "auto"] {
      db.snapshot(tx => {
        _ = tx.one<Text>("select set_config('plan_cache_mode', {mode}, true)")
        before = count_reads(edit tx)
        expect search.load(edit tx, question).1.volumes.size == 23
        expect count_reads(edit tx) - before < 1_000  // Its own work takes about 400.
      })
    }
  })
}

// ## Catalogers at work together

test "two changes at once have the replies and the outcome that they would if one had gone first" {
  set_time_limit(120s)
  var rng = random.new(each(0..8))
  with_server(() => {
    var modeled = random_library(edit rng)
    set_peer("sql", :slow(10ms))  // So that their statements alternate.
    for _ in 0..30 {
      changes = modeled.random_rivals(edit rng)
      statuses = tasks.map_index(2, i => send(changes[i]).status())
      saved = saved_records()
      outcomes = [[0, 1], [1, 0]].filter_map(order => {
        var after = copy modeled
        is_alike = order.all(i => after.apply(changes[i]) == statuses[i])
        if is_alike and after.records() == saved { after } else { none }
      })

      expect not outcomes.is_empty()
      modeled = outcomes[0]
    }
  })
}

// Returns the description of a volume that quotes 80 works. Each of those takes a statement, and
// each statement then takes a quarter of a second.
fn prepare_slow_volume() -> Text {
  add_exodus()
  expect put_volume("a", "english", "original/20/1").status() == 204
  contents = List.filled_by(80, i => {
    add_entries("works/w{i}")
    expect put_map("english", "w{i}", "1:1=1").status() == 204
    contents_of("w{i}", "original/1:1/1")[0]
  })

  set_peer("sql", :slow(250ms))
  volume_body("english", contents)
}

// Makes one of each kind of change, which leaves the slow volume as good as it was.
fn make_small_change(kind: Int, round: Int) -> Reply {
  match kind {
    0 => put_volume("small-{round}", "english", "original/1:1/1", "w0")
    1 => put_map("english", "w0", "1:1={round + 2}")
    2 => put_volume("slow", "english", "original/1:1/{round + 1}", "w0")
    3 => lose_pages("slow", "{round + 1}")
    4 => set_available("slow", round % 2 == 0)
    5 => put_entry("works/w0")
    6 => put_entry("texts/original")
    else => put_entry("editions/english")
  }
}

test "a slow write is saved whatever another cataloger keeps changing, and so is each of those" {
  set_time_limit(120s)
  kind = each(0..8)
  with_server(() => {
    slow = prepare_slow_volume()
    expect admin().put("/volumes/slow", slow).status() == 204
    _ = tasks.all(
      () => expect admin().put("/volumes/slow", slow).status() == 204,
      () => for round in 0..24 { expect make_small_change(kind, round).status() is 200 | 204 },
    )
  })
}

test "many slow writes at once are all saved, and searches are answered meanwhile" {
  set_time_limit(120s)
  with_server(() => {
    slow = prepare_slow_volume()
    patient = admin().with_timeout(10m)
    (statuses, _) = tasks.all(
      () => tasks.map_index(20, i => patient.put("/volumes/slow-{i}", slow).status()),
      () => for _ in 0..3 {
        wait(3s)
        began = Clock.monotonic()
        expect answer_to("english", "20:1").is_complete
        expect Clock.monotonic() - began < 10s
      },
    )

    expect statuses == List.filled(20, 204)
  })
}

// ## Every route
