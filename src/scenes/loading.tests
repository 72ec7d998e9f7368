// What a search reads from the database, and what that counts for.
import error
import json
import random
import server/db
import server/row
import server/test_db
import /src/holdings { Holding }
import /src/library { Library }
import /src/main { with_server }
import /src/model { ModelVolume }
import /src/names { Slug }
import /src/numbering { Run }
import /src/passage { Passage }
import /src/question { Question }
import /src/samples
import /src/window { Window }
import ./helpers/cataloger { add_entries, put_translation, shelve }
import ./helpers/catalogs { add_translations }
import ./helpers/with_model { change_both, random_library }
import ../loading

with main

// ## Just the window, at just its size

// The size of a search, in README.md's words.
fn plain_size(shelf: [ModelVolume], passage: Passage, named: [Slug], candidates: [Text]) -> Size {
  texts = named.map(text => Text(text)) + candidates
  var size = 0, volumes = 0, stretches = 0
  var verses_of = Map<Text, Int>(), held = Set<(Text, Text)>()  // Both go by edition.
  for volume in shelf {
    whole = samples.volume_like(volume).holding
    window = Window.on(whole, passage.verses, texts) else continue
    size += 200 + 20 * window.stretches.size + 5 * whole.missing_pages.count()
    volumes += 1
    stretches += window.stretches.size
    for stretch in window.stretches {
      if candidates.has(stretch.text) { held.add((volume.edition.key, stretch.text)) }
    }

    is_new = not verses_of.has(volume.edition.key)
    runs = json.decode<List<Run>>(json.encode(volume.edition.runs))
    if is_new {
      size += 20 * runs.count(run => window.verses.any(it => run.verses.has(it.at)))
    }

    for verse in window.verses {
      times = window.stretches.count(stretch => stretch.verses.has(verse.at)) + Int(is_new)
      each = List.filled_by(100, p => p).filter(p => verse.touches(p)).sum(p => {
        cited = passage.verses.count(it => it.touches(p))
        if volume.edition.key == passage.edition { 1 } else { max(cited, 1) }
      })

      size += times * max(each, 1)
      if is_new {
        verses_of.get_or_insert(volume.edition.key, 0) += max(each, 1)
      }
    }
  }

  for (edition, _) in held {
    size += 1_000 + volumes + (stretches + passage.verses.size + verses_of[edition]) / 20
  }

  size
}

fn check_windows(
  edit tx: db.Tx,
  modeled: Library,
  work: Text,
  passage: Passage,
  texts: [Slug],
  languages: [Slug],
) {
  candidates = modeled.translations(languages).filter(text => not texts.any(named => named == text))
  expected = modeled.shelf(work).filter_map(volume => {
    whole = samples.volume_like(volume).holding
    window = try Window.on(whole, passage.verses, texts.map(text => Text(text)) + candidates)
    (volume.key, volume.is_available, window, whole.missing_pages.list())
  })

  // It's all loaded if the limit is just its size, and is refused under any lower one.
  size = plain_size(modeled.shelf(work), passage, texts, candidates)
  loaded = loading.load_volumes(edit tx, work, passage, texts, languages, size).volumes
  for limit in [size - 1, size * 3 / 4, size / 4, 0].filter(limit => 0 <= limit < size) {
    expect loading.load_volumes(edit tx, work, passage, texts, languages, limit) fails error.Error {
      status: 400,
      ..,
    }
  }

  expect expected == loaded.map(volume => {
    Holding { numbering, stretches, missing_pages } = volume.holding
    window = Window { verses: numbering.verses, stretches }
    (volume.key, volume.is_available, window, missing_pages.list())
  })
}

test "a search loads exactly the window on each volume that's proved to be enough, or is refused" {
  set_time_limit(120s)
  var rng = random.new(each(0..6))
  with_server(() => {
    var modeled = random_library(edit rng)
    for _ in 0..20 { change_both(edit modeled, modeled.random_change(edit rng)) }
    with db.Pool = db.new_pool(), db.Db = test_db.of_scene() {
      for first in 1..=20 {
        for last in [first, first + 1, first + 5] {
          verses = samples.numbering_of("1:1={last} 1:2 1:3={first}").verses
          passage = Passage.of(library.one_of(edit rng, library.editions), verses)
          texts: List<Slug> = if rng.chance(0.5) { ["original", "rashi"] } else { ["ramban"] }
          languages = library.languages.filter(_ => rng.chance(0.5)).map(name => Slug(name))
          db.snapshot(
            tx => for work in library.works {
              check_windows(edit tx, modeled, work, passage, texts, [])
              check_windows(edit tx, modeled, work, passage, texts, languages)
            }
          )
        }
      }
    }
  })
}

// ## Whatever Postgres expects

// Records volumes of another work, each with a run, a stretch and ten missing pages.
fn add_other_work(first: Int, last: Int) {
  db.transaction(tx => {
    tx.execute("insert into numbering values ('other', 'english') on conflict do nothing")
    tx.execute("""
      insert into run select 'other', 'english', n, 1, 1, n, n
      from generate_series({first}::int, {last}::int) n
      """)
    tx.execute("""
      insert into volume select lpad(n::text, 64, 'x'), 'A volume', '1', 'english'
      from generate_series({first}::int, {last}::int) n
      """)
    tx.execute("""
      insert into stretch
      select lpad(n::text, 64, 'x'), 0, 'english', 'other', 'jps', n, 1, n, 1, 1, 1
      from generate_series({first}::int, {last}::int) n
      """)
    tx.execute("""
      insert into missing_page select lpad(n::text, 64, 'x'), page
      from generate_series({first}::int, {last}::int) n, generate_series(2, 11) page
      """)
  })
}

// Returns how many rows and blocks of the catalog's tables and indexes this connection has read.
fn count_reads(edit tx: db.Tx) -> Int {
  row.required(tx.one<Int>("""
    select sum(pg_stat_get_xact_tuples_returned(oid) + pg_stat_get_xact_blocks_fetched(oid))::bigint
    from pg_class where relnamespace = 'public'::regnamespace
    """))
}

// When Postgres last sampled the tables, which is all that it knows of them.
type Sampled = not_yet | when_empty | early | when_emptied | before_her_work | just_now

fn sample_if(is_time: Bool) {
  if is_time { _ = db.execute("analyze") }
}

test "a search reads next to nothing of another work, whatever Postgres expects to find" {
  set_time_limit(120s)
  sampled = each(Sampled.all)
  with_server(() => with db.Pool = db.new_pool(), db.Db = test_db.of_scene() {
    add_entries("works/other editions/english")
    _ = put_translation("jps", "en")
    sample_if(sampled == :when_empty)
    add_other_work(1, 2)
    sample_if(sampled == :early)
    _ = db.execute("delete from volume")
    _ = db.execute("delete from numbering")
    sample_if(sampled == :when_emptied)
    add_other_work(1, 5_000)
    sample_if(sampled == :before_her_work)
    add_translations()
    for i in 0..20 { shelve("v{i}", "english", "original/20 jps/20") }
    sample_if(sampled == :just_now)

    question = Question {
      work: "exodus",
      edition: "hebrew",
      passage: samples.cite("20"),
      languages: ["en"],
      avoided: ["mg", "v1"],
    }

    // After some searches on one connection, Postgres may keep one plan for all of them.
    for mode in ["force_generic_plan", "auto"] {
      db.snapshot(tx => {
        _ = tx.one<Text>("select set_config('plan_cache_mode', {mode}, true)")
        before = count_reads(edit tx)
        expect loading.load(edit tx, question.terms()).1.volumes.size == 23
        expect count_reads(edit tx) - before < 1_000  // Its own work takes about 400.
      })
    }
  })
}
