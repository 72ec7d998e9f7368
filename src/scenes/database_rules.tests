// What the database refuses by itself, whatever the server checks.
import sql
import server/db
import server/test_db
import /src/main { with_server }
import /src/numbering
import /src/samples
import ./helpers/cataloger { add_entries, put_map, put_volume }
import ./helpers/catalogs { add_exodus }

with main

// Writes to the database as a faulty handler or another program might. Returns false if one of the
// rules refuses that.
fn are_saved(statements: [sql.Statement]) -> Bool {
  with db.Pool = db.new_pool(), db.Db = test_db.of_scene() {
    db.transaction(tx => for statement in statements { tx.execute(statement) }) catch e {
      expect "{e}".starts_with("it broke the rule ")
      return false
    }

    true
  }
}

fn is_saved(statement: sql.Statement) -> Bool { are_saved([statement]) }

fn is_map_saved(runs: Str) -> Bool {
  var statements: List<sql.Statement> = [
    "delete from run where work = 'exodus' and edition = 'english'",
  ]
  for run in samples.runs_of(runs) {
    (first, last) = (run.verses.first, run.verses.last)
    statements.push("""
      insert into run (work, edition, chapter, first_verse, last_verse)
      values ('exodus', 'english', {first.chapter}, {first.verse}, {last.verse})
      """)
  }

  are_saved(statements)
}

fn is_stretch_saved(work: Str, verses: Str) -> Bool {
  range = samples.range(verses)
  is_saved("""
    insert into stretch (volume, line, edition, work, text,
      first_chapter, first_verse, last_chapter, last_verse, first_page, last_page)
    select 'a', count(*), 'hebrew', {work}, 'rashi',
      {range.first.chapter}, {range.first.verse}, {range.last.chapter}, {range.last.verse}, 1, 1
    from stretch
    """)
}

test "the database takes just the maps that have no gap or overlap, whoever writes them" {
  with_server(() => {
    add_exodus()
    expect not is_map_saved("")
    runs = ["2:0", "2:1-2", "2:2-3", "2:3", "2:4", "3:0-1", "3:1", "3:2", "4:1"]
    for i, first in runs {
      for second in [""] + runs[i + 1..] {
        map = "{first} {second}"
        expect is_map_saved(map) == (numbering.find_gap(samples.runs_of(map)) is none)
      }
    }

    expect not is_saved("delete from run where edition = 'hebrew' and first_verse = 13")
    expect not is_saved(
      "update run set last_verse = 14 where edition = 'hebrew' and first_verse = 13"
    )
    expect not is_saved("update run set chapter = 22 where edition = 'hebrew' and chapter = 21")
    expect is_saved("delete from run where edition = 'hebrew' and chapter = 21")
  })
}

test "the database refuses a language for the original" {
  with_server(() => {
    with db.Pool = db.new_pool(), db.Db = test_db.of_scene() {
      expect db.transaction(
        tx => tx.execute("update work_text set translation_into = 'en'")
      ) fails _
    }

    expect test_db.rows("select key from work_text where translation_into is null").size == 1
  })
}

test "the database refuses a stretch that begins or ends outside its own map" {
  with_server(() => {
    add_exodus()
    add_entries("works/job")
    _ = put_map("hebrew", "job", "20:1-30")
    _ = put_volume("a", "hebrew", "original/20/1")
    for verses in ["19:1-20:1", "20:0-1", "20:24", "20:23-24", "20:24-21:1", "21:1-22:1"] {
      expect not is_stretch_saved("exodus", verses)
    }

    expect not is_saved("update stretch set last_verse = 24")
    expect not is_saved("update stretch set first_chapter = 19")
    expect is_saved("update stretch set last_verse = 13")
    expect is_stretch_saved("exodus", "20:23-21:10") and is_stretch_saved("job", "20:24")
    expect not is_saved("update stretch set work = 'exodus'")
  })
}

test "the database refuses a map that no longer has both ends of each stretch" {
  with_server(() => {
    add_exodus()
    add_entries("works/job")
    _ = put_map("english", "job", "1:1")
    _ = put_volume("a", "english", "rashi/20:26-21:10/1")
    _ = put_volume("b", "english", "rashi/1:1/1", "job")
    _ = put_volume("c", "odd", "rashi/21:25/1")
    for runs in ["20:1-25 21:1-10", "20:1-26 21:1-9", "20:1-26", "21:1-26"] {
      expect not is_map_saved(runs)
    }

    expect not is_saved("delete from run where edition = 'english' and chapter = 21")
    expect not is_saved("update run set last_verse = 9 where edition = 'english' and chapter = 21")
    expect is_map_saved("19:1 20:0-25 20:26 21:1-3 21:4-11")
  })
}
