// The routes for the map of an edition's numbering of a work, and the rows that keep it.
import error
import json { Json }
import sql { Row }
import server/db { Tx }
import server/http { Anyone }
import server/verbs { Verbs }
import ./access
import ./catalog
import ./citation { Chapter, Ref, Span, VerseNumber, VerseRange }
import ./names { Slug }
import ./numbering { Numbering, Run }
import ./turns { Turn }
import ./volumes { StretchRow }

pub fn add_routes(edit router: http.Router<Text>) {
  router.query("GET /editions/:edition/numberings/:work", show_numbering)
  turns.change(edit router, "DELETE /editions/:edition/numberings/:work", delete_numbering)
  router.with(http.Options { max_body: 2_000_000, cpu: 2s }, group => {
    turns.change(edit group, "PUT /editions/:edition/numberings/:work", put_numbering)
  })
}

// A citation is looked up in its edition's whole map, and this bounds the work of expanding that. A
// verse counts once for each of its positions.
const max_map_size = 100_000

type Runs = List<Run> where 1 <= it.size <= 20_000, "must have 1 to 20,000 runs"
data NumberingMap is Json { runs: Runs }

pub data RunRow is Row {
  edition: Text,
  work: Text,
  chapter: Chapter,
  first_verse: VerseNumber,
  last_verse: VerseNumber,
  first_position: Int?,
  last_position: Int?,
}

fn RunRow.of(edition: Str, work: Str, run: Run) -> RunRow {
  RunRow {
    edition,
    work,
    chapter: run.verses.first.chapter,
    first_verse: run.verses.first.verse,
    last_verse: run.verses.last.verse,
    first_position: run.positions?.first,
    last_position: run.positions?.last,
  }
}

pub fn RunRow.run(self) -> Run {
  verses = VerseRange {
    first: Ref { chapter: @chapter, verse: @first_verse },
    last: Ref { chapter: @chapter, verse: @last_verse },
  }

  (some(first), some(last)) = (@first_position, @last_position) else return Run { verses }
  Run { verses, positions: Span { first, last } }
}

// Returns a map's runs in order, or none if it hasn't been recorded.
fn find_runs(edit tx: Tx, edition: Str, work: Str) -> List<Run>? {
  rows = tx.all<RunRow>("""
    select * from {access.runs()} where work = {work} and edition = {edition}
    order by chapter, first_verse
    """)
  if rows.is_empty() { none } else { rows.map(row => row.run()) }
}

// Returns the whole map that an input relies on, or refuses that input's field.
pub fn load(edit tx: Tx, edition: Str, work: Str, field: Str) -> Numbering {
  runs = find_runs(edit tx, edition, work)
    else fail catalog.unknown(field, "has no numbering map for this edition", "no_numbering")
  Numbering.of(runs)
}

pub fn not_in_map(field: Str) -> error.Error {
  catalog.unknown(field, "begins or ends outside the edition's numbering map", "not_in_map")
}

fn show_numbering(_: Anyone, edit tx: Tx, edition: Slug, work: Slug) -> NumberingMap {
  NumberingMap { runs: error.found(find_runs(edit tx, edition, work)) }
}

// Records the map, or replaces all of it.
fn put_numbering(turn: Turn, edit tx: Tx, edition: Slug, work: Slug, map: NumberingMap) {
  if not catalog.has_edition(edit tx, edition) { fail error.not_found("there's no such edition") }
  if not catalog.has_work(edit tx, work) { fail error.not_found("there's no such work") }
  check_runs(map.runs)
  proposed = Numbering.of(map.runs)
  check_keeps_stretches(edit tx, edition, work, proposed)
  check_volume_sizes(edit tx, edition, work, proposed)

  tx.execute("""
    insert into {access.numberings_to_edit(turn)} (work, edition) values ({work}, {edition})
    on conflict do nothing
    """)
  runs = access.runs_to_edit(turn)
  tx.execute("delete from {runs} where work = {work} and edition = {edition}")
  _ = tx.insert_all(runs, map.runs.map(run => RunRow.of(edition, work, run)))
}

// Refuses a map if some volume has a stretch that begins or ends outside it.
fn check_keeps_stretches(edit tx: Tx, edition: Str, work: Str, map: Numbering) {
  rows = tx.all<StretchRow>("""
    select distinct on (first_chapter, first_verse, last_chapter, last_verse) *
    from {access.stretches()} where work = {work} and edition = {edition}
    order by first_chapter, first_verse, last_chapter, last_verse, volume
    """)

  if rows.first_where(row => map.cited(:verses(row.columns.stretch().verses)) is none)
      is some(row) {
    fail in_use(row.volume, "has a stretch that this map leaves out")
  }
}

// Refuses a map that would put too many verses between the ends of some volume's stretches. The map
// has to have those ends. There may be millions of stretches, so the database adds them up.
fn check_volume_sizes(edit tx: Tx, edition: Str, work: Str, map: Numbering) {
  // A verse's index in the map is its number plus its chapter's offset. SQL's arrays begin at 1.
  var offsets = List.filled(numbering.range_of(map.verses).last.chapter, 0)
  for index, verse in map.verses { offsets[verse.at.chapter - 1] = index - verse.at.verse }

  too_large = tx.one<Slug>("""
    select volume from {access.stretches()} where work = {work} and edition = {edition}
    group by volume
    having sum(({offsets}::int[])[last_chapter] + last_verse
      - ({offsets}::int[])[first_chapter] - first_verse + 1) > {volumes.max_verses_of_work}
    order by volume limit 1
    """)

  if too_large is some(key) { fail in_use(key, "would have too many verses with this map") }
}

fn in_use(volume: Slug, problem: Literal) -> error.Error {
  // A key has only letters, digits and hyphens, so it's safe in a reply and in the log.
  error.conflict(error.any_text("volume {volume} {problem}"), code: "in_use")
}

fn check_runs(runs: [Run]) {
  if numbering.find_gap(runs) is some(i) {
    reason = error.bad_request("must follow the run before it, or begin a chapter", code: "gap")
    fail error.with_field(reason, "runs[{i}].verses")
  }

  size = runs.sum(run => max(run.verse_count(), run.positions?.size() else 0))
  if size > max_map_size {
    fail error.bad_request("a map may have up to {max_map_size} verses", code: "too_large")
  }
}

fn delete_numbering(turn: Turn, edit tx: Tx, edition: Slug, work: Slug) {
  tx.must_change(
    "delete from {access.numberings_to_edit(turn)} where work = {work} and edition = {edition}"
  )
}
