// The route that finds a passage, and the statements that load the volumes that may have it.
import bitset { BitSet }
import sql { Row }
import server/db { Tx }
import server/http { Anyone }
import server/rate
import server/row { required }
import server/verbs { Verbs }
import ./access
import ./allowance { Allowance, max_search_size, page_size, row_size, volume_size }
import ./answer { Answer }
import ./citation { Span }
import ./holdings { Holding, Stretch, Volume }
import ./names { Slug }
import ./numbering { Numbering, Verse }
import ./edition_maps { RunRow }
import ./passage { Passage }
import ./position_supply
import ./question { Question, Terms, check_names }
import ./refusals
import ./volumes { StretchColumns, VolumeRow }
import ./wishes

pub fn add_routes(edit router: http.Router<Text>) {
  // It's the limit on a search's size that has to stop it, and never one of these.
  router.with(
    http.Options { cpu: 10s, memory: 4 << 30 },
    group => group.read("GET /search", search),
  )
}

// For each address. A whole reading room may share one.
type Searches {}
Searches is http.Limit { rate = rate.Rate { name: "searches", n: 600, per: 1m } }

fn search(_: Anyone<Searches>, request: http.Request, question: Question) -> Answer {
  // The answer is for the passage, the texts and the languages that were asked for, is made from
  // all the volumes and translations that were loaded for those, and is sent as it was found.
  claim before answer.find(passage, _, _, _) {
    any edition_maps.load(_, edition, work, _) returned map {
      edition == question.edition
        and work == question.work
        and passage.edition == edition
        and map.cited(question.passage) == some(passage.verses)
    }
  }

  claim before answer.find(passage, sought, found, _) {
    any load_volumes(_, work, loaded_passage, texts, languages, _) returned loaded {
      work == question.work
        and identical(loaded_passage, passage)
        and texts == question.terms().texts
        and languages == question.terms().languages
        and identical(loaded.volumes, found)
        and sought == wishes.for_search(texts, languages, loaded.translations)
    }
  }

  // It avoids just the volumes that this search names.
  claim before answer.find(_, _, _, keys) { keys == question.terms().avoided }
  claim if succeeds { answer.find(_, _, _, _) returned result }

  check_names(request)
  terms = question.terms()
  (passage, loaded) = db.snapshot(tx => load(edit tx, terms))
  sought = wishes.for_search(terms.texts, terms.languages, loaded.translations)
  request.compute(() => answer.find(passage, sought, loaded.volumes, terms.avoided))
}

// Returns the cited verses and the volumes that may have them, or refuses the search.
pub fn load(edit tx: Tx, terms: Terms) -> (Passage, Loaded) {
  use_indexes(edit tx)
  cited = refusals.checked_passage(edit tx, terms)
  found = load_volumes(edit tx, terms.work, cited, terms.texts, terms.languages, max_search_size)
  (cited, found)
}

// Postgres's estimates are far off just after much has been cataloged, and a plan that it has kept
// from other searches may not suit this one. Either could have it go through a whole table, which
// a search's size doesn't count. These settings last until the transaction ends.
fn use_indexes(edit tx: Tx) {
  // A bitmap scan doesn't stop at a limit. And a scan of a table that can't be avoided now looks
  // costly enough to compile, which takes longer than running it.
  _ = tx.one<Text>("""
    select set_config('enable_seqscan', 'off', true) || set_config('enable_bitmapscan', 'off', true)
      || set_config('jit', 'off', true) || set_config('plan_cache_mode', 'force_custom_plan', true)
    """)
}

// An edition's chapters, from the first to the last that has any of some positions.
data Window is Row { edition: Text, first_chapter: Int, last_chapter: Int }

fn load_windows(edit tx: Tx, work: Str, positions: Span) -> List<Window> {
  tx.all<Window>("""
    select edition, min(chapter) as first_chapter, max(chapter) as last_chapter from {access.runs()}
    where work = {work} and first_position <= {positions.last} and last_position >= {positions.first}
    group by edition
    """)
}

// Statements look up each window's rows by a lateral join, whose own limit keeps Postgres from
// turning it around. Its estimates are far off just after a large work has been recorded.
fn rows_of(windows: [Window]) -> sql.Rows<Window> {
  """
    select * from unnest({windows.map(it => it.edition)}::text[],
      {windows.map(it => it.first_chapter)}::int[], {windows.map(it => it.last_chapter)}::int[])
      as given (edition, first_chapter, last_chapter)
    """
}

// `translations` has the language of each candidate that the volumes have a stretch of.
pub data Loaded { volumes: List<Volume> = [], translations: Map<Text, Text> = Map() }

// Returns the volumes that may have some of the passage, in order of their keys. Each has just the
// stretches and the part of its map that are in its edition's window. window.stet proves that those
// are enough. It refuses a search whose size is over the limit, without loading much more than
// that.
pub fn load_volumes(
  edit tx: Tx,
  work: Str,
  passage: Passage,
  texts: [Slug],
  languages: [Slug],
  limit: Size,
) -> Loaded {
  claim if succeeds { position_supply.have_one_map_per_edition(result.volumes) }

  windows = load_windows(edit tx, work, numbering.extent_of(passage.verses) else return Loaded {})
  var allowed = Allowance(limit)
  named = load_stretches(edit tx, work, windows, texts, edit allowed)
  translated = load_translated(edit tx, work, windows, texts, languages, edit allowed)
  translations = Map.of(translated, row => (Text(row.stretch.columns.text), row.language))
  candidates = Set.of(translated.map(row => (row.edition, row.stretch.columns.text)))
  var candidates_in = Map<Text, Int>()
  for (edition, _) in candidates { candidates_in.increment(edition) }
  stretch_count = named.size + translated.size
  var stretches = by_volume(named + translated.map(row => row.stretch))
  keys = stretches.keys()
  allowed.spend(keys.size * volume_size)
  rows = volumes.with_keys(edit tx, keys)
  by_edition = rows.group_by(row => copy row.edition)
  in_use = windows.filter(window => by_edition.has(window.edition))
  var maps = Map<Text, Frozen<Numbering>>()
  for runs in load_runs(edit tx, work, in_use, edit allowed).chunks_by(run => run.edition) {
    edition = runs[0].edition
    map = Numbering.of(runs.map(row => row.run()))
    ranges = by_edition[edition].flat_map(row => stretches[row.key].map(stretch => stretch.verses))
    allowed.spend(allowance.size_of_verses(map, ranges, edition, passage))
    if candidates_in.get(edition) is some(count) {
      allowed.spend(
        count * allowance.size_of_candidate(map, edition, passage, keys.size, stretch_count)
      )
    }

    maps[edition] = Frozen.of(map)
  }

  missing_pages = load_missing_pages(edit tx, keys, edit allowed)
  var loaded = List<Volume>()
  for row in rows {
    invariant every volume in loaded {
      maps.get(volume.edition) is some(map) and volume.holding.numbering.verses == map.verses
    }

    VolumeRow { key, title, shelf_mark, edition, is_available } = row
    holding = Holding {
      numbering: maps.get(edition) else panic("an edition with a window has runs in it"),
      stretches: stretches.swap_remove(key) else panic("a volume is loaded for its stretches"),
      missing_pages: missing_pages.get(key) else BitSet(),
    }

    loaded.push(Volume { key, title, shelf_mark, edition, is_available, holding })
  }

  Loaded { volumes: loaded, translations }
}

data VolumeStretch is Row { volume: Text, line: Int, columns: StretchColumns }

fn load_stretches(
  edit tx: Tx,
  work: Str,
  windows: [Window],
  texts: [Slug],
  edit allowed: Allowance,
) -> List<VolumeStretch> {
  most = allowed.row_limit(row_size)
  rows = tx.all<VolumeStretch>("""
    select volume, line, text, first_chapter, first_verse, last_chapter, last_verse,
      first_page, last_page
    from (
      select in_window.* from {rows_of(windows)} near cross join lateral (
        select * from {access.stretches()}
        where work = {work} and edition = near.edition and text = any({texts})
          and first_chapter <= near.last_chapter and last_chapter >= near.first_chapter
        limit {most}) in_window
      limit {most}) found
    """)
  allowed.spend(rows.size * row_size)
  rows
}

data TranslatedStretch is Row { edition: Text, language: Text, stretch: VolumeStretch }

// Loads the stretches of the translations into some languages, apart from the named texts. It
// starts from the texts that each window has, since a language may have any number of others.
fn load_translated(
  edit tx: Tx,
  work: Str,
  windows: [Window],
  named: [Slug],
  languages: [Slug],
  edit allowed: Allowance,
) -> List<TranslatedStretch> {
  if languages.is_empty() { return [] }

  most = allowed.row_limit(row_size)
  rows = tx.all<TranslatedStretch>("""
    select near.edition, candidate.language, in_window.*
    from {rows_of(windows)} near
    cross join lateral (
      select distinct text from {access.stretches()}
      where work = {work} and edition = near.edition and text <> all({named})
        and first_chapter <= near.last_chapter and last_chapter >= near.first_chapter) held
    cross join lateral (
      select translation_into as language from {access.texts()}
      where key = held.text and translation_into = any({languages})
      limit 1) candidate
    cross join lateral (
      select volume, line, text, first_chapter, first_verse, last_chapter, last_verse,
        first_page, last_page
      from {access.stretches()}
      where work = {work} and edition = near.edition and text = held.text
        and first_chapter <= near.last_chapter and last_chapter >= near.first_chapter
      limit {most}) in_window
    limit {most}
    """)
  allowed.spend(rows.size * row_size)
  rows
}

// Returns each volume's stretches, in the order of its contents.
fn by_volume(take rows: List<VolumeStretch>) -> Map<Text, List<Stretch>> {
  rows.sort_by_int(row => row.line)
  var stretches = Map<Text, List<Stretch>>()
  for row in rows {
    stretches.get_or_insert(row.volume, []).push(row.columns.stretch())
  }

  stretches
}

fn load_runs(edit tx: Tx, work: Str, windows: [Window], edit allowed: Allowance) -> List<RunRow> {
  most = allowed.row_limit(row_size)
  rows = tx.all<RunRow>("""
    select * from (
      select in_window.* from {rows_of(windows)} near cross join lateral (
        select * from {access.runs()}
        where work = {work} and edition = near.edition
          and chapter between near.first_chapter and near.last_chapter
        limit {most}) in_window
      limit {most}) found
    order by edition, chapter, first_verse
    """)
  allowed.spend(rows.size * row_size)
  rows
}

data MissingPages is Row { volume: Text, pages: List<Size> }

fn load_missing_pages(edit tx: Tx, keys: [Text], edit allowed: Allowance) -> Map<Text, BitSet> {
  count = tx.one<Size>("""
    select count(*) from (
      select from {access.missing_pages()} where volume = any({keys})
      limit {allowed.row_limit(page_size)}) found
    """)
  allowed.spend(required(count) * page_size)

  rows = tx.all<MissingPages>("""
    select volume, array_agg(page) as pages from {access.missing_pages()}
    where volume = any({keys}) group by volume
    """)
  Map.of(rows, row => (row.volume, BitSet.of(row.pages)))
}
