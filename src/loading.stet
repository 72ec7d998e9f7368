// Loads what a search needs: the passage that it cites, and the volumes that may have some of that.
//
// The search's size is counted on the way, so one that's too large is refused before it costs much
// more than the limit. All of README.md's table of sizes is counted here: the rows in `read_rows`
// and `read_missing_pages`, and the verses and candidates in `size_in_edition`.
import bitset { BitSet }
import server/db { Tx }
import ./allowance { Allowance, max_search_size, page_size, run_size, stretch_size, volume_size }
import ./citation { Span }
import ./edition_maps { RunRow }
import ./holdings { Holding, Stretch, Volume }
import ./names { Slug }
import ./numbering { Numbering }
import ./passage { Passage }
import ./position_supply { have_one_map_per_edition }
import ./question { Terms }
import ./refusals
import ./search_rows { TranslatedStretch, VolumeStretch }
import ./volumes { VolumeRow }

// `translations` has the language of each candidate that the volumes have a stretch of.
pub data Loaded { volumes: List<Volume> = [], translations: Map<Text, Text> = Map() }

// Returns the cited verses and the volumes that may have them, or refuses the search.
pub fn load(edit tx: Tx, terms: Terms) -> (Passage, Loaded) {
  search_rows.use_indexes(edit tx)
  cited = refusals.checked_passage(edit tx, terms)
  found = load_volumes(edit tx, terms.work, cited, terms.texts, terms.languages, max_search_size)
  (cited, found)
}

// Returns the volumes that may have some of the passage, in order of their keys. Each has just the
// stretches and the part of its map that are in the chapters around the passage. window.stet proves
// that those are enough.
pub fn load_volumes(
  edit tx: Tx,
  work: Str,
  passage: Passage,
  texts: [Slug],
  languages: [Slug],
  limit: Size,
) -> Loaded {
  claim if succeeds { have_one_map_per_edition(result.volumes) }

  positions = numbering.extent_of(passage.verses) else return Loaded {}
  var allowed = Allowance(limit)
  rows = read_rows(edit tx, work, positions, texts, languages, edit allowed)
  maps = expand_maps(rows, passage, edit allowed)
  missing_pages = read_missing_pages(edit tx, rows.stretches.by_volume.keys(), edit allowed)
  assemble(rows, maps, missing_pages)
}

// ## Reading

// What the catalog has in the chapters around a passage.
data Rows {
  stretches: Stretches,      // Those of the named texts and the candidates.
  volumes: List<VolumeRow>,  // Those that have such a stretch, in order of their keys.
  runs: List<RunRow>,        // Those of the volumes' editions, edition by edition.
}

fn read_rows(
  edit tx: Tx,
  work: Str,
  positions: Span,
  texts: [Slug],
  languages: [Slug],
  edit allowed: Allowance,
) -> Rows {
  chapters = search_rows.chapters_around(edit tx, work, positions)
  named = allowed.spend_on_rows(stretch_size, most => {
    search_rows.named_stretches(edit tx, work, chapters, texts, most)
  })

  translated = allowed.spend_on_rows(stretch_size, most => {
    search_rows.translated_stretches(edit tx, work, chapters, texts, languages, most)
  })

  stretches = Stretches.of(named, translated)
  allowed.spend(stretches.by_volume.size * volume_size)
  volume_rows = volumes.with_keys(edit tx, stretches.by_volume.keys())

  editions = Set.of(volume_rows.map(row => row.edition))
  in_use = chapters.filter(range => editions.has(range.edition))
  runs = allowed.spend_on_rows(run_size, most => search_rows.runs(edit tx, work, in_use, most))
  Rows { stretches, volumes: volume_rows, runs }
}

data Stretches {
  by_volume: Map<Text, List<Stretch>>,  // Each volume's, in the order of its contents.
  count: Size,
  translations: Map<Text, Text>,  // The language of each candidate that has any.
  candidates_in: Map<Text, Int>,  // For each edition, how many candidates have any in it.
}

fn Stretches.of(take named: List<VolumeStretch>, translated: [TranslatedStretch]) -> Stretches {
  var all = named + translated.map(row => row.stretch), by_volume = Map<Text, List<Stretch>>()
  all.sort_by_int(row => row.line)
  for row in all {
    by_volume.get_or_insert(row.volume, []).push(row.columns.stretch())
  }

  var candidates_in = Map<Text, Int>()
  for (edition, _) in Set.of(translated.map(row => (row.edition, row.stretch.columns.text))) {
    candidates_in.increment(edition)
  }

  translations = Map.of(translated, row => (Text(row.stretch.columns.text), row.language))
  Stretches { by_volume, count: all.size, translations, candidates_in }
}

fn read_missing_pages(edit tx: Tx, keys: [Text], edit allowed: Allowance) -> Map<Text, BitSet> {
  count = search_rows.count_missing_pages(edit tx, keys, allowed.row_limit(page_size))
  allowed.spend(count * page_size)
  search_rows.missing_pages(edit tx, keys)
}

// ## Counting verses

// Turns each edition's runs into verses. A few runs may be very many verses, so each edition is
// counted before the next is expanded.
fn expand_maps(
  rows: Rows,
  passage: Passage,
  edit allowed: Allowance,
) -> Map<Text, Frozen<Numbering>> {
  volumes_of = rows.volumes.group_by(row => copy row.edition)
  var maps = Map<Text, Frozen<Numbering>>()
  for runs in rows.runs.chunks_by(run => run.edition) {
    (edition, map) = (runs[0].edition, Numbering.of(runs.map(row => row.run())))
    allowed.spend(size_in_edition(edition, map, volumes_of[edition], rows.stretches, passage))
    maps[edition] = Frozen.of(map)
  }

  maps
}

// Returns what an edition's verses and candidates count for.
fn size_in_edition(
  edition: Str,
  map: Numbering,
  its_volumes: [VolumeRow],
  stretches: Stretches,
  passage: Passage,
) -> Size {
  Stretches { by_volume, count, candidates_in, .. } = stretches
  ranges = its_volumes.flat_map(row => by_volume[row.key].map(stretch => stretch.verses))
  verses = allowance.size_of_verses(map, ranges, edition, passage)
  candidates = candidates_in.get(edition) else return verses
  verses + candidates * allowance.size_of_candidate(map, edition, passage, by_volume.size, count)
}

// ## Assembling

fn assemble(
  take rows: Rows,
  maps: Map<Text, Frozen<Numbering>>,
  missing_pages: Map<Text, BitSet>,
) -> Loaded {
  claim have_one_map_per_edition(result.volumes)

  var stretches = take rows.stretches.by_volume, loaded = List<Volume>()
  for row in rows.volumes {
    invariant every volume in loaded {
      maps.get(volume.edition) is some(map) and volume.holding.numbering.verses == map.verses
    }

    VolumeRow { key, title, shelf_mark, edition, is_available } = row
    holding = Holding {
      numbering: maps.get(edition) else panic("an edition has runs in its range of chapters"),
      stretches: stretches.swap_remove(key) else panic("a volume is loaded for its stretches"),
      missing_pages: missing_pages.get(key) else BitSet(),
    }

    loaded.push(Volume { key, title, shelf_mark, edition, is_available, holding })
  }

  Loaded { volumes: loaded, translations: rows.stretches.translations }
}
