// Loads what a search needs: the passage that it cites, and the volumes that may have some of that.
import bitset { BitSet }
import server/db { Tx }
import ./allowance { Allowance }
import ./holdings { Holding, Stretch, Volume }
import ./names { Slug }
import ./numbering { Numbering }
import ./passage { Passage }
import ./position_supply
import ./question { Terms }
import ./refusals
import ./search_rows { VolumeStretch }
import ./volumes { VolumeRow }

// Returns the cited verses and the volumes that may have them, or refuses the search.
pub fn load(edit tx: Tx, terms: Terms) -> (Passage, Loaded) {
  search_rows.use_indexes(edit tx)
  cited = refusals.checked_passage(edit tx, terms)
  found = load_volumes(
    edit tx,
    terms.work,
    cited,
    terms.texts,
    terms.languages,
    allowance.max_search_size,
  )
  (cited, found)
}

// `translations` has the language of each candidate that the volumes have a stretch of.
pub data Loaded { volumes: List<Volume> = [], translations: Map<Text, Text> = Map() }

// Returns the volumes that may have some of the passage, in order of their keys. Each has just the
// stretches and the part of its map that are in its edition's window. window.stet proves that those
// are enough. It refuses a search whose size is over the limit, without loading much more than
// that.
pub fn load_volumes(
  edit tx: Tx,
  work: Str,
  passage: Passage,
  texts: [Slug],
  languages: [Slug],
  limit: Size,
) -> Loaded {
  claim if succeeds { position_supply.have_one_map_per_edition(result.volumes) }

  chapters = search_rows.load_chapters(
    edit tx,
    work,
    numbering.extent_of(passage.verses) else return Loaded {},
  )
  var allowed = Allowance(limit)
  named = search_rows.load_stretches(edit tx, work, chapters, texts, edit allowed)
  translated = search_rows.load_translated(edit tx, work, chapters, texts, languages, edit allowed)
  translations = Map.of(translated, row => (Text(row.stretch.columns.text), row.language))
  candidates = Set.of(translated.map(row => (row.edition, row.stretch.columns.text)))
  var candidates_in = Map<Text, Int>()
  for (edition, _) in candidates { candidates_in.increment(edition) }
  stretch_count = named.size + translated.size
  var stretches = by_volume(named + translated.map(row => row.stretch))
  keys = stretches.keys()
  allowed.spend(keys.size * allowance.volume_size)
  rows = volumes.with_keys(edit tx, keys)
  by_edition = rows.group_by(row => copy row.edition)
  in_use = chapters.filter(range => by_edition.has(range.edition))
  var maps = Map<Text, Frozen<Numbering>>()
  for runs in search_rows.load_runs(edit tx, work, in_use, edit allowed)
      .chunks_by(run => run.edition) {
    edition = runs[0].edition
    map = Numbering.of(runs.map(row => row.run()))
    ranges = by_edition[edition].flat_map(row => stretches[row.key].map(stretch => stretch.verses))
    allowed.spend(allowance.size_of_verses(map, ranges, edition, passage))
    if candidates_in.get(edition) is some(count) {
      allowed.spend(
        count * allowance.size_of_candidate(map, edition, passage, keys.size, stretch_count)
      )
    }

    maps[edition] = Frozen.of(map)
  }

  missing_pages = search_rows.load_missing_pages(edit tx, keys, edit allowed)
  var loaded = List<Volume>()
  for row in rows {
    invariant every volume in loaded {
      maps.get(volume.edition) is some(map) and volume.holding.numbering.verses == map.verses
    }

    VolumeRow { key, title, shelf_mark, edition, is_available } = row
    holding = Holding {
      numbering: maps.get(edition) else panic("an edition with a window has runs in it"),
      stretches: stretches.swap_remove(key) else panic("a volume is loaded for its stretches"),
      missing_pages: missing_pages.get(key) else BitSet(),
    }

    loaded.push(Volume { key, title, shelf_mark, edition, is_available, holding })
  }

  Loaded { volumes: loaded, translations }
}

// Returns each volume's stretches, in the order of its contents.
fn by_volume(take rows: List<VolumeStretch>) -> Map<Text, List<Stretch>> {
  rows.sort_by_int(row => row.line)
  var stretches = Map<Text, List<Stretch>>()
  for row in rows {
    stretches.get_or_insert(row.volume, []).push(row.columns.stretch())
  }

  stretches
}
