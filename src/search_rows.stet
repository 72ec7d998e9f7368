// The statements that read a search's rows. One that takes `most` stops at that many.
import bitset { BitSet }
import sql { Row }
import server/db { Tx }
import server/row { required }
import ./access
import ./citation { Span }
import ./edition_maps { RunRow }
import ./names { Slug }
import ./volumes { StretchColumns }

// Postgres's estimates are far off just after much has been cataloged, and a plan that it has kept
// from other searches may not suit this one. Either could have it go through a whole table, which
// a search's size doesn't count. These settings last until the transaction ends.
pub fn use_indexes(edit tx: Tx) {
  // A bitmap scan doesn't stop at a limit. And a scan of a table that can't be avoided now looks
  // costly enough to compile, which takes longer than running it.
  _ = tx.one<Text>("""
    select set_config('enable_seqscan', 'off', true) || set_config('enable_bitmapscan', 'off', true)
      || set_config('jit', 'off', true) || set_config('plan_cache_mode', 'force_custom_plan', true)
    """)
}

// An edition's chapters, from the first to the last that has any of some positions.
pub data ChapterRange is Row { edition: Text, first_chapter: Int, last_chapter: Int }

pub fn chapters_around(edit tx: Tx, work: Str, positions: Span) -> List<ChapterRange> {
  tx.all<ChapterRange>("""
    select edition, min(chapter) as first_chapter, max(chapter) as last_chapter from {access.runs()}
    where work = {work} and first_position <= {positions.last} and last_position >= {positions.first}
    group by edition
    """)
}

// Statements look up each edition's rows by a lateral join, whose own limit keeps Postgres from
// turning it around. Its estimates are far off just after a large work has been recorded.
fn rows_of(chapters: [ChapterRange]) -> sql.Rows<ChapterRange> {
  """
    select * from unnest({chapters.map(it => it.edition)}::text[],
      {chapters.map(it => it.first_chapter)}::int[], {chapters.map(it => it.last_chapter)}::int[])
      as given (edition, first_chapter, last_chapter)
    """
}

pub data VolumeStretch is Row { volume: Text, line: Int, columns: StretchColumns }

pub fn named_stretches(
  edit tx: Tx,
  work: Str,
  chapters: [ChapterRange],
  texts: [Slug],
  most: Int,
) -> List<VolumeStretch> {
  tx.all<VolumeStretch>("""
    select volume, line, text, first_chapter, first_verse, last_chapter, last_verse,
      first_page, last_page
    from (
      select in_chapters.* from {rows_of(chapters)} near cross join lateral (
        select * from {access.stretches()}
        where work = {work} and edition = near.edition and text = any({texts})
          and first_chapter <= near.last_chapter and last_chapter >= near.first_chapter
        limit {most}) in_chapters
      limit {most}) found
    """)
}

pub data TranslatedStretch is Row { edition: Text, language: Text, stretch: VolumeStretch }

// Returns the stretches of the translations into some languages, apart from the named texts. It
// starts from the texts that the chapters have, since a language may have any number of others.
pub fn translated_stretches(
  edit tx: Tx,
  work: Str,
  chapters: [ChapterRange],
  named: [Slug],
  languages: [Slug],
  most: Int,
) -> List<TranslatedStretch> {
  if languages.is_empty() { return [] }

  tx.all<TranslatedStretch>("""
    select near.edition, candidate.language, in_chapters.*
    from {rows_of(chapters)} near
    cross join lateral (
      select distinct text from {access.stretches()}
      where work = {work} and edition = near.edition and text <> all({named})
        and first_chapter <= near.last_chapter and last_chapter >= near.first_chapter) held
    cross join lateral (
      select translation_into as language from {access.texts()}
      where key = held.text and translation_into = any({languages})
      limit 1) candidate
    cross join lateral (
      select volume, line, text, first_chapter, first_verse, last_chapter, last_verse,
        first_page, last_page
      from {access.stretches()}
      where work = {work} and edition = near.edition and text = held.text
        and first_chapter <= near.last_chapter and last_chapter >= near.first_chapter
      limit {most}) in_chapters
    limit {most}
    """)
}

pub fn runs(edit tx: Tx, work: Str, chapters: [ChapterRange], most: Int) -> List<RunRow> {
  tx.all<RunRow>("""
    select * from (
      select in_chapters.* from {rows_of(chapters)} near cross join lateral (
        select * from {access.runs()}
        where work = {work} and edition = near.edition
          and chapter between near.first_chapter and near.last_chapter
        limit {most}) in_chapters
      limit {most}) found
    order by edition, chapter, first_verse
    """)
}

pub fn count_missing_pages(edit tx: Tx, keys: [Text], most: Int) -> Size {
  required(tx.one<Size>("""
    select count(*) from (
      select from {access.missing_pages()} where volume = any({keys})
      limit {most}) found
    """))
}

data MissingPages is Row { volume: Text, pages: List<Size> }

pub fn missing_pages(edit tx: Tx, keys: [Text]) -> Map<Text, BitSet> {
  rows = tx.all<MissingPages>("""
    select volume, array_agg(page) as pages from {access.missing_pages()}
    where volume = any({keys}) group by volume
    """)
  Map.of(rows, row => (row.volume, BitSet.of(row.pages)))
}
