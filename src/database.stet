// The tables.
import server/db
import server/db_rules

pub type Migrations {}

// At startup the server runs any of these that it hasn't run before. To change a table, add a step
// at the end, and never edit one that has run.
pub Migrations is db.Schema {
  steps = [
    db.app_id("1c4f44761cbb39d0"),
    db.step("create_work", "create table work (key text primary key, title text not null)"),
    db.step(
      "create_work_text",
      """
        create table work_text (key text primary key, title text not null);
        insert into work_text (key, title) values ('original', 'Original text')
        """,
    ),
    db.step("create_edition", "create table edition (key text primary key, title text not null)"),
    db.step(
      "create_cataloger",
      "create table cataloger (key text primary key, token_hash bytea not null unique)",
    ),
    db.step(
      "create_numbering",
      """
        create table numbering (
          work text not null references work,
          edition text not null references edition,
          primary key (work, edition));
        create index numbering_by_edition on numbering (edition);
        create table run (
          work text not null,
          edition text not null,
          chapter integer not null,
          first_verse integer not null,
          last_verse integer not null check (first_verse <= last_verse),
          first_position integer,
          last_position integer check (first_position <= last_position),
          check ((first_position is null) = (last_position is null)),
          primary key (work, edition, chapter, first_verse),
          foreign key (work, edition) references numbering on delete cascade)
        """,
    ),
    // A stretch is kept in its edition's own numbers, so a corrected map applies to it at once.
    db.step(
      "create_volume",
      """
        create table volume (
          key text primary key,
          title text not null,
          shelf_mark text not null,
          edition text not null references edition,
          unique (edition, key));
        create table stretch (
          volume text not null,
          line integer not null,
          edition text not null,
          work text not null,
          text text not null references work_text,
          first_chapter integer not null,
          first_verse integer not null,
          last_chapter integer not null,
          last_verse integer not null,
          first_page integer not null,
          last_page integer not null check (first_page <= last_page),
          check ((first_chapter, first_verse) <= (last_chapter, last_verse)),
          primary key (volume, line),
          foreign key (edition, volume) references volume (edition, key) on delete cascade,
          foreign key (work, edition) references numbering);
        create index stretch_by_chapter on stretch (work, edition, text, first_chapter, last_chapter)
        """,
    ),
    db.step(
      "add_availability",
      "alter table volume add column is_available boolean not null default true",
    ),
    db.step(
      "create_missing_page",
      """
        create table missing_page (
          volume text not null references volume on delete cascade,
          page integer not null,
          primary key (volume, page))
        """,
    ),
    db_rules.always(
      "map_has_no_gap",
      "numbering",
      """
        (select bool_and(case
          when pair.chapter = pair.prior_chapter then pair.verse = pair.prior_verse + 1
          when pair.chapter = pair.prior_chapter + 1 or pair.prior_chapter is null then pair.verse <= 1
          else false end)
        from (
          select run.chapter, run.first_verse as verse,
            lag(run.chapter) over (order by run.chapter, run.first_verse) as prior_chapter,
            lag(run.last_verse) over (order by run.chapter, run.first_verse) as prior_verse
          from run where run.work = numbering.work and run.edition = numbering.edition) pair)
        """,
    ),
    // One `always` rule could stand for the rest, but it would look up every stretch of an edition
    // when its map is corrected. This way, those with the same ends are only looked up once.
    db_rules.on_insert("new_stretch_is_in_map", "stretch", new_stretch_is_in_map),
    db_rules.on_update("changed_stretch_is_in_map", "stretch", new_stretch_is_in_map),
    db.step(
      "update_numbering_with_its_runs",
      """
        create function update_numbering() returns trigger language plpgsql as $$ begin
          update numbering set work = work
          where (work, edition) in (select work, edition from former_run);
          return null;
        end $$;
        create trigger runs_deleted after delete on run referencing old table as former_run
          for each statement execute function update_numbering();
        create trigger runs_updated after update on run referencing old table as former_run
          for each statement execute function update_numbering()
        """,
    ),
    db_rules.on_update(
      "map_keeps_its_stretches",
      "numbering",
      """
        (select bool_and((
          select ends.verse <= run.last_verse from run
          where run.work = new.work and run.edition = new.edition
            and run.chapter = ends.chapter and run.first_verse <= ends.verse
          order by run.first_verse desc limit 1) is true)
        from (
          select stretch.first_chapter as chapter, stretch.first_verse as verse from stretch
          where stretch.work = new.work and stretch.edition = new.edition
          union
          select stretch.last_chapter, stretch.last_verse from stretch
          where stretch.work = new.work and stretch.edition = new.edition) ends) is not false
        """,
    ),
    db.step(
      "add_translation_into",
      """
        alter table work_text
          add column translation_into text check (translation_into is null or key <> 'original')
        """,
    ),
    // Takes the catalog's lock until the transaction ends, or returns false after a second.
    db.step(
      "create_wait_for_turn",
      """
        create function wait_for_turn() returns boolean language plpgsql set lock_timeout = '1s'
        as $$ begin
          perform pg_advisory_xact_lock(hashtext(current_schema() || ' catalog'));
          return true;
        exception when lock_not_available then
          return false;
        end $$
        """,
    ).ignorable(),
  ]
}

// A verse can only be in the last of its chapter's runs that starts at or before it. This is part
// of two steps, so never edit it.
const new_stretch_is_in_map: Literal = """
  new.first_verse <= (
    select run.last_verse from run where run.work = new.work and run.edition = new.edition
      and run.chapter = new.first_chapter and run.first_verse <= new.first_verse
    order by run.first_verse desc limit 1)
  and new.last_verse <= (
    select run.last_verse from run where run.work = new.work and run.edition = new.edition
      and run.chapter = new.last_chapter and run.first_verse <= new.last_verse
    order by run.first_verse desc limit 1)
  """
