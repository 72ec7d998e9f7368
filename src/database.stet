// The tables.
import server/db

pub type Migrations {}

// At startup the server runs any of these that it hasn't run before. To change a table, add a step
// at the end, and never edit one that has run.
pub Migrations is db.Schema {
  steps = [
    db.app_id("1c4f44761cbb39d0"),
    db.step("create_work", "create table work (key text primary key, title text not null)"),
    db.step(
      "create_work_text",
      """
        create table work_text (key text primary key, title text not null);
        insert into work_text (key, title) values ('original', 'Original text')
        """,
    ),
    db.step("create_edition", "create table edition (key text primary key, title text not null)"),
    db.step(
      "create_cataloger",
      "create table cataloger (key text primary key, token_hash bytea not null unique)",
    ),
    db.step(
      "create_numbering",
      """
        create table numbering (
          work text not null references work,
          edition text not null references edition,
          primary key (work, edition));
        create index numbering_by_edition on numbering (edition);
        create table run (
          work text not null,
          edition text not null,
          chapter integer not null,
          first_verse integer not null,
          last_verse integer not null check (first_verse <= last_verse),
          first_position integer,
          last_position integer check (first_position <= last_position),
          check ((first_position is null) = (last_position is null)),
          primary key (work, edition, chapter, first_verse),
          foreign key (work, edition) references numbering on delete cascade)
        """,
    ),
    // A stretch is kept in its edition's own numbers, so a corrected map applies to it at once.
    db.step(
      "create_volume",
      """
        create table volume (
          key text primary key,
          title text not null,
          shelf_mark text not null,
          edition text not null references edition,
          unique (edition, key));
        create table stretch (
          volume text not null,
          line integer not null,
          edition text not null,
          work text not null,
          text text not null references work_text,
          first_chapter integer not null,
          first_verse integer not null,
          last_chapter integer not null,
          last_verse integer not null,
          first_page integer not null,
          last_page integer not null check (first_page <= last_page),
          check ((first_chapter, first_verse) <= (last_chapter, last_verse)),
          primary key (volume, line),
          foreign key (edition, volume) references volume (edition, key) on delete cascade,
          foreign key (work, edition) references numbering);
        create index stretch_by_chapter on stretch (work, edition, text, first_chapter, last_chapter)
        """,
    ),
    db.step(
      "add_availability",
      "alter table volume add column is_available boolean not null default true",
    ),
    db.step(
      "create_missing_page",
      """
        create table missing_page (
          volume text not null references volume on delete cascade,
          page integer not null,
          primary key (volume, page))
        """,
    ),
  ]
}
