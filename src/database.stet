// The tables.
import server/db

pub type Migrations {}

// At startup the server runs any of these that it hasn't run before. To change a table, add a step
// at the end, and never edit one that has run.
pub Migrations is db.Schema {
  steps = [
    db.app_id("1c4f44761cbb39d0"),
    db.step("create_work", "create table work (key text primary key, title text not null)"),
    db.step(
      "create_work_text",
      """
        create table work_text (key text primary key, title text not null);
        insert into work_text (key, title) values ('original', 'Original text')
        """,
    ),
    db.step("create_edition", "create table edition (key text primary key, title text not null)"),
    db.step(
      "create_cataloger",
      "create table cataloger (key text primary key, token_hash bytea not null unique)",
    ),
    db.step(
      "create_numbering",
      """
        create table numbering (
          work text not null references work,
          edition text not null references edition,
          primary key (work, edition));
        create index numbering_by_edition on numbering (edition);
        create table run (
          work text not null,
          edition text not null,
          chapter integer not null,
          first_verse integer not null,
          last_verse integer not null check (first_verse <= last_verse),
          first_position integer,
          last_position integer check (first_position <= last_position),
          check ((first_position is null) = (last_position is null)),
          primary key (work, edition, chapter, first_verse),
          foreign key (work, edition) references numbering on delete cascade)
        """,
    ),
  ]
}
