// The tables.
import server/db
import server/db_rules
import server/idempotency_sql

pub type Migrations {}

// At startup the server runs any of these that it hasn't run before. To change a table, add a step
// at the end, and never edit one that has run.
pub Migrations is db.Schema {
  steps = [
    // Another app has another id, so neither starts on the other's database. Only change it if you
    // copy this project to begin a new app.
    db.app_id("903818015e030771"),
    idempotency_sql.create_table,
    db.step(
      "create_account",
      """
        create table account (
          id bigserial primary key,
          name text not null,
          role text not null,
          token_hash bytea unique);
        insert into account (name, role) values ('admin', 'admin')
        """,
    ),
    // These dates are kept as text, since Postgres has no Julian 1700-02-29.
    db.step(
      "create_territory",
      """
        create table territory (
          id bigserial primary key,
          name text not null unique,
          last_julian text,
          first_gregorian text,
          check ((last_julian is null) = (first_gregorian is null)))
        """,
    ),
    db.step(
      "create_place",
      """
        create table place (id bigserial primary key, label text not null unique);
        create table place_name (
          id bigserial primary key,
          place_id bigint not null references place on delete cascade,
          name text not null,
          name_key text not null,
          first_day date,
          last_day date check (first_day <= last_day));
        create index place_name_by_place on place_name (place_id);
        create index place_name_by_key on place_name (name_key);
        create table control (
          id bigserial primary key,
          place_id bigint not null references place on delete cascade,
          territory_id bigint not null references territory,
          first_day date,
          last_day date check (first_day <= last_day));
        create index control_by_place on control (place_id)
        """,
    ),
    db.step(
      "create_letter",
      """
        create table correspondence (
          id bigserial primary key,
          title text not null,
          translator_id bigint not null references account);
        create table letter (
          id bigserial primary key,
          correspondence_id bigint not null references correspondence,
          written_date text not null,
          written_place text not null,
          sender text,
          recipient text,
          date_readings text[] not null default '\{}',
          place_readings text[] not null default '\{}',
          unique (correspondence_id, id))
        """,
    ),
    db_rules.on_update(
      "wording_is_kept",
      "letter",
      "new.written_date = old.written_date and new.written_place = old.written_place",
    ),
    db.step(
      "create_reference",
      """
        create table reference (
          correspondence_id bigint not null,
          letter_id bigint not null,
          kind text not null check (kind in ('answers', 'mentions')),
          earlier_id bigint not null check (earlier_id <> letter_id),
          primary key (correspondence_id, letter_id, kind, earlier_id),
          foreign key (correspondence_id, letter_id)
            references letter (correspondence_id, id) on delete cascade,
          foreign key (correspondence_id, earlier_id) references letter (correspondence_id, id));
        create index reference_by_earlier on reference (correspondence_id, earlier_id)
        """,
    ),
    db.step("close_up_name_keys", "update place_name set name_key = replace(name_key, ' ', '')"),
    // The first admin's only token is the setting.
    db.step("end_stored_admin_token", "update account set token_hash = null where id = 1"),
    db.step(
      "add_correspondence_years",
      """
        alter table correspondence
          add column first_year integer check (first_year >= 1000),
          add column last_year integer check (last_year <= 9999),
          add check ((first_year is null) = (last_year is null)),
          add check (last_year - first_year between 0 and 99)
        """,
    ),
    db.step("add_likely_day", "alter table letter add column likely_day date"),
  ]
}
