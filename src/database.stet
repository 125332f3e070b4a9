// The tables.
import server/db
import server/idempotency_sql

pub type Migrations {}

// At startup the server runs any of these that it hasn't run before. To change a table, add a step
// at the end, and never edit one that has run.
pub Migrations is db.Schema {
  steps = [
    // Another app has another id, so neither starts on the other's database. Only change it if you
    // copy this project to begin a new app.
    db.app_id("903818015e030771"),
    idempotency_sql.create_table,
    db.step(
      "create_account",
      """
        create table account (
          id bigserial primary key,
          name text not null,
          role text not null,
          token_hash bytea unique);
        insert into account (name, role) values ('admin', 'admin')
        """,
    ),
    // Dates are kept as text, since Postgres has no Julian 1700-02-29.
    db.step(
      "create_territory",
      """
        create table territory (
          id bigserial primary key,
          name text not null unique,
          last_julian text,
          first_gregorian text,
          check ((last_julian is null) = (first_gregorian is null)))
        """,
    ),
  ]
}
