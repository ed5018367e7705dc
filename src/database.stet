// The tables.
import server/db
import server/idempotency_sql

pub type Migrations {}

// At startup the server runs any of these that it hasn't run before. To change a table, add a step
// at the end, and never edit one that has run.
pub Migrations is db.Schema {
  steps = [
    db.app_id("14755b26aa2cf6d3"),
    idempotency_sql.create_table,
    db.step(
      "create_account",
      """
        create table account (
          id bigserial primary key,
          name text not null,
          role text not null,
          token_hash bytea unique);
        insert into account (name, role) values ('admin', 'officer')
        """,
    ),
    db.step(
      "create_place",
      """
        create table place (
          id bigserial primary key,
          kind text not null,
          code text not null unique,
          name text not null,
          keeper_id bigint not null references account);
        create index place_by_keeper on place (keeper_id, id)
        """,
    ),
  ]
}
