// The tables. Every statement in the program is checked against them.
import server/db
import server/idempotency_sql

pub type Migrations {}

// At startup the server runs any of these that it hasn't run before. To change a table, add a step
// at the end, and never edit one that has run.
//
// Names are `collate "C"`, so that they sort by their bytes whatever the database's locale is.
pub Migrations is db.Schema {
  steps = [
    db.app_id("db0b4149ef1376e5"),
    idempotency_sql.create_table,
    db.step(
      "create_fixture",
      """
        create table fixture (
          name text collate "C" primary key,
          safe_height_mm numeric(10, 3) not null)
        """,
    ),
    db.step(
      "create_account",
      """
        create table account (
          id bigserial primary key,
          name text not null,
          role text not null,
          token_hash bytea unique);
        insert into account (name, role) values ('admin', 'admin')
        """,
    ),
  ]
}
