// The tables. Every statement in the program is checked against them.
import server/db
import server/db_rules
import server/idempotency_sql

pub type Migrations {}

// At startup the server runs any of these that it hasn't run before. To change a table, add a step
// at the end, and never edit one that has run.
//
// Names are `collate "C"`, so that they sort by their bytes whatever the database's locale is.
pub Migrations is db.Schema {
  steps = [
    db.app_id("db0b4149ef1376e5"),
    idempotency_sql.create_table,
    db.step(
      "create_fixture",
      """
        create table fixture (
          name text collate "C" primary key,
          safe_height_mm numeric(10, 3) not null)
        """,
    ),
    db.step(
      "create_account",
      """
        create table account (
          id bigserial primary key,
          name text not null,
          role text not null,
          token_hash bytea unique);
        insert into account (name, role) values ('admin', 'admin')
        """,
    ),
    db.step(
      "create_seam",
      """
        create table seam (
          id bigserial primary key,
          fixture text collate "C" not null references fixture,
          process text collate "C" not null,
          start_x_mm numeric(10, 3) not null,
          start_y_mm numeric(10, 3) not null,
          start_z_mm numeric(10, 3) not null,
          end_x_mm numeric(10, 3) not null,
          end_y_mm numeric(10, 3) not null,
          end_z_mm numeric(10, 3) not null,
          travel_angle_deg numeric(6, 3) not null,
          work_angle_deg numeric(6, 3) not null,
          wrist text collate "C" not null,
          length_mm numeric(10, 3) not null generated always as (sqrt(
            (end_x_mm - start_x_mm) ^ 2 + (end_y_mm - start_y_mm) ^ 2 + (end_z_mm - start_z_mm) ^ 2
          )) stored);
        create index seam_by_fixture on seam (fixture, greatest(start_z_mm, end_z_mm))
        """,
    ),
    db_rules.always(
      "safe_height_is_above_seams",
      "fixture",
      """
        not exists (
          select 1 from seam
          where seam.fixture = fixture.name
            and greatest(seam.start_z_mm, seam.end_z_mm) >= fixture.safe_height_mm)
        """,
      message: "A fixture's safe height has to be above all of its seams.",
    ),
    db.step(
      "create_selection",
      """
        create table selection (
          id bigserial primary key,
          owner_id bigint not null references account,
          name text not null,
          filter text not null,
          sort text not null);
        create index selection_by_owner on selection (owner_id, id)
        """,
    ),
    db.step(
      "create_weld_sequence",
      """
        create table weld_sequence (
          id bigserial primary key,
          owner_id bigint not null references account,
          name text not null,
          filter text not null,
          sort text not null,
          created_at timestamptz not null default now(),
          steps text not null);
        create index weld_sequence_by_owner on weld_sequence (owner_id, id)
        """,
    ),
    db_rules.on_update("sequence_is_final", "weld_sequence", "false"),
    // A counter's gaps would tell a programmer how many of these rows the others have made. The
    // last 48 bits of a UUID are random, and have few enough digits for any reader of JSON.
    db.step(
      "random_selection_ids",
      """
        alter table selection
          alter id set default ('x' || right(gen_random_uuid()::text, 12))::bit(48)::bigint,
          add created_at timestamptz not null default now()
        """,
    ),
    db.step(
      "random_sequence_ids",
      """
        alter table weld_sequence
          alter id set default ('x' || right(gen_random_uuid()::text, 12))::bit(48)::bigint
        """,
    ),
    db.step(
      "index_selection_by_age",
      "create index concurrently if not exists selection_by_age on selection (owner_id, created_at, id)",
    ),
    db.step(
      "index_sequence_by_age",
      "create index concurrently if not exists weld_sequence_by_age on weld_sequence (owner_id, created_at, id)",
    ),
    db.step("add_seam_label", `alter table seam add label text collate "C" not null default ''`),
    db.step(
      "index_seam_by_label",
      "create unique index concurrently if not exists seam_by_label on seam (fixture, label) where label <> ''",
    ),
    db.step(
      "add_selection_retract_height",
      "alter table selection add retract_height_mm numeric(10, 3)",
    ),
    db.step(
      "add_sequence_retract_height",
      "alter table weld_sequence add retract_height_mm numeric(10, 3)",
    ),
  ]
}
