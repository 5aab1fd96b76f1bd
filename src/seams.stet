// The routes for the library's seams.
import error
import json { Json }
import server/db { Page, Tx }
import server/http { Created }
import server/owned
import server/row
import server/verbs { Verbs }
import ./access { Credential, Programmer }
import ./seam { Seam }
import ./search
import ./values { Angle, Coordinate, Label, Name, Wrist }

pub fn add_routes(edit router: http.Router<Credential>) {
  router.read("GET /seams", list_seams)
  router.read("GET /seams/:id", show_seam)
  router.change("POST /seams", add_seam)
  router.change("PUT /seams/:id", replace_seam)
  router.change("DELETE /seams/:id", delete_seam)
}

data SearchParameters is http.Query { filter: Text? = none, sort: Text = "" }

// This also lets a programmer try a selection before saving it.
fn list_seams(
  caller: Programmer,
  asked: SearchParameters,
  paging: owned.Wanted<100>,
) -> Page<Seam> {
  query = search.query_checking_wrists(caller, asked.filter else "true", asked.sort)
  query.page<Seam>(paging.page())
}

fn show_seam(caller: Programmer, id: Int) -> Seam {
  error.found(db.find<Seam>(access.seams(caller), id))
}

// The database gives a seam its id, and works out its length.
data SeamInput {
  fixture: Name,
  process: Name,
  start_x_mm: Coordinate,
  start_y_mm: Coordinate,
  start_z_mm: Coordinate,
  end_x_mm: Coordinate,
  end_y_mm: Coordinate,
  end_z_mm: Coordinate,
  travel_angle_deg: Angle,
  work_angle_deg: Angle,
  wrist: Wrist,
  label: Label? = none,
}

// A null might be meant to keep the label or to clear it, so it's refused.
SeamInput is Json { null_is_none = false }

// The foreign key would refuse the seam too, but wouldn't say which field is wrong.
fn check_fixture(caller: Programmer, edit tx: Tx, name: Str) {
  found = tx.one<Text>("select name from {access.fixtures(caller)} where name = {name}")
  _ = error.check_field("fixture", found, "isn't in the library")
}

// The unique index's own refusal would only say that "it already exists".
fn label_is_taken() -> error.Error {
  error.with_field(error.conflict("another seam of that fixture has this label"), "label")
}

fn add_seam(caller: Programmer, edit tx: Tx, new: SeamInput) -> Created<Seam> {
  check_fixture(caller, edit tx, new.fixture)
  label = new.label else ""
  added = tx.execute_one<Seam>("""
    insert into {access.seams(caller)} (
      fixture, process,
      start_x_mm, start_y_mm, start_z_mm,
      end_x_mm, end_y_mm, end_z_mm,
      travel_angle_deg, work_angle_deg, wrist, label)
    values (
      {new.fixture}, {new.process},
      {new.start_x_mm}, {new.start_y_mm}, {new.start_z_mm},
      {new.end_x_mm}, {new.end_y_mm}, {new.end_z_mm},
      {new.travel_angle_deg}, {new.work_angle_deg}, {new.wrist}, {label})
    returning *
    """) catch error.Error { cause: :duplicate(_), .. } {
    fail label_is_taken()
  }

  Created(row.required(added))
}

fn replace_seam(caller: Programmer, edit tx: Tx, id: Int, new: SeamInput) -> Seam {
  check_fixture(caller, edit tx, new.fixture)
  replaced = tx.execute_one<Seam>("""
    update {access.seams(caller)} set
      fixture = {new.fixture}, process = {new.process},
      start_x_mm = {new.start_x_mm}, start_y_mm = {new.start_y_mm}, start_z_mm = {new.start_z_mm},
      end_x_mm = {new.end_x_mm}, end_y_mm = {new.end_y_mm}, end_z_mm = {new.end_z_mm},
      travel_angle_deg = {new.travel_angle_deg}, work_angle_deg = {new.work_angle_deg},
      wrist = {new.wrist}, label = coalesce({new.label}, label)
    where id = {id}
    returning *
    """) catch error.Error { cause: :duplicate(_), .. } {
    fail label_is_taken()
  }

  error.found(replaced)
}

fn delete_seam(caller: Programmer, edit tx: Tx, id: Int) {
  tx.must_change("delete from {access.seams(caller)} where id = {id}")
}
