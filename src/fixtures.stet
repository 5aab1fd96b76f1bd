// The routes for fixtures. A fixture goes by its name, which is how seams and selections refer to
// it, so it can't be renamed.
import error
import json { Json }
import sql { Row }
import server/db { Page, Tx }
import server/http { WithSlashes }
import server/owned
import server/row
import server/row_ids { Id }
import server/verbs { Verbs }
import ./access { Credential, Fixtures, Programmer }
import ./values { Coordinate, Name }

pub fn add_routes(edit router: http.Router<Credential>) {
  router.read("GET /fixtures", list_fixtures)
  router.read("GET /fixtures/:name*", show_fixture)
  router.change("PUT /fixtures/:name*", put_fixture)
  router.change("DELETE /fixtures/:name*", delete_fixture)
}

pub data Fixture is Json, Row { name: Id<Fixtures>, safe_height_mm: Coordinate }

fn list_fixtures(caller: Programmer, paging: owned.Wanted<100>) -> Page<Fixture> {
  db.page<Fixture>(access.fixtures(caller), "name", paging.page())
}

fn show_fixture(caller: Programmer, name: WithSlashes) -> Fixture {
  error.found(db.one<Fixture>("select * from {access.fixtures(caller)} where name = {name.text}"))
}

data FixtureInput is Json { safe_height_mm: Coordinate }

fn put_fixture(caller: Programmer, edit tx: Tx, name: WithSlashes, input: FixtureInput) -> Fixture {
  valid_name = error.check_field("name", Name.of(name.text), "isn't a valid name")
  save(caller, edit tx, valid_name, input.safe_height_mm)
}

// Adds the fixture, or changes its safe height.
pub fn save(caller: Programmer, edit tx: Tx, name: Name, safe_height_mm: Coordinate) -> Fixture {
  row.required(tx.execute_one<Fixture>("""
    insert into {access.fixtures(caller)} (name, safe_height_mm)
    values ({name}, {safe_height_mm})
    on conflict (name) do update set safe_height_mm = excluded.safe_height_mm
    returning *
    """))
}

// The foreign key refuses this with 409 while the fixture has seams.
fn delete_fixture(caller: Programmer, edit tx: Tx, name: WithSlashes) {
  tx.must_change("delete from {access.fixtures(caller)} where name = {name.text}")
}
