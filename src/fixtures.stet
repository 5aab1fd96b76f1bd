// The routes for fixtures. A fixture goes by its name, which is how seams and selections refer to
// it, so it can't be renamed.
import error
import json { Json }
import sql { Row }
import server/db { Tx }
import server/http { SignedIn, WithSlashes }
import server/row
import server/row_ids { Id }
import server/verbs { Verbs }
import ./access { Fixtures }
import ./values { Coordinate, Name }

pub fn add_routes(edit router: http.Router<Text>) {
  router.change("PUT /fixtures/:name*", put_fixture)
}

data Fixture is Json, Row { name: Id<Fixtures>, safe_height_mm: Coordinate }
data FixtureInput is Json { safe_height_mm: Coordinate }

fn put_fixture(
  caller: SignedIn<Text>,
  edit tx: Tx,
  name: WithSlashes,
  input: FixtureInput,
) -> Fixture {
  valid_name = error.check_field("name", Name.of(name.text), "isn't a valid name")
  row.required(tx.execute_one<Fixture>("""
    insert into {access.fixtures(caller)} (name, safe_height_mm)
    values ({valid_name}, {input.safe_height_mm})
    on conflict (name) do update set safe_height_mm = excluded.safe_height_mm
    returning *
    """))
}
