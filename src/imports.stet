// The route that loads a fixture's revision from its CAD sheet.
import error
import format
import json { Json }
import server/db { Db, Tx }
import server/http
import server/row_ids
import server/verbs { Verbs }
import ./access { Credential, Programmer }
import ./admission { SpecialWrite }
import ./cad_sheet { Problem }
import ./fixtures
import ./revision { Report, Revision, Stored }
import ./values { Coordinate, FixtureName }

const route = "POST /imports"

pub const special_write = SpecialWrite {
  route,
  parameters: format.names_of<LoadParameters, http.InQuery>().map(name => copy name),
  max_body: 4 << 20,
}

pub fn add_routes(edit router: http.Router<Credential>) {
  router.with(http.Options { max_body: special_write.max_body, cpu: 2s }, group => {
    group.change(route, load)
  })
}

data LoadParameters {
  fixture: FixtureName,
  safe_height_mm: Coordinate? = none,
  dry_run: Bool = false,
}

LoadParameters is http.Query { null_is_none = false }

data Refusal is Json { error: Literal, code: Literal, problems: List<Problem> }

// A refusal is never kept for a retry.
Refusal is row_ids.Searchable { skip problems }

type Outcome = loaded(Report) | refused(Refusal)

Outcome is http.Reply {
  fn respond(take self) -> http.Response {
    match self {
      :loaded(report) => http.json(200, json.encode(report))
      :refused(refusal) => http.json(422, json.encode(refusal))
    }
  }
}

// This is one transaction, so everyone sees the fixture as it was or as it became.
fn load(caller: Programmer, edit tx: Tx, asked: LoadParameters, cad_file: http.Body) -> Outcome {
  // A dry run or a bad CAD sheet writes nothing.
  claim before Db.write() { not asked.dry_run and cad_sheet.read returned _ }

  // The fixture is saved with the name and the height that its CAD sheet was checked against.
  claim before fixtures.save(_, _, name, height) {
    any cad_sheet.read(_, checked_name, checked_height) returned _ {
      checked_name == name and checked_height == height
    }
  }

  safe_height_mm = asked.safe_height_mm else error.found(
    tx.one<Coordinate>(
      "select safe_height_mm from {access.fixtures(caller)} where name = {asked.fixture}"
    )
  )

  entries = cad_sheet.read(cad_file.bytes, asked.fixture, safe_height_mm) catch e {
    return :refused(Refusal {
      error: "the sheet has problems",
      code: "bad_sheet",
      problems: e.problems,
    })
  }

  stored = tx.all<Stored>("select * from {access.seams(caller)} where fixture = {asked.fixture}")
  planned = revision.between(stored, entries)
  if asked.dry_run {
    tx.rollback()  // so that not even its idempotency key is saved
  } else {
    // It's saved even if its height stays. Each write to a seam reads its fixture, so one that
    // overlaps this load conflicts with it, and one of the two runs again.
    _ = fixtures.save(caller, edit tx, asked.fixture, safe_height_mm)
    apply(caller, edit tx, planned)
  }

  :loaded(planned.report())
}

// The safe height is only checked at the commit, so it and the seams may change in any order.
fn apply(caller: Programmer, edit tx: Tx, planned: Revision) {
  removed_ids = planned.removed.map(seam => seam.id)
  tx.execute("delete from {access.seams(caller)} where id = any({removed_ids})")

  // A changed row meets the seam that has its label, which keeps its id.
  _ = tx.insert_all(access.seams(caller), planned.added + planned.changed, on_conflict: """
    (fixture, label) where label <> '' do update set
      process = excluded.process, wrist = excluded.wrist,
      start_x_mm = excluded.start_x_mm, start_y_mm = excluded.start_y_mm, start_z_mm = excluded.start_z_mm,
      end_x_mm = excluded.end_x_mm, end_y_mm = excluded.end_y_mm, end_z_mm = excluded.end_z_mm,
      travel_angle_deg = excluded.travel_angle_deg, work_angle_deg = excluded.work_angle_deg
    """)
}
