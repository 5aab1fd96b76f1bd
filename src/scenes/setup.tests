// The tests in this folder are scenes, which run the real server beside an empty database, on a
// simulated network and clock. This file starts a scene, and reaches behind the server's back.
import keys { FakeKeys }
import sql
import tasks
import server/db { Schema }
import server/scenarios { TestClient, wait }
import server/test_db
import ../database
import ../helpers {
  Draft, add_programmer, admin_token, library_text, load, post_seam, put_fixture, query_a, query_b,
  sheet_a, sheet_b,
}
import ../main

// ## Starting a scene

// The test database accepts any client, so its password is empty.
pub fn server_keys() -> FakeKeys {
  FakeKeys.with_keys([("DATABASE_URL", "".bytes), ("ADMIN_TOKEN", admin_token.bytes)])
}

pub fn with_server(scene: fn()) { test_db.run(main.main, database.Migrations.steps, scene) }

// Starts with a programmer, and the fixture F12, whose safe height is 500 mm.
pub fn with_programmer(scene: fn(TestClient)) {
  with_server(() => {
    ann = add_programmer("ann")
    expect put_fixture(ann, "F12").status() == 200
    scene(ann)
  })
}

// Starts with a programmer, and sheet_a in F12, whose safe height is 300 mm.
pub fn with_sheet_a(scene: fn(TestClient)) {
  with_server(() => {
    ann = add_programmer("ann")
    expect load(ann, query_a, sheet_a).status() == 200
    scene(ann)
  })
}

// The same, for a scene that mustn't change any fixture or seam.
pub fn with_sheet_a_left_alone(scene: fn(TestClient)) {
  with_sheet_a(ann => {
    loaded = library_text(ann)
    scene(ann)
    expect library_text(ann) == loaded
  })
}

// Starts with sheet_a revised to sheet_b, and a safe height of 120 mm.
pub fn with_sheet_b(scene: fn(TestClient)) {
  with_sheet_a(ann => {
    expect load(ann, query_b, sheet_b).status() == 200
    scene(ann)
  })
}

pub fn add_five_seams(client: TestClient) {
  _ = put_fixture(client, "a1", 800)
  for draft in [
    Draft { end_x_mm: 100 },
    Draft { end_x_mm: 39.999 },
    Draft { process: "tig", wrist: :flip },
    Draft { fixture: "a1" },
    Draft { wrist: :flip },
  ] {
    expect post_seam(client, draft).status() == 201
  }
}

// ## Using the database directly

// Runs a statement on the server's database, as another program might.
pub fn tamper(statement: sql.Statement) {
  with db.Pool = db.new_pool(), db.Db = test_db.of_scene() { _ = db.execute(statement) }
}

pub fn while_locked(lock: sql.Statement, time: Duration, scene: fn()) {
  with db.Pool = db.new_pool(), db.Db = test_db.of_scene() {
    _ = tasks.all(
      () => db.transaction_no_retry(tx => {
        _ = tx.execute_and_count(lock)
        for _ in 0..time.seconds() {
          _ = tasks.sleep(1s)
          _ = tx.one<Int>("select 1")  // The database would end an idle transaction.
        }
      }),
      () => {
        wait(100ms)
        scene()
      },
    )
  }
}

// A statement takes none of a test's time, so a lock stands in for a slow one.
pub fn while_tables_are_locked(time: Duration, scene: fn()) {
  while_locked("lock table fixture, seam, selection, weld_sequence", time, scene)
}
