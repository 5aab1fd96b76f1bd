// These tests run the real server beside an empty database, on a simulated network and clock.
import keys { FakeKeys }
import server/db { Schema }
import server/scenarios { anonymous }
import server/test_db
import ./helpers { add_programmer, admin, admin_token, put_fixture }

with scenarios

// The test database accepts any client, so its password is empty.
with Keys, KeyChecks =
  FakeKeys.with_keys([("DATABASE_URL", "".bytes), ("ADMIN_TOKEN", admin_token.bytes)])

fn with_server(scene: fn()) { test_db.run(main, database.Migrations.steps, scene) }

// ## Accounts

test "only an admin hands out tokens, and a new token ends the last one" {
  with_server(() => {
    ann = add_programmer("ann")
    expect put_fixture(ann, "F12").status() == 200
    expect ann.post("/accounts", `{"name":"eve","role":"admin"}`).status() == 403
    expect ann.post("/accounts/2/token", "").status() == 403
    expect admin().post("/accounts/3/token", "").status() == 404
    expect admin().post("/accounts/2/token", "").status() == 201
    expect put_fixture(ann, "F12").status() == 401
  })
}

// ## Fixtures

test "a fixture is added and changed by its name" {
  with_server(() => {
    expect put_fixture(admin(), "F12/a", 300).body == `{"name":"F12/a","safe_height_mm":300.000}`
    expect put_fixture(admin(), "F12/a", 450).json_at("safe_height_mm") == "450.000"
    expect put_fixture(admin(), "=F12").status() == 400
    expect put_fixture(admin(), "F12", 1_000_001).status() == 400
    expect put_fixture(anonymous(), "F12").status() == 401
  })
}

test "programmers share the fixtures, and can list and delete them" {
  with_server(() => {
    (ann, bo) = (add_programmer("ann"), add_programmer("bo"))
    for name in ["F2", "F12/a"] { _ = put_fixture(ann, name) }
    first = bo.get("/fixtures?limit=1")
    expect first.text_at("items.0.name") == "F12/a"
    expect bo.get("/fixtures?after={first.text_at("next")}").text_at("items.0.name") == "F2"
    expect bo.get("/fixtures/F12%2Fa").json_at("safe_height_mm") == "500.000"
    expect bo.delete("/fixtures/F2").status() == 204
    expect ann.get("/fixtures/F2").status() == 404 and ann.delete("/fixtures/F2").status() == 404
  })
}
