// Fixtures, and the rule that their seams stay below their safe heights.
import json
import keys
import tasks
import server/scenarios { anonymous }
import ../helpers { Draft, add_programmer, admin, post_seam, put_fixture }
import ./setup { server_keys, with_programmer, with_server }

with scenarios, Keys, keys.KeyChecks = server_keys()

test "a fixture is added and changed by its name" {
  with_server(() => {
    expect put_fixture(admin(), "F12/a", 300).body == `{"name":"F12/a","safe_height_mm":300.000}`
    expect put_fixture(admin(), "F12/a", 450).json_at("safe_height_mm") == "450.000"
    expect put_fixture(admin(), "=F12").status() == 400
    expect put_fixture(admin(), "F12", 1_000_001).status() == 400
    expect put_fixture(anonymous(), "F12").status() == 401
  })
}

test "programmers share the fixtures, and can list and delete them" {
  with_server(() => {
    (ann, bo) = (add_programmer("ann"), add_programmer("bo"))
    for name in ["F2", "F12/a"] { _ = put_fixture(ann, name) }
    first = bo.get("/fixtures?limit=1")
    expect first.text_at("items.0.name") == "F12/a"
    expect bo.get("/fixtures?after={first.text_at("next")}").text_at("items.0.name") == "F2"
    expect bo.get("/fixtures/F12%2Fa").json_at("safe_height_mm") == "500.000"
    expect bo.delete("/fixtures/F2").status() == 204
    expect ann.get("/fixtures/F2").status() == 404 and ann.delete("/fixtures/F2").status() == 404
  })
}

// ## Safe heights

test "no write puts a seam at or above its fixture's safe height" {
  with_programmer(ann => {
    expect post_seam(ann, Draft { start_z_mm: 500 }).status() == 409
    expect post_seam(ann, Draft { end_z_mm: 500 }).status() == 409
    id = post_seam(ann, Draft { end_z_mm: 499 }).int_at("id")
    expect ann.put("/seams/{id}", json.encode(Draft { end_z_mm: 501 })).status() == 409
    expect put_fixture(ann, "F12", 499).status() == 409

    _ = put_fixture(ann, "low", 100)
    moved = Draft { fixture: "low", end_z_mm: 499 }
    expect ann.put("/seams/{id}", json.encode(moved)).status() == 409
  })
}

test "if a seam is added as its fixture is lowered beneath it, one of the two is refused" {
  with_programmer(ann => {
    bo = add_programmer("bo")
    statuses = tasks.map_index(2, i => {
      if i == 0 {
        post_seam(ann, Draft { end_z_mm: 400 }).status()
      } else {
        put_fixture(bo, "F12", 300).status()
      }
    })

    expect statuses == [201, 409] or statuses == [409, 200]
  })
}
