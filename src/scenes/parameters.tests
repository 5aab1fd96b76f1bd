// A write is refused if it has a query parameter that its route doesn't take.
import keys
import server/scenarios { anonymous }
import server/test_db
import ../helpers {
  admin, expect_400, expect_field, id_of, listed_ids, load, put_fixture, query_a, sheet_a,
}
import ./every_route { every_request }
import ./setup { server_keys, tamper, with_server, with_sheet_a_left_alone }

with scenarios, Keys, keys.KeyChecks = server_keys()

test "a write with a parameter that its route doesn't take is refused, and changes nothing" {
  set_time_limit(120s)
  with_server(() => {
    // Each request's path then names a row that the admin could change.
    _ = (load(admin(), query_a, sheet_a), put_fixture(admin(), "2"))
    tamper("""
      insert into selection (id, owner_id, name, filter, sort) values (2, 1, 'Old', 'true', '')
      """)
    tamper("""
      insert into weld_sequence (id, owner_id, name, filter, sort, steps)
      values (2, 1, 'Old', 'true', '', '[]')
      """)

    rows = test_db.read_rows()
    of_a_load: List<Text> = ["fixture", "safe_height_mm", "dry_run"]
    strangers = of_a_load.flat_map(name => [name.upper_ascii(), "{name} ", "{name}[]", name[1..]])
      + ["filter", "sort", "limit", "after", "as_made", "id", "name", "a&b=c", "größe", ""]
    for (method, path, body) in every_request().filter(((method, _, _)) => method != "GET") {
      is_load = path.starts_with("/imports?")
      for name in if is_load { strangers } else { strangers + of_a_load } {
        for value in ["=true", "="] {
          target = "{path}{if is_load { "&" } else { "?" }}{name.percent_encode()}{value}"
          expect_400(admin().call(method, target, body), naming: name)
        }
      }

      expect test_db.read_rows() == rows
      expect anonymous().call(method, "{path.cut('?').0}?x", body).status() == 401
    }
  })
}

const only_w20: Text = sheet_a.lines()[..2].join("\n")

test "a load with a misspelt parameter is refused" {
  with_sheet_a_left_alone(ann => {
    for name in ["dryrun", "dry-run", "DRY_RUN"] {
      expect_400(load(ann, "F12&{name}=true", only_w20), naming: name)
    }

    expect_400(load(ann, "F12&safe_height=500", only_w20), naming: "safe_height")

    // An escape in a name doesn't make it another name.
    for query in ["F12&dry_run=true", "F12&&dry%5Frun=true&"] {
      expect load(ann, query, only_w20).body
        == `{"added":[],"changed":[],"removed":["W10","W30"],"unchanged":1}`
    }
  })
}

test "a load with a parameter that's sent twice is refused" {
  with_sheet_a_left_alone(ann => {
    expect_field(load(ann, "F12&dry_run=true&dry_run=false", only_w20), "dry_run")
    expect_field(load(ann, "F12&fixture=F13", only_w20), "fixture")
  })
}

test "only a load has a dry run" {
  with_sheet_a_left_alone(ann => {
    expect_400(ann.delete("/seams/{id_of(ann, "W10")}?dry_run=true"), naming: "dry_run")
    expect_400(ann.put("/fixtures/F12?dry_run=true", `{"safe_height_mm":400}`), naming: "dry_run")
  })
}

test "the first unknown parameter is refused after a 403, and before the row or the body" {
  with_sheet_a_left_alone(ann => {
    expect ann.post("/accounts?x=1", "").status() == 403
    expect_field(ann.delete("/seams/999?b=1&a=2"), "b")
    expect ann.delete("/seams/999").status() == 404
    expect_field(ann.post("/seams?x=1", `{`), "x")
  })
}

test "a GET ignores a parameter that it doesn't take" {
  with_sheet_a_left_alone(ann => { expect listed_ids(ann.get("/seams?x=1")) == [1, 2, 3] })
}
