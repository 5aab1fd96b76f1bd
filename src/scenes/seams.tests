// Seams that are entered one by one.
import json
import keys
import tasks
import server/scenarios
import server/test_db
import ../helpers { Draft, add_programmer, admin, listed_ids, post_seam, put_fixture, search }
import ./setup { server_keys, with_programmer, with_sheet_b }

with scenarios, Keys, keys.KeyChecks = server_keys()

test "a seam is saved with its length, replaced and deleted" {
  with_programmer(ann => {
    added = post_seam(ann, Draft { start_y_mm: -4, end_x_mm: 3, end_z_mm: 12 })
    expect added.status() == 201 and added.json_at("length_mm") == "13.000"
    expect ann.get("/seams/1").body == added.body

    _ = put_fixture(ann, "F13")
    fields = `"fixture":"F13","process":"tig","start_x_mm":1.000,"start_y_mm":2.000,`
      + `"start_z_mm":3.000,"end_x_mm":4.000,"end_y_mm":5.000,"end_z_mm":6.000,`
      + `"travel_angle_deg":-7.500,"work_angle_deg":8.000,"wrist":"flip"`
    rest = `"length_mm":5.196,"label":""`
    expect ann.put("/seams/1", "\{{fields}}").body == "\{\"id\":1,{fields},{rest}}"
    expect ann.post("/seams", "\{{fields}}").body == "\{\"id\":2,{fields},{rest}}"

    expect ann.delete("/seams/1").status() == 204
    expect ann.get("/seams/1").status() == 404 and ann.delete("/seams/1").status() == 404
    expect ann.put("/seams/1", "\{{fields}}").status() == 404
  })
}

test "the longest seam that the coordinates allow has a length" {
  with_programmer(ann => {
    _ = put_fixture(ann, "F12", 1_000_000)
    longest = Draft {
      start_x_mm: -1_000_000,
      start_y_mm: -1_000_000,
      start_z_mm: -1_000_000,
      end_x_mm: 1_000_000,
      end_y_mm: 1_000_000,
      end_z_mm: 999_999.999,
    }

    expect post_seam(ann, longest).json_at("length_mm") == "3464101.615"
  })
}

test "a seam that's malformed, or on no fixture, is refused" {
  with_programmer(ann => {
    good = json.encode(Draft {})
    for (from, to) in [("no_flip", "up"), ("45.000", "361"), ("40.000", "40.0001"), ("mig", "=1")] {
      expect ann.post("/seams", good.replace(from, to)).status() == 400
    }

    expect post_seam(ann, Draft { fixture: "F13" }).text_at("field") == "fixture"
    expect post_seam(ann).status() == 201
    expect ann.put("/seams/1", good.replace("F12", "F13")).text_at("field") == "fixture"
    expect ann.delete("/fixtures/F12").status() == 409
  })
}

test "positions and angles are accepted up to their limits, and no further" {
  with_programmer(ann => {
    for (field, value, limit) in [
      ("start_x_mm", "0.000", "1000000"),
      ("start_y_mm", "0.000", "-1000000"),
      ("start_z_mm", "0.000", "-1000000"),
      ("end_x_mm", "40.000", "-1000000"),
      ("end_y_mm", "0.000", "1000000"),
      ("end_z_mm", "0.000", "-1000000"),
      ("travel_angle_deg", "10.000", "360"),
      ("work_angle_deg", "45.000", "-360"),
    ] {
      for (number, status) in [("{limit}.000", 201), ("{limit}.001", 400)] {
        body = json.encode(Draft {}).replace("{field}\":{value}", "{field}\":{number}")
        expect ann.post("/seams", body).status() == status
      }
    }
  })
}

test "a retry doesn't add a seam twice, even if a reply is lost" {
  with_programmer(ann => {
    retrying = ann.with_header("idempotency-key", "k")
    _ = simulate(only: [:lost_reply], () => post_seam(retrying))
    expect post_seam(retrying).status() == 201
    expect test_db.rows("select id from seam").size == 1
  })
}

// ## Labels

test "a label is unique within its fixture, and follows the rules for names" {
  with_programmer(ann => {
    _ = put_fixture(ann, "F13")
    expect post_seam(ann, Draft { label: "W10" }).text_at("label") == "W10"
    taken = post_seam(ann, Draft { label: "W10" })
    expect taken.status() == 409 and taken.text_at("field") == "label"
    for draft in [Draft { label: "w10" }, Draft { label: "" }, Draft {}, Draft {}] {
      expect post_seam(ann, draft).status() == 201
    }

    path = "/seams/{post_seam(ann, Draft { fixture: "F13", label: "W10" }).int_at("id")}"
    expect ann.put(path, json.encode(Draft { label: "W10" })).status() == 409
    expect ann.put(path, json.encode(Draft {})).status() == 409  // It would bring its label along.

    good = json.encode(Draft { label: "W20" })
    for label in [`"=1"`, `" "`, `"W20 "`, "\"{"7".repeat(101)}\"", "20", "null"] {
      expect ann.post("/seams", good.replace(`"W20"`, label)).text_at("field") == "label"
    }
  })
}

test "a PUT keeps a label that it omits, and clears one with an empty text" {
  with_programmer(ann => {
    _ = post_seam(ann, Draft { label: "W10" })
    expect ann.put("/seams/1", json.encode(Draft { process: "tig" })).text_at("label") == "W10"
    expect ann.put("/seams/1", json.encode(Draft { label: "W20" })).text_at("label") == "W20"
    expect listed_ids(search(ann, `label = ""`)).is_empty()
    expect ann.put("/seams/1", json.encode(Draft { label: "" })).text_at("label") == ""
    expect listed_ids(search(ann, `label = ""`)) == [1]
  })
}

test "a label that was loaded is taken in its own fixture only" {
  with_sheet_b(ann => {
    expect post_seam(ann, Draft { label: "W10" }).status() == 409
    _ = put_fixture(ann, "F13")
    expect post_seam(ann, Draft { fixture: "F13", label: "W10" }).status() == 201
  })
}

test "of programmers who use one label at once, only one gets it" {
  with_programmer(ann => {
    clients = [ann, add_programmer("bo"), admin()]
    statuses = tasks.map_index(3, i => post_seam(clients[i], Draft { label: "W10" }).status())
    expect statuses.sorted() == [201, 409, 409]
  })
}
