// Making a sequence, and keeping it.
import error
import json
import keys
import random
import tasks
import server/scenarios { BodyType, kill, start }
import ../helpers {
  Draft, add_programmer, expect_400, get_sheet, listed_ids, make_sequence, outline, post_seam,
  post_selection, post_sequence, put_fixture, retracting_to, selection_path, sequence_path,
}
import ../model { sheet_header }
import ./against_model { change_any_seam, compare_with_model, fill_library }
import ./setup {
  add_five_seams, server_keys, tamper, with_programmer, with_sheet_a, with_sheet_a_left_alone,
}

with scenarios, Keys, keys.KeyChecks = server_keys()

test "a sequence has the selected seams in order, with a retract at each wrist flip" {
  with_programmer(ann => {
    add_five_seams(ann)
    made =
      make_sequence(ann, `fixture = "F12" and process = "mig" and length_mm >= 40`, "length_mm")
    expect made.status() == 201 and outline(made) == "5 no_flip@500.000 1"
    expect made.json_at("steps.0") == ann.get("/seams/5").body.replace("\{", `{"action":"weld",`)

    expect outline(make_sequence(ann, "true", "-length_mm"))
      == "1 flip@800.000 3 no_flip@800.000 4 flip@800.000 5 no_flip@800.000 2"
    expect outline(make_sequence(ann, "true", "wrist")) == "3 5 no_flip@800.000 1 2 4"
    expect outline(make_sequence(ann, "id = 3")) == "3"
    expect make_sequence(ann, "false").json_at("steps") == "[]"
    expect make_sequence(ann, `process = "flop"`).json_at("steps") == "[]"
    expect ann.post("/selections/99/sequences", "").status() == 404
  })
}

test "sequences and their sheets match a plain model's" (seed: u32) {
  set_time_limit(120s)
  with_programmer(ann => {
    var rng = random.new(seed), library = fill_library(ann, edit rng)
    for _ in 0..50 {
      change_any_seam(ann, edit rng, edit library)
      compare_with_model(ann, model.any_request(edit rng, library), library)
    }
  })
}

test "a sequence that's made while a seam moves has that seam once, as it was or as it became" {
  with_programmer(ann => {
    add_five_seams(ann)
    bo = add_programmer("bo")
    selection = post_selection(ann, "id in (1, 2)", "length_mm")
    moved = json.encode(Draft { fixture: "a1", end_x_mm: 1, wrist: :flip })
    replies = tasks.map_index(2, i => {
      if i == 0 { post_sequence(ann, selection) } else { bo.put("/seams/1", moved) }
    })

    expect replies[1].status() == 200
    expect outline(replies[0]) is "2 1" | "1 no_flip@800.000 2"
  })
}

test "a retry gets the same sequence, even if a reply is lost and a seam is deleted" {
  with_programmer(ann => {
    _ = post_seam(ann)
    selection = post_selection(ann, "true")
    retrying = ann.with_header("idempotency-key", "k")
    _ = simulate(only: [:lost_reply], () => post_sequence(retrying, selection))
    made = post_sequence(retrying, selection)
    expect outline(made) == "1" and ann.delete("/seams/1").status() == 204
    expect post_sequence(retrying, selection).body == made.body
    expect ann.get("/sequences").int_at("items.size") == 1
  })
}

// ## The request takes no settings

test "a retract height is refused in the request for a sequence" {
  with_sheet_a_left_alone(ann => {
    path = "{selection_path(post_selection(ann, `fixture = "F12"`, "label"))}/sequences"
    expect_400(ann.post(path, `{"retract_height_mm": 600}`), naming: "retract_height_mm")
    expect_400(ann.post("{path}?retract_height_mm=600", ""), naming: "retract_height_mm")
    expect ann.get("/sequences").int_at("items.size") == 0

    for body in ["", `{}`] {
      made = ann.post(path, body)
      expect made.status() == 201 and outline(made) == retracting_to("300.000")
    }
  })
}

test "a sequence is made exactly when its request has no body or an empty object" {
  set_time_limit(120s)
  with_sheet_a_left_alone(ann => {
    path = "{selection_path(post_selection(ann, "true"))}/sequences"
    pieces: List<Str> = ["", " ", `{`, `}`, `{}`, "[]", "null", `"sort":null`, "height=600"]
    body_type = each<BodyType>(:json, :form)
    var made = 0
    for first in pieces {
      for (second, third) in pieces.flat_map(a => pieces.map(b => (a, b))) {
        body = "{first}{second}{third}"
        says_nothing = body == "" or body.replace(" ", "") == `{}`
        status = ann.post(path, body, body_type).status()
        expect (copy body, status) == (copy body, if says_nothing { 201 } else { 400 })
        if says_nothing { made += 1 }
      }
    }

    expect ann.get("/sequences").int_at("items.size") == made
  })
}

// ## A saved sequence never changes

test "a sequence stays as it was made, and a new one sees the library's changes" {
  with_programmer(ann => {
    add_five_seams(ann)
    selection = post_selection(ann, `fixture = "F12"`)
    made = post_sequence(ann, selection)
    expect ann.delete("/seams/2").status() == 204
    expect ann.put("/seams/3", json.encode(Draft {})).status() == 200
    expect put_fixture(ann, "F12", 600).status() == 200
    remade = post_sequence(ann, selection)
    expect outline(remade) == "1 3 flip@600.000 5"
    expect ann.delete(selection_path(selection)).status() == 204
    for path in ["/seams/1", "/seams/3", "/seams/5", "/fixtures/F12"] {
      expect ann.delete(path).status() == 204
    }

    kill()
    start([])
    expect ann.get(sequence_path(made)).body == made.body
    expect listed_ids(ann.get("/sequences")) == [remade.int_at("id"), made.int_at("id")]
    expect ann.delete(sequence_path(made)).status() == 204
      and ann.get(sequence_path(made)).status() == 404
  })
}

test "the database refuses to change a sequence" {
  with_programmer(ann => {
    _ = post_seam(ann)
    made = make_sequence(ann, "true")
    expect tamper("update weld_sequence set steps = '[]'") fails error.Error { status: 500, .. }
    expect ann.get(sequence_path(made)).body == made.body
  })
}

// ## A fault in the database never reaches a sequence

test "no sequence is saved if the database returns a seam twice" {
  with_programmer(ann => {
    _ = post_seam(ann)
    tamper("alter table fixture drop constraint fixture_pkey cascade")
    expect outline(make_sequence(ann, "true")) == "1"

    tamper("insert into fixture values ('F12', 600)")
    expect make_sequence(ann, "true").status() == 500
    expect ann.get("/sequences").int_at("items.size") == 1
  })
}

test "no sequence is saved if a seam has somehow reached its fixture's safe height" {
  with_programmer(ann => {
    _ = post_seam(ann)
    tamper("alter table seam disable trigger user")
    if each(false, true) {
      tamper("update seam set start_z_mm = 500")
    } else {
      tamper("update seam set end_z_mm = 500")
    }

    expect make_sequence(ann, "true").status() == 500
    expect ann.get("/sequences").int_at("items.size") == 0
  })
}

// ## Downloading its sheet

test "a sheet has a row for each step, as the sequence was made" {
  with_programmer(ann => {
    _ = put_fixture(ann, `Träger "7", left`, 650)
    _ = post_seam(ann)
    _ = post_seam(ann, Draft {
      fixture: `Träger "7", left`,
      process: "tig",
      start_x_mm: -1.5,
      start_y_mm: 2,
      start_z_mm: 3,
      end_x_mm: 4,
      end_y_mm: 5,
      end_z_mm: 6,
      travel_angle_deg: -7,
      work_angle_deg: 8.125,
      wrist: :flip,
      label: "W1, root",
    })

    made = make_sequence(ann, "true", "length_mm")
    expect ann.delete("/seams/1").status() == 204

    sheet = get_sheet(ann, made, "?as_made=true")
    expect sheet.header("content-type") == "text/csv; charset=utf-8"
    expect sheet.header("content-disposition").contains("sequence-{made.int_at("id")}.csv")
    rows: List<Str> = [
      sheet_header,
      `1,weld,flip,,2,"Träger ""7"", left",tig,-1.500,2.000,3.000,4.000,5.000,6.000,-7.000,8.125,6.946,"W1, root"`,
      "2,retract,no_flip,650.000,,,,,,,,,,,,,",
      "3,weld,no_flip,,1,F12,mig,0.000,0.000,0.000,40.000,0.000,0.000,10.000,45.000,40.000,",
    ]
    expect sheet.bytes() == "{rows.join("\r\n")}\r\n".bytes
  })
}

test "loaded seams can be welded by label, and each one's label ends its row of the sheet" {
  with_sheet_a(ann => {
    made = make_sequence(ann, `fixture = "F12"`, "label")
    expect outline(made) == retracting_to("300.000")
    expect get_sheet(ann, made).body.lines()[1].ends_with(",50.000,W10")
  })
}

test "the sheet of an empty sequence has just its header" {
  with_programmer(ann => {
    made = make_sequence(ann, "true")
    expect ann.get("{sequence_path(made)}/sheet.csv").body == "{sheet_header}\r\n"
    expect ann.get("/sequences/2/sheet.csv").status() == 404
  })
}
