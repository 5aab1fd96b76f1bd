// Whether a sequence is still current, and what has changed if it isn't.
import json
import keys
import random
import server/scenarios
import ../helpers {
  Draft, add_programmer, admin, changes_json, get_changes, get_sheet, id_of, is_current, listed_ids,
  load, make_sequence, outline, post_seam, post_selection, post_sequence, put_fixture, query_b,
  search, selection_body, selection_path, sequence_path, sheet_a, sheet_b,
}
import ../model
import ../values { Wrist }
import ./against_model { change_any_seam, fill_library }
import ./setup { add_five_seams, server_keys, tamper, with_programmer, with_sheet_a, with_sheet_b }

with scenarios, Keys, keys.KeyChecks = server_keys()

test "a new sequence is current, and only its owner can ask" {
  with_sheet_a(ann => {
    made = make_sequence(ann, `fixture = "F12"`, "label")
    expect get_changes(ann, made).body == `{"current":true,"added":[],"changed":[],"removed":[]}`
    expect get_changes(add_programmer("bo"), made).status() == 404
  })
}

test "changes has the seams that a new run would add, change or remove, by rising id" {
  with_programmer(ann => {
    add_five_seams(ann)
    made = make_sequence(ann, `fixture = "F12"`, "-id")
    expect get_changes(ann, made).body == changes_json(true)

    _ = post_seam(ann)
    _ = ann.put("/seams/4", json.encode(Draft {}))
    _ = ann.put("/seams/5", json.encode(Draft { wrist: :flip, label: "W5" }))
    _ = ann.put("/seams/1", json.encode(Draft { end_x_mm: 100.001 }))
    _ = ann.put("/seams/3", json.encode(Draft { fixture: "a1" }))
    _ = ann.delete("/seams/2")
    expect get_changes(ann, made).body == changes_json(false, [4, 6], [1, 5], [2, 3])
    expect get_changes(admin(), made).status() == 404
  })
}

test "a sequence is current whenever its own filter and sort give the same steps" {
  with_programmer(ann => {
    add_five_seams(ann)
    selection = post_selection(ann, "id in (1, 4)", "safe_height_mm")
    made = post_sequence(ann, selection)
    expect outline(made) == "1 4"

    // Neither its selection nor another seam matters, and it has no retract to raise.
    _ = ann.put(selection_path(selection), selection_body("false"))
    _ = (ann.delete("/seams/2"), put_fixture(ann, "a1", 900))
    expect get_changes(ann, made).body == changes_json(true)

    // Now only the order differs.
    _ = put_fixture(ann, "F12", 901)
    expect get_changes(ann, made).body == changes_json(false)
    _ = put_fixture(ann, "F12", 900)
    expect get_changes(ann, made).body == changes_json(true)
  })
}

test "an outdated sheet is refused unless it's asked for as it was made" {
  with_programmer(ann => {
    for wrist in Wrist.all { _ = post_seam(ann, Draft { wrist }) }
    made = make_sequence(ann, "true")
    sheet = get_sheet(ann, made).bytes()

    _ = put_fixture(ann, "F12", 600)
    for query in ["", "?as_made=false"] {
      refused = get_sheet(ann, made, query)
      expect refused.status() == 409 and refused.text_at("code") == "out_of_date"
    }

    expect get_sheet(ann, made, "?as_made=true").bytes() == sheet
    expect get_sheet(admin(), made, "?as_made=true").status() == 404
    expect ann.get(sequence_path(made)).body == made.body
    expect listed_ids(ann.get("/sequences")) == [made.int_at("id")]

    _ = put_fixture(ann, "F12", 500)
    expect get_sheet(ann, made).bytes() == sheet

    // It makes no difference how the library was changed.
    tamper("update seam set work_angle_deg = 44.999 where id = 2")
    expect get_sheet(ann, made).status() == 409
  })
}

test "a revision outdates a sequence, and a new one from its selection welds the revision" {
  with_sheet_a(ann => {
    (w10, w20, w30) = (id_of(ann, "W10"), id_of(ann, "W20"), id_of(ann, "W30"))
    selection = post_selection(ann, `fixture = "F12"`, "label")
    made = post_sequence(ann, selection)
    sheet = get_sheet(ann, made).bytes()

    _ = load(add_programmer("bo"), query_b, sheet_b)
    w40 = id_of(ann, "W40")
    expect get_changes(ann, made).body == changes_json(false, [w40], [w20], [w30])
    refused = get_sheet(ann, made)
    expect refused.status() == 409 and refused.text_at("code") == "out_of_date"
    expect get_sheet(ann, made, "?as_made=true").bytes() == sheet
    expect outline(post_sequence(ann, selection)) == "{w10} flip@120.000 {w20} {w40}"
  })
}

test "a seam that's removed and loaded again has a new id, so its sequence stays outdated" {
  with_sheet_a(ann => {
    selection = post_selection(ann, `fixture = "F12"`, "label")
    (made, old_id) = (post_sequence(ann, selection), id_of(ann, "W30"))
    expect ann.delete(selection_path(selection)).status() == 204

    without_w30 = sheet_a.lines()[..3].join("\n")
    expect load(ann, "F12&dry_run=false", without_w30).json_at("removed") == `["W30"]`
    expect load(ann, "F12", sheet_a).json_at("added") == `["W30"]`
    new_id = id_of(ann, "W30")
    expect new_id > old_id

    expect get_changes(ann, made).body == changes_json(false, added: [new_id], removed: [old_id])
    refused = get_sheet(ann, made)
    expect refused.status() == 409 and refused.text_at("code") == "out_of_date"
  })
}

test "a sequence whose selection is deleted is outdated only while its retracts would move" {
  with_sheet_b(ann => {
    selection = post_selection(ann, `fixture = "F12"`, "label")
    made = post_sequence(ann, selection)
    expect ann.delete(selection_path(selection)).status() == 204
    expect is_current(ann, made)

    _ = put_fixture(ann, "F12", 200)
    expect get_changes(ann, made).body == changes_json(false)
    expect get_sheet(ann, made).status() == 409
    _ = put_fixture(ann, "F12", 120)
    expect is_current(ann, made)
  })
}

test "a sequence stays current while one of its labels comes and goes on another fixture" {
  with_sheet_b(ann => {
    made = make_sequence(ann, `fixture = "F12"`, "label")
    _ = put_fixture(ann, "F13")
    id = post_seam(ann, Draft { fixture: "F13", label: "W10" }).int_at("id")
    expect ann.put("/seams/{id}", json.encode(Draft { fixture: "F13" })).text_at("label") == "W10"
    _ = ann.put("/seams/{id}", json.encode(Draft { fixture: "F13", label: "" }))
    expect listed_ids(search(ann, `label = ""`)) == [id]
    expect is_current(ann, made)
  })
}

test "a sequence's changes, and whether its sheet is refused, match a plain model's" (seed: u32) {
  set_time_limit(120s)
  with_programmer(ann => {
    var rng = random.new(seed), library = fill_library(ann, edit rng)
    for _ in 0..15 {
      (request, earlier) = (model.any_request(edit rng, library), copy library)
      made = make_sequence(ann, request.filter(), request.sort(), request.height())
      for _ in 0..rng.below(5) { change_any_seam(ann, edit rng, edit library) }
      expect get_changes(ann, made).body == request.changes_json(earlier, library)
      expect get_sheet(ann, made, "?as_made=true").bytes() == request.sheet(earlier).bytes
      if request.is_current(earlier, library) {
        expect get_sheet(ann, made).bytes() == request.sheet(library).bytes
      } else {
        expect get_sheet(ann, made).status() == 409
      }
    }
  })
}
