// A selection's own retract height.
import keys
import tasks
import server/scenarios
import ../helpers {
  add_programmer, changes_json, get_changes, get_sheet, id_of, is_current, load, make_sequence,
  outline, post_selection, post_sequence, put_fixture, query_a, retracting_to, selection_body,
  selection_path, sheet_a, shows_height,
}
import ../model { sheet_header }
import ./setup { server_keys, with_programmer, with_server, with_sheet_a }

with scenarios, Keys, keys.KeyChecks = server_keys()

// ## Saving one

test "a selection's retract height is saved, and a PUT that omits it or sends null clears it" {
  with_programmer(ann => {
    added = post_selection(ann, "true", height: "450.5")
    expect added.status() == 201 and added.json_at("retract_height_mm") == "450.500"
    path = selection_path(added)
    expect ann.get(path).body == added.body

    for (height, shown) in [
      ("", "null"),
      ("1000000", "1000000.000"),
      ("null", "null"),
      ("-1000000", "-1000000.000"),
      ("0", "0.000"),
    ] {
      replaced = ann.put(path, selection_body("true", height: height))
      expect replaced.json_at("retract_height_mm") == shown
      expect ann.get(path).body == replaced.body
      expect ann.get("/selections").json_at("items.0") == replaced.body
    }
  })
}

test "a retract height is written like a fixture's, and no filter or sort can name it" {
  with_programmer(ann => {
    saved = post_selection(ann, "true", height: "600")
    for height in ["450.0004", "1000000.001", "-1000000.001", "1e30", "true", `""`, "[600]"] {
      expect ann.put("/fixtures/F12", "\{\"safe_height_mm\":{height}}").status() == 400
      for refused in [
        post_selection(ann, "true", height: height),
        ann.put(selection_path(saved), selection_body("true", height: height)),
      ] {
        expect refused.status() == 400 and refused.text_at("field") == "retract_height_mm"
      }
    }

    expect post_selection(ann, "retract_height_mm > 0", height: "600").status() == 400
    expect post_selection(ann, "true", "retract_height_mm", height: "600").status() == 400
    expect ann.get("/selections").json_at("items") == "[{saved.body}]"
  })
}

// ## What it does to sequences

test "a selection sets its sequences' retract height, and each sequence keeps its own" {
  with_server(() => {
    (ann, bo, f12) = (add_programmer("ann"), add_programmer("bo"), `fixture = "F12"`)
    _ = load(ann, query_a, sheet_a)
    expect ["W10", "W20", "W30"].map(label => id_of(ann, label)) == [2, 1, 3]

    // Without it.
    plain = post_selection(ann, f12, "label")
    p = post_sequence(ann, plain)
    expect shows_height(ann, "/selections", plain, "null")
    expect shows_height(ann, "/sequences", p, "null") and outline(p) == retracting_to("300.000")

    // With it.
    raised = post_selection(bo, f12, "label", "450.5")
    q = post_sequence(bo, raised)
    expect outline(q) == retracting_to("450.500")
    expect shows_height(bo, "/selections", raised, "450.500")
    expect shows_height(bo, "/sequences", q, "450.500")
    sheet_of_q = get_sheet(bo, q)
    expect sheet_of_q.body.lines()[0] == sheet_header
    expect sheet_of_q.body.lines()[2] == "2,retract,flip,450.500,,,,,,,,,,,,,"
    expect bo.get("/fixtures/F12").json_at("safe_height_mm") == "300.000"
    expect is_current(ann, p) and is_current(bo, q)

    // Editing the selection.
    _ = bo.put(selection_path(raised), selection_body(f12, "label", height: "600"))
    r = post_sequence(bo, raised)
    expect outline(r) == retracting_to("600.000")
    expect shows_height(bo, "/sequences", q, "450.500") and is_current(bo, q)
    expect get_sheet(bo, q).bytes() == sheet_of_q.bytes()
    cleared = bo.put(selection_path(raised), selection_body(f12, "label"))
    expect shows_height(bo, "/selections", cleared, "null")
    expect outline(post_sequence(bo, raised)) == retracting_to("300.000")
    expect bo.delete(selection_path(raised)).status() == 204
    expect is_current(bo, q) and is_current(bo, r)

    // The fixture's height changes.
    _ = put_fixture(ann, "F12", 350)
    expect get_changes(ann, p).body == changes_json(false)
    expect get_sheet(ann, p).status() == 409 and get_sheet(ann, p).text_at("code") == "out_of_date"
    expect is_current(bo, q) and is_current(bo, r)

    // A seam changes.
    _ = load(ann, "F12", sheet_a.replace(",120,", ",150,"))
    expect get_changes(bo, q).body == changes_json(false, changed: [id_of(bo, "W20")])
    expect get_sheet(bo, q).status() == 409
    expect get_sheet(bo, q, "?as_made=true").bytes() == sheet_of_q.bytes()

    // No flip.
    level = make_sequence(bo, `fixture = "F12" and wrist = "no_flip"`, "label", "500")
    expect outline(level) == "2 3" and shows_height(bo, "/sequences", level, "500.000")

    // Bad values.
    for height in ["450.0004", "1000000.001", "true"] {
      expect post_selection(bo, f12, "label", height).status() == 400
    }

    expect post_selection(bo, "retract_height_mm > 0").status() == 400
    expect post_selection(bo, f12, "label", "null").status() == 201
  })
}

test "no retract height brings the torch below a fixture's safe height, even one raised later" {
  with_sheet_a(ann => {
    low = make_sequence(ann, "true", "label", "10")
    expect outline(low) == retracting_to("300.000") and is_current(ann, low)
    expect shows_height(ann, "/sequences", low, "10.000")

    selection = post_selection(ann, "true", "label", "450")
    made = post_sequence(ann, selection)
    _ = put_fixture(ann, "F12", 450)
    expect is_current(ann, made) and not is_current(ann, low)

    _ = ann.put("/fixtures/F12", `{"safe_height_mm":450.001}`)
    expect get_changes(ann, made).body == changes_json(false)
    expect get_sheet(ann, made).text_at("code") == "out_of_date"
    expect outline(post_sequence(ann, selection)) == retracting_to("450.001")
  })
}

test "a sequence that's made while its selection is edited retracts to the height that it shows" {
  set_time_limit(120s)
  with_sheet_a(ann => {
    bo = add_programmer("bo")
    selection = post_selection(ann, "true", "label", "400")
    plain = make_sequence(bo, "true", "label")

    _ = tasks.map_index(
      3,
      i => for round in 0..8 {
        match i {
          0 => {
            body = selection_body("true", "label", height: "{401 + round}")
            expect ann.put(selection_path(selection), body).status() == 200
          }
          1 => {
            made = post_sequence(ann, selection)
            expect outline(made) == retracting_to(made.json_at("retract_height_mm"))
            expect is_current(ann, made)
          }
          else => {
            expect outline(make_sequence(bo, "true", "label")) == retracting_to("300.000")
            expect is_current(bo, plain)
          }
        }
      },
    )
  })
}
