// A selection's own retract height.
import keys
import tasks
import server/scenarios
import ../helpers {
  add_programmer, changes_json, get_changes, get_sheet, id_of, is_current, load, make_sequence,
  outline, post_selection, post_sequence, put_fixture, retracting_to, selection_body,
  selection_path, sheet_a, shows_height,
}
import ../model { sheet_header }
import ./setup { server_keys, with_programmer, with_sheet_a, with_sheet_a_left_alone }

with scenarios, Keys, keys.KeyChecks = server_keys()

// ## Saving one

test "a selection's retract height is saved, and a PUT that omits it or sends null clears it" {
  with_programmer(ann => {
    added = post_selection(ann, "true", height: "450.5")
    expect added.status() == 201 and added.json_at("retract_height_mm") == "450.500"
    path = selection_path(added)
    expect ann.get(path).body == added.body

    for (height, shown) in [
      ("", "null"),
      ("1000000", "1000000.000"),
      ("null", "null"),
      ("-1000000", "-1000000.000"),
      ("0", "0.000"),
    ] {
      replaced = ann.put(path, selection_body("true", height: height))
      expect replaced.json_at("retract_height_mm") == shown
      expect ann.get(path).body == replaced.body
      expect ann.get("/selections").json_at("items.0") == replaced.body
    }
  })
}

test "a retract height is written like a fixture's, or is null" {
  with_programmer(ann => {
    saved = post_selection(ann, "true", height: "600")
    for height in ["450.0004", "1000000.001", "-1000000.001", "1e30", "true", `""`, "[600]"] {
      expect ann.put("/fixtures/F12", "\{\"safe_height_mm\":{height}}").status() == 400
      for refused in [
        post_selection(ann, "true", height: height),
        ann.put(selection_path(saved), selection_body("true", height: height)),
      ] {
        expect refused.status() == 400 and refused.text_at("field") == "retract_height_mm"
      }
    }

    expect ann.get("/selections").json_at("items") == "[{saved.body}]"
    expect post_selection(ann, "true", height: "null").status() == 201
  })
}

test "no filter or sort can name the retract height" {
  with_programmer(ann => {
    for height in ["", "600"] {
      expect post_selection(ann, "retract_height_mm > 0", height: height).status() == 400
      expect post_selection(ann, "true", "retract_height_mm", height).status() == 400
    }

    expect ann.get("/selections").json_at("items") == "[]"
  })
}

// ## What it does to sequences

const f12: Str = `fixture = "F12"`

test "without a retract height, a sequence shows null and retracts to its fixture's safe height" {
  with_sheet_a(ann => {
    selection = post_selection(ann, f12, "label")
    made = post_sequence(ann, selection)
    expect shows_height(ann, "/selections", selection, "null")
    expect shows_height(ann, "/sequences", made, "null")
    expect outline(made) == retracting_to("300.000")
  })
}

test "a sequence shows its selection's retract height, and its steps and sheet retract to it" {
  with_sheet_a(ann => {
    selection = post_selection(ann, f12, "label", "450.5")
    made = post_sequence(ann, selection)
    expect shows_height(ann, "/selections", selection, "450.500")
    expect shows_height(ann, "/sequences", made, "450.500")
    expect outline(made) == retracting_to("450.500") and is_current(ann, made)

    sheet = get_sheet(ann, made)
    expect sheet.body.lines()[0] == sheet_header
    expect sheet.body.lines()[2] == "2,retract,flip,450.500,,,,,,,,,,,,,"
  })
}

test "a retract height adds no retract where the wrist doesn't flip" {
  with_sheet_a(ann => {
    level = make_sequence(ann, `fixture = "F12" and wrist = "no_flip"`, "label", "500")
    expect outline(level) == "2 3" and shows_height(ann, "/sequences", level, "500.000")
  })
}

test "setting a retract height changes no fixture, and nobody else's sequence" {
  with_sheet_a_left_alone(ann => {
    (bo, plain) = (add_programmer("bo"), make_sequence(ann, f12, "label"))
    expect outline(make_sequence(bo, f12, "label", "450.5")) == retracting_to("450.500")
    expect bo.get("/fixtures/F12").json_at("safe_height_mm") == "300.000"
    expect is_current(ann, plain)
  })
}

test "a sequence keeps its retract height when its selection's is changed, cleared or deleted" {
  with_sheet_a(ann => {
    selection = post_selection(ann, f12, "label", "450.5")
    (path, first) = (selection_path(selection), post_sequence(ann, selection))
    first_sheet = get_sheet(ann, first).bytes()

    _ = ann.put(path, selection_body(f12, "label", height: "600"))
    second = post_sequence(ann, selection)
    expect outline(second) == retracting_to("600.000")
    expect shows_height(ann, "/sequences", first, "450.500") and is_current(ann, first)
    expect get_sheet(ann, first).bytes() == first_sheet

    cleared = ann.put(path, selection_body(f12, "label"))
    expect shows_height(ann, "/selections", cleared, "null")
    expect outline(post_sequence(ann, selection)) == retracting_to("300.000")

    expect ann.delete(path).status() == 204
    expect is_current(ann, first) and is_current(ann, second)
  })
}

test "raising a fixture outdates only the sequences whose retracts would then be higher" {
  with_sheet_a(ann => {
    bo = add_programmer("bo")
    plain = make_sequence(ann, f12, "label")
    raised = ["450.5", "600"].map(height => make_sequence(bo, f12, "label", height))

    _ = put_fixture(ann, "F12", 350)
    expect get_changes(ann, plain).body == changes_json(false)
    refused = get_sheet(ann, plain)
    expect refused.status() == 409 and refused.text_at("code") == "out_of_date"
    for made in raised { expect is_current(bo, made) }
  })
}

test "a sequence with its own retract height is still outdated when a seam changes" {
  with_sheet_a(ann => {
    made = make_sequence(ann, f12, "label", "450.5")
    sheet = get_sheet(ann, made).bytes()

    _ = load(add_programmer("bo"), "F12", sheet_a.replace(",120,", ",150,"))
    expect get_changes(ann, made).body == changes_json(false, changed: [id_of(ann, "W20")])
    expect get_sheet(ann, made).status() == 409
    expect get_sheet(ann, made, "?as_made=true").bytes() == sheet
  })
}

test "no retract height brings the torch below a fixture's safe height, even one raised later" {
  with_sheet_a(ann => {
    low = make_sequence(ann, "true", "label", "10")
    expect outline(low) == retracting_to("300.000") and is_current(ann, low)
    expect shows_height(ann, "/sequences", low, "10.000")

    selection = post_selection(ann, "true", "label", "450")
    made = post_sequence(ann, selection)
    _ = put_fixture(ann, "F12", 450)
    expect is_current(ann, made) and not is_current(ann, low)

    _ = ann.put("/fixtures/F12", `{"safe_height_mm":450.001}`)
    expect get_changes(ann, made).body == changes_json(false)
    expect get_sheet(ann, made).text_at("code") == "out_of_date"
    expect outline(post_sequence(ann, selection)) == retracting_to("450.001")
  })
}

test "a sequence that's made while its selection is edited retracts to the height that it shows" {
  set_time_limit(120s)
  with_sheet_a(ann => {
    bo = add_programmer("bo")
    selection = post_selection(ann, "true", "label", "400")
    plain = make_sequence(bo, "true", "label")

    _ = tasks.map_index(
      3,
      i => for round in 0..8 {
        match i {
          0 => {
            body = selection_body("true", "label", height: "{401 + round}")
            expect ann.put(selection_path(selection), body).status() == 200
          }
          1 => {
            made = post_sequence(ann, selection)
            expect outline(made) == retracting_to(made.json_at("retract_height_mm"))
            expect is_current(ann, made)
          }
          else => {
            expect outline(make_sequence(bo, "true", "label")) == retracting_to("300.000")
            expect is_current(bo, plain)
          }
        }
      },
    )
  })
}
