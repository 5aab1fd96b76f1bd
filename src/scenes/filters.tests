// What filters pick, and how sorts order it.
import keys
import random
import server/scenarios { Reply, TestClient }
import ../helpers {
  Draft, expect_400, get_sheet, is_current, listed_ids, make_sequence, outline, post_seam,
  post_selection, post_sequence, retracting_to, search, selection_body, selection_path,
}
import ../model
import ./against_model { compare_with_model, fill_library }
import ./setup { add_five_seams, server_keys, tamper, with_programmer, with_sheet_a_left_alone }

with scenarios, Keys, keys.KeyChecks = server_keys()

test "a filter picks seams, and a sort orders them with ties by rising id" {
  with_programmer(ann => {
    add_five_seams(ann)
    for (filter, sort, ids) in [
      ("", "", "1 2 3 4 5"),
      (`fixture = "F12" and process = "mig" and length_mm >= 40`, "length_mm", "5 1"),
      (`wrist = "flip" or safe_height_mm > 500`, "", "3 4 5"),
      ("", "-length_mm", "1 3 4 5 2"),
      ("", "wrist,-length_mm", "3 5 1 4 2"),
      ("", "-fixture", "4 1 2 3 5"),
      ("", "fixture,-id", "5 3 2 1 4"),
      (`fixture = "F12' or '1' = '1"`, "", ""),
    ] {
      expect listed_ids(search(ann, filter, sort)).map(id => "{id}").join(" ") == ids
    }

    next = ann.get("/seams?sort=-length_mm&limit=2").text_at("next")
    expect listed_ids(ann.get("/seams?sort=-length_mm&after={next}")) == [4, 5, 2]
  })
}

test "only contains, starts_with and like ignore case, and only in ASCII letters" {
  with_programmer(ann => {
    for process in ["mig", "MIG", "Pulsed Mig", "m_g 5%", "Ätz", "ätz"] {
      expect post_seam(ann, Draft { process }).status() == 201
    }

    for (filter, ids) in [
      (`process = "mig"`, "1"),
      (`process in ("MIG", "ätz")`, "2 6"),
      (`process not in ("MIG", "ätz")`, "1 3 4 5"),
      (`process contains "mIg"`, "1 2 3"),
      (`process starts_with "mIg"`, "1 2"),
      (`process like "mIg"`, "1 2"),
      (`process like "%M_G"`, "1 2 3"),
      (`process like "_TZ"`, "5 6"),
      (`process starts_with "äTZ"`, "6"),
      (`process contains "Ä"`, "5"),
      (`process contains "_" or process starts_with "%"`, "4"),
      (`process not like "m%"`, "3 5 6"),
      (`not process contains "MIG" and id < 6`, "4 5"),
      (`id = 1 or id = 2 and id = 3`, "1"),
    ] {
      expect outline(make_sequence(ann, filter)) == ids
    }

    expect outline(make_sequence(ann, "true", "process")) == "2 3 4 1 5 6"
  })
}

test "filters and sorts use the rounded length" {
  with_programmer(ann => {
    for (draft, length) in [
      (Draft { end_y_mm: 0.2, end_z_mm: 0.001 }, "40.001"),    // just over 40.0005
      (Draft { end_y_mm: 0.2 }, "40.000"),                     // just under it
      (Draft { end_x_mm: 39.999, end_y_mm: 0.25 }, "40.000"),  // 39.9998
      (Draft { end_x_mm: 39.999, end_y_mm: 0.1 }, "39.999"),
      (Draft { end_x_mm: 900_000, end_y_mm: 30, end_z_mm: 0.001 }, "900000.001"),
      (Draft { end_x_mm: 900_000, end_y_mm: 30 }, "900000.000"),
    ] {
      expect post_seam(ann, draft).json_at("length_mm") == length
    }

    expect outline(make_sequence(ann, "length_mm = 40")) == "2 3"
    expect outline(make_sequence(ann, "length_mm >= 40", "length_mm")) == "2 3 1 6 5"
    expect outline(make_sequence(ann, "true", "-length_mm")) == "5 6 1 2 3 4"

    // A filter's own number isn't rounded.
    expect outline(make_sequence(ann, "length_mm < 40.0004")) == "2 3 4"
    expect outline(make_sequence(ann, "length_mm = 40.0004 or id < 1.4")) == "1"
  })
}

test "a filter or a sort that makes no sense is refused" {
  with_programmer(ann => {
    for filter in [
      "fixture =",
      "colour = 1",
      `length_mm = "long"`,
      "(".repeat(2000),
      `process = "\0"`,
    ] {
      expect search(ann, filter).status() == 400
    }

    for sort in ["colour", "id desc", "id; drop table seam", ","] {
      expect search(ann, "", sort).status() == 400
    }
  })
}

test "each field filters and sorts as it does in a plain model" {
  set_time_limit(120s)
  with_programmer(ann => {
    var rng = random.new(1)
    library = fill_library(ann, edit rng)
    for field in model.Field.all {
      for request in model.requests_about(field, library) {
        compare_with_model(ann, request, library)
      }
    }
  })
}

// ## Mistyped wrists

// Tries the filter wherever one can be sent. The selection has to be left as it is.
fn expect_bad_wrist(client: TestClient, selection: Reply, filter: Str) {
  selections = client.get("/selections").body
  for refusal in [
    post_selection(client, filter),
    client.put(selection_path(selection), selection_body(filter)),
    search(client, filter),
  ] {
    expect_400(refusal, naming: "flip or no_flip")
  }

  expect client.get("/selections").body == selections
}

// Gives a selection a filter that an earlier version would have saved.
fn force_filter(selection: Reply, filter: Str) {
  tamper("update selection set \"filter\" = {filter} where id = {selection.int_at("id")}")
}

test "a filter with a mistyped wrist is refused" {
  with_sheet_a_left_alone(ann => {
    saved = post_selection(ann, "true")
    for filter in [
      `wrist in ("flip", "no-flip")`,
      `wrist != "noflip"`,
      `"flop" = wrist`,
      `fixture = "F12" and not (wrist = "Flip")`,
      `wrist not in ('flop')`,
      "true or `wrist` = ''",
      "not ".repeat(90) + `wrist = "flop"`,
    ] {
      expect_bad_wrist(ann, saved, filter)
    }

    expect listed_ids(search(ann, `wrist in ("flip", "no_flip")`)) == [1, 2, 3]
    expect listed_ids(search(ann, `wrist contains "no"`)) == [2, 3]
    expect listed_ids(search(ann, `wrist != process and wrist != null`)) == [1, 2, 3]
    expect make_sequence(ann, `process = "laser"`).json_at("steps") == "[]"
  })
}

test "a selection and a sequence that were saved with a mistyped wrist still work" {
  with_sheet_a_left_alone(ann => {
    (selection, filter) = (post_selection(ann, "true", "label"), `wrist != "noflip"`)
    plain = post_sequence(ann, selection)
    force_filter(selection, filter)
    tamper("""
      insert into weld_sequence (id, owner_id, name, filter, sort, steps)
      select 1, owner_id, name, {filter}, sort, steps from weld_sequence
      """)

    old_sequence = ann.get("/sequences/1")
    for (list, shown) in [
      ("/selections", ann.get(selection_path(selection))),
      ("/sequences", old_sequence),
    ] {
      expect shown.text_at("filter") == filter and listed_ids(ann.get(list)).has(shown.int_at("id"))
    }

    expect is_current(ann, old_sequence)
    expect get_sheet(ann, old_sequence).bytes() == get_sheet(ann, plain).bytes()
    expect outline(post_sequence(ann, selection)) == retracting_to("300.000")

    // Saving it again is refused, as it would be for a new one.
    expect_bad_wrist(ann, selection, filter)
  })
}

test "a new filter is refused exactly when it mistypes a wrist, and a saved one still runs" (
  seed: u32,
) {
  set_time_limit(120s)
  with_programmer(ann => {
    var rng = random.new(seed)
    library = fill_library(ann, edit rng)
    saved = post_selection(ann, "true")
    for _ in 0..40 {
      request = model.any_request_about_wrists(edit rng)
      if request.mistypes_a_wrist() {
        expect_bad_wrist(ann, saved, request.filter())
        force_filter(saved, request.filter())
      } else {
        expect search(ann, request.filter()).status() == 200
        expect post_selection(ann, request.filter()).status() == 201
        expect ann.put(selection_path(saved), selection_body(request.filter())).status() == 200
      }

      made = post_sequence(ann, saved)
      expect made.json_at("steps") == request.steps_json(library) and is_current(ann, made)
    }
  })
}
