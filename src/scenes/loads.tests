// Loading a fixture from its CAD sheet. ../cad_sheet.tests has the details of reading one.
import json
import keys
import random
import tasks
import server/scenarios { Reply, TestClient, anonymous, wait }
import ../helpers {
  Draft, add_programmer, admin, cad_header, get_changes, get_sheet, id_of, is_current, library_text,
  listed_ids, load, make_sequence, outline, post_seam, post_selection, post_sequence, problems_in,
  put_fixture, query_a, query_b, retracting_to, search, sheet_a, sheet_b,
}
import ../model
import ./against_model { compare_with_model, fill_library }
import ./setup {
  server_keys, tamper, while_locked, with_programmer, with_server, with_sheet_a,
  with_sheet_a_left_alone, with_sheet_b,
}

with scenarios, Keys, keys.KeyChecks = server_keys()

// Adds a last column to sheet_a. Its rows are W20, W10 and W30.
fn sheet_a_with(name: Str, cells: [Str]) -> Text {
  lines = sheet_a.lines()
  "{lines[0]},{name}\n" + List.filled_by(3, row => "{lines[row + 1]},{cells[row]}\n").join("")
}

const no_difference: Str = `{"added":[],"changed":[],"removed":[],"unchanged":3}`

// ## What a load does

test "a first load needs a safe height, and then creates the fixture" {
  with_server(() => {
    ann = add_programmer("ann")
    expect load(ann, "F12", sheet_a).status() == 404
    first = load(ann, query_a, sheet_a)
    expect first.status() == 200
    expect first.body == `{"added":["W10","W20","W30"],"changed":[],"removed":[],"unchanged":0}`
  })
}

test "new seams get rising ids in the order of their rows" {
  with_sheet_a(ann => {
    expect ["W20", "W10", "W30"].map(label => id_of(ann, label)) == [1, 2, 3]
  })
}

test "loading the same sheet again changes nothing" {
  with_sheet_a_left_alone(ann => { expect load(ann, "F12", sheet_a).body == no_difference })
}

// It has no label, and is above the safe height that query_b gives.
const high_seam = Draft { start_z_mm: 150, end_z_mm: 150 }

// The report for sheet_b, if F12 has sheet_a and the high seam.
const report_of_b: Str = `{"added":["W40"],"changed":["W20"],"removed":["","W30"],"unchanged":1}`

test "a revision leaves just its rows and its safe height, and a row keeps its seam's id" {
  with_sheet_a(ann => {
    (bo, w10, w20) = (add_programmer("bo"), id_of(ann, "W10"), id_of(ann, "W20"))
    expect post_seam(bo, high_seam).status() == 201
    expect load(bo, query_b, sheet_b).body == report_of_b
    expect bo.get("/fixtures/F12").json_at("safe_height_mm") == "120.000"
    expect listed_ids(search(bo, "true", "label")) == [w10, w20, id_of(bo, "W40")]
  })
}

test "a dry run gives the revision's report, and changes nothing" {
  with_sheet_a(_ => {
    bo = add_programmer("bo")
    expect post_seam(bo, high_seam).status() == 201
    unrevised = library_text(bo)
    expect load(bo, "{query_b}&dry_run=true", sheet_b).body == report_of_b
    expect library_text(bo) == unrevised
  })
}

test "a dry run shows what a file that was cut short would change and remove" {
  with_sheet_a_left_alone(ann => {
    cut_short = sheet_a.lines()[..3].join("\n").trim_suffix("5")
    expect load(ann, "F12&dry_run=true", cut_short).body
      == `{"added":[],"changed":["W10"],"removed":["W30"],"unchanged":1}`
  })
}

test "a dry run shows the row that ditto marks would swallow" {
  with_sheet_a_left_alone(ann => {
    expect load(ann, "F12&dry_run=true", sheet_a_with("note", ["fillet", `"`, `"`])).body
      == `{"added":[],"changed":[],"removed":["W30"],"unchanged":2}`
  })
}

test "a CAD sheet's retract_height_mm column is ignored" {
  with_sheet_a_left_alone(ann => {
    expect load(ann, "F12", sheet_a_with("retract_height_mm", ["600"; 3])).body == no_difference
    expect outline(make_sequence(ann, `fixture = "F12"`, "label")) == retracting_to("300.000")
  })
}

test "a CAD sheet's numbers are saved rounded, with halves away from zero" {
  with_sheet_b(ann => {
    longer = ann.get("/seams/{id_of(ann, "W20")}")
    expect longer.json_at("end_x_mm") == "150.001" and longer.json_at("work_angle_deg") == "-45.001"
    new = ann.get("/seams/{id_of(ann, "W40")}")
    expect new.json_at("end_z_mm") == "100.000" and new.json_at("length_mm") == "80.000"
  })
}

// What the library has to be after a load. Only the new seams' ids are taken from the server.
fn after_load(client: TestClient, rows: [Draft], library: [model.Stored]) -> List<model.Stored> {
  newest = library.map(seam => seam.id).max() else 0
  var new_ids = listed_ids(search(client, "id > {newest}", "-id"))
  var loaded = library.filter(seam => seam.draft.fixture != rows[0].fixture)
  for draft in rows {
    id = library.first_where(seam => model.is_for(draft, seam))?.id
      else new_ids.pop()
      else panic("a new row has no seam")
    loaded.push(model.Stored { id, draft })
  }

  loaded
}

test "loads, and what they do to sequences, match a plain model's" (seed: u32) {
  set_time_limit(120s)
  with_programmer(ann => {
    var rng = random.new(seed), library = fill_library(ann, edit rng)
    for _ in 0..10 {
      (request, earlier) = (model.any_request(edit rng, library), copy library)
      made = make_sequence(ann, request.filter(), request.sort(), request.height())

      fixture = model.fixtures[rng.below(model.fixtures.size)].0
      rows = model.any_revision(edit rng, fixture, library)
      (query, sheet) = (fixture.percent_encode(), model.cad_sheet(edit rng, rows))
      too_high = model.too_high(rows)
      if not too_high.is_empty() {
        expect problems_in(load(ann, query, sheet)) == too_high.join(" ")
        compare_with_model(ann, model.every_seam(), library)
        continue
      }

      expect load(ann, "{query}&dry_run=true", sheet).body == model.load_report(rows, library)
      expect load(ann, query, sheet).body == model.load_report(rows, library)
      library = after_load(ann, rows, library)
      compare_with_model(ann, model.every_seam(), library)
      expect get_changes(ann, made).body == request.changes_json(earlier, library)

      loaded = library_text(ann)
      expect load(ann, query, sheet).int_at("unchanged") == rows.size
      expect library_text(ann) == loaded
    }
  })
}

// ## Loads that are refused

// Sends the sheet as a load and as a dry run. Neither may change the library or outdate a sequence.
fn expect_problems(client: TestClient, query: Str, sheet: Str, problems: Str) {
  (library, made) = (library_text(client), make_sequence(client, `fixture = "F12"`, "label"))
  for dry_run in ["", "&dry_run=true"] {
    expect problems_in(load(client, "{query}{dry_run}", sheet)) == problems
  }

  expect library_text(client) == library and is_current(client, made)
}

test "a seam that's rounded up to the load's safe height is refused" {
  with_sheet_b(ann => expect_problems(ann, "F12&safe_height_mm=100", sheet_b, "4:end_z_mm"))
}

test "a bad sheet's problems are all reported, by line and then from left to right" {
  bad = sheet_a
    .replace("\nW20,mig,flip", "\n\nW20,mig,flop")
    .replace("-45", "400")
    .replace("W30", "W10")
  with_sheet_b(ann => expect_problems(ann, "F12", bad, "3:wrist 3:work_angle_deg 5:label"))
}

test "a row of bare commas has a problem in each column" {
  problems = cad_header.split(',').map(column => "5:{column}").join(" ")
  with_sheet_a(ann => expect_problems(ann, "F12", "{sheet_a}{",".repeat(10)}\n", problems))
}

test "a sheet with no rows is refused" {
  with_sheet_b(ann => expect_problems(ann, "F12", cad_header, "1:"))
}

test "a load that's refused or only tried creates no fixture" {
  with_server(() => {
    empty = library_text(admin())
    for (query, sheet, status) in [
      ("F12&dry_run=true", sheet_a, 404),
      ("F12", "", 404),
      ("{query_a}&dry_run=true", sheet_a, 200),
      ("F12&safe_height_mm=20", sheet_a, 422),
      ("F12&safe_height_mm=300.0001", sheet_a, 400),
      ("F12&safe_height_mm=1000001", sheet_a, 400),
      ("F12&safe_height_mm=", sheet_a, 400),
      ("{query_a}&dry_run=", sheet_a, 400),
      ("{query_a}&dry_run=maybe", sheet_a, 400),
      ("%3DF12&safe_height_mm=300", sheet_a, 400),
    ] {
      expect load(admin(), query, sheet).status() == status
    }

    expect load(anonymous(), query_a, sheet_a).status() == 401
    expect library_text(admin()) == empty
  })
}

test "a load accepts just the fixture names that a path does" {
  with_server(() => {
    parts: List<Str> = ["", "/", `\`, ";", ".", "..", "b", "?", "%2e"]
    for first in parts[..4] {
      for (second, third) in parts.flat_map(a => parts.map(b => (a, b))) {
        name = "a{first}{second}{third}"
        tried = load(admin(), "{name.percent_encode()}&safe_height_mm=300&dry_run=true", sheet_a)
        expect (copy name, tried.status()) == (copy name, put_fixture(admin(), name).status())
      }
    }
  })
}

// The last cell is a note, which can be filled out.
const just_below_500: Text = "{cad_header},note\nW1,mig,flip,0,0,0,0,0,499.999,0,0,"

test "a sheet can have 4 MiB" {
  with_programmer(ann => {
    largest = just_below_500 + "x".repeat((4 << 20) - just_below_500.size)
    expect load(ann, "F12", largest + "x").status() == 413
    expect load(ann, "F12", largest).json_at("added") == `["W1"]`
  })
}

test "without a safe height, a load's rows are checked against the one that the fixture has" {
  with_programmer(ann => {
    expect load(ann, "F12", just_below_500).json_at("added") == `["W1"]`
    expect problems_in(load(ann, "F12", just_below_500.replace("499.999", "500"))) == "2:end_z_mm"
  })
}

test "a sheet's safe heights have to be the one that the load leaves" {
  with_sheet_a_left_alone(ann => {
    sheet = sheet_a_with("safe_height_mm", ["500", "", "5.000004E2"])
    expect problems_in(load(ann, "F12", sheet)) == "2:safe_height_mm 4:safe_height_mm"
    expect load(ann, "F12&safe_height_mm=500&dry_run=true", sheet).body == no_difference
    expect load(ann, "F13", sheet).status() == 404

    as_it_is = sheet_a_with("safe_height_mm", ["", "300", ""])
    expect problems_in(load(ann, "F12&safe_height_mm=500", as_it_is)) == "3:safe_height_mm"
    expect load(ann, "F12", as_it_is).body == no_difference
  })
}

test "another fixture's sheet is refused however its column is headed" {
  with_sheet_a_left_alone(ann => {
    for name in ["Fixture", " FIXTURE "] {
      expect problems_in(load(ann, "F12", sheet_a_with(name, ["F12", "F13", "F12"]))) == "3:fixture"
    }

    own = sheet_a_with("Fixture", ["F12"; 3]).replace("label", "Label")
    expect load(ann, "F12", own).body == no_difference
    twice = sheet_a_with("fixture,Fixture", ["F12,F12"; 3])
    expect problems_in(load(ann, "F12", twice)) == "1:fixture"
  })
}

test "a sequence's own sheet doesn't load" {
  with_sheet_a_left_alone(ann => {
    for filter in [`fixture = "F12" and wrist = "no_flip"`, `fixture = "F12"`] {
      refusal = load(ann, "F12", get_sheet(ann, make_sequence(ann, filter, "label")).body)
      expect problems_in(refusal) == "1:" and refusal.text_at("code") == "bad_sheet"
      expect refusal.text_at("problems.0.error").contains("a sequence's sheet")
    }

    for name in ["step", "action"] {
      expect load(ann, "F12", sheet_a_with(name, ["1", "2", "3"])).body == no_difference
    }
  })
}

test "no sheet that the server sends can be loaded" (seed: u32) {
  set_time_limit(120s)
  with_programmer(ann => {
    var rng = random.new(seed)
    library = fill_library(ann, edit rng)
    filled = library_text(ann)
    for _ in 0..15 {
      request = model.any_request(edit rng, library)
      made = make_sequence(ann, request.filter(), request.sort(), request.height())
      fixture = model.fixtures[rng.below(model.fixtures.size)].0
      expect problems_in(load(ann, fixture.percent_encode(), get_sheet(ann, made).body)) == "1:"
    }

    expect library_text(ann) == filled
  })
}

// ## Loads that overlap or fail

// A sequence's steps without their ids, which tell the two revisions apart.
fn revision_in(sequence: Reply) -> Text {
  words = json.parse(sequence.body).at("steps").items().map(step => {
    if step.at("action").text() == "retract" { return "{step.at("safe_height_mm").json()}" }
    "{step.at("label").text()}:{step.at("length_mm").json()}"
  })

  words.join(" ")
}

const revision_a: Str = "W10:50.000 300.000 W20:120.000 300.000 W30:50.000"
const revision_b: Str = "W10:50.000 120.000 W20:150.001 W40:80.000"

test "no sequence mixes two revisions while programmers load them at once" {
  set_time_limit(120s)
  with_sheet_a(ann => {
    (bo, cy) = (add_programmer("bo"), add_programmer("cy"))
    selection = post_selection(ann, "true", "label")
    first = post_sequence(ann, selection)
    first_sheet = get_sheet(ann, first).bytes()

    _ = tasks.map_index(
      4,
      i => for _ in 0..8 {
        match i {
          0 => expect load(bo, query_b, sheet_b).status() == 200
          1 => expect load(cy, query_a, sheet_a).status() == 200
          2 => expect [revision_a, revision_b].has(revision_in(post_sequence(ann, selection)))
          else => {
            sheet = get_sheet(ann, first)
            expect sheet.status() == 409 or sheet.bytes() == first_sheet
          }
        }
      },
    )

    expect [revision_a, revision_b].has(revision_in(post_sequence(ann, selection)))
  })
}

test "of two first loads at once, the later one revises the earlier" {
  with_server(() => {
    (ann, bo) = (add_programmer("ann"), add_programmer("bo"))
    (a, b) = tasks.all(() => load(ann, query_a, sheet_a), () => load(bo, query_b, sheet_b))
    expect (a.int_at("unchanged"), b.int_at("unchanged")) is (0, 1) | (1, 0)
    expect revision_in(make_sequence(ann, "true", "label"))
      == if a.int_at("unchanged") == 1 { revision_a } else { revision_b }
  })
}

test "a load isn't refused because a seam is given one of its labels at the same time" {
  with_programmer(ann => {
    bo = add_programmer("bo")
    delay = Duration.from_ms(each(0..4))
    (loaded, posted) = tasks.all(
      () => load(ann, query_a, sheet_a),
      () => {
        wait(delay)
        post_seam(bo, Draft { label: "W10" })
      },
    )

    expect (posted.status(), loaded.int_at("changed.size")) is (201, 1) | (409, 0)
    expect revision_in(make_sequence(ann, "true", "label")) == revision_a
  })
}

test "a load starts again if a seam that it would update goes or is relabelled meanwhile" {
  with_sheet_a(ann => {
    bo = add_programmer("bo")
    (path, is_deleted) = ("/seams/{id_of(ann, "W20")}", each(true, false))

    // In a small table Postgres would see a conflict anyway, as the rows share their index pages.
    _ = put_fixture(ann, "other")
    tamper("""
      insert into seam (
        fixture, process, start_x_mm, start_y_mm, start_z_mm, end_x_mm, end_y_mm, end_z_mm,
        travel_angle_deg, work_angle_deg, wrist)
      select 'other', 'mig', 0, 0, 0, 40, 0, 0, 10, 45, 'flip' from generate_series(1, 2000)
      """)

    // The load reads the seams, and then has to wait to save the fixture.
    while_locked("lock table fixture in share mode", 1s, () => {
      (loaded, _) = tasks.all(
        () => load(ann, query_b, sheet_b),
        () => {
          wait(200ms)
          if is_deleted {
            expect bo.delete(path).status() == 204
          } else {
            expect bo.put(path, json.encode(Draft { label: "W21" })).status() == 200
          }
        },
      )

      expect loaded.json_at("added") == `["W20","W40"]` and loaded.json_at("changed") == "[]"
    })

    expect revision_in(make_sequence(ann, `fixture = "F12"`, "label")) == revision_b
  })
}

test "a load that the database refuses partway leaves nothing behind" {
  with_sheet_a(ann => {
    unrevised = library_text(ann)
    tamper("alter table seam add check (label <> 'W40')")
    expect load(ann, query_b, sheet_b).status() == 400
    expect library_text(ann) == unrevised
  })
}

test "a load is whole or not done after a crash or a lost reply, and a retry gets its report" {
  set_time_limit(120s)
  with_sheet_a(ann => {
    retrying = ann.with_header("idempotency-key", "k")
    _ = simulate(only: [:crash, :lost_reply], () => load(retrying, query_b, sheet_b))
    expect [revision_a, revision_b].has(revision_in(make_sequence(ann, "true", "label")))

    report = `{"added":["W40"],"changed":["W20"],"removed":["W30"],"unchanged":1}`
    expect load(retrying, query_b, sheet_b).body == report
    expect revision_in(make_sequence(ann, "true", "label")) == revision_b
  })
}

test "a dry run or a bad sheet doesn't use up an idempotency key" {
  with_programmer(ann => {
    retrying = ann.with_header("idempotency-key", "k")
    expect load(retrying, "F12", cad_header).status() == 422
    tried = load(retrying, "F12&dry_run=true", sheet_a)
    expect tried.status() == 200 and load(retrying, "F12", sheet_a).body == tried.body
  })
}
