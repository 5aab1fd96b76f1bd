// The server starts on a database that an earlier version left, and migrates it.
import json
import keys
import sql
import server/db { Schema }
import server/scenarios
import server/test_db
import ../database
import ../helpers {
  Draft, admin, changes_json, is_current, listed_ids, outline, post_selection, post_sequence,
  search, shows_height,
}
import ../main
import ../model { sheet_header }
import ./setup { server_keys }

with scenarios, Keys, keys.KeyChecks = server_keys()

// The migrations, up to and including the first whose statement has these words.
fn migrations_through(words: Str) -> List<db.Step> {
  steps = database.Migrations.steps
  last = steps.find_where(step => step.statement().with_placeholders().contains(words))
    else panic("no migration has those words")
  steps[..last + 1]
}

fn before_random_ids() -> List<db.Step> { migrations_through("create table weld_sequence") }
fn before_labels() -> List<db.Step> { migrations_through("selection_by_age") }
fn before_retract_heights() -> List<db.Step> { migrations_through("alter table seam add label") }

test "selections are listed oldest first and sequences newest first, with those from before ids were random" {
  old_rows: [Sql] = [
    """
      insert into selection (owner_id, name, filter, sort)
      values (1, 'First', 'true', ''), (1, 'Second', 'true', '');
      insert into weld_sequence (owner_id, name, filter, sort, steps)
      values (1, 'First', 'true', '', '[]')
      """,
  ]

  test_db.run(main.main, before_random_ids(), inserts: old_rows, () => {
    var selections: List<Int> = [1, 2], sequences: List<Int> = [1]
    for _ in 0..6 {
      selection = post_selection(admin(), "true")
      selections.push(selection.int_at("id"))
      sequences.insert(0, post_sequence(admin(), selection).int_at("id"))
    }

    for (list, ids) in [("/selections", selections), ("/sequences", sequences)] {
      first = admin().get("{list}?limit=3")
      rest = admin().get("{list}?after={first.text_at("next")}")
      expect listed_ids(first) + listed_ids(rest) == ids
    }
  })
}

test "seams and sequences from before labels show an empty one" {
  old_rows: [Sql] = [
    """
      insert into fixture values ('F12', 500);
      insert into seam (
        fixture, process, start_x_mm, start_y_mm, start_z_mm, end_x_mm, end_y_mm, end_z_mm,
        travel_angle_deg, work_angle_deg, wrist)
      select 'F12', 'mig', 0, 0, 0, 40, 0, 0, 10, 45, 'flip' from generate_series(1, 2);
      insert into weld_sequence (id, owner_id, name, filter, sort, steps)
      values (1, 1, 'Old', 'id = 1', '', '[\{"action":"weld","id":1,"fixture":"F12",'
        '"process":"mig","start_x_mm":0.000,"start_y_mm":0.000,"start_z_mm":0.000,'
        '"end_x_mm":40.000,"end_y_mm":0.000,"end_z_mm":0.000,"travel_angle_deg":10.000,'
        '"work_angle_deg":45.000,"wrist":"flip","length_mm":40.000}]')
      """,
  ]

  test_db.run(main.main, before_labels(), inserts: old_rows, () => {
    expect listed_ids(search(admin(), `label = ""`)) == [1, 2]
    expect admin().get("/sequences/1").text_at("steps.0.label") == ""
    row = "1,weld,flip,,1,F12,mig,0.000,0.000,0.000,40.000,0.000,0.000,10.000,45.000,40.000,"
    expect admin().get("/sequences/1/sheet.csv").body == "{sheet_header}\r\n{row}\r\n"

    expect admin().get("/sequences/1/changes").body == changes_json(true)
    _ = admin().put("/seams/1", json.encode(Draft { wrist: :flip, label: "W10" }))
    expect admin().get("/sequences/1/changes").body == changes_json(false, changed: [1])
  })
}

test "selections and sequences from before retract heights have none, and stay current" {
  old_rows: [Sql] = [
    """
      insert into fixture values ('F12', 500);
      insert into seam (
        fixture, process, start_x_mm, start_y_mm, start_z_mm, end_x_mm, end_y_mm, end_z_mm,
        travel_angle_deg, work_angle_deg, wrist)
      select 'F12', 'mig', 0, 0, 0, 40, 0, 0, 10, 45, unnest(array['no_flip', 'flip']);
      insert into selection (id, owner_id, name, filter, sort) values (1, 1, 'Old', 'true', '');
      insert into weld_sequence (id, owner_id, name, filter, sort, steps)
      select 1, 1, 'Old', 'true', '', '[' || string_agg(
        (to_jsonb(seam) || '\{"action":"weld"}')::text,
        ',\{"action":"retract","safe_height_mm":500.000,"wrist":"flip"},' order by id) || ']'
      from seam
      """,
  ]

  test_db.run(main.main, before_retract_heights(), inserts: old_rows, () => {
    (selection, sequence) = (admin().get("/selections/1"), admin().get("/sequences/1"))
    expect shows_height(admin(), "/selections", selection, "null")
    expect shows_height(admin(), "/sequences", sequence, "null") and is_current(admin(), sequence)
    expect outline(sequence) == "1 flip@500.000 2"
    expect post_sequence(admin(), selection).json_at("steps") == sequence.json_at("steps")
  })
}
