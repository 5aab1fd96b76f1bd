// Samples, clients and requests that the tests share.
import json { Json }
import server/row_ids { Id }
import server/scenarios { Reply, TestClient, as_user }
import ./planner { Selected }
import ./seam { Seam }
import ./values { Angle, Coordinate, Wrist }

pub fn selected(id: Int, wrist: Wrist, safe_height_mm: Coordinate = 300) -> Selected {
  seam = Seam {
    id: Id(id),
    fixture: "F12",
    process: "mig",
    start_x_mm: 0,
    start_y_mm: 0,
    start_z_mm: -50,
    end_x_mm: 40,
    end_y_mm: 0,
    end_z_mm: -50,
    travel_angle_deg: 10,
    work_angle_deg: 45,
    wrist,
    length_mm: 40,
  }

  Selected { seam, safe_height_mm }
}

pub const admin_token: Str = "the admin's token for tests"

pub fn with_token(name: Str, token: Str) -> TestClient {
  as_user(name).with_header("authorization", "Bearer {token}")
}

pub fn admin() -> TestClient { with_token("admin", admin_token) }

pub fn add_programmer(name: Str) -> TestClient {
  id = admin().post("/accounts", json.object().text("name", name).finish()).int_at("id")
  with_token(name, admin().post("/accounts/{id}/token", "").text_at("token"))
}

pub fn put_fixture(client: TestClient, name: Str, safe_height_mm: Int = 500) -> Reply {
  client.put("/fixtures/{name.percent_encode()}", "\{\"safe_height_mm\":{safe_height_mm}}")
}

// A seam to send. As it stands, it's 40 mm long.
pub data Draft is Json {
  fixture: Text = "F12",
  process: Text = "mig",
  start_x_mm: Coordinate = 0,
  start_y_mm: Coordinate = 0,
  start_z_mm: Coordinate = 0,
  end_x_mm: Coordinate = 40,
  end_y_mm: Coordinate = 0,
  end_z_mm: Coordinate = 0,
  travel_angle_deg: Angle = 10,
  work_angle_deg: Angle = 45,
  wrist: Wrist = :no_flip,
  label: Text? = none,
}

pub fn post_seam(client: TestClient, draft: Draft = Draft {}) -> Reply {
  client.post("/seams", json.encode(draft))
}

pub fn search(client: TestClient, filter: Str, sort: Str = "") -> Reply {
  client.get("/seams?filter={filter.percent_encode()}&sort={sort.percent_encode()}")
}

// The retract height is JSON, and is left out if it's empty.
pub fn selection_body(
  filter: Str,
  sort: Str = "",
  name: Str = "Left side",
  height: Str = "",
) -> Text {
  body = json.object().text("name", name).text("filter", filter).text("sort", sort).finish()
  if height.is_empty() { body } else { "{body.trim_suffix("}")},\"retract_height_mm\":{height}}" }
}

pub fn post_selection(client: TestClient, filter: Str, sort: Str = "", height: Str = "") -> Reply {
  client.post("/selections", selection_body(filter, sort, height: height))
}

pub fn selection_path(selection: Reply) -> Text { "/selections/{selection.int_at("id")}" }
pub fn sequence_path(sequence: Reply) -> Text { "/sequences/{sequence.int_at("id")}" }

pub fn post_sequence(client: TestClient, selection: Reply) -> Reply {
  client.post("{selection_path(selection)}/sequences", "")
}

// Saves a selection, and asks for its sequence.
pub fn make_sequence(client: TestClient, filter: Str, sort: Str = "", height: Str = "") -> Reply {
  post_sequence(client, post_selection(client, filter, sort, height))
}

pub fn get_sheet(client: TestClient, sequence: Reply, query: Str = "") -> Reply {
  client.get("{sequence_path(sequence)}/sheet.csv{query}")
}

pub fn get_changes(client: TestClient, sequence: Reply) -> Reply {
  client.get("{sequence_path(sequence)}/changes")
}

pub fn changes_json(
  current: Bool,
  added: [Int] = [],
  changed: [Int] = [],
  removed: [Int] = [],
) -> Text {
  json.object()
    .put("current", current)
    .put("added", added)
    .put("changed", changed)
    .put("removed", removed)
    .finish()
}

// A sequence's steps in short, such as "3 flip@500.000 1", where the second is a retract.
pub fn outline(sequence: Reply) -> Text {
  var words = List<Text>()
  for step in json.parse(sequence.body).at("steps").items() {
    words.push(
      if step.at("action").text() == "weld" {
        "{step.at("id").int()}"
      } else {
        "{step.at("wrist").text()}@{step.at("safe_height_mm").json()}"
      }
    )
  }

  words.join(" ")
}

pub const cad_header: Str = "label,process,wrist,start_x_mm,start_y_mm,start_z_mm,end_x_mm,end_y_mm,end_z_mm,travel_angle_deg,work_angle_deg"

// The query begins with the fixture's name, as in "F12&dry_run=true".
pub fn load(client: TestClient, query: Str, sheet: Str) -> Reply {
  client.with_header("content-type", "text/csv").post("/imports?fixture={query}", sheet)
}
