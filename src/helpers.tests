// The samples, clients and requests that the tests share, and ways to read the replies.
import json { Json }
import server/row_ids { Id }
import server/scenarios { Reply, TestClient, as_user }
import ./planner { Selected }
import ./seam { Seam }
import ./values { Angle, Coordinate, Wrist }

// ## Samples

pub fn selected(id: Int, wrist: Wrist, safe_height_mm: Coordinate = 300) -> Selected {
  seam = Seam {
    id: Id(id),
    fixture: "F12",
    process: "mig",
    start_x_mm: 0,
    start_y_mm: 0,
    start_z_mm: -50,
    end_x_mm: 40,
    end_y_mm: 0,
    end_z_mm: -50,
    travel_angle_deg: 10,
    work_angle_deg: 45,
    wrist,
    length_mm: 40,
  }

  Selected { seam, safe_height_mm }
}

// A seam to send. As it stands, it's 40 mm long.
pub data Draft is Json {
  fixture: Text = "F12",
  process: Text = "mig",
  start_x_mm: Coordinate = 0,
  start_y_mm: Coordinate = 0,
  start_z_mm: Coordinate = 0,
  end_x_mm: Coordinate = 40,
  end_y_mm: Coordinate = 0,
  end_z_mm: Coordinate = 0,
  travel_angle_deg: Angle = 10,
  work_angle_deg: Angle = 45,
  wrist: Wrist = :no_flip,
  label: Text? = none,
}

pub const cad_header: Str = "label,process,wrist,start_x_mm,start_y_mm,start_z_mm,end_x_mm,end_y_mm,end_z_mm,travel_angle_deg,work_angle_deg"

pub const sheet_a: Text = """
  {cad_header}
  W20,mig,flip,0,80,20,120,80,20,10,-45
  W10,mig,no_flip,0,0,20,50,0,20,10,45
  W30,mig,no_flip,0,160,20,30,200,20,10,45

  """

pub const sheet_b: Text = """
  \u{feff}wrist,label,note,process,start_x_mm,start_y_mm,start_z_mm,end_x_mm,end_y_mm,end_z_mm,travel_angle_deg,work_angle_deg
  no_flip,W10,"as before, checked",mig,-1.2E-14,0,20,50.0004,0,20,10,45
  flip,W20,longer,mig,0,80,20,150.0005,80,20,10,-45.0005
  flip,W40,,tig,0,240,20,0,240,99.9996,0,90

  """.replace("\n", "\r\n")

// These load each sheet into F12, with a safe height that suits it.
pub const query_a: Str = "F12&safe_height_mm=300"
pub const query_b: Str = "F12&safe_height_mm=120"

// ## Clients

pub const admin_token: Str = "the admin's token for tests"

pub fn with_token(name: Str, token: Str) -> TestClient {
  as_user(name).with_header("authorization", "Bearer {token}")
}

pub fn admin() -> TestClient { with_token("admin", admin_token) }

pub fn add_programmer(name: Str) -> TestClient {
  id = admin().post("/accounts", json.object().text("name", name).finish()).int_at("id")
  with_token(name, admin().post("/accounts/{id}/token", "").text_at("token"))
}

// ## Requests

pub fn put_fixture(client: TestClient, name: Str, safe_height_mm: Int = 500) -> Reply {
  client.put("/fixtures/{name.percent_encode()}", "\{\"safe_height_mm\":{safe_height_mm}}")
}

pub fn post_seam(client: TestClient, draft: Draft = Draft {}) -> Reply {
  client.post("/seams", json.encode(draft))
}

pub fn search(client: TestClient, filter: Str, sort: Str = "") -> Reply {
  client.get("/seams?filter={filter.percent_encode()}&sort={sort.percent_encode()}")
}

// The retract height is JSON, and is left out if it's empty.
pub fn selection_body(
  filter: Str,
  sort: Str = "",
  name: Str = "Left side",
  height: Str = "",
) -> Text {
  body = json.object().text("name", name).text("filter", filter).text("sort", sort).finish()
  if height.is_empty() { body } else { "{body.trim_suffix("}")},\"retract_height_mm\":{height}}" }
}

pub fn post_selection(client: TestClient, filter: Str, sort: Str = "", height: Str = "") -> Reply {
  client.post("/selections", selection_body(filter, sort, height: height))
}

pub fn selection_path(selection: Reply) -> Text { "/selections/{selection.int_at("id")}" }
pub fn sequence_path(sequence: Reply) -> Text { "/sequences/{sequence.int_at("id")}" }

pub fn post_sequence(client: TestClient, selection: Reply) -> Reply {
  client.post("{selection_path(selection)}/sequences", "")
}

// Saves a selection, and asks for its sequence.
pub fn make_sequence(client: TestClient, filter: Str, sort: Str = "", height: Str = "") -> Reply {
  post_sequence(client, post_selection(client, filter, sort, height))
}

pub fn get_sheet(client: TestClient, sequence: Reply, query: Str = "") -> Reply {
  client.get("{sequence_path(sequence)}/sheet.csv{query}")
}

pub fn get_changes(client: TestClient, sequence: Reply) -> Reply {
  client.get("{sequence_path(sequence)}/changes")
}

// The query begins with the fixture's name, as in "F12&dry_run=true".
pub fn load(client: TestClient, query: Str, sheet: Str) -> Reply {
  client.with_header("content-type", "text/csv").post("/imports?fixture={query}", sheet)
}

// ## Reading replies

pub fn changes_json(
  current: Bool,
  added: [Int] = [],
  changed: [Int] = [],
  removed: [Int] = [],
) -> Text {
  json.object()
    .put("current", current)
    .put("added", added)
    .put("changed", changed)
    .put("removed", removed)
    .finish()
}

// A sequence's steps in short, such as "3 flip@500.000 1", where the second is a retract.
pub fn outline(sequence: Reply) -> Text {
  var words = List<Text>()
  for step in json.parse(sequence.body).at("steps").items() {
    words.push(
      if step.at("action").text() == "weld" {
        "{step.at("id").int()}"
      } else {
        "{step.at("wrist").text()}@{step.at("safe_height_mm").json()}"
      }
    )
  }

  words.join(" ")
}

// The outline of all of sheet_a's seams by label, if they were the first in the library.
pub fn retracting_to(height: Str) -> Text { "2 flip@{height} 1 no_flip@{height} 3" }

pub fn listed_ids(page: Reply) -> List<Int> {
  List.filled_by(page.int_at("items.size"), i => page.int_at("items.{i}.id"))
}

// A refused load's problems in short, such as "3:wrist 5:label".
pub fn problems_in(refusal: Reply) -> Text {
  expect refusal.status() == 422 and not refusal.text_at("error").is_empty()
  words = List.filled_by(refusal.int_at("problems.size"), i => {
    expect not refusal.text_at("problems.{i}.error").is_empty()
    "{refusal.int_at("problems.{i}.line")}:{refusal.text_at("problems.{i}.column")}"
  })

  words.join(" ")
}

pub fn expect_400(refusal: Reply, naming: Str) {
  expect refusal.status() == 400 and refusal.text_at("error").contains(naming)
}

pub fn expect_field(refusal: Reply, field: Str) {
  expect refusal.status() == 400 and refusal.text_at("field") == field
}

// ## Asking what the server has now

pub fn id_of(client: TestClient, label: Str) -> Int {
  search(client, "fixture = \"F12\" and label = \"{label}\"").int_at("items.0.id")
}

// Every fixture and seam.
pub fn library_text(client: TestClient) -> Text {
  client.get("/fixtures").body + client.get("/seams").body
}

pub fn is_current(client: TestClient, sequence: Reply) -> Bool {
  get_changes(client, sequence).body == changes_json(true)
    and get_sheet(client, sequence).status() == 200
}

// The heights that a selection or a sequence shows: in the reply given, by its id, and in its list.
fn heights_shown(client: TestClient, list: Str, reply: Reply) -> List<Text> {
  (id, page) = (reply.int_at("id"), client.get(list))
  at = listed_ids(page).find(id) else panic("it isn't listed")
  [
    reply.json_at("retract_height_mm"),
    client.get("{list}/{id}").json_at("retract_height_mm"),
    page.json_at("items.{at}.retract_height_mm"),
  ]
}

pub fn shows_height(client: TestClient, list: Str, reply: Reply, height: Str) -> Bool {
  heights_shown(client, list, reply).all(shown => shown == height)
}
