// What a test needs in order to try every route. Such a test finds the routes by itself, so it
// covers any that are added.
import json
import keys
import server/access_test { Customer }
import server/request_search
import server/scenarios { fill_in_path, served_routes }
import ../helpers {
  Draft, add_programmer, admin, get_sheet, load, make_sequence, post_seam, put_fixture,
  selection_body, sheet_a,
}
import ../values { Wrist }
import ./setup { server_keys, with_server }

with scenarios, Keys, keys.KeyChecks = server_keys()

pub fn set_up_programmer(name: Str) -> Customer {
  programmer = add_programmer(name)
  for fixture in ["F12", "spare"] { _ = put_fixture(programmer, fixture) }
  for wrist in Wrist.all { _ = post_seam(programmer, Draft { wrist }) }

  _ = load(programmer, "loaded&safe_height_mm=300", sheet_a)

  body =
    selection_body(`fixture = "F12" and process != "{name}"`, "-length_mm", "{name}'s", "650.5")
  for _ in 0..2 {
    id = programmer.post("/selections", body).int_at("id")
    _ = programmer.put("/selections/{id}", body)
    _ = programmer.post("/selections/{id}/sequences", "")
  }

  // This one stays current whatever others do to the library, so its sheet can always be tried.
  _ = get_sheet(programmer, make_sequence(programmer, "false"))

  for list in ["/selections", "/sequences"] {
    _ = programmer.get("{list}?after={programmer.get("{list}?limit=1").text_at("next")}")
  }

  Customer { people: [programmer], staff: [admin()], staff_only: ["/accounts/*"] }
}

// A request to each route that needs a token. Each is well formed, so it reaches the database.
pub fn every_request() -> List<(Text, Text, Text)> {
  routes = served_routes().filter(((_, pattern)) => pattern != "/healthz")
  routes.map(((method, pattern)) => {
    body: Text = match pattern {
      "/accounts" => `{"name":"New"}`
      "/fixtures/:name*" => `{"safe_height_mm":600}`
      "/seams" | "/seams/:id" => json.encode(Draft {})
      "/selections" | "/selections/:id" => selection_body("true")
      "/imports" => sheet_a + "\n".repeat(65_536)
      else => "\{}"
    }

    query = if pattern == "/imports" { "?fixture=F12" } else { "" }
    (method, fill_in_path(pattern, ["2"])[0] + query, if method == "GET" { "" } else { body })
  })
}

test "no request breaks a rule or gets a 500" (seed: request_search.Seed) {
  set_time_limit(5m)
  request_search.run(with_server, seed, set_up_programmer)
}
