// Clients and requests that the scenes share.
import json
import server/scenarios { Reply, TestClient, as_user }

pub const admin_token: Str = "the admin's token for tests"

fn with_token(name: Str, token: Str) -> TestClient {
  as_user(name).with_header("authorization", "Bearer {token}")
}

pub fn admin() -> TestClient { with_token("admin", admin_token) }

pub fn add_programmer(name: Str) -> TestClient {
  id = admin().post("/accounts", json.object().text("name", name).finish()).int_at("id")
  with_token(name, admin().post("/accounts/{id}/token", "").text_at("token"))
}

pub fn put_fixture(client: TestClient, name: Str, safe_height_mm: Int = 500) -> Reply {
  client.put("/fixtures/{name.percent_encode()}", "\{\"safe_height_mm\":{safe_height_mm}}")
}
