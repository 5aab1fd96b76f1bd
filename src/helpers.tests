// Clients and requests that the scenes share.
import server/scenarios { Reply, TestClient, as_user }

pub const admin_token: Str = "the admin's token for tests"

pub fn with_token(name: Str, token: Str) -> TestClient {
  as_user(name).with_header("authorization", "Bearer {token}")
}

pub fn admin() -> TestClient { with_token("admin", admin_token) }

pub fn put_fixture(client: TestClient, name: Str, safe_height_mm: Int = 500) -> Reply {
  client.put("/fixtures/{name.percent_encode()}", "\{\"safe_height_mm\":{safe_height_mm}}")
}
