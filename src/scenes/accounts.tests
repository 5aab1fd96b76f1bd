// Accounts and their tokens.
import keys
import tasks
import server/scenarios { wait }
import ../helpers { admin, load, put_fixture, sheet_a, with_token }
import ./every_route { every_request }
import ./setup { server_keys, while_tables_are_locked, with_programmer, with_server }

with scenarios, Keys, keys.KeyChecks = server_keys()

test "only an admin hands out tokens, and a new token ends the last one" {
  with_programmer(ann => {
    expect ann.post("/accounts", `{"name":"eve","role":"admin"}`).status() == 403
    expect ann.post("/accounts/2/token", "").status() == 403
    expect admin().post("/accounts/3/token", "").status() == 404
    expect admin().post("/accounts/2/token", "").status() == 201
    expect put_fixture(ann, "F12").status() == 401
  })
}

test "a new token for the first admin doesn't end ADMIN_TOKEN" {
  with_server(() => {
    second = with_token("second", admin().post("/accounts/1/token", "").text_at("token"))
    expect second.get("/seams").status() == 200 and admin().get("/seams").status() == 200
    expect admin().post("/accounts/1/token", "").status() == 201
    expect second.get("/seams").status() == 401
  })
}

test "an account that's added as an admin can add others" {
  with_server(() => {
    id = admin().post("/accounts", `{"name":"eve","role":"admin"}`).int_at("id")
    eve = with_token("eve", admin().post("/accounts/{id}/token", "").text_at("token"))
    expect eve.post("/accounts", `{"name":"ann"}`).status() == 201
  })
}

test "a request for a token ignores its body" {
  with_programmer(ann => {
    expect admin().post("/accounts/2/token", `{"dry_run": true}`).status() == 201
    expect ann.get("/seams").status() == 401
  })
}

// ## Requests that are on their way when a token is ended

test "an admin whose token is ended can't get another by a request that was on its way" {
  with_server(() => {
    id = admin().post("/accounts", `{"name":"eve","role":"admin"}`).int_at("id")
    path = "/accounts/{id}/token"
    eve = with_token("eve", admin().post(path, "").text_at("token"))
    (late, ending) = tasks.all(
      () => eve.with_slow_body(1s).post(path, "\{}"),
      () => {
        wait(500ms)
        admin().post(path, "")
      },
    )

    expect late.status() == 401
    expect with_token("heir", ending.text_at("token")).get("/seams").status() == 200
  })
}

test "a load whose token is ended while its sheet arrives is refused" {
  with_programmer(ann => {
    (late, _) = tasks.all(
      () => load(ann.with_slow_body(2s), "F12", sheet_a + "\n".repeat(100_000)),
      () => {
        wait(1s)
        admin().post("/accounts/2/token", "")
      },
    )

    expect late.status() == 401 and admin().get("/seams").int_at("items.size") == 0
  })
}

test "no route serves a request whose token was ended while it waited" {
  set_time_limit(120s)
  with_server(() => {
    id = admin().post("/accounts", `{"name":"eve","role":"admin"}`).int_at("id")
    for (method, path, body) in every_request() {
      eve = with_token("eve", admin().post("/accounts/{id}/token", "").text_at("token"))
      while_tables_are_locked(1s, () => {
        // The first four take her turns, so that the fifth has to wait.
        _ = tasks.map_index(6, i => match i {
          0..=3 => { _ = eve.get("/seams") }
          4 => {
            wait(200ms)
            expect eve.call(method, path, body).status() == 401
          }
          else => {
            wait(400ms)
            expect admin().post("/accounts/{id}/token", "").status() == 201
          }
        })
      })
    }
  })
}
