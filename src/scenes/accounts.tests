// Accounts and their tokens.
import keys
import tasks
import server/scenarios { wait }
import ../helpers { add_programmer, admin, put_fixture, with_token }
import ./setup { server_keys, with_server }

with scenarios, Keys, keys.KeyChecks = server_keys()

test "only an admin hands out tokens, and a new token ends the last one" {
  with_server(() => {
    ann = add_programmer("ann")
    expect put_fixture(ann, "F12").status() == 200
    expect ann.post("/accounts", `{"name":"eve","role":"admin"}`).status() == 403
    expect ann.post("/accounts/2/token", "").status() == 403
    expect admin().post("/accounts/3/token", "").status() == 404
    expect admin().post("/accounts/2/token", "").status() == 201
    expect put_fixture(ann, "F12").status() == 401
  })
}

test "a new token for the first admin doesn't end ADMIN_TOKEN" {
  with_server(() => {
    second = with_token("second", admin().post("/accounts/1/token", "").text_at("token"))
    expect second.get("/seams").status() == 200 and admin().get("/seams").status() == 200
    expect admin().post("/accounts/1/token", "").status() == 201
    expect second.get("/seams").status() == 401
  })
}

test "an account that's added as an admin can add others" {
  with_server(() => {
    id = admin().post("/accounts", `{"name":"eve","role":"admin"}`).int_at("id")
    eve = with_token("eve", admin().post("/accounts/{id}/token", "").text_at("token"))
    expect eve.post("/accounts", `{"name":"ann"}`).status() == 201
  })
}

// ## Requests that are on their way when a token is ended

test "an admin whose token is ended can't get another by a request that was on its way" {
  with_server(() => {
    id = admin().post("/accounts", `{"name":"eve","role":"admin"}`).int_at("id")
    path = "/accounts/{id}/token"
    eve = with_token("eve", admin().post(path, "").text_at("token"))
    (late, ending) = tasks.all(
      () => eve.with_slow_body(1s).post(path, "\{}"),
      () => {
        wait(500ms)
        admin().post(path, "")
      },
    )

    expect late.status() == 401
    expect with_token("heir", ending.text_at("token")).get("/seams").status() == 200
  })
}
