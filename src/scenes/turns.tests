// An account's requests take turns, so that one programmer can't hold up the rest.
import keys
import tasks
import server/scenarios { wait }
import ../helpers { admin, load, post_seam, post_selection, sheet_a }
import ./every_route { every_request }
import ./setup { server_keys, while_tables_are_locked, with_programmer }

with scenarios, Keys, keys.KeyChecks = server_keys()

test "whichever route a programmer keeps busy, others are served at once and nothing is dropped" {
  set_time_limit(120s)
  with_programmer(ann => {
    for (method, path, body) in every_request() {
      while_tables_are_locked(2s, () => {
        _ = tasks.map_index(21, i => {
          if i < 20 {
            expect ann.call(method, path, body).status() is 200 | 201 | 204 | 403 | 404
          } else {
            wait(500ms)
            expect admin().with_timeout(500ms).post("/accounts", `{"name":"Bo"}`).end
              is :status(201)
          }
        })
      })
    }
  })
}

test "a request that has waited 20 s for its turn is refused, and isn't done later" {
  with_programmer(ann => {
    while_tables_are_locked(22s, () => {
      statuses = tasks.map_index(5, _ => post_selection(ann, "true").status())
      expect statuses.sorted() == [201, 201, 201, 201, 429]
    })

    expect ann.get("/selections").int_at("items.size") == 4
  })
}

test "a load waits 20 s in all for its turn" {
  with_programmer(ann => {
    while_tables_are_locked(22s, () => {
      statuses = tasks.map_index(8, i => {
        if i < 4 { return post_selection(ann, "true").status() }
        wait(if i < 7 { 100ms } else { 1s })
        load(ann, "F12", sheet_a).status()
      })

      expect statuses == [201, 201, 201, 201, 429, 429, 429, 429]
    })

    expect ann.get("/seams").int_at("items.size") == 0
  })
}

test "requests whose bodies are slow to arrive don't use up a programmer's turns" {
  with_programmer(ann => {
    _ = tasks.map_index(9, i => {
      if i < 8 {
        expect post_seam(ann.with_slow_body(10s)).status() == 201
      } else {
        wait(1s)
        expect ann.with_timeout(1s).get("/seams").end is :status(200)
      }
    })
  })
}

test "large sheets that are slow to arrive leave a programmer a turn" {
  with_programmer(ann => {
    _ = tasks.map_index(9, i => {
      if i < 8 {
        expect load(ann.with_slow_body(10s), "F12", sheet_a + "\n".repeat(100_000)).status() == 200
      } else {
        wait(1s)
        expect ann.with_timeout(1s).get("/seams").end is :status(200)
      }
    })
  })
}
