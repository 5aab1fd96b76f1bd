// Keeps one programmer from taking all of the database's connections. A valid filter can hold one
// for many seconds, and everyone else's requests would wait. So an account's further requests wait
// here, before they have a connection.
import error
import server/http
import server/slots

// A quarter of the usual 16 connections.
const max_running_each = 4

const max_wait = 20s

// Runs a request when its account has a turn free, or fails with 429.
pub fn run(account_id: Str, request: fn() -> http.Response fails error.Error) -> http.Response {
  in_queue(account_id, max_running_each, max_wait, request)
}

// The same, for a request that holds its turn while its body arrives. These leave one turn free.
pub fn run_upload(
  account_id: Str,
  request: fn() -> http.Response fails error.Error,
) -> http.Response {
  deadline = Clock.monotonic() + max_wait
  in_queue("{account_id} uploads", max_running_each - 1, max_wait, () => {
    in_queue(account_id, max_running_each, deadline - Clock.monotonic(), request)
  })
}

fn in_queue(
  queue: Str,
  max_running: Int,
  wait: Duration,
  request: fn() -> http.Response fails error.Error,
) -> http.Response {
  slots.run_when_free(queue, () => max_running, wait, request)
    else fail error.new(429, "too many of your requests are still running", code: "busy")
}
