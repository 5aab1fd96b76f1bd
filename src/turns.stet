// Keeps one programmer from taking all of the database's connections. A valid filter can hold one
// for many seconds, and everyone else's requests would wait.
import error
import server/http
import server/slots
import ./access { Credential }
import ./parameters

// A quarter of the usual 16 connections.
const max_running_each = 4

const max_wait = 20s

// The order of a request's steps. It's the usual one, but a write's parameters are checked here,
// and a caller's further requests wait here, before they have a connection.
pub data TakeTurns { max_body: Size }

pub TakeTurns is http.Order<Credential> {
  fn answer(
    self,
    edit arrived: http.Arrived<Credential>,
    steps: http.OrderSteps<Credential>,
  ) -> http.Response {
    arrived.require_path()
    route = arrived.require_route()
    caller = arrived.caller() else return arrived.run(steps, route)

    arrived.require_caller()  // so that a 403 comes before a 400
    if route.writes {
      parameters.check_write(arrived.pattern(route), arrived.request().target())
    }

    // A body that trickles in mustn't hold a turn.
    arrived.read_body(steps, @max_body)
    if arrived.pattern(route) != "/imports" {
      return in_turn(caller.account_id, max_running_each, max_wait, () => arrived.run(steps, route))
    }

    // But a route with a larger limit only reads its body as it runs, so loads leave one turn free.
    // A larger limit for the whole server would let anyone send that much to /healthz.
    deadline = Clock.monotonic() + max_wait
    in_turn("{caller.account_id} loads", max_running_each - 1, max_wait, () => {
      wait = deadline - Clock.monotonic()
      in_turn(caller.account_id, max_running_each, wait, () => arrived.run(steps, route))
    })
  }
}

fn in_turn(
  queue: Str,
  max_running: Int,
  wait: Duration,
  run: fn() -> http.Response fails error.Error,
) -> http.Response {
  slots.run_when_free(queue, () => max_running, wait, run)
    else fail error.new(429, "too many of your requests are still running", code: "busy")
}
