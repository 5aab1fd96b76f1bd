// Keeps one programmer from taking all of the database's connections. A valid filter can hold one
// for many seconds, and everyone else's requests would wait.
import error
import server/http
import server/slots
import ./access { Credential }

// A quarter of the usual 16 connections.
const max_running_each = 4

const max_wait = 20s

// The order of a request's steps. It's the usual one, but a caller's further requests wait here,
// before they have a connection.
pub data TakeTurns { max_body: Size }

pub TakeTurns is http.Order<Credential> {
  fn answer(
    self,
    edit arrived: http.Arrived<Credential>,
    steps: http.OrderSteps<Credential>,
  ) -> http.Response {
    arrived.require_path()
    route = arrived.require_route()
    caller = arrived.caller() else return arrived.run(steps, route)

    // A body that trickles in mustn't hold a turn.
    arrived.read_body(steps, @max_body)
    slots.run_when_free(
      caller.account_id,
      () => max_running_each,
      max_wait,
      () => arrived.run(steps, route),
    ) else fail error.new(429, "too many of your requests are still running", code: "busy")
  }
}
