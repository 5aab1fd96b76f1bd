// What a request goes through before its route runs, in order. It's the library's usual order, with
// two more steps: a write's parameters are checked, and a signed-in caller waits for a turn.
import server/http
import ./access { Credential }
import ./parameters
import ./turns

// Most writes take no query parameters, and a body within the server's limit. One that differs has
// one of these beside its handler, which main.stet lists.
pub data SpecialWrite {
  route: Text,  // as it's added, such as "POST /imports"
  parameters: List<Text> = [],
  max_body: http.PositiveSize? = none,
}

pub data Admission { max_body: Size, special_writes: List<SpecialWrite> }

pub Admission is http.Order<Credential> {
  fn answer(
    self,
    edit arrived: http.Arrived<Credential>,
    steps: http.OrderSteps<Credential>,
  ) -> http.Response {
    arrived.require_path()
    route = arrived.require_route()
    caller = arrived.caller() else return arrived.run(steps, route)
    arrived.require_caller()  // so that a 403 comes before a 400

    special = @special_write(route.method, arrived.pattern(route))
    if route.writes {
      parameters.check(arrived.request().target(), allowed: special?.parameters else [])
    }

    // A body that trickles in mustn't hold a turn, so it's read first. But the library leaves a
    // route with a larger limit to read its own. That limit can't be the whole server's, or anyone
    // could send that much to /healthz.
    arrived.read_body(steps, @max_body)
    if special?.max_body is some(limit) and limit > @max_body {
      turns.run_upload(caller.account_id, () => arrived.run(steps, route))
    } else {
      turns.run(caller.account_id, () => arrived.run(steps, route))
    }
  }
}

fn Admission.special_write(self, method: Str, pattern: Str) -> read SpecialWrite? {
  @special_writes.first_where(write => write.route.cut(' ') == (method, some(pattern)))
}
