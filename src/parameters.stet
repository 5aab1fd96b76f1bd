// The server's library skips a query parameter that a route doesn't take. On a write that could be
// a misspelt dry run, so it's refused here.
import error
import format
import url
import server/http
import ./imports

const of_a_load: List<Str> = format.names_of<imports.Wanted, http.InQuery>()

// Fails with 400 at the first parameter that this write's route doesn't take. Only a load takes
// any.
pub fn check_write(pattern: Str, target: Str) {
  (_, query) = target.cut('?')
  for parameter in url.parse_query(query else "") {
    if not (pattern == "/imports" and of_a_load.has(parameter.name)) {
      fail error.with_field(error.bad_request("isn't a parameter of this route"), parameter.name)
    }
  }
}
