// The server's library skips a query parameter that a route doesn't take. On a write that could be
// a misspelt dry run, so it's refused here.
import error
import url

// Fails with 400 at the first of this request's parameters that isn't allowed.
pub fn check(target: Str, allowed: [Text]) {
  (_, query) = target.cut('?')
  for parameter in url.parse_query(query else "") {
    if not allowed.has(parameter.name) {
      fail error.with_field(error.bad_request("isn't a parameter of this route"), parameter.name)
    }
  }
}
