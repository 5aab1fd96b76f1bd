// Who is calling, and which rows they may reach. A statement takes each table from one of these
// functions, so a handler can't forget whose rows they are.

import keys
import sql
import server/auth
import server/http { SignedIn }
import server/row_ids
import server/tables

// ## Callers

// In order of rank, since the library knows a role by its number.
pub type Role = programmer | admin

const admin_id: Str = "1"

pub fn sign_in(request: http.SignInRequest, admin_token: keys.Key) -> auth.SignIn<Text> {
  proof = auth.verify_key("ADMIN_TOKEN", request.bearer(), admin_token) catch e {
    return auth.key_unavailable(e)
  }

  auth.by_proof_lookup(proof, _ => :found(copy admin_id, Int(Role.admin)))
}

// ## The library
// Everyone who is signed in shares it.

pub type Fixtures {}

Fixtures is tables.Shared {
  name = "fixture"
  fixed = ["name"]
}

pub Fixtures is row_ids.Table {
  fn column() -> row_ids.Column { Fixtures.whole().ids_in("name") }
}

pub fn fixtures(_: SignedIn<Text>) -> sql.Writable<Fixtures, sql.Everyone> { Fixtures.rows() }
