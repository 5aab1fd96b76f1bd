// Who is calling, and which rows they may reach. A statement takes each table from one of these
// functions, so a handler can't forget whose rows they are.

import error
import json { Json }
import keys
import sql { Row }
import server/auth
import server/db { Tx }
import server/http { SignedIn, Staff }
import server/row_ids
import server/tables
import server/verbs

// ## Callers

// In order of rank, since the library knows a role by its number.
pub type Role = programmer | admin
pub Role is Json
pub Role is Row

// The migration for accounts adds this one, which is an admin.
const admin_id: Str = "1"

// What a request signed in with. The first admin's token is a setting, so it has no hash here.
pub data Credential { account_id: Text, token_hash: [u8; 32]? }

data TokenOwner is Row { id: Int, role: Role }

// Every token but the first admin's is stored, as its hash.
pub fn sign_in(request: http.SignInRequest, admin_token: keys.Key) -> auth.SignIn<Credential> {
  proof = auth.verify_key("ADMIN_TOKEN", request.bearer(), admin_token) catch e {
    return auth.key_unavailable(e)
  }

  if proof is not none {
    return auth.by_proof_lookup_with_id(
      proof,
      _ => :found(Credential { account_id: admin_id, token_hash: none }, Int(Role.admin)),
      found => found.account_id,
    )
  }

  auth.by_hash_with_id(request.bearer(), find_credential, found => found.account_id)
}

fn find_credential(take hash: [u8; 32]) -> auth.LookupResult<Credential> {
  owner = Accounts.whole().find_by_token<TokenOwner>("token_hash", hash) else return :unknown
  :found(Credential { account_id: "{owner.id}", token_hash: hash }, Int(owner.role))
}

// A handler takes one of these two as its caller. An admin is a programmer too.
pub check Programmer { by: SignedIn<Credential> }
pub check Admin { by: Staff<Credential> }

pub Programmer is verbs.Caller<Credential> {
  checks = ["current token"]
  fn admit(take by: SignedIn<Credential>, _given: (), edit tx: Tx) -> Programmer {
    check_token(by, edit tx)
    Programmer { by }
  }
}

pub Admin is verbs.Caller<Credential> {
  checks = ["current token"]
  fn admit(take by: Staff<Credential>, _given: (), edit tx: Tx) -> Admin {
    check_token(http.caller_of_staff(by), edit tx)
    Admin { by }
  }
}

// A request signs in as it arrives, and its token may be ended while it waits. For a change, this
// runs in the same transaction.
fn check_token(caller: SignedIn<Credential>, edit tx: Tx) {
  hash = caller.id.token_hash else return
  account = Accounts.readable(caller.owner())
  if tx.one<Int>("select id from {account} where token_hash = {hash}") is none {
    fail error.new(401, "this token has been ended")
  }
}

// ## Accounts

pub type Accounts {}

Accounts is tables.OfMember {
  name = "account"
  member_column = "id"
}

pub fn accounts(admin: Admin) -> sql.Writable<Accounts, sql.Everyone> {
  Accounts.whole().for_staff(admin.by)
}

// ## The library
// Everyone who is signed in shares it.

pub type Fixtures {}

Fixtures is tables.Shared {
  name = "fixture"
  fixed = ["name"]
}

pub Fixtures is row_ids.Table {
  fn column() -> row_ids.Column { Fixtures.whole().ids_in("name") }
}

pub fn fixtures(_: Programmer) -> sql.Writable<Fixtures, sql.Everyone> { Fixtures.rows() }

pub type Seams {}
Seams is tables.Shared { name = "seam" }

pub Seams is row_ids.Table {
  Key = Int
  fn column() -> row_ids.Column { Seams.whole().ids_in("id") }
}

pub fn seams(_: Programmer) -> sql.Writable<Seams, sql.Everyone> { Seams.rows() }

// ## A programmer's own rows
// Nobody else reaches these, not even an admin.

pub type Selections {}

Selections is tables.OfMember {
  name = "selection"
  member_column = "owner_id"
}

pub Selections is row_ids.Table {
  Key = Int
  fn column() -> row_ids.Column { Selections.whole().ids_in("id") }
}

pub fn own_selections(caller: Programmer) -> sql.Writable<Selections> {
  Selections.writable(caller.by.owner())
}

pub type Sequences {}

Sequences is tables.OfMember {
  name = "weld_sequence"
  member_column = "owner_id"
}

pub Sequences is row_ids.Table {
  Key = Int
  fn column() -> row_ids.Column { Sequences.whole().ids_in("id") }
}

pub fn own_sequences(caller: Programmer) -> sql.Rows<Sequences> {
  Sequences.readable(caller.by.owner())
}

// main.stet says which functions may call this.
pub fn own_sequences_to_write(caller: Programmer) -> sql.Writable<Sequences> {
  Sequences.writable(caller.by.owner())
}
