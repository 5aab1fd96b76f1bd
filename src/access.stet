// Who is calling, and which rows they may reach. A statement takes each table from one of these
// functions, so a handler can't forget whose rows they are.

import json { Json }
import keys
import sql { Row }
import server/auth
import server/http { SignedIn, Staff }
import server/row_ids
import server/tables

// ## Callers

// In order of rank, since the library knows a role by its number.
pub type Role = programmer | admin
pub Role is Json
pub Role is Row

// The migration for accounts adds this one, which is an admin.
const admin_id: Str = "1"

data TokenOwner is Row { id: Int, role: Role }

// The first admin's token is a setting. Every other is stored, as its hash.
pub fn sign_in(request: http.SignInRequest, admin_token: keys.Key) -> auth.SignIn<Text> {
  proof = auth.verify_key("ADMIN_TOKEN", request.bearer(), admin_token) catch e {
    return auth.key_unavailable(e)
  }

  if proof is not none {
    return auth.by_proof_lookup(proof, _ => :found(copy admin_id, Int(Role.admin)))
  }

  auth.by_hash(request.bearer(), hash => {
    owner = Accounts.whole().find_by_token<TokenOwner>("token_hash", hash) else return :unknown
    :found("{owner.id}", Int(owner.role))
  })
}

// ## Accounts

pub type Accounts {}

Accounts is tables.OfMember {
  name = "account"
  member_column = "id"
}

pub fn accounts(admin: Staff<Text>) -> sql.Writable<Accounts, sql.Everyone> {
  Accounts.whole().for_staff(admin)
}

// ## The library
// Everyone who is signed in shares it.

pub type Fixtures {}

Fixtures is tables.Shared {
  name = "fixture"
  fixed = ["name"]
}

pub Fixtures is row_ids.Table {
  fn column() -> row_ids.Column { Fixtures.whole().ids_in("name") }
}

pub fn fixtures(_: SignedIn<Text>) -> sql.Writable<Fixtures, sql.Everyone> { Fixtures.rows() }

pub type Seams {}
Seams is tables.Shared { name = "seam" }

pub Seams is row_ids.Table {
  Key = Int
  fn column() -> row_ids.Column { Seams.whole().ids_in("id") }
}

pub fn seams(_: SignedIn<Text>) -> sql.Writable<Seams, sql.Everyone> { Seams.rows() }

// ## A programmer's own rows
// Nobody else reaches these, not even an admin.

pub type Selections {}

Selections is tables.OfMember {
  name = "selection"
  member_column = "owner_id"
}

pub Selections is row_ids.Table {
  Key = Int
  fn column() -> row_ids.Column { Selections.whole().ids_in("id") }
}

pub fn own_selections(caller: SignedIn<Text>) -> sql.Writable<Selections> {
  Selections.writable(caller.owner())
}

pub type Sequences {}

Sequences is tables.OfMember {
  name = "weld_sequence"
  member_column = "owner_id"
}

pub Sequences is row_ids.Table {
  Key = Int
  fn column() -> row_ids.Column { Sequences.whole().ids_in("id") }
}

pub fn own_sequences(caller: SignedIn<Text>) -> sql.Rows<Sequences> {
  Sequences.readable(caller.owner())
}

// main.stet says which functions may call this.
pub fn own_sequences_to_write(caller: SignedIn<Text>) -> sql.Writable<Sequences> {
  Sequences.writable(caller.owner())
}
