// Who is calling, and which rows they may reach. A statement takes each table from one of these
// functions, and a table can only be written by showing a caller who may write it.

import json { Json }
import keys
import sql { Row }
import server/auth
import server/http { Staff }
import server/tables
import server/verbs

// ## Callers

// In order of rank, since the library knows a role by its number. Each role may do all that those
// before it may.
pub type Role = reader | translator | editor | admin
pub Role is Json
pub Role is Row

// A type needs its rank as a plain number.
const editor_rank = 2

expect editor_rank == Int(Role.editor)

pub type Editor = verbs.HasRole<Text, editor_rank>

// The first migration adds this account.
const admin_id: Str = "1"

data TokenOwner is Row { id: Int, role: Role }

// The admin's token is a setting. Every other is stored, as its hash.
pub fn sign_in(request: http.SignInRequest, admin_token: keys.Key) -> auth.SignIn<Text> {
  proof = auth.verify_key("ADMIN_TOKEN", request.bearer(), admin_token) catch e {
    return auth.key_unavailable(e)
  }

  if proof is not none {
    return auth.by_proof_lookup(proof, _ => :found(copy admin_id, Int(Role.admin)))
  }

  auth.by_hash(request.bearer(), hash => {
    owner = Accounts.whole().find_by_token<TokenOwner>("token_hash", hash) else return :unknown
    :found("{owner.id}", Int(owner.role))
  })
}

// ## Tables

pub type Accounts {}

Accounts is tables.OfMember {
  name = "account"
  member_column = "id"
}

pub fn accounts_for(admin: Staff<Text>) -> sql.Writable<Accounts, sql.Everyone> {
  Accounts.whole().for_staff(admin)
}

// ### The gazetteer, which everyone reads and editors write

pub type Territories {}
Territories is tables.Shared { name = "territory" }

pub fn territories() -> sql.Rows<Territories> { Territories.rows().read_only() }
pub fn territories_for(_: Editor) -> sql.Writable<Territories, sql.Everyone> { Territories.rows() }

pub type Places {}
Places is tables.Shared { name = "place" }

pub fn places() -> sql.Rows<Places> { Places.rows().read_only() }
pub fn places_for(_: Editor) -> sql.Writable<Places, sql.Everyone> { Places.rows() }

pub type PlaceNames {}
PlaceNames is tables.Shared { name = "place_name" }

pub fn place_names() -> sql.Rows<PlaceNames> { PlaceNames.rows().read_only() }
pub fn place_names_for(_: Editor) -> sql.Writable<PlaceNames, sql.Everyone> { PlaceNames.rows() }

pub type Control {}
Control is tables.Shared { name = "control" }

pub fn control() -> sql.Rows<Control> { Control.rows().read_only() }
pub fn control_for(_: Editor) -> sql.Writable<Control, sql.Everyone> { Control.rows() }
