// Who is calling, and which rows they may reach. A statement takes each table from one of these
// functions, and a table can only be written by showing a caller who may write it.

import error
import json { Json }
import keys
import sql { Row }
import server/auth
import server/db { Tx }
import server/http { Staff }
import server/tables
import server/verbs

// ## Callers

// In order of rank, since the library knows a role by its number. Each role may do all that those
// before it may.
pub type Role = reader | translator | editor | admin
pub Role is Json
pub Role is Row

// A type needs its rank as a plain number.
const translator_rank = 1
const editor_rank = 2

expect translator_rank == Int(Role.translator) and editor_rank == Int(Role.editor)

pub type Translator = verbs.HasRole<Text, translator_rank>
pub type Editor = verbs.HasRole<Text, editor_rank>

// The first migration adds this account.
pub const admin_id = 1

data TokenOwner is Row { id: Int, role: Role }

// The admin's token is a setting. Every other is stored, as its hash.
pub fn sign_in(request: http.SignInRequest, admin_token: keys.Key) -> auth.SignIn<Text> {
  proof = auth.verify_key("ADMIN_TOKEN", request.bearer(), admin_token) catch e {
    return auth.key_unavailable(e)
  }

  if proof is not none {
    return auth.by_proof_lookup(proof, _ => :found("{admin_id}", Int(Role.admin)))
  }

  auth.by_hash(request.bearer(), hash => {
    owner = Accounts.whole().find_by_token<TokenOwner>("token_hash", hash) else return :unknown
    :found("{owner.id}", Int(owner.role))
  })
}

pub fn account_id(translator: Translator) -> Int {
  translator.caller.id.to_int() else panic("sign_in names each caller by their account's number")
}

// ## Tables

pub type Accounts {}

Accounts is tables.OfMember {
  name = "account"
  member_column = "id"
}

pub fn accounts_for(admin: Staff<Text>) -> sql.Writable<Accounts, sql.Everyone> {
  Accounts.whole().for_staff(admin)
}

// ### The gazetteer, which everyone reads and editors write

pub type Territories {}
Territories is tables.Shared { name = "territory" }

pub fn territories() -> sql.Rows<Territories> { Territories.rows().read_only() }
pub fn territories_for(_: Editor) -> sql.Writable<Territories, sql.Everyone> { Territories.rows() }

pub type Places {}
Places is tables.Shared { name = "place" }

pub fn places() -> sql.Rows<Places> { Places.rows().read_only() }
pub fn places_for(_: Editor) -> sql.Writable<Places, sql.Everyone> { Places.rows() }

pub type PlaceNames {}
PlaceNames is tables.Shared { name = "place_name" }

pub fn place_names() -> sql.Rows<PlaceNames> { PlaceNames.rows().read_only() }
pub fn place_names_for(_: Editor) -> sql.Writable<PlaceNames, sql.Everyone> { PlaceNames.rows() }

pub type Control {}
Control is tables.Shared { name = "control" }

pub fn control() -> sql.Rows<Control> { Control.rows().read_only() }
pub fn control_for(_: Editor) -> sql.Writable<Control, sql.Everyone> { Control.rows() }

// ### Correspondences, which everyone reads, and their own translators or editors write

pub type Correspondences {}

Correspondences is tables.Shared {
  name = "correspondence"
  fixed = ["translator_id"]
}

pub fn correspondences() -> sql.Rows<Correspondences> { Correspondences.rows().read_only() }

pub fn correspondences_for(translator: Translator) -> sql.Writable<Correspondences, sql.Everyone> {
  Correspondences.rows().restrict_to("translator_id = {account_id(translator)}")
}

// Shows that the caller may change one correspondence and its letters.
pub check Permit { pub readonly correspondence_id: Int }

pub fn permit(edit tx: Tx, translator: Translator, correspondence_id: Int) -> Permit {
  owner = error.found(
    tx.one<Int>("select translator_id from {correspondences()} where id = {correspondence_id}")
  )
  if owner != account_id(translator) and translator.caller.role < editor_rank {
    fail error.forbidden("That is another translator's correspondence.")
  }

  Permit { correspondence_id }
}

pub fn correspondence_for(held: Permit) -> sql.Writable<Correspondences, sql.Everyone> {
  Correspondences.rows().restrict_to("id = {held.correspondence_id}")
}

pub type Letters {}

Letters is tables.Shared {
  name = "letter"
  fixed = ["correspondence_id"]
}

pub fn letters() -> sql.Rows<Letters> { Letters.rows().read_only() }

pub fn letters_for(held: Permit) -> sql.Writable<Letters, sql.Everyone> {
  Letters.rows().restrict_to("correspondence_id = {held.correspondence_id}")
}

pub type References {}
References is tables.Shared { name = "reference" }

pub fn references() -> sql.Rows<References> { References.rows().read_only() }

pub fn references_for(held: Permit) -> sql.Writable<References, sql.Everyone> {
  References.rows().restrict_to("correspondence_id = {held.correspondence_id}")
}
