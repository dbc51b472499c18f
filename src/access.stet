// Who is calling, and which rows they may reach. A statement takes each table from one of these
// functions, so a handler can't forget whose rows they are.

import json { Json }
import keys
import sql { Row }
import server/auth
import server/http { Staff }
import server/row_ids
import server/tables
import server/verbs

// ## Callers

// In order of rank, since the library knows a role by its number.
pub type Role = customer | driver | office
pub Role is Json, Row

pub type Office = Staff<Text>

// A driver, or the office.
pub type Crew = verbs.HasRole<Text, 1>

// The first account, which a migration adds.
const admin_id: Str = "1"

data TokenOwner is Row { id: Int, role: Role }

// The admin's token is a setting. Every other is stored, as its hash.
pub fn sign_in(request: http.SignInRequest, admin_token: keys.Key) -> auth.SignIn<Text> {
  proof = auth.verify_key("ADMIN_TOKEN", request.bearer(), admin_token) catch e {
    return auth.key_unavailable(e)
  }

  if proof is not none {
    return auth.by_proof_lookup(proof, _ => :found(copy admin_id, Int(Role.office)))
  }

  auth.by_hash(request.bearer(), hash => {
    owner = Accounts.whole().find_by_token<TokenOwner>("token_hash", hash) else return :unknown
    :found("{owner.id}", Int(owner.role))
  })
}

// ## Tables

pub type CrateTypes {}
CrateTypes is tables.Shared { name = "crate_type" }

pub CrateTypes is row_ids.Table {
  Key = Int
  fn column() -> row_ids.Column { CrateTypes.whole().ids_in("id") }
}

pub fn crate_types() -> sql.Rows<CrateTypes> { CrateTypes.rows().read_only() }

pub fn crate_types_for(_: Office) -> sql.Writable<CrateTypes, sql.Everyone> { CrateTypes.rows() }

pub type Places {}

Places is tables.Shared {
  name = "place"
  fixed = ["kind"]
}

pub Places is row_ids.Table {
  Key = Int
  fn column() -> row_ids.Column { Places.whole().ids_in("id") }
}

pub data PlaceKindRow is Row { id: Int, kind: Text }

// This leaves out the names, which customers mustn't see.
pub fn place_kinds() -> sql.Rows<PlaceKindRow> { "select id, kind from {Places.rows()}" }

pub fn places_seen_by(_: Crew) -> sql.Rows<Places> { Places.rows().read_only() }

pub fn places_for(_: Office) -> sql.Writable<Places, sql.Everyone> { Places.rows() }

pub type Accounts {}

Accounts is tables.Shared {
  name = "account"
  fixed = ["role", "customer_id"]
}

pub Accounts is row_ids.Table {
  Key = Int
  fn column() -> row_ids.Column { Accounts.whole().ids_in("id") }
}

pub fn accounts_for(_: Office) -> sql.Writable<Accounts, sql.Everyone> { Accounts.rows() }
