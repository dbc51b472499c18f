// Who is calling, and which rows they may reach. A statement takes each table from one of these
// functions, so a handler can't forget whose rows they are.

import keys
import sql
import server/auth
import server/http { Staff }
import server/row_ids
import server/tables

// ## Callers

// In order of rank, since the library knows a role by its number.
pub type Role = customer | driver | office

pub type Office = Staff<Text>

const admin_id: Str = "1"

// The admin's token is a setting.
pub fn sign_in(request: http.SignInRequest, admin_token: keys.Key) -> auth.SignIn<Text> {
  proof = auth.verify_key("ADMIN_TOKEN", request.bearer(), admin_token) catch e {
    return auth.key_unavailable(e)
  }

  auth.by_proof_lookup(proof, _ => :found(copy admin_id, Int(Role.office)))
}

// ## Tables

pub type CrateTypes {}
CrateTypes is tables.Shared { name = "crate_type" }

pub CrateTypes is row_ids.Table {
  Key = Int
  fn column() -> row_ids.Column { CrateTypes.whole().ids_in("id") }
}

pub fn crate_types() -> sql.Rows<CrateTypes> { CrateTypes.rows().read_only() }

pub fn crate_types_for(_: Office) -> sql.Writable<CrateTypes, sql.Everyone> { CrateTypes.rows() }
