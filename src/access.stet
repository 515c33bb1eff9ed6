// Who is calling, and which rows they may reach. A statement takes each table from one of these
// functions, so a handler can't forget whose rows it may touch.

import keys
import sql
import server/auth
import server/http { Staff }
import server/row_ids
import server/tables

// ## Callers

// In order of rank, since the library knows a role by its number.
pub type Role = agent | manager | admin

const admin_id: Str = "1"

// The admin's token is a setting.
pub fn sign_in(request: http.SignInRequest, admin_token: keys.Key) -> auth.SignIn<Text> {
  proof = auth.verify_key("ADMIN_TOKEN", request.bearer(), admin_token) catch e {
    return auth.key_unavailable(e)
  }

  auth.by_proof_lookup(proof, _ => :found(copy admin_id, Int(Role.admin)))
}

// ## Tables

pub type Hotels {}
Hotels is tables.Shared { name = "hotel" }

pub Hotels is row_ids.Table {
  Key = Int
  fn column() -> row_ids.Column { Hotels.whole().ids_in("id") }
}

pub fn hotels_for_admin(_: Staff<Text>) -> sql.Writable<Hotels, sql.Everyone> { Hotels.rows() }
