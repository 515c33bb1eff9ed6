// An admin adds the accounts of agents and managers, and hands out their tokens.
import error
import json { Json }
import sql { Row }
import server/auth
import server/db { Page, Tx }
import server/http { Created }
import server/owned
import server/row
import server/verbs { Verbs }
import ./access { Admin, Login, Role }
import ./hotels

pub fn add_routes(edit router: http.Router<Login>) {
  router.read("GET /accounts", list_accounts)
  router.change("POST /accounts", add_account)
  router.change("DELETE /accounts/:id/token", revoke_token, key: :ignored)

  // A token is never stored, so a retry can't be sent the same one. It gets a new one.
  router.change("POST /accounts/:id/token", replace_token, key: :ignored)
}

data Account is Json, Row { id: Int, name: Text, role: Role, hotel_id: Int? }

fn list_accounts(admin: Admin, paging: owned.Wanted<100>) -> Page<Account> {
  db.page<Account>(admin.accounts(), "id", paging.page())
}

type Name = Text where not it.is_blank() and it.char_count() <= 100
data NewAccount is Json { name: Name, role: Role, hotel_id: Int? = none }
data Added is Json, Row { id: Int }

fn add_account(admin: Admin, edit tx: Tx, new: NewAccount) -> Created<Added> {
  if (new.role == :manager) != (new.hotel_id is not none) {
    fail error.bad_request("A manager needs a hotel_id, and nobody else has one.")
  }

  if new.hotel_id is some(hotel_id) { _ = hotels.find(edit tx, hotel_id) }
  Created(row.required(tx.execute_one<Added>("""
    insert into {admin.accounts()} (name, role, hotel_id)
    values ({new.name}, {new.role}, {new.hotel_id}) returning id
    """)))
}

// The account's last token stops working.
fn replace_token(admin: Admin, edit tx: Tx, id: Int) -> http.Response {
  check_token_is_stored(id)
  token = auth.new_token()
  tx.must_change("update {admin.accounts()} set token_hash = {token.hash} where id = {id}")
  http.json_with_token(201, "token", token)
}

fn revoke_token(admin: Admin, edit tx: Tx, id: Int) {
  check_token_is_stored(id)
  tx.must_change("update {admin.accounts()} set token_hash = null where id = {id}")
}

fn check_token_is_stored(id: Int) {
  if id == access.first_admin_id {
    fail error.conflict(
      "This account's token is ADMIN_TOKEN. Change that setting, and restart each server.",
      code: "token_is_a_setting",
    )
  }
}
