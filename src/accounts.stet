// The office adds accounts, and hands out and revokes their tokens.
import error
import json { Json }
import sql { Row }
import server/auth
import server/db { Page, Tx }
import server/http { Created }
import server/row
import server/row_ids { Id }
import server/verbs { Verbs }
import ./access { Accounts, Office, Role }
import ./places
import ./units { Name, Paging }

pub fn add_routes(edit router: http.Router<Text>) {
  router.read("GET /accounts", list_accounts)
  router.change("POST /accounts", add_account)

  // A token is never stored, so a retry can't be sent the same one. It gets a new one.
  router.change("POST /accounts/:id/token", replace_token, key: :ignored)
  router.change("DELETE /accounts/:id/token", revoke_token)
}

data NewAccount is Json { name: Name, role: Role, customer_id: Int? }
data Account is Json, Row { id: Id<Accounts>, name: Text, role: Role, customer_id: Int? }

fn list_accounts(office: Office, paging: Paging) -> Page<Account> {
  db.page<Account>(access.accounts_for(office), "id", paging.page())
}

fn add_account(office: Office, edit tx: Tx, new: NewAccount) -> Created<Account> {
  if (new.role == :customer) != (new.customer_id is not none) {
    fail error.bad_request("A customer's account needs a customer_id, and no other may have one.")
  }

  if new.customer_id is some(id) { places.check_exists(edit tx, :customer, id) }
  Created(row.required(tx.execute_one<Account>("""
    insert into {access.accounts_for(office)} (name, role, customer_id)
    values ({new.name}, {new.role}, {new.customer_id}) returning *
    """)))
}

// The account's last token stops working.
fn replace_token(office: Office, edit tx: Tx, id: Int) -> http.Response {
  token = auth.new_token()
  tx.must_change(
    "update {access.accounts_for(office)} set token_hash = {token.hash} where id = {id}"
  )
  http.json_with_token(201, "token", token)
}

fn revoke_token(office: Office, edit tx: Tx, id: Int) {
  tx.must_change("update {access.accounts_for(office)} set token_hash = null where id = {id}")
}
