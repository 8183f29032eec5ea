// The sales team. Managers add its accounts, and hand out their tokens.
import error
import json { Json }
import sql { Row }
import server/auth
import server/db { Page, Tx }
import server/http { Created }
import server/row
import server/row_ids { Id }
import server/verbs { Verbs }
import ./access { Accounts, Manager, Member, Role }
import ./inputs { Line, Paging }

pub fn add_routes(edit router: http.Router<access.Bearer>) {
  router.change("POST /accounts", add_account)
  router.read("GET /accounts", list_accounts)

  // A token is never stored, so a retry can't be sent the same one. It gets a new one.
  router.change("POST /accounts/:id/token", replace_token, key: :ignored)
  router.change("DELETE /accounts/:id/token", revoke_token)
}

data NewAccount is Json { name: Line, role: Role }
data Account is Json, Row { id: Id<Accounts>, name: Text, role: Role }

fn add_account(manager: Manager, edit tx: Tx, new: NewAccount) -> Created<Account> {
  Created(row.required(tx.execute_one<Account>("""
    insert into {access.accounts_to_manage(manager)} (name, role) values ({new.name}, {new.role})
    returning id, name, role
    """)))
}

fn list_accounts(member: Member, paging: Paging) -> Page<Account> {
  db.page<Account>(access.accounts(member), "id", paging.page())
}

// The account's last token stops working.
fn replace_token(manager: Manager, edit tx: Tx, id: Id<Accounts>) -> http.Response {
  token = auth.new_token()
  set_token(edit tx, manager, id, token.hash)
  http.json_with_token(201, "token", token)
}

// The account stays, since the book says who added what.
fn revoke_token(manager: Manager, edit tx: Tx, id: Id<Accounts>) {
  set_token(edit tx, manager, id, none)
}

fn set_token(edit tx: Tx, manager: Manager, id: Id<Accounts>, hash: [u8; 32]?) {
  if id.value == access.admin_id {
    fail error.conflict("to change the admin's token, set ADMIN_TOKEN", code: "token_is_a_setting")
  }

  accounts = access.accounts_to_manage(manager)
  tx.must_change("update {accounts} set token_hash = {hash} where id = {id}")
}
