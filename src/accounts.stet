// The sales team. Managers add its accounts, and hand out their tokens.
import error
import json { Json }
import sql { Row }
import server/auth
import server/db { Page, Tx }
import server/http { Created }
import server/row
import server/row_ids { Id }
import server/verbs { Verbs }
import ./access { Accounts, Manager, Member, Role }
import ./inputs { Line, Paging }

pub fn add_routes(edit router: http.Router<access.Bearer>) {
  router.change("POST /accounts", add_account)
  router.read("GET /accounts", list_accounts)

  // A token is never stored, so a retry can't be sent the same one. It gets a new one.
  router.change("POST /accounts/:id/token", replace_token, key: :ignored)
  router.change("DELETE /accounts/:id/token", revoke_token)
}

data NewAccount is Json { name: Line, role: Role }
data Account is Json, Row { id: Id<Accounts>, name: Text, role: Role }

fn add_account(manager: Manager, edit tx: Tx, new: NewAccount) -> Created<Account> {
  Created(row.required(tx.execute_one<Account>("""
    insert into {access.accounts_to_manage(manager)} (name, role) values ({new.name}, {new.role})
    returning id, name, role
    """)))
}

data ListedAccount is Json, Row { id: Id<Accounts>, name: Text, role: Role, has_token: Bool }

fn list_accounts(member: Member, paging: Paging) -> Page<ListedAccount> {
  rows: sql.Rows<ListedAccount> = """
    select id, name, role, id = {access.admin_id} or token_hash is not null as has_token
    from {access.accounts(member)}
    """
  db.page<ListedAccount>(rows, "id", paging.page())
}

// The account's last token stops working, and no other does.
fn replace_token(manager: Manager, edit tx: Tx, id: Id<Accounts>) -> http.Response {
  check_is_not_admin(id)
  (accounts, asker) = (access.accounts_to_manage(manager), manager.member.account_id)

  // The caller's token is their account's current one, which was checked in this transaction.
  var ancestors = tx.all<Int>("select unnest(token_ancestors) from {accounts} where id = {asker}")
  ancestors.push_unique(asker)

  token = auth.new_token()
  tx.must_change("""
    update {accounts} set token_hash = {token.hash}, token_ancestors = {ancestors}::bigint[]
    where id = {id}
    """)
  http.json_with_token(201, "token", token)
}

// Whoever asks for a token sees it, and may keep it. So this also ends each one that descends from
// any that the account has had. The account stays, since the book says who added what.
fn revoke_token(manager: Manager, edit tx: Tx, id: Id<Accounts>) {
  check_is_not_admin(id)
  tx.must_change("""
    update {access.accounts_to_manage(manager)} set token_hash = null
    where id = {id} or {id} = any(token_ancestors)
    """)
}

fn check_is_not_admin(id: Id<Accounts>) {
  if id.value == access.admin_id {
    fail error.conflict("to change the admin's token, set ADMIN_TOKEN", code: "token_is_a_setting")
  }
}
