// Who is calling, and which rows they may reach. The whole team shares the book, so no row has an
// owner. A statement takes each table from one of these functions, which asks for the kind of
// caller that may use it.

import error
import json { Json }
import keys
import sql { Row }
import server/auth
import server/db { Tx }
import server/http { SignedIn, Staff }
import server/row_ids { Id }
import server/tables
import server/verbs

// ## Callers

// In order of rank, since the library knows a role by its number.
pub type Role = rep | manager
pub Role is Json
pub Role is Row

// Whoever sent a request's token. The admin's is a setting, so it has no hash.
pub type Bearer { account_id: Int, token_hash: [u8; 32]? }

// The first migration adds this account, which is a manager's.
pub const admin_id = 1

data TokenOwner is Row { id: Int, role: Role }

// The admin's token is a setting. Every other is stored, as its hash.
pub fn sign_in(request: http.SignInRequest, admin_token: keys.Key) -> auth.SignIn<Bearer> {
  proof = auth.verify_key("ADMIN_TOKEN", request.bearer(), admin_token) catch e {
    return auth.key_unavailable(e)
  }

  if proof is not none {
    admin = Bearer { account_id: admin_id, token_hash: none }
    return auth.by_proof_lookup_with_id(proof, _ => :found(admin, Int(Role.manager)), id_text)
  }

  auth.by_hash_with_id(request.bearer(), find_bearer, id_text)
}

fn find_bearer(take hash: [u8; 32]) -> auth.LookupResult<Bearer> {
  owner = Accounts.whole().find_by_token<TokenOwner>("token_hash", hash) else return :unknown
  :found(Bearer { account_id: owner.id, token_hash: hash }, Int(owner.role))
}

fn id_text(bearer: Bearer) -> Text { "{bearer.account_id}" }

// Anyone on the team, including a manager.
pub check Member { pub readonly account_id: Int, pub readonly is_manager: Bool }
pub check Manager { pub readonly member: Member }

pub Member is verbs.Caller<Bearer> {
  checks = ["token"]
  fn admit(take by: SignedIn<Bearer>, _: (), edit tx: Tx) -> Member {
    still_member(edit tx, by.id, by.role)
  }
}

pub Manager is verbs.Caller<Bearer> {
  checks = ["token"]
  fn admit(take by: Staff<Bearer>, _: (), edit tx: Tx) -> Manager {
    Manager { member: still_member(edit tx, by.id, by.role) }
  }
}

// `sign_in` runs before a request's body has arrived, and the token may have ended since. This runs
// in the handler's own transaction.
fn still_member(edit tx: Tx, bearer: Bearer, role: Int) -> Member {
  if bearer.token_hash is some(hash) {
    owner = tx.one<Int>("select id from {Accounts.rows()} where token_hash = {hash}")
    if owner != bearer.account_id { fail error.new(401, code: "token_revoked") }
  }

  Member { account_id: bearer.account_id, is_manager: role == Int(Role.manager) }
}

// ## Tables

pub type Accounts {}
Accounts is tables.Shared { name = "account" }

pub Accounts is row_ids.Table {
  Key = Int
  fn column() -> row_ids.Column { Accounts.whole().ids_in("id") }
}

pub fn accounts(_: Member) -> sql.Rows<Accounts> { Accounts.rows().read_only() }
pub fn accounts_to_manage(_: Manager) -> sql.Writable<Accounts, sql.Everyone> { Accounts.rows() }

pub type Companies {}
Companies is tables.Shared { name = "company" }

pub Companies is row_ids.Table {
  Key = Int
  fn column() -> row_ids.Column { Companies.whole().ids_in("id") }
}

pub fn companies(_: Member) -> sql.Writable<Companies, sql.Everyone> { Companies.rows() }

pub type Contacts {}
Contacts is tables.Shared { name = "contact" }

pub Contacts is row_ids.Table {
  Key = Int
  fn column() -> row_ids.Column { Contacts.whole().ids_in("id") }
}

pub fn contacts(_: Member) -> sql.Rows<Contacts> { Contacts.rows().read_only() }
pub fn contacts_to_write(_: Member) -> sql.Writable<Contacts, sql.Everyone> { Contacts.rows() }
pub fn contacts_to_opt_in(_: Manager) -> sql.Writable<Contacts, sql.Everyone> { Contacts.rows() }

// The duplicates, with the contacts that were merged into them before.
pub fn contacts_to_merge(_: Manager, duplicates: [Int]) -> sql.Writable<Contacts, sql.Everyone> {
  Contacts.rows().where("survivor_id = any({duplicates})")
}

pub type Values {}
Values is tables.Shared { name = "field_value" }

pub fn values(_: Member) -> sql.Writable<Values, sql.Everyone> { Values.rows() }

// For startup, when there's no caller.
pub fn names_to_rekey() -> sql.Writable<Values, sql.Everyone> {
  Values.rows().where("field = 'name'")
}

// The migrations call a mark a "difference".
pub type Marks {}
Marks is tables.Shared { name = "difference" }

pub fn marks(_: Member) -> sql.Writable<Marks, sql.Everyone> { Marks.rows() }

pub type Deals {}

Deals is tables.Shared {
  name = "deal"
  fixed = ["contact_id"]
}

pub Deals is row_ids.Table {
  Key = Int
  fn column() -> row_ids.Column { Deals.whole().ids_in("id") }
}

pub fn deals(_: Member) -> sql.Writable<Deals, sql.Everyone> { Deals.rows() }

pub type Notes {}

Notes is tables.Shared {
  name = "note"
  fixed = ["contact_id"]
}

pub Notes is row_ids.Table {
  Key = Int
  fn column() -> row_ids.Column { Notes.whole().ids_in("id") }
}

pub fn notes(_: Member) -> sql.Writable<Notes, sql.Everyone> { Notes.rows() }
