// Who is calling, and which rows they may reach. The whole team shares the book, so no row has an
// owner. A statement takes each table from one of these functions, which asks for the kind of
// caller that may use it.

import json { Json }
import keys
import sql { Row }
import server/auth
import server/http { SignedIn, Staff }
import server/row_ids { Id }
import server/tables

// ## Callers

// In order of rank, since the library knows a role by its number.
pub type Role = rep | manager
pub Role is Json
pub Role is Row

// Anyone on the team, including a manager.
pub type Member = SignedIn<Text>
pub type Manager = Staff<Text>

pub fn account_id(member: Member) -> Int {
  member.id.to_int() else panic("sign_in only returns an account's id")
}

// The first migration adds this account, which is a manager's.
const admin_id: Str = "1"

data TokenOwner is Row { id: Int, role: Role }

// The admin's token is a setting. Every other is stored, as its hash.
pub fn sign_in(request: http.SignInRequest, admin_token: keys.Key) -> auth.SignIn<Text> {
  proof = auth.verify_key("ADMIN_TOKEN", request.bearer(), admin_token) catch e {
    return auth.key_unavailable(e)
  }

  if proof is not none {
    return auth.by_proof_lookup(proof, _ => :found(copy admin_id, Int(Role.manager)))
  }

  auth.by_hash(request.bearer(), hash => {
    owner = Accounts.whole().find_by_token<TokenOwner>("token_hash", hash) else return :unknown
    :found("{owner.id}", Int(owner.role))
  })
}

// ## Tables

pub type Accounts {}
Accounts is tables.Shared { name = "account" }

pub Accounts is row_ids.Table {
  Key = Int
  fn column() -> row_ids.Column { Accounts.whole().ids_in("id") }
}

pub fn accounts(_: Member) -> sql.Rows<Accounts> { Accounts.rows().read_only() }
pub fn accounts_to_manage(_: Manager) -> sql.Writable<Accounts, sql.Everyone> { Accounts.rows() }

pub type Companies {}
Companies is tables.Shared { name = "company" }

pub Companies is row_ids.Table {
  Key = Int
  fn column() -> row_ids.Column { Companies.whole().ids_in("id") }
}

pub fn companies(_: Member) -> sql.Writable<Companies, sql.Everyone> { Companies.rows() }

pub type Contacts {}
Contacts is tables.Shared { name = "contact" }

pub Contacts is row_ids.Table {
  Key = Int
  fn column() -> row_ids.Column { Contacts.whole().ids_in("id") }
}

pub fn contacts(_: Member) -> sql.Rows<Contacts> { Contacts.rows().read_only() }
pub fn contacts_to_write(_: Member) -> sql.Writable<Contacts, sql.Everyone> { Contacts.rows() }
pub fn contacts_to_opt_in(_: Manager) -> sql.Writable<Contacts, sql.Everyone> { Contacts.rows() }
pub fn contacts_to_merge(_: Manager) -> sql.Writable<Contacts, sql.Everyone> { Contacts.rows() }

pub type Values {}
Values is tables.Shared { name = "field_value" }

pub fn values(_: Member) -> sql.Writable<Values, sql.Everyone> { Values.rows() }

pub type Differences {}
Differences is tables.Shared { name = "difference" }

pub fn differences(_: Member) -> sql.Writable<Differences, sql.Everyone> { Differences.rows() }

pub type Deals {}

Deals is tables.Shared {
  name = "deal"
  fixed = ["contact_id"]
}

pub Deals is row_ids.Table {
  Key = Int
  fn column() -> row_ids.Column { Deals.whole().ids_in("id") }
}

pub fn deals(_: Member) -> sql.Writable<Deals, sql.Everyone> { Deals.rows() }

pub type Notes {}

Notes is tables.Shared {
  name = "note"
  fixed = ["contact_id"]
}

pub Notes is row_ids.Table {
  Key = Int
  fn column() -> row_ids.Column { Notes.whole().ids_in("id") }
}

pub fn notes(_: Member) -> sql.Writable<Notes, sql.Everyone> { Notes.rows() }
