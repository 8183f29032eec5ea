// Deals. Each stays on the contact that it was added to, and belongs to that contact's survivor.
import error
import json { Json }
import sql { Row }
import server/db { Page, Tx }
import server/http { Created }
import server/row
import server/row_ids { Id }
import server/verbs { Verbs }
import ./access { Companies, Contacts, Deals, Member }
import ./companies
import ./inputs { Line, Paging }
import ./people

pub fn add_routes(edit router: http.Router<access.Bearer>) {
  router.change("POST /contacts/:id/deals", add_deal)
  router.read("GET /deals", list_deals)
  router.query("GET /deals/:id", show_deal)
  router.change("PATCH /deals/:id", change_deal)
}

pub type Stage = open | won | lost
pub Stage is Json
pub Stage is Row

// Up to 15 digits, which any JSON reader keeps exactly.
type Cents = Int where 0 <= it <= 999_999_999_999_999

// What a rep may set.
data Terms is Json, Row {
  title: Line,
  amount_cents: Cents,
  stage: Stage = :open,
  company_id: Id<Companies>?,
}

pub data Deal is Json, Row {
  id: Id<Deals>,
  contact_id: Int,
  survivor_id: Int,
  title: Text,
  amount_cents: Int,
  stage: Stage,
  company_id: Int?,
  added_by: Int,
  added_at: Moment,
}

fn all_deals(member: Member) -> sql.Rows<Deal> {
  """
    select deal.*, survivor_id
    from {access.deals(member)} join {access.contacts(member)} on contact.id = contact_id
    """
}

pub fn of_person(edit tx: Tx, member: Member, person: Id<Contacts>) -> List<Deal> {
  tx.all<Deal>("select * from {all_deals(member)} d where survivor_id = {person} order by id")
}

fn add_deal(member: Member, edit tx: Tx, id: Id<Contacts>, terms: Terms) -> Created<Deal> {
  person = people.find(edit tx, member, id)
  if terms.company_id is some(company) { companies.check_exists(edit tx, member, company) }
  added = row.required(tx.execute_one<Id<Deals>>("""
    insert into {access.deals(member)}
      (contact_id, title, amount_cents, stage, company_id, added_by, added_at)
    values ({person}, {terms.title}, {terms.amount_cents}, {terms.stage}, {terms.company_id},
      {member.account_id}, now())
    returning id
    """))
  Created(show_deal(member, edit tx, added))
}

pub data Filter is http.Query { stage: Stage?, company_id: Int? }

fn list_deals(member: Member, filter: Filter, paging: Paging) -> Page<Deal> {
  var rows = all_deals(member)
  if filter.stage is some(stage) { rows = rows.where("stage = {stage}") }
  if filter.company_id is some(id) { rows = rows.where("company_id = {id}") }
  db.page<Deal>(rows, "id", paging.page())
}

fn show_deal(member: Member, edit tx: Tx, id: Id<Deals>) -> Deal {
  error.found(tx.one<Deal>("select * from {all_deals(member)} d where id = {id}"))
}

data Editable is Row { id: Id<Deals>, terms: Terms }

fn change_deal(member: Member, edit tx: Tx, id: Id<Deals>, patch: http.Patch<Terms>) -> Deal {
  before = error.found(tx.find<Editable>(access.deals(member), id))
  terms = patch.applied_to(before.terms)
  if terms.company_id is some(company) { companies.check_exists(edit tx, member, company) }
  tx.save(access.deals(member), before, Editable { id, terms })
  show_deal(member, edit tx, id)
}
