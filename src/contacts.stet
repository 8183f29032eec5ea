// The routes that add contacts, correct them and show them.
import error
import format
import json { Json }
import sql
import server/db { Page, PageRequest, Tx }
import server/http { Created }
import server/row
import server/row_ids { Id }
import server/verbs { Verbs }
import ./access { Contacts, Manager, Member }
import ./cards { Card }
import ./deals { Deal }
import ./details { Details }
import ./inputs { Line, Paging }
import ./people
import ./search
import ./values { Field, Value }

pub fn add_routes(edit router: http.Router<access.Bearer>) {
  router.with(people.reads_cards, group => {
    group.change_then("POST /contacts", add_contact, created_page)
    group.query("GET /contacts", list_contacts)
    group.query("GET /contacts/:id", show_page)
    group.change_then("POST /contacts/:id/values", add_values, updated_page)
  })

  router.query("GET /contacts/:id/values", list_values)
  router.change("DELETE /contacts/:id/values/:value_id", remove_value)
}

// What a change returns if its reply is a contact's page. Only the id is kept for a retry, which
// gets the page as it is by then.
pub type Changed = http.Noted<db.NoNote, Id<Contacts>>

pub fn changed(id: Id<Contacts>) -> Changed { http.Noted { note: (), reply: id } }

data NewContact is Json { details: format.Flat<Details>, opted_out: Bool = false }

fn add_contact(member: Member, edit tx: Tx, new: NewContact) -> Changed {
  error.check(new.details.value.names_someone(), "a contact needs a name, an email or a phone")
  id = row.required(tx.execute_one<Id<Contacts>>("""
    insert into {access.contacts_to_write(member)} (opted_out) values ({new.opted_out})
    returning id
    """))
  details.save(edit tx, member, id, new.details.value)
  changed(id)
}

pub data ContactPage is Json { card: format.Flat<Card>, deals: List<Deal> }

fn show_page(member: Member, edit tx: Tx, id: Id<Contacts>) -> ContactPage {
  person = people.find(edit tx, member, id)
  ContactPage {
    card: format.Flat(people.cards_of(edit tx, member, [person.value])[0]),
    deals: deals.of_person(edit tx, member, person),
  }
}

fn created_page(member: Member, edit tx: Tx, id: Id<Contacts>) -> Created<ContactPage>? {
  Created(show_page(member, edit tx, id))
}

pub fn updated_page(member: Member, edit tx: Tx, id: Id<Contacts>) -> ContactPage? {
  show_page(member, edit tx, id)
}

pub fn page_for_manager(manager: Manager, edit tx: Tx, id: Id<Contacts>) -> ContactPage? {
  show_page(manager.member, edit tx, id)
}

// ## The list

pub data Filter { search: Line?, opted_out: Bool? }

// A blank `opted_out` is refused, or it would put those who opted out on a mailing list.
pub Filter is http.Query { null_is_none = false }

data Listed is sql.Row { id: Int }

fn list_contacts(member: Member, edit tx: Tx, filter: Filter, paging: Paging) -> Page<Card> {
  // Nobody whose page says that they've opted out, or are held, is ever on the mailing list.
  claim if succeeds and filter.opted_out is some(is_wanted) {
    every card in result.items { card.opted_out == is_wanted and card.mail_held_by is none }
  }

  contacts = access.contacts(member)
  var rows = contacts.where("merged_into is null")
  if filter.search is some(part) {
    rows = rows.where("""
      id in (
        select c.survivor_id from {contacts} c join {access.values(member)} v on v.contact_id = c.id
        where v.text ~ {search.pattern(part)})
      """)
  }

  opt_outs = contacts.where("opted_out")
  page = match filter.opted_out {
    none => page_of_cards(edit tx, member, rows, paging.page())
    some(true) => {
      rows = rows.where("exists (select 1 from {opt_outs} c where c.survivor_id = contact.id)")
      page_of_cards(edit tx, member, rows, paging.page())
    }
    some(false) => {
      rows = rows.where("not exists (select 1 from {opt_outs} c where c.survivor_id = contact.id)")
      page_of_unheld(edit tx, member, rows, paging.page())
    }
  }

  // The query has to work out opt-outs for itself, in order to page. The cards have the last word.
  if filter.opted_out is some(is_wanted) and page.items.any(card => card.opted_out != is_wanted) {
    panic("the list and a page disagree about who has opted out")
  }

  page
}

fn page_of_cards(
  edit tx: Tx,
  member: Member,
  rows: sql.Rows<Contacts>,
  wanted: PageRequest,
) -> Page<Card> {
  claim if succeeds {
    every card in result.items { card.mail_held_by is none or not card.opted_out }
  }

  found = tx.page<Listed>(rows, "id", wanted)
  items = people.cards_of(edit tx, member, found.items.map(row => row.id))
  Page { items, next: found.next }
}

const max_cards_at_once = 10_000

// A hold goes by the email that a card shows, which SQL doesn't know. So this reads on past those
// who are held, until it has one card more than the page needs or there are no more.
fn page_of_unheld(
  edit tx: Tx,
  member: Member,
  rows: sql.Rows<Contacts>,
  wanted: PageRequest,
) -> Page<Card> {
  claim if succeeds {
    every card in result.items { card.mail_held_by is none }
  }

  var unheld = List<Card>(), after = wanted.after, held_count = 0
  while unheld.size <= wanted.limit {
    // The more that it has passed over, the further it looks ahead.
    limit = min(wanted.limit + 1 - unheld.size + held_count, max_cards_at_once)
    page = page_of_cards(edit tx, member, rows, PageRequest { after, limit })
    unheld.append(page.items.filter(card => card.mail_held_by is none))
    held_count += page.items.count(card => card.mail_held_by is not none)
    after = page.next else break
  }

  // Only the library can make a page's `next`.
  chosen = access.contacts(member).where("id = any({unheld.map(card => card.id)})")
  next = tx.page<Listed>(chosen, "id", wanted).next
  Page { items: unheld.first_items(wanted.limit), next }
}

// ## Values

fn add_values(member: Member, edit tx: Tx, id: Id<Contacts>, new: Details) -> Changed {
  person = people.find(edit tx, member, id)
  details.save(edit tx, member, person, new)
  changed(person)
}

// This includes the values that lost.
fn list_values(member: Member, edit tx: Tx, id: Id<Contacts>, paging: Paging) -> Page<Value> {
  person = people.find(edit tx, member, id)
  tx.page<Value>(people.values_of(member, [person.value]), "id", paging.page())
}

// For a value that was wrong. The field's next best takes its place.
fn remove_value(member: Member, edit tx: Tx, id: Id<Contacts>, value_id: Int) {
  records = people.records_of(member, people.find(edit tx, member, id))
  field = error.found(tx.execute_one<Field>("""
    delete from {access.values(member)}
    where id = {value_id} and contact_id in (select id from {records})
    returning field
    """))

  // This could lift a hold. Failing undoes the delete.
  if field == :email and not member.is_manager {
    opt_out = tx.one<Int>("select id from {records} where opted_out limit 1")
    if opt_out is not none {
      fail error.forbidden("only a manager may remove the email of someone who has opted out")
    }
  }
}
