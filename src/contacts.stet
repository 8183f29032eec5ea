// The routes that add a contact, show its page, and add or remove its values. src/contact_list
// has the list of contacts.
import error
import format
import json { Json }
import server/db { Page, Tx }
import server/http { Created }
import server/row
import server/row_ids { Id }
import server/verbs { Verbs }
import ./access { Contacts, Member }
import ./cards { Card }
import ./deals { Deal }
import ./details { Details }
import ./inputs { Paging }
import ./people
import ./values { Field, Value }

pub fn add_routes(edit router: http.Router<access.Bearer>) {
  router.with(people.reads_cards, group => {
    group.change_then("POST /contacts", add_contact, created_page)
    group.query("GET /contacts/:id", show_page)
    group.change_then("POST /contacts/:id/values", add_values, show_page)
  })

  router.query("GET /contacts/:id/values", list_values)
  router.change("DELETE /contacts/:id/values/:value_id", remove_value)
}

// What a change returns if its reply is a contact's page. Only the id is kept for a retry, which
// gets the page as it is by then.
pub type Changed = http.Noted<db.NoNote, Id<Contacts>>

pub fn changed(id: Id<Contacts>) -> Changed { http.Noted { note: (), reply: id } }

data NewContact is Json { details: format.Flat<Details>, opted_out: Bool = false }

fn add_contact(member: Member, edit tx: Tx, new: NewContact) -> Changed {
  error.check(new.details.value.names_someone(), "a contact needs a name, an email or a phone")
  id = row.required(tx.execute_one<Id<Contacts>>("""
    insert into {access.contacts_to_write(member)} (opted_out) values ({new.opted_out})
    returning id
    """))
  details.save(edit tx, member, id, new.details.value)
  changed(id)
}

pub data ContactPage is Json { card: format.Flat<Card>, deals: List<Deal> }

pub fn show_page(member: Member, edit tx: Tx, id: Id<Contacts>) -> ContactPage {
  person = people.find(edit tx, member, id)
  ContactPage {
    card: format.Flat(people.cards_of(edit tx, member, [person.value])[0]),
    deals: deals.of_person(edit tx, member, person),
  }
}

// A new contact's page comes with 201.
fn created_page(member: Member, edit tx: Tx, id: Id<Contacts>) -> Created<ContactPage>? {
  Created(show_page(member, edit tx, id))
}

// ## Values

fn add_values(member: Member, edit tx: Tx, id: Id<Contacts>, new: Details) -> Changed {
  person = people.find(edit tx, member, id)
  details.save(edit tx, member, person, new)
  changed(person)
}

// This includes the values that lost.
fn list_values(member: Member, edit tx: Tx, id: Id<Contacts>, paging: Paging) -> Page<Value> {
  person = people.find(edit tx, member, id)
  tx.page<Value>(people.values_of(member, [person.value]), "id", paging.page())
}

// For a value that was wrong. The field's next best takes its place.
fn remove_value(member: Member, edit tx: Tx, id: Id<Contacts>, value_id: Int) {
  records = people.records_of(member, people.find(edit tx, member, id))
  field = error.found(tx.execute_one<Field>("""
    delete from {access.values(member)}
    where id = {value_id} and contact_id in (select id from {records})
    returning field
    """))

  // This could lift a hold. Failing undoes the delete.
  if field == :email and not member.is_manager {
    opt_out = tx.one<Int>("select id from {records} where opted_out limit 1")
    if opt_out is not none {
      fail error.forbidden("only a manager may remove the email of someone who has opted out")
    }
  }
}
