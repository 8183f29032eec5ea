// The routes that add contacts and show them.
import error
import server/db { Tx }
import server/http { Created }
import server/row
import server/row_ids { Id }
import server/verbs { Verbs }
import ./access { Contacts, Member }
import ./cards { Card }
import ./details { Details }
import ./people

pub fn add_routes(edit router: http.Router<Text>) {
  router.change_then("POST /contacts", add_contact, created_page)
  router.query("GET /contacts/:id", show_page)
}

// What a change returns if its reply is a contact's page. Only the id is kept for a retry, which
// gets the page as it is by then.
pub type Changed = http.Noted<db.NoNote, Id<Contacts>>

pub fn changed(id: Id<Contacts>) -> Changed { http.Noted { note: (), reply: id } }

fn add_contact(member: Member, edit tx: Tx, new: Details) -> Changed {
  error.check(new.names_someone(), "a contact needs a name, an email or a phone")
  id = row.required(
    tx.execute_one<Id<Contacts>>(
      "insert into {access.contacts_to_write(member)} (id) values (default) returning id"
    )
  )
  details.save(edit tx, member, id, new)
  changed(id)
}

fn show_page(member: Member, edit tx: Tx, id: Id<Contacts>) -> Card {
  people.card(edit tx, member, people.find(edit tx, member, id))
}

fn created_page(member: Member, edit tx: Tx, id: Id<Contacts>) -> Created<Card>? {
  Created(show_page(member, edit tx, id))
}
