// Mailing preferences. A person is opted out if any of their contacts is, so a merge has no flag to
// carry over.
import server/db { Tx }
import server/http
import server/row_ids { Id }
import server/verbs { Verbs }
import ./access { Contacts, Manager, Member }
import ./people

pub fn add_routes(edit router: http.Router<access.Bearer>) {
  router.change("PUT /contacts/:id/opt-out", opt_out)
  router.change("DELETE /contacts/:id/opt-out", opt_back_in)
}

fn opt_out(member: Member, edit tx: Tx, id: Id<Contacts>) {
  tx.must_change("update {access.contacts_to_write(member)} set opted_out = true where id = {id}")
}

// For someone who asks for mail again. A mistake here mails a person who said no.
fn opt_back_in(manager: Manager, edit tx: Tx, id: Id<Contacts>) {
  person = people.find(edit tx, manager.member, id)
  contacts = access.contacts_to_opt_in(manager)
  tx.execute("update {contacts} set opted_out = false where survivor_id = {person} and opted_out")
}
