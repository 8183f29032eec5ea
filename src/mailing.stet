// Opt-outs, and the mailing list. A person is opted out if any of their contacts is, so a merge has
// no flag to carry over.
//
// The list also leaves out whoever is held, which means that their page shows an email that belongs
// to someone who has opted out. A hold isn't stored, but worked out with each card:
// `people.holders_of` looks the addresses up, and `Card.of` sets `mail_held_by`. Removing an email
// could lift a hold, so `contacts.remove_value` leaves that to a manager.
import sql
import server/db { Page, PageRequest, Tx }
import server/http
import server/row_ids { Id }
import server/verbs { Verbs }
import ./access { Contacts, Manager, Member }
import ./cards { Card }
import ./people { Listed }

pub fn add_routes(edit router: http.Router<access.Bearer>) {
  router.change("PUT /contacts/:id/opt-out", opt_out)
  router.change("DELETE /contacts/:id/opt-out", opt_back_in)
}

fn opt_out(member: Member, edit tx: Tx, id: Id<Contacts>) {
  tx.must_change("update {access.contacts_to_write(member)} set opted_out = true where id = {id}")
}

// For someone who asks for mail again. A mistake here mails a person who said no.
fn opt_back_in(manager: Manager, edit tx: Tx, id: Id<Contacts>) {
  person = people.find(edit tx, manager.member, id)
  contacts = access.contacts_to_opt_in(manager)
  tx.execute("update {contacts} set opted_out = false where survivor_id = {person} and opted_out")
}

// ## The mailing list

// Returns those of `rows` who have opted out, or else those who may be mailed. Someone who is held
// is on neither list.
pub fn page_by_opt_out(
  edit tx: Tx,
  member: Member,
  rows: sql.Rows<Contacts>,
  opted_out: Bool,
  wanted: PageRequest,
) -> Page<Card> {
  claim if succeeds {
    every card in result.items { card.opted_out == opted_out and card.mail_held_by is none }
  }

  opt_outs = access.contacts(member).where("opted_out")
  page = if opted_out {
    unwilling = rows.where("exists (select 1 from {opt_outs} c where c.survivor_id = contact.id)")
    people.page_of_cards(edit tx, member, unwilling, wanted)
  } else {
    willing = rows.where("not exists (select 1 from {opt_outs} c where c.survivor_id = contact.id)")
    page_of_unheld(edit tx, member, willing, wanted)
  }

  // The query has to work out opt-outs for itself, in order to page. The cards have the last word.
  if page.items.any(card => card.opted_out != opted_out) {
    panic("the list and a page disagree about who has opted out")
  }

  page
}

const max_cards_at_once = 10_000

// A hold goes by the email that a card shows, which SQL doesn't know. So this reads on past those
// who are held, until it has one card more than the page needs or there are no more.
fn page_of_unheld(
  edit tx: Tx,
  member: Member,
  rows: sql.Rows<Contacts>,
  wanted: PageRequest,
) -> Page<Card> {
  claim if succeeds {
    every card in result.items { card.mail_held_by is none }
  }

  var unheld = List<Card>(), after = wanted.after, held_count = 0
  while unheld.size <= wanted.limit {
    // The more that it has passed over, the further it looks ahead.
    limit = min(wanted.limit + 1 - unheld.size + held_count, max_cards_at_once)
    page = people.page_of_cards(edit tx, member, rows, PageRequest { after, limit })
    unheld.append(page.items.filter(card => card.mail_held_by is none))
    held_count += page.items.count(card => card.mail_held_by is not none)
    after = page.next else break
  }

  // Only the library can make a page's `next`.
  chosen = access.contacts(member).where("id = any({unheld.map(card => card.id)})")
  next = tx.page<Listed>(chosen, "id", wanted).next
  Page { items: unheld.first_items(wanted.limit), next }
}
