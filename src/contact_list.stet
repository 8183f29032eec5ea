// Lists each person once. With `?opted_out=false` this is the mailing list, and src/mailing decides
// who is on it.
import server/db { Page, Tx }
import server/http
import server/verbs { Verbs }
import ./access { Member }
import ./cards { Card }
import ./inputs { Line, Paging }
import ./mailing
import ./people
import ./search

pub fn add_routes(edit router: http.Router<access.Bearer>) {
  router.with(people.reads_cards, group => group.query("GET /contacts", list_contacts))
}

pub data Filter { search: Line?, opted_out: Bool? }

// A blank `opted_out` is refused, or it would put those who opted out on a mailing list.
pub Filter is http.Query { null_is_none = false }

fn list_contacts(member: Member, edit tx: Tx, filter: Filter, paging: Paging) -> Page<Card> {
  // Nobody whose page says that they've opted out, or are held, is ever on the mailing list.
  claim if succeeds and filter.opted_out is some(is_wanted) {
    every card in result.items { card.opted_out == is_wanted and card.mail_held_by is none }
  }

  contacts = access.contacts(member)
  var rows = contacts.where("merged_into is null")
  if filter.search is some(part) {
    rows = rows.where("""
      id in (
        select c.survivor_id from {contacts} c join {access.values(member)} v on v.contact_id = c.id
        where v.text ~ {search.pattern(part)})
      """)
  }

  match filter.opted_out {
    none => people.page_of_cards(edit tx, member, rows, paging.page())
    some(opted_out) => mailing.page_by_opt_out(edit tx, member, rows, opted_out, paging.page())
  }
}
