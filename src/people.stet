// Reads what the book has about a person, from all the contacts that have been merged into one.
// A person is known by the survivor's id.
import error
import sql
import server/db { Page, PageRequest, Tx }
import server/http
import server/row_ids { Id }
import ./access { Contacts, Member }
import ./cards { Card, Holders, PersonsRecord, PersonsValue }
import ./rivals { Rivals }

// Returns the survivor, so that a merged contact's id goes on working. Fails with 404 if there's no
// such contact.
pub fn find(edit tx: Tx, member: Member, id: Id<Contacts>) -> Id<Contacts> {
  contacts = access.contacts(member)
  error.found(tx.one<Id<Contacts>>("select survivor_id from {contacts} where id = {id}"))
}

pub fn records_of(member: Member, person: Id<Contacts>) -> sql.Rows<Contacts> {
  access.contacts(member).where("survivor_id = {person}")
}

fn all_values(member: Member) -> sql.Rows<PersonsValue> {
  """
    select survivor_id, field_value.id, contact_id, field, coalesce(text, company.name) as text,
      company_id, source, trust, collected_at, added_by, match_key
    from {access.values(member)}
    join {access.contacts(member)} on contact.id = contact_id
    left join {access.companies(member)} on company.id = company_id
    """
}

pub fn values_of(member: Member, persons: [Int]) -> sql.Rows<PersonsValue> {
  all_values(member).where("survivor_id = any({persons})")
}

// For the routes that call `cards_of`. The usual limits only cover about two million values, or
// passing over some thousands of people who are held.
pub const reads_cards = http.Options { cpu: 2s, memory: 1 << 30 }

// Returns a card for each of these survivors, in the same order.
pub fn cards_of(edit tx: Tx, member: Member, persons: [Int]) -> List<Card> {
  // Whatever is stored, each field shows the best of all the person's values, if the two statements
  // return what they're asked for.
  claim every stored: List<PersonsValue> {
    if succeeds
        and (every read_rivals(_, _, asked) returned groups {
          if asked == persons { rivals.are_all_of(groups, stored) }
        })
        and (every read_values(_, _, ids) returned rows {
          rivals.are_read_from(rows, ids, stored)
        }) {
      every card in result { card.shows_best_of(stored) }
    }
  }

  // The email that a card shows is always looked up, and a card is held if that finds an opt-out.
  claim if succeeds {
    any holders_of(_, _, asked) returned holders {
      every card in result {
        if not card.opted_out and card.email?.match_key is some(address) {
          asked.has(address) and card.mail_held_by == holders.get(address)
        } else {
          card.mail_held_by is none
        }
      }
    }
  }

  records = tx.all<PersonsRecord>(
    "select * from {access.contacts(member)} where survivor_id = any({persons}) order by id"
  )
  groups = read_rivals(edit tx, member, persons)
  known = read_values(edit tx, member, rivals.contenders(groups))
  emails = known.filter(row => row.value.field == :email)
  holders = holders_of(edit tx, member, emails.filter_map(row => copy row.value.match_key))
  made = cards.of_persons(persons, records, known, holders)
  prove every stored: List<PersonsValue> {
    every card in made {
      if rivals.are_all_of(groups, stored)
          and rivals.are_read_from(known, rivals.contenders(groups), stored) {
        card.shows_best_of(stored)
      }
    }
  } by {
    rivals.no_winner_is_left_out(stored, groups, known, card)
  }

  made
}

pub data Listed is sql.Row { id: Int }

// `rows` has to have only survivors.
pub fn page_of_cards(
  edit tx: Tx,
  member: Member,
  rows: sql.Rows<Contacts>,
  wanted: PageRequest,
) -> Page<Card> {
  claim if succeeds {
    every card in result.items { card.mail_held_by is none or not card.opted_out }
  }

  found = tx.page<Listed>(rows, "id", wanted)
  items = cards_of(edit tx, member, found.items.map(row => row.id))
  Page { items, next: found.next }
}

fn read_rivals(edit tx: Tx, member: Member, persons: [Int]) -> List<Rivals> {
  tx.all<Rivals>("""
    select survivor_id, field, trust, array_agg(id) as ids, array_agg(collected_at) as times
    from {values_of(member, persons)} v group by survivor_id, field, trust
    """)
}

fn read_values(edit tx: Tx, member: Member, ids: [Int]) -> List<PersonsValue> {
  tx.all<PersonsValue>("select * from {all_values(member)} v where id = any({ids})")
}

data Holder is sql.Row { address: Text, survivor_id: Int }

// Every email of someone who has opted out counts, even one that their page doesn't show. Thousands
// of one person's contacts may have an address, and their opt-out is only looked for once.
fn holders_of(edit tx: Tx, member: Member, addresses: [Text]) -> Holders {
  contacts = access.contacts(member)
  holders = tx.all<Holder>("""
    select match_key as address, min(survivor_id) as survivor_id
    from (
      select distinct match_key, survivor_id
      from {access.values(member)} join {contacts} on contact.id = contact_id
      where field = 'email' and match_key = any({addresses})) owner
    where exists (select 1 from {contacts} c where c.survivor_id = owner.survivor_id and c.opted_out)
    group by match_key
    """)
  Map.of(holders, holder => (copy holder.address, holder.survivor_id))
}
