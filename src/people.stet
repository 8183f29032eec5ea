// Reads what the book has about a person, from all the contacts that have been merged into one.
// A person is known by the survivor's id.
import error
import sql
import server/db { Tx }
import server/row_ids { Id }
import ./access { Contacts, Member }
import ./cards { Card, Holders, PersonsRecord, PersonsValue }

// Returns the survivor, so that a merged contact's id goes on working. Fails with 404 if there's no
// such contact.
pub fn find(edit tx: Tx, member: Member, id: Id<Contacts>) -> Id<Contacts> {
  contacts = access.contacts(member)
  error.found(tx.one<Id<Contacts>>("select survivor_id from {contacts} where id = {id}"))
}

pub fn records_of(member: Member, person: Id<Contacts>) -> sql.Rows<Contacts> {
  access.contacts(member).where("survivor_id = {person}")
}

pub fn values_of(member: Member, persons: [Int]) -> sql.Rows<PersonsValue> {
  """
    select survivor_id, field_value.id, contact_id, field, coalesce(text, company.name) as text,
      company_id, source, trust, collected_at, added_by, match_key
    from {access.values(member)}
    join {access.contacts(member)} on contact.id = contact_id
    left join {access.companies(member)} on company.id = company_id
    where survivor_id = any({persons})
    """
}

// A person's history has no limit, and one long one mustn't stop a list that everyone reads. So a
// card only weighs this many of the newest values of each field and trust. No older one could win.
const max_contenders = 20

// Returns a card for each of these survivors, in the same order.
pub fn cards_of(edit tx: Tx, member: Member, persons: [Int]) -> List<Card> {
  records = tx.all<PersonsRecord>(
    "select * from {access.contacts(member)} where survivor_id = any({persons}) order by id"
  )
  known = tx.all<PersonsValue>("""
    select * from (
      select *, row_number() over (
        partition by survivor_id, field, trust order by collected_at desc, id desc) as place
      from {values_of(member, persons)} v) ranked
    where place <= {max_contenders}
    """)
  emails = known.filter(row => row.value.field == :email)
  holders = holders_of(edit tx, member, emails.filter_map(row => copy row.value.match_key))
  cards.of_persons(persons, records, known, holders)
}

data Holder is sql.Row { address: Text, survivor_id: Int }

// Every email of someone who has opted out counts, even one that their page doesn't show.
fn holders_of(edit tx: Tx, member: Member, addresses: [Text]) -> Holders {
  contacts = access.contacts(member)
  holders = tx.all<Holder>("""
    select match_key as address, min(owner.survivor_id) as survivor_id
    from (
      select distinct match_key, contact_id from {access.values(member)}
      where field = 'email' and match_key = any({addresses})) email
    join {contacts} owner on owner.id = email.contact_id
    where exists (select 1 from {contacts} c where c.survivor_id = owner.survivor_id and c.opted_out)
    group by match_key
    """)
  Map.of(holders, holder => (copy holder.address, holder.survivor_id))
}
