// Reads what the book has about a person, from all the contacts that have been merged into one.
// A person is known by the survivor's id.
import error
import sql { Row }
import server/db { Tx }
import server/row_ids { Id }
import ./access { Contacts, Member }
import ./cards { Card, Record }
import ./values { Value }

// Returns the survivor, so that a merged contact's id goes on working. Fails with 404 if there's no
// such contact.
pub fn find(edit tx: Tx, member: Member, id: Id<Contacts>) -> Id<Contacts> {
  contacts = access.contacts(member)
  error.found(tx.one<Id<Contacts>>("select survivor_id from {contacts} where id = {id}"))
}

pub fn records_of(member: Member, person: Id<Contacts>) -> sql.Rows<Contacts> {
  access.contacts(member).where("survivor_id = {person}")
}

pub data PersonsValue is Row { survivor_id: Int, value: Value }

pub fn values_of(member: Member, persons: [Int]) -> sql.Rows<PersonsValue> {
  """
    select survivor_id, field_value.id, contact_id, field, coalesce(text, company.name) as text,
      company_id, source, trust, collected_at, added_by
    from {access.values(member)}
    join {access.contacts(member)} on contact.id = contact_id
    left join {access.companies(member)} on company.id = company_id
    where survivor_id = any({persons})
    """
}

data PersonsRecord is Row { survivor_id: Int, record: Record }

// Returns a card for each of these survivors, in the same order.
pub fn cards_of(edit tx: Tx, member: Member, persons: [Int]) -> List<Card> {
  var records = Map<Int, List<Record>>(), known = Map<Int, List<Value>>()
  for row in tx.all<PersonsRecord>(
    "select * from {access.contacts(member)} where survivor_id = any({persons}) order by id"
  ) {
    records.get_or_insert(row.survivor_id, []).push(row.record)
  }

  for row in tx.all<PersonsValue>("select * from {values_of(member, persons)} v") {
    known.get_or_insert(row.survivor_id, []).push(row.value)
  }

  persons.map(id => {
    own = records.get(id) else panic("a survivor is one of its own records")
    Card.of(id, own, known.get(id) else [])  // Reps may have removed every value.
  })
}
