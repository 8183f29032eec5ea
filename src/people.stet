// Reads what the book has about a person.
import error
import sql
import server/db { Tx }
import server/row_ids { Id }
import ./access { Contacts, Member }
import ./cards { Card }
import ./values { Value }

// Fails with 404 if there's no such contact.
pub fn find(edit tx: Tx, member: Member, id: Id<Contacts>) -> Id<Contacts> {
  error.found(tx.one<Id<Contacts>>("select id from {access.contacts(member)} where id = {id}"))
}

pub fn values_of(member: Member, person: Id<Contacts>) -> sql.Rows<Value> {
  """
    select field_value.id, contact_id, field, coalesce(text, company.name) as text, company_id,
      source, trust, collected_at, added_by
    from {access.values(member)}
    left join {access.companies(member)} on company.id = company_id
    where contact_id = {person}
    """
}

pub fn card(edit tx: Tx, member: Member, person: Id<Contacts>) -> Card {
  Card.of(person.value, tx.all<Value>("select * from {values_of(member, person)}"))
}
