// A card is what the book says about one person now.
import json { Json }
import sql { Row }
import ./values { Value }

// One of the contacts that make up a person: the survivor, or one that was merged into it.
pub data Record is Json, Row { id: Int, opted_out: Bool, merged_at: Moment?, merged_by: Int? }

pub data Card {
  id: Int,
  name: Value?,
  email: Value?,
  phone: Value?,
  title: Value?,
  company: Value?,
  opted_out: Bool,
  merged: List<Record>,
}

pub Card is Json { writes_null = true }

// `id` is the survivor's, and `known` has every value from any of the records.
pub fn Card.of(id: Int, records: [Record], known: [Value]) -> Card {
  // Each field is weighed by itself, so they may all come from different places.
  claim result.name == values.surviving(known, :name)
  claim result.email == values.surviving(known, :email)
  claim result.phone == values.surviving(known, :phone)
  claim result.title == values.surviving(known, :title)
  claim result.company == values.surviving(known, :company)

  // One opt-out is enough, and nobody is opted out who didn't ask.
  claim result.opted_out == any record in records { record.opted_out }

  Card {
    id,
    name: values.surviving(known, :name),
    email: values.surviving(known, :email),
    phone: values.surviving(known, :phone),
    title: values.surviving(known, :title),
    company: values.surviving(known, :company),
    opted_out: records.any(record => record.opted_out),
    merged: records.filter(record => record.id != id),
  }
}
