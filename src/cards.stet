// A card is what the book says about one person now.
import json { Json }
import sql { Row }
import ./values { Field, Value }

// One of the contacts that make up a person: the survivor, or one that was merged into it.
pub data Record is Json, Row { id: Int, opted_out: Bool, merged_at: Moment?, merged_by: Int? }

pub data Card {
  id: Int,
  name: Value?,
  email: Value?,
  phone: Value?,
  title: Value?,
  company: Value?,
  opted_out: Bool,
  mail_held_by: Int?,
  merged: List<Record>,
}

pub Card is Json { writes_null = true }

// For an email's match key, the lowest id among the opted-out survivors who have that email.
pub type Holders = Map<Text, Int>

// `id` is the survivor's, and `known` has the values to weigh, from any of the records.
pub fn Card.of(id: Int, records: [Record], known: [Value], holders: Holders) -> Card {
  // Each field is weighed by itself, so they may all come from different places.
  claim result.name == values.surviving(known, :name)
  claim result.email == values.surviving(known, :email)
  claim result.phone == values.surviving(known, :phone)
  claim result.title == values.surviving(known, :title)
  claim result.company == values.surviving(known, :company)

  // It's the survivor's, and lists everyone who was merged into them.
  claim result.id == id and result.merged == records.filter(record => record.id != id)

  // One opt-out is enough, and nobody is opted out who didn't ask.
  claim result.opted_out == any record in records { record.opted_out }

  // Anyone else is held by whoever opted out with the email that their card shows.
  claim if not result.opted_out and result.email?.match_key is some(address) {
    result.mail_held_by == holders.get(address)
  } else {
    result.mail_held_by is none
  }

  email = values.surviving(known, :email)
  opted_out = records.any(record => record.opted_out)
  holder = if email?.match_key is some(address) { holders.get(address) } else { none }
  Card {
    id,
    name: values.surviving(known, :name),
    email,
    phone: values.surviving(known, :phone),
    title: values.surviving(known, :title),
    company: values.surviving(known, :company),
    opted_out,
    mail_held_by: if opted_out { none } else { holder },
    merged: records.filter(record => record.id != id),
  }
}

pub data PersonsRecord is Row { survivor_id: Int, record: Record }
pub data PersonsValue is Row { survivor_id: Int, value: Value }

// Returns a card for each of these survivors, in the same order. Their rows may come in any order.
pub fn of_persons(
  persons: [Int],
  records: [PersonsRecord],
  known: [PersonsValue],
  holders: Holders,
) -> List<Card> {
  // Each card is made from all of that person's rows, and from nobody else's.
  claim result.size == persons.size
  claim every at, id in persons {
    result[at] == Card.of(id, records_for(id, records), values_for(id, known), holders)
  }

  // Nobody who asked for no mail is shown as wanting it, whichever of their contacts asked.
  claim every card in result {
    every row in records {
      if row.survivor_id == card.id and row.record.opted_out { card.opted_out }
    }
  }

  claim every card in result { card.shows_best_of(known) }

  var records_by_person = Map<Int, List<Record>>(), values_by_person = Map<Int, List<Value>>()
  for at, row in records {
    invariant every id: Int {
      (records_by_person.get(id) else []) == records_for(id, records[..at])
    }

    records_by_person.get_or_insert(row.survivor_id, []).push(row.record)
  }

  for at, row in known {
    invariant every id: Int {
      (values_by_person.get(id) else []) == values_for(id, known[..at])
    }

    values_by_person.get_or_insert(row.survivor_id, []).push(row.value)
  }

  persons.map(id => {
    own = records_by_person.get(id) else panic("a survivor is one of its own records")

    // Reps may have removed every value.
    its_values = values_by_person.get(id) else []
    prove every field: Field {
      is_best(values.surviving(its_values, field), id, field, known)
    } by {
      survivor_is_best(its_values, id, field, known)
    }

    Card.of(id, own, its_values, holders)
  })
}

spec fn records_for(person: Int, rows: [PersonsRecord]) -> [Record] {
  rows.filter(row => row.survivor_id == person).map(row => row.record)
}

spec fn values_for(person: Int, rows: [PersonsValue]) -> [Value] {
  rows.filter(row => row.survivor_id == person).map(row => row.value)
}

pub spec fn Card.shows_best_of(self, rows: [PersonsValue]) -> Bool {
  is_best(@name, @id, :name, rows)
    and is_best(@email, @id, :email, rows)
    and is_best(@phone, @id, :phone, rows)
    and is_best(@title, @id, :title, rows)
    and is_best(@company, @id, :company, rows)
}

// Rule 4. What's shown is one of the person's own values of the field, and none of the others beats
// it.
pub spec fn is_best(shown: Value?, person: Int, field: Field, rows: [PersonsValue]) -> Bool {
  (if shown is some(value) {
    value.field == field and any row in rows { row.survivor_id == person and row.value == value }
  })
    and every row in rows {
      if row.survivor_id == person and row.value.field == field {
        shown is some(value) and not beats(row.value, value)
      }
    }
}

spec fn beats(one: Value, other: Value) -> Bool {
  if one.trust != other.trust { return one.trust == :confirmed }
  one.collected_at > other.collected_at
    or (one.collected_at == other.collected_at and one.id > other.id)
}

proof fn survivor_is_best(own: [Value], person: Int, field: Field, rows: [PersonsValue]) {
  require own == values_for(person, rows), own.size <= Size.max_items()
  claim is_best(values.surviving(own, field), person, field, rows)
}
