// What the team has learned about a person's fields, and which value of each field survives.
// A new value never overwrites an old one. Each stays until someone removes it, and they're weighed
// when they're read.
import json { Json }
import sql { Row }

pub type Field = name | email | phone | title | company
pub Field is Json
pub Field is Row

pub type Trust = imported | confirmed
pub Trust is Json
pub Trust is Row

// `usual_trust` is for when the rep doesn't say. On a call, the rep heard it from the person.
pub table Source | usual_trust: Trust {
  web_form       | :imported
  trade_show     | :imported
  phone_call     | :confirmed
  other          | :imported
}

pub Source is Json
pub Source is Row

pub data Value is Row {
  id: Int,          // A value that's entered later has a higher id.
  contact_id: Int,  // The contact that it was entered on, which a merge doesn't change.
  field: Field,
  text: Text,
  company_id: Int?,  // Only for the company field, whose text is the company's name.
  source: Source,
  trust: Trust,
  collected_at: Moment,
  added_by: Int,
  match_key: Text? = none,
}

pub Value is Json { skip match_key }

pub fn surviving(values: [Value], field: Field) -> Value? {
  // No field is lost or made up, and a value keeps its own source.
  claim (result is none) == not values.any(value => value.field == field)
  claim if result is some(winner) { winner.field == field and values.has(winner) }

  // An imported value never replaces a confirmed one, however new it is.
  claim if result is some(winner) and winner.trust == :imported {
    not values.any(value => value.field == field and value.trust == :confirmed)
  }

  // Between equals, the one that was collected last wins, and then the one that was entered last.
  claim if result is some(winner) {
    every value in values {
      if value.field == field and value.trust == winner.trust {
        value.collected_at < winner.collected_at
          or (value.collected_at == winner.collected_at and value.id <= winner.id)
      }
    }
  }

  values.filter(value => value.field == field).max_by(weight)
}

fn weight(value: Value) -> (Bool, Moment, Int) {
  (value.trust == :confirmed, value.collected_at, value.id)
}

// So it doesn't matter which contact survives a merge, or in what order a group is merged.
pub proof fn order_is_ignored(some_order: [Value], other_order: [Value], field: Field) {
  require every value in some_order { other_order.has(value) }
  require every value in other_order { some_order.has(value) }
  require every a in some_order {
    every b in some_order {
      if a.id == b.id { a == b }
    }
  }

  claim surviving(some_order, field) == surviving(other_order, field)
}
