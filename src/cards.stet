// A card is what the book says about one person now.
import json { Json }
import ./values { Value }

pub data Card {
  id: Int,
  name: Value?,
  email: Value?,
  phone: Value?,
  title: Value?,
  company: Value?,
}

pub Card is Json { writes_null = true }

// `known` is every value that the team has for the person.
pub fn Card.of(id: Int, known: [Value]) -> Card {
  // Each field is weighed by itself, so they may all come from different places.
  claim result.name == values.surviving(known, :name)
  claim result.email == values.surviving(known, :email)
  claim result.phone == values.surviving(known, :phone)
  claim result.title == values.surviving(known, :title)
  claim result.company == values.surviving(known, :company)

  Card {
    id,
    name: values.surviving(known, :name),
    email: values.surviving(known, :email),
    phone: values.surviving(known, :phone),
    title: values.surviving(known, :title),
    company: values.surviving(known, :company),
  }
}
