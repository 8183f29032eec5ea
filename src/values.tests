fn phone(id: Int, trust: Trust, day: Int) -> Value {
  Value {
    id,
    contact_id: 1,
    field: :phone,
    text: "555 010{id}",
    company_id: none,
    source: :other,
    trust,
    collected_at: Moment.epoch() + 24h * day,
    added_by: 1,
  }
}

fn winner(phones: [Value]) -> Int? { surviving(phones, :phone)?.id }

test "an old confirmed value beats a new imported one" {
  expect winner([phone(1, :confirmed, day: 1), phone(2, :imported, day: 900)]) == 1
}

test "between equals, the newer value wins even if it was entered first" {
  trust = each(Trust.all)
  expect winner([phone(1, trust, day: 5), phone(2, trust, day: 4)]) == 1
}

test "in a full tie, the value that was entered last wins" {
  expect winner([phone(2, :imported, day: 5), phone(1, :imported, day: 5)]) == 2
}

test "a field with no values has no winner" {
  expect winner([]) is none
  expect surviving([phone(1, :confirmed, day: 1)], :email) is none
}
