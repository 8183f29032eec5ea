import ./details { Home }
import ./sheets

fn badge(cells: Str) -> Badge {
  sheets.badges("name,email,phone\n{cells}", [], Home { country: 1 })[0]
}

// Each of `people` is a person's id and some of their values.
fn fits(people: [(Int, Str)], row: Str) -> List<Int> {
  var directory = Directory()
  for (id, cells) in people {
    known = badge(cells)
    for entry in [known.name, known.email, known.phone] {
      if entry?.field is some(field) { directory.add(:stored(id), field, key_of(entry)) }
    }
  }

  found = directory.fits(badge(row))
  [1, 2, 3].filter(id => found.has(:stored(id)))
}

test "a row needs an email, or both a name and a phone" {
  expect says_enough(badge(each(",a@x.org,", "Ann,,4155550100")))
  expect not says_enough(badge(each("Ann,,", ",,4155550100", "Ann,n/a,ask me")))
}

test "a row fits everyone with its name and also its email or phone" {
  people: List<(Int, Str)> = [
    (1, "Ann Wu,a@x.org,"),
    (2, "Ann Wu,,4155550100"),
    (3, "Bob,a@x.org,4155550100"),
  ]
  expect fits(people, "WU ann,A+expo@x.org,") == [1]
  expect fits(people, "Ann Wu,b@x.org,+1 415 555 0100") == [2]
  expect fits(people, "Ann Wu,a@x.org,4155550100") == [1, 2]
  expect fits(people, "Ann Wu,b@x.org,").is_empty()
  expect fits(people, "Cy,a@x.org,4155550100").is_empty()
  expect fits(people, ",a@x.org,4155550100") == [1, 3]
}

test "failing that, it fits a nameless person who alone has its email" {
  expect fits([(1, ",a@x.org,")], "Ann,a@x.org,") == [1]
  expect fits([(1, ",a@x.org,"), (2, "Ann,,4155550100")], "Ann,a@x.org,4155550100") == [2]
  expect fits([(1, ",a@x.org,"), (2, each(",a@x.org,", "Bob,a@x.org,"))], "Ann,a@x.org,").is_empty()
  expect fits([(1, ",,4155550100")], "Ann,,4155550100").is_empty()
}

test "a name with no match key matches just the same text" {
  expect fits([(1, "Dr.,a@x.org,")], "Dr.,a@x.org,") == [1]
  expect fits([(1, "Dr.,a@x.org,")], each("???,a@x.org,", "Ann,a@x.org,")).is_empty()
}
