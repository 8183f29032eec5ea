import random { Rng }

// Each letter is a name or an email.
fn person(id: Int, names: Str, emails: Str, different_from: [Int] = []) -> Person {
  Person {
    id,
    names: Set.of(names.char_list().map(letter => Int(letter))),
    emails: Set.of(emails.char_list().map(letter => Int(letter))),
    different_from: Set.of(different_from),
  }
}

fn planned(people: [Person]) -> Text {
  plan(people).map(merge => "{merge.survivor_id} {merge.duplicate_ids}").join(" / ")
}

expect planned([]) == ""

test "a name or an email alone links nobody, nor does one of each by way of a third" {
  expect planned([person(1, "a", "x"), person(2, "a", "y"), person(3, "b", "x")]) == ""
  expect planned([person(1, "a", "x"), person(2, "x", "a")]) == ""
}

test "a group goes into its lowest id, however it's linked" {
  people = [
    person(2, "a", "x"),
    person(3, "c", "z"),
    person(5, "b", "y"),
    person(7, "c", "z"),
    person(9, "ab", "xy"),
  ]

  expect planned(people) == "2 [5, 9] / 3 [7]"
}

test "a group with both sides of a mark is left alone, and the others are merged" {
  marked = [person(1, "a", "x"), person(2, "a", "x", [3]), person(3, "a", "x")]
  expect planned(marked + [person(4, "b", "x", [1]), person(5, "b", "x")]) == "4 [5]"
}

test "a marked pair isn't a link" {
  expect planned([person(1, "a", "x", [2, 3]), person(2, "a", "x"), person(3, "a", "x")]) == "2 [3]"
  marked = [person(1, "a", "xy"), person(2, "a", "xz", [1])]
  expect planned(marked + [person(3, "a", "y"), person(4, "a", "z")]) == "1 [3] / 2 [4]"
}

test "only those with a shared name and a shared email are grouped, in order of id" {
  keys = [
    SharedKey { is_name: false, owners: [9, 2, 9, 4] },
    SharedKey { is_name: true, owners: [7, 9, 2] },
  ]

  mark = Mark { first_id: 1, second_id: 2, first_survivor: 9, second_survivor: 2 }
  two = Person { id: 2, names: Set.of([1]), emails: Set.of([0]), different_from: Set() }
  expect people_of(keys, [mark]) == [two, Person { ..two, id: 9, different_from: Set.of([2]) }]
}

// Hands the lower id across every sure pair, until nothing can change.
fn plain_plan(people: [Person]) -> List<Merge> {
  marks = people.flat_map(one => one.different_from.map(id => (one.id, id)))
  var lowest = Map.of(people, one => (one.id, one.id))
  for _ in people {
    for a in people {
      for b in people {
        if marks.has((a.id, b.id)) or marks.has((b.id, a.id)) { continue }
        if a.names.has_any(b.names) and a.emails.has_any(b.emails) {
          lowest[a.id] = min(lowest[a.id], lowest[b.id])
        }
      }
    }
  }

  ids = people.map(one => one.id)
  ids
    .filter(id => not marks.any(((a, b)) => lowest.get(a) == id and lowest.get(b) == id))
    .map(id => Merge {
      survivor_id: id,
      duplicate_ids: ids.filter(other => other != id and lowest[other] == id),
    })
    .filter(merge => not merge.duplicate_ids.is_empty())
}

fn draw_keys(edit rng: Rng, choices: Int) -> Text {
  List.filled_by(rng.below(4), _ => "{rng.below(choices)}").join("")
}

test "the plan is the same as one that looks at every pair" {
  var rng = random.new(1)
  for _ in 0..3_000 {
    (size, names, emails) = (rng.between(2, 14), rng.between(1, 9), rng.between(1, 9))
    people = List.filled_by(size, at => {
      others = List.filled_by(rng.below(3), _ => rng.below(4 * size)).filter(id => id != 2 * at)
      person(2 * at, draw_keys(edit rng, names), draw_keys(edit rng, emails), others)
    })

    expect plan(people) == plain_plan(people)
  }
}
