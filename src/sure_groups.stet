// Groups the people whom sure pairs link, and picks each group's survivor. A sure pair shares a
// name and an email, and isn't marked as different. These merges are only proposed, since
// src/clashes may still leave any of them out.
//
// Thousands of people may share a name or an email, and one person may have thousands of each. So
// this never lists every pair of people, nor every pairing of a person's names and emails.
import sql { Row }
import ./marks { Mark }
import ./merges { Merge }

// A name or else an email, with the survivors who have it. One may be listed more than once.
pub data SharedKey is Row { is_name: Bool, owners: List<Int> }

// A name or an email is known by its place in the list of keys. A mark only has to be listed by one
// of its two people.
pub data Person { id: Int, names: Set<Int>, emails: Set<Int>, different_from: Set<Int> }

// Returns everyone who might be in a sure pair, in order of id.
pub fn people_of(keys: [SharedKey], marks: [Mark]) -> List<Person> {
  claim ids_ascend(result)

  // Nobody is given another's name or email, and nobody loses a mark.
  claim every person in result {
    are_owned(keys, person.names, person.id, true)
      and are_owned(keys, person.emails, person.id, false)
  }

  claim every person in result {
    every mark in marks {
      if mark.first_survivor == person.id { person.different_from.has(mark.second_survivor) }
    }
  }

  var names = Map<Int, Set<Int>>(), emails = Map<Int, Set<Int>>(), others = Map<Int, Set<Int>>()
  for at, key in keys {
    invariant every id, owned in names { are_owned(keys, owned, id, true) }
    invariant every id, owned in emails { are_owned(keys, owned, id, false) }

    for owner in key.owners {
      invariant every id, owned in names { are_owned(keys, owned, id, true) }
      invariant every id, owned in emails { are_owned(keys, owned, id, false) }

      edit by_owner = if key.is_name { names } else { emails }
      by_owner.get_or_insert(owner, Set()).add(at)
    }
  }

  for at, mark in marks {
    invariant every done in marks[..at] {
      others.get(done.first_survivor) is some(ids) and ids.has(done.second_survivor)
    }

    others.get_or_insert(mark.first_survivor, Set()).add(mark.second_survivor)
  }

  emails.keys().filter(id => names.has(id)).sorted().map(id => Person {
    id,
    names: names[id],
    emails: emails[id],
    different_from: others.get(id) else Set(),
  })
}

// Returns a merge for each group, in order of survivor. The people have to be in order of id.
pub fn plan(people: [Person]) -> List<Merge> {
  // If a line can be drawn between two people without parting a sure pair, they aren't merged.
  claim every side: Set<Int> {
    if parts_no_sure_pair(people, side) {
      every merge in result {
        every id in merge.duplicate_ids { side.has(id) == side.has(merge.survivor_id) }
      }
    }
  }

  // No merge has both sides of a mark.
  claim if ids_ascend(people) {
    every merge in result { has_no_mark(people, merge) }
  }

  var ungrouped = Ungrouped(people), merges = List<Merge>()
  for first, survivor in people {
    invariant if ids_ascend(people) {
      every merge in merges { has_no_mark(people, merge) }
    }

    if not ungrouped.places.has(first) { continue }
    group = take_group(people, edit ungrouped, first)

    // Whoever links two different people could be either of them, so that's left to a manager.
    if group.size == 1 or has_mark_among(people, group) { continue }
    duplicate_ids = group[1..].map(at => people[at].id).sorted()
    made = Merge { survivor_id: survivor.id, duplicate_ids }
    prove every id in made.duplicate_ids {
      any at in group { people[at].id == id }
    }

    prove if ids_ascend(people) {
      every at in 0..people.size {
        if made.has(people[at].id) { group.has(at) }
      }
    }

    prove if ids_ascend(people) { has_no_mark(people, made) }
    merges.push(made)
  }

  merges
}

spec fn are_owned(keys: [SharedKey], places: Set<Int>, id: Int, is_name: Bool) -> Bool {
  every at in places {
    keys.get(at) is some(key) and key.is_name == is_name and key.owners.has(id)
  }
}

spec fn has_no_mark(people: [Person], merge: Merge) -> Bool {
  every person in people {
    if merge.has(person.id) {
      every id in person.different_from { not merge.has(id) }
    }
  }
}

spec fn ids_ascend(people: [Person]) -> Bool {
  every i in 0..people.size {
    every j in 0..i { people[j].id < people[i].id }
  }
}

spec fn parts_no_sure_pair(people: [Person], side: Set<Int>) -> Bool {
  every a in people {
    every b in people {
      if (any name in a.names { b.names.has(name) })
          and (any email in a.emails { b.emails.has(email) })
          and not (a.different_from.has(b.id) or b.different_from.has(a.id)) {
        side.has(a.id) == side.has(b.id)
      }
    }
  }
}

fn are_alike(one: Person, other: Person) -> Bool {
  one.names.has_any(other.names) and one.emails.has_any(other.emails)
}

fn is_sure_pair(one: Person, other: Person) -> Bool {
  are_alike(one, other)
    and not one.different_from.has(other.id)
    and not other.different_from.has(one.id)
}

fn has_mark_among(people: [Person], group: [Int]) -> Bool {
  claim if not result {
    every a in group {
      every b in group { not people[a].different_from.has(people[b].id) }
    }
  }

  ids = Set.of(group.map(at => people[at].id))
  group.any(at => people[at].different_from.any(id => ids.has(id)))
}

// Returns `first`, and then the places of all whom sure pairs link to them.
fn take_group(people: [Person], edit ungrouped: Ungrouped, first: Int) -> List<Int> {
  claim result.first() == first and every at in result { 0 <= at < people.size }
  claim every side: Set<Int> {
    if parts_no_sure_pair(people, side) {
      every at in result { side.has(people[at].id) == side.has(people[first].id) }
    }
  }

  ungrouped.remove(first, people[first])
  var group: List<Int> = [first], done = 0
  while done < group.size {
    person = people[group[done]]
    for at in ungrouped.alike(people, person) {
      if ungrouped.places.has(at) and is_sure_pair(person, people[at]) {
        ungrouped.remove(at, people[at])
        group.push(at)
      }
    }

    done += 1
  }

  group
}

// ## Finding whom to compare

// Those who aren't in a group yet, by their places in the list of people.
data Ungrouped {
  places: Set<Int> = Set(),
  by_name: Owners = Owners {},
  by_email: Owners = Owners {},
  alike_by_keys: Map<(List<Int>, List<Int>), List<Int>> = Map(),
}

fn Ungrouped.new(people: [Person]) -> Ungrouped {
  var all = Ungrouped {}
  for at, person in people {
    all.places.add(at)
    all.by_name.add(at, person.names)
    all.by_email.add(at, person.emails)
  }

  all
}

fn Ungrouped.remove(edit self, at: Int, person: Person) {
  @places.swap_remove(at)
  @by_name.remove(at, person.names)
  @by_email.remove(at, person.emails)
}

// A crowd of people with the same names and emails only has to be searched for once.
fn Ungrouped.alike(edit self, people: [Person], person: Person) -> List<Int> {
  keys = (person.names.keys(), person.emails.keys())
  found = if @alike_by_keys.get(keys) is some(earlier) {
    earlier.filter(at => @places.has(at))
  } else {
    @candidates(person).filter(at => are_alike(person, people[at]))
  }

  @alike_by_keys[keys] = found
  found
}

// A sure pair shares both a name and an email, so it's enough to look at whichever is rarer.
fn Ungrouped.candidates(self, person: Person) -> List<Int> {
  if @by_name.count(person.names) <= @by_email.count(person.emails) {
    @by_name.of_any(person.names)
  } else {
    @by_email.of_any(person.emails)
  }
}

data Owners { by_key: Map<Int, Set<Int>> = Map() }

fn Owners.add(edit self, at: Int, keys: Set<Int>) {
  for key in keys { @by_key.get_or_insert(key, Set()).add(at) }
}

fn Owners.remove(edit self, at: Int, keys: Set<Int>) {
  for key in keys { @by_key[key].swap_remove(at) }
}

fn Owners.count(self, keys: Set<Int>) -> Int { keys.map(key => @by_key[key].size).sum() }

fn Owners.of_any(self, keys: Set<Int>) -> List<Int> {
  var found = Set<Int>()
  for key in keys { found.add_all(@by_key[key]) }
  found.keys()
}
