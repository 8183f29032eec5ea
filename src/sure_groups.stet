// Decides which people are surely one, and whom each group is merged into.
//
// Thousands of people may share a name or an email, and one person may have thousands of each. So
// this never lists every pair of people, nor every pairing of a person's names and emails.
import sql { Row }

// The names and emails are match keys. A mark only has to be listed by one of its two people.
pub data Person is Row { id: Int, names: Set<Text>, emails: Set<Text>, different_from: Set<Int> }

pub data Merge { survivor_id: Int, duplicate_ids: List<Int> }

// Returns a merge for each group, in order of survivor. The people have to be in order of id.
pub fn plan(people: [Person]) -> List<Merge> {
  var ungrouped = Ungrouped(people), merges = List<Merge>()
  for first, survivor in people {
    if not ungrouped.places.has(first) { continue }
    group = take_group(people, edit ungrouped, first)

    // Whoever links two different people could be either of them, so that's left to a manager.
    if group.size == 1 or has_mark_among(people, group) { continue }
    duplicate_ids = group[1..].map(at => people[at].id).sorted()
    merges.push(Merge { survivor_id: survivor.id, duplicate_ids })
  }

  merges
}

fn is_sure_pair(one: Person, other: Person) -> Bool {
  one.names.has_any(other.names)
    and one.emails.has_any(other.emails)
    and not one.different_from.has(other.id)
    and not other.different_from.has(one.id)
}

fn has_mark_among(people: [Person], group: [Int]) -> Bool {
  ids = Set.of(group.map(at => people[at].id))
  group.any(at => people[at].different_from.any(id => ids.has(id)))
}

// Returns `first`, and then the places of all whom sure pairs link to them.
fn take_group(people: [Person], edit ungrouped: Ungrouped, first: Int) -> List<Int> {
  ungrouped.remove(first, people[first])
  var group: List<Int> = [first], done = 0
  while done < group.size {
    person = people[group[done]]
    for at in ungrouped.candidates(person) {
      if ungrouped.places.has(at) and is_sure_pair(person, people[at]) {
        ungrouped.remove(at, people[at])
        group.push(at)
      }
    }

    done += 1
  }

  group
}

// ## Finding whom to compare

// Those who aren't in a group yet, by their places in the list of people.
data Ungrouped {
  places: Set<Int> = Set(),
  by_name: Owners = Owners {},
  by_email: Owners = Owners {},
}

fn Ungrouped.new(people: [Person]) -> Ungrouped {
  var all = Ungrouped {}
  for at, person in people {
    all.places.add(at)
    all.by_name.add(at, person.names)
    all.by_email.add(at, person.emails)
  }

  all
}

fn Ungrouped.remove(edit self, at: Int, person: Person) {
  @places.swap_remove(at)
  @by_name.remove(at, person.names)
  @by_email.remove(at, person.emails)
}

// A sure pair shares both a name and an email, so it's enough to look at whichever is rarer.
fn Ungrouped.candidates(self, person: Person) -> Set<Int> {
  if @by_name.count(person.names) <= @by_email.count(person.emails) {
    @by_name.of_any(person.names)
  } else {
    @by_email.of_any(person.emails)
  }
}

data Owners { by_key: Map<Text, Set<Int>> = Map() }

fn Owners.add(edit self, at: Int, keys: Set<Text>) {
  for key in keys { @by_key.get_or_insert(key, Set()).add(at) }
}

fn Owners.remove(edit self, at: Int, keys: Set<Text>) {
  for key in keys { @by_key[key].swap_remove(at) }
}

fn Owners.count(self, keys: Set<Text>) -> Int { keys.map(key => @by_key[key].size).sum() }

fn Owners.of_any(self, keys: Set<Text>) -> Set<Int> {
  var found = Set<Int>()
  for key in keys { found.add_all(@by_key[key]) }
  found
}
