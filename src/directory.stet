// Whose row is it? Finds the people that a row of an import fits.
import ./details { Entry }
import ./sheets { Badge }
import ./values { Field }

// A person or a company. Those that an import adds have no id until it's saved, and count from 0.
pub type Ref = stored(Int) | new(Int)

// Who has each name, email and phone. A key says which of the three it is.
pub type Directory { owners: Map<(Field, Text), Set<Ref>> = Map(), named: Set<Ref> = Set() }

pub fn Directory.new() -> Directory { Directory {} }

// A name such as "Dr." has no match key. It goes by its text, or its row would never fit the person
// that it had added, and each import of the file would add another.
pub fn key_of(entry: Entry?) -> Text? {
  known = try entry
  known.match_key else known.text
}

// `key` may be none for a name that no row will ask about.
pub fn Directory.add(edit self, person: Ref, field: Field, key: Text?) {
  if field == :name { @named.add(person) }
  if key is some(text) { @owners.get_or_insert((field, text), Set()).add(person) }
}

const nobody: Set<Ref> = Set()

fn Directory.owners_of(self, field: Field, entry: Entry?) -> read Set<Ref> {
  key = key_of(entry) else return nobody
  @owners.get((field, key)) else nobody
}

pub fn says_enough(badge: Badge) -> Bool {
  badge.email is not none or (badge.name is not none and badge.phone is not none)
}

spec fn Directory.matches(self, person: Ref, field: Field, entry: Entry?) -> Bool {
  key_of(entry) is some(key) and @owners.get((field, key)) is some(owners) and owners.has(person)
}

spec fn Directory.fits_outright(self, person: Ref, badge: Badge) -> Bool {
  has_email = @matches(person, :email, badge.email)
  if badge.name is none { return has_email }
  @matches(person, :name, badge.name) and (has_email or @matches(person, :phone, badge.phone))
}

pub fn Directory.fits(self, badge: Badge) -> Set<Ref> {
  claim every person: Ref {
    if @fits_outright(person, badge) { result.has(person) }
  }

  // Anyone else is nameless and alone has the email, so a row never goes to a named colleague.
  claim every person: Ref {
    if result.has(person) and not @fits_outright(person, badge) {
      not @named.has(person) and every other: Ref {
        not @fits_outright(other, badge)
          and @matches(other, :email, badge.email) == (other == person)
      }
    }
  }

  by_email = @owners_of(:email, badge.email)
  if badge.name is none { return by_email }

  by_name = @owners_of(:name, badge.name)
  by_phone = @owners_of(:phone, badge.phone)
  found = by_name.intersection(by_email).union(by_name.intersection(by_phone))
  if found.is_empty() and by_email.size == 1 and by_email.all(person => not @named.has(person)) {
    return by_email
  }

  found
}
