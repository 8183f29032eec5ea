// Works out all that an import does before any of it is saved, so a preview takes the same steps.
import error
import json { Json }
import unicode
import ./details { Entry }
import ./directory { Directory, Ref }
import ./search
import ./sheets { Badge }

// Something that the book can say about a person.
pub type Fact = value(Entry) | company(Ref) | note(Text) | opt_out

// A value is the same if its text is, even if its phone number would be read differently today.
fn Fact.without_key(self) -> Fact {
  if self is :value(entry) { :value(Entry { ..entry, match_key: none }) } else { self }
}

pub fn company_key(name: Str) -> Text { search.plain_text(unicode.trim(name)) }

// The part of the book that matters to one file.
pub data Known {
  people: Directory,
  companies: Map<Text, Ref>,  // By `company_key`.
  facts: Set<(Ref, Fact)>,    // Its values have the import's source, trust and date, and no keys.
}

pub type Outcome = added | updated | unchanged | ambiguous | too_little
pub Outcome is Json

pub data Placed { outcome: Outcome, people: List<Ref> }

pub type Plan {
  known: Known,  // This includes what the rows so far have added.
  pub readonly new_people: Int = 0,
  pub readonly new_companies: List<Text> = [],
  pub readonly new_facts: List<(Ref, Fact)> = [],
}

pub fn Plan.new(take known: Known) -> Plan { Plan { known } }

spec fn Plan.knows(self, person: Ref, fact: Fact) -> Bool {
  @known.facts.has((person, fact.without_key()))
}

// Nothing is forgotten, and all that has been learned since is to be saved.
spec fn Plan.only_adds_to(self, earlier: Plan) -> Bool {
  (every seen in earlier.known.facts { @known.facts.has(seen) })
    and (every new in earlier.new_facts { @new_facts.has(new) })
    and every seen in @known.facts {
      earlier.known.facts.has(seen)
        or any new in @new_facts { seen == (new.0, new.1.without_key()) }
    }
}

// Takes the file's next row.
pub fn Plan.place(edit self, badge: Badge) -> Placed {
  // A yes is never passed over. Its person is opted out and has its address, which holds the rest.
  claim if succeeds and badge.opts_out {
    result.people is [person]
      and @knows(person, :opt_out)
      and if badge.email is some(email) { @knows(person, :value(email)) }
  }

  claim @only_adds_to(old self)

  // A skipped row adds nothing, not even its company.
  claim if succeeds and result.outcome is :too_little | :ambiguous { identical(self, old self) }

  // Only a yes can refuse the file.
  claim if fails { badge.opts_out }

  if not directory.says_enough(badge) { return skip(badge, :too_little, []) }

  fits = @known.people.fits(badge).keys()
  if fits.size > 1 { return skip(badge, :ambiguous, fits) }

  if fits is [person] {
    count = @new_facts.size
    @give(person, badge)
    outcome: Outcome = if @new_facts.size > count { :updated } else { :unchanged }
    return Placed { outcome, people: [person] }
  }

  added = Ref.new(@new_people)
  @new_people += 1
  @give(added, badge)
  Placed { outcome: :added, people: [added] }
}

fn skip(badge: Badge, outcome: Outcome, take people: List<Ref>) -> Placed {
  error.check(not badge.opts_out, "row {badge.row} opts out, but would be skipped as {outcome}")
  Placed { outcome, people }
}

fn Plan.give(edit self, person: Ref, badge: Badge) {
  claim @only_adds_to(old self)
  claim if badge.opts_out { @knows(person, :opt_out) }
  claim if badge.email is some(email) { @knows(person, :value(email)) }

  company = if badge.company is some(name) { some(@company_named(name)) } else { none }
  facts = facts_in(badge, company)
  for at, fact in facts {
    invariant every done in facts[..at] { @knows(person, done) }

    @learn(person, fact)
  }
}

fn facts_in(badge: Badge, company: Ref?) -> List<Fact> {
  claim result.has(:opt_out) == badge.opts_out
  claim if badge.email is some(email) { result.has(:value(email)) }

  var facts = badge.entries().map(entry => Fact.value(entry))
  if company is some(ref) { facts.push(:company(ref)) }
  if badge.note is some(note) { facts.push(:note(note)) }
  if badge.opts_out { facts.push(:opt_out) }
  facts
}

fn Plan.learn(edit self, person: Ref, fact: Fact) {
  claim @knows(person, fact) and @only_adds_to(old self)

  seen = (person, fact.without_key())
  if @known.facts.has(seen) { return }

  @known.facts.add(seen)
  @new_facts.push((person, fact))
  if fact is :value(entry) and entry.field != :title {
    @known.people.add(person, entry.field, directory.key_of(entry))
  }
}

fn Plan.company_named(edit self, name: Str) -> Ref {
  key = company_key(name)
  if @known.companies.get(key) is some(company) { return company }

  added = Ref.new(@new_companies.size)
  @new_companies.push(name)
  @known.companies[key] = added
  added
}
