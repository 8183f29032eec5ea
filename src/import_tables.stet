// Reads what an import needs from the book, and saves its plan. Each statement covers the whole
// file.
import sql { Row }
import server/db { Tx }
import server/row_ids { Id }
import ./access { Companies, Contacts, Member }
import ./details { Entry, NewValue, Origin }
import ./directory { Directory, Ref }
import ./import_plans { Fact, Known, Plan }
import ./sheets { Badge }
import ./values { Field }

// ## Reading

pub fn known(edit tx: Tx, member: Member, badges: [Badge], origin: Origin) -> Known {
  // After five imports Postgres would settle on plans that take each list to be short, and go
  // through it for every row. The writes do better with settled plans, for their triggers.
  tx.execute("set local plan_cache_mode = force_custom_plan")
  (people, persons) = people_in(edit tx, member, badges)
  facts = facts_of(edit tx, member, persons, badges, origin)
  tx.execute("set local plan_cache_mode = default")

  companies = companies_named(edit tx, member, badges.filter_map(badge => copy badge.company))
  Known { people, companies, facts }
}

data PersonsKey is Row { survivor_id: Int, field: Field, key: Text? }

// Returns everyone whom a row might fit, and their ids.
fn people_in(edit tx: Tx, member: Member, badges: [Badge]) -> (Directory, List<Int>) {
  names = Set.of(badges.filter_map(badge => directory.key_of(badge.name)))
  emails = Set.of(badges.filter_map(badge => directory.key_of(badge.email)))
  phones = Set.of(badges.filter_map(badge => directory.key_of(badge.phone)))
  (contacts, values) = (access.contacts(member), access.values(member))
  owners = tx.all<PersonsKey>("""
    select distinct survivor_id, field, match_key as key
    from {values} join {contacts} on contact.id = contact_id
    where (field = 'email' and match_key = any({emails}))
      or (field = 'phone' and match_key = any({phones}))
    """)

  // A row can only fit someone who has one of the file's emails or phones.
  persons = Set.of(owners.map(owner => owner.survivor_id)).keys()
  their_names = tx.all<PersonsKey>("""
    select distinct survivor_id, field,
      case when coalesce(match_key, text) = any({names}) then coalesce(match_key, text) end as key
    from {values} join {contacts} on contact.id = contact_id
    where field = 'name' and survivor_id = any({persons})
    """)

  // Sharing a phone isn't enough, and a switchboard's may be most of the book.
  rows = owners + their_names
  telling = rows.filter(row => row.field != :phone and row.key is not none)
  candidates = Set.of(telling.map(row => row.survivor_id))

  var people = Directory()
  for row in rows {
    if candidates.has(row.survivor_id) { people.add(:stored(row.survivor_id), row.field, row.key) }
  }

  (people, candidates.keys())
}

data Company is Row { id: Int, name: Text }

// A name's key is worked out in Stet, so this reads through the companies until it has them all.
fn companies_named(edit tx: Tx, member: Member, names: [Text]) -> Map<Text, Ref> {
  wanted = Set.of(names.map(name => import_plans.company_key(name)))
  var found = Map<Text, Ref>(), after = 0
  while found.size < wanted.size {
    batch = tx.all<Company>(
      "select id, name from {access.companies(member)} where id > {after} order by id limit 1000"
    )
    after = batch.last()?.id else break
    for company in batch {
      key = import_plans.company_key(company.name)
      if wanted.has(key) and not found.has(key) { found[key] = :stored(company.id) }
    }
  }

  found
}

data PersonsEntry is Row { survivor_id: Int, field: Field, text: Text?, company_id: Int? }
data PersonsNote is Row { survivor_id: Int, text: Text }

// Returns what these people have that the file might repeat.
fn facts_of(
  edit tx: Tx,
  member: Member,
  persons: [Int],
  badges: [Badge],
  origin: Origin,
) -> Set<(Ref, Fact)> {
  records = access.contacts(member).where("survivor_id = any({persons})")
  texts = badges.flat_map(badge => badge.entries()).filter_map(entry => copy entry.text)
  entries = tx.all<PersonsEntry>("""
    select distinct survivor_id, field, text, company_id
    from {access.values(member)} join {records} on contact.id = contact_id
    where source = {origin.source} and trust = {origin.trust}
      and collected_at = {origin.collected_at} and (field = 'company' or text = any({texts}))
    """)
  notes = tx.all<PersonsNote>("""
    select distinct survivor_id, text
    from {access.notes(member)} join {records} on contact.id = contact_id
    where text = any({badges.filter_map(badge => copy badge.note)})
    """)
  opted_out = tx.all<Int>("select distinct survivor_id from {records} where opted_out")

  var facts = Set<(Ref, Fact)>()
  for row in entries {
    facts.add(
      (
        :stored(row.survivor_id),
        match row.company_id {
          some(id) => :company(:stored(id))
          none => :value(Entry { field: row.field, text: row.text })
        },
      )
    )
  }

  for note in notes { facts.add((:stored(note.survivor_id), :note(note.text))) }
  for id in opted_out { facts.add((:stored(id), :opt_out)) }
  facts
}

// ## Saving

data NewNote is Row { contact_id: Int, text: Text, added_by: Int, added_at: Moment }

// Postgres takes a minute or more to notice new rows. Until then it may plan for a tiny book, and
// `GET /duplicates` would time out. So an import of this many brings the statistics up to date.
const many_values = 100

// Returns the ids of the people that it adds, in the plan's order.
pub fn save(edit tx: Tx, member: Member, plan: Plan, origin: Origin) -> List<Int> {
  contacts = access.contacts_to_write(member)
  person_ids = tx.execute_all<Int>("""
    insert into {contacts} (opted_out) select false from generate_series(1, {plan.new_people})
    returning id
    """)
    .sorted()
  company_ids = tx.execute_all<Int>("""
    insert into {access.companies(member)} (name)
    select name from unnest({plan.new_companies}::text[]) with ordinality added (name, place)
    order by place returning id
    """)
    .sorted()

  (added_by, added_at) = (member.account_id, Clock.now())
  var values = List<NewValue>(), notes = List<NewNote>(), opt_outs = List<Int>()
  for (person, fact) in plan.new_facts {
    contact_id = id_of(person, person_ids)
    match fact {
      :value(entry) => values.push(origin.value(Id<Contacts>(contact_id), entry, added_by))
      :company(company) => {
        entry = Entry { field: :company, company_id: Id<Companies>(id_of(company, company_ids)) }
        values.push(origin.value(Id<Contacts>(contact_id), entry, added_by))
      }
      :note(text) => notes.push(NewNote { contact_id, text, added_by, added_at })
      :opt_out => opt_outs.push(contact_id)
    }
  }

  _ = tx.insert_all(access.values(member), values)
  _ = tx.insert_all(access.notes(member), notes)
  tx.execute("update {contacts} set opted_out = true where id = any({opt_outs})")
  if values.size >= many_values { tx.execute("analyze contact, field_value") }
  person_ids
}

fn id_of(ref: Ref, new_ids: [Int]) -> Int {
  match ref {
    :stored(id) => id
    :new(place) => new_ids[place]
  }
}
