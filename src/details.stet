// Reads what a rep has learned about someone, and saves it as one value for each field.
import error
import json { Json }
import settings
import sql { Row }
import unicode
import server/db { Tx }
import server/row_ids { Id }
import ./access { Companies, Contacts, Member }
import ./companies
import ./inputs { Line }
import ./match_keys { CountryCode }
import ./values { Field, Source, Trust }

// Where the team is, for phone numbers that have no country code.
pub data Home { country: CountryCode }

pub data Details is Json {
  source: Source,
  trust: Trust?,
  collected_at: Moment?,
  name: Line?,
  email: Line?,
  phone: Line?,
  title: Line?,
  company_id: Id<Companies>?,
}

pub fn Details.names_someone(self) -> Bool {
  @name is not none or @email is not none or @phone is not none
}

// One field's part of the details.
data Entry is Row {
  field: Field,
  text: Text? = none,
  company_id: Id<Companies>? = none,
  match_key: Text? = none,
}

fn typed(field: Field, text: Str, take match_key: Text?) -> Entry {
  Entry { field, text: unicode.trim(text), match_key }
}

fn Details.entries(self, home: Home) -> List<Entry> {
  var entries = List<Entry>()
  if @name is some(name) { entries.push(typed(:name, name, match_keys.of_name(name))) }
  if @email is some(email) {
    key = error.check_field("email", match_keys.of_email(email), "isn't an email address")
    entries.push(typed(:email, email, key))
  }

  if @phone is some(phone) {
    number = match_keys.of_phone(phone, home.country)
    entries.push(typed(:phone, phone, error.check_field("phone", number, "isn't a phone number")))
  }

  if @title is some(title) { entries.push(typed(:title, title, none)) }
  if @company_id is some(id) { entries.push(Entry { field: :company, company_id: id }) }
  entries
}

// A date in the future would beat every later correction, and one before 1970 is a slip.
fn Details.collection_time(self, now: Moment) -> Moment? {
  claim if result is some(time) { time <= now and time == (@collected_at else now) }

  time = @collected_at else now
  if Moment.epoch() <= time <= now { time } else { none }
}

data NewValue is Row {
  contact_id: Id<Contacts>,
  entry: Entry,
  source: Source,
  trust: Trust,
  collected_at: Moment,
  added_by: Int,
}

pub fn save(edit tx: Tx, member: Member, contact_id: Id<Contacts>, details: Details) {
  entries = details.entries(settings.Given<Home>.get())
  error.check(not entries.is_empty(), "send at least one field")
  time = details.collection_time(Clock.now())
  collected_at = error.check_field("collected_at", time, "has to be between 1970 and now")
  if details.company_id is some(id) { companies.check_exists(edit tx, member, id) }

  trust = details.trust else details.source.usual_trust
  added_by = access.account_id(member)
  _ = tx.insert_all(
    access.values(member),
    entries.map(entry => {
      NewValue { contact_id, entry, source: details.source, trust, collected_at, added_by }
    }),
  )
}
