// Reads what a rep has learned about someone, and saves it as one value for each field.
import error
import json { Json }
import settings
import sql { Row }
import unicode
import server/db { Tx }
import server/row_ids { Id }
import ./access { Companies, Contacts, Member }
import ./companies
import ./inputs { Line }
import ./match_keys { CountryCode }
import ./values { Field, Source, Trust }

// Where the team is, for phone numbers that have no country code.
pub data Home { country: CountryCode }

pub data Details is Json {
  source: Source,
  trust: Trust?,
  collected_at: Moment?,
  name: Line?,
  email: Line?,
  phone: Line?,
  title: Line?,
  company_id: Id<Companies>?,
}

pub fn Details.names_someone(self) -> Bool {
  @name is not none or @email is not none or @phone is not none
}

// One field's part of the details.
pub data Entry is Row {
  field: Field,
  text: Text? = none,
  company_id: Id<Companies>? = none,
  match_key: Text? = none,
}

// The fields whose values are typed in. `problem` is what a rep is told if one is refused.
pub table Typed | field: Field | problem: Literal {
  name          | :name        | "isn't a name"
  email         | :email       | "isn't an email address"
  phone         | :phone       | "isn't a phone number"
  title         | :title       | "isn't a title"
}

// With `Line`, this says what a value may hold, whether it's a rep's or an import's. Returns none
// if the field can't hold the text.
pub fn Entry.of(typed: Typed, text: Line, home: Home) -> Entry? {
  claim if result is some(entry) {
    entry.field == typed.field and entry.text == unicode.trim(text)
  }

  match_key: Text? = match typed {
    :name => match_keys.of_name(text)
    :email => try match_keys.of_email(text)
    :phone => try match_keys.of_phone(text, home.country)
    :title => none
  }

  Entry { field: typed.field, text: unicode.trim(text), match_key }
}

fn entry_or_refusal(typed: Typed, text: Line, home: Home) -> Entry {
  error.check_field(typed.name, Entry.of(typed, text, home), typed.problem)
}

fn Details.entries(self, home: Home) -> List<Entry> {
  // Each field that was sent is saved once, under its own name, and no other is.
  claim every field: Field {
    if succeeds {
      result.count(entry => entry.field == field) == if @sends(field) { 1 } else { 0 }
    }
  }

  claim if succeeds {
    every entry in result { @holds(entry) }
  }

  var entries = List<Entry>()
  if @name is some(name) { entries.push(entry_or_refusal(:name, name, home)) }
  if @email is some(email) { entries.push(entry_or_refusal(:email, email, home)) }
  if @phone is some(phone) { entries.push(entry_or_refusal(:phone, phone, home)) }
  if @title is some(title) { entries.push(entry_or_refusal(:title, title, home)) }
  if @company_id is some(id) { entries.push(Entry { field: :company, company_id: id }) }
  entries
}

spec fn Details.sends(self, field: Field) -> Bool {
  match field {
    :name => @name is not none
    :email => @email is not none
    :phone => @phone is not none
    :title => @title is not none
    :company => @company_id is not none
  }
}

spec fn Details.holds(self, entry: Entry) -> Bool {
  match entry.field {
    :name => @name is some(sent) and entry.text == unicode.trim(sent)
    :email => @email is some(sent) and entry.text == unicode.trim(sent)
    :phone => @phone is some(sent) and entry.text == unicode.trim(sent)
    :title => @title is some(sent) and entry.text == unicode.trim(sent)
    :company => entry.company_id == @company_id
  }
}

// A date in the future would beat every later correction, and one before 1970 is a slip.
fn collection_time(sent: Moment?, now: Moment) -> Moment? {
  claim if result is some(time) { time <= now and time == (sent else now) }
  claim (result is not none) == (Moment.epoch() <= (sent else now) <= now)

  time = sent else now
  if Moment.epoch() <= time <= now { time } else { none }
}

// Where all of one request's values came from.
pub data Origin { source: Source, trust: Trust, collected_at: Moment }

pub fn Origin.of(source: Source, trust: Trust?, sent_time: Moment?, now: Moment) -> Origin {
  time = collection_time(sent_time, now)
  collected_at = error.check_field("collected_at", time, "has to be between 1970 and now")
  Origin { source, trust: trust else source.usual_trust, collected_at }
}

pub data NewValue is Row {
  contact_id: Id<Contacts>,
  entry: Entry,
  source: Source,
  trust: Trust,
  collected_at: Moment,
  added_by: Int,
}

pub fn Origin.value(self, contact_id: Id<Contacts>, take entry: Entry, added_by: Int) -> NewValue {
  Origin { source, trust, collected_at } = self
  NewValue { contact_id, entry, source, trust, collected_at, added_by }
}

// Returns the rows to save.
fn Details.new_values(
  self,
  contact_id: Id<Contacts>,
  added_by: Int,
  home: Home,
  now: Moment,
) -> List<NewValue> {
  // No field that was sent is left out, and each says truly where it came from.
  claim every field: Field {
    if succeeds and @sends(field) {
      any value in result { value.entry.field == field }
    }
  }

  claim if succeeds {
    every value in result {
      @holds(value.entry)
        and value.contact_id == contact_id
        and value.source == @source
        and value.added_by == added_by
    }
  }

  // A value is confirmed if the rep says so, or heard it on a call and doesn't say otherwise.
  claim if succeeds {
    every value in result {
      (value.trust == :confirmed)
        == (@trust == some(:confirmed) or (@trust is none and @source == :phone_call))
    }
  }

  // It has the date that was sent, and that's never one that would beat a later correction.
  claim if succeeds {
    every value in result {
      value.collected_at == (@collected_at else now) and value.collected_at <= now
    }
  }

  entries = @entries(home)
  error.check(not entries.is_empty(), "send at least one field")
  origin = Origin.of(@source, @trust, @collected_at, now)
  entries.map(entry => origin.value(contact_id, entry, added_by))
}

pub fn save(edit tx: Tx, member: Member, contact_id: Id<Contacts>, details: Details) {
  home = settings.Given<Home>.get()
  rows = details.new_values(contact_id, member.account_id, home, Clock.now())
  if details.company_id is some(id) { companies.check_exists(edit tx, member, id) }
  _ = tx.insert_all(access.values(member), rows)
}
