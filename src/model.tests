// A plain model of the book, which the server is compared with. It merges as the spec describes,
// by moving everything to the survivor, and calls none of the server's code.
import json { Json }
import keys
import random { Rng }
import server/scenarios { Reply, TestClient }
import ./team { admin, with_server }

with scenarios
with Keys, keys.KeyChecks = team.server_keys()

// ## What a team may do
// There are few of each thing, so that they often meet.

const book_size = 6

type Slot = Int where 1 <= it <= book_size
type Day = Int where 1 <= it <= 3
type Field = name | email | phone | title | company
type Source = web_form | trade_show | phone_call | other
type Trust = imported | confirmed

// Two values with one `meaning` are the same name, address or number.
type Meaning = Int where 0 <= it < 3
type Honorific = mr | mrs | ms | miss | mx
type Initial = q | r

data Typed {
  field: Field,
  meaning: Meaning,
  is_respelled: Bool,
  honorific: Honorific? = none,  // These two only count in a name.
  initial: Initial? = none,
}

fn Typed.text(self) -> Text {
  spellings: List<(Text, Text)> = match @field {
    :name => [("Pat Lee", "LEE, Pat Q."), ("José Díaz", "Dr. jose diaz"), ("Pat Li", "li pat")]
    :email => [
      ("pat@acme.com", "Pat+expo@ACME.com"),
      ("p.at@acme.com", "P.AT@acme.com"),
      ("p.at@gmail.com", "pat@googlemail.com"),
    ]
    :phone => [
      ("(415) 555-0100", "+1 415 555 0100"),
      ("415 555 0100 x2", "1-415-555-0100 ext. 2"),
      ("+44 20 7946 0111", "+44 020 7946 0111"),
    ]
    :title => [("Buyer", "buyer"), ("Pat Lee", "CEO"), ("Owner", "owner")]
    :company => companies.map(name => (copy name, copy name))
  }

  text = if @is_respelled { spellings[@meaning].1 } else { spellings[@meaning].0 }
  if @field != :name { return text }
  "{@honorific?.name else ""} {text} {@initial?.name else ""}".trim()
}

fn Typed.initials(self) -> Text {
  "{if @text().contains("Q.") { "q" } else { "" }}{@initial?.name else ""}"
}

fn Typed.clashes_with(self, other: Typed) -> Bool {
  if @field != :name or other.field != :name or @meaning != other.meaning { return false }
  (@honorific == :mr and other.honorific is some(:mrs | :ms | :miss))
    or (@initials() != "" and other.initials() != "" and @initials() != other.initials())
}

const companies: List<Text> = ["Acme", "Globex", "Initech"]

// With no `day`, it was collected just now.
data Sent { first: Typed, second: Typed?, source: Source, trust: Trust?, day: Day? }

fn Sent.fields(self) -> List<Typed> {
  if @second is some(second) and second.field != @first.field {
    return [@first, second].sorted_by(typed => Int(typed.field))
  }

  [@first]
}

// Returns the inside of a JSON object.
fn Sent.members(self) -> Text {
  var body = "\"source\":\"{@source.name}\""
  if @trust is some(trust) { body.add(",\"trust\":\"{trust.name}\"") }
  if @day is some(day) { body.add(",\"collected_at\":\"2027-01-0{day}T00:00:00Z\"") }
  for typed in @fields() {
    body.add(match typed.field {
      :company => ",\"company_id\":{typed.meaning + 1}"
      else => ",\"{typed.field.name}\":\"{typed.text()}\""
    })
  }

  body
}

// A row of a spreadsheet. If a field comes twice, the first counts.
data Row { cells: [Typed; 4], has_note: Bool, says_yes: Bool }

fn Row.cell(self, field: Field) -> Typed? { @cells.first_where(typed => typed.field == field) }

fn Row.line(self) -> Text {
  cells = Field.all.map(field => "\"{@cell(field)?.text() else ""}\"")
  "{cells.join(",")},{if @has_note { "Call back" } else { "" }},{@says_yes}"
}

type Rows = List<Row> where it.size <= 5
data Sheet { rows: Rows, source: Source, trust: Trust?, day: Day }

fn Sheet.send(self, rep: TestClient, is_preview: Bool = false) -> Reply {
  var query = "source={@source.name}&collected_at=2027-01-0{@day}T00:00:00Z&preview={is_preview}"
  if @trust is some(trust) { query.add("&trust={trust.name}") }
  lines = @rows.map(row => row.line()).join("\n")
  team.import_rows(rep, "name,email,phone,title,company,note,opted_out\n{lines}", query)
}

type Action =
  | upload(Sheet)
  | learn(Slot, Sent)
  | remove_value(Slot, u8)
  | remove_shown(Slot, Field)
  | add_deal(Slot)
  | add_note(Slot)
  | opt_out(Slot)
  | opt_in(Slot)
  | mark(Slot, Slot)
  | merge(Slot, Slot)
  | merge_three(Slot, Slot, Slot)
  | merge_survivors(Slot, Slot)
  | merge_sure

// ## The model

data Fact { id: Int, contact_id: Int, typed: Typed, source: Source, trust: Trust, day: Int }

// A deal or a note.
data Item is Json { id: Int, contact_id: Int }

data Person {
  ids: List<Int>,  // The first is the survivor's.
  facts: List<Fact> = [],
  deals: List<Item> = [],
  notes: List<Item> = [],
  opted_out: Bool = false,
}

// Goes through the field's values as they were entered, and keeps one.
fn Person.shown(self, field: Field) -> Fact? {
  var kept: Fact? = none
  for new in @facts.filter(fact => fact.typed.field == field).sorted_by(fact => fact.id) {
    if kept is some(held) {
      if held.trust == :confirmed and new.trust == :imported { continue }
      if held.trust == new.trust and held.day > new.day { continue }
    }

    kept = new
  }

  kept
}

data Model {
  rep: TestClient,
  people: List<Person> = [],
  marks: List<(Int, Int)> = [],
  value_count: Int = 0,
  deal_count: Int = 0,
  note_count: Int = 0,
}

fn Model.place(self, id: Int) -> Int {
  @people.find_where(person => person.ids.has(id)) else panic("no contact is ever lost")
}

fn Model.survivor(self, id: Int) -> Int { @people[@place(id)].ids[0] }

fn Model.has_mark_among(self, ids: [Int]) -> Bool {
  @marks.any(((a, b)) => ids.has(a) and ids.has(b))
}

// Returns the lowest id among those who have opted out and ever had the email that this person
// shows.
fn Model.holder(self, person: Person) -> Int? {
  if person.opted_out { return none }
  address = (try person.shown(:email)).typed.meaning
  holders = @people.filter(other => other.opted_out and other.meanings(:email).has(address))
  holders.map(other => other.ids[0]).min()
}

fn Model.learn(edit self, id: Int, sent: Sent) {
  trust: Trust = sent.trust else if sent.source == :phone_call { :confirmed } else { :imported }
  (contact_id, day) = (@survivor(id), sent.day else 99)
  for typed in sent.fields() {
    @value_count += 1
    fact = Fact { id: @value_count, contact_id, typed, source: sent.source, trust, day }
    @people[@place(id)].facts.push(fact)
  }
}

// Returns the status that the server should give.
fn Model.merge(edit self, kept: Int, duplicates: [Int]) -> Int {
  if duplicates.has(kept) { return 400 }
  group = [kept] + duplicates
  if group.any(id => @survivor(id) != id) { return 409 }
  if @has_mark_among(group.flat_map(id => copy @people[@place(id)].ids)) { return 409 }

  for id in Set.of(duplicates) {
    gone = @people.remove(@place(id))
    edit survivor = @people[@place(kept)]
    survivor.ids.extend(gone.ids)
    survivor.facts.extend(gone.facts)
    survivor.deals.extend(gone.deals)
    survivor.notes.extend(gone.notes)
    survivor.opted_out = survivor.opted_out or gone.opted_out
  }

  200
}

fn Model.has_clash_among(self, survivors: [Int]) -> Bool {
  owned = survivors.flat_map(id => @people[@place(id)].facts.map(fact => (id, fact.typed)))
  owned.any(one => owned.any(other => one.0 != other.0 and one.1.clashes_with(other.1)))
}

data SeenMerge is Json { survivor_id: Int, duplicate_ids: List<Int> }

// Goes by the suggestions, as they were before any of these merges.
fn Model.merge_sure(edit self) -> List<SeenMerge> {
  var groups = @people.map(person => List.filled(1, person.ids[0]))
  for pair in @pairs([:email, :name, :phone]) {
    if not pair.matches.has("name") or not pair.matches.has("email") { continue }
    joined = groups.filter(group => group.has(pair.contact_id) or group.has(pair.other_id))
    groups.retain(group => not joined.has(group))
    groups.push(joined.flat_map(group => copy group).sorted())
  }

  var made = List<SeenMerge>()
  for group in groups.filter(group => group.size > 1).sorted() {
    if not @has_clash_among(group) and @merge(group[0], group[1..]) == 200 {
      made.push(SeenMerge { survivor_id: group[0], duplicate_ids: group[1..] })
    }
  }

  made
}

fn Model.contact_count(self) -> Int { @people.sum(person => person.ids.size) }

fn Person.matches(self, row: Row, field: Field) -> Bool {
  row.cell(field) is some(typed) and @meanings(field).has(typed.meaning)
}

fn Model.fits(self, row: Row) -> List<Int> {
  with_email = @people.filter(person => person.matches(row, :email))
  var found = @people.filter(person => {
    person.matches(row, :name) and (person.matches(row, :email) or person.matches(row, :phone))
  })

  is_alone_and_nameless = with_email is [only] and only.meanings(:name).is_empty()
  if row.cell(:name) is none or (found.is_empty() and is_alone_and_nameless) { found = with_email }
  found.map(person => person.ids[0]).sorted()
}

// Returns whether the row brought anything new.
fn Model.save_row(edit self, id: Int, row: Row, sheet: Sheet) -> Bool {
  (at, source, day) = (@place(id), sheet.source, sheet.day)
  trust: Trust = sheet.trust else if source == :phone_call { :confirmed } else { :imported }
  before = @people[at]
  alike =
    before.facts.filter(fact => fact.source == source and fact.trust == trust and fact.day == day)
  for typed in Field.all.filter_map(field => row.cell(field)) {
    if alike.any(fact => fact.typed.field == typed.field and fact.typed.text() == typed.text()) {
      continue
    }

    @value_count += 1
    @people[at].facts.push(Fact { id: @value_count, contact_id: id, typed, source, trust, day })
  }

  // Every note has the same text.
  if row.has_note and before.notes.is_empty() {
    @note_count += 1
    @people[at].notes.push(Item { id: @note_count, contact_id: id })
  }

  if row.says_yes { @people[at].opted_out = true }
  @people[at] != before
}

data SeenRow is Json { outcome: Text, contact_ids: List<Int> }

fn Model.import_row(edit self, row: Row, sheet: Sheet) -> SeenRow {
  if row.cell(:email) is none and (row.cell(:name) is none or row.cell(:phone) is none) {
    return SeenRow { outcome: "too_little", contact_ids: [] }
  }

  fits = @fits(row)
  if fits.size > 1 { return SeenRow { outcome: "ambiguous", contact_ids: fits } }
  if fits is [only] {
    outcome = if @save_row(only, row, sheet) { "updated" } else { "unchanged" }
    return SeenRow { outcome, contact_ids: fits }
  }

  id = @contact_count() + 1
  @people.push(Person { ids: [id] })
  _ = @save_row(id, row, sheet)
  SeenRow { outcome: "added", contact_ids: [id] }
}

// ## Doing the same to both

// Previews the sheet, imports it, and imports it again, which the model takes to change nothing.
fn Model.upload(edit self, sheet: Sheet) {
  (preview, reply) = (sheet.send(@rep, is_preview: true), sheet.send(@rep))
  var after = copy self, expected = List<SeenRow>()
  for at, row in sheet.rows {
    expected.push(after.import_row(row, sheet))
    if row.says_yes and expected[at].outcome is "too_little" | "ambiguous" {
      expect reply.status() == 400 and reply.contains("row {at + 2}") and preview.body == reply.body
      return
    }
  }

  expect json.decode<List<SeenRow>>(reply.json_at("rows")) == expected
  for edit row in expected { row.contact_ids.retain(id => id <= @contact_count()) }
  expect json.decode<List<SeenRow>>(preview.json_at("rows")) == expected
  self = after

  is_refused_now = sheet.rows.any(row => row.says_yes and @fits(row).size > 1)
  expect sheet.send(@rep).status() == if is_refused_now { 400 } else { 200 }
}

fn Model.add_contact(edit self, sent: Sent, opted_out: Bool) {
  reply = @rep.post("/contacts", "\{{sent.members()},\"opted_out\":{opted_out}}")
  if sent.fields().all(typed => typed.field is :title | :company) {
    expect reply.status() == 400
    name = Typed { ..sent.first, field: :name }
    return @add_contact(Sent { ..sent, first: name }, opted_out)
  }

  id = @people.size + 1
  expect reply.status() == 201 and reply.int_at("id") == id
  @people.push(Person { ids: [id], opted_out })
  @learn(id, sent)
}

fn Model.remove_value(edit self, id: Int, value_id: Int) {
  path = "/contacts/{id}/values/{value_id}"
  person = @people[@place(id)]
  fact = person.facts.first_where(fact => fact.id == value_id)
  if person.opted_out and fact?.typed.field == :email {
    expect @rep.delete(path).status() == 403
    expect admin().delete(path).status() == 204
  } else {
    expect @rep.delete(path).status() == if fact is none { 404 } else { 204 }
  }

  @people[@place(id)].facts.retain(kept => kept.id != value_id)
}

fn Model.act(edit self, action: Action) {
  match action {
    :upload(sheet) => @upload(sheet)
    :learn(id, sent) => {
      expect @rep.post("/contacts/{id}/values", "\{{sent.members()}}").status() == 200
      @learn(id, sent)
    }
    :remove_value(id, pick) => @remove_value(id, 1 + Int(pick) % @value_count)
    :remove_shown(id, field) => @remove_value(id, @people[@place(id)].shown(field)?.id else 0)
    :add_deal(id) => {
      expect team.add_deal(@rep, id, "Pilot").status() == 201
      @deal_count += 1
      deal = Item { id: @deal_count, contact_id: @survivor(id) }
      @people[@place(id)].deals.push(deal)
    }
    :add_note(id) => {
      expect team.add_note(@rep, id, "Call back").status() == 201
      @note_count += 1
      note = Item { id: @note_count, contact_id: @survivor(id) }
      @people[@place(id)].notes.push(note)
    }
    :opt_out(id) => {
      expect @rep.put("/contacts/{id}/opt-out", "").status() == 204
      @people[@place(id)].opted_out = true
    }
    :opt_in(id) => {
      expect admin().delete("/contacts/{id}/opt-out").status() == 204
      @people[@place(id)].opted_out = false
    }
    :mark(a, b) => {
      are_two = @place(a) != @place(b)
      expect team.mark_different(@rep, a, b).status() == if are_two { 204 } else { 409 }
      if are_two { @marks.push((a, b)) }
    }
    :merge(kept, a) => expect team.merge(admin(), kept, [a]).status() == @merge(kept, [a])
    :merge_survivors(a, b) => @act(:merge(@survivor(a), @survivor(b)))
    :merge_sure => {
      preview = team.merge_sure(admin(), is_preview: true)
      @compare_lists()
      reply = team.merge_sure(admin())
      expect json.decode<List<SeenMerge>>(reply.json_at("merges")) == @merge_sure()
      expect preview.body == reply.body
    }
    :merge_three(kept, a, b) => {
      expect team.merge(admin(), kept, [a, b]).status() == @merge(kept, [a, b])
    }
  }
}

// ## Comparing them

data SeenValue is Json {
  id: Int,
  contact_id: Int,
  field: Text,
  text: Text,
  source: Text,
  trust: Text,
  added_by: Int,
}

fn Fact.seen(self) -> SeenValue {
  SeenValue {
    id: @id,
    contact_id: @contact_id,
    field: @typed.field.name,
    text: @typed.text(),
    source: @source.name,
    trust: @trust.name,
    added_by: 2,
  }
}

data SeenRecord is Json { id: Int }

data SeenCard is Json {
  id: Int,
  name: SeenValue?,
  email: SeenValue?,
  phone: SeenValue?,
  title: SeenValue?,
  company: SeenValue?,
  opted_out: Bool,
  mail_held_by: Int?,
  merged: List<SeenRecord>,
}

fn Model.card(self, person: Person) -> SeenCard {
  SeenCard {
    id: person.ids[0],
    name: person.shown(:name)?.seen(),
    email: person.shown(:email)?.seen(),
    phone: person.shown(:phone)?.seen(),
    title: person.shown(:title)?.seen(),
    company: person.shown(:company)?.seen(),
    opted_out: person.opted_out,
    mail_held_by: @holder(person),
    merged: person.ids[1..].sorted().map(id => SeenRecord { id }),
  }
}

data SeenDeal is Json { id: Int, survivor_id: Int }
data SeenOther is Json { contact_id: Int }
data SeenPair is Json { contact_id: Int, other_id: Int, matches: List<Text>, score: Int }

fn Person.is_found_by(self, word: Str) -> Bool {
  @facts.any(
    fact => fact.typed.field != :company and fact.typed.text().lower_ascii().contains(word)
  )
}

fn Person.meanings(self, field: Field) -> Set<Int> {
  Set.of(@facts.filter(fact => fact.typed.field == field).map(fact => Int(fact.typed.meaning)))
}

// Returns none if these two shouldn't be suggested.
fn Model.pair(self, one: Person, other: Person, compared: [Field]) -> SeenPair? {
  shared = compared.filter(field => one.meanings(field).has_any(other.meanings(field)))
  if shared.is_empty() or one.ids == other.ids or @has_mark_among(one.ids + other.ids) {
    return none
  }

  SeenPair {
    contact_id: one.ids[0],
    other_id: other.ids[0],
    matches: shared.map(field => copy field.name),
    score: shared.sum(field => match field {
      :email => 4
      :phone => 2
      else => 1
    }),
  }
}

fn Model.pairs(self, compared: [Field]) -> List<SeenPair> {
  @people
    .flat_map(one => @people.filter_map(other => @pair(one, other, compared)))
    .filter(pair => pair.contact_id < pair.other_id)
    .sorted_by(pair => (pair.contact_id, pair.other_id))
}

fn Model.list<T: Json + Owned>(self, path: Str, query: Str = "") -> List<T> {
  team.read_all<T>(@rep, path, query, limit: 3)
}

fn Model.compare_person(self, id: Int) {
  (person, page) = (@people[@place(id)], @rep.get("/contacts/{id}"))
  expect json.decode<SeenCard>(page.body) == @card(person)
  expect json.decode<List<Item>>(page.json_at("deals")) == person.deals.sorted_by(deal => deal.id)
  expect @list<Item>("/contacts/{id}/notes") == person.notes.sorted_by(note => -note.id)
  expect @list<SeenValue>("/contacts/{id}/values")
    == person.facts.sorted_by(fact => fact.id).map(fact => fact.seen())

  others = @people.filter(other => @has_mark_among(person.ids + other.ids))
  expect @list<SeenOther>("/contacts/{id}/different-from").map(other => other.contact_id)
    == others.map(other => other.ids[0]).sorted()

  pairs = @people.filter_map(other => @pair(person, other, [:email, :name, :phone]))
  expect @list<SeenPair>("/contacts/{id}/duplicates")
    == pairs.sorted_by(pair => (-pair.score, -pair.other_id))
}

fn Model.compare_lists(self) {
  everyone = @people.sorted_by(person => person.ids[0])
  expect @list<SeenCard>("/contacts") == everyone.map(person => @card(person))
  for opted_out in [false, true] {
    wanted = everyone.filter(person => person.opted_out == opted_out and @holder(person) is none)
    expect @list<SeenCard>("/contacts", "opted_out={opted_out}") == wanted.map(one => @card(one))
    expect @list<SeenCard>("/contacts", "opted_out={opted_out}&search=ACME")
      == wanted.filter(one => one.is_found_by("acme")).map(one => @card(one))
  }

  deals = everyone.flat_map(person => {
    person.deals.map(deal => SeenDeal { id: deal.id, survivor_id: person.ids[0] })
  })

  expect deals.size == @deal_count and @list<SeenDeal>("/deals") == deals.sorted_by(deal => deal.id)

  expect @list<SeenPair>("/duplicates") == @pairs([:email, :name, :phone])
  expect @list<SeenPair>("/duplicates", "field=phone&field=email") == @pairs([:email, :phone])
}

fn Model.compare(self) {
  for id in 1..=@contact_count() { @compare_person(id) }
  @compare_lists()
}

data Start { sent: Sent, opted_out: Bool }

fn play(starts: [Start], actions: [Action]) {
  with_server(() => {
    var model = Model { rep: team.hire("ann") }
    for name in companies { _ = team.add_company(model.rep, name) }
    for start in starts { model.add_contact(start.sent, start.opted_out) }
    for step, action in actions {
      model.act(action)
      is_merge =
        action is :merge(_, _) | :merge_three(_, _, _) | :merge_survivors(_, _) | :merge_sure
      if is_merge or step % 10 == 9 { model.compare() }
    }

    model.compare()
  })
}

type Actions = List<Action> where it.size <= 14

test "the server agrees with a plain model" (starts: [Start; book_size], actions: Actions) {
  set_time_limit(5m)
  play(starts, actions)
}

// ## Long histories
// Generated ones shrink well, but are mostly too short for a chain of merges or a tie in one field.

fn draw<T: Copy>(edit rng: Rng, choices: [T]) -> T { choices[rng.below(choices.size)] }

fn draw_typed(edit rng: Rng) -> Typed {
  Typed { field: draw(edit rng, Field.all), meaning: rng.below(3), is_respelled: rng.chance(0.5) }
}

fn draw_sent(edit rng: Rng) -> Sent {
  Sent {
    first: draw_typed(edit rng),
    second: draw_typed(edit rng),
    source: draw(edit rng, Source.all),
    trust: draw<Trust?>(edit rng, [none, none, :imported, :confirmed]),
    day: draw<Day?>(edit rng, [none, 1, 2, 3]),
  }
}

fn draw_action(edit rng: Rng) -> Action {
  (a, b, c) = (rng.between(1, book_size), rng.between(1, book_size), rng.between(1, book_size))
  match rng.below(26) {
    0..=7 => :learn(a, draw_sent(edit rng))
    8 => :remove_value(a, u8(rng.below(256)))
    9..=10 => :remove_shown(a, draw(edit rng, Field.all))
    11..=12 => :add_deal(a)
    13..=14 => :add_note(a)
    15..=16 => :opt_out(a)
    17 => :opt_in(a)
    18..=19 => :mark(a, b)
    20 => :merge(a, b)
    21..=24 => :merge_survivors(a, b)
    else => :merge_three(a, b, c)
  }
}

test "the server agrees with the model over long histories" {
  set_time_limit(5m)
  var rng = random.new(each(1..=8))
  starts = List.filled_by(book_size, _ => {
    Start { sent: draw_sent(edit rng), opted_out: rng.chance(0.2) }
  })

  play(starts, List.filled_by(50, _ => draw_action(edit rng)))
}

// In those, few people share an address with someone who has opted out.
fn draw_email(edit rng: Rng) -> Sent {
  Sent { ..draw_sent(edit rng), first: Typed { ..draw_typed(edit rng), field: :email } }
}

test "the server agrees with the model while addresses pass among people who opt out and in" {
  set_time_limit(5m)
  var rng = random.new(each(1..=6))
  starts = List.filled_by(book_size, _ => {
    Start { sent: draw_email(edit rng), opted_out: rng.chance(0.3) }
  })

  play(starts, List.filled_by(30, _ => {
    (a, b) = (rng.between(1, book_size), rng.between(1, book_size))
    match rng.below(12) {
      0..=3 => :learn(a, draw_email(edit rng))
      4..=6 => :remove_shown(a, :email)
      7 => :opt_out(a)
      8..=9 => :opt_in(a)
      10 => :mark(a, b)
      else => :merge_survivors(a, b)
    }
  }))
}

fn draw_sheet(edit rng: Rng) -> Sheet {
  rows = List.filled_by(5, _ => Row {
    cells: [draw_typed(edit rng), draw_typed(edit rng), draw_typed(edit rng), draw_typed(edit rng)],
    has_note: rng.chance(0.3),
    says_yes: rng.chance(0.1),
  })

  trust = draw<Trust?>(edit rng, [none, none, :imported, :confirmed])
  source = draw<Source>(edit rng, [:trade_show, :phone_call])
  Sheet { rows, source, trust, day: rng.between(1, 2) }
}

test "the server agrees with the model while imports come between other changes" {
  set_time_limit(5m)
  var rng = random.new(each(1..=6))
  starts = List.filled_by(book_size, _ => {
    Start { sent: draw_sent(edit rng), opted_out: rng.chance(0.2) }
  })

  play(starts, List.filled_by(30, _ => {
    if rng.chance(0.5) { Action.upload(draw_sheet(edit rng)) } else { draw_action(edit rng) }
  }))
}

// In those, few people share both a name and an email.
fn draw_name_and_email(edit rng: Rng) -> Sent {
  Sent { ..draw_email(edit rng), second: Typed { ..draw_typed(edit rng), field: :name } }
}

test "the server agrees with the model while sure duplicates are marked and merged" {
  set_time_limit(5m)
  var rng = random.new(each(1..=12))
  starts = List.filled_by(book_size, _ => {
    Start { sent: draw_name_and_email(edit rng), opted_out: rng.chance(0.2) }
  })

  play(starts, List.filled_by(16, step => {
    (a, b) = (rng.between(1, book_size), rng.between(1, book_size))
    if step % 8 == 7 { return Action.merge_sure }
    match rng.below(8) {
      0..=2 => :learn(a, draw_name_and_email(edit rng))
      3..=4 => :mark(a, b)
      else => draw_action(edit rng)
    }
  }))
}

// In those, names hardly ever clash.
fn draw_styled_name(edit rng: Rng) -> Sent {
  name = Typed {
    field: :name,
    meaning: rng.below(2),
    is_respelled: rng.chance(0.2),
    honorific: draw<Honorific?>(edit rng, [none, none, :mr, :mr, :mrs, :ms, :miss, :mx]),
    initial: draw<Initial?>(edit rng, [none, none, none, :q, :r]),
  }

  Sent { ..draw_email(edit rng), second: name }
}

test "the server agrees with the model about which sure duplicates have names that clash" {
  set_time_limit(5m)
  var rng = random.new(each(1..=12))
  starts =
    List.filled_by(book_size, _ => Start { sent: draw_styled_name(edit rng), opted_out: false })

  play(starts, List.filled_by(9, step => {
    (a, b) = (rng.between(1, book_size), rng.between(1, book_size))
    if step % 3 == 2 { return Action.merge_sure }
    match rng.below(4) {
      0..=1 => :learn(a, draw_styled_name(edit rng))
      2 => :remove_shown(a, :name)
      else => :merge_survivors(a, b)
    }
  }))
}
