// Tests of the whole server.
import json
import keys
import server/access_test { Customer }
import server/scenarios { kill, start }
import server/test_db
import ./team { add_contact, admin, hire, merge, with_server }

with scenarios
with Keys, keys.KeyChecks = team.server_keys()

// ## A plain model
// It merges as the spec describes: each field keeps one value, and everything is moved to the
// survivor. The server does neither.

const book_size = 5

type Slot = Int where 1 <= it <= book_size
type Day = Int where 1 <= it <= 3

type Action =
  | learn_title(Slot, Bool, Day)
  | add_deal(Slot)
  | add_note(Slot)
  | opt_out(Slot)
  | opt_in(Slot)
  | mark(Slot, Slot)
  | merge(Slot, Slot)
  | merge_three(Slot, Slot, Slot)

type Actions = List<Action> where it.size <= 14

data Title { text: Text, is_confirmed: Bool, day: Int, step: Int }

data Person {
  ids: List<Int>,  // The first is the survivor's.
  title: Title? = none,
  deals: Set<Text> = Set(),
  notes: Int = 0,
  opted_out: Bool = false,
}

fn Person.learn(edit self, new: Title) {
  if @title is some(held) {
    if held.is_confirmed and not new.is_confirmed { return }
    if held.is_confirmed == new.is_confirmed and (held.day, held.step) > (new.day, new.step) {
      return
    }
  }

  @title = new
}

data Model { people: List<Person>, marks: List<(Int, Int)> = [] }

fn Model.place(self, id: Int) -> Int {
  @people.find_where(person => person.ids.has(id)) else panic("no contact is ever lost")
}

// Returns the status that the server should give.
fn Model.merge(edit self, kept: Int, duplicates: [Int]) -> Int {
  if duplicates.has(kept) { return 400 }
  group = [kept] + duplicates
  if group.any(id => @people[@place(id)].ids[0] != id) { return 409 }
  ids = group.flat_map(id => copy @people[@place(id)].ids)
  if @marks.any(((a, b)) => ids.has(a) and ids.has(b)) { return 409 }

  for id in Set.of(duplicates) {
    gone = @people.remove(@place(id))
    edit survivor = @people[@place(kept)]
    survivor.ids.extend(gone.ids)
    if gone.title is some(title) { survivor.learn(title) }
    survivor.deals.add_all(gone.deals)
    survivor.notes += gone.notes
    survivor.opted_out = survivor.opted_out or gone.opted_out
  }

  200
}

fn Model.act(edit self, step: Int, action: Action) {
  match action {
    :learn_title(id, is_confirmed, day) => {
      body = json.object()
        .text("source", if is_confirmed { "phone_call" } else { "trade_show" })
        .text("collected_at", "2027-01-0{day}T00:00:00Z")
        .text("title", "Title {step}")
      expect admin().post("/contacts/{id}/values", body.finish()).status() == 200
      @people[@place(id)].learn(Title { text: "Title {step}", is_confirmed, day, step })
    }
    :add_deal(id) => {
      expect team.add_deal(admin(), id, "Deal {step}").status() == 201
      @people[@place(id)].deals.add("Deal {step}")
    }
    :add_note(id) => {
      expect team.add_note(admin(), id, "A note").status() == 201
      @people[@place(id)].notes += 1
    }
    :opt_out(id) => {
      expect admin().put("/contacts/{id}/opt-out", "").status() == 204
      @people[@place(id)].opted_out = true
    }
    :opt_in(id) => {
      expect admin().delete("/contacts/{id}/opt-out").status() == 204
      @people[@place(id)].opted_out = false
    }
    :mark(a, b) => {
      are_two = @place(a) != @place(b)
      expect team.mark_different(admin(), a, b).status() == if are_two { 204 } else { 409 }
      if are_two { @marks.push((a, b)) }
    }
    :merge(kept, a) => expect merge(admin(), kept, [a]).status() == @merge(kept, [a])
    :merge_three(kept, a, b) => expect merge(admin(), kept, [a, b]).status() == @merge(kept, [a, b])
  }
}

fn Model.compare(self) {
  for id in 1..=book_size {
    (person, page) = (@people[@place(id)], admin().get("/contacts/{id}"))
    expect page.int_at("id") == person.ids[0] and page.int_at("merged.size") == person.ids.size - 1
    expect page.json_at("opted_out") == "{person.opted_out}"
    shown = List.filled_by(page.int_at("deals.size"), i => page.text_at("deals.{i}.title"))
    expect shown.sorted() == person.deals.keys().sorted()
    expect admin().get("/contacts/{id}/notes").int_at("items.size") == person.notes
    if person.title is some(title) {
      expect page.text_at("title.text") == title.text
      expect (page.text_at("title.source") == "phone_call") == title.is_confirmed
    } else {
      expect page.json_at("title") == "null"
    }
  }

  // They all have one name, so any two who aren't marked are suggested.
  var pairs = 0
  for i, one in @people {
    pairs += @people[..i].count(other => {
      ids = one.ids + other.ids
      not @marks.any(((a, b)) => ids.has(a) and ids.has(b))
    })
  }

  expect admin().get("/duplicates").int_at("items.size") == pairs
}

test "the server agrees with a plain model" (actions: Actions) {
  set_time_limit(5m)
  with_server(() => {
    var model = Model {
      people: List.filled_by(book_size, _ => Person {
        ids: [add_contact(admin(), `"name":"Pat"`)],
      }),
    }

    for step, action in actions {
      model.act(step, action)
      if action is :merge(_, _) | :merge_three(_, _, _) { model.compare() }
    }

    model.compare()
  })
}

// ## Failures

test "a merge is saved whole or not at all, whatever fails" {
  set_time_limit(5m)
  with_server(() => {
    for id in 1..=3 {
      _ = add_contact(admin(), "\"name\":\"Pat\",\"opted_out\":{id == 3}")
      _ = team.add_deal(admin(), id, "Pilot")
      _ = team.add_note(admin(), id, "Call back")
    }

    manager = admin().with_header("idempotency-key", "k")
    first = simulate(() => merge(manager, 1, [2, 3]))
    merged = test_db.rows("select id from contact where merged_into is not null").size
    expect merged == 2 or (merged == 0 and first.end is not :status(200))

    kill()
    start([])
    page = merge(manager, 1, [2, 3])
    expect page.int_at("deals.size") == 3 and page.json_at("opted_out") == "true"
    expect admin().get("/contacts/1/notes").int_at("items.size") == 3
  })
}

// ## Access

fn set_up_team(name: Str) -> Customer {
  (rep, manager) = (hire(name), hire("{name} boss", "manager"))
  _ = rep.post("/companies", json.object().text("name", name).finish())
  ids = List.filled_by(4, _ => add_contact(rep, "\"name\":\"{name}\""))
  _ = rep.post("/contacts/{ids[0]}/values", `{"source":"other","title":"Buyer"}`)
  _ = team.add_deal(rep, ids[0], name)
  _ = team.add_note(rep, ids[0], name)
  _ = team.mark_different(rep, ids[0], ids[1])
  _ = merge(manager, ids[0], [ids[2]])
  _ = rep.put("/contacts/{ids[0]}/opt-out", "")
  Customer {
    people: [rep],
    staff: [manager],
    staff_only: [
      "POST /accounts",
      "/accounts/:id/token",
      "/contacts/:id/merge",
      "DELETE /contacts/:id/opt-out",
    ],
    never_changes: [
      ([rep], "select id, role, token_hash::text from account"),
      ([rep], "select id, merged_into from contact where merged_into is not null"),
    ],
  }
}

// This finds each route by itself, including any that are added later.
test "strangers are kept out of every route, and reps out of the managers'" {
  set_time_limit(5m)
  access_test.run(with_server, set_up_team, [:shared("/*")], read_rows: test_db.rows)
}
