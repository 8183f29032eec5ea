// Tests of the whole server.
import json
import keys
import server/access_test { Customer }
import server/scenarios { kill, start }
import server/test_db
import ./team { add_contact, admin, hire, merge, with_server }

with scenarios
with Keys, keys.KeyChecks = team.server_keys()

// ## Failures

test "a merge is saved whole or not at all, whatever fails" {
  set_time_limit(5m)
  with_server(() => {
    for id in 1..=3 {
      _ = add_contact(admin(), "\"name\":\"Pat\",\"opted_out\":{id == 3}")
      _ = team.add_deal(admin(), id, "Pilot")
      _ = team.add_note(admin(), id, "Call back")
    }

    manager = admin().with_header("idempotency-key", "k")
    first = simulate(() => merge(manager, 1, [2, 3]))
    merged = test_db.rows("select id from contact where merged_into is not null").size
    expect merged == 2 or (merged == 0 and first.end is not :status(200))

    kill()
    start([])
    page = merge(manager, 1, [2, 3])
    expect page.int_at("deals.size") == 3 and page.json_at("opted_out") == "true"
    expect admin().get("/contacts/1/notes").int_at("items.size") == 3
  })
}

// ## Access

fn set_up_team(name: Str) -> Customer {
  (rep, manager) = (hire(name), hire("{name} boss", "manager"))
  _ = rep.post("/companies", json.object().text("name", name).finish())
  ids = List.filled_by(4, _ => add_contact(rep, "\"name\":\"{name}\""))
  _ = rep.post("/contacts/{ids[0]}/values", `{"source":"other","title":"Buyer"}`)
  _ = team.add_deal(rep, ids[0], name)
  _ = team.add_note(rep, ids[0], name)
  _ = team.mark_different(rep, ids[0], ids[1])
  _ = merge(manager, ids[0], [ids[2]])
  _ = rep.put("/contacts/{ids[0]}/opt-out", "")
  Customer {
    people: [rep],
    staff: [manager],
    staff_only: [
      "POST /accounts",
      "/accounts/:id/token",
      "/contacts/:id/merge",
      "DELETE /contacts/:id/opt-out",
    ],
    never_changes: [
      ([rep], "select id, role, token_hash::text from account"),
      ([rep], "select id, merged_into from contact where merged_into is not null"),
    ],
  }
}

// This finds each route by itself, including any that are added later.
test "strangers are kept out of every route, and reps out of the managers'" {
  set_time_limit(5m)
  access_test.run(with_server, set_up_team, [:shared("/*")], read_rows: test_db.rows)
}
