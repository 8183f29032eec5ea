// Tests of the whole server.
import keys
import server/access_test { Customer }
import server/request_search
import server/scenarios { TestClient, anonymous, checkpoint, start }
import server/test_db
import server/two_worlds
import ./team { add_contact, admin, hire, merge, with_server }

with scenarios
with Keys, keys.KeyChecks = team.server_keys()

// ## Settings

test "a restart with another ADMIN_TOKEN ends the old one, and not those that it handed out" {
  with_server(() => {
    meg = hire("meg", "manager")
    Keys.put("ADMIN_TOKEN", "the admin's next token")
    start([])
    callers = [admin(), team.with_token("new admin", "the admin's next token"), meg]
    expect callers.map(caller => caller.get("/accounts").status()) == [401, 200, 200]
  })
}

test "a bad setting stops the server from starting, and its message names the setting" {
  (token_size, country, named) = each((15, 999, "ADMIN_TOKEN"), (16, 1000, "PHONE_COUNTRY_CODE"))
  test_db.run(main, database.Migrations.steps, autostart: false, scene: () => {
    Keys.put("ADMIN_TOKEN", "t".repeat(token_size))
    since = checkpoint()
    start(["PHONE_COUNTRY_CODE={country}"])
    expect since.exit_codes() == [2] and since.was_logged(named)
  })
}

// ## Access

// Shows the access test what a list's `after` looks like.
fn read_second_page(rep: TestClient, path: Str) {
  expect rep.get("{path}?after={rep.get("{path}?limit=1").text_at("next")}").status() == 200
}

// Hires someone, and then revokes their token.
fn former_manager(name: Str) -> TestClient {
  id = admin().post("/accounts", "\{\"name\":\"{name}\",\"role\":\"manager\"}").int_at("id")
  token = admin().post("/accounts/{id}/token", "").text_at("token")
  expect admin().delete("/accounts/{id}/token").status() == 204
  team.with_token(name, token)
}

fn set_up_team(name: Str) -> Customer {
  (rep, manager) = (hire(name), hire("{name} boss", "manager"))
  ids = List.filled_by(7, _ => add_contact(rep, "\"name\":\"{name}\""))
  _ = rep.post("/contacts/{ids[0]}/values", `{"source":"other","title":"Buyer"}`)
  for other in [ids[1], ids[4]] {
    _ = team.add_company(rep, name)
    _ = team.add_deal(rep, ids[0], name)
    _ = team.add_note(rep, ids[0], name)
    _ = team.mark_different(rep, ids[0], other)
  }

  _ = team.import_rows(rep, "name,phone,company,note / {name},415 555 0100,{name},{name}")
  _ = merge(manager, ids[0], [ids[2], ids[6]])
  _ = team.merge_sure(manager)
  team.add_copies(rep, 2, "\"name\":\"{name}\",\"email\":\"twin@acme.com\"")
  _ = rep.put("/contacts/{ids[0]}/opt-out", "")
  for path in ["/accounts", "/companies", "/contacts", "/deals", "/duplicates"] {
    read_second_page(rep, path)
  }

  for list in ["values", "notes", "duplicates", "different-from"] {
    read_second_page(rep, "/contacts/{ids[0]}/{list}")
  }

  Customer {
    people: [rep],
    staff: [manager],
    staff_only: [
      "POST /accounts",
      "/accounts/:id/token",
      "/contacts/:id/merge",
      "/duplicates/merge",
      "DELETE /contacts/:id/opt-out",
    ],
    never_changes: [
      ([rep], "select id, role, token_hash::text from account"),
      ([rep], "select id, merged_into from contact where merged_into is not null"),
      ([rep], "select opted_out from contact where id = {ids[0]}"),
    ],
  }
}

// This finds each route by itself, including any that are added later.
test "strangers are kept out of every route, and reps out of the managers'" {
  set_time_limit(5m)
  access_test.run(with_server, set_up_team, [:shared("/*")], read_rows: test_db.rows)
}

test "no stranger, and nobody whose token was revoked, can tell that a contact was added" {
  set_time_limit(5m)
  two_worlds.run(with_server, worlds => {
    ann = hire("ann")
    _ = worlds.secretly(
      owner: ann,
      outsiders: [anonymous(), team.with_token("eve", "a guess at a token"), former_manager("meg")],
      () => ann.post("/contacts", `{"source":"web_form","name":"Pat Lee","opted_out":true}`),
    )
    worlds.also_get(["/contacts?search=Pat", "/contacts?optedout=true"])
  })
}

// A route that broke one of the database's rules would get 500.
test "no run of requests gets a 500" (seed: request_search.Seed) {
  set_time_limit(5m)
  request_search.run(with_server, seed, set_up_team, requests: 250)
}
