// Helpers for the tests that run the real server beside an empty database.
import json { Json }
import keys { FakeKeys }
import tasks
import server/db { Schema }
import server/scenarios { Reply, TestClient, as_user }
import server/test_db
import ./database
import ./main

const admin_token: Str = "the admin's token for tests"

// ## The server and its callers

// The test database accepts any client, so its password is empty.
pub fn server_keys() -> FakeKeys {
  FakeKeys.with_keys([("DATABASE_URL", "".bytes), ("ADMIN_TOKEN", admin_token.bytes)])
}

pub fn with_server(scene: fn()) { with_settings([], scene) }

pub fn with_settings(settings: [Str], scene: fn()) {
  test_db.run(main.main, database.Migrations.steps, settings: settings, scene)
}

pub fn with_token(name: Str, token: Str) -> TestClient {
  as_user(name).with_header("authorization", "Bearer {token}")
}

pub fn admin() -> TestClient { with_token("admin", admin_token) }

pub fn hire(name: Str, role: Str = "rep") -> TestClient {
  body = json.object().text("name", name).text("role", role).finish()
  id = admin().post("/accounts", body).int_at("id")
  with_token(name, admin().post("/accounts/{id}/token", "").text_at("token"))
}

// ## Changing the book

// Returns the id of a new contact. `fields` is the inside of a JSON object.
pub fn add_contact(rep: TestClient, fields: Str, source: Str = "web_form") -> Int {
  rep.post("/contacts", "\{\"source\":\"{source}\",{fields}}").int_at("id")
}

pub fn add_contacts(rep: TestClient, book: [Str]) {
  for fields in book { _ = add_contact(rep, fields) }
}

pub fn add_copies(rep: TestClient, count: Int, fields: Str) {
  for _ in 0..count { _ = add_contact(rep, fields) }
}

// Adds `count` contacts named Pat to an empty book. Just one of them has opted out.
pub fn add_pats(count: Int, opted_out_id: Int) {
  for id in 1..=count {
    _ = add_contact(admin(), "\"name\":\"Pat\",\"opted_out\":{id == opted_out_id}")
  }
}

// Returns the contact's page.
pub fn add_values(rep: TestClient, id: Int, fields: Str, source: Str = "web_form") -> Reply {
  page = rep.post("/contacts/{id}/values", "\{\"source\":\"{source}\",{fields}}")
  expect page.status() == 200
  page
}

pub fn add_company(rep: TestClient, name: Str) -> Reply {
  rep.post("/companies", json.object().text("name", name).finish())
}

pub fn merge(manager: TestClient, survivor: Int, duplicates: List<Int>) -> Reply {
  manager.post(
    "/contacts/{survivor}/merge",
    json.object().put("duplicate_ids", duplicates).finish(),
  )
}

pub fn merge_sure(manager: TestClient, is_preview: Bool = false) -> Reply {
  manager.post("/duplicates/merge", json.object().put("preview", is_preview).finish())
}

pub fn mark_different(rep: TestClient, id: Int, other_id: Int) -> Reply {
  rep.put("/contacts/{id}/different-from/{other_id}", "")
}

pub fn add_deal(rep: TestClient, contact: Int, title: Str) -> Reply {
  terms = json.object().text("title", title).int("amount_cents", 5_000).finish()
  rep.post("/contacts/{contact}/deals", terms)
}

pub fn add_note(rep: TestClient, contact: Int, text: Str) -> Reply {
  rep.post("/contacts/{contact}/notes", json.object().text("text", text).finish())
}

pub const show_query: Str = "source=trade_show&collected_at=2026-06-01T00:00:00Z"

// The file's rows may be written between slashes.
pub fn import_rows(rep: TestClient, file: Str, query: Str = show_query) -> Reply {
  client = rep.with_header("content-type", "text/csv")
  client.call_with_bytes("POST", "/imports?{query}", file.replace(" / ", "\n"))
}

// ## Reading lists

pub fn ids_on(page: Reply) -> List<Int> {
  List.filled_by(page.int_at("items.size"), i => page.int_at("items.{i}.id"))
}

pub fn next_of(page: Reply) -> Text? { json.parse(page.body).at("next").opt_text() }

// Reads a whole list, `limit` items at a time, so that it tests the paging too.
pub fn read_all<T: Json + Owned>(rep: TestClient, path: Str, query: Str, limit: Int) -> List<T> {
  var items = List<T>(), after = ""
  loop {
    page = rep.get("{path}?limit={limit}&after={after}&{query}")
    items.append(json.decode<List<T>>(page.json_at("items")))
    after = next_of(page) else return items
  }
}

data Identified is Json { id: Int }

// Returns everyone whom `GET /contacts` lists.
pub fn people_ids(query: Str) -> List<Int> {
  read_all<Identified>(admin(), "/contacts", query, limit: 1).map(person => person.id)
}

// ## Races

// Returns the replies to two calls that are made at once. The test runs again for other orders of
// their steps.
pub fn race(first: concurrent fn() -> Reply, second: concurrent fn() -> Reply) -> List<Reply> {
  simulate(only: [], () => tasks.map_index(2, i => if i == 0 { first() } else { second() }))
}

pub fn statuses_of(replies: [Reply]) -> List<Int> { replies.map(reply => reply.status()) }
