import json
import keys
import server/scenarios { wait }
import server/test_db
import ./team { hire, with_server }

with scenarios
with Keys, keys.KeyChecks = team.server_keys()

// ## Adding a contact

test "a contact's page shows each field with its source" {
  with_server(() => {
    (ann, bo) = (hire("ann"), hire("bo"))
    _ = team.add_company(ann, "Acme")
    added = ann.post(
      "/contacts",
      """
        \{"source":"trade_show","collected_at":"2026-10-01T12:00:00Z","name":" Pat Lee ",
         "email":"Pat@acme.com","title":"Buyer","company_id":1}
        """,
    )
    expect added.status() == 201

    page = bo.get("/contacts/1")
    expect page.body == added.body
    expect page.text_at("name.text") == "Pat Lee" and page.text_at("email.text") == "Pat@acme.com"
    expect page.text_at("company.text") == "Acme" and page.int_at("company.company_id") == 1
    expect page.json_at("phone") == "null"
    field = each("name", "email", "title", "company")
    expect page.text_at("{field}.source") == "trade_show"
    expect page.text_at("{field}.collected_at") == "2026-10-01T12:00:00.000Z"
    expect page.int_at("{field}.added_by") == 2
    expect bo.get("/contacts/2").status() == 404
  })
}

test "only a phone call confirms a value, unless the rep says otherwise" {
  with_server(() => {
    ann = hire("ann")
    for (source, fields, trust) in [
      ("web_form", `"name":"Pat"`, "imported"),
      ("trade_show", `"name":"Pat"`, "imported"),
      ("other", `"name":"Pat"`, "imported"),
      ("phone_call", `"name":"Pat"`, "confirmed"),
      ("phone_call", `"name":"Pat","trust":"imported"`, "imported"),
      ("web_form", `"name":"Pat","trust":"confirmed"`, "confirmed"),
    ] {
      id = team.add_contact(ann, fields, source)
      expect ann.get("/contacts/{id}").text_at("name.trust") == trust
    }
  })
}

test "bad details are refused, and nothing is saved" {
  with_server(() => {
    ann = hire("ann")
    for body in [
      `{"name":"Pat"}`,
      `{"source":"web_form","title":"Buyer"}`,
      `{"source":"web_form","name":" "}`,
      `{"source":"web_form","name":"Pat\u0000"}`,
      `{"source":"web_form","email":"pat"}`,
      `{"source":"web_form","phone":"n/a"}`,
      `{"source":"web_form","name":"Pat","company_id":7}`,
      `{"source":"web_form","name":"Pat","collected_at":"2027-03-02T00:00:00Z"}`,
      `{"source":"web_form","name":"Pat","collected_at":"0001-01-01T00:00:00Z"}`,
    ] {
      expect ann.post("/contacts", body).status() == 400
    }

    expect test_db.rows("select id from contact").is_empty()
  })
}

test "an email may have letters of any script, but only ASCII's punctuation" {
  with_server(() => {
    ann = hire("ann")
    _ = team.add_contact(ann, `"name":"Pat"`)
    bad = ["«pat@example.com»", "pat@example.com。", "pat@example.com…", "o’brien@example.com"]
    good = ["o'brien@example.com", "pat@münchen.de", "用户@例子.中国", "pat@उदाहरण.भारत"]
    for (path, status) in [("/contacts", 201), ("/contacts/1/values", 200)] {
      for email in bad[..] + good {
        body = json.object().text("source", "web_form").text("email", email).finish()
        expect ann.post(path, body).status() == if bad.has(email) { 400 } else { status }
      }
    }
  })
}

test "a retry doesn't add a contact twice, even if a reply is lost" {
  with_server(() => {
    ann = hire("ann").with_header("idempotency-key", "k")
    body = `{"source":"web_form","name":"Pat"}`
    _ = simulate(only: [:lost_reply], () => ann.post("/contacts", body))
    expect ann.post("/contacts", body).status() == 201
    expect test_db.rows("select id from contact").size == 1
  })
}

// ## Adding and removing values

test "a later import doesn't replace a confirmed value, and a later call does" {
  with_server(() => {
    ann = hire("ann")
    _ = team.add_contact(ann, `"phone":"415 555 0100"`, "phone_call")
    wait(1m)
    page = team.add_values(ann, 1, `"phone":"555 0111","name":"Pat"`)
    expect page.text_at("phone.text") == "415 555 0100" and page.text_at("name.text") == "Pat"

    called = team.add_values(ann, 1, `"phone":"555 0122"`, "phone_call")
    expect called.text_at("phone.text") == "555 0122"
    expect ann.get("/contacts/1/values").int_at("items.size") == 4
    expect ann.post("/contacts/1/values", `{"source":"phone_call"}`).status() == 400
    expect ann.post("/contacts/2/values", `{"source":"other","name":"Al"}`).status() == 404
  })
}

test "when a wrong value is removed, the next best takes its place" {
  with_server(() => {
    ann = hire("ann")
    _ = team.add_contact(ann, `"name":"Pat"`)
    other = team.add_contact(ann, `"name":"Al"`)
    wrong = team.add_values(ann, 1, `"name":"Pta"`, "phone_call").int_at("name.id")
    expect ann.delete("/contacts/{other}/values/{wrong}").status() == 404
    expect ann.delete("/contacts/1/values/{wrong}").status() == 204
    expect ann.get("/contacts/1").text_at("name.text") == "Pat"
  })
}

test "a contact whose only value was removed still has a page" {
  with_server(() => {
    ann = hire("ann")
    _ = team.add_contact(ann, `"name":"Pat"`)
    expect ann.delete("/contacts/1/values/1").status() == 204
    expect ann.get("/contacts/1").json_at("name") == "null"
  })
}

// ## Long histories

type Day = Int where 1 <= it <= 9
data Run { day: Day, is_confirmed: Bool, is_title: Bool, is_long: Bool }
type Runs = List<Run> where it.size <= 5

// The model's histories never give one field more than a few values.
fn expect_best_of(runs: [Run]) {
  with_server(() => {
    admin = team.admin()
    team.add_copies(admin, 2, `"email":"pat@acme.com"`)
    _ = team.add_contact(admin, `"name":"Al","collected_at":"2026-01-01T00:00:00Z"`, "phone_call")
    var entered = List<(Run, Text)>()
    for at, run in runs {
      field = if run.is_title { "title" } else { "name" }
      for _ in 0..(if run.is_long { 22 } else { 1 }) {
        text = "value {entered.size}"
        body = json.object()
          .text("source", if run.is_confirmed { "phone_call" } else { "web_form" })
          .text("collected_at", "2027-01-0{run.day}T00:00:00Z")
          .text(field, text)
          .finish()
        expect admin.post("/contacts/{1 + at % 2}/values", body).status() == 200
        entered.push((run, text))
      }
    }

    page = team.merge(admin, 1, [2])
    expect page.int_at("email.id") == 2
    expect admin.get("/contacts").text_at("items.1.name.text") == "Al"
    for (field, is_title) in [("title", true), ("name", false)] {
      ranked = entered
        .filter(((run, _)) => run.is_title == is_title)
        .sorted_by(((run, _)) => (run.is_confirmed, run.day))
      if ranked.last() is some((_, best)) { expect page.text_at("{field}.text") == best }
    }
  })
}

test "the best value shows, however many others were entered before or after it" (runs: Runs) {
  expect_best_of(runs)
}

test "the best value shows behind many newer imports, older values, ties or another field's" {
  best = Run { day: 5, is_confirmed: true, is_title: false, is_long: false }
  crowd = each(Run { ..best, day: 9, is_confirmed: false }, Run { ..best, day: 1 }, best, Run {
    ..best,
    day: 9,
    is_title: true,
  })

  expect_best_of([best, Run { ..crowd, is_long: true }])
}

test "the newest of 21 imported titles shows, though it was entered first, until one is confirmed" {
  with_server(() => {
    ann = hire("ann")
    _ = team.add_contact(ann, `"name":"Pat"`)
    for day in reverse 1..=21 {
      body = json.object()
        .text("source", "web_form")
        .text("collected_at", "2026-03-{day.zero_pad(2)}T00:00:00Z")
        .text("title", "T{day}")
      expect ann.post("/contacts/1/values", body.finish()).status() == 200
    }

    expect ann.get("/contacts/1").text_at("title.text") == "T21"
    buyer = `{"source":"web_form","trust":"confirmed","collected_at":"2025-06-01T00:00:00Z","title":"Buyer"}`
    expect ann.post("/contacts/1/values", buyer).text_at("title.text") == "Buyer"
  })
}
