import keys
import server/scenarios
import ./team { add_contact, admin, hire, merge, race, statuses_of, with_server }

with scenarios
with Keys, keys.KeyChecks = team.server_keys()

test "the survivor's page has every deal of the group, even identical ones, and no others" {
  with_server(() => {
    ann = hire("ann")
    for id in 1..=4 {
      _ = add_contact(ann, `"name":"Pat"`)
      expect team.add_deal(ann, id, "Renewal").status() == 201
    }

    _ = merge(admin(), 2, [1])
    page = merge(admin(), 3, [2])
    expect page.int_at("deals.size") == 3 and ann.get("/deals").int_at("items.size") == 4
    for i in 0..3 {
      expect page.int_at("deals.{i}.id") == i + 1 and page.int_at("deals.{i}.contact_id") == i + 1
      expect page.int_at("deals.{i}.survivor_id") == 3
    }
  })
}

test "a deal that's added during a merge reaches the survivor" {
  with_server(() => {
    ann = hire("ann")
    team.add_copies(ann, 2, `"name":"Pat"`)
    replies = race(() => merge(admin(), 1, [2]), () => team.add_deal(ann, 2, "Pilot"))
    expect statuses_of(replies) == [200, 201] and ann.get("/contacts/1").int_at("deals.size") == 1
  })
}

test "a rep changes a deal's terms, and finds it by them" {
  with_server(() => {
    ann = hire("ann")
    _ = team.add_company(ann, "Acme")
    pat = add_contact(ann, `"name":"Pat"`)
    for title in ["Pilot", "Renewal"] { _ = team.add_deal(ann, pat, title) }

    won = ann.patch("/deals/2", `{"stage":"won","company_id":1}`)
    expect won.text_at("stage") == "won" and won.int_at("amount_cents") == 5_000
    expect ann.get("/deals/2").body == won.body
    for query in ["stage=won", "company_id=1"] {
      expect ann.get("/deals?{query}").json_at("items") == "[{won.body}]"
    }

    expect not ann.patch("/deals/2", `{"company_id":null}`).contains("company_id")
    for bad in [`{"amount_cents":-1}`, `{"company_id":9}`, `{"contact_id":1}`] {
      expect ann.patch("/deals/2", bad).status() == 400
    }

    expect ann.patch("/deals/9", "\{}").status() == 404
    expect team.add_deal(ann, 9, "Pilot").status() == 404
  })
}

test "a deal's amount has up to 15 digits, and is shown exactly" {
  with_server(() => {
    _ = add_contact(admin(), `"name":"Pat"`)
    for (cents, status) in [(0, 201), (999_999_999_999_999, 201), (1_000_000_000_000_000, 400)] {
      terms = json.object().text("title", "Pilot").int("amount_cents", cents).finish()
      expect admin().post("/contacts/1/deals", terms).status() == status
    }

    page = admin().get("/contacts/1")
    expect page.int_at("deals.size") == 2 and page.json_at("deals.0.amount_cents") == "0"
    expect page.json_at("deals.1.amount_cents") == "999999999999999"
  })
}
