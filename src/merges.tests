import keys
import server/scenarios { kill, start }
import server/test_db
import ./team { add_contact, admin, hire, race, statuses_of, with_server }

with scenarios
with Keys, keys.KeyChecks = team.server_keys()

test "each field survives from its best source, whichever contact is kept" {
  with_server(() => {
    ann = hire("ann")
    call = add_contact(
      ann,
      `"name":"Pat Lee","phone":"555 0100","collected_at":"2025-01-01T00:00:00Z"`,
      "phone_call",
    )
    form = add_contact(ann, `"name":"pat","email":"new@acme.com"`, "web_form")
    show = add_contact(
      ann,
      `"email":"old@acme.com","title":"Buyer","collected_at":"2026-01-01T00:00:00Z"`,
      "trade_show",
    )

    kept = each(call, form, show)
    page = team.merge(admin(), kept, [call, form, show].filter(id => id != kept))
    expect page.status() == 200 and page.int_at("id") == kept
    for (field, text, source, contact) in [
      ("name", "Pat Lee", "phone_call", call),
      ("phone", "555 0100", "phone_call", call),
      ("email", "new@acme.com", "web_form", form),
      ("title", "Buyer", "trade_show", show),
    ] {
      expect page.text_at("{field}.text") == text and page.text_at("{field}.source") == source
      expect page.int_at("{field}.contact_id") == contact
    }

    expect page.int_at("merged.size") == 2 and page.int_at("merged.0.merged_by") == 1
    expect ann.get("/contacts/{kept}/values").int_at("items.size") == 6
  })
}

test "a merged contact's id leads to the survivor, even after another merge" {
  with_server(() => {
    (ann, meg) = (hire("ann"), hire("meg", "manager"))
    team.add_contacts(ann, [`"name":"A"`, `"name":"B"`, `"name":"C"`])
    expect team.merge(meg, 2, [1]).status() == 200
    expect team.merge(admin(), 3, [2, 2]).status() == 200

    page = team.add_values(ann, 1, `"title":"Buyer"`, "other")
    expect page.int_at("id") == 3 and page.text_at("title.text") == "Buyer"
    expect page.int_at("merged.0.merged_by") == 3 and page.int_at("merged.1.merged_by") == 1
    expect ann.get("/contacts/2").body == page.body
    expect ann.delete("/contacts/3/values/1").status() == 204
  })
}

test "a merge is refused whole if it's a rep's, or names a missing or a merged contact" {
  with_server(() => {
    ann = hire("ann")
    team.add_copies(ann, 4, `"name":"Pat"`)
    _ = team.merge(admin(), 1, [2])
    before = test_db.rows("select * from contact order by id")

    expect team.merge(ann, 3, [4]).status() == 403
    expect team.merge(admin(), 3, []).status() == 400
    expect team.merge(admin(), 3, [4, 3]).status() == 400
    expect team.merge(admin(), 3, [4, 9]).status() == 404
    expect team.merge(admin(), 9, [4]).status() == 404
    expect team.merge(admin(), 3, [4, 2]).text_at("code") == "already_merged"
    expect team.merge(admin(), 2, [4]).text_at("code") == "already_merged"
    expect test_db.rows("select * from contact order by id") == before
  })
}

// ## Races and failures

test "when two managers merge a pair in opposite directions, only one does" {
  with_server(() => {
    meg = hire("meg", "manager")
    team.add_copies(admin(), 2, `"name":"Pat"`)
    replies = race(() => team.merge(admin(), 1, [2]), () => team.merge(meg, 2, [1]))
    expect statuses_of(replies).sorted() == [200, 409]
    expect admin().get("/contacts/1").body == admin().get("/contacts/2").body
  })
}

test "a merge is saved whole or not at all, whatever fails" {
  set_time_limit(5m)
  with_server(() => {
    team.add_pats(3, opted_out_id: 3)
    for id in 1..=3 {
      _ = team.add_deal(admin(), id, "Pilot")
      _ = team.add_note(admin(), id, "Call back")
    }

    manager = admin().with_header("idempotency-key", "k")
    first = simulate(() => team.merge(manager, 1, [2, 3]))
    merged = test_db.rows("select id from contact where merged_into is not null").size
    expect merged == 2 or (merged == 0 and first.end is not :status(200))

    kill()
    start([])
    page = team.merge(manager, 1, [2, 3])
    expect page.int_at("deals.size") == 3 and page.json_at("opted_out") == "true"
    expect admin().get("/contacts/1/notes").int_at("items.size") == 3
  })
}
