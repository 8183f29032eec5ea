import keys
import server/scenarios
import ./team { add_contact, admin, hire, merge, with_server }

with scenarios
with Keys, keys.KeyChecks = team.server_keys()

test "the survivor has every note of the group, newest first, and no others" {
  with_server(() => {
    ann = hire("ann")
    for id in 1..=3 {
      _ = add_contact(ann, `"name":"Pat"`)
      expect team.add_note(ann, id, "Call back").status() == 201
    }

    _ = merge(admin(), 2, [1])
    expect team.add_note(ann, 1, "Called").int_at("contact_id") == 2
    first = ann.get("/contacts/2/notes?limit=2")
    expect first.int_at("items.0.id") == 4 and first.int_at("items.1.id") == 2
    rest = ann.get("/contacts/2/notes?after={first.text_at("next")}")
    expect rest.int_at("items.size") == 1 and rest.int_at("items.0.contact_id") == 1
  })
}

test "a note needs a contact and some text" {
  with_server(() => {
    expect team.add_note(admin(), 1, "Hello").status() == 404
    expect team.add_note(admin(), add_contact(admin(), `"name":"Pat"`), " \n").status() == 400
  })
}
