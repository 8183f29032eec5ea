import keys
import server/scenarios
import ./team { admin, hire, ids_on, with_server }

with scenarios
with Keys, keys.KeyChecks = team.server_keys()

test "the list has each person once, whether it's filtered or paged" {
  with_server(() => {
    ann = hire("ann")
    _ = team.add_contact(ann, `"name":"Patricia Lee","opted_out":true`)
    _ = team.add_contact(ann, `"name":"Al Diaz","email":"al@acme.com"`)
    _ = team.add_contact(ann, `"name":"Pat Lee"`, "phone_call")
    _ = team.merge(admin(), 3, [1])

    expect ids_on(admin().get("/contacts")) == [2, 3]
    expect ids_on(admin().get("/contacts?opted_out=false")) == [2]
      and ids_on(admin().get("/contacts?opted_out=true")) == [3]
    expect ann.get("/contacts?opted_out=").status() == 400

    rest = ann.get("/contacts?after={ann.get("/contacts?limit=1").text_at("next")}")
    expect rest.int_at("items.size") == 1 and rest.text_at("items.0.name.text") == "Pat Lee"
  })
}
