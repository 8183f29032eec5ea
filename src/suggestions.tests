import keys
import server/scenarios
import ./team { add_contact, admin, merge, with_server }
import ./values

with scenarios
with Keys, keys.KeyChecks = team.server_keys()

// Such as "1 2 email+name 5", for each pair.
fn suggested(path: Str, query: Str = "") -> List<Text> {
  team.read_all<Pair>(admin(), path, query, limit: 1).map(pair => {
    matches = pair.matches.map(field => field.name).join("+")
    "{pair.contact_id} {pair.other_id} {matches} {pair.score}"
  })
}

test "people are suggested by a normalized phone, email or name, and the likeliest come first" {
  with_server(() => {
    team.add_contacts(admin(), [
      `"name":"José Díaz","email":"jose@acme.com","phone":"(415) 555-0100","title":"Buyer"`,
      `"name":"DIAZ, Jose"`,
      `"phone":"+1 415 555 0100"`,
      `"email":"Jose+expo@ACME.com","name":"Mr. Jose Diaz"`,
      `"name":"Al Stone","phone":"415 555 0100 x2","title":"Buyer"`,
      `"name":"?"`,
      `"name":"?"`,
    ])

    (by_name, by_phone, by_both) = ("1 2 name 1", "1 3 phone 2", "1 4 email+name 5")
    expect suggested("/contacts/1/duplicates") == [by_both, by_phone, by_name]
    expect suggested("/contacts/3/duplicates") == ["3 1 phone 2"]
    expect suggested("/duplicates") == [by_name, by_phone, by_both, "2 4 name 1"]
    expect suggested("/duplicates", "field=email&field=phone") == [by_phone, "1 4 email 4"]
    expect admin().get("/duplicates?after=1").status() == 400
    expect admin().get("/contacts/9/duplicates").status() == 404
  })
}

test "a survivor is suggested by its duplicates' old values, and stops at their marks" {
  with_server(() => {
    _ = add_contact(admin(), `"email":"old@acme.com"`)
    _ = add_contact(admin(), `"email":"new@acme.com"`, "phone_call")
    team.add_copies(admin(), 2, `"email":"old@acme.com"`)
    _ = team.mark_different(admin(), 1, 4)
    _ = merge(admin(), 2, [1])
    expect suggested("/duplicates") == ["2 3 email 4", "3 4 email 4"]
    expect suggested("/contacts/4/duplicates") == ["4 3 email 4"]

    _ = merge(admin(), 2, [3])
    expect suggested("/duplicates").is_empty()
  })
}

test "a number with no country code is read as one in the team's country" {
  team.with_settings(["PHONE_COUNTRY_CODE=44"], () => {
    _ = add_contact(admin(), `"phone":"020 7946 0958"`)
    _ = add_contact(admin(), `"phone":"+44 20 7946 0958"`)
    expect suggested("/duplicates") == ["1 2 phone 2"]
  })
}

test "asking for duplicates by company doesn't answer that there are none" {
  with_server(() => {
    _ = team.add_company(admin(), "Acme")
    team.add_copies(admin(), 2, `"name":"Pat","company_id":1`)
    expect admin().get("/duplicates?field=company").status() == 400
  })
}

test "each field that can be asked for finds two contacts who share it" {
  with_server(() => {
    _ = team.add_company(admin(), "Acme")
    twin = `"name":"Pat","email":"pat@acme.com","phone":"555 0100","title":"Buyer","company_id":1`
    team.add_copies(admin(), 2, twin)
    field = each(values.Field.all)
    reply = admin().get("/duplicates?field={field.name}")
    expect reply.status() == 400 or reply.json_at("items.0.matches") == "[\"{field.name}\"]"
    if field is :name | :email | :phone { expect reply.status() == 200 }
  })
}
