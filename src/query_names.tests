import keys
import server/scenarios { anonymous }
import server/test_db
import ./team { add_contact, admin, hire, with_server }

with scenarios
with Keys, keys.KeyChecks = team.server_keys()

test "a misspelled filter is refused, so it can't put everyone on the mailing list" {
  with_server(() => {
    _ = add_contact(admin(), `"name":"Pat","opted_out":true`)
    for query in [
      "optedout=false",
      "opted-out=false",
      "Opted_Out=false",
      "opted_out[]=false",
      "opted_out%3Dfalse",
      "?opted_out=false",
      "limit=5&optedout",
      "search=Pat&amp;opted_out=false",
      "=false",
      "opted_out",
      "opted_out=flase",
      "opted_out=false&opted_out=true",
    ] {
      expect admin().get("/contacts?{query}").status() == 400
    }

    expect admin().get("/contacts?optedout=false").contains("optedout")
    for query in [
      "opted_out=false", "opted_out=no", "opted%5Fout=false&", "limit=5&search=Pat&opted_out=false",
    ] {
      expect admin().get("/contacts?{query}").int_at("items.size") == 0
    }
  })
}

test "every list takes its own names, and not another's" {
  with_server(() => {
    _ = add_contact(admin(), `"name":"Pat"`)
    for (path, filter) in [
      ("/accounts", ""),
      ("/companies", "search=a"),
      ("/contacts", "search=a&opted_out=true"),
      ("/contacts/1/values", ""),
      ("/contacts/1/notes", ""),
      ("/contacts/1/duplicates", ""),
      ("/contacts/1/different-from", ""),
      ("/deals", "stage=won&company_id=1"),
      ("/duplicates", "field=name&field=email"),
    ] {
      expect admin().get("{path}?limit=1&after=&{filter}").status() == 200
      expect admin().call("HEAD", "{path}?limit=1", "").status() == 200
      if path != "/contacts" { expect admin().get("{path}?opted_out=false").status() == 400 }
    }
  })
}

test "an opt-out that's put in a write's query is refused, and nothing is saved" {
  with_server(() => {
    body = `{"source":"other","name":"Pat"}`
    expect admin().post("/contacts?opted_out=true", body).status() == 400
    expect test_db.rows("select id from contact").is_empty()
  })
}

test "a caller who may not use a route is told that first" {
  with_server(() => {
    expect anonymous().get("/contacts?optedout=false").status() == 401
    expect hire("ann").delete("/contacts/1/opt-out?x=1").status() == 403
  })
}
