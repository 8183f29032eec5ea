import keys
import server/scenarios
import ./team { add_contact, admin, hire, people_ids, race, statuses_of, with_server }

with scenarios
with Keys, keys.KeyChecks = team.server_keys()

fn is_opted_out(id: Int) -> Bool { admin().get("/contacts/{id}").json_at("opted_out") == "true" }

test "one opt-out anywhere in a chain of merges opts out the survivor" {
  with_server(() => {
    who = each(1..=4)
    team.add_pats(4, opted_out_id: who)
    _ = team.merge(admin(), 2, [1])
    expect is_opted_out(2) == (who <= 2)
    _ = team.merge(admin(), 4, [2, 3])
    expect is_opted_out(4)
  })
}

test "an opt-out isn't lost if it's sent to a contact as it's merged away" {
  with_server(() => {
    ann = hire("ann")
    team.add_copies(ann, 2, `"name":"Pat"`)
    replies = race(() => team.merge(admin(), 1, [2]), () => ann.put("/contacts/2/opt-out", ""))
    expect statuses_of(replies) == [200, 204] and is_opted_out(1)
  })
}

test "only a manager opts someone back in, and a later merge doesn't revive the old opt-out" {
  with_server(() => {
    ann = hire("ann")
    team.add_copies(ann, 3, `"name":"Pat"`)
    _ = team.merge(admin(), 2, [1])
    expect ann.put("/contacts/1/opt-out", "").status() == 204
    expect ann.put("/contacts/9/opt-out", "").status() == 404
    expect ann.delete("/contacts/2/opt-out").status() == 403
    expect is_opted_out(2) and not is_opted_out(3)

    expect admin().delete("/contacts/2/opt-out").status() == 204
    _ = team.merge(admin(), 3, [2])
    expect not is_opted_out(3)
  })
}

// Otherwise a typo would leave someone on the list who asked to be off it.
test "a misspelled opt-out is refused" {
  with_server(() => {
    expect admin().post("/contacts", `{"source":"other","name":"Pat","opt_out":true}`).status()
      == 400
  })
}

test "the mailing list leaves out a person whichever of their contacts opted out" {
  with_server(() => {
    who = each(2..=4)
    for id in 1..=6 {
      _ = add_contact(admin(), "\"name\":\"Pat {id}\",\"opted_out\":{id == who}")
    }

    _ = team.merge(admin(), 3, [2])
    _ = team.merge(admin(), 4, [3])
    _ = team.merge(admin(), 6, [5])
    expect people_ids("opted_out=false") == [1, 6] and people_ids("opted_out=true") == [4]

    // A search may match a contact of theirs that never opted out.
    for id in 2..=4 {
      expect people_ids("opted_out=false&search=Pat+{id}").is_empty()
    }

    expect people_ids("opted_out=false&search=Pat+5") == [6]

    _ = admin().delete("/contacts/{who}/opt-out")
    expect people_ids("opted_out=false") == [1, 4, 6] and people_ids("opted_out=true").is_empty()
  })
}

// ## Holds

fn holder(id: Int) -> Text { admin().get("/contacts/{id}").json_at("mail_held_by") }

test "someone who's added again with an address that opted out is on neither list" {
  with_server(() => {
    team.add_contacts(admin(), [
      `"email":"pat@example.com","opted_out":true`,
      `"email":"PAT+x@example.com"`,
      `"name":"Al"`,
    ])
    if each(false, true) { expect team.mark_different(admin(), 1, 2).status() == 204 }

    expect people_ids("opted_out=false") == [3] and people_ids("opted_out=true") == [1]
    expect people_ids("") == [1, 2, 3]
    expect not is_opted_out(2) and [1, 2, 3].map(holder) == ["null", "1", "null"]
    expect admin().get("/contacts").int_at("items.1.mail_held_by") == 1

    expect admin().delete("/contacts/1/opt-out").status() == 204
    expect people_ids("opted_out=false") == [1, 2, 3]
  })
}

test "a hold goes by any email of whoever opted out, and only the one that the other shows" {
  with_server(() => {
    ann = hire("ann")
    _ = add_contact(ann, `"email":"old@acme.com","opted_out":true`)
    _ = team.add_values(ann, 1, `"email":"new@acme.com"`)
    _ = add_contact(ann, `"email":"old@acme.com"`)
    expect holder(2) == "1"

    page = team.add_values(ann, 2, `"email":"own@acme.com"`)
    expect page.text_at("email.text") == "own@acme.com" and people_ids("opted_out=false") == [2]

    expect ann.delete("/contacts/2/values/{page.int_at("email.id")}").status() == 204
    expect holder(2) == "1" and people_ids("opted_out=false").is_empty()
  })
}

test "a merge can start a hold, which names the lowest survivor who has opted out" {
  with_server(() => {
    team.add_contacts(admin(), [
      `"email":"a.wu@gmail.com"`,
      `"email":"awu@gmail.com"`,
      `"name":"A Wu","opted_out":true`,
    ])
    expect people_ids("opted_out=false") == [1, 2]

    _ = team.merge(admin(), 3, [1])
    expect people_ids("opted_out=false").is_empty() and holder(2) == "3"

    _ = add_contact(admin(), `"email":"awu@gmail.com","opted_out":true`)
    expect holder(2) == "3" and holder(4) == "null"
  })
}

test "merging the sure duplicates can start a hold on someone outside their group" {
  with_server(() => {
    _ = add_contact(admin(), `"name":"Pat Lee","email":"pat@example.com","opted_out":true`)
    _ = add_contact(admin(), `"name":"Pat Lee","email":"pat@example.com"`)
    _ = team.add_values(admin(), 2, `"email":"pat@home.org"`, "phone_call")
    _ = add_contact(admin(), `"name":"Al Roe","email":"pat@home.org"`)
    expect people_ids("opted_out=false") == [2, 3]

    expect team.merge_sure(admin()).json_at("merges") == `[{"survivor_id":1,"duplicate_ids":[2]}]`
    expect people_ids("opted_out=false").is_empty() and holder(3) == "1"
  })
}

test "a page of the mailing list is full, and the last has no `next`, wherever the held are" {
  with_server(() => {
    _ = add_contact(admin(), `"email":"pat@example.com","opted_out":true`)
    run = each(0, 1, 2, 7)
    var mailed = List<Int>()
    for place in 0..5 {
      if place > 0 {
        mailed.push(add_contact(admin(), "\"email\":\"al{place}@example.com\""))
      }

      team.add_copies(admin(), run, `"email":"pat@example.com"`)
    }

    limit = each(1..=5)
    var after: Text? = ""
    for ids in mailed.chunks(limit) {
      page =
        admin().get("/contacts?opted_out=false&limit={limit}&after={after else panic("ended")}")
      expect team.ids_on(page) == ids
      after = team.next_of(page)
    }

    expect after is none
  })
}

test "only a manager removes the email of someone who has opted out" {
  with_server(() => {
    ann = hire("ann")
    _ = add_contact(ann, `"email":"pat@example.com","title":"Buyer","opted_out":true`)
    _ = add_contact(ann, `"email":"pat@example.com"`)
    expect ann.delete("/contacts/1/values/1").status() == 403 and holder(2) == "1"
    expect ann.delete("/contacts/2/values/1").status() == 404
    expect ann.delete("/contacts/1/values/2").status() == 204
    expect hire("meg", "manager").delete("/contacts/1/values/1").status() == 204
    expect people_ids("opted_out=false") == [2]
  })
}
