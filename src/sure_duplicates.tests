import keys
import server/scenarios { Reply, anonymous, kill, start, wait }
import server/test_db
import ./team { add_contact, add_contacts, add_values, admin, hire, race, with_server }

with scenarios
with Keys, keys.KeyChecks = team.server_keys()

const pat: Str = `"name":"Pat Lee","email":"pat@example.com"`
const pat_ray: Str = `"name":"Pat Ray","email":"pat@home.org"`
const ann_wu: Str = `"name":"Ann Wu","email":"ann@example.com"`

// Such as "1 [3, 4] / 2 [5]".
fn merges_in(reply: Reply) -> Text {
  expect reply.status() == 200
  merges = json.decode<Report>(reply.body).merges
  merges.map(one => "{one.survivor_id} {one.duplicate_ids}").join(" / ")
}

fn people_count() -> Int { admin().get("/contacts").int_at("items.size") }
fn contact_rows() -> Text { "{test_db.rows("select * from contact order by id")}" }

test "sure duplicates are previewed, merged, and then gone" {
  with_server(() => {
    add_contacts(admin(), [
      pat,
      ann_wu,
      `"name":"LEE, Pat","email":"PAT+expo@example.com"`,
      `"name":"Ms Pat Lee","email":"pat@example.com"`,
      ann_wu,
    ])

    before = contact_rows()
    expect merges_in(team.merge_sure(admin(), is_preview: true)) == "1 [3, 4] / 2 [5]"
    expect people_count() == 5 and contact_rows() == before
    expect merges_in(team.merge_sure(admin())) == "1 [3, 4] / 2 [5]"
    expect people_count() == 2
    expect team.merge_sure(admin()).body == `{"merges":[]}`
  })
}

test "a preview doesn't bind the real call" {
  with_server(() => {
    add_contacts(admin(), [pat, pat])
    expect merges_in(team.merge_sure(admin(), is_preview: true)) == "1 [2]"
    add_contacts(admin(), [pat])
    expect merges_in(team.merge_sure(admin())) == "1 [2, 3]"
  })
}

test "a pair isn't sure without both a name and an email" {
  with_server(() => {
    add_contacts(admin(), [
      `"name":"Ann Wu","email":"info@acme.com","phone":"415 555 0000"`,
      `"name":"Bob Ray","email":"info@acme.com","phone":"415 555 0000"`,
      `"name":"Ann Wu","email":"ann@home.org","phone":"415 555 0000"`,
      `"email":"info@acme.com"`,
      `"email":"info@acme.com"`,
      `"name":"???","email":"info@acme.com"`,
      `"name":"???","email":"info@acme.com"`,
    ])

    (rows, suggested) = (contact_rows(), admin().get("/duplicates").body)
    expect merges_in(team.merge_sure(admin())) == ""
    expect contact_rows() == rows and admin().get("/duplicates").body == suggested
  })
}

test "a sure merge is like any other, and is made by the manager who called" {
  with_server(() => {
    meg = hire("meg", "manager")
    _ = add_contact(admin(), "{pat},\"title\":\"Intern\"")
    _ = add_contact(admin(), "{pat},\"title\":\"Buyer\",\"opted_out\":true", "phone_call")
    for id in [1, 2] { _ = team.add_deal(admin(), id, "Pilot") }
    _ = team.add_note(admin(), 2, "Call back")
    expect merges_in(team.merge_sure(meg)) == "1 [2]"

    page = meg.get("/contacts/2")
    expect page.int_at("id") == 1 and page.json_at("opted_out") == "true"
    expect page.text_at("title.text") == "Buyer" and page.text_at("title.source") == "phone_call"
    expect page.int_at("deals.size") == 2 and page.int_at("merged.0.merged_by") == 2
    expect meg.get("/contacts/1/notes").text_at("items.0.text") == "Call back"
  })
}

test "sure pairs link people through a third" {
  with_server(() => {
    add_contacts(admin(), [pat, pat_ray, pat])
    _ = add_values(admin(), 3, pat_ray)
    expect merges_in(team.merge_sure(admin())) == "1 [2, 3]"
  })
}

test "a group's lowest survivor is kept, and not a lower id that was merged before" {
  with_server(() => {
    add_contacts(admin(), [pat, pat, pat])
    _ = team.merge(admin(), 3, [1])
    expect merges_in(team.merge_sure(hire("meg", "manager"))) == "2 [3]"

    page = admin().get("/contacts/2")
    expect page.int_at("merged.size") == 2
    expect page.int_at("merged.0.id") == 1 and page.int_at("merged.0.merged_by") == 1
    expect page.int_at("merged.1.id") == 3 and page.int_at("merged.1.merged_by") == 2
  })
}

fn add_pair_that_becomes_sure() {
  add_contacts(admin(), [pat, pat, pat_ray])
  _ = add_values(admin(), 1, `"name":"Pat Ray"`)
  _ = add_values(admin(), 2, `"email":"pat@home.org"`)
}

test "a pair that only becomes sure through a call's merges waits for the next" {
  with_server(() => {
    add_pair_that_becomes_sure()
    expect merges_in(team.merge_sure(admin())) == "1 [2]"
    expect merges_in(team.merge_sure(admin())) == "1 [3]"
  })
}

test "only a manager who says whether it's a preview merges the sure duplicates" {
  with_server(() => {
    ann = hire("ann")
    add_contacts(admin(), [pat, pat])
    for is_preview in [true, false] {
      expect team.merge_sure(ann, is_preview).status() == 403
      expect team.merge_sure(anonymous(), is_preview).status() == 401
    }

    for body in [`{}`, `{"previw":true}`, `{"preview":null}`, `{"preview":"true"}`, ""] {
      expect admin().post("/duplicates/merge", body).status() == 400
    }

    expect admin().post("/duplicates/merge?preview=true", `{"preview":false}`).status() == 400
    expect people_count() == 2
  })
}

test "two different people aren't merged by way of a sure third, and other groups still are" {
  with_server(() => {
    add_contacts(admin(), [`"name":"Patty"`, pat, pat, pat, ann_wu, ann_wu])

    // The mark is on a contact that has since been merged, into a lower id than 3 or a higher one.
    _ = team.mark_different(admin(), 1, 3)
    _ = team.merge(admin(), each(2, 4), [1])
    expect merges_in(team.merge_sure(admin(), is_preview: true)) == "5 [6]"
    expect merges_in(team.merge_sure(admin())) == "5 [6]" and people_count() == 4

    // Once 3 is known to be neither of the others, they're a group without 3.
    for id in [2, 4] { _ = team.mark_different(admin(), 3, id) }
    expect merges_in(team.merge_sure(admin())) == "2 [4]"
  })
}

// ## Names that clash

// The people of each set share an email of its own.
fn add_sets(sets: [List<Text>]) {
  for at, names in sets {
    for name in names {
      _ = add_contact(admin(), "\"name\":\"{name}\",\"email\":\"{at}@x.org\"")
    }
  }
}

test "a group with names that clash is left alone, though it's suggested and can be merged by hand" {
  with_server(() => {
    add_sets([
      ["Mr Lee", "Mrs Lee"],
      ["John A. Smith", "John B. Smith"],
      ["A. Ravi Kumar", "B. Ravi Kumar"],
      ["Mr Pat Lee", "Pat Lee", "MS. PAT LEE"],
      ["Ann Wu", "Ann Wu"],
    ])

    for is_preview in [true, false] {
      expect merges_in(team.merge_sure(admin(), is_preview)) == "10 [11]"
    }

    expect survivors() == "1 2 3 4 5 6 7 8 9 10 10"
    pairs = admin().get("/duplicates")
    expect pairs.int_at("items.size") == 6
    for at in 0..6 {
      expect pairs.json_at("items.{at}.matches") == `["email","name"]`
    }

    expect team.merge(admin(), 1, [2]).status() == 200
  })
}

test "other honorifics, and initials that are the same or left out, don't clash" {
  with_server(() => {
    add_sets([
      ["Dr Ann Wu", "Ms Ann Wu", "Mrs Ann Wu"],
      ["John A. Smith", "SMITH, John a", "Mr John Smith"],
    ])

    expect merges_in(team.merge_sure(admin())) == "1 [2, 3] / 4 [5, 6]"
  })
}

test "a name that no longer shows still clashes, but not with the same person's others" {
  with_server(() => {
    add_sets([["Mr Pat Lee", "Mrs Pat Lee"], ["Mr Jo Day", "Jo Day"]])
    page = add_values(admin(), 1, `"name":"Pat Lee"`, "phone_call")
    expect page.text_at("name.text") == "Pat Lee"
    _ = add_values(admin(), 3, `"name":"Mrs Jo Day"`)
    expect merges_in(team.merge_sure(admin())) == "3 [4]"
  })
}

test "a merged contact's name clashes until it's removed" {
  with_server(() => {
    add_sets([["Mr Pat Lee", "Pat Lee", "Mrs Pat Lee"]])
    mr = admin().get("/contacts/1").int_at("name.id")
    expect team.merge(admin(), 2, [1]).status() == 200
    expect merges_in(team.merge_sure(admin())) == ""

    expect admin().delete("/contacts/2/values/{mr}").status() == 204
    expect merges_in(team.merge_sure(admin())) == "2 [3]"
  })
}

test "more initials, or the same ones in another order, clash, and so do two couples" {
  with_server(() => {
    add_sets([
      ["John A. Smith", "John A. B. Smith"],
      ["J. A. Smith", "A. J. Smith"],
      ["Mr and Mrs Lee", "Mr and Mrs Lee"],
      ["J. A. Smith", "Smith, J.A."],
    ])

    expect merges_in(team.merge_sure(admin())) == "7 [8]"
  })
}

test "names only clash if they match, even when they aren't what links their people" {
  with_server(() => {
    add_sets([["Pat Lee", "Pat Lee"], ["Jo Day", "Jo Day"]])
    for at, name in ["Mr A. Al Roe", "Mrs B. Bo Roe", "Mr Roe", "Mrs Roe"] {
      _ = add_values(admin(), at + 1, "\"name\":\"{name}\"")
    }

    expect merges_in(team.merge_sure(admin())) == "1 [2]"
  })
}

// ## Races and failures

// Such as "1 1 3", for each contact's survivor.
fn survivors() -> Text {
  ids = test_db.rows("select id from contact").size
  List.filled_by(ids, at => "{admin().get("/contacts/{at + 1}").int_at("id")}").join(" ")
}

test "when two managers merge the sure duplicates at once, each merge is in one reply" {
  set_time_limit(5m)
  with_server(() => {
    meg = hire("meg", "manager")
    add_contacts(admin(), [pat, pat, ann_wu, ann_wu])
    replies = race(() => team.merge_sure(admin()), () => team.merge_sure(meg))
    expect replies.map(reply => merges_in(reply)).sorted() == ["", "1 [2] / 3 [4]"]
    expect survivors() == "1 1 3 3"
  })
}

test "a mark that races with the call either keeps its pair apart or is refused" {
  set_time_limit(5m)
  with_server(() => {
    add_contacts(admin(), [pat, pat, ann_wu, ann_wu])
    replies = race(() => team.merge_sure(admin()), () => team.mark_different(admin(), 1, 2))
    expect (merges_in(replies[0]), replies[1].status(), survivors()) is ("3 [4]", 204, "1 2 3 3")
      | ("1 [2] / 3 [4]", 409, "1 1 3 3")
  })
}

test "a merge by hand that races with the call comes wholly before it or is refused" {
  set_time_limit(5m)
  with_server(() => {
    add_contacts(admin(), [pat, pat, ann_wu])
    replies = race(() => team.merge_sure(admin()), () => team.merge(admin(), 3, [2]))
    expect (merges_in(replies[0]), replies[1].status(), survivors()) is ("1 [3]", 200, "1 1 1")
      | ("1 [2]", 409, "1 1 3")
  })
}

test "the sure duplicates are merged together or not at all, whatever fails" {
  set_time_limit(5m)
  with_server(() => {
    add_pair_that_becomes_sure()
    add_contacts(admin(), [ann_wu, ann_wu])
    manager = admin().with_header("idempotency-key", "k")
    first = simulate(() => team.merge_sure(manager))
    merged = test_db.rows("select id from contact where merged_into is not null").size
    expect merged == 2 or (merged == 0 and first.end is not :status(200))

    // A stalled connection's transaction holds the key until Postgres sees that it has gone.
    wait(20m)
    kill()
    start([])

    // A retry isn't a second call, which would go on to merge 3.
    expect merges_in(team.merge_sure(manager)) == "1 [2] / 4 [5]" and survivors() == "1 1 3 4 4"
  })
}
