import keys
import server/scenarios
import ./team { admin, hire, merge, race, statuses_of, with_server }

with scenarios
with Keys, keys.KeyChecks = team.server_keys()

fn with_contacts(count: Int, scene: fn()) {
  with_server(() => {
    team.add_copies(admin(), count, `"name":"Pat"`)
    scene()
  })
}

fn survivor(id: Int) -> Int { admin().get("/contacts/{id}").int_at("id") }

test "a group with two different people in it isn't merged at all" {
  with_contacts(3, () => {
    expect team.mark_different(hire("ann"), 2, 1).status() == 204
    for (kept, duplicates) in [(1, [2, 2]), (2, [3, 1]), (3, [1, 2])] {
      refusal = merge(admin(), kept, duplicates)
      expect refusal.status() == 409 and refusal.text_at("code") == "marked_different"
      expect refusal.text_at("error") == "contacts 1 and 2 are marked as different people"
    }

    expect [1, 2, 3].all(id => survivor(id) == id)
  })
}

test "different people aren't merged by way of a third or a fourth" {
  with_contacts(4, () => {
    _ = team.mark_different(admin(), 1, 2)
    expect merge(admin(), 3, [1]).status() == 200
    expect merge(admin(), 3, [2]).text_at("code") == "marked_different"
    expect merge(admin(), 4, [2]).status() == 200
    expect merge(admin(), 3, [4]).text_at("code") == "marked_different"
    expect merge(admin(), 4, [3]).text_at("code") == "marked_different"
    expect admin().get("/contacts/3/different-from").int_at("items.0.contact_id") == 4
    expect admin().get("/contacts/4/different-from").int_at("items.0.contact_id") == 3
  })
}

test "a mark needs two people, and each is listed once" {
  with_contacts(3, () => {
    for id in [1, 1, 2] { expect team.mark_different(admin(), id, 3).status() == 204 }
    _ = merge(admin(), 1, [2])
    expect admin().get("/contacts/3/different-from").int_at("items.size") == 1
    expect team.mark_different(admin(), 1, 1).text_at("code") == "same_contact"
    expect team.mark_different(admin(), 1, 2).text_at("code") == "same_contact"
    expect team.mark_different(admin(), 1, 9).status() == 404
  })
}

test "when two different people are merged into a third at once, only one is" {
  with_contacts(3, () => {
    _ = team.mark_different(admin(), 1, 2)
    replies = race(() => merge(admin(), 3, [1]), () => merge(admin(), 3, [2]))
    expect statuses_of(replies).sorted() == [200, 409] and survivor(1) != survivor(2)
  })
}

test "when a mark races a merge, only one of them is saved" {
  with_contacts(2, () => {
    replies = race(() => merge(admin(), 1, [2]), () => team.mark_different(admin(), 1, 2))
    expect statuses_of(replies) == if survivor(2) == 1 { [200, 409] } else { [409, 204] }
  })
}
