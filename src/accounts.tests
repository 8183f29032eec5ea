import keys
import tasks
import server/scenarios { TestClient, anonymous, wait }
import ./team { admin, hire, with_server }

with scenarios
with Keys, keys.KeyChecks = team.server_keys()

test "a manager adds an account, and a stranger can't" {
  with_server(() => {
    ann = `{"name":"Ann","role":"rep"}`
    expect anonymous().post("/accounts", ann).status() == 401
    expect team.with_token("eve", "a guess").post("/accounts", ann).status() == 401
    expect admin().post("/accounts", ann).body == `{"id":2,"name":"Ann","role":"rep"}`
    expect admin().post("/accounts", `{"name":" ","role":"rep"}`).status() == 400
  })
}

test "only a manager hands out tokens, and a new token ends the last one" {
  with_server(() => {
    (ann, meg) = (hire("ann"), hire("meg", "manager"))
    expect ann.get("/accounts").json_at("items.1") == `{"id":2,"name":"ann","role":"rep"}`
    expect ann.post("/accounts", `{"name":"Ann","role":"manager"}`).status() == 403
    expect ann.post("/accounts/3/token", "").status() == 403
    expect meg.post("/accounts/2/token", "").status() == 201
    expect ann.get("/accounts").status() == 401
  })
}

test "someone whose token is revoked is locked out" {
  with_server(() => {
    ann = hire("ann")
    expect ann.delete("/accounts/2/token").status() == 403
    expect admin().delete("/accounts/2/token").status() == 204
    expect ann.get("/accounts").status() == 401
    expect admin().delete("/accounts/9/token").status() == 404
  })
}

// Account 2 sends a request's headers, loses its token, and only then finishes the body. It has to
// be quick, since the library signs a slow request in again.
fn held_past(ending: Str, caller: TestClient, method: Str, path: Str) -> Int {
  statuses = tasks.map_index(2, i => {
    if i == 0 {
      return caller.with_slow_body(500ms).call(method, path, "\{}").status()
    }

    wait(100ms)
    admin().call(ending, "/accounts/2/token", "").status()
  })

  expect statuses[1] < 300
  statuses[0]
}

test "a manager can't get back in by a request that was begun before their token was revoked" {
  with_server(() => {
    meg = hire("meg", "manager")
    expect held_past("DELETE", meg, "POST", "/accounts/2/token") == 401
  })
}

test "a request in flight neither reads nor writes once its token is revoked or replaced" {
  with_server(() => {
    meg = hire("meg", "manager")
    _ = team.add_contact(meg, `"name":"Pat","opted_out":true`)
    (method, path) = each(
      ("GET", "/accounts"),
      ("GET", "/contacts/1"),
      ("DELETE", "/contacts/1/values/1"),
      ("DELETE", "/contacts/1/opt-out"),
    )
    before = admin().get("/contacts/1").body
    expect held_past(each("DELETE", "POST"), meg, method, path) == 401
    expect admin().get("/contacts/1").body == before
  })
}

test "revoking the admin's token isn't reported as done while that token still works" {
  with_server(() => {
    is_revoked = hire("meg", "manager").delete("/accounts/1/token").status() == 204
    expect admin().get("/accounts").status() == if is_revoked { 401 } else { 200 }
  })
}
