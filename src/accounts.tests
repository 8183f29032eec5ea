import keys
import server/scenarios { anonymous }
import ./team { admin, hire, with_server }

with scenarios
with Keys, keys.KeyChecks = team.server_keys()

test "a manager adds an account, and a stranger can't" {
  with_server(() => {
    ann = `{"name":"Ann","role":"rep"}`
    expect anonymous().post("/accounts", ann).status() == 401
    expect team.with_token("eve", "a guess").post("/accounts", ann).status() == 401
    expect admin().post("/accounts", ann).body == `{"id":2,"name":"Ann","role":"rep"}`
    expect admin().post("/accounts", `{"name":" ","role":"rep"}`).status() == 400
  })
}

test "only a manager hands out tokens, and a new token ends the last one" {
  with_server(() => {
    (ann, meg) = (hire("ann"), hire("meg", "manager"))
    expect ann.get("/accounts").json_at("items.1") == `{"id":2,"name":"ann","role":"rep"}`
    expect ann.post("/accounts", `{"name":"Ann","role":"manager"}`).status() == 403
    expect ann.post("/accounts/3/token", "").status() == 403
    expect meg.post("/accounts/2/token", "").status() == 201
    expect ann.get("/accounts").status() == 401
  })
}

test "someone whose token is revoked is locked out" {
  with_server(() => {
    ann = hire("ann")
    expect ann.delete("/accounts/2/token").status() == 403
    expect admin().delete("/accounts/2/token").status() == 204
    expect ann.get("/accounts").status() == 401
    expect admin().delete("/accounts/9/token").status() == 404
  })
}
