import keys
import server/scenarios { anonymous }
import ./team { admin, with_server }

with scenarios
with Keys, keys.KeyChecks = team.server_keys()

test "a manager adds an account, and a stranger can't" {
  with_server(() => {
    ann = `{"name":"Ann","role":"rep"}`
    expect anonymous().post("/accounts", ann).status() == 401
    expect team.with_token("eve", "a guess").post("/accounts", ann).status() == 401
    expect admin().post("/accounts", ann).body == `{"id":2,"name":"Ann","role":"rep"}`
    expect admin().post("/accounts", `{"name":" ","role":"rep"}`).status() == 400
  })
}
