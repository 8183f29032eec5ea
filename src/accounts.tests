import json { Json }
import keys
import random
import tasks
import server/scenarios { TestClient, anonymous, wait }
import ./team { admin, hire, race, with_server }

with scenarios
with Keys, keys.KeyChecks = team.server_keys()

test "a manager adds an account, and a stranger can't" {
  with_server(() => {
    ann = `{"name":"Ann","role":"rep"}`
    expect anonymous().post("/accounts", ann).status() == 401
    expect team.with_token("eve", "a guess").post("/accounts", ann).status() == 401
    expect admin().post("/accounts", ann).body == `{"id":2,"name":"Ann","role":"rep"}`
    expect admin().post("/accounts", `{"name":" ","role":"rep"}`).status() == 400
  })
}

test "only a manager hands out tokens, and a new token ends the last one" {
  with_server(() => {
    (ann, meg) = (hire("ann"), hire("meg", "manager"))
    expect ann.get("/accounts").json_at("items.1")
      == `{"id":2,"name":"ann","role":"rep","has_token":true}`
    expect ann.post("/accounts", `{"name":"Ann","role":"manager"}`).status() == 403
    expect ann.post("/accounts/3/token", "").status() == 403
    expect meg.post("/accounts/2/token", "").status() == 201
    expect ann.get("/accounts").status() == 401
  })
}

test "someone whose token is revoked is locked out" {
  with_server(() => {
    ann = hire("ann")
    expect ann.delete("/accounts/2/token").status() == 403
    expect admin().delete("/accounts/2/token").status() == 204
    expect ann.get("/accounts").status() == 401
    expect admin().delete("/accounts/9/token").status() == 404
  })
}

// Account 2 sends a request's headers, loses its token, and only then finishes the body. It has to
// be quick, since the library signs a slow request in again.
fn held_past(ending: Str, caller: TestClient, method: Str, path: Str) -> Int {
  statuses = tasks.map_index(2, i => {
    if i == 0 {
      return caller.with_slow_body(500ms).call(method, path, "\{}").status()
    }

    wait(100ms)
    admin().call(ending, "/accounts/2/token", "").status()
  })

  expect statuses[1] < 300
  statuses[0]
}

test "a manager can't get back in by a request that was begun before their token was revoked" {
  with_server(() => {
    meg = hire("meg", "manager")
    expect held_past("DELETE", meg, "POST", "/accounts/2/token") == 401
  })
}

test "a request in flight neither reads nor writes once its token is revoked or replaced" {
  with_server(() => {
    meg = hire("meg", "manager")
    _ = team.add_contact(meg, `"name":"Pat","opted_out":true`)
    (method, path) = each(
      ("GET", "/accounts"),
      ("GET", "/contacts/1"),
      ("DELETE", "/contacts/1/values/1"),
      ("DELETE", "/contacts/1/opt-out"),
    )
    before = admin().get("/contacts/1").body
    expect held_past(each("DELETE", "POST"), meg, method, path) == 401
    expect admin().get("/contacts/1").body == before
  })
}

test "revoking the admin's token isn't reported as done while that token still works" {
  with_server(() => {
    is_revoked = hire("meg", "manager").delete("/accounts/1/token").status() == 204
    expect admin().get("/accounts").status() == if is_revoked { 401 } else { 200 }
  })
}

type AccountId = Int where 1 <= it <= 3
data TokenChange { account: AccountId, is_revoked: Bool }
type TokenChanges = List<TokenChange> where it.size <= 6
data Holder { account: Int, client: TestClient, is_current: Bool = true }

test "only an account's latest token works, whatever was replaced or revoked" (
  changes: TokenChanges,
) {
  with_server(() => {
    var holders: List<Holder> = [
      Holder { account: 1, client: admin() },
      Holder { account: 2, client: hire("ann") },
      Holder { account: 3, client: hire("meg", "manager") },
    ]
    boss = hire("boss", "manager")
    for change in changes {
      method = if change.is_revoked { "DELETE" } else { "POST" }
      reply = boss.call(method, "/accounts/{change.account}/token", "")
      if reply.status() < 300 {
        for edit holder in holders {
          if holder.account == change.account { holder.is_current = false }
        }
      } else {
        expect change.account == 1 and reply.status() == 409
      }

      if reply.status() == 201 {
        client = team.with_token("holder {holders.size}", reply.text_at("token"))
        holders.push(Holder { account: change.account, client })
      }

      for holder in holders {
        expect holder.client.get("/accounts").status() == if holder.is_current { 200 } else { 401 }
      }
    }
  })
}

// ## Tokens that descend from others

// Accounts 2 and 3 are managers', and 4 and 5 are reps'. None has a token yet.
fn with_accounts(scene: fn()) {
  with_server(() => {
    for role in ["manager", "manager", "rep", "rep"] {
      expect admin().post("/accounts", "\{\"name\":\"Al\",\"role\":\"{role}\"}").status() == 201
    }

    scene()
  })
}

fn give_token(asker: TestClient, account: Int) -> TestClient {
  team.with_token("account {account}", asker.post("/accounts/{account}/token", "").text_at("token"))
}

fn statuses(clients: [TestClient]) -> List<Int> {
  clients.map(client => client.get("/contacts").status())
}

data SeenAccount is Json { id: Int, has_token: Bool }

fn accounts_with_tokens() -> List<Int> {
  accounts = json.decode<List<SeenAccount>>(admin().get("/accounts").json_at("items"))
  accounts.filter(account => account.has_token).map(account => account.id)
}

test "revoking a manager's token ends those that descend from any that they've had" {
  with_accounts(() => {
    (first_a, r) = (give_token(admin(), 2), give_token(admin(), 4))
    first_b = give_token(first_a, 3)
    b = give_token(first_b, 3)
    c = give_token(b, 5)
    a = give_token(admin(), 2)
    expect statuses([first_a, first_b, a, b, c]) == [401, 401, 200, 200, 200]

    expect admin().delete("/accounts/2/token").status() == 204
    expect statuses([a, b, c, r]) == [401, 401, 401, 200]
    expect accounts_with_tokens() == [1, 4]

    expect statuses([give_token(admin(), 3), c]) == [200, 401]
  })
}

test "a manager who revokes the one who gave them their token ends their own" {
  with_accounts(() => {
    b = give_token(give_token(admin(), 2), 3)
    expect b.delete("/accounts/2/token").status() == 204
    expect statuses([b]) == [401]
  })
}

// `asker` is the place, among all the tokens ever made, of the one that asked for this.
data Issued { client: TestClient, account: Int, asker: Int?, works: Bool = true }

fn is_or_descends_from(tokens: [Issued], at: Int, account: Int) -> Bool {
  tokens[at].account == account
    or (tokens[at].asker is some(asker) and is_or_descends_from(tokens, asker, account))
}

test "a token works until it's replaced, or its own or an ancestor's account is revoked" {
  set_time_limit(2m)
  var rng = random.new(each(1..=12))
  with_accounts(() => {
    expect admin().post("/accounts", `{"name":"Al","role":"manager"}`).int_at("id") == 6
    var tokens: List<Issued> = [Issued { client: admin(), account: 1, asker: none }]
    for _ in 0..25 {
      // The newer tokens ask more often, so that lines of descent grow long.
      places = List.filled_by(tokens.size, at => at)
      managers = places.filter(at => tokens[at].works and tokens[at].account is not 4 | 5)
      asker = managers[max(rng.below(managers.size), rng.below(managers.size))]
      account = rng.between(1, 6)
      if account == 1 {
        expect tokens[asker].client.delete("/accounts/1/token").status() == 409
      } else if rng.chance(0.25) {
        expect tokens[asker].client.delete("/accounts/{account}/token").status() == 204
        for at in places {
          if is_or_descends_from(tokens, at, account) { tokens[at].works = false }
        }
      } else {
        client = give_token(tokens[asker].client, account)
        for edit token in tokens {
          if token.account == account { token.works = false }
        }

        tokens.push(Issued { client, account, asker })
      }

      expect statuses(tokens.map(token => token.client))
        == tokens.map(token => if token.works { 200 } else { 401 })
      expect accounts_with_tokens()
        == tokens.filter(token => token.works).map(token => token.account).sorted()
    }
  })
}

test "a token that's asked for just as an ancestor is revoked doesn't outlast that" {
  with_accounts(() => {
    b = give_token(give_token(admin(), 2), 3)
    account = each(2, 3, 5)
    replies =
      race(() => admin().delete("/accounts/2/token"), () => b.post("/accounts/{account}/token", ""))
    expect replies[0].status() == 204 and replies[1].status() is 201 | 401
    if replies[1].status() == 201 {
      expect statuses([team.with_token("new", replies[1].text_at("token"))]) == [401]
    }

    expect statuses([b]) == [401]
  })
}
