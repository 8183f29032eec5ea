import keys
import server/scenarios
import ./team { hire, with_server }

with scenarios
with Keys, keys.KeyChecks = team.server_keys()

test "a company that one rep adds is seen by another" {
  with_server(() => {
    (ann, bo) = (hire("ann"), hire("bo"))
    expect team.add_company(ann, "Acme").status() == 201
    expect team.add_company(ann, "100% Wool").status() == 201
    expect bo.get("/companies/1").body == `{"id":1,"name":"Acme"}`
    expect bo.get("/companies/3").status() == 404
    expect bo.get("/companies").int_at("items.size") == 2
  })
}
