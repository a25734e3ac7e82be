import server/scenarios { anonymous }
import ./scenes { add_crew, officer, test_keys, with_server }

with scenarios
with Keys, KeyChecks = test_keys()

test "only officers hand out tokens, and a new token ends the last one" {
  with_server(() => {
    ann = add_crew("ann")
    expect ann.get("/depots").status() == 200 and anonymous().get("/depots").status() == 401
    expect ann.post("/accounts/2/token", "").status() == 403
    expect officer().post("/accounts/2/token", "").status() == 201
    expect ann.get("/depots").status() == 401
  })
}

test "an officer can look up who made a record" {
  with_server(() => {
    expect add_crew("ann").get("/accounts").status() == 403
    expect officer().get("/accounts").json_at("items.1") == `{"id":2,"name":"ann","role":"crew"}`
  })
}
