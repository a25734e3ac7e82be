import tasks
import server/access_test { Customer }
import server/request_search
import server/scenarios { anonymous, wait }
import ./bodies { hourly_forecast_body }
import ./scenes {
  add_account, add_crew, enter_district, enter_road, load_truck, officer, test_keys, with_server,
}

with scenarios
with Keys, KeyChecks = test_keys()

test "only officers hand out tokens, and a new token ends the last one" {
  with_server(() => {
    ann = add_crew("ann")
    expect ann.get("/depots").status() == 200 and anonymous().get("/depots").status() == 401
    expect ann.post("/accounts/2/token", "").status() == 403
    expect officer().post("/accounts/2/token", "").status() == 201
    expect ann.get("/depots").status() == 401
  })
}

test "a token that ends while its request is still arriving can't get itself a new one" {
  with_server(() => {
    eve = add_account("eve", :officer).with_slow_body(400ms)
    statuses = tasks.map_index(2, i => {
      if i == 0 { return eve.post("/accounts/2/token", `{}`).status() }
      wait(100ms)
      officer().post("/accounts/2/token", "").status()
    })

    expect statuses == [401, 201]
  })
}

test "the admin can't be given a new token, since that wouldn't end the one in the settings" {
  with_server(() => {
    reply = add_account("bo", :officer).post("/accounts/1/token", "")
    expect reply.status() == 409 and reply.text_at("code") == "token_is_a_setting"
  })
}

test "an officer can look up who made a record" {
  with_server(() => {
    expect add_crew("ann").get("/accounts").status() == 403
    expect officer().get("/accounts").json_at("items.1") == `{"id":2,"name":"ann","role":"crew"}`
  })
}

// Sends each kind of record once, for the two tests below to start from.
fn set_up_crew(name: Str) -> Customer {
  enter_district(filled_bags: 0)
  enter_road("kade", closes: 170)
  _ = officer().put("/gauges/spare", hourly_forecast_body([100]))
  _ = officer().put("/sites/spare", `{"gauge":"spare","height_cm":310,"length_m":1}`)
  for path in ["/sites/spare", "/gauges/spare"] { _ = officer().delete(path) }

  crew = add_crew(name)
  _ = crew.post("/depots/tiel/received", `{"empty_bags":900,"sand_kg":9000,"filled_bags":500}`)
  _ = crew.post("/depots/tiel/filled", `{"bags":2}`)
  _ = officer().post("/depots/tiel/written-off", `{"sand_kg":1}`)
  id = load_truck(crew, 90).int_at("load.id")
  _ = crew.post("/loads/{id}/placed", `{"bags":9}`)
  _ = crew.post("/loads/{id}/returned", `{"bags":1}`)
  _ = crew.post("/loads/{id}/truck-back", "")
  _ = crew.post("/sites/town/recovered", `{"depot":"tiel","reusable":1,"discarded":0}`)
  Customer {
    people: [officer(), crew],
    refused: [
      (crew, "PUT DELETE /*"),
      (crew, "/accounts/*"),
      (crew, "POST /depots/:depot/written-off"),
    ],
  }
}

// This finds each route by itself, including any that are added later.
test "every route needs a token, and a crew can't do an officer's work" {
  set_time_limit(5m)
  access_test.run(with_server, set_up_crew, [:shared("/*")])
}

// Each seed takes about 20 seconds, which is too long to try all 128.
type Seed = u8 where it < 8

test "no sequence of requests makes the server fail" (seed: Seed) {
  set_time_limit(5m)
  request_search.run(with_server, seed, set_up_crew)
}
