import keys
import server/scenarios
import ./bodies { route_body }
import ./scenes { enter, enter_district, officer, test_keys, with_server }

with scenarios
with Keys, keys.KeyChecks = test_keys()

test "a route keeps its legs in order, and its roads can't be deleted" {
  with_server(() => {
    enter_district()
    enter("/roads/veer", `{"gauge":"waal","height_cm":200}`)
    enter("/routes/town", route_body(legs: [("veer", 9), ("kade", 3)]))
    expect officer().get("/routes").json_at("0.legs")
      == `[{"road":"veer","minutes":9},{"road":"kade","minutes":3}]`

    expect officer().delete("/roads/veer").status() == 409
    expect officer().delete("/routes/town").status() == 204
    expect officer().delete("/roads/veer").status() == 204
  })
}

test "a route needs a known depot, a known site and at least one known road" {
  with_server(() => {
    enter_district()
    for (body, code) in [
      (route_body(depot: "typo"), "unknown_depot"),
      (route_body(site: "typo"), "unknown_site"),
      (route_body(legs: [("typo", 20)]), "unknown_road"),
    ] {
      expect officer().put("/routes/town", body).text_at("code") == code
    }

    expect officer().put("/routes/town", route_body(legs: [])).status() == 400
  })
}
