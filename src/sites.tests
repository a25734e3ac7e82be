import keys
import server/scenarios
import ./scenes {
  crew_with_filled_bags, enter, enter_district, hourly_forecast, load_truck, officer, test_keys,
  with_server,
}

with scenarios
with Keys, keys.KeyChecks = test_keys()

test "a site needs a gauge, which then can't be deleted before it" {
  with_server(() => {
    body = `{"gauge":"waal","height_cm":300,"length_m":20}`
    expect officer().put("/sites/km-12", body).text_at("code") == "unknown_gauge"

    enter("/gauges/waal", hourly_forecast([100]))
    enter("/sites/km-12", body)
    enter("/sites/km-12", `{"gauge":"waal","height_cm":-5,"length_m":30}`)
    expect officer().get("/sites").body
      == `[{"name":"km-12","gauge":"waal","height_cm":-5,"length_m":30,`
        + `"priority":2,"place_bags_per_hour":null,"placed_bags":0}]`

    expect officer().delete("/gauges/waal").status() == 409
    expect officer().delete("/sites/km-12").status() == 204
    expect officer().delete("/gauges/waal").status() == 204
  })
}

test "a site keeps its placed bags when it's replaced, and can't be deleted with them" {
  with_server(() => {
    ann = crew_with_filled_bags(100)
    expect load_truck(ann, 100).status() == 201
    expect ann.post("/loads/1/placed", `{"bags":70}`).status() == 201

    enter("/gauges/lek", hourly_forecast([100, 320]))
    enter("/sites/km-12", `{"gauge":"lek","height_cm":310,"length_m":30}`)
    expect officer().get("/sites").body
      == `[{"name":"km-12","gauge":"lek","height_cm":310,"length_m":30,`
        + `"priority":2,"place_bags_per_hour":null,"placed_bags":70}]`
    expect officer().get("/plan").int_at("short_sites.0.missing_bags") == 200

    expect officer().delete("/routes/low").status() == 204
    expect officer().delete("/sites/km-12").status() == 409
  })
}

fn priority_and_rate() -> Text {
  shown = officer().get("/sites")
  "{shown.json_at("0.priority")} {shown.json_at("0.place_bags_per_hour")}"
}

fn site_with(fields: Str) -> Text {
  `{"gauge":"waal","height_cm":300,"length_m":20,` + fields + `}`
}

test "a site may have a priority and a rate, and a PUT replaces both" {
  with_server(() => {
    enter_district()
    expect priority_and_rate() == "2 null"
    enter("/sites/km-12", site_with(`"priority":1,"place_bags_per_hour":120`))
    expect priority_and_rate() == "1 120"

    for priority in ["0", "4", "1.5", "null", `"1"`] {
      expect officer().put("/sites/km-12", site_with(`"priority":` + priority)).status() == 400
    }

    for rate in ["0", "1.5", "1000001"] {
      body = site_with(`"place_bags_per_hour":` + rate)
      expect officer().put("/sites/km-12", body).status() == 400
    }

    expect priority_and_rate() == "1 120"
    enter_district()
    expect priority_and_rate() == "2 null"

    enter("/sites/km-12", site_with(`"place_bags_per_hour":1000000`))
    expect priority_and_rate() == "2 1000000"
    enter("/sites/km-12", site_with(`"priority":3,"place_bags_per_hour":null`))
    expect priority_and_rate() == "3 null"
  })
}
