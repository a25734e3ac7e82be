import keys
import server/scenarios
import ./scenes {
  crew_with_filled_bags, enter, hourly_forecast, load_truck, officer, test_keys, with_server,
}

with scenarios
with Keys, keys.KeyChecks = test_keys()

test "a site needs a gauge, which then can't be deleted before it" {
  with_server(() => {
    body = `{"gauge":"waal","height_cm":300,"length_m":20}`
    expect officer().put("/sites/km-12", body).text_at("code") == "unknown_gauge"

    enter("/gauges/waal", hourly_forecast([100]))
    enter("/sites/km-12", body)
    enter("/sites/km-12", `{"gauge":"waal","height_cm":-5,"length_m":30}`)
    expect officer().get("/sites").body
      == `[{"name":"km-12","gauge":"waal","height_cm":-5,"length_m":30,"placed_bags":0}]`

    expect officer().delete("/gauges/waal").status() == 409
    expect officer().delete("/sites/km-12").status() == 204
    expect officer().delete("/gauges/waal").status() == 204
  })
}

test "a site keeps its placed bags when it's replaced, and can't be deleted with them" {
  with_server(() => {
    ann = crew_with_filled_bags(100)
    expect load_truck(ann, 100).status() == 201
    expect ann.post("/loads/1/placed", `{"bags":70}`).status() == 201

    enter("/gauges/lek", hourly_forecast([100, 320]))
    enter("/sites/km-12", `{"gauge":"lek","height_cm":310,"length_m":30}`)
    expect officer().get("/sites").body
      == `[{"name":"km-12","gauge":"lek","height_cm":310,"length_m":30,"placed_bags":70}]`
    expect officer().get("/plan").int_at("short_sites.0.missing_bags") == 200

    expect officer().delete("/routes/low").status() == 204
    expect officer().delete("/sites/km-12").status() == 409
  })
}
