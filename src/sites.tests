import keys
import server/scenarios
import ./scenes { enter, hourly_forecast, officer, test_keys, with_server }

with scenarios
with Keys, keys.KeyChecks = test_keys()

test "a site needs a gauge, which then can't be deleted before it" {
  with_server(() => {
    body = `{"gauge":"waal","height_cm":300,"length_m":20}`
    expect officer().put("/sites/km-12", body).text_at("code") == "unknown_gauge"

    enter("/gauges/waal", hourly_forecast([100]))
    enter("/sites/km-12", body)
    enter("/sites/km-12", `{"gauge":"waal","height_cm":-5,"length_m":30}`)
    expect officer().get("/sites").body
      == `[{"name":"km-12","gauge":"waal","height_cm":-5,"length_m":30,"placed_bags":0}]`

    expect officer().delete("/gauges/waal").status() == 409
    expect officer().delete("/sites/km-12").status() == 204
    expect officer().delete("/gauges/waal").status() == 204
  })
}
