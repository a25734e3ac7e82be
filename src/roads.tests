import keys
import server/scenarios
import ./scenes { enter, hourly_forecast, officer, test_keys, with_server }

with scenarios
with Keys, keys.KeyChecks = test_keys()

test "a road needs a gauge, and can be changed and deleted" {
  with_server(() => {
    body = `{"gauge":"waal","height_cm":200}`
    expect officer().put("/roads/kade", body).text_at("code") == "unknown_gauge"

    enter("/gauges/waal", hourly_forecast([100]))
    enter("/roads/kade", body)
    enter("/roads/kade", `{"gauge":"waal","height_cm":190}`)
    expect officer().get("/roads").body == `[{"name":"kade","gauge":"waal","height_cm":190}]`
    expect officer().delete("/roads/kade").status() == 204
  })
}
