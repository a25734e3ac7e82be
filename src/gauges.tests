import keys
import tasks
import server/scenarios
import ./scenes { enter, hourly_forecast, officer, test_keys, with_server }

with scenarios
with Keys, keys.KeyChecks = test_keys()

test "a new forecast replaces the whole of the last" {
  with_server(() => {
    enter("/gauges/waal", hourly_forecast([100, 200, 300]))
    enter("/gauges/waal", hourly_forecast([150, 250]))
    expect officer().get("/gauges").int_at("0.forecast.size") == 2
    expect officer().get("/gauges").int_at("0.forecast.1.level_cm") == 250
    expect officer().delete("/gauges/waal").status() == 204
    expect officer().get("/gauges").int_at("size") == 0
  })
}

test "a forecast that's empty, out of order or has a time twice is refused" {
  with_server(() => {
    good = hourly_forecast([100, 200])
    for body in [hourly_forecast([]), good.replace("T10", "T08"), good.replace("T10", "T09")] {
      expect officer().put("/gauges/waal", body).status() == 400
    }
  })
}

test "two forecasts that are entered at once aren't mixed" {
  with_server(() => {
    enter("/gauges/waal", hourly_forecast([100]))
    bodies = ["T10", "T11"].map(hour => hourly_forecast([200]).replace("T09", hour))
    _ = tasks.map_index(2, i => enter("/gauges/waal", bodies[i]))
    expect officer().get("/gauges").int_at("0.forecast.size") == 1
  })
}
