import keys
import tasks
import server/scenarios
import ./scenes {
  crew_in_example, enter, forecast_from_t, hourly_forecast, officer, test_keys, with_server,
}

with scenarios
with Keys, keys.KeyChecks = test_keys()

test "a new forecast replaces the whole of the last" {
  with_server(() => {
    enter("/gauges/waal", hourly_forecast([100, 200, 300]))
    enter("/gauges/waal", hourly_forecast([150, 250]))
    expect officer().get("/gauges").int_at("0.forecast.size") == 2
    expect officer().get("/gauges").int_at("0.forecast.1.level_cm") == 250
    expect officer().delete("/gauges/waal").status() == 204
    expect officer().get("/gauges").int_at("size") == 0
  })
}

test "a forecast that's empty, out of order or has a time twice is refused" {
  with_server(() => {
    good = hourly_forecast([100, 200])
    for body in [hourly_forecast([]), good.replace("T10", "T08"), good.replace("T10", "T09")] {
      expect officer().put("/gauges/waal", body).status() == 400
    }
  })
}

test "two forecasts that are entered at once aren't mixed" {
  with_server(() => {
    enter("/gauges/waal", hourly_forecast([100]))
    bodies = ["T10", "T11"].map(hour => hourly_forecast([200]).replace("T09", hour))
    _ = tasks.map_index(2, i => enter("/gauges/waal", bodies[i]))
    expect officer().get("/gauges").int_at("0.forecast.size") == 1
  })
}

test "leaving the present level out of a forecast doesn't open a flooded road" {
  with_server(() => {
    ann = crew_in_example()
    levels = [(0, 280), (180, 100), (600, 340)]
    enter("/gauges/waal", forecast_from_t(levels))
    refusal = officer().put("/gauges/waal", forecast_from_t(levels[1..]))

    shown = ann.get("/plan")
    expect shown.int_at("trips.size") == 0 and shown.json_at("closed_roads") == `["kade"]`
    expect shown.int_at("short_sites.0.missing_bags") == 800
    expect ann.get("/gauges").int_at("0.forecast.size") == 3
    expect refusal.status() == 400 and refusal.text_at("code") == "forecast_starts_later"
    expect refusal.text_at("error").contains("Put the present level first")
  })
}

test "a forecast has to begin by the next whole minute, but may have ended" {
  with_server(() => {
    ann = crew_in_example()
    refusal = officer().put("/gauges/lek", forecast_from_t([(1, 100), (240, 340)]))
    expect refusal.status() == 400 and refusal.text_at("code") == "forecast_starts_later"
    expect ann.get("/gauges").int_at("size") == 1

    enter("/gauges/lek", forecast_from_t([(0, 100), (240, 340)]))
    enter("/gauges/maas", forecast_from_t([(-120, 100), (-60, 340)]))
    expect ann.get("/gauges").int_at("size") == 3
    expect ann.get("/plan").json_at("expired_forecasts") == `["maas"]`
  })
}
