import keys
import random
import tasks
import server/scenarios { wait }
import ./plan { Plan }
import ./readings { shown_plan }
import ./scenes {
  crew_in_example, enter, enter_town, forecast_from_t, hourly_forecast, officer, t_plus, test_keys,
  with_server,
}

with scenarios
with Keys, keys.KeyChecks = test_keys()

test "a new forecast replaces the whole of the last" {
  with_server(() => {
    enter("/gauges/waal", hourly_forecast([100, 200, 300]))
    enter("/gauges/waal", hourly_forecast([150, 250]))
    expect officer().get("/gauges").int_at("0.forecast.size") == 2
    expect officer().get("/gauges").int_at("0.forecast.1.level_cm") == 250
    expect officer().delete("/gauges/waal").status() == 204
    expect officer().get("/gauges").int_at("size") == 0
  })
}

test "a forecast that's empty, out of order or has a time twice is refused" {
  with_server(() => {
    good = hourly_forecast([100, 200])
    for body in [hourly_forecast([]), good.replace("T10", "T08"), good.replace("T10", "T09")] {
      expect officer().put("/gauges/waal", body).status() == 400
    }
  })
}

test "two forecasts that are entered at once aren't mixed" {
  with_server(() => {
    enter("/gauges/waal", hourly_forecast([100]))
    bodies = ["T07", "T08"].map(hour => hourly_forecast([200]).replace("T09", hour))
    _ = tasks.map_index(2, i => enter("/gauges/waal", bodies[i]))
    expect officer().get("/gauges").int_at("0.forecast.size") == 1
  })
}

test "leaving the present level out of a forecast doesn't open a flooded road" {
  with_server(() => {
    ann = crew_in_example()
    levels = [(0, 280), (180, 100), (600, 340)]
    enter("/gauges/waal", forecast_from_t(levels))
    refusal = officer().put("/gauges/waal", forecast_from_t(levels[1..]))

    shown = ann.get("/plan")
    expect shown.int_at("trips.size") == 0 and shown.json_at("closed_roads") == `["kade"]`
    expect shown.int_at("short_sites.0.missing_bags") == 800
    expect ann.get("/gauges").int_at("0.forecast.size") == 3
    expect refusal.status() == 400 and refusal.text_at("code") == "forecast_starts_later"
    expect refusal.text_at("error").contains("Put the present level first")
  })
}

test "a forecast has to begin by the next whole minute, but may have ended" {
  with_server(() => {
    ann = crew_in_example()
    refusal = officer().put("/gauges/lek", forecast_from_t([(1, 100), (240, 340)]))
    expect refusal.status() == 400 and refusal.text_at("code") == "forecast_starts_later"
    expect ann.get("/gauges").int_at("size") == 1

    enter("/gauges/lek", forecast_from_t([(0, 100), (240, 340)]))
    enter("/gauges/maas", forecast_from_t([(-120, 100), (-60, 340)]))
    expect ann.get("/gauges").int_at("size") == 3
    expect ann.get("/plan").json_at("expired_forecasts") == `["maas"]`
  })
}

// Each seed takes about a second, which is too long to try all 256.
type Seed = u8 where it < 12

test "whatever forecasts are sent, no truck is on a road before its forecast begins" (seed: Seed) {
  set_time_limit(120s)
  with_server(() => {
    ann = crew_in_example()
    var rng = random.new(u64(seed))
    for _ in 0..12 {
      wait(rng.below(200) * 1s)
      step = [1ms, 20s, 1h, 10_000h][rng.below(4)]
      begins_at = Clock.now().round_up(1m) + (rng.below(5) - 2) * step
      forecast = List.filled_by(1 + rng.below(4), i => {
        Level { at: begins_at + i * 3h, level_cm: 110 * i + rng.below(300) }
      })

      before = ann.get("/gauges").body
      reply = officer().put("/gauges/waal", json.encode(GaugeBody { forecast }))
      shown = json.decode<Plan>(ann.get("/plan").body)
      saved = json.decode<Forecast>(ann.get("/gauges").json_at("0.forecast"))
      for trip in shown.trips { expect trip.times.departs_at >= saved[0].at }

      if begins_at <= shown.starts_at {
        expect reply.status() == 204 and saved == forecast
      } else {
        expect reply.status() == 400 and ann.get("/gauges").body == before
      }
    }
  })
}

test "a level that's stamped by the clock doesn't close a road early" {
  with_server(() => {
    enter_town()
    for (peak, closes, needed_by, trips) in [(265, 165, 220, 3), (264, 164, 219, 2)] {
      forecast = forecast_from_t([(0, 100), (peak, 340)])
      enter("/gauges/waal", forecast.replace("{t_plus(0)}", "{t_plus(0) - 1s}"))
      made = shown_plan()
      expect made.roads_open_until["kade"] == t_plus(closes) and made.trips.size == trips
      expect made.sites[0].needed_by == t_plus(needed_by)
      expect made.short_sites.map(site => site.missing_bags) == if trips == 3 { [] } else { [200] }
    }
  })
}
