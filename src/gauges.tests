import keys
import random
import tasks
import server/scenarios { wait }
import ./bodies { forecast_body, hourly_forecast_body }
import ./plan { Plan }
import ./readings { shown_plan }
import ./scenes { add_crew, enter, enter_district, officer, t_plus, test_keys, with_server }

with scenarios
with Keys, keys.KeyChecks = test_keys()

test "a new forecast replaces the whole of the last" {
  with_server(() => {
    enter("/gauges/waal", hourly_forecast_body([100, 200, 300]))
    enter("/gauges/waal", hourly_forecast_body([150, 250]))
    expect officer().get("/gauges").int_at("0.forecast.size") == 2
    expect officer().get("/gauges").int_at("0.forecast.1.level_cm") == 250
    expect officer().delete("/gauges/waal").status() == 204
    expect officer().get("/gauges").int_at("size") == 0
  })
}

test "a forecast that's empty, out of order or has a time twice is refused" {
  with_server(() => {
    for body in [
      forecast_body([]),
      forecast_body([(0, 100), (-60, 200)]),
      forecast_body([(0, 100), (0, 200)]),
    ] {
      expect officer().put("/gauges/waal", body).status() == 400
    }
  })
}

test "two forecasts that are entered at once aren't mixed" {
  with_server(() => {
    enter("/gauges/waal", hourly_forecast_body([100]))
    _ = tasks.map_index(2, i => enter("/gauges/waal", forecast_body([(60 * i - 120, 200)])))
    expect officer().get("/gauges").int_at("0.forecast.size") == 1
  })
}

test "leaving the present level out of a forecast doesn't open a flooded road" {
  with_server(() => {
    enter_district()
    ann = add_crew("ann")
    levels = [(0, 280), (180, 100), (600, 340)]
    enter("/gauges/waal", forecast_body(levels))
    refusal = officer().put("/gauges/waal", forecast_body(levels[1..]))

    shown = ann.get("/plan")
    expect shown.int_at("trips.size") == 0 and shown.json_at("closed_roads") == `["kade"]`
    expect shown.int_at("short_sites.0.missing_bags") == 800
    expect ann.get("/gauges").int_at("0.forecast.size") == 3
    expect refusal.status() == 400 and refusal.text_at("code") == "forecast_starts_later"
    expect refusal.text_at("error").contains("Put the present level first")
  })
}

test "a forecast has to begin by the next whole minute, but may have ended" {
  with_server(() => {
    enter_district()
    ann = add_crew("ann")
    refusal = officer().put("/gauges/lek", forecast_body([(1, 100), (240, 340)]))
    expect refusal.status() == 400 and refusal.text_at("code") == "forecast_starts_later"
    expect ann.get("/gauges").int_at("size") == 1

    enter("/gauges/lek", forecast_body([(0, 100), (240, 340)]))
    enter("/gauges/maas", forecast_body([(-120, 100), (-60, 340)]))
    expect ann.get("/gauges").int_at("size") == 3
    expect ann.get("/plan").json_at("expired_forecasts") == `["maas"]`
  })
}

// Each seed takes about a second, which is too long to try all 256.
type Seed = u8 where it < 12

test "whatever forecasts are sent, no truck is on a road before its forecast begins" (seed: Seed) {
  set_time_limit(120s)
  with_server(() => {
    enter_district()
    ann = add_crew("ann")
    var rng = random.new(u64(seed))
    for _ in 0..12 {
      wait(rng.below(200) * 1s)
      step = [1ms, 20s, 1h, 10_000h][rng.below(4)]
      begins_at = Clock.now().round_up(1m) + (rng.below(5) - 2) * step
      forecast = List.filled_by(1 + rng.below(4), i => {
        Level { at: begins_at + i * 3h, level_cm: 110 * i + rng.below(300) }
      })

      before = ann.get("/gauges").body
      reply = officer().put("/gauges/waal", json.encode(GaugeBody { forecast }))
      shown = json.decode<Plan>(ann.get("/plan").body)
      saved = json.decode<Forecast>(ann.get("/gauges").json_at("0.forecast"))
      for trip in shown.trips { expect trip.times.departs_at >= saved[0].at }

      if begins_at <= shown.starts_at {
        expect reply.status() == 204 and saved == forecast
      } else {
        expect reply.status() == 400 and ann.get("/gauges").body == before
      }
    }
  })
}

test "a level that's stamped by the clock doesn't close a road early" {
  with_server(() => {
    enter_district()
    for (peak, closes, needed_by, trips) in [(265, 165, 220, 3), (264, 164, 219, 2)] {
      forecast: Forecast = [
        Level { at: t_plus(0) - 1s, level_cm: 100 },
        Level { at: t_plus(peak), level_cm: 340 },
      ]

      enter("/gauges/waal", json.encode(GaugeBody { forecast }))
      made = shown_plan()
      expect made.roads_open_until["kade"] == t_plus(closes) and made.trips.size == trips
      expect made.sites[0].needed_by == t_plus(needed_by)
      expect made.short_sites.map(site => site.missing_bags) == if trips == 3 { [] } else { [200] }
    }
  })
}
