import keys
import server/scenarios
import ./bodies { hourly_forecast_body, site_body, standard_body, truck_body }
import ./readings { Fate, fate_of, shown_plan }
import ./scenes {
  add_crew, enter, enter_district, enter_site, load_truck, officer, t_plus, test_keys, with_server,
}

with scenarios
with Keys, keys.KeyChecks = test_keys()

test "a site needs a gauge, which then can't be deleted before it" {
  with_server(() => {
    body = `{"gauge":"waal","height_cm":300,"length_m":20}`
    expect officer().put("/sites/town", body).text_at("code") == "unknown_gauge"

    enter("/gauges/waal", hourly_forecast_body([100]))
    enter("/sites/town", body)
    enter("/sites/town", `{"gauge":"waal","height_cm":-5,"length_m":30}`)
    expect officer().get("/sites").body
      == `[{"name":"town","gauge":"waal","height_cm":-5,"length_m":30,`
        + `"priority":2,"place_bags_per_hour":null,"placed_bags":0}]`

    expect officer().delete("/gauges/waal").status() == 409
    expect officer().delete("/sites/town").status() == 204
    expect officer().delete("/gauges/waal").status() == 204
  })
}

test "a site keeps its placed bags when it's replaced, and can't be deleted with them" {
  with_server(() => {
    enter_district(filled_bags: 100)
    ann = add_crew("ann")
    expect load_truck(ann, 100).status() == 201
    expect ann.post("/loads/1/placed", `{"bags":70}`).status() == 201

    enter("/gauges/lek", hourly_forecast_body([100, 320]))
    enter("/sites/town", `{"gauge":"lek","height_cm":310,"length_m":30}`)
    expect officer().get("/sites").body
      == `[{"name":"town","gauge":"lek","height_cm":310,"length_m":30,`
        + `"priority":2,"place_bags_per_hour":null,"placed_bags":70}]`
    expect officer().get("/plan").int_at("short_sites.0.missing_bags") == 200

    expect officer().delete("/routes/town").status() == 204
    expect officer().delete("/sites/town").status() == 409
  })
}

fn priority_and_rate() -> Text {
  shown = officer().get("/sites")
  "{shown.json_at("0.priority")} {shown.json_at("0.place_bags_per_hour")}"
}

fn site_with(fields: Str) -> Text {
  `{"gauge":"waal","height_cm":300,"length_m":20,` + fields + `}`
}

test "a site may have a priority and a rate, and a PUT replaces both" {
  with_server(() => {
    enter_district()
    expect priority_and_rate() == "2 null"
    enter("/sites/town", site_with(`"priority":1,"place_bags_per_hour":120`))
    expect priority_and_rate() == "1 120"

    for priority in ["0", "4", "1.5", "null", `"1"`] {
      expect officer().put("/sites/town", site_with(`"priority":` + priority)).status() == 400
    }

    for rate in ["0", "1.5", "1000001"] {
      body = site_with(`"place_bags_per_hour":` + rate)
      expect officer().put("/sites/town", body).status() == 400
    }

    expect priority_and_rate() == "1 120"
    enter_district()
    expect priority_and_rate() == "2 null"

    enter("/sites/town", site_with(`"place_bags_per_hour":1000000`))
    expect priority_and_rate() == "2 1000000"
    enter("/sites/town", site_with(`"priority":3,"place_bags_per_hour":null`))
    expect priority_and_rate() == "3 null"
  })
}

// ## What a site needs

test "needed_by is when the water comes or the forecast ends, and null if the water is there" {
  with_server(() => {
    enter_district()
    expect officer().get("/plan").text_at("sites.0.needed_by") == "{t_plus(400)}"

    enter("/gauges/waal", hourly_forecast_body([100, 299]))
    expect officer().get("/plan").text_at("sites.0.needed_by") == "{t_plus(60)}"

    enter("/gauges/waal", hourly_forecast_body([300, 320]))
    flooded = officer().get("/plan")
    for list in ["sites", "short_sites"] { expect flooded.json_at("{list}.0.needed_by") == "null" }
  })
}

test "a site that's as high as the peak needs no bags, but one a centimetre lower does" {
  with_server(() => {
    enter_district()
    enter_site("town", site_body(height_cm: 340, length_m: 20))
    level = shown_plan()
    expect level.sites[0].needed_bags == 0 and level.sites[0].needed_by == t_plus(480)
    expect level.short_sites.is_empty() and level.trips.is_empty()

    enter_site("town", site_body(height_cm: 339, length_m: 20))
    lower = shown_plan()
    expect lower.sites[0].needed_bags == 200 and lower.sites[0].needed_by == t_plus(478)
    expect lower.short_sites.is_empty() and lower.trips is [trip] and trip.bags == 200
  })
}

// ## Building takes time

test "a wall is finished when its crew has placed the last bag" {
  with_server(() => {
    enter_district()
    cases: List<(Int?, Int, Int)> = [(none, 145, 0), (600, 165, 0), (132, 399, 0), (131, 402, 4)]
    for (rate, finished, late) in cases {
      enter_site("town", site_body(length_m: 20, place_bags_per_hour: rate))
      expect fate_of("town") == Fate { scheduled: 800, late, finished, is_short: late > 0 }
    }
  })
}

test "a recorded load takes time to place, until it's recorded as placed" {
  with_server(() => {
    enter_district()
    enter_site("town", site_body(length_m: 5, priority: 3, place_bags_per_hour: 30))
    expect load_truck(officer(), 200).text_at("load.times.unloaded_at") == "{t_plus(25)}"
    expect fate_of("town") == Fate { late: 13, finished: 425, is_short: true }

    expect officer().post("/loads/1/placed", `{"bags":20}`).status() == 201
    expect fate_of("town") == Fate { finished: 385, is_short: false }

    expect officer().post("/loads/1/placed", `{"bags":180}`).status() == 201
    expect fate_of("town") == Fate { is_short: false }
    shown = officer().get("/plan")
    expect shown.json_at("sites.0.finished_at") == "null" and shown.int_at("sites.0.priority") == 3
  })
}

test "a wall that would take a million years is reported as late" {
  with_server(() => {
    enter_district(filled_bags: 10_000_000_000)
    enter("/standard", standard_body(bag_table: [(25, 10), (50, 100_000)]))
    enter("/trucks/daf", truck_body(capacity_bags: 100_000_000, load_minutes: 1, unload_minutes: 1))
    enter("/roads/kade", `{"gauge":"waal","height_cm":400}`)
    enter_site("town", site_body(length_m: 100_000, place_bags_per_hour: 1), minutes: 1)
    shown = officer().get("/plan")
    expect shown.int_at("short_sites.0.late_bags") == 10_000_000_000 - 6
    expect shown.text_at("short_sites.0.finished_at").starts_with("+020237")
  })
}
