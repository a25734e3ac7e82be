import keys
import server/scenarios
import ./bodies { hourly_forecast_body, route_body, site_body }
import ./readings { fate_of, lacks, shown_plan }
import ./scenes {
  enter, enter_district, enter_road, enter_site, load_truck, officer, t_plus, test_keys,
  with_server,
}

with scenarios
with Keys, keys.KeyChecks = test_keys()

test "a road needs a gauge, and can be changed and deleted" {
  with_server(() => {
    body = `{"gauge":"waal","height_cm":200}`
    expect officer().put("/roads/kade", body).text_at("code") == "unknown_gauge"

    enter("/gauges/waal", hourly_forecast_body([100]))
    enter("/roads/kade", body)
    enter("/roads/kade", `{"gauge":"waal","height_cm":190}`)
    expect officer().get("/roads").body
      == `[{"name":"kade","gauge":"waal","height_cm":190,"closes_at":null}]`
    expect officer().delete("/roads/kade").status() == 204
  })
}

fn shown_closes_at() -> Moment? {
  json.decode<Moment?>(officer().get("/roads").json_at("0.closes_at"))
}

fn closing_at(value: Str) -> Text { `{"gauge":"waal","height_cm":200,"closes_at":` + value + `}` }

test "a road's closes_at outlasts a new forecast, and a PUT replaces it" {
  with_server(() => {
    enter_district()
    expect shown_closes_at() is none
    for closes in [some(-60), none, some(120)] {
      enter_road("kade", closes: closes)
      expect shown_closes_at() == closes.map(minutes => t_plus(minutes))
    }

    enter("/gauges/waal", hourly_forecast_body([100, 340]))
    expect shown_closes_at() == t_plus(120)
    enter("/roads/kade", `{"gauge":"waal","height_cm":250}`)
    expect shown_closes_at() is none

    enter("/roads/kade", closing_at(`"2027-03-01T12:01:00+01:00"`))
    expect shown_closes_at() == t_plus(120)
  })
}

test "a closes_at that isn't a whole minute is refused, and changes nothing" {
  with_server(() => {
    enter_district()
    enter_road("kade", closes: 120)
    before = officer().get("/roads").body
    for value in [
      `"soon"`,
      `120`,
      `""`,
      `"2027-03-01T11:01:30Z"`,
      `"2027-03-01T11:01:00.000001Z"`,
      `"2027-03-01T11:01:00"`,
      `"1953-02-01T03:00:30Z"`,
    ] {
      expect officer().put("/roads/kade", closing_at(value)).status() == 400
      expect officer().get("/roads").body == before
    }
  })
}

// ## Plans around a closes_at

test "trucks use a road until its closes_at, and may leave it in that very minute" {
  with_server(() => {
    enter_district()
    enter_road("kade", closes: 165)
    made = shown_plan()
    expect made.roads_open_until["kade"] == t_plus(165) and made.short_sites.is_empty()
    expect made.trips is [_, _, last] and last.times.back_at == t_plus(165)

    enter_road("kade", closes: 164)
    expect shown_plan().trips.size == 2 and fate_of("town") == lacks(200, scheduled: 600)

    enter_road("kade", closes: none)
    expect shown_plan().roads_open_until["kade"] == t_plus(300) and not fate_of("town").is_short
  })
}

test "trucks take a longer route once the short one has closed" {
  with_server(() => {
    enter_district()
    enter_road("kade", closes: 110)
    enter_road("hoog", height_cm: 400)
    enter("/routes/high", route_body(legs: [("hoog", 40)]))
    made = shown_plan()
    expect made.trips.any(trip => trip.route == "high") and made.short_sites.is_empty()
    expect made.trips.all(trip => trip.route == "high" or trip.times.back_at <= t_plus(110))
  })
}

test "the road by the site may be closed behind a truck, but not the one by the depot" {
  with_server(() => {
    enter_district()
    enter_road("brug", closes: none)
    enter_road("kade", closes: 160)
    enter("/routes/town", route_body(legs: [("brug", 5), ("kade", 15)]))
    expect not fate_of("town").is_short

    enter_road("brug", closes: 160)
    enter_road("kade", closes: none)
    expect fate_of("town") == lacks(200, scheduled: 600)
  })
}

test "a less important site goes first if its road is about to be closed" {
  with_server(() => {
    enter_district()
    enter_road("poort", closes: 60)
    enter_site("town", site_body(length_m: 20, priority: 1))
    enter_site("polder", site_body(length_m: 5, priority: 3), road: "poort")
    made = shown_plan()
    expect made.trips[0].site == "polder" and made.short_sites.is_empty()
  })
}

test "a road whose closes_at has passed gets no trips, and a load on it is saved as unsafe" {
  with_server(() => {
    enter_district()
    enter_road("kade", closes: -60)
    made = shown_plan()
    expect made.roads_open_until["kade"] == t_plus(-60) and made.closed_roads.is_empty()
    expect made.trips.is_empty() and fate_of("town") == lacks(800)

    sent = load_truck(officer(), 300)
    expect sent.status() == 201 and sent.json_at("is_safe") == "false"
  })
}

test "a closes_at doesn't keep a road open under water, or past the end of its forecast" {
  with_server(() => {
    enter_district()
    enter_road("kade", height_cm: 400, closes: 600)
    expect shown_plan().roads_open_until["kade"] == t_plus(480)

    enter_road("kade", height_cm: 130, closes: 600)
    expect shown_plan().roads_open_until["kade"] == t_plus(60)
    expect fate_of("town") == lacks(500, scheduled: 300)

    enter_road("kade", height_cm: 100, closes: 600)
    expect shown_plan().closed_roads == ["kade"] and fate_of("town") == lacks(800)
    expect load_truck(officer(), 300).json_at("is_safe") == "false"
  })
}
