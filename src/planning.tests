import json { Json }
import keys
import random
import tasks
import server/scenarios { TestClient, wait }
import ./safety
import ./scenes {
  crew_in_example, crew_with_filled_bags, enter, enter_district, enter_road, forecast_from_t,
  hourly_forecast, load_truck, officer, t_plus, test_keys, two_trucks, usual_route, usual_standard,
  usual_truck, with_server,
}

with scenarios
with Keys, keys.KeyChecks = test_keys()

test "there's no plan without the authority's table" {
  with_server(() => {
    expect officer().get("/plan").text_at("code") == "no_standard"
  })
}

test "crews that follow the plan leave nothing to do" {
  with_server(() => {
    ann = crew_with_filled_bags(100)
    expect ann.post("/depots/tiel/received", `{"empty_bags":500,"sand_kg":9000}`).status() == 201
    first = ann.get("/plan")
    expect first.int_at("short_sites.size") == 0 and first.int_at("sites.0.needed_bags") == 200
    expect first.text_at("roads_open_until.kade") == "2027-03-01T12:00:00.000Z"
    expect first.int_at("fillings.0.bags") == 100 and first.int_at("fillings.0.sand_kg") == 1500
    expect first.int_at("trips.size") == 2
    expect first.text_at("trips.1.times.back_at") == "2027-03-01T10:51:00.000Z"

    expect ann.post("/depots/tiel/filled", `{"bags":100}`).status() == 201
    for id in 1..=2 {
      wait(10m)
      expect load_truck(ann, 100).json_at("is_safe") == "true"
      expect ann.get("/plan").int_at("sites.0.underway_bags") == 100
      wait(45m)
      expect ann.post("/loads/{id}/placed", `{"bags":100}`).status() == 201
    }

    last = ann.get("/plan")
    for list in ["short_sites", "fillings", "trips"] { expect last.json_at(list) == "[]" }
  })
}

test "a truck that has been emptied isn't scheduled until it's back" {
  with_server(() => {
    ann = crew_with_filled_bags(200)
    back_at = load_truck(ann, 100).text_at("load.times.back_at")
    expect ann.post("/loads/1/placed", `{"bags":100}`).status() == 201
    expect ann.get("/plan").text_at("trips.0.times.loads_at") == back_at
  })
}

test "a higher forecast raises the need, closes the road sooner and shows a truck in danger" {
  with_server(() => {
    ann = crew_with_filled_bags(1000)
    expect load_truck(ann, 100).json_at("is_safe") == "true"
    expect ann.get("/plan").int_at("short_sites.size") == 0

    enter("/gauges/waal", hourly_forecast([200, 300, 340]))
    after = ann.get("/plan")
    expect after.text_at("roads_open_until.kade") == "2027-03-01T09:30:00.000Z"
    expect after.text_at("unsafe_loads.0.truck") == "daf" and after.int_at("trips.size") == 0
    expect after.int_at("short_sites.0.missing_bags") == 800
  })
}

test "a site lacks the bags that are recovered from its wall" {
  with_server(() => {
    ann = crew_with_filled_bags(100)
    expect load_truck(ann, 100).status() == 201
    expect ann.post("/loads/1/placed", `{"bags":100}`).status() == 201
    expect ann.get("/plan").int_at("short_sites.0.missing_bags") == 100

    recovery = `{"depot":"tiel","reusable":30,"discarded":10}`
    expect ann.post("/sites/km-12/recovered", recovery).status() == 201
    after = ann.get("/plan")
    expect after.int_at("trips.0.bags") == 30 and after.int_at("short_sites.0.missing_bags") == 110
  })
}

test "needed_by is when the water comes or the forecast ends, and null if the water is there" {
  with_server(() => {
    enter_district()
    expect officer().get("/plan").text_at("sites.0.needed_by") == "2027-03-01T13:00:00.000Z"

    enter("/gauges/waal", hourly_forecast([100, 299]))
    expect officer().get("/plan").text_at("sites.0.needed_by") == "2027-03-01T10:00:00.000Z"

    enter("/gauges/waal", hourly_forecast([300, 320]))
    flooded = officer().get("/plan")
    for list in ["sites", "short_sites"] { expect flooded.json_at("{list}.0.needed_by") == "null" }
  })
}

test "a load isn't counted on once its route turns out to take longer" {
  with_server(() => {
    ann = crew_with_filled_bags(200)
    enter("/roads/kade", `{"gauge":"waal","height_cm":400}`)
    enter("/gauges/waal", hourly_forecast([100, 300, 320, 320, 320, 320]))
    for truck in two_trucks() {
      expect load_truck(ann, 100, truck).json_at("is_safe") == "true"
    }

    enter("/routes/low", usual_route.replace(":20", ":19"))
    expect ann.get("/plan").int_at("short_sites.size") == 0

    // The bags now get there at 10:31, and the water at 10:00.
    enter("/routes/low", usual_route.replace(":20", ":90"))
    after = ann.get("/plan")
    expect after.int_at("short_sites.size") == 1 and after.int_at("unsafe_loads.size") == 2
  })
}

test "bags on the ground still count once their truck is home, until the water comes" {
  with_server(() => {
    ann = crew_with_filled_bags(200)
    for truck in two_trucks() { expect load_truck(ann, 100, truck).status() == 201 }
    wait(239m)  // The plan starts at 13:00, just as the water reaches the site.
    expect ann.get("/plan").int_at("short_sites.size") == 0
    wait(1m)
    expect ann.get("/plan").int_at("short_sites.0.late_bags") == 200
  })
}

test "the plan and the warning read a route's roads in order, each by its own gauge" {
  with_server(() => {
    ann = crew_with_filled_bags(200)
    enter("/gauges/lek", hourly_forecast([0, 60]))
    enter("/roads/veer", `{"gauge":"lek","height_cm":50}`)
    (kade, veer) = (`{"road":"kade","minutes":20}`, `{"road":"veer","minutes":5}`)

    // veer closes at 09:50, so the truck only gets back over it if it's the road by the site.
    for (legs, is_safe) in [("{veer},{kade}", false), ("{kade},{veer}", true)] {
      enter("/routes/low", usual_route.replace(kade, legs))
      expect ann.get("/plan").int_at("trips.size") == if is_safe { 1 } else { 0 }
      sent = load_truck(ann, 1)
      expect sent.json_at("is_safe") == "{is_safe}"
      expect ann.post("/loads/{sent.int_at("load.id")}/returned", `{"bags":1}`).status() == 201
    }
  })
}

test "a truck that left by a closing road isn't saved by moving its route to another" {
  with_server(() => {
    ann = crew_with_filled_bags(200)
    enter("/roads/kade", `{"gauge":"waal","height_cm":105}`)
    for truck in two_trucks() {
      expect load_truck(ann, 100, truck).json_at("is_safe") == "false"
    }

    enter("/roads/dijk", `{"gauge":"waal","height_cm":400}`)
    enter("/routes/low", usual_route.replace("kade", "dijk"))
    after = ann.get("/plan")
    expect after.int_at("short_sites.size") == 1 and after.int_at("unsafe_loads.size") == 2
  })
}

test "a truck that drove into the water isn't counted on because the water has since fallen" {
  with_server(() => {
    ann = crew_with_filled_bags(200)
    enter("/gauges/waal", hourly_forecast([249, 290, 200, 250, 300, 320]))
    for truck in two_trucks() {
      expect load_truck(ann, 100, truck).json_at("is_safe") == "false"
    }

    wait(2h)
    enter("/gauges/waal", hourly_forecast([200, 250, 300, 320], first_hour: 11))
    after = ann.get("/plan")
    expect after.int_at("short_sites.size") == 1 and after.int_at("unsafe_loads.size") == 2
  })
}

test "a truck that's still out is judged by a forecast that corrects the last" {
  with_server(() => {
    ann = crew_with_filled_bags(200)
    enter("/gauges/waal", hourly_forecast([260, 150, 200, 250, 300, 320]))
    expect load_truck(ann, 100).json_at("is_safe") == "false"
    expect standing_of_loads() == (0, ["1"])

    wait(10m)
    enter("/gauges/waal", forecast_from_t([(10, 100), (300, 320)]))
    expect standing_of_loads() == (100, [])
  })
}

test "a truck that got home isn't given up because its road has since flooded" {
  with_server(() => {
    ann = crew_with_filled_bags(200)
    enter("/roads/dijk", `{"gauge":"waal","height_cm":400}`)
    enter("/routes/high", usual_route.replace("kade", "dijk"))
    expect load_truck(ann, 100).json_at("is_safe") == "true"

    wait(3h)
    enter("/gauges/waal", hourly_forecast([250, 300, 320], first_hour: 12))
    after = ann.get("/plan")
    expect after.int_at("short_sites.size") == 0 and after.int_at("trips.size") == 1
  })
}

test "a load that seemed safe isn't counted on once the water is known to have come sooner" {
  with_server(() => {
    ann = crew_with_filled_bags(200)
    expect load_truck(ann, 100).json_at("is_safe") == "true"
    wait(1h)
    enter("/gauges/waal", hourly_forecast([each(240, 250), 290, 320]))
    expect standing_of_loads() == (0, ["1"])
  })
}

// Each seed takes about a second, which is too long to try all 256.
type Seed = u8 where it < 24

test "leaving the past out of a forecast changes nothing about the trips that are over" (
  seed: Seed,
) {
  set_time_limit(120s)
  with_server(() => {
    ann = crew_with_filled_bags(1000)
    var rng = random.new(u64(seed))
    levels = List.filled_by(10, _ => 150 + rng.below(140))
    enter("/gauges/waal", hourly_forecast(levels))
    for hour in 1..9 {
      enter("/trucks/t{hour}", usual_truck)
      id = load_truck(ann, 1 + rng.below(100), "t{hour}").int_at("load.id")
      if rng.below(3) == 0 {
        expect ann.post("/loads/{id}/placed", `{"bags":1}`).status() == 201
      }

      wait(1h)

      before = standing_of_loads()
      enter("/gauges/waal", hourly_forecast(levels[hour..], first_hour: 9 + hour))
      expect standing_of_loads() == before
    }
  })
}

// The bags that the plan counts on, and the ids of the loads that it warns of.
fn standing_of_loads() -> (Int, List<Text>) {
  shown = officer().get("/plan")
  unsafe = json.decode<List<safety.Load>>(shown.json_at("unsafe_loads"))
  (shown.int_at("sites.0.underway_bags"), unsafe.map(load => "{load.id}"))
}

test "a truck whose way back has flooded isn't scheduled just because it's due" {
  with_server(() => {
    ann = crew_with_filled_bags(200)
    enter("/roads/dijk", `{"gauge":"waal","height_cm":400}`)
    enter("/sites/km-13", `{"gauge":"waal","height_cm":300,"length_m":10}`)
    enter("/routes/high", usual_route.replace("kade", "dijk").replace("km-12", "km-13"))

    wait(150m)  // It's unloaded at 11:56, and the only road from km-12 closes at 12:00.
    expect load_truck(ann, 100).json_at("is_safe") == "false"
    wait(45m)
    expect ann.post("/loads/1/placed", `{"bags":100}`).status() == 201
    if each(false, true) {
      enter("/gauges/waal", hourly_forecast([250, 300, 320], first_hour: 12))
    }

    stranded = ann.get("/plan")
    expect stranded.int_at("trips.size") == 0 and stranded.int_at("unsafe_loads.size") == 1
    expect stranded.text_at("short_sites.1.site") == "km-13"

    expect ann.post("/loads/2/truck-back", "").status() == 404
    expect ann.post("/loads/1/truck-back", "").status() == 204
    home = ann.get("/plan")
    expect home.text_at("trips.0.site") == "km-13" and home.int_at("unsafe_loads.size") == 0
  })
}

test "a truck that has made its round trip is still scheduled once that route is deleted" {
  with_server(() => {
    ann = crew_with_filled_bags(200)
    expect load_truck(ann, 100).status() == 201
    expect ann.post("/loads/1/placed", `{"bags":100}`).status() == 201
    wait(1h)
    expect officer().delete("/routes/low").status() == 204
    enter("/routes/other", usual_route)
    expect ann.get("/plan").int_at("short_sites.size") == 0
  })
}

test "a load is settled once, and loses no record, if officers and crews act at the same time" {
  with_server(() => {
    ann = crew_with_filled_bags(100)
    enter("/gauges/waal", hourly_forecast([249, 290]))
    expect load_truck(ann, 100).json_at("is_safe") == "false"
    wait(2h)
    _ = tasks.map_index(4, i => match i {
      0 => enter("/gauges/waal", hourly_forecast([200, 210], first_hour: 11))
      1 => enter("/roads/kade", `{"gauge":"waal","height_cm":400}`)
      2 => {
        expect ann.post("/loads/1/placed", `{"bags":40}`).status() == 201
      }
      else => { expect ann.post("/loads/1/truck-back", "").status() == 204 }
    })

    expect json.decode<safety.Load>(ann.get("/loads").json_at("items.0"))
      is safety.Load { was_safe: some(false), bags_placed: 40, is_truck_back: true, .. }
  })
}

// ## A truck that turned round

// The site needs 200 bags, and load 1 leaves with them at T.
fn crew_with_the_only_load() -> TestClient {
  ann = crew_in_example()
  enter("/sites/km-12", `{"gauge":"waal","height_cm":300,"length_m":5}`)
  expect load_truck(ann, 200).text_at("load.times.unloaded_at") == "{t_plus(25)}"
  ann
}

test "a load whose truck came straight back isn't counted on until some of it is placed" {
  with_server(() => {
    ann = crew_with_the_only_load()
    for delay in [0s, t_plus(30) - Clock.now()] {
      wait(delay)
      expect ann.post("/loads/1/truck-back", "").status() == 204
      expect standing_of_loads() == (0, ["1"])
      shown = ann.get("/plan")
      expect shown.int_at("sites.0.scheduled_bags") == 200
      expect shown.text_at("trips.0.truck") == "daf"
      expect ann.get("/depots").int_at("0.stock.filled_bags") == 700
    }

    expect ann.post("/loads/1/placed", `{"bags":50}`).status() == 201
    expect standing_of_loads() == (150, [])
    after = ann.get("/plan")
    expect after.int_at("sites.0.placed_bags") == 50 and after.int_at("sites.0.scheduled_bags") == 0
  })
}

test "a load still counts if its truck had time to unload before it was recorded as back" {
  with_server(() => {
    ann = crew_with_the_only_load()
    wait(t_plus(30) - Clock.now())
    expect ann.post("/loads/1/truck-back", "").status() == 204
    expect standing_of_loads() == (200, [])
    expect ann.get("/plan").int_at("sites.0.scheduled_bags") == 0
    expect load_truck(ann, 200).status() == 201
  })
}

test "a truck turned round if it's back a second before it would have unloaded, even once settled" {
  with_server(() => {
    ann = crew_with_the_only_load()
    early = each(1s, 0s)
    standing: (Int, List<Text>) = if early > 0s { (0, ["1"]) } else { (200, []) }
    wait(t_plus(25) - early - Clock.now())
    expect ann.post("/loads/1/truck-back", "").status() == 204
    expect standing_of_loads() == standing

    wait(1h)
    enter("/gauges/waal", forecast_from_t([(60, 100), (240, 340)]))
    expect standing_of_loads() == standing
  })
}

test "a truck that turned round is free, and its load is listed until the last bag is returned" {
  with_server(() => {
    ann = crew_with_the_only_load()
    expect officer().post("/depots/tiel/written-off", `{"filled_bags":700}`).status() == 201
    expect ann.post("/loads/1/truck-back", "").status() == 204
    expect ann.get("/plan").int_at("short_sites.0.missing_bags") == 200

    expect ann.post("/loads/1/returned", `{"bags":199}`).status() == 201
    expect load_truck(ann, 199).json_at("is_safe") == "true"
    expect standing_of_loads() == (199, ["1"])
    expect ann.post("/loads/1/returned", `{"bags":1}`).status() == 201
    expect standing_of_loads() == (199, [])
  })
}

// ## Building takes time

// There are no sites yet. The truck carries 300 bags, and kade closes at T+300.
fn enter_long_rise(filled_bags: Int = 5000) {
  enter("/standard", usual_standard)
  enter("/gauges/waal", forecast_from_t([(0, 100), (480, 340)]))
  enter("/depots/tiel", `{"fill_bags_per_hour":600}`)
  enter("/roads/kade", `{"gauge":"waal","height_cm":250}`)
  enter("/trucks/daf", usual_truck.replace(":100", ":300"))
  body = json.object().int("filled_bags", filled_bags).finish()
  expect officer().post("/depots/tiel/received", body).status() == 201
}

// At 300 cm, a site needs 40 bags a metre by T+400.
data Spot is Json {
  length_m: Int,
  gauge: Text = "waal",
  height_cm: Int = 300,
  priority: Int? = none,
  place_bags_per_hour: Int? = none,
}

// Enters a site, and a route of the same name.
fn enter_site(name: Str, spot: Spot, minutes: Int = 20, road: Str = "kade") {
  enter("/sites/{name}", json.encode(spot))
  route = usual_route.replace("km-12", name).replace("kade", road).replace(":20", ":{minutes}")
  enter("/routes/{name}", route)
}

// What the plan says of a site. `finished` is in minutes after T.
data Fate {
  scheduled: Int = 0,
  missing: Int = 0,
  late: Int = 0,
  finished: Int? = none,
  is_short: Bool,
}

fn shown_plan() -> Plan { json.decode<Plan>(officer().get("/plan").body) }

fn fate_of(name: Str) -> Fate {
  made = shown_plan()
  shown = made.sites.first_where(each => each.site == name) else panic("no site")
  Fate {
    scheduled: shown.scheduled_bags,
    missing: shown.missing_bags,
    late: shown.late_bags,
    finished: shown.finished_at.map(time => (time - t_plus(0)) / 1m),
    is_short: made.short_sites.has(shown),
  }
}

test "a wall is finished when its crew has placed the last bag" {
  with_server(() => {
    enter_long_rise()
    cases: List<(Int?, Int, Int)> = [(none, 145, 0), (600, 165, 0), (132, 399, 0), (131, 402, 4)]
    for (rate, finished, late) in cases {
      enter_site("town", Spot { length_m: 20, place_bags_per_hour: rate })
      expect fate_of("town") == Fate { scheduled: 800, late, finished, is_short: late > 0 }
    }
  })
}

test "a recorded load takes time to place, until it's recorded as placed" {
  with_server(() => {
    enter_long_rise()
    enter_site("low", Spot { length_m: 5, place_bags_per_hour: 30, priority: 3 })
    expect load_truck(officer(), 200).text_at("load.times.unloaded_at") == "{t_plus(25)}"
    expect fate_of("low") == Fate { late: 13, finished: 425, is_short: true }

    expect officer().post("/loads/1/placed", `{"bags":20}`).status() == 201
    expect fate_of("low") == Fate { finished: 385, is_short: false }

    expect officer().post("/loads/1/placed", `{"bags":180}`).status() == 201
    expect fate_of("low") == Fate { is_short: false }
    shown = officer().get("/plan")
    expect shown.json_at("sites.0.finished_at") == "null" and shown.int_at("sites.0.priority") == 3
  })
}

test "a wall that would take a million years is reported as late" {
  with_server(() => {
    enter_long_rise(10_000_000_000)
    enter("/standard", usual_standard.replace(":40", ":100000"))
    enter(
      "/trucks/daf",
      usual_truck.replace(":10,", ":1,").replace(":5", ":1").replace(":100", ":100000000"),
    )
    enter("/roads/kade", `{"gauge":"waal","height_cm":400}`)
    enter_site("vast", Spot { length_m: 100_000, place_bags_per_hour: 1 }, minutes: 1)
    shown = officer().get("/plan")
    expect shown.int_at("short_sites.0.late_bags") == 10_000_000_000 - 6
    expect shown.text_at("short_sites.0.finished_at").starts_with("+020237")
  })
}

// ## Who goes short

fn lacks(missing: Int, scheduled: Int = 0) -> Fate { Fate { scheduled, missing, is_short: true } }

test "a wall that can't be finished is passed over for one that can" {
  with_server(() => {
    enter_long_rise()
    enter_site("far", Spot { length_m: 10, height_cm: 299 }, minutes: 120)
    enter_site("near", Spot { length_m: 40 }, minutes: 10)
    expect fate_of("near") is Fate { scheduled: 1600, is_short: false, .. }
    expect fate_of("far") == lacks(400)
  })
}

test "two walls come before one, unless it's more important and can be finished" {
  with_server(() => {
    enter_long_rise(800)
    enter_site("town", Spot { length_m: 20 })
    for name in ["a", "b"] { enter_site(name, Spot { length_m: 10 }) }
    expect not fate_of("a").is_short and not fate_of("b").is_short and fate_of("town") == lacks(800)

    enter_site("town", Spot { length_m: 20, priority: 1 })
    enter_site("b", Spot { length_m: 10, priority: 3 })
    expect not fate_of("town").is_short
      and fate_of("a") == lacks(400)
      and fate_of("b") == lacks(400)

    expect officer().post("/depots/tiel/written-off", `{"filled_bags":1}`).status() == 201
    expect not fate_of("a").is_short and fate_of("b") == lacks(400)
    expect fate_of("town") == lacks(401, scheduled: 399)
  })
}

test "a less important site goes first, but only if that costs no other wall" {
  with_server(() => {
    enter_long_rise()
    enter("/roads/veer", `{"gauge":"waal","height_cm":130}`)
    enter_site("town", Spot { length_m: 20, priority: 1 })
    enter_site("polder", Spot { length_m: 5, priority: 3 }, road: "veer")
    shown = officer().get("/plan")
    expect shown.text_at("trips.0.site") == "polder" and shown.int_at("short_sites.size") == 0

    enter_site("town", Spot { length_m: 35, priority: 1 })
    expect not fate_of("town").is_short and fate_of("polder") == lacks(200)
  })
}

test "a wall in time comes before a late one, unless that's more important" {
  with_server(() => {
    enter_long_rise(400)
    enter_site("a", Spot { length_m: 10, place_bags_per_hour: 60 })
    enter_site("b", Spot { length_m: 10 })
    expect not fate_of("b").is_short and fate_of("a") == lacks(400)

    enter_site("a", Spot { length_m: 10, place_bags_per_hour: 60, priority: 1 })
    expect fate_of("a") == Fate { scheduled: 400, late: 35, finished: 435, is_short: true }
    expect fate_of("b") == lacks(400)
  })
}

test "a wall beyond the table counts as in time, though it's reported" {
  with_server(() => {
    enter_long_rise(400)
    enter_site("low", Spot { length_m: 10, height_cm: 280, priority: 1 })
    enter_site("b", Spot { length_m: 10 })
    expect fate_of("low") == Fate { scheduled: 400, finished: 90, is_short: true }
    expect officer().get("/plan").json_at("sites.1.is_beyond_table") == "true"
    expect fate_of("b") == lacks(400)
  })
}

// ## A road with a closes_at

// Town needs 800 bags by T+400, which is three trips of 55 minutes.
fn enter_town() {
  enter_long_rise()
  enter_site("town", Spot { length_m: 20 })
}

test "trucks use a road until its closes_at, and may leave it in that very minute" {
  with_server(() => {
    enter_town()
    enter_road("kade", closes: 165)
    made = shown_plan()
    expect made.roads_open_until["kade"] == t_plus(165) and made.short_sites.is_empty()
    expect made.trips is [_, _, last] and last.times.back_at == t_plus(165)

    enter_road("kade", closes: 164)
    expect shown_plan().trips.size == 2 and fate_of("town") == lacks(200, scheduled: 600)

    enter_road("kade", closes: none)
    expect shown_plan().roads_open_until["kade"] == t_plus(300) and not fate_of("town").is_short
  })
}

test "trucks take a longer route once the short one has closed" {
  with_server(() => {
    enter_town()
    enter_road("kade", closes: 110)
    enter_road("hoog", closes: none, height_cm: 400)
    enter("/routes/high", `{"depot":"tiel","site":"town","legs":[{"road":"hoog","minutes":40}]}`)
    made = shown_plan()
    expect made.trips.any(trip => trip.route == "high") and made.short_sites.is_empty()
    expect made.trips.all(trip => trip.route == "high" or trip.times.back_at <= t_plus(110))
  })
}

test "the road by the site may be closed behind a truck, but not the one by the depot" {
  with_server(() => {
    enter_town()
    enter_road("brug", closes: none)
    enter_road("kade", closes: 160)
    legs = `[{"road":"brug","minutes":5},{"road":"kade","minutes":15}]`
    enter("/routes/town", `{"depot":"tiel","site":"town","legs":` + legs + `}`)
    expect not fate_of("town").is_short

    enter_road("brug", closes: 160)
    enter_road("kade", closes: none)
    expect fate_of("town") == lacks(200, scheduled: 600)
  })
}

test "a less important site goes first if its road is about to be closed" {
  with_server(() => {
    enter_long_rise()
    enter_road("poort", closes: 60)
    enter_site("town", Spot { length_m: 20, priority: 1 })
    enter_site("polder", Spot { length_m: 5, priority: 3 }, road: "poort")
    made = shown_plan()
    expect made.trips[0].site == "polder" and made.short_sites.is_empty()
  })
}

test "a truck that's out is judged by a closes_at that's set, changed or cleared" {
  with_server(() => {
    enter_town()
    expect load_truck(officer(), 300, route: "town").text_at("load.times.back_at") == "{t_plus(45)}"
    enter_road("kade", closes: 45)
    expect standing_of_loads() == (300, []) and fate_of("town") == lacks(500)
    enter_road("kade", closes: 44)
    expect standing_of_loads() == (0, ["1"]) and fate_of("town") == lacks(800)
    enter_road("kade", closes: none)
    expect standing_of_loads() == (300, []) and not fate_of("town").is_short
  })
}

test "a road whose closes_at has passed gets no trips, and a load on it is saved as unsafe" {
  with_server(() => {
    enter_town()
    enter_road("kade", closes: -60)
    made = shown_plan()
    expect made.roads_open_until["kade"] == t_plus(-60) and made.closed_roads.is_empty()
    expect made.trips.is_empty() and fate_of("town") == lacks(800)

    sent = load_truck(officer(), 300, route: "town")
    expect sent.status() == 201 and sent.json_at("is_safe") == "false"
  })
}

test "a closes_at doesn't keep a road open under water, or past the end of its forecast" {
  with_server(() => {
    enter_town()
    enter_road("kade", closes: 600, height_cm: 400)
    expect shown_plan().roads_open_until["kade"] == t_plus(480)

    enter_road("kade", closes: 600, height_cm: 130)
    expect shown_plan().roads_open_until["kade"] == t_plus(60)
    expect fate_of("town") == lacks(500, scheduled: 300)

    enter_road("kade", closes: 600, height_cm: 100)
    expect shown_plan().closed_roads == ["kade"] and fate_of("town") == lacks(800)
    expect load_truck(officer(), 300, route: "town").json_at("is_safe") == "false"
  })
}

test "a load that seemed safe isn't counted on once its road is known to have been closed" {
  with_server(() => {
    enter_town()
    expect load_truck(officer(), 300, route: "town").json_at("is_safe") == "true"
    wait(2h)
    enter("/gauges/waal", forecast_from_t([(120, each(160, 250)), (480, 340)]))
    enter_road("kade", closes: 45)
    expect standing_of_loads() == (300, [])

    enter_road("kade", closes: 44)
    expect standing_of_loads() == (0, ["1"])
    expect load_truck(officer(), 300, route: "town").text_at("code") == "truck_still_out"
  })
}

test "a truck that was shut out isn't counted on because its road has since been opened" {
  with_server(() => {
    enter_town()
    enter_road("kade", closes: 44)
    expect load_truck(officer(), 300, route: "town").json_at("is_safe") == "false"
    wait(1h)
    enter_road("kade", closes: none)
    expect standing_of_loads() == (0, ["1"]) and shown_plan().trips.is_empty()
  })
}

// ## A deleted truck

// Town needs 200 bags, and load 1 leaves with them at T. It's unloaded at T+25 and due back at
// T+45.
fn send_town_its_bags() {
  enter_long_rise()
  enter_site("town", Spot { length_m: 5 })
  expect load_truck(officer(), 200, route: "town").text_at("load.times.back_at") == "{t_plus(45)}"
}

fn delete_truck(name: Str) { expect officer().delete("/trucks/{name}").status() == 204 }

fn trips_by_truck() -> List<Text> { shown_plan().trips.map(trip => "{trip.truck} {trip.bags}") }

test "a deleted truck's load isn't counted on until some of it is placed" {
  with_server(() => {
    send_town_its_bags()
    enter("/trucks/man", usual_truck.replace(":100", ":300"))
    delete_truck("daf")
    expect standing_of_loads() == (0, ["1"])
    expect trips_by_truck() == ["man 200"] and not fate_of("town").is_short

    delete_truck("man")
    expect fate_of("town") == lacks(200)

    expect officer().post("/loads/1/placed", `{"bags":50}`).status() == 201
    expect standing_of_loads() == (150, ["1"]) and not fate_of("town").is_short
  })
}

test "a deleted truck's load stays unsafe when the truck is added again, or recorded as back" {
  with_server(() => {
    send_town_its_bags()
    delete_truck("daf")
    enter("/trucks/daf", usual_truck.replace(":100", ":300"))
    expect fate_of("town") == lacks(200)
    refusal = load_truck(officer(), 200, route: "town")
    expect refusal.status() == 409 and refusal.text_at("code") == "truck_still_out"

    wait(t_plus(26) - Clock.now())
    expect officer().post("/loads/1/truck-back", "").status() == 204
    expect standing_of_loads() == (0, ["1"]) and trips_by_truck() == ["daf 200"]
  })
}

test "deleting a truck changes nothing once it's due back, or recorded as back" {
  with_server(() => {
    send_town_its_bags()
    minutes = each(26, 45, 46)
    wait(t_plus(minutes) - Clock.now())
    if minutes == 26 {
      expect officer().post("/loads/1/truck-back", "").status() == 204
    }

    delete_truck("daf")
    expect standing_of_loads() == (200, [])
  })
}

test "a load that's recorded just as its truck is deleted is either refused or unsafe" {
  with_server(() => {
    ann = crew_with_filled_bags(100)
    statuses = tasks.map_index(2, i => {
      if i == 0 { load_truck(ann, 100).status() } else { officer().delete("/trucks/daf").status() }
    })

    expect (statuses, standing_of_loads()) is ([201, 204], (0, ["1"])) | ([400, 204], (0, []))
  })
}

// What happened to a load, as the test saw it.
data Journey {
  id: Int,
  truck: Text,
  departs_at: Moment,
  is_truck_back: Bool = false,
  is_lost: Bool = false,  // Its truck was deleted while it was out, or turned round.
  bags_placed: Int = 0,
}

test "whenever trucks come and go, a load counts just if its truck got through or bags are placed" (
  seed: Seed,
) {
  set_time_limit(120s)
  with_server(() => {
    ann = crew_with_filled_bags(5000)
    enter("/gauges/waal", forecast_from_t([(0, 100), (4000, 100)]))
    var rng = random.new(u64(seed)), journeys = List<Journey>()
    for _ in 0..40 {
      truck = ["daf", "man"][rng.below(2)]
      match rng.below(6) {
        0 | 1 => {
          enter("/trucks/{truck}", usual_truck)
          sent = load_truck(ann, 100, truck)
          if sent.status() == 201 {
            departs_at = Clock.now().round_up(1m)
            journeys.push(Journey { id: sent.int_at("load.id"), truck, departs_at })
          }
        }
        2 => if officer().delete("/trucks/{truck}").status() == 204 {
          for edit each in journeys {
            is_out = not each.is_truck_back and Clock.now() < each.departs_at + 45m
            if each.truck == truck and is_out { each.is_lost = true }
          }
        }
        3 => wait([1m, 26m, 44m, 45m][rng.below(4)])
        else => {
          edit last = journeys.last_where(each => each.truck == truck) else continue
          if rng.below(3) == 0 {
            expect ann.post("/loads/{last.id}/placed", `{"bags":1}`).status() == 201
            last.bags_placed += 1
          } else if not last.is_truck_back {
            expect ann.post("/loads/{last.id}/truck-back", "").status() == 204
            last.is_truck_back = true
            if Clock.now() < last.departs_at + 25m { last.is_lost = true }
          }
        }
      }

      counted = journeys.filter(each => each.bags_placed > 0 or not each.is_lost)
      unsafe =
        journeys.filter(each => each.is_lost and not (each.bags_placed > 0 and each.is_truck_back))
      expect standing_of_loads()
        == (counted.sum(each => 100 - each.bags_placed), unsafe.map(each => "{each.id}"))
    }
  })
}

// ## Renewing a forecast

// The water rises 5 cm a minute, to 340 at T+`peak`. Load 1 leaves at T with town's 200 bags. It's
// off kade at T+6, and home by hoog at T+9.
fn send_bags_over_kade(peak: Int = 24) {
  enter_long_rise()
  enter("/gauges/waal", forecast_from_t([(0, 340 - 5 * peak), (peak, 340), (480, 340)]))
  enter("/trucks/daf", `{"depot":"tiel","capacity_bags":300,"load_minutes":1,"unload_minutes":1}`)
  enter_road("hoog", closes: none, height_cm: 400)
  enter_site("polder", Spot { length_m: 5, height_cm: 330 }, minutes: 3, road: "hoog")
  enter_site("town", Spot { length_m: 5 })
  legs = `[{"road":"hoog","minutes":3},{"road":"kade","minutes":1}]`
  enter("/routes/town", `{"depot":"tiel","site":"town","legs":` + legs + `}`)
  expect load_truck(officer(), 200, route: "town").text_at("load.times.back_at") == "{t_plus(9)}"
}

// Just after T+`now`, the forecast is entered with another first level.
fn renew(now: Int, first: (Int, Int), peak: Int = 24) {
  wait(t_plus(now) + 1s - Clock.now())
  enter("/gauges/waal", forecast_from_t([first, (peak, 340), (480, 340)]))
}

test "renewing a forecast doesn't strand a truck that has left the low road" {
  with_server(() => {
    send_bags_over_kade()
    renew(7, each((7, 255), (6, 250)))
    made = shown_plan()
    expect made.unsafe_loads.is_empty() and made.short_sites.is_empty()
    expect made.trips is [trip]
      and (trip.site, trip.bags, trip.times.loads_at) == ("polder", 50, t_plus(9))

    renew(10, (10, 270))
    expect standing_of_loads().1.is_empty()
    expect load_truck(officer(), 50, route: "polder").status() == 201
  })
}

test "a forecast that has the road under water before the truck left it makes the load unsafe" {
  with_server(() => {
    send_bags_over_kade()
    renew(each(7, 10), (5, 255))
    expect standing_of_loads().1 == ["1"] and fate_of("town") == lacks(200)

    renew(11, (11, 285))
    expect standing_of_loads().1 == ["1"] and fate_of("town") == lacks(200)
  })
}

test "renewing a forecast doesn't clear a truck that was on the low road too long" {
  with_server(() => {
    send_bags_over_kade(peak: 23)
    renew(7, (7, 260), peak: 23)
    expect standing_of_loads().1 == ["1"] and fate_of("town") == lacks(200)
    expect shown_plan().trips.is_empty()
  })
}

// A truck takes 2 minutes on each of these, out and back, and one to unload.
const three_roads: List<Text> = ["hoog", "dijk", "kade"]

fn crew_with_three_roads(edit rng: random.Rng) -> TestClient {
  ann = crew_with_filled_bags(1000)
  for i, name in three_roads {
    enter_road(name, closes: none, height_cm: 300 - 30 * i + rng.below(20))
  }

  legs = json.encode(three_roads.map(road => routes.Leg { road, minutes: 2 }))
  enter("/routes/low", `{"depot":"tiel","site":"km-12","legs":` + legs + `}`)
  ann
}

fn send_new_truck(crew: TestClient, name: Str) {
  enter("/trucks/{name}", usual_truck.replace(":5", ":1"))
  expect load_truck(crew, 1, name).status() == 201
}

test "a forecast that only repeats the last from a later time never makes a load unsafe" (
  seed: Seed,
) {
  set_time_limit(120s)
  with_server(() => {
    var rng = random.new(u64(seed)), first = 0
    ann = crew_with_three_roads(edit rng)
    levels = List.filled_by(50, minutes => (minutes, 180 + 3 * minutes + rng.below(20)))
    enter("/gauges/waal", forecast_from_t(levels))
    for now in 0..40 {
      if rng.below(2) == 0 { send_new_truck(ann, "t{now}") }
      before = standing_of_loads().1
      first += rng.below(now - first + 1)
      enter("/gauges/waal", forecast_from_t(levels[first..]))
      expect standing_of_loads().1.all(id => before.has(id))
      wait(1m)
    }
  })
}

// The water rises or falls by a whole number of centimetres each minute.
data Tide { starts: Int, level_cm: Int, cm_a_minute: Int }

// Whether a road stays dry until a truck leaves it, by every forecast that has been entered.
fn is_dry_until(tides: [Tide], height_cm: Int, leaves: Int) -> Bool {
  for Tide { starts, level_cm, cm_a_minute } in reverse tides {
    if level_cm < height_cm {
      return level_cm + cm_a_minute * max(leaves - starts, 0) <= height_cm
    }

    if leaves > starts { return false }
  }

  false
}

test "whatever is entered, a load is judged by the last forecast that speaks of its time on a road" (
  seed: Seed,
) {
  set_time_limit(120s)
  with_server(() => {
    var rng = random.new(u64(seed)), tides = List<Tide>()
    ann = crew_with_three_roads(edit rng)

    // When each load left, and whether it was unsafe when it was due back.
    var departures = List<Int>(), lost = Set<Int>(), unsafe = List<Text>()
    for now in 0..50 {
      for i, departs in departures {
        if now == departs + 14 and unsafe.has("{i + 1}") { lost.add(i) }
      }

      if now == 0 or rng.below(2) == 0 {
        tide = Tide {
          starts: now - rng.below(4),
          level_cm: 200 + rng.below(100),
          cm_a_minute: rng.below(5) - 1,
        }

        last = (tide.starts + 100, tide.level_cm + 100 * tide.cm_a_minute)
        enter("/gauges/waal", forecast_from_t([(tide.starts, tide.level_cm), last]))
        tides.push(tide)
      } else if rng.below(3) == 0 {
        closes: Int? = if rng.below(4) == 0 { now - rng.below(8) } else { none }
        enter_road(three_roads[rng.below(3)], closes, height_cm: 230 + rng.below(100))
      } else {
        send_new_truck(ann, "t{now}")
        departures.push(now)
      }

      all_roads = json.decode<List<roads.Road>>(ann.get("/roads").body)
      unsafe.clear()
      for i, departs in departures {
        is_safe = not lost.has(i) and all_roads.all(road => {
          leaves = departs + 13 - 2 * (three_roads.find(road.name) else panic("no road"))
          is_dry_until(tides, road.height_cm, leaves)
            and t_plus(leaves) <= (road.closes_at else t_plus(leaves))
        })

        if not is_safe { unsafe.push("{i + 1}") }
      }

      expect standing_of_loads().1 == unsafe
      wait(1m)
    }
  })
}

// ## An idle truck

test "a truck isn't left idle while it could bring a short site bags as they're filled" {
  with_server(() => {
    enter_long_rise(filled_bags: 1)
    expect officer().post("/depots/tiel/written-off", `{"filled_bags":1}`).status() == 201
    enter("/depots/tiel", `{"fill_bags_per_hour":1200}`)
    materials = `{"empty_bags":20000,"sand_kg":300000}`
    expect officer().post("/depots/tiel/received", materials).status() == 201
    enter_road("kade", closes: none, height_cm: 160)
    for (name, minutes) in [("daf", 5), ("man", 30)] {
      enter("/trucks/{name}", usual_truck.replace(":100", ":600").replace(":10", ":{minutes}"))
    }

    enter_site("town", Spot { length_m: 35 })
    expect fate_of("town") is Fate { scheduled: 1400, is_short: false, .. }
    enter_site("town", Spot { length_m: 100 })
    expect fate_of("town") == lacks(2600, scheduled: 1400)
  })
}

// ## A forecast time with seconds

test "a level that's stamped by the clock doesn't close a road early" {
  with_server(() => {
    enter_town()
    for (peak, closes, needed_by, trips) in [(265, 165, 220, 3), (264, 164, 219, 2)] {
      forecast = forecast_from_t([(0, 100), (peak, 340)])
      enter("/gauges/waal", forecast.replace("{t_plus(0)}", "{t_plus(0) - 1s}"))
      made = shown_plan()
      expect made.roads_open_until["kade"] == t_plus(closes) and made.trips.size == trips
      expect made.sites[0].needed_by == t_plus(needed_by)
      expect made.short_sites.map(site => site.missing_bags) == if trips == 3 { [] } else { [200] }
    }
  })
}

// ## Changes of stock, depots and heights

test "a deleted truck's load is unsafe, and keeps the truck out, until its last bag is returned" {
  with_server(() => {
    send_town_its_bags()
    delete_truck("daf")
    enter("/trucks/daf", usual_truck.replace(":100", ":300"))
    expect officer().post("/loads/1/returned", `{"bags":199}`).status() == 201
    expect standing_of_loads() == (0, ["1"]) and fate_of("town") == lacks(200)
    refusal = load_truck(officer(), 200, route: "town")
    expect refusal.status() == 409 and refusal.text_at("code") == "truck_still_out"

    expect officer().post("/loads/1/returned", `{"bags":1}`).status() == 201
    expect standing_of_loads() == (0, [])
    expect planned_trips() == ["daf loads 200 at tiel for town at T+0"]
    sent = load_truck(officer(), 200, route: "town")
    expect sent.status() == 201 and sent.json_at("is_safe") == "true"
  })
}

fn planned_trips() -> List<Text> {
  shown_plan().trips.map(trip => {
    minutes = (trip.times.loads_at - t_plus(0)) / 1m
    "{trip.truck} loads {trip.bags} at {trip.depot} for {trip.site} at T+{minutes}"
  })
}

test "a truck that's given another depot keeps its load safe, and loads there once it's due back" {
  with_server(() => {
    enter_town()
    enter("/depots/ochten", `{"fill_bags_per_hour":0}`)
    expect officer().post("/depots/ochten/received", `{"filled_bags":5000}`).status() == 201
    enter(
      "/routes/near",
      usual_route.replace("tiel", "ochten").replace("km-12", "town").replace(":20", ":10"),
    )
    expect load_truck(officer(), 300, route: "town").status() == 201
    enter("/trucks/daf", usual_truck.replace(":100", ":300").replace("tiel", "ochten"))

    expect standing_of_loads() == (300, []) and not fate_of("town").is_short
    expect planned_trips()
      == ["daf loads 300 at ochten for town at T+45", "daf loads 200 at ochten for town at T+80"]
  })
}

test "bags that are recovered to another depot go to that depot's sites" {
  with_server(() => {
    enter_town()
    enter("/depots/ochten", `{"fill_bags_per_hour":0}`)
    enter("/trucks/man", usual_truck.replace(":100", ":300").replace("tiel", "ochten"))
    enter("/sites/polder", json.encode(Spot { length_m: 5 }))
    enter(
      "/routes/polder",
      usual_route.replace("tiel", "ochten").replace("km-12", "polder").replace(":20", ":10"),
    )
    expect load_truck(officer(), 300, route: "town").status() == 201
    expect officer().post("/loads/1/placed", `{"bags":300}`).status() == 201
    expect fate_of("polder") == lacks(200)

    recovery = `{"depot":"ochten","reusable":150,"discarded":50}`
    expect officer().post("/sites/town/recovered", recovery).status() == 201
    expect planned_trips().has("man loads 150 at ochten for polder at T+0")
    expect fate_of("polder") == lacks(50, scheduled: 150)
    expect fate_of("town") is Fate { scheduled: 700, is_short: false, .. }
  })
}

// The bags and the sand of each filling, and when it ends.
fn planned_fillings() -> List<(Int, Int, Moment)> {
  shown_plan().fillings.map(filling => (filling.bags, filling.sand_kg, filling.ends_at))
}

test "more sand to a bag leaves a depot fewer bags to fill" {
  with_server(() => {
    enter_town()
    expect officer().post("/depots/tiel/written-off", `{"filled_bags":5000}`).status() == 201
    materials = `{"empty_bags":1000,"sand_kg":12000}`
    expect officer().post("/depots/tiel/received", materials).status() == 201
    expect planned_fillings() == [(800, 12_000, t_plus(80))] and not fate_of("town").is_short

    enter("/standard", usual_standard.replace(":15", ":20"))
    expect planned_fillings() == [(600, 12_000, t_plus(60))]
    expect fate_of("town") == lacks(200, scheduled: 600)
  })
}

test "a site that's as high as the peak needs no bags, but one a centimetre lower does" {
  with_server(() => {
    enter_long_rise()
    enter_site("town", Spot { length_m: 20, height_cm: 340 })
    level = shown_plan()
    expect level.sites[0].needed_bags == 0 and level.sites[0].needed_by == t_plus(480)
    expect level.short_sites.is_empty() and level.trips.is_empty()

    enter_site("town", Spot { length_m: 20, height_cm: 339 })
    lower = shown_plan()
    expect lower.sites[0].needed_bags == 200 and lower.sites[0].needed_by == t_plus(478)
    expect lower.short_sites.is_empty() and lower.trips is [trip] and trip.bags == 200
  })
}
