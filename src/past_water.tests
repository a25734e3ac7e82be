import json
import keys
import random
import server/scenarios { TestClient, wait }
import ./bodies { forecast_body, hourly_forecast_body, route_body, site_body, truck_body }
import ./readings { fate_of, lacks, shown_plan, standing_of_loads }
import ./samples { hourly }
import ./scenes {
  add_crew, enter, enter_district, enter_road, enter_site, load_truck, officer, t_plus, test_keys,
  with_server,
}

with scenarios
with Keys, keys.KeyChecks = test_keys()

test "a forecast's bands say of each height what the forecast does" (
  first: u8,
  rest: List<u8>,
  height_cm: u8,
) {
  forecast = hourly(([first] + rest).first_items(1000).map(level => Elevation(level)))
  expect bands(forecast).last_where(each => each.above_cm < height_cm) is some(own)
    and own.dry_until(height_cm) == water.dry_until(forecast, height_cm)
}

// ## Renewing a forecast

// The water rises 5 cm a minute, to 340 at T+`peak`. Load 1 leaves at T with town's 200 bags. It's
// off kade at T+6, and home by hoog at T+9.
fn send_bags_over_kade(peak: Int = 24) {
  enter_district(town_length_m: 5)
  enter("/gauges/waal", forecast_body([(0, 340 - 5 * peak), (peak, 340), (480, 340)]))
  enter("/trucks/daf", truck_body(load_minutes: 1, unload_minutes: 1))
  enter_road("hoog", height_cm: 400)
  enter_site("polder", site_body(height_cm: 330, length_m: 5), minutes: 3, road: "hoog")
  enter("/routes/town", route_body(legs: [("hoog", 3), ("kade", 1)]))
  expect load_truck(officer(), 200).text_at("load.times.back_at") == "{t_plus(9)}"
}

// Just after T+`now`, the forecast is entered with another first level.
fn renew(now: Int, first: (Int, Int), peak: Int = 24) {
  wait(t_plus(now) + 1s - Clock.now())
  enter("/gauges/waal", forecast_body([first, (peak, 340), (480, 340)]))
}

test "renewing a forecast doesn't strand a truck that has left the low road" {
  with_server(() => {
    send_bags_over_kade()
    renew(7, each((7, 255), (6, 250)))
    made = shown_plan()
    expect made.unsafe_loads.is_empty() and made.short_sites.is_empty()
    expect made.trips is [trip]
      and (trip.site, trip.bags, trip.times.loads_at) == ("polder", 50, t_plus(9))

    renew(10, (10, 270))
    expect standing_of_loads().1.is_empty()
    expect load_truck(officer(), 50, route: "polder").status() == 201
  })
}

test "a forecast that has the road under water before the truck left it makes the load unsafe" {
  with_server(() => {
    send_bags_over_kade()
    renew(each(7, 10), (5, 255))
    expect standing_of_loads().1 == ["1"] and fate_of("town") == lacks(200)

    renew(11, (11, 285))
    expect standing_of_loads().1 == ["1"] and fate_of("town") == lacks(200)
  })
}

test "renewing a forecast doesn't clear a truck that was on the low road too long" {
  with_server(() => {
    send_bags_over_kade(peak: 23)
    renew(7, (7, 260), peak: 23)
    expect standing_of_loads().1 == ["1"] and fate_of("town") == lacks(200)
    expect shown_plan().trips.is_empty()
  })
}

// ## Random forecasts

// Each seed takes about a second, which is too long to try all 256.
type Seed = u8 where it < 24

test "leaving the past out of a forecast changes nothing about the trips that are over" (
  seed: Seed,
) {
  set_time_limit(120s)
  with_server(() => {
    enter_district()
    ann = add_crew("ann")
    var rng = random.new(u64(seed))
    levels = List.filled_by(10, _ => 150 + rng.below(140))
    enter("/gauges/waal", hourly_forecast_body(levels))
    for hour in 1..9 {
      enter("/trucks/t{hour}", truck_body())
      id = load_truck(ann, 1 + rng.below(100), "t{hour}").int_at("load.id")
      if rng.below(3) == 0 {
        expect ann.post("/loads/{id}/placed", `{"bags":1}`).status() == 201
      }

      wait(1h)

      before = standing_of_loads()
      enter("/gauges/waal", hourly_forecast_body(levels[hour..], first_hour: hour))
      expect standing_of_loads() == before
    }
  })
}

// A truck takes 2 minutes on each of these, out and back, and one to unload.
const three_roads: List<Text> = ["hoog", "dijk", "kade"]

fn crew_with_three_roads(edit rng: random.Rng) -> TestClient {
  enter_district()
  ann = add_crew("ann")
  for i, name in three_roads { enter_road(name, height_cm: 300 - 30 * i + rng.below(20)) }

  enter("/routes/town", route_body(legs: three_roads.map(road => (road[..], 2))))
  ann
}

fn send_new_truck(crew: TestClient, name: Str) {
  enter("/trucks/{name}", truck_body(unload_minutes: 1))
  expect load_truck(crew, 1, name).status() == 201
}

test "a forecast that only repeats the last from a later time never makes a load unsafe" (
  seed: Seed,
) {
  set_time_limit(120s)
  with_server(() => {
    var rng = random.new(u64(seed)), first = 0
    ann = crew_with_three_roads(edit rng)
    levels = List.filled_by(50, minutes => (minutes, 180 + 3 * minutes + rng.below(20)))
    enter("/gauges/waal", forecast_body(levels))
    for now in 0..40 {
      if rng.below(2) == 0 { send_new_truck(ann, "t{now}") }
      before = standing_of_loads().1
      first += rng.below(now - first + 1)
      enter("/gauges/waal", forecast_body(levels[first..]))
      expect standing_of_loads().1.all(id => before.has(id))
      wait(1m)
    }
  })
}

// The water rises or falls by a whole number of centimetres each minute.
data Tide { starts: Int, level_cm: Int, cm_a_minute: Int }

// Whether a road stays dry until a truck leaves it, by every forecast that has been entered.
fn is_dry_until(tides: [Tide], height_cm: Int, leaves: Int) -> Bool {
  for Tide { starts, level_cm, cm_a_minute } in reverse tides {
    if level_cm < height_cm {
      return level_cm + cm_a_minute * max(leaves - starts, 0) <= height_cm
    }

    if leaves > starts { return false }
  }

  false
}

test "whatever is entered, a load is judged by the last forecast that speaks of its time on a road" (
  seed: Seed,
) {
  set_time_limit(120s)
  with_server(() => {
    var rng = random.new(u64(seed)), tides = List<Tide>()
    ann = crew_with_three_roads(edit rng)

    // When each load left, and whether it was unsafe when it was due back.
    var departures = List<Int>(), lost = Set<Int>(), unsafe = List<Text>()
    for now in 0..50 {
      for i, departs in departures {
        if now == departs + 14 and unsafe.has("{i + 1}") { lost.add(i) }
      }

      if now == 0 or rng.below(2) == 0 {
        tide = Tide {
          starts: now - rng.below(4),
          level_cm: 200 + rng.below(100),
          cm_a_minute: rng.below(5) - 1,
        }

        last = (tide.starts + 100, tide.level_cm + 100 * tide.cm_a_minute)
        enter("/gauges/waal", forecast_body([(tide.starts, tide.level_cm), last]))
        tides.push(tide)
      } else if rng.below(3) == 0 {
        closes: Int? = if rng.below(4) == 0 { now - rng.below(8) } else { none }
        enter_road(three_roads[rng.below(3)], height_cm: 230 + rng.below(100), closes: closes)
      } else {
        send_new_truck(ann, "t{now}")
        departures.push(now)
      }

      all_roads = json.decode<List<roads.Road>>(ann.get("/roads").body)
      unsafe.clear()
      for i, departs in departures {
        is_safe = not lost.has(i) and all_roads.all(road => {
          leaves = departs + 13 - 2 * (three_roads.find(road.name) else panic("no road"))
          is_dry_until(tides, road.height_cm, leaves)
            and t_plus(leaves) <= (road.closes_at else t_plus(leaves))
        })

        if not is_safe { unsafe.push("{i + 1}") }
      }

      expect standing_of_loads().1 == unsafe
      wait(1m)
    }
  })
}
