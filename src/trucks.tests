import keys
import random
import tasks
import server/scenarios { wait }
import ./bodies { forecast_body, route_body, truck_body }
import ./readings { fate_of, lacks, planned_trips, standing_of_loads }
import ./scenes {
  add_crew, enter, enter_district, load_truck, officer, send_town_its_bags, t_plus, test_keys,
  with_server,
}

with scenarios
with Keys, keys.KeyChecks = test_keys()

test "a truck needs a depot, and can be changed and deleted" {
  with_server(() => {
    expect officer().put("/trucks/daf", truck_body()).text_at("code") == "unknown_depot"
    for depot in ["tiel", "ochten"] { enter("/depots/{depot}", `{"fill_bags_per_hour":0}`) }
    enter("/trucks/daf", truck_body())

    fields = `"depot":"ochten","capacity_bags":7,"load_minutes":8,"unload_minutes":9`
    enter("/trucks/daf", "\{{fields}}")
    expect officer().get("/trucks").body == `[{"name":"daf",` + fields + "}]"
    expect officer().delete("/trucks/daf").status() == 204
  })
}

test "a truck that's given another depot keeps its load safe, and loads there once it's due back" {
  with_server(() => {
    enter_district()
    enter("/depots/ochten", `{"fill_bags_per_hour":0}`)
    expect officer().post("/depots/ochten/received", `{"filled_bags":5000}`).status() == 201
    enter("/routes/near", route_body(depot: "ochten", legs: [("kade", 10)]))
    expect load_truck(officer(), 300).status() == 201
    enter("/trucks/daf", truck_body(depot: "ochten"))

    expect standing_of_loads() == (300, []) and not fate_of("town").is_short
    expect planned_trips()
      == ["daf loads 300 at ochten for town at T+45", "daf loads 200 at ochten for town at T+80"]
  })
}

// ## A deleted truck

fn take_out_of_use(name: Str) { expect officer().delete("/trucks/{name}").status() == 204 }

test "a deleted truck's load isn't counted on until some of it is placed" {
  with_server(() => {
    send_town_its_bags()
    enter("/trucks/man", truck_body())
    take_out_of_use("daf")
    expect standing_of_loads() == (0, ["1"])
    expect planned_trips() == ["man loads 200 at tiel for town at T+0"]
    expect not fate_of("town").is_short

    take_out_of_use("man")
    expect fate_of("town") == lacks(200)

    expect officer().post("/loads/1/placed", `{"bags":50}`).status() == 201
    expect standing_of_loads() == (150, ["1"]) and not fate_of("town").is_short
  })
}

test "a deleted truck's load stays unsafe when the truck is added again, or recorded as back" {
  with_server(() => {
    send_town_its_bags()
    take_out_of_use("daf")
    enter("/trucks/daf", truck_body())
    expect fate_of("town") == lacks(200)
    refusal = load_truck(officer(), 200)
    expect refusal.status() == 409 and refusal.text_at("code") == "truck_still_out"

    wait(t_plus(26) - Clock.now())
    expect officer().post("/loads/1/truck-back", "").status() == 204
    expect standing_of_loads() == (0, ["1"])
    expect planned_trips() == ["daf loads 200 at tiel for town at T+27"]
  })
}

test "a deleted truck's load is unsafe, and keeps the truck out, until its last bag is returned" {
  with_server(() => {
    send_town_its_bags()
    take_out_of_use("daf")
    enter("/trucks/daf", truck_body())
    expect officer().post("/loads/1/returned", `{"bags":199}`).status() == 201
    expect standing_of_loads() == (0, ["1"]) and fate_of("town") == lacks(200)
    refusal = load_truck(officer(), 200)
    expect refusal.status() == 409 and refusal.text_at("code") == "truck_still_out"

    expect officer().post("/loads/1/returned", `{"bags":1}`).status() == 201
    expect standing_of_loads() == (0, [])
    expect planned_trips() == ["daf loads 200 at tiel for town at T+0"]
    sent = load_truck(officer(), 200)
    expect sent.status() == 201 and sent.json_at("is_safe") == "true"
  })
}

test "deleting a truck changes nothing once it's due back, or recorded as back" {
  with_server(() => {
    send_town_its_bags()
    minutes = each(26, 45, 46)
    wait(t_plus(minutes) - Clock.now())
    if minutes == 26 {
      expect officer().post("/loads/1/truck-back", "").status() == 204
    }

    take_out_of_use("daf")
    expect standing_of_loads() == (200, [])
  })
}

test "a load that's recorded just as its truck is deleted is either refused or unsafe" {
  with_server(() => {
    enter_district()
    ann = add_crew("ann")
    statuses = tasks.map_index(2, i => {
      if i == 0 { load_truck(ann, 100).status() } else { officer().delete("/trucks/daf").status() }
    })

    expect (statuses, standing_of_loads()) is ([201, 204], (0, ["1"])) | ([400, 204], (0, []))
  })
}

// What happened to a load, as the test saw it.
data Journey {
  id: Int,
  truck: Text,
  departs_at: Moment,
  is_truck_back: Bool = false,
  is_lost: Bool = false,  // Its truck was deleted while it was out, or turned round.
  bags_placed: Int = 0,
}

// Each seed takes about a second, which is too long to try all 256.
type Seed = u8 where it < 24

test "whenever trucks come and go, a load counts just if its truck got through or bags are placed" (
  seed: Seed,
) {
  set_time_limit(120s)
  with_server(() => {
    enter_district()
    ann = add_crew("ann")
    enter("/gauges/waal", forecast_body([(0, 100), (4000, 100)]))
    var rng = random.new(u64(seed)), journeys = List<Journey>()
    for _ in 0..40 {
      truck = ["daf", "man"][rng.below(2)]
      match rng.below(6) {
        0 | 1 => {
          enter("/trucks/{truck}", truck_body())
          sent = load_truck(ann, 100, truck)
          if sent.status() == 201 {
            departs_at = Clock.now().round_up(1m)
            journeys.push(Journey { id: sent.int_at("load.id"), truck, departs_at })
          }
        }
        2 => if officer().delete("/trucks/{truck}").status() == 204 {
          for edit each in journeys {
            is_out = not each.is_truck_back and Clock.now() < each.departs_at + 45m
            if each.truck == truck and is_out { each.is_lost = true }
          }
        }
        3 => wait([1m, 26m, 44m, 45m][rng.below(4)])
        else => {
          edit last = journeys.last_where(each => each.truck == truck) else continue
          if rng.below(3) == 0 {
            expect ann.post("/loads/{last.id}/placed", `{"bags":1}`).status() == 201
            last.bags_placed += 1
          } else if not last.is_truck_back {
            expect ann.post("/loads/{last.id}/truck-back", "").status() == 204
            last.is_truck_back = true
            if Clock.now() < last.departs_at + 25m { last.is_lost = true }
          }
        }
      }

      counted = journeys.filter(each => each.bags_placed > 0 or not each.is_lost)
      unsafe =
        journeys.filter(each => each.is_lost and not (each.bags_placed > 0 and each.is_truck_back))
      expect standing_of_loads()
        == (counted.sum(each => 100 - each.bags_placed), unsafe.map(each => "{each.id}"))
    }
  })
}
