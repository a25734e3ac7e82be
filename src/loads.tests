import keys
import random
import tasks
import server/scenarios { Reply, wait }
import ./bodies { forecast_body, route_body, site_body, truck_body }
import ./readings { saved_loads, shown_plan }
import ./scenes {
  add_crew, enter, enter_district, enter_road, load_truck, officer, t_plus, test_keys, two_trucks,
  with_server,
}

with scenarios
with Keys, keys.KeyChecks = test_keys()

fn filled_in_depot() -> Int { officer().get("/depots").int_at("0.stock.filled_bags") }
fn placed_at_site() -> Int { officer().get("/sites").int_at("0.placed_bags") }

test "bags are loaded, placed, returned and recovered, and the ledger adds up" {
  with_server(() => {
    enter_district(filled_bags: 120)
    ann = add_crew("ann")
    expect load_truck(ann, 100).int_at("load.bags_left") == 100
    expect ann.post("/loads/1/placed", `{"bags":70}`).text_at("place.site") == "town"
    expect ann.get("/loads?has_bags_left=true").int_at("items.0.bags_left") == 30
    expect ann.post("/loads/1/returned", `{"bags":30}`).status() == 201
    expect ann.get("/loads?has_bags_left=true").int_at("items.size") == 0
    expect filled_in_depot() == 50 and placed_at_site() == 70

    recovery = `{"depot":"tiel","reusable":25,"discarded":40}`
    expect ann.post("/sites/town/recovered", recovery).status() == 201
    expect ann.post("/sites/town/recovered", recovery).text_at("code") == "not_enough_placed_bags"
    expect filled_in_depot() == 75 and placed_at_site() == 5

    entries = json.decode<List<Entry>>(ann.get("/ledger").json_at("items"))
    expect entries.map(entry => entry.kind) == [:recovered, :returned, :placed, :loaded, :received]
    expect entries.sum(entry => entry.change.filled_bags) == 75
    expect entries.sum(entry => entry.change.loaded_bags) == 0
    expect entries.sum(entry => entry.change.placed_bags) == 5
  })
}

test "placed bags can't be loaded, returned or placed again" {
  with_server(() => {
    enter_district(filled_bags: 100)
    ann = add_crew("ann")
    expect load_truck(ann, 100).status() == 201
    expect ann.post("/loads/1/placed", `{"bags":100}`).status() == 201

    expect ann.post("/loads/1/truck-back", "").status() == 204
    expect load_truck(ann, 1).text_at("code") == "not_enough_filled_bags"
    for path in ["/loads/1/placed", "/loads/1/returned"] {
      expect ann.post(path, `{"bags":1}`).text_at("code") == "not_enough_loaded_bags"
    }

    expect ann.get("/loads").int_at("items.size") == 1
    expect officer().delete("/sites/town").status() == 409
  })
}

test "a load has to fit a known truck, on a route from its depot" {
  with_server(() => {
    enter_district()
    ann = add_crew("ann")
    enter("/depots/zetten", `{"fill_bags_per_hour":0}`)
    enter("/trucks/man", truck_body(depot: "zetten"))
    expect load_truck(ann, 301).text_at("code") == "over_capacity"
    expect load_truck(ann, 1, truck: "man").text_at("code") == "wrong_depot"
    expect load_truck(ann, 1, truck: "typo").text_at("code") == "unknown_truck"
    expect load_truck(ann, 1, route: "typo").text_at("code") == "unknown_route"
    expect ann.post("/loads/1/placed", `{"bags":1}`).status() == 404
  })
}

test "a load that can get there but not back is saved, with a warning" {
  with_server(() => {
    enter_district(filled_bags: 200)
    ann = add_crew("ann")
    enter("/trucks/man", truck_body())
    wait(255m)  // It leaves at T+255, and is back just as the road closes.
    expect load_truck(ann, 100).json_at("is_safe") == "true"
    wait(1m)
    expect load_truck(ann, 100, truck: "man").json_at("is_safe") == "false"
    expect filled_in_depot() == 0
  })
}

test "crews that work at once never get the same bags" {
  with_server(() => {
    enter_district(filled_bags: 150)
    crews = [add_crew("ann"), add_crew("bo")]
    fleet = two_trucks()
    loaded = tasks.map_index(2, i => load_truck(crews[i], 100, fleet[i]).status())
    expect loaded.sorted() == [201, 409]

    id = officer().get("/loads").int_at("items.0.id")
    paths = ["/loads/{id}/placed", "/loads/{id}/returned"]
    moved = tasks.map_index(2, i => crews[i].post(paths[i], `{"bags":100}`).status())
    expect moved.sorted() == [201, 409]
    expect filled_in_depot() + placed_at_site() == 150
  })
}

test "loads are listed newest first, and can be picked by whether they have bags left" {
  with_server(() => {
    enter_district()
    ann = add_crew("ann")
    enter("/trucks/man", truck_body())
    expect load_truck(ann, 200).status() == 201 and load_truck(ann, 100, "man").status() == 201
    expect ann.post("/loads/1/placed", `{"bags":200}`).status() == 201
    cases: List<(Text, List<Int>)> = [
      ("", [2, 1]),
      ("?has_bags_left=true", [2]),
      ("?has_bags_left=false", [1]),
    ]
    for (query, ids) in cases {
      listed = json.decode<List<Load>>(ann.get("/loads{query}").json_at("items"))
      expect listed.map(load => load.id.value) == ids
    }
  })
}

// ## A truck that's still out

fn expect_still_out(reply: Reply, load_id: Int) {
  expect reply.status() == 409 and reply.text_at("code") == "truck_still_out"
  expect reply.text_at("error")
    == "The truck is still out with load {load_id}. If it's back, record it as back first."
}

test "a load that's entered twice doesn't hide a shortage" {
  with_server(() => {
    enter_district()
    ann = add_crew("ann")
    enter_road("kade", height_cm: 130)
    enter("/sites/town", site_body(length_m: 15))
    first = load_truck(ann.with_header("idempotency-key", "a"), 300)
    retry = load_truck(ann.with_header("idempotency-key", "a"), 300)
    expect retry.status() == 201 and retry.body == first.body
    for sender in [ann.with_header("idempotency-key", "b"), ann] {
      expect_still_out(load_truck(sender, 300), 1)
    }

    expect ann.get("/loads").int_at("items.size") == 1 and filled_in_depot() == 4700
    shown = ann.get("/plan")
    expect shown.int_at("short_sites.0.underway_bags") == 300
    expect shown.int_at("short_sites.0.missing_bags") == 300
  })
}

test "an emptied truck can leave again in the minute that it's due back, and no sooner" {
  with_server(() => {
    enter_district()
    ann = add_crew("ann")
    expect load_truck(ann, 300).status() == 201
    expect ann.post("/loads/1/placed", `{"bags":300}`).status() == 201
    wait(44m)
    expect_still_out(load_truck(ann, 300), 1)
    wait(1m)
    expect load_truck(ann, 300).text_at("load.times.departs_at") == "{t_plus(45)}"
  })
}

test "returning a load frees its truck only with the last bag" {
  with_server(() => {
    enter_district()
    ann = add_crew("ann")
    expect load_truck(ann, 300).status() == 201
    expect ann.post("/loads/1/returned", `{"bags":299}`).status() == 201
    expect_still_out(load_truck(ann, 300), 1)
    expect ann.post("/loads/1/returned", `{"bags":1}`).status() == 201
    expect load_truck(ann, 300).text_at("load.times.departs_at") == "{t_plus(0)}"
  })
}

test "a truck with an unsafe load is out until it's recorded as back" {
  with_server(() => {
    enter_district()
    ann = add_crew("ann")
    enter_road("kade", height_cm: 115)
    expect load_truck(ann, 300).json_at("is_safe") == "false"
    wait(t_plus(60) - Clock.now())
    expect_still_out(load_truck(ann, 300), 1)
    expect ann.post("/loads/1/truck-back", "").status() == 204
    expect load_truck(ann, 300).json_at("is_safe") == "false"
  })
}

test "of ten loads that are recorded for a truck at once, one is saved" {
  with_server(() => {
    enter_district()
    ann = add_crew("ann")
    replies = tasks.map_index(10, _ => load_truck(ann, 50)).sorted_by(reply => reply.status())
    expect replies[0].status() == 201
    for reply in replies[1..] { expect_still_out(reply, replies[0].int_at("load.id")) }
    expect filled_in_depot() == 4950
  })
}

test "a truck that's out is refused after its depot and capacity, and before lack of bags" {
  with_server(() => {
    enter_district(filled_bags: 100)
    ann = add_crew("ann")
    enter("/depots/zetten", `{"fill_bags_per_hour":0}`)
    enter("/routes/far", route_body(depot: "zetten"))
    expect load_truck(ann, 100).status() == 201
    expect load_truck(ann, 100, route: "far").text_at("code") == "wrong_depot"
    expect load_truck(ann, 301).text_at("code") == "over_capacity"
    expect_still_out(load_truck(ann, 100), 1)
  })
}

// Each seed takes a few seconds, which is too long to try all 256.
type Seed = u8 where it < 16

test "whatever has happened, a truck is given one load if it's home, and none if it's out" (
  seed: Seed,
) {
  set_time_limit(120s)
  with_server(() => {
    enter_district()
    ann = add_crew("ann")
    fleet = two_trucks()
    enter("/gauges/lek", forecast_body([(0, 100), (2000, 100)]))
    enter("/roads/dijk", `{"gauge":"lek","height_cm":250}`)
    enter("/routes/high", route_body(legs: [("dijk", 20)]))

    var rng = random.new(u64(seed))
    for _ in 0..40 {
      for _ in 0..3 { let_something_happen(edit rng) }

      truck = fleet[rng.below(2)]
      route = ["town", "high"][rng.below(2)]
      out = loads_out_on(truck)
      replies = tasks.map_index(1 + rng.below(2), _ => load_truck(ann, 2, truck, route))
      expect replies.count(reply => reply.status() == 201) == if out.is_empty() { 1 } else { 0 }
      for reply in replies {
        if reply.status() != 201 { expect_still_out(reply, loads_out_on(truck)[0]) }
      }
    }
  })
}

// The ids of the loads that keep a truck out, oldest first, going by what the server shows.
fn loads_out_on(truck: Str) -> List<Int> {
  shown = shown_plan()
  out = saved_loads().filter(load => {
    load.truck == truck
      and not load.is_truck_back
      and load.bags_left + load.bags_placed > 0
      and (load.times.back_at > shown.starts_at or shown.unsafe_loads.has(load))
  })

  out.map(load => load.id.value).reversed()
}

fn let_something_happen(edit rng: random.Rng) {
  match rng.below(10) {
    0 => {
      start = (Clock.now() - t_plus(0)) / 1m - 90 * rng.below(2)
      levels = [(start, 150 + rng.below(120)), (start + 600, 200 + rng.below(200))]
      enter("/gauges/{["waal", "lek"][rng.below(2)]}", forecast_body(levels))
    }
    1 => enter("/routes/town", route_body(legs: [("kade", 19 + rng.below(3))]))
    2..=4 => wait([1m, 22m, 44m, 45m][rng.below(4)])
    else => {
      recent = saved_loads()
      load = rng.choice(recent.first_items(4)) else return
      kind = ["placed", "returned", "truck-back"][rng.below(3)]
      if kind == "truck-back" {
        expect officer().post("/loads/{load.id}/truck-back", "").status() == 204
      } else if load.bags_left > 0 {
        body = json.object().int("bags", 1 + rng.below(load.bags_left)).finish()
        expect officer().post("/loads/{load.id}/{kind}", body).status() == 201
      }
    }
  }
}
