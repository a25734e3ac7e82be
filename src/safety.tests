import keys
import tasks
import server/scenarios { wait }
import ./bodies { forecast_body, hourly_forecast_body, route_body, site_body }
import ./readings { fate_of, lacks, shown_plan, standing_of_loads }
import ./scenes {
  add_crew, enter, enter_district, enter_road, load_truck, officer, send_town_its_bags, t_plus,
  test_keys, two_trucks, with_server,
}

with scenarios
with Keys, keys.KeyChecks = test_keys()

// ## Routes

test "a load isn't counted on once its route turns out to take longer" {
  with_server(() => {
    enter_district(filled_bags: 200)
    ann = add_crew("ann")
    enter_road("kade", height_cm: 400)
    enter("/gauges/waal", hourly_forecast_body([100, 300, 320, 320, 320, 320]))
    for truck in two_trucks() {
      expect load_truck(ann, 100, truck).json_at("is_safe") == "true"
    }

    enter("/routes/town", route_body(legs: [("kade", 19)]))
    expect ann.get("/plan").int_at("short_sites.size") == 0

    // The bags now get there at T+90, and the water at T+60.
    enter("/routes/town", route_body(legs: [("kade", 90)]))
    after = ann.get("/plan")
    expect after.int_at("short_sites.size") == 1 and after.int_at("unsafe_loads.size") == 2
  })
}

test "the plan and the warning read a route's roads in order, each by its own gauge" {
  with_server(() => {
    enter_district()
    ann = add_crew("ann")
    enter("/gauges/lek", hourly_forecast_body([0, 60]))
    enter("/roads/veer", `{"gauge":"lek","height_cm":50}`)
    kade: (Str, Int) = ("kade", 20)
    veer: (Str, Int) = ("veer", 5)

    // veer closes at T+50, so the truck only gets back over it if it's the road by the site.
    for (legs, is_safe) in [([veer, kade], false), ([kade, veer], true)] {
      enter("/routes/town", route_body(legs: legs))
      expect ann.get("/plan").int_at("trips.size") == if is_safe { 1 } else { 0 }
      sent = load_truck(ann, 1)
      expect sent.json_at("is_safe") == "{is_safe}"
      expect ann.post("/loads/{sent.int_at("load.id")}/returned", `{"bags":1}`).status() == 201
    }
  })
}

test "a truck that left by a closing road isn't saved by moving its route to another" {
  with_server(() => {
    enter_district(filled_bags: 200, town_length_m: 5)
    ann = add_crew("ann")
    enter_road("kade", height_cm: 105)
    for truck in two_trucks() {
      expect load_truck(ann, 100, truck).json_at("is_safe") == "false"
    }

    enter_road("dijk", height_cm: 400)
    enter("/routes/town", route_body(legs: [("dijk", 20)]))
    after = ann.get("/plan")
    expect after.int_at("short_sites.size") == 1 and after.int_at("unsafe_loads.size") == 2
  })
}

test "a truck that has made its round trip is still scheduled once that route is deleted" {
  with_server(() => {
    enter_district(filled_bags: 200, town_length_m: 5)
    ann = add_crew("ann")
    expect load_truck(ann, 100).status() == 201
    expect ann.post("/loads/1/placed", `{"bags":100}`).status() == 201
    wait(1h)
    expect officer().delete("/routes/town").status() == 204
    enter("/routes/other", route_body())
    expect ann.get("/plan").int_at("short_sites.size") == 0
  })
}

// ## Forecasts

test "bags on the ground still count once their truck is home, until the water comes" {
  with_server(() => {
    enter_district(filled_bags: 200, town_length_m: 5)
    ann = add_crew("ann")
    for truck in two_trucks() { expect load_truck(ann, 100, truck).status() == 201 }
    wait(400m)  // The plan starts at T+400, just as the water reaches the site.
    expect ann.get("/plan").int_at("short_sites.size") == 0
    wait(1m)
    expect ann.get("/plan").int_at("short_sites.0.late_bags") == 200
  })
}

test "a truck that drove into the water isn't counted on because the water has since fallen" {
  with_server(() => {
    enter_district(filled_bags: 200)
    ann = add_crew("ann")
    enter("/gauges/waal", hourly_forecast_body([249, 290, 200, 250, 300, 320]))
    for truck in two_trucks() {
      expect load_truck(ann, 100, truck).json_at("is_safe") == "false"
    }

    wait(2h)
    enter("/gauges/waal", hourly_forecast_body([200, 250, 300, 320], first_hour: 2))
    after = ann.get("/plan")
    expect after.int_at("short_sites.size") == 1 and after.int_at("unsafe_loads.size") == 2
  })
}

test "a truck that's still out is judged by a forecast that corrects the last" {
  with_server(() => {
    enter_district()
    ann = add_crew("ann")
    enter("/gauges/waal", hourly_forecast_body([260, 150, 200, 250, 300, 320]))
    expect load_truck(ann, 100).json_at("is_safe") == "false"
    expect standing_of_loads() == (0, ["1"])

    wait(10m)
    enter("/gauges/waal", forecast_body([(10, 100), (300, 320)]))
    expect standing_of_loads() == (100, [])
  })
}

test "a truck that got home isn't given up because its road has since flooded" {
  with_server(() => {
    enter_district(filled_bags: 200)
    ann = add_crew("ann")
    enter_road("dijk", height_cm: 400)
    enter("/routes/high", route_body(legs: [("dijk", 20)]))
    expect load_truck(ann, 100).json_at("is_safe") == "true"

    wait(3h)
    enter("/gauges/waal", hourly_forecast_body([250, 300, 320], first_hour: 3))
    after = ann.get("/plan")
    expect after.int_at("short_sites.size") == 0 and after.int_at("trips.size") == 1
  })
}

test "a load that seemed safe isn't counted on once the water is known to have come sooner" {
  with_server(() => {
    enter_district()
    ann = add_crew("ann")
    expect load_truck(ann, 100).json_at("is_safe") == "true"
    wait(1h)
    enter("/gauges/waal", hourly_forecast_body([each(240, 250), 290, 320]))
    expect standing_of_loads() == (0, ["1"])
  })
}

test "a truck whose way back has flooded isn't scheduled just because it's due" {
  with_server(() => {
    enter_district(filled_bags: 200)
    ann = add_crew("ann")
    enter_road("dijk", height_cm: 400)
    enter("/sites/wijk", site_body(height_cm: 320, length_m: 10))
    enter("/routes/high", route_body(site: "wijk", legs: [("dijk", 20)]))

    wait(271m)  // It's unloaded at T+296, and the only road from town closes at T+300.
    expect load_truck(ann, 100).json_at("is_safe") == "false"
    wait(45m)
    expect ann.post("/loads/1/placed", `{"bags":100}`).status() == 201
    if each(false, true) {
      enter("/gauges/waal", forecast_body([(300, 250), (480, 340)]))
    }

    stranded = ann.get("/plan")
    expect stranded.int_at("trips.size") == 0 and stranded.int_at("unsafe_loads.size") == 1
    expect stranded.text_at("short_sites.1.site") == "wijk"

    expect ann.post("/loads/2/truck-back", "").status() == 404
    expect ann.post("/loads/1/truck-back", "").status() == 204
    home = ann.get("/plan")
    expect home.text_at("trips.0.site") == "wijk" and home.int_at("unsafe_loads.size") == 0
  })
}

test "a load is settled once, and loses no record, if officers and crews act at the same time" {
  with_server(() => {
    enter_district()
    ann = add_crew("ann")
    enter("/gauges/waal", hourly_forecast_body([249, 290]))
    expect load_truck(ann, 100).json_at("is_safe") == "false"
    wait(2h)
    _ = tasks.map_index(4, i => match i {
      0 => enter("/gauges/waal", hourly_forecast_body([200, 210], first_hour: 2))
      1 => enter_road("kade", height_cm: 400)
      2 => {
        expect ann.post("/loads/1/placed", `{"bags":40}`).status() == 201
      }
      else => { expect ann.post("/loads/1/truck-back", "").status() == 204 }
    })

    expect json.decode<Load>(ann.get("/loads").json_at("items.0"))
      is Load { was_safe: some(false), bags_placed: 40, is_truck_back: true, .. }
  })
}

// ## A road with a closes_at

test "a truck that's out is judged by a closes_at that's set, changed or cleared" {
  with_server(() => {
    enter_district()
    expect load_truck(officer(), 300).text_at("load.times.back_at") == "{t_plus(45)}"
    enter_road("kade", closes: 45)
    expect standing_of_loads() == (300, []) and fate_of("town") == lacks(500)
    enter_road("kade", closes: 44)
    expect standing_of_loads() == (0, ["1"]) and fate_of("town") == lacks(800)
    enter_road("kade", closes: none)
    expect standing_of_loads() == (300, []) and not fate_of("town").is_short
  })
}

test "a load that seemed safe isn't counted on once its road is known to have been closed" {
  with_server(() => {
    enter_district()
    expect load_truck(officer(), 300).json_at("is_safe") == "true"
    wait(2h)
    enter("/gauges/waal", forecast_body([(120, each(160, 250)), (480, 340)]))
    enter_road("kade", closes: 45)
    expect standing_of_loads() == (300, [])

    enter_road("kade", closes: 44)
    expect standing_of_loads() == (0, ["1"])
    expect load_truck(officer(), 300).text_at("code") == "truck_still_out"
  })
}

test "a truck that was shut out isn't counted on because its road has since been opened" {
  with_server(() => {
    enter_district()
    enter_road("kade", closes: 44)
    expect load_truck(officer(), 300).json_at("is_safe") == "false"
    wait(1h)
    enter_road("kade", closes: none)
    expect standing_of_loads() == (0, ["1"]) and shown_plan().trips.is_empty()
  })
}

// ## A truck that turned round

test "a load whose truck came straight back isn't counted on until some of it is placed" {
  with_server(() => {
    send_town_its_bags()
    ann = add_crew("ann")
    for delay in [0s, t_plus(30) - Clock.now()] {
      wait(delay)
      expect ann.post("/loads/1/truck-back", "").status() == 204
      expect standing_of_loads() == (0, ["1"])
      shown = ann.get("/plan")
      expect shown.int_at("sites.0.scheduled_bags") == 200
      expect shown.text_at("trips.0.truck") == "daf"
      expect ann.get("/depots").int_at("0.stock.filled_bags") == 4800
    }

    expect ann.post("/loads/1/placed", `{"bags":50}`).status() == 201
    expect standing_of_loads() == (150, [])
    after = ann.get("/plan")
    expect after.int_at("sites.0.placed_bags") == 50 and after.int_at("sites.0.scheduled_bags") == 0
  })
}

test "a load still counts if its truck had time to unload before it was recorded as back" {
  with_server(() => {
    send_town_its_bags()
    ann = add_crew("ann")
    wait(t_plus(30) - Clock.now())
    expect ann.post("/loads/1/truck-back", "").status() == 204
    expect standing_of_loads() == (200, [])
    expect ann.get("/plan").int_at("sites.0.scheduled_bags") == 0
    expect load_truck(ann, 200).status() == 201
  })
}

test "a truck turned round if it's back a second before it would have unloaded, even once settled" {
  with_server(() => {
    send_town_its_bags()
    ann = add_crew("ann")
    early = each(1s, 0s)
    standing: (Int, List<Text>) = if early > 0s { (0, ["1"]) } else { (200, []) }
    wait(t_plus(25) - early - Clock.now())
    expect ann.post("/loads/1/truck-back", "").status() == 204
    expect standing_of_loads() == standing

    wait(1h)
    enter("/gauges/waal", forecast_body([(60, 100), (240, 340)]))
    expect standing_of_loads() == standing
  })
}

test "a truck that turned round is free, and its load is listed until the last bag is returned" {
  with_server(() => {
    send_town_its_bags(filled_bags: 200)
    ann = add_crew("ann")
    expect ann.post("/loads/1/truck-back", "").status() == 204
    expect ann.get("/plan").int_at("short_sites.0.missing_bags") == 200

    expect ann.post("/loads/1/returned", `{"bags":199}`).status() == 201
    expect load_truck(ann, 199).json_at("is_safe") == "true"
    expect standing_of_loads() == (199, ["1"])
    expect ann.post("/loads/1/returned", `{"bags":1}`).status() == 201
    expect standing_of_loads() == (199, [])
  })
}
