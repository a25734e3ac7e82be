// The plan as a whole: how it follows the records, the forecast and the standard.
import keys
import server/scenarios { wait }
import ./bodies {
  forecast_body, hourly_forecast_body, route_body, site_body, standard_body, truck_body,
}
import ./readings { Fate, fate_of, lacks, planned_trips, shown_plan }
import ./scenes {
  add_crew, enter, enter_district, load_truck, officer, t_plus, test_keys, with_server,
}

with scenarios
with Keys, keys.KeyChecks = test_keys()

test "there's no plan without the authority's table" {
  with_server(() => {
    expect officer().get("/plan").text_at("code") == "no_standard"
  })
}

test "crews that follow the plan leave nothing to do" {
  with_server(() => {
    enter_district(filled_bags: 300, town_length_m: 15)
    ann = add_crew("ann")
    expect ann.post("/depots/tiel/received", `{"empty_bags":500,"sand_kg":9000}`).status() == 201
    first = ann.get("/plan")
    expect first.int_at("short_sites.size") == 0 and first.int_at("sites.0.needed_bags") == 600
    expect first.text_at("roads_open_until.kade") == "{t_plus(300)}"
    expect first.int_at("fillings.0.bags") == 300 and first.int_at("fillings.0.sand_kg") == 4500
    expect first.int_at("trips.size") == 2
    expect first.text_at("trips.1.times.back_at") == "{t_plus(110)}"

    expect ann.post("/depots/tiel/filled", `{"bags":300}`).status() == 201
    for id in 1..=2 {
      wait(10m)
      expect load_truck(ann, 300).json_at("is_safe") == "true"
      expect ann.get("/plan").int_at("sites.0.underway_bags") == 300
      wait(45m)
      expect ann.post("/loads/{id}/placed", `{"bags":300}`).status() == 201
    }

    last = ann.get("/plan")
    for list in ["short_sites", "fillings", "trips"] { expect last.json_at(list) == "[]" }
  })
}

test "a truck that has been emptied isn't scheduled until it's back" {
  with_server(() => {
    enter_district()
    ann = add_crew("ann")
    back_at = load_truck(ann, 100).text_at("load.times.back_at")
    expect ann.post("/loads/1/placed", `{"bags":100}`).status() == 201
    expect ann.get("/plan").text_at("trips.0.times.loads_at") == back_at
  })
}

test "a higher forecast raises the need, closes the road sooner and shows a truck in danger" {
  with_server(() => {
    enter_district()
    ann = add_crew("ann")
    enter("/gauges/waal", forecast_body([(0, 100), (480, 320)]))
    expect load_truck(ann, 100).json_at("is_safe") == "true"
    before = ann.get("/plan")
    expect before.int_at("short_sites.size") == 0 and before.int_at("sites.0.needed_bags") == 200

    enter("/gauges/waal", hourly_forecast_body([200, 300, 340]))
    after = ann.get("/plan")
    expect after.text_at("roads_open_until.kade") == "{t_plus(30)}"
    expect after.text_at("unsafe_loads.0.truck") == "daf" and after.int_at("trips.size") == 0
    expect after.int_at("short_sites.0.missing_bags") == 800
  })
}

test "a site lacks the bags that are recovered from its wall" {
  with_server(() => {
    enter_district(filled_bags: 100, town_length_m: 5)
    ann = add_crew("ann")
    expect load_truck(ann, 100).status() == 201
    expect ann.post("/loads/1/placed", `{"bags":100}`).status() == 201
    expect ann.get("/plan").int_at("short_sites.0.missing_bags") == 100

    recovery = `{"depot":"tiel","reusable":30,"discarded":10}`
    expect ann.post("/sites/town/recovered", recovery).status() == 201
    after = ann.get("/plan")
    expect after.int_at("trips.0.bags") == 30 and after.int_at("short_sites.0.missing_bags") == 110
  })
}

test "bags that are recovered to another depot go to that depot's sites" {
  with_server(() => {
    enter_district()
    enter("/depots/ochten", `{"fill_bags_per_hour":0}`)
    enter("/trucks/man", truck_body(depot: "ochten"))
    enter("/sites/polder", site_body(length_m: 5))
    enter("/routes/polder", route_body(depot: "ochten", site: "polder", legs: [("kade", 10)]))
    expect load_truck(officer(), 300).status() == 201
    expect officer().post("/loads/1/placed", `{"bags":300}`).status() == 201
    expect fate_of("polder") == lacks(200)

    recovery = `{"depot":"ochten","reusable":150,"discarded":50}`
    expect officer().post("/sites/town/recovered", recovery).status() == 201
    expect planned_trips().has("man loads 150 at ochten for polder at T+0")
    expect fate_of("polder") == lacks(50, scheduled: 150)
    expect fate_of("town") is Fate { scheduled: 700, is_short: false, .. }
  })
}

// The bags and the sand of each filling, and when it ends.
fn planned_fillings() -> List<(Int, Int, Moment)> {
  shown_plan().fillings.map(filling => (filling.bags, filling.sand_kg, filling.ends_at))
}

test "more sand to a bag leaves a depot fewer bags to fill" {
  with_server(() => {
    enter_district(filled_bags: 0)
    materials = `{"empty_bags":1000,"sand_kg":12000}`
    expect officer().post("/depots/tiel/received", materials).status() == 201
    expect planned_fillings() == [(800, 12_000, t_plus(80))] and not fate_of("town").is_short

    enter("/standard", standard_body(sand_kg_per_bag: 20))
    expect planned_fillings() == [(600, 12_000, t_plus(60))]
    expect fate_of("town") == lacks(200, scheduled: 600)
  })
}
