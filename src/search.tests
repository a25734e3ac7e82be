// Who goes short, as the server shows it. schedule.tests and plan.tests try many more districts.
import keys
import server/scenarios
import ./bodies { site_body, truck_body }
import ./readings { Fate, fate_of, lacks }
import ./scenes { enter, enter_district, enter_road, enter_site, officer, test_keys, with_server }

with scenarios
with Keys, keys.KeyChecks = test_keys()

test "a wall that can't be finished is passed over for one that can" {
  with_server(() => {
    enter_district(town_length_m: none)
    enter_site("far", site_body(height_cm: 299, length_m: 10), minutes: 120)
    enter_site("near", site_body(length_m: 40), minutes: 10)
    expect fate_of("near") is Fate { scheduled: 1600, is_short: false, .. }
    expect fate_of("far") == lacks(400)
  })
}

test "two walls come before one, unless it's more important and can be finished" {
  with_server(() => {
    enter_district(filled_bags: 800)
    for name in ["a", "b"] { enter_site(name, site_body(length_m: 10)) }
    expect not fate_of("a").is_short and not fate_of("b").is_short and fate_of("town") == lacks(800)

    enter_site("town", site_body(length_m: 20, priority: 1))
    enter_site("b", site_body(length_m: 10, priority: 3))
    expect not fate_of("town").is_short
      and fate_of("a") == lacks(400)
      and fate_of("b") == lacks(400)

    expect officer().post("/depots/tiel/written-off", `{"filled_bags":1}`).status() == 201
    expect not fate_of("a").is_short and fate_of("b") == lacks(400)
    expect fate_of("town") == lacks(401, scheduled: 399)
  })
}

test "a less important site goes first, but only if that costs no other wall" {
  with_server(() => {
    enter_district()
    enter("/roads/veer", `{"gauge":"waal","height_cm":130}`)
    enter_site("town", site_body(length_m: 20, priority: 1))
    enter_site("polder", site_body(length_m: 5, priority: 3), road: "veer")
    shown = officer().get("/plan")
    expect shown.text_at("trips.0.site") == "polder" and shown.int_at("short_sites.size") == 0

    enter_site("town", site_body(length_m: 35, priority: 1))
    expect not fate_of("town").is_short and fate_of("polder") == lacks(200)
  })
}

test "a wall in time comes before a late one, unless that's more important" {
  with_server(() => {
    enter_district(filled_bags: 400, town_length_m: none)
    enter_site("a", site_body(length_m: 10, place_bags_per_hour: 60))
    enter_site("b", site_body(length_m: 10))
    expect not fate_of("b").is_short and fate_of("a") == lacks(400)

    enter_site("a", site_body(length_m: 10, priority: 1, place_bags_per_hour: 60))
    expect fate_of("a") == Fate { scheduled: 400, late: 35, finished: 435, is_short: true }
    expect fate_of("b") == lacks(400)
  })
}

test "a wall beyond the table counts as in time, though it's reported" {
  with_server(() => {
    enter_district(filled_bags: 400, town_length_m: none)
    enter_site("low", site_body(height_cm: 280, length_m: 10, priority: 1))
    enter_site("b", site_body(length_m: 10))
    expect fate_of("low") == Fate { scheduled: 400, finished: 90, is_short: true }
    expect officer().get("/plan").json_at("sites.1.is_beyond_table") == "true"
    expect fate_of("b") == lacks(400)
  })
}

test "a truck isn't left idle while it could bring a short site bags as they're filled" {
  with_server(() => {
    enter_district(filled_bags: 0)
    enter("/depots/tiel", `{"fill_bags_per_hour":1200}`)
    materials = `{"empty_bags":20000,"sand_kg":300000}`
    expect officer().post("/depots/tiel/received", materials).status() == 201
    enter_road("kade", height_cm: 160)
    for (name, minutes) in [("daf", 5), ("man", 30)] {
      enter("/trucks/{name}", truck_body(capacity_bags: 600, load_minutes: minutes))
    }

    enter_site("town", site_body(length_m: 35))
    expect fate_of("town") is Fate { scheduled: 1400, is_short: false, .. }
    enter_site("town", site_body(length_m: 100))
    expect fate_of("town") == lacks(2600, scheduled: 1400)
  })
}
