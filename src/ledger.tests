import keys
import tasks
import server/scenarios { TestClient }
import ./scenes { add_crew, enter, enter_district, officer, test_keys, usual_standard, with_server }

with scenarios
with Keys, keys.KeyChecks = test_keys()

// Returns a crew at a depot that has 100 empty bags, and sand for 60.
fn crew_with_supplies() -> TestClient {
  enter_district()
  ann = add_crew("ann")
  expect ann.post("/depots/tiel/received", `{"empty_bags":100,"sand_kg":900}`).status() == 201
  ann
}

fn stock_in_tiel() -> Stock {
  json.decode<Stock>(officer().get("/depots").json_at("0.stock"))
}

test "filling uses the sand that's set at the time, and the ledger says who did it" {
  with_server(() => {
    ann = crew_with_supplies()
    expect ann.post("/depots/tiel/filled", `{"bags":10}`).status() == 201
    enter("/standard", usual_standard.replace(":15", ":20"))
    expect ann.post("/depots/tiel/filled", `{"bags":5}`).int_at("change.sand_kg") == -100
    expect stock_in_tiel() == Stock { empty_bags: 85, sand_kg: 650, filled_bags: 15 }

    entries = ann.get("/ledger")
    expect entries.text_at("items.1.kind") == "filled"
      and entries.int_at("items.1.recorded_by") == 2
    expect entries.int_at("items.1.change.sand_kg") == -150
  })
}

test "a refused record changes nothing" {
  with_server(() => {
    ann = crew_with_supplies()
    expect ann.post("/depots/tiel/filled", `{"bags":61}`).text_at("code") == "not_enough_sand"
    expect ann.post("/depots/tiel/filled", `{"bags":-1}`).status() == 400
    expect ann.post("/depots/typo/filled", `{"bags":1}`).status() == 404
    expect stock_in_tiel() == Stock { empty_bags: 100, sand_kg: 900 }
    expect ann.get("/ledger").int_at("items.size") == 1
  })
}

test "stock only leaves the books when an officer writes it off" {
  with_server(() => {
    ann = crew_with_supplies()
    enter("/depots/tiel", `{"fill_bags_per_hour":0}`)
    expect officer().delete("/depots/tiel").status() == 409
    expect ann.post("/depots/tiel/written-off", `{"sand_kg":400}`).status() == 403
    expect officer().post("/depots/tiel/written-off", `{"sand_kg":400}`).status() == 201
    expect stock_in_tiel() == Stock { empty_bags: 100, sand_kg: 500 }
  })
}

test "crews that fill at once don't use the same sand" {
  with_server(() => {
    crews = [crew_with_supplies(), add_crew("bo"), add_crew("cas")]
    statuses = tasks.map_index(3, i => crews[i].post("/depots/tiel/filled", `{"bags":25}`).status())
    expect statuses.sorted() == [201, 201, 409]
    expect stock_in_tiel() == Stock { empty_bags: 50, sand_kg: 150, filled_bags: 50 }
  })
}

test "whatever fails, a record that's sent again under its key counts once" {
  set_time_limit(120s)
  with_server(() => {
    ann = crew_with_supplies().with_header("idempotency-key", "k")
    _ = simulate(() => ann.post("/depots/tiel/filled", `{"bags":10}`))
    expect ann.post("/depots/tiel/filled", `{"bags":10}`).status() == 201
    expect stock_in_tiel() == Stock { empty_bags: 90, sand_kg: 750, filled_bags: 10 }
    expect ann.get("/ledger").int_at("items.size") == 2
  })
}
