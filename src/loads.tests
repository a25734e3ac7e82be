import keys
import tasks
import server/scenarios { wait }
import ./scenes {
  add_crew, crew_with_filled_bags, enter, load_truck, officer, test_keys, usual_truck, with_server,
}

with scenarios
with Keys, keys.KeyChecks = test_keys()

fn filled_in_depot() -> Int { officer().get("/depots").int_at("0.stock.filled_bags") }
fn placed_at_site() -> Int { officer().get("/sites").int_at("0.placed_bags") }

test "bags are loaded, placed, returned and recovered, and the ledger adds up" {
  with_server(() => {
    ann = crew_with_filled_bags(120)
    expect load_truck(ann, 100).int_at("load.bags_left") == 100
    expect ann.post("/loads/1/placed", `{"bags":70}`).text_at("place.site") == "km-12"
    expect ann.get("/loads?has_bags_left=true").int_at("items.0.bags_left") == 30
    expect ann.post("/loads/1/returned", `{"bags":30}`).status() == 201
    expect ann.get("/loads?has_bags_left=true").int_at("items.size") == 0
    expect filled_in_depot() == 50 and placed_at_site() == 70

    recovery = `{"depot":"tiel","reusable":25,"discarded":40}`
    expect ann.post("/sites/km-12/recovered", recovery).status() == 201
    expect ann.post("/sites/km-12/recovered", recovery).text_at("code") == "not_enough_placed_bags"
    expect filled_in_depot() == 75 and placed_at_site() == 5

    entries = json.decode<List<Entry>>(ann.get("/ledger").json_at("items"))
    expect entries.map(entry => entry.kind) == [:recovered, :returned, :placed, :loaded, :received]
    expect entries.sum(entry => entry.change.filled_bags) == 75
    expect entries.sum(entry => entry.change.loaded_bags) == 0
    expect entries.sum(entry => entry.change.placed_bags) == 5
  })
}

test "placed bags can't be loaded, returned or placed again" {
  with_server(() => {
    ann = crew_with_filled_bags(100)
    expect load_truck(ann, 100).status() == 201
    expect ann.post("/loads/1/placed", `{"bags":100}`).status() == 201

    expect load_truck(ann, 1).text_at("code") == "not_enough_filled_bags"
    for path in ["/loads/1/placed", "/loads/1/returned"] {
      expect ann.post(path, `{"bags":1}`).text_at("code") == "not_enough_loaded_bags"
    }

    expect ann.get("/loads").int_at("items.size") == 1
    expect officer().delete("/sites/km-12").status() == 409
  })
}

test "a load has to fit a known truck, on a route from its depot" {
  with_server(() => {
    ann = crew_with_filled_bags(500)
    enter("/depots/zetten", `{"fill_bags_per_hour":0}`)
    enter("/trucks/man", usual_truck.replace("tiel", "zetten"))
    expect load_truck(ann, 101).text_at("code") == "over_capacity"
    expect load_truck(ann, 1, truck: "man").text_at("code") == "wrong_depot"
    expect load_truck(ann, 1, truck: "typo").text_at("code") == "unknown_truck"
    expect load_truck(ann, 1, route: "typo").text_at("code") == "unknown_route"
    expect ann.post("/loads/1/placed", `{"bags":1}`).status() == 404
  })
}

test "a load that can get there but not back is saved, with a warning" {
  with_server(() => {
    ann = crew_with_filled_bags(200)
    wait(134m)  // It leaves at 11:15, and is back just as the road closes.
    expect load_truck(ann, 100).json_at("is_safe") == "true"
    wait(1m)
    expect load_truck(ann, 100).json_at("is_safe") == "false"
    expect filled_in_depot() == 0
  })
}

test "crews that work at once never get the same bags" {
  with_server(() => {
    crews = [crew_with_filled_bags(150), add_crew("bo")]
    loaded = tasks.map_index(2, i => load_truck(crews[i], 100).status())
    expect loaded.sorted() == [201, 409]

    id = officer().get("/loads").int_at("items.0.id")
    paths = ["/loads/{id}/placed", "/loads/{id}/returned"]
    moved = tasks.map_index(2, i => crews[i].post(paths[i], `{"bags":100}`).status())
    expect moved.sorted() == [201, 409]
    expect filled_in_depot() + placed_at_site() == 150
  })
}
