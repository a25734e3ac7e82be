import keys
import random
import tasks
import server/scenarios { TestClient }
import ./bodies { route_body, site_body, standard_body, truck_body }
import ./readings { saved_loads }
import ./scenes { add_crew, enter, enter_district, load_truck, officer, test_keys, with_server }
import ./sites

with scenarios
with Keys, keys.KeyChecks = test_keys()

// Returns a crew at a depot that has 100 empty bags, and sand for 60.
fn crew_with_supplies() -> TestClient {
  enter_district(filled_bags: 0)
  ann = add_crew("ann")
  expect ann.post("/depots/tiel/received", `{"empty_bags":100,"sand_kg":900}`).status() == 201
  ann
}

fn stock_in_tiel() -> Stock {
  json.decode<Stock>(officer().get("/depots").json_at("0.stock"))
}

test "filling uses the sand that's set at the time, and the ledger says who did it" {
  with_server(() => {
    ann = crew_with_supplies()
    expect ann.post("/depots/tiel/filled", `{"bags":10}`).status() == 201
    enter("/standard", standard_body(sand_kg_per_bag: 20))
    expect ann.post("/depots/tiel/filled", `{"bags":5}`).int_at("change.sand_kg") == -100
    expect stock_in_tiel() == Stock { empty_bags: 85, sand_kg: 650, filled_bags: 15 }

    entries = ann.get("/ledger")
    expect entries.text_at("items.1.kind") == "filled"
      and entries.int_at("items.1.recorded_by") == 2
    expect entries.int_at("items.1.change.sand_kg") == -150
  })
}

test "a refused record changes nothing" {
  with_server(() => {
    ann = crew_with_supplies()
    expect ann.post("/depots/tiel/filled", `{"bags":61}`).text_at("code") == "not_enough_sand"
    expect ann.post("/depots/tiel/filled", `{"bags":-1}`).status() == 400
    expect ann.post("/depots/typo/filled", `{"bags":1}`).status() == 404
    expect stock_in_tiel() == Stock { empty_bags: 100, sand_kg: 900 }
    expect ann.get("/ledger").int_at("items.size") == 1
  })
}

test "stock only leaves the books when an officer writes it off" {
  with_server(() => {
    ann = crew_with_supplies()
    enter("/depots/tiel", `{"fill_bags_per_hour":0}`)
    expect officer().delete("/depots/tiel").status() == 409
    expect ann.post("/depots/tiel/written-off", `{"sand_kg":400}`).status() == 403
    expect officer().post("/depots/tiel/written-off", `{"sand_kg":400}`).status() == 201
    expect stock_in_tiel() == Stock { empty_bags: 100, sand_kg: 500 }
  })
}

test "crews that fill at once don't use the same sand" {
  with_server(() => {
    crews = [crew_with_supplies(), add_crew("bo"), add_crew("cas")]
    statuses = tasks.map_index(3, i => crews[i].post("/depots/tiel/filled", `{"bags":25}`).status())
    expect statuses.sorted() == [201, 201, 409]
    expect stock_in_tiel() == Stock { empty_bags: 50, sand_kg: 150, filled_bags: 50 }
  })
}

test "whatever fails, a record that's sent again under its key counts once" {
  set_time_limit(120s)
  with_server(() => {
    ann = crew_with_supplies().with_header("idempotency-key", "k")
    _ = simulate(() => ann.post("/depots/tiel/filled", `{"bags":10}`))
    expect ann.post("/depots/tiel/filled", `{"bags":10}`).status() == 201
    expect stock_in_tiel() == Stock { empty_bags: 90, sand_kg: 750, filled_bags: 10 }
    expect ann.get("/ledger").int_at("items.size") == 2
  })
}

fn entry_ids(page: scenarios.Reply) -> List<Int> {
  json.decode<List<Entry>>(page.json_at("items")).map(entry => entry.id.value)
}

test "the ledger's next page isn't shifted by a new record" {
  with_server(() => {
    enter_district()
    ann = add_crew("ann")
    for _ in 0..104 {
      expect ann.post("/depots/tiel/received", `{"sand_kg":1}`).status() == 201
    }

    first = ann.get("/ledger")
    expect entry_ids(first) == List.filled_by(100, i => 105 - i)

    expect ann.post("/depots/tiel/received", `{"sand_kg":1}`).status() == 201
    last = ann.get("/ledger?after={first.text_at("next")}")
    expect entry_ids(last) == [5, 4, 3, 2, 1]
    expect json.parse(last.body).at("next").opt_text() is none
  })
}

test "a depot can hold a trillion filled bags, and no more" {
  with_server(() => {
    enter_district()
    ann = add_crew("ann")
    expect ann.post("/depots/tiel/received", `{"filled_bags":999999995000}`).status() == 201
    refusal = ann.post("/depots/tiel/received", `{"filled_bags":1}`)
    expect refusal.status() == 409 and refusal.text_at("code") == "too_much_stock"
    expect stock_in_tiel().filled_bags == 1_000_000_000_000
    expect entry_ids(ann.get("/ledger")) == [2, 1]
  })
}

// ## The server against plain books
// The books have a count for each key, such as "d0 sand". They call none of the server's code.

type Books = Map<Text, Int>

// A record has to be accepted unless it takes more of something than there is.
fn expect_booked(edit books: Books, reply: scenarios.Reply, changes: [(Text, Int)]) {
  is_possible = changes.all(((key, by)) => (books.get(key) else 0) + by >= 0)
  expect reply.status() == if is_possible { 201 } else { 409 }
  if is_possible {
    for (key, by) in changes { books.get_or_insert(key, 0) += by }
  }
}

fn saved_books() -> Books {
  var books = Books()
  for depot in json.decode<List<depots.Depot>>(officer().get("/depots").body) {
    books["{depot.name} empty"] = depot.stock.empty_bags
    books["{depot.name} sand"] = depot.stock.sand_kg
    books["{depot.name} filled"] = depot.stock.filled_bags
  }

  for site in json.decode<List<sites.Site>>(officer().get("/sites").body) {
    books["{site.name} placed"] = site.placed_bags
  }

  for load in saved_loads() { books["load {load.id}"] = load.bags_left }
  books
}

// Enters or replaces a depot with its truck, a site, and the route between them.
fn enter_places(depot: Str, site: Str) {
  enter("/depots/{depot}", `{"fill_bags_per_hour":600}`)
  enter("/sites/{site}", site_body())
  enter("/trucks/{depot}", truck_body(depot: depot))
  enter("/routes/{depot}-{site}", route_body(depot, site))
}

data SentLoad { id: Int, depot: Text, site: Text }

// Each seed takes a few seconds, which is too long to try all 256.
type Seed = u8 where it < 12

test "every count agrees with plain books, whatever is recorded or replaced" (seed: Seed) {
  set_time_limit(120s)
  with_server(() => {
    enter_district(filled_bags: 0)
    for i in 0..4 { enter_places("d{i / 2}", "s{i % 2}") }

    var rng = random.new(u64(seed)), books = Books(), sent = List<SentLoad>()
    for _ in 0..8 {
      kg = 1 + rng.below(20)
      enter("/standard", standard_body(sand_kg_per_bag: kg))
      for kind in Kind.all { send_record(edit rng, edit books, edit sent, kind, kg) }
      enter_places("d{rng.below(2)}", "s{rng.below(2)}")
      expect saved_books().filter((_, count) => count != 0)
        == books.filter((_, count) => count != 0)
    }
  })
}

fn send_record(
  edit rng: random.Rng,
  edit books: Books,
  edit sent: List<SentLoad>,
  kind: Kind,
  kg: Int,
) {
  (depot, site) = ("d{rng.below(2)}", "s{rng.below(2)}")
  (empty, sand, filled) = ("{depot} empty", "{depot} sand", "{depot} filled")
  (bags, others) = (1 + rng.below(4), rng.below(3))
  body = json.object().int("bags", bags).finish()
  match kind {
    :received => {
      more = Stock { empty_bags: 2 * bags, sand_kg: 30 * bags, filled_bags: 3 * others }
      reply = officer().post("/depots/{depot}/received", json.encode(more))
      expect_booked(edit books, reply, [(empty, 2 * bags), (sand, 30 * bags), (filled, 3 * others)])
    }
    :written_off => {
      lost = Stock { empty_bags: others, sand_kg: bags, filled_bags: 1 }
      reply = officer().post("/depots/{depot}/written-off", json.encode(lost))
      expect_booked(edit books, reply, [(empty, -others), (sand, -bags), (filled, -1)])
    }
    :filled => {
      reply = officer().post("/depots/{depot}/filled", body)
      expect_booked(edit books, reply, [(empty, -bags), (sand, -bags * kg), (filled, bags)])
    }
    :loaded => {
      reply = load_truck(officer(), 2 * bags, truck: depot, route: "{depot}-{site}")
      id = if reply.status() == 201 { reply.int_at("load.id") } else { 0 }
      expect_booked(edit books, reply, [(filled, -2 * bags), ("load {id}", 2 * bags)])
      if id > 0 {
        sent.push(SentLoad { id, depot, site })
        expect officer().post("/loads/{id}/truck-back", "").status() == 204
      }
    }
    :returned | :placed => {
      load = rng.choice(sent) else return
      reply = officer().post("/loads/{load.id}/{kind.name}", body)
      target = if kind == :placed { "{load.site} placed" } else { "{load.depot} filled" }
      expect_booked(edit books, reply, [("load {load.id}", -bags), (target, bags)])
    }
    :recovered => {
      recovery = json.encode(Recovery { depot, reusable: others, discarded: 1 })
      reply = officer().post("/sites/{site}/recovered", recovery)
      expect_booked(edit books, reply, [("{site} placed", -others - 1), (filled, others)])
    }
  }
}
