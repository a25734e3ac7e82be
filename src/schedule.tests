import random
import ./samples { a_depot, a_route, a_truck, minute }
import ./stock { Stock }

// One truck serves the sites east and west. It unloads after 35 minutes, and is back after 55.
fn one_truck(east_closes: Int, west_closes: Int) -> Means {
  Means {
    now: minute(0),
    sand_kg_per_bag: 15,
    depots: [a_depot("tiel", Stock { filled_bags: 1000 })],
    trucks: [a_truck("daf", "tiel")],
    routes: [a_route("east", "tiel", "east"), a_route("west", "tiel", "west")],
    open: Map.of_pairs([("east", minute(east_closes)), ("west", minute(west_closes))]),
  }
}

fn wants(site: Name, bags: Int, needed_by: Int) -> Demand {
  Demand { site, bags, needed_by: minute(needed_by) }
}

fn outline(means: Means, demands: [Demand], max_trips: Size = 100) -> List<Text> {
  make(means, demands, max_trips).trips.map(trip => {
    "{trip.bags} by {trip.route} at {(trip.times.loads_at - minute(0)) / 1m}"
  })
}

test "the site that the water reaches first is served first" {
  expect outline(one_truck(500, 500), [wants("east", 150, 400), wants("west", 100, 300)])
    == ["100 by west at 0", "100 by east at 55", "50 by east at 110"]
}

test "a site that's about to be cut off goes ahead, even if that makes another late" {
  expect outline(one_truck(500, 100), [wants("east", 100, 40), wants("west", 100, 300)])
    == ["100 by west at 0", "100 by east at 55"]
}

test "trucks take the long high road once the short one closes" {
  var means = one_truck(60, 0)
  means.routes.push(a_route("high", "tiel", "east", minutes: 45))
  means.open["high"] = minute(500)
  expect outline(means, [wants("east", 200, 400)]) == ["100 by east at 0", "100 by high at 55"]
}

test "a depot's bags are kept for the site that has no other" {
  var means = one_truck(400, 500)
  means.depots = [
    a_depot("tiel", Stock { filled_bags: 100 }),
    a_depot("ochten", Stock { filled_bags: 100 }),
  ]
  means.trucks.push(a_truck("man", "ochten"))
  means.routes.push(a_route("far", "ochten", "east", minutes: 45))
  means.open["far"] = minute(400)
  expect outline(means, [wants("east", 100, 200), wants("west", 100, 300)])
    == ["100 by west at 0", "100 by far at 0"]
}

test "a part load beats the water, unless the rest would then miss the road" {
  var means = one_truck(500, 0)
  means.depots = [a_depot("tiel", Stock { empty_bags: 100, sand_kg: 1500 }, 100)]
  expect outline(means, [wants("east", 100, 65)]) == ["50 by east at 30", "50 by east at 85"]

  means.open["east"] = minute(120)
  expect outline(means, [wants("east", 100, 65)]) == ["16 by east at 10", "84 by east at 65"]

  means.open["east"] = minute(109)
  expect outline(means, [wants("east", 100, 65)]) == ["90 by east at 54"]
}

test "a truck doesn't wait for a full load if that would cost it a trip" {
  var means = one_truck(170, 0)
  means.depots = [a_depot("tiel", Stock { empty_bags: 300, sand_kg: 4500, filled_bags: 40 }, 120)]
  expect outline(means, [wants("east", 250, 400)])
    == ["50 by east at 5", "100 by east at 60", "100 by east at 115"]
}

test "a site that's already under water still gets its bags" {
  demand = Demand { site: "east", bags: 30, needed_by: none }
  expect outline(one_truck(500, 0), [demand]) == ["30 by east at 0"]
}

test "bags that would come too late for one site don't hold up another that can be saved" {
  lost = Demand { site: "east", bags: 1000, needed_by: each(none, some(minute(10))) }
  expect outline(one_truck(900, 900), [lost, wants("west", 100, 60)])[..2]
    == ["100 by west at 0", "100 by east at 55"]
}

test "if the trips are alike, as many are on time as can be, unless a wall gains" (seed: u64) {
  var rng = random.new(seed), means = one_truck(0, 0)
  in_stock = rng.below(20)
  means.depots = [a_depot("tiel", Stock { filled_bags: 100 * in_stock })]
  demands = List.filled_by(5, i => Demand {
    site: "s{i}",
    bags: 100 * (1 + rng.below(4)),
    needed_by: if rng.below(5) == 0 { none } else { minute(rng.below(600)) },
  })

  for demand in demands {
    means.routes.push(a_route(demand.site, "tiel", demand.site))
    means.open[demand.site] = minute(2000 + rng.below(100))
  }

  // After any number of trips, the rest can only be on time for the sites that are still dry.
  var most_on_time = in_stock
  for done in 0..20 {
    dry = demands.filter(each => each.needed_by is some(time) and time >= minute(35 + 55 * done))
    most_on_time = min(most_on_time, done + dry.sum(each => each.bags) / 100)
  }

  trips = make(means, demands, 100).trips
  expect trips.size == min(in_stock, demands.sum(each => each.bags) / 100)

  // Serving the first deadline first has the most trips on time, and pays no heed to walls.
  var by_deadline = List<Name>(), late = List<Name>()
  for demand in demands.sorted_by(each => (each.needed_by else minute(0), each.bags)) {
    for _ in 0..demand.bags / 100 {
      edit next = if is_on_time(demand, by_deadline.size) { by_deadline } else { late }
      next.push(demand.site)
    }
  }

  plain = merit(demands, (by_deadline + late).first_items(in_stock))
  expect plain.2 == most_on_time and merit(demands, trips.map(trip => trip.site)) >= plain
  for i, trip in trips {
    expect trip.bags == 100 and trip.times.unloaded_at == minute(35 + 55 * i)
  }
}

fn is_on_time(demand: Demand, trip_index: Int) -> Bool {
  demand.needed_by is some(time) and minute(35 + 55 * trip_index) <= time
}

// The walls in time, the walls finished and the trips on time, if full loads go to these sites.
fn merit(demands: [Demand], served: [Name]) -> (Int, Int, Int) {
  var in_time = 0, finished = 0, on_time = 0
  for demand in demands {
    own = List.filled_by(served.size, i => i).filter(i => served[i] == demand.site)
    timely = own.count(i => is_on_time(demand, i))
    if 100 * timely == demand.bags { in_time += 1 }
    if 100 * own.size == demand.bags { finished += 1 }
    on_time += timely
  }

  (in_time, finished, on_time)
}

test "a part load goes early if the crew needs the time" {
  var means = one_truck(900, 0)
  means.depots = [a_depot("tiel", Stock { empty_bags: 100, sand_kg: 1500 }, 60)]
  expect outline(means, [Demand { ..wants("east", 100, 275), rate: 30 }])
    == ["40 by east at 40", "60 by east at 100"]
}

test "a wall that fails late in its turn leaves its bags and its truck for the next" {
  slow = Demand {
    ..wants("east", 900, 500),
    rate: 200,
    underway: [Delivery { at: minute(501), bags: 1 }],
  }

  expect outline(one_truck(2000, 2000), [slow, wants("west", 1000, 530)])[0] == "100 by west at 0"
}

test "a wall that can't be finished gets the truck time that another can spare" {
  expect outline(one_truck(170, 900), [wants("east", 500, 400), wants("west", 200, 200)])
    == ["100 by east at 0", "100 by east at 55", "100 by west at 110", "100 by west at 165"]
}

test "a wall that can't be finished gets the spare bags before its road closes" {
  lines = outline(one_truck(170, 900), [wants("east", 500, 400), wants("west", 870, 900)])
  expect lines[..3] == ["100 by east at 0", "30 by east at 55", "100 by west at 110"]
}

test "spare bags go to the most important of the walls that can't be finished" {
  demands = [wants("east", 2000, 100), Demand { ..wants("west", 2000, 900), priority: 1 }]
  trips = make(one_truck(900, 900), demands, 100).trips
  expect trips.size == 10 and trips.all(trip => trip.site == "west")
}

test "a schedule stops at the most trips that it may have" {
  expect outline(one_truck(5000, 0), [wants("east", 1000, 5000)], max_trips: 3).size == 3
}

test "a wall that would need too many trips is passed over" {
  var means = one_truck(5000, 5000)
  means.trucks.push(FreeTruck { ..a_truck("huge", "tiel"), free_at: minute(1000) })
  means.trucks[1].truck.capacity_bags = 1000
  expect outline(means, [wants("east", 400, 2000), wants("west", 200, 3000)], max_trips: 3)
    == ["100 by west at 0", "100 by west at 55", "100 by east at 110"]
}

// ## One site after another
// This tries every such plan, as README.md promises under "Who goes short". It calls none of the
// scheduler.

// A site has one or two routes, and may have a load underway.
fn one_truck_district(seed: u64, site_count: Size) -> (Means, List<Demand>) {
  var rng = random.new(seed), means = one_truck(0, 0)
  span = 140 * site_count
  means.depots = [a_depot("tiel", Stock { filled_bags: rng.below(250 * site_count) })]
  means.trucks[0].free_at = minute(rng.below(20))
  demands = List.filled_by(site_count, i => Demand {
    site: "s{i}",
    bags: 1 + rng.below(300),
    needed_by: if rng.below(10) == 0 { none } else { minute(rng.below(span)) + rng.below(2) * 30s },
    priority: 1 + rng.below(3),
    rate: if rng.below(2) == 0 { none } else { 20 + rng.below(150) },
    underway: List.filled_by(rng.below(3) / 2, _ => Delivery {
      at: minute(rng.below(150)),
      bags: 1 + rng.below(100),
    }),
  })

  for demand in demands {
    for i in 0..=rng.below(2) {
      name: Name = "{demand.site}-{i}"
      means.routes.push(a_route(name, "tiel", demand.site, minutes: 1 + rng.below(50)))
      means.open[name] = minute(rng.below(span))
    }
  }

  (means, demands)
}

// For each priority, the walls that are in time and those that are finished.
type Walls = [(Int, Int); 3]

fn count_wall(edit walls: Walls, demand: Demand, brought: [Delivery]) {
  if brought.sum(each => each.bags) < demand.bags { return }
  walls[demand.priority - 1].1 += 1

  // The time at which the crew is done, in minutes multiplied by its rate.
  rate = demand.rate else 1
  var done = 0
  for delivery in (demand.underway + brought).sorted_by(each => each.at) {
    done = max(done, (delivery.at - minute(0)) / 1m * rate)
    if demand.rate is not none { done += 60 * delivery.bags }
  }

  if demand.needed_by is some(time) and minute(done.ceil_div(rate)) <= time {
    walls[demand.priority - 1].0 += 1
  }
}

fn walls_of(means: Means, demands: [Demand]) -> Walls {
  trips = make(means, demands, 10_000).trips
  var walls = [(0, 0); 3]
  for demand in demands {
    own = trips.filter(trip => trip.site == demand.site)
    count_wall(edit walls, demand, own.map(trip => Delivery {
      at: trip.times.unloaded_at,
      bags: trip.bags,
    }))
  }

  walls
}

fn best_walls(
  means: Means,
  demands: [Demand],
  start: Moment,
  in_stock: Int,
  walls: Walls,
) -> Walls {
  var best = walls
  for demand in demands.filter(each => each.bags <= in_stock) {
    var time = start, brought = List<Delivery>(), with_it = walls
    for sent in 0..demand.bags by 100 {
      drives = means.routes.filter_map(route => {
        drive = route.legs[0].minutes * 1m
        if route.site != demand.site or time + 15m + drive * 2 > means.open[route.name] {
          return none
        }

        drive
      })

      drive = drives.min() else break
      brought.push(Delivery { at: time + 15m + drive, bags: min(demand.bags - sent, 100) })
      time += 15m + drive * 2
    }

    count_wall(edit with_it, demand, brought)
    if with_it == walls { continue }
    others = demands.filter(each => each.site != demand.site)
    with_others = best_walls(means, others, time, in_stock - demand.bags, with_it)
    if with_others > best { best = with_others }
  }

  best
}

fn is_unbeaten(seed: u64, site_count: Size) -> Bool {
  (means, demands) = one_truck_district(seed, site_count)
  in_stock = means.depots[0].stock.filled_bags
  walls_of(means, demands)
    >= best_walls(means, demands, means.trucks[0].free_at, in_stock, [(0, 0); 3])
}

test "with one truck and five sites, no plan that serves one after another has better walls" (
  seed: u64,
) {
  expect is_unbeaten(seed, each(2, 5))
}

// ## Larger districts

test "at each of many depots, a less important site goes first just if that costs no wall" {
  var means = Means { ..one_truck(0, 0), depots: [], trucks: [], routes: [] }
  var demands = List<Demand>()
  for i in 0..12 {
    means.depots.push(a_depot("d{i}", Stock { filled_bags: 1000 }))
    means.trucks.push(a_truck("t{i}", "d{i}"))
    town = Demand { ..wants("town{i}", 400 + i % 2 * 100, 400), priority: 1 }
    polder = Demand { ..wants("polder{i}", 100, 400), priority: 3 }
    for (demand, closes) in [(town, 300), (polder, 60)] {
      means.routes.push(a_route(demand.site, "d{i}", demand.site))
      means.open[demand.site] = minute(closes)
      demands.push(demand)
    }
  }

  expect walls_of(means, demands) == [(12, 12), (0, 0), (6, 6)]
}

test "among many walls that can't be finished, the one that can gets its bags" {
  var means = one_truck(2000, 0)
  var demands: List<Demand> = [Demand { ..wants("east", 950, 2000), priority: each(1, 3) }]
  for i in 0..40 {
    demands.push(Demand { ..wants("s{i}", 501, 400), priority: 1 })
    means.routes.push(a_route("s{i}", "tiel", "s{i}"))
    means.open["s{i}"] = minute(300)
  }

  trips = make(means, demands, 100).trips
  expect trips.filter(trip => trip.site == "east").sum(trip => trip.bags) == 950
  expect trips.sum(trip => trip.bags) == 1000
}

test "at each of many depots, a wall that needs an idle truck gets it before other sites do" {
  var means = Means { ..one_truck(0, 0), depots: [], trucks: [], routes: [] }
  var demands = List<Demand>()
  other_priority: Priority = each(1, 3)
  for i in 0..100 {
    means.depots.push(a_depot("d{i}", Stock { empty_bags: 20_000, sand_kg: 300_000 }, 1200))
    for load_minutes in [5, 30] {
      var free = a_truck("t{i}-{load_minutes}", "d{i}")
      free.truck.capacity_bags = 600
      free.truck.load_minutes = load_minutes
      means.trucks.push(free)
    }

    town = Demand { ..wants("town{i}", 1400, 400), priority: 1 }
    polder = Demand { ..wants("polder{i}", 4000, 100), priority: other_priority }
    for demand in [town, polder] {
      means.routes.push(a_route(demand.site, "d{i}", demand.site))
      means.open[demand.site] = minute(120)
      demands.push(demand)
    }
  }

  expect walls_of(means, demands) == [(100, 100), (0, 0), (0, 0)]
}
