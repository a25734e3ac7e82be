import random
import server/row_ids { Id }
import ./need { TableRow }
import ./samples { a_depot, a_route, a_truck, hourly, minute }
import ./stock { Stock }
import ./units { Amount, Elevation }

// The site needs 200 bags by minute 240. A round trip takes 55 minutes, and the road closes at 180.
fn district() -> Situation {
  site = Site {
    name: "km-12",
    gauge: "waal",
    height_cm: 300,
    length_m: 20,
    priority: 2,
    place_bags_per_hour: none,
    placed_bags: 0,
  }

  Situation {
    now: minute(0),
    standard: Standard {
      sand_kg_per_bag: 15,
      bag_table: [TableRow { wall_cm: 25, bags_per_metre: 10 }],
    },
    forecasts: Map.of_pairs([("waal", hourly([100, 150, 200, 250, 300, 320]))]),
    depots: [a_depot("tiel", Stock { filled_bags: 1000 })],
    sites: [site],
    roads: [Road { name: "low", gauge: "waal", height_cm: 250 }],
    routes: [a_route("low", "tiel", "km-12")],
    trucks: [a_truck("daf", "tiel").truck],
    loads: [],
  }
}

// The district, just as the truck leaves with a load.
fn with_load(departs: Int, bags_left: Amount, bags_placed: Amount = 0) -> Situation {
  load = Load {
    id: Id(1),
    truck: "daf",
    route: "low",
    roads: ["low"],
    depot: "tiel",
    site: "km-12",
    bags: 100,
    bags_left,
    bags_placed,
    times: travel.timetable(district().trucks[0], 20m, minute(departs - 10)),
  }

  var situation = Situation { ..district(), now: minute(departs), loads: [load] }
  situation.sites[0].placed_bags = bags_placed
  situation
}

test "a site is short of what can't be brought before its road closes" {
  expect make(Situation { ..district(), now: minute(70) }).short_sites.is_empty()
  expect make(Situation { ..district(), now: minute(71) }).short_sites
    is [Outlook { scheduled_bags: 100, missing_bags: 100, late_bags: 0, .. }]
}

test "a site is short if its bags come after the water" {
  var situation = Situation { ..district(), now: minute(150) }
  situation.roads[0].height_cm = 400
  expect make(situation).short_sites.is_empty()
  situation.now = minute(151)
  expect make(situation).short_sites is [Outlook { missing_bags: 0, late_bags: 100, .. }]
}

test "a site is short if the table has no wall that high" {
  var situation = district()
  situation.sites[0].height_cm = 294
  expect make(situation).short_sites is [Outlook { missing_bags: 0, is_beyond_table: true, .. }]
}

test "one site's spare placed bags are no help to another" {
  var situation = Situation { ..district(), depots: [a_depot("tiel", Stock {})] }
  situation.sites.push(Site { ..situation.sites[0], name: "km-13", placed_bags: 5000 })
  expect make(situation).short_sites is [Outlook { site: "km-12", missing_bags: 200, .. }]
}

test "a load counts toward its site, and keeps its truck until that's back" {
  for situation in [with_load(10, bags_left: 100), with_load(10, bags_left: 0, bags_placed: 100)] {
    expect make(situation).trips is [trip]
      and trip.bags == 100
      and trip.times.loads_at == minute(55)
  }
}

test "a load that's wholly returned frees its truck" {
  expect make(with_load(10, bags_left: 0)).trips[0].times.loads_at == minute(10)
}

test "an unsafe load isn't counted on, and nor is its truck" {
  var situation = with_load(136, bags_left: 100)
  situation.roads.push(Road { name: "high", gauge: "waal", height_cm: 400 })
  situation.routes.push(a_route("high", "tiel", "km-12"))
  made = make(situation)
  expect made.unsafe_loads.size == 1 and made.trips.is_empty() and made.sites[0].missing_bags == 200
}

test "an unsafe load counts once some of it is placed" {
  expect make(with_load(136, bags_left: 99, bags_placed: 1)).sites[0].underway_bags == 99
}

test "a load whose route was deleted is unsafe" {
  expect make(Situation { ..with_load(10, bags_left: 100), routes: [] }).unsafe_loads.size == 1
}

test "bags that aren't placed when the water comes are late, unless they're spare" {
  var situation = Situation { ..with_load(10, bags_left: 100), now: minute(241) }
  situation.sites[0].placed_bags = 170
  expect make(situation).short_sites is [Outlook { missing_bags: 0, late_bags: 30, .. }]
  situation.sites[0].placed_bags = 200
  expect make(situation).short_sites.is_empty()
}

test "a plan says when a forecast has run out, or a road starts out under water" {
  expect make(district()).expired_forecasts.is_empty()
  expect make(Situation { ..district(), now: minute(300) }).expired_forecasts == ["waal"]

  var situation = district()
  situation.roads[0].height_cm = 100
  expect make(situation).closed_roads == ["low"] and make(situation).trips.is_empty()
}

test "what the limit on trips leaves out is reported as missing" {
  made = make(district(), max_trips: 1)
  expect made.is_at_trip_limit and made.short_sites[0].missing_bags == 100
}

// ## Rehearsing a plan
// These act out a plan a minute at a time, from the spec's words. They call none of the planner.

test "a plan can be carried out, and reports just the sites that it leaves short" (seed: u64) {
  rehearse(random_district(seed, site_count: each(3, 9)))
}

test "a plan can be carried out while its trucks wait for bags" (seed: u64) {
  rehearse(district_that_fills(seed))
}

test "a plan can be carried out around the loads that are underway" (seed: u64) {
  rehearse(district_at_work(seed))
}

fn rehearse(situation: Situation) {
  made = make(situation)
  expect made.starts_at == situation.now
  for load in situation.loads { rehearse_load(situation, load, made) }
  for trip in made.trips { rehearse_drive(situation, trip) }
  for truck in situation.trucks { rehearse_truck(truck, made) }
  for depot in situation.depots {
    rehearse_depot(depot, situation.standard.sand_kg_per_bag, made)
  }

  for i, site in situation.sites { rehearse_wall(situation, site, made.sites[i], made) }

  // No site is sent bags that it has already, or that are on their way.
  for shown in made.sites {
    expect shown.underway_bags
      == loads_to_count_on(situation, shown.site).sum(load => load.bags_left)
    expect shown.scheduled_bags + shown.missing_bags
      == max(shown.needed_bags - shown.placed_bags - shown.underway_bags, 0)
  }
}

test "no truck could add a trip, at any minute, for a wall that lacks bags" (seed: u64) {
  situation = match each(0..4) {
    0 => random_district(seed)
    1 => random_district(seed, site_count: 9)
    2 => district_at_work(seed)
    else => district_that_fills(seed)
  }

  made = make(situation)
  for route in situation.routes {
    if made.sites.any(site => site.site == route.site and site.missing_bags == 0) { continue }
    for truck in situation.trucks.filter(each => each.depot == route.depot) {
      for wait in 0..420 {
        times = travel.timetable(truck, travel.drive_time(route.legs), situation.now + wait * 1m)
        expect times.back_at > minute(420)
          or is_busy(situation, made, truck, times)
          or not has_spare_bag(situation, made, route.depot, times.loads_at)
          or drive_along(situation, route.legs.reversed(), times.unloaded_at) is none
      }
    }
  }
}

fn is_busy(situation: Situation, made: Plan, truck: Truck, times: travel.Timetable) -> Bool {
  made.trips.any(trip => {
    trip.truck == truck.name
      and trip.times.loads_at < times.back_at
      and times.loads_at < trip.times.back_at
  })
    or situation.loads.any(load => {
      load.truck == truck.name
        and not load.is_truck_back
        and load.bags_left + load.bags_placed > 0
        and (times.loads_at < load.times.back_at or made.unsafe_loads.has(load))
    })
}

// Whether one more bag could be loaded then, and every trip still have its own.
fn has_spare_bag(situation: Situation, made: Plan, name: Name, time: Moment) -> Bool {
  depot = situation.depots.first_where(each => each.name == name) else panic("no depot")
  Stock { empty_bags, sand_kg, filled_bags } = depot.stock
  sent = made.trips.filter(trip => trip.depot == name)
  ([time] + sent.map(trip => trip.times.loads_at).filter(later => later > time)).all(then => {
    to_fill =
      sent.sum(trip => if trip.times.loads_at <= then { trip.bags } else { 0 }) + 1 - filled_bags
    to_fill <= min(empty_bags, sand_kg / 15)
      and to_fill * 1h <= (then - situation.now) * depot.fill_bags_per_hour
  })
}

test "the random districts keep the planner busy, and sometimes defeat it" {
  plans = List.filled_by(100, seed => make(random_district(u64(seed))))
  expect plans.count(made => made.trips.size >= 5 and made.fillings.size > 0) >= 20
  expect plans.count(made => made.short_sites.any(short => short.late_bags > 0)) >= 20
  expect plans.count(
    made => made.sites.any(site => site.scheduled_bags > 0 and not site.is_short())
  ) >= 20
}

test "the districts at work have every kind of load, and their trucks go out again" {
  var safe = 0, stuck = 0, got_through = 0, turned_round = 0, returned = 0, awaited = 0
  var lost = 0
  for seed in 0..300 {
    situation = district_at_work(u64(seed))
    rehearse(situation)
    trips = make(situation).trips
    for load in situation.loads {
      if load.bags_left + load.bags_placed == 0 {
        returned += 1
      } else if delivers(situation, load) {
        safe += 1
      } else if load.bags_placed > 0 {
        got_through += 1
      } else if load.is_truck_lost {
        lost += 1
      } else if gets_home(situation, load) {
        turned_round += 1
      } else {
        stuck += 1
      }

      awaited += trips.count(
        trip => trip.truck == load.truck and trip.times.loads_at == load.times.back_at
      )
    }
  }

  for count in [safe, stuck, lost, got_through, turned_round, returned, awaited] {
    expect count >= 20
  }
}

test "less important sites never cost more important walls" (seed: u64) {
  situation =
    each(random_district(seed, site_count: 9), district_at_work(seed), district_that_fills(seed))
  max_trips = each(10, 10_000)
  for_all = make(situation, max_trips)
  for down_to in 1..=2 {
    alone = Situation {
      ..situation,
      sites: situation.sites.filter(site => site.priority <= down_to),
    }

    expect walls(for_all, down_to) >= walls(make(alone, max_trips), down_to)
  }
}

test "the same situation gets the same plan" (seed: u64) {
  expect make(district_at_work(seed)) == make(district_at_work(seed))
}

// For each priority, the walls that are in time and those that are finished.
fn walls(made: Plan, down_to: Int) -> List<(Int, Int)> {
  List.filled_by(down_to, i => {
    finished = made.sites.filter(site => site.priority == i + 1 and site.missing_bags == 0)
    (finished.count(site => site.late_bags == 0), finished.size)
  })
}

fn random_district(seed: u64, site_count: Size = 3) -> Situation {
  var rng = random.new(seed), situation = district()
  situation.now = minute(rng.below(30))
  situation.standard.bag_table = [
    TableRow { wall_cm: 25, bags_per_metre: 4 },
    TableRow { wall_cm: 120, bags_per_metre: 9 },
  ]
  situation.forecasts = Map.of(["g0", "g1"], name => {
    (copy name, hourly(List.filled_by(8, hour => Elevation(25 * hour + rng.below(70)))))
  })

  situation.depots = List.filled_by(2, i => {
    stock = Stock {
      empty_bags: rng.below(600),
      sand_kg: rng.below(9000),
      filled_bags: rng.below(100),
    }

    a_depot("d{i}", stock, 37 * rng.below(6))
  })

  situation.trucks = List.filled_by(4, i => Truck {
    name: "t{i}",
    depot: "d{rng.below(2)}",
    capacity_bags: 1 + rng.below(80),
    load_minutes: 1 + rng.below(15),
    unload_minutes: 1 + rng.below(15),
  })

  situation.sites = List.filled_by(site_count, i => Site {
    name: "s{i}",
    gauge: "g{rng.below(2)}",
    height_cm: 40 + rng.below(190),
    length_m: 1 + rng.below(40),
    priority: 1 + rng.below(3),
    place_bags_per_hour: if rng.below(2) == 0 { none } else { 1 + rng.below(150) },
    placed_bags: rng.below(40),
  })

  situation.roads = List.filled_by(5, i => Road {
    name: "r{i}",
    gauge: "g{rng.below(2)}",
    height_cm: 30 + rng.below(250),
  })

  situation.routes = List.filled_by(2 * site_count, i => Route {
    name: "route{i}",
    depot: "d{rng.below(2)}",
    site: "s{rng.below(site_count)}",
    legs: List.filled_by(1 + i % 3, _ => routes.Leg {
      road: "r{rng.below(5)}",
      minutes: 1 + rng.below(20),
    }),
  })

  // Some of these have passed, and some are after the water or the forecast's end.
  for edit road in situation.roads {
    if rng.below(4) == 0 { road.closes_at = minute(rng.below(500) - 20) }
  }

  situation
}

// Unlike trucks wait for bags, of which there's no lack in the end.
fn district_that_fills(seed: u64) -> Situation {
  var rng = random.new(~seed), situation = random_district(seed, site_count: 6)
  for edit depot in situation.depots {
    depot.stock = Stock { empty_bags: 5000, sand_kg: 75_000 }
    depot.fill_bags_per_hour = 100 + rng.below(400)
  }

  for edit truck in situation.trucks {
    truck.capacity_bags = 100 + rng.below(300)
    truck.load_minutes = 1 + rng.below(60)
  }

  for edit site in situation.sites { site.length_m = 1 + rng.below(120) }

  situation
}

// The same district up to two hours later. A truck may have several loads, and a route may have
// been deleted or changed since one left.
fn district_at_work(seed: u64) -> Situation {
  var rng = random.new(~seed), situation = random_district(seed)
  situation.now += rng.below(120) * 1m
  for id in 1..=1 + rng.below(6) {
    truck = copy situation.trucks[rng.below(situation.trucks.size)]
    own_routes = situation.routes.filter(route => route.depot == truck.depot)
    route = rng.choice(own_routes) else continue
    bags = 1 + rng.below(truck.capacity_bags)
    bags_placed = [0, 0, rng.below(bags), bags][rng.below(4)]
    bags_left = [bags - bags_placed, rng.below(bags - bags_placed + 1), 0][rng.below(3)]
    departs = rng.below((situation.now - minute(0)) / 1m + 1)
    situation.loads.push(Load {
      id: Id(id),
      truck: truck.name,
      route: route.name,
      roads: route.roads(),
      depot: route.depot,
      site: route.site,
      bags,
      bags_left,
      bags_placed,
      times: travel.timetable(
        truck,
        travel.drive_time(route.legs),
        minute(departs - truck.load_minutes),
      ),
    })

    for edit site in situation.sites {
      if site.name == route.site { site.placed_bags += bags_placed }
    }
  }

  for edit load in situation.loads {
    load.is_truck_back = rng.below(3) == 0
    if load.is_truck_back and rng.below(6) > 0 {
      offset = [-10m, -1us, 0s, 10m][rng.below(4)]
      load.truck_back_at = min(load.times.unloaded_at + offset, situation.now)
    }

    if load.times.back_at <= situation.now and rng.below(2) == 0 {
      load.was_safe = rng.below(3) > 0
    }
  }

  situation.routes.remove(rng.below(situation.routes.size))
  for edit route in situation.routes {
    match rng.below(12) {
      0 => route.site = "s{rng.below(3)}"
      1 => route.depot = "d{rng.below(2)}"
      2 | 3 => route.legs[0].minutes = 1 + rng.below(20)
      4 => route.legs[0].road = "r{rng.below(5)}"
      else => {}
    }
  }

  for edit load in situation.loads {
    load.is_truck_lost = load.was_safe != true and rng.below(8) == 0
  }

  situation
}

// Returns how far the water is above a height, in sixtieths of a centimetre. The forecast has a
// level for each hour, and has to reach as far as the time.
fn depth(forecast: Forecast, height_cm: Int, time: Moment) -> Int {
  (hour, past) = ((time - minute(0)) / 1h, (time - minute(0)) / 1m % 60)
  rise = if past == 0 { 0 } else { forecast[hour + 1].level_cm - forecast[hour].level_cm }
  (forecast[hour].level_cm - height_cm) * 60 + rise * past
}

fn was_flooded(forecast: Forecast, height_cm: Int, by_time: Moment) -> Bool {
  for count in 0..=(by_time - minute(0)) / 1m {
    if depth(forecast, height_cm, minute(count)) > 0 { return true }
    if depth(forecast, height_cm, minute(count)) == 0 and minute(count) < by_time { return true }
  }

  false
}

fn rehearse_drive(situation: Situation, trip: Trip) {
  route = situation.routes.first_where(each => each.name == trip.route) else panic("no route")
  truck = situation.trucks.first_where(each => each.name == trip.truck) else panic("no truck")
  expect route.site == trip.site and route.depot == trip.depot and truck.depot == trip.depot

  times = trip.times
  expect times.departs_at == times.loads_at + truck.load_minutes * 1m
  expect drive_along(situation, route.legs, times.departs_at) == times.arrives_at
  expect times.unloaded_at == times.arrives_at + truck.unload_minutes * 1m
  expect drive_along(situation, route.legs.reversed(), times.unloaded_at) == times.back_at
}

// Returns when the truck gets to the other end, or none if it meets water or a barrier.
fn drive_along(situation: Situation, legs: [routes.Leg], start: Moment) -> Moment? {
  var time = start
  for leg in legs {
    road = situation.roads.first_where(each => each.name == leg.road) else panic("no road")
    time += leg.minutes * 1m
    if was_flooded(situation.forecasts[road.gauge], road.height_cm, time) { return none }
    if road.closes_at is some(closes_at) and time > closes_at { return none }
  }

  time
}

// Whether the truck can keep to its times and stay dry, on the roads that it took.
fn gets_home(situation: Situation, load: Load) -> Bool {
  load.was_safe != false and not load.is_truck_lost and situation.routes.any(route => {
    (route.name, route.depot, route.site) == (load.route, load.depot, load.site)
      and route.legs.map(leg => leg.road) == load.roads
      and drive_along(situation, route.legs, load.times.departs_at) is some(arrival)
      and arrival <= load.times.arrives_at
      and drive_along(situation, route.legs.reversed(), load.times.unloaded_at) is not none
  })
}

fn delivers(situation: Situation, load: Load) -> Bool {
  home_at = load.truck_back_at else load.times.back_at
  home_at >= load.times.unloaded_at and gets_home(situation, load)
}

fn loads_to_count_on(situation: Situation, site: Name) -> List<Load> {
  situation.loads.filter(
    load => load.site == site and (load.bags_placed > 0 or delivers(situation, load))
  )
}

fn rehearse_load(situation: Situation, load: Load, made: Plan) {
  is_returned = load.bags_left + load.bags_placed == 0
  is_over = is_returned or (load.bags_placed > 0 and (load.was_safe == true or load.is_truck_back))
  is_in_danger = not is_over and not delivers(situation, load)
  expect made.unsafe_loads.any(each => each.id == load.id) == is_in_danger

  for trip in made.trips.filter(each => each.truck == load.truck and not load.is_truck_back) {
    expect not is_in_danger
    expect is_returned or trip.times.loads_at >= load.times.back_at
  }
}

fn rehearse_truck(truck: Truck, made: Plan) {
  var free_at = made.starts_at
  for trip in made.trips.filter(each => each.truck == truck.name) {
    expect trip.times.loads_at >= free_at and trip.bags <= truck.capacity_bags
    free_at = trip.times.back_at
  }
}

fn rehearse_depot(depot: Depot, sand_kg_per_bag: Int, made: Plan) {
  var to_fill = 0, loaded = 0
  for filling in made.fillings.filter(each => each.depot == depot.name) {
    to_fill += filling.bags
    expect filling.starts_at == made.starts_at and filling.sand_kg == to_fill * sand_kg_per_bag
    expect to_fill * 1h <= (filling.ends_at - made.starts_at) * depot.fill_bags_per_hour
    expect to_fill <= depot.stock.empty_bags and filling.sand_kg <= depot.stock.sand_kg
  }

  for trip in made.trips.filter(each => each.depot == depot.name) {
    loaded += trip.bags
    new_bags = loaded - depot.stock.filled_bags
    expect new_bags * 1h <= (trip.times.loads_at - made.starts_at) * depot.fill_bags_per_hour
  }

  expect to_fill == max(loaded - depot.stock.filled_bags, 0)
}

// The bags that a site's crew is handed in one minute.
fn handed_over(situation: Situation, coming: [Load], trips: [Trip], time: Moment) -> Int {
  trips.sum(trip => if trip.times.unloaded_at == time { trip.bags } else { 0 })
    + coming.sum(load => {
      if max(load.times.unloaded_at, situation.now) == time { load.bags_left } else { 0 }
    })
}

// The bags in the wall at each minute from the plan's start, until the crew has no more to wait
// for. Work is in sixtieths of a bag.
fn wall_by_minute(situation: Situation, site: Site, all_trips: [Trip]) -> List<Int> {
  coming = loads_to_count_on(situation, site.name)
  trips = all_trips.filter(each => each.site == site.name)
  all_work = 60 * (coming.sum(load => load.bags_left) + trips.sum(trip => trip.bags))
  var wall = List<Int>(), done = 0, waiting = 0
  while done < all_work {
    work = min(waiting, site.place_bags_per_hour else 0)
    done += work
    waiting += 60 * handed_over(situation, coming, trips, situation.now + wall.size * 1m) - work
    if site.place_bags_per_hour is none { done += replace(edit waiting, 0) }
    wall.push(site.placed_bags + done / 60)
  }

  wall
}

fn bags_before_the_water(situation: Situation, site: Site, wall: [Int]) -> Int {
  var bags: Int = site.placed_bags
  for i, in_wall in wall {
    if was_flooded(situation.forecasts[site.gauge], site.height_cm, situation.now + i * 1m) {
      break
    }

    bags = in_wall
  }

  bags
}

fn rehearse_wall(situation: Situation, site: Site, shown: Outlook, made: Plan) {
  is_reported = made.short_sites.any(short => short.site == site.name)
  if situation.forecasts[site.gauge].all(level => level.level_cm <= site.height_cm) {
    expect not is_reported and shown.finished_at is none
    return
  }

  wall = wall_by_minute(situation, site, made.trips)
  timely = bags_before_the_water(situation, site, wall)
  expect is_reported == not holds(situation, site, timely)
  expect shown.late_bags + shown.missing_bags == max(shown.needed_bags - timely, 0)

  done = wall.find_where(bags => site.placed_bags < shown.needed_bags <= bags)
  expect shown.finished_at == done.map(minutes => situation.now + minutes * 1m)
}

// Whether these bags make a high enough wall.
fn holds(situation: Situation, site: Site, bags: Int) -> Bool {
  forecast = situation.forecasts[site.gauge]
  var top_cm: Int = site.height_cm
  for row in situation.standard.bag_table {
    if bags >= row.bags_per_metre * site.length_m { top_cm = site.height_cm + row.wall_cm }
  }

  forecast.all(level => level.level_cm <= top_cm)
}
