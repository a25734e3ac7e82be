// The plan: what to fill and to drive from now on, and which sites will be short even so.
import json { Json }
import ./building { Delivery }
import ./depots { Depot }
import ./need
import ./past_water { PastWater }
import ./roads { Road }
import ./routes { Route }
import ./safety { Load }
import ./schedule { Demand, Means }
import ./sites { Site }
import ./standard { Standard }
import ./travel { Closings, OpenRoads }
import ./trucks { Truck }
import ./units { Name, Priority }
import ./water { Forecast }
import ./yard { Filling, FreeTruck, Trip }

// Everything that's known at one moment. It may leave out the loads that are no longer active.
pub data Situation {
  now: Moment,
  standard: Standard,
  forecasts: Map<Text, Forecast>,
  past: PastWater = PastWater(),
  depots: List<Depot>,
  sites: List<Site>,
  roads: List<Road>,
  routes: List<Route>,
  trucks: List<Truck>,
  loads: List<Load>,
}

// How a site will fare if the plan is followed. README.md explains the fields of this and of Plan.
pub data Outlook {
  site: Name,
  priority: Priority,
  wall_cm: Int,
  is_beyond_table: Bool,
  needed_bags: Int,
  needed_by: Moment?,
  placed_bags: Int,
  underway_bags: Int,
  scheduled_bags: Int,
  missing_bags: Int,
  late_bags: Int,
  finished_at: Moment?,
}

pub Outlook is Json { writes_null = true }

pub data Plan {
  starts_at: Moment,
  short_sites: List<Outlook>,
  unsafe_loads: List<Load>,
  expired_forecasts: List<Text>,
  is_at_trip_limit: Bool,
  sites: List<Outlook>,
  closed_roads: List<Name>,
  roads_open_until: OpenRoads,
  fillings: List<Filling>,
  trips: List<Trip>,
}

pub Plan is Json

pub fn make(situation: Situation, max_trips: Size = 10_000) -> Plan {
  // Each trip follows a route from its depot to its site, and isn't on a road after its forecast
  // closing or its `closes_at`, in either direction.
  claim travel.follows_forecasts(result.roads_open_until, situation.roads, situation.forecasts)
  claim travel.follows_officers(result.roads_open_until, situation.roads)
  claim schedule.keeps_dry(result.roads_open_until, situation.routes, result.trips)

  // Each trip suits its truck, and none begins before the plan does.
  claim result.starts_at == situation.now and every trip in result.trips {
    trip.times.loads_at >= situation.now and any truck in situation.trucks { trip.suits(truck) }
  }

  // No truck is in two places at once, whether it's on another trip or out with a recorded load.
  claim if situation.has_own_names() { schedule.never_overlap(result.trips) }
  claim every trip in result.trips {
    situation.is_home(trip.truck, trip.times.loads_at, situation.closings())
  }

  // A load stops its truck from being given another just if that's due back later, or the plan does
  // without it. Recording it as back, or returning all the bags, frees it.
  claim every load in situation.loads {
    load.keeps_truck_out(situation.now, situation.closings(), situation.routes)
      == (not load.is_truck_back
        and load.bags_left + load.bags_placed > 0
        and (load.times.back_at > situation.now or result.unsafe_loads.has(load)))
  }

  // Trips only take what's in the depots, so never a bag that's loaded or placed.
  claim schedule.is_within_stock(situation.depots, situation.standard.sand_kg_per_bag, result.trips)

  // No bag is loaded before it's filled, and the fillings are those that the trips need.
  claim schedule.waits_for_filling(situation.depots, situation.now, result.trips)
  claim schedule.fills_what_it_loads(
    situation.depots,
    situation.standard.sand_kg_per_bag,
    situation.now,
    schedule.Schedule { fillings: result.fillings, trips: result.trips },
  )

  // Each site is shown with the table's need, which a higher forecast never lowers.
  claim result.sites.size == situation.sites.size and every i, site in situation.sites {
    result.sites[i].site == site.name
      and situation.forecasts.get(site.gauge) is some(forecast)
      and result.sites[i].needed_bags
        == need.for_spot(situation.standard.bag_table, forecast, site.height_cm, site.length_m).bags
  }

  // A site that isn't reported can have a high enough wall built before the water comes.
  claim every i, site in situation.sites {
    coming = situation.loads_that_get_through(situation.closings())
    result.short_sites.has(result.sites[i])
      or situation.is_protected(site, result.sites[i].needed_by, coming, result.trips)
  }

  closings = situation.closings()
  open = closings.ahead
  underway = sort_out_loads(situation, closings)
  means = Means {
    now: situation.now,
    sand_kg_per_bag: situation.standard.sand_kg_per_bag,
    depots: situation.depots,
    trucks: situation.trucks.filter_map(truck => underway.when_free(truck, situation.now)),
    routes: situation.routes,
    open,
  }

  demands = situation.sites.filter_map(site => demand(situation, site, underway.counted))
  made = schedule.make(means, demands, max_trips)
  outlooks = situation.sites.map(site => outlook(situation, site, underway.counted, made.trips))
  Plan {
    starts_at: situation.now,
    short_sites: outlooks.filter(each => each.is_short()),
    unsafe_loads: underway.unsafe,
    expired_forecasts: situation.expired_forecasts(),
    is_at_trip_limit: made.trips.size == max_trips,
    sites: outlooks,
    closed_roads: situation.roads.map(road => road.name).filter(name => not open.has(name)),
    roads_open_until: open,
    fillings: made.fillings,
    trips: made.trips,
  }
}

// The active loads. An unsafe one may be stuck on the way, so it's only counted toward its site
// once a crew has placed some of it.
data Underway { counted: List<Load>, unsafe: List<Load> }

fn sort_out_loads(situation: Situation, closings: Closings) -> Underway {
  claim bring_no_more(result.counted, situation.loads_that_get_through(closings))
  claim every load in situation.loads { result.has_sorted(load, situation, closings) }
  claim result.unsafe == situation.loads.filter(load => situation.warns_of(load, closings))

  var underway = Underway { counted: [], unsafe: [] }
  for at, load in situation.loads {
    invariant bring_no_more(
      underway.counted,
      situation.loads[..at].filter(each => situation.gets_through(each, closings)),
    )
    invariant every each in situation.loads[..at] { underway.has_sorted(each, situation, closings) }
    invariant underway.unsafe
      == situation.loads[..at].filter(each => situation.warns_of(each, closings))

    if not load.is_active(situation.now) { continue }
    is_safe = load.is_still_safe(closings, situation.routes)
    if is_safe or load.bags_placed > 0 { underway.counted.push(load) }
    if not is_safe and not load.has_made_round_trip(situation.now) { underway.unsafe.push(load) }
  }

  underway
}

// A truck with an unsafe load may not get back, so it isn't scheduled until a crew says that it
// has.
fn Underway.when_free(self, truck: Truck, now: Moment) -> FreeTruck? {
  claim if result is some(free) {
    free.truck == truck
      and every load in @unsafe { not load.awaits_truck(truck.name) }
      and every load in @counted {
        if load.awaits_truck(truck.name) { load.times.back_at <= free.free_at }
      }
  }

  if @unsafe.any(load => load.awaits_truck(truck.name)) { return none }

  var free_at = now
  for load in @counted {
    if load.awaits_truck(truck.name) { free_at = max(free_at, load.times.back_at) }
  }

  FreeTruck { truck, free_at }
}

fn outlook(situation: Situation, site: Site, counted: [Load], trips: [Trip]) -> Outlook {
  claim result.is_short() or situation.is_protected(site, result.needed_by, counted, trips)

  wall = situation.need_at(site)
  needed_by = water.dry_until(situation.forecast_at(site), site.height_cm)
  underway = deliveries_of_loads(counted, site.name, situation.now)
  scheduled = deliveries_of_trips(trips, site.name)
  underway_bags = underway.sum(delivery => delivery.bags)
  scheduled_bags = scheduled.sum(delivery => delivery.bags)

  deliveries = underway + scheduled
  rate = site.place_bags_per_hour
  timely_bags = if needed_by is some(time) { building.placed_by(deliveries, rate, time) } else { 0 }
  unplaced_bags = wall.bags - site.placed_bags
  missing_bags = max(unplaced_bags - underway_bags - scheduled_bags, 0)
  Outlook {
    site: site.name,
    priority: site.priority,
    wall_cm: wall.wall_cm,
    is_beyond_table: wall.is_beyond_table,
    needed_bags: wall.bags,
    needed_by,
    placed_bags: site.placed_bags,
    underway_bags,
    scheduled_bags,
    missing_bags,
    late_bags: max(unplaced_bags - timely_bags, 0) - missing_bags,
    finished_at: building.finished_at(deliveries, rate, unplaced_bags),
  }
}

// Bags that lie beside the wall have yet to be placed, however long ago they came.
fn deliveries_of_loads(counted: [Load], site: Name, now: Moment) -> List<Delivery> {
  claim every time: Moment {
    building.bags_by(result, time) == if now <= time { in_loads(counted, site, time) } else { 0 }
  }

  counted.filter_map(load => {
    if load.site != site { return none }
    Delivery { at: max(load.times.unloaded_at, now), bags: load.bags_left }
  })
}

fn deliveries_of_trips(trips: [Trip], site: Name) -> List<Delivery> {
  claim every time: Moment {
    building.bags_by(result, time) == in_trips(trips, site, time)
  }

  trips.filter_map(trip => {
    if trip.site != site { return none }
    Delivery { at: trip.times.unloaded_at, bags: trip.bags }
  })
}

fn demand(situation: Situation, site: Site, counted: [Load]) -> Demand? {
  unaided = outlook(situation, site, counted, [])
  if unaided.missing_bags == 0 { return none }
  Demand {
    site: site.name,
    bags: unaided.missing_bags,
    needed_by: unaided.needed_by,
    priority: site.priority,
    rate: site.place_bags_per_hour,
    underway: building.merged(deliveries_of_loads(counted, site.name, situation.now)),
  }
}

fn Outlook.is_short(self) -> Bool { @missing_bags > 0 or @late_bags > 0 or @is_beyond_table }

fn Situation.closings(self) -> Closings { travel.closings(@roads, @forecasts, @past) }

fn Situation.forecast_at(self, site: Site) -> read Forecast {
  @forecasts.get(site.gauge) else panic("a site's gauge has a forecast")
}

fn Situation.need_at(self, site: Site) -> need.Need {
  need.for_spot(@standard.bag_table, @forecast_at(site), site.height_cm, site.length_m)
}

fn Situation.expired_forecasts(self) -> List<Text> {
  @forecasts.filter((_, forecast) => forecast.all(level => level.at <= @now)).keys()
}

// For each forecast level above the site, the table has a wall that reaches it. That wall's bags
// are placed already, or the rest can be while the site is still dry.
spec fn Situation.is_protected(
  self,
  site: Site,
  by_time: Moment?,
  coming: [Load],
  trips: [Trip],
) -> Bool {
  forecast = @forecasts.get(site.gauge) else return false
  every level in forecast {
    level.level_cm <= site.height_cm or any row in @standard.bag_table {
      unplaced = row.bags_per_metre * site.length_m - site.placed_bags
      site.height_cm + row.wall_cm >= level.level_cm
        and (unplaced <= 0
          or (by_time is some(time)
            and water.is_dry_through(forecast, site.height_cm, time)
            and @can_build(site, unplaced, time, coming, trips)))
    }
  }
}

// The bags have come by `time`. At every moment before that, the crew has enough time left for
// those that are still to come.
spec fn Situation.can_build(
  self,
  site: Site,
  bags: Int,
  time: Moment,
  coming: [Load],
  trips: [Trip],
) -> Bool {
  bags <= @has_had(site.name, time, coming, trips) and every from: Moment {
    to_come = bags - @has_had(site.name, from, coming, trips)
    if from <= time {
      building.can_place(site.place_bags_per_hour, to_come, from, time)
    }
  }
}

// A load's bags have yet to be placed, so they're no help before the plan starts.
spec fn Situation.has_had(self, site: Str, time: Moment, coming: [Load], trips: [Trip]) -> Int {
  in_trips(trips, site, time) + if @now <= time { in_loads(coming, site, time) } else { 0 }
}

spec fn in_trips(trips: [Trip], site: Str, by_time: Moment) -> Int {
  trips.sum(trip => if trip.site == site and trip.times.unloaded_at <= by_time {
    trip.bags
  } else {
    0
  })
}

spec fn in_loads(coming: [Load], site: Str, by_time: Moment) -> Int {
  coming.sum(load => if load.site == site and load.times.unloaded_at <= by_time {
    load.bags_left
  } else {
    0
  })
}

spec fn bring_no_more(these: [Load], those: [Load]) -> Bool {
  every site: Text {
    every time: Moment { in_loads(these, site, time) <= in_loads(those, site, time) }
  }
}

// The database's keys see to this.
spec fn Situation.has_own_names(self) -> Bool {
  @depots.all_distinct(depot => depot.name) and @trucks.all_distinct(truck => truck.name)
}

// For each of the truck's recorded loads, a crew has seen it back or returned all the bags, or else
// it has open roads home and is due back.
spec fn Situation.is_home(self, truck: Str, time: Moment, closings: Closings) -> Bool {
  every load in @loads {
    if load.truck == truck and not load.is_truck_back and load.bags_left + load.bags_placed > 0 {
      load.times.back_at <= time
        and (@comes_home(load, closings) or (load.was_safe == true and load.bags_placed > 0))
    }
  }
}

// Its bags have been seen at the site, or else its truck comes home and is away until it has
// unloaded.
spec fn Situation.gets_through(self, load: Load, closings: Closings) -> Bool {
  load.bags_placed > 0
    or (@comes_home(load, closings)
      and if load.truck_back_at is some(time) { load.times.unloaded_at <= time })
}

// Its truck wasn't deleted while it was out, and stays dry.
spec fn Situation.comes_home(self, load: Load, closings: Closings) -> Bool {
  not load.is_truck_lost
    and ((load.was_safe is none and load.can_get_back(closings.while_out, @routes))
      or (load.was_safe == true and load.can_get_back(closings.in_hindsight, @routes)))
}

spec fn Situation.loads_that_get_through(self, closings: Closings) -> [Load] {
  @loads.filter(load => @gets_through(load, closings))
}

spec fn Situation.warns_of(self, load: Load, closings: Closings) -> Bool {
  load.is_active(@now)
    and not load.has_made_round_trip(@now)
    and not load.is_still_safe(closings, @routes)
}

spec fn Underway.has_sorted(self, load: Load, situation: Situation, closings: Closings) -> Bool {
  not load.is_active(situation.now)
    or @unsafe.has(load)
    or (@counted.has(load)
      and (situation.comes_home(load, closings) or load.has_made_round_trip(situation.now)))
}
