// Shares the depots' bags and trucks among the sites. A search chooses the trips, and they're
// booked here, so what's claimed of a schedule holds whatever the search does.
import ./building { Delivery }
import ./choices { Choice, Lane }
import ./depots { Depot }
import ./draft { Job }
import ./routes { Route }
import ./search
import ./travel { OpenRoads }
import ./units { KgPerBag, Name, PlacingRate, Priority }
import ./yard { Filling, FreeTruck, Offer, Trip, Window, Yard }

pub data Means {
  now: Moment,
  sand_kg_per_bag: KgPerBag,
  depots: List<Depot>,
  trucks: List<FreeTruck>,
  routes: List<Route>,
  open: OpenRoads,
}

// The bags that a site lacks, and when the water reaches it. That's none if it's already there.
pub data Demand {
  site: Name,
  bags: Int,
  needed_by: Moment?,
  priority: Priority = 2,
  rate: PlacingRate? = none,
  underway: List<Delivery> = [],  // Its crew has these to place as well.
}

pub data Schedule { fillings: List<Filling>, trips: List<Trip> }

pub fn make(means: Means, demands: [Demand], max_trips: Size) -> Schedule {
  claim keeps_dry(means.open, means.routes, result.trips)
  claim uses_free_trucks(means, result.trips)
  claim if means.has_own_names() { never_overlap(result.trips) }
  claim is_within_stock(means.depots, means.sand_kg_per_bag, result.trips)
  claim waits_for_filling(means.depots, means.now, result.trips)
  claim fills_what_it_loads(means.depots, means.sand_kg_per_bag, means.now, result)

  jobs = demands.map(demand => Job(demand, lanes_to(means, demand.site)))
  book(means, search.best_choices(means, jobs, max_trips))
}

fn lanes_to(means: Means, site: Name) -> List<Lane> {
  var lanes = List<Lane>()
  for route_index, route in means.routes {
    if route.site != site { continue }
    unload_by = travel.last_start_back(means.open, route.legs, means.now) else continue
    depot_index = means.depots.find_where(depot => depot.name == route.depot)
      else panic("a route starts at a depot")
    window = Window { drive: travel.drive_time(route.legs), unload_by }
    lanes.push(Lane { route_index, depot_index, window })
  }

  lanes
}

fn book(means: Means, choices: [Choice]) -> Schedule {
  claim keeps_dry(means.open, means.routes, result.trips)
  claim uses_free_trucks(means, result.trips)
  claim if means.has_own_names() { never_overlap(result.trips) }
  claim is_within_stock(means.depots, means.sand_kg_per_bag, result.trips)
  claim waits_for_filling(means.depots, means.now, result.trips)
  claim fills_what_it_loads(means.depots, means.sand_kg_per_bag, means.now, result)

  var yards = means.depots.map(depot => Yard(depot, means.sand_kg_per_bag, means.trucks, means.now))
  var trips = List<Trip>()

  // A yard hands out its bags and its trucks in order of time.
  for choice in choices.sorted_by(each => each.offer.times.loads_at) {
    invariant are_booked(means, yards, trips)
    invariant keeps_dry(means.open, means.routes, trips)
    invariant uses_free_trucks(means, trips)
    invariant waits_for_filling(means.depots, means.now, trips)
    invariant if means.has_own_names() { never_overlap(trips) and keep_trucks_busy(yards, trips) }

    Choice { route_index, depot_index, .. } = choice
    route = means.routes[route_index]
    if route.depot != means.depots[depot_index].name { panic("a lane starts at its route's depot") }

    Offer { bags, times } = choice.offer
    trip = yards[depot_index].book(choice.truck_index, means.open, route, times.loads_at, bags)
      else panic("what a truck offers can be booked")
    trips.push(trip)
  }

  Schedule { fillings: fillings_of(yards), trips }
}

fn fillings_of(yards: [Yard]) -> List<Filling> {
  claim every filling in result {
    any source in yards {
      filling.suits(source.depot, source.sand_kg_per_bag, source.start)
    }
  }

  claim if yards.all_distinct(each => each.depot.name) {
    covers_bookings(result, yards, yards.size)
  }

  var fillings = List<Filling>()
  for at, source in yards {
    invariant if yards.all_distinct(each => each.depot.name) {
      covers_bookings(fillings, yards, at)
    }

    if source.filling() is some(filling) { fillings.push(filling) }
  }

  fillings
}

// Each trip follows its route, so no truck is on a road after that closes.
pub spec fn keeps_dry(open: OpenRoads, all_routes: [Route], trips: [Trip]) -> Bool {
  every trip in trips {
    any route in all_routes { trip.follows(route, open) }
  }
}

// Each trip suits its truck, and isn't loaded before the start or before that truck is free.
pub spec fn uses_free_trucks(means: Means, trips: [Trip]) -> Bool {
  every trip in trips {
    trip.times.loads_at >= means.now and any free in means.trucks {
      trip.suits(free.truck) and trip.times.loads_at >= free.free_at
    }
  }
}

// A truck is back from one trip before it's loaded for another.
pub spec fn never_overlap(trips: [Trip]) -> Bool {
  every i, one in trips {
    every j, other in trips {
      if i != j and one.truck == other.truck {
        one.times.back_at <= other.times.loads_at or other.times.back_at <= one.times.loads_at
      }
    }
  }
}

// No depot sends more than the filled bags that it has, and those that it has the materials to
// fill.
pub spec fn is_within_stock(all_depots: [Depot], sand_kg_per_bag: Int, trips: [Trip]) -> Bool {
  not have_own_names(all_depots) or every depot in all_depots {
    yard.can_supply(depot, sand_kg_per_bag, bags_from(trips, depot.name))
  }
}

// At no moment has a depot begun to load more bags than it had in stock or has had time to fill.
pub spec fn waits_for_filling(all_depots: [Depot], start: Moment, trips: [Trip]) -> Bool {
  not have_own_names(all_depots) or every depot in all_depots {
    every time: Moment {
      if time >= start {
        yard.can_have_ready(depot, loaded_by(trips, depot.name, time), start, time)
      }
    }
  }
}

// Each depot is told to fill just what its trips take beyond its filled bags, and can do so.
pub spec fn fills_what_it_loads(
  all_depots: [Depot],
  sand_kg_per_bag: Int,
  start: Moment,
  made: Schedule,
) -> Bool {
  every filling in made.fillings {
    any depot in all_depots { filling.suits(depot, sand_kg_per_bag, start) }
  }
    and if have_own_names(all_depots) {
      every depot in all_depots {
        filled_at(made.fillings, depot.name)
          == max(bags_from(made.trips, depot.name) - depot.stock.filled_bags, 0)
      }
    }
}

// Each depot has a yard, which has booked the bags of that depot's trips.
spec fn are_booked(means: Means, yards: [Yard], trips: [Trip]) -> Bool {
  yards.size == means.depots.size and every i, depot in means.depots {
    yards[i].depot == depot
      and yards[i].sand_kg_per_bag == means.sand_kg_per_bag
      and yards[i].start == means.now
      and are_free_no_sooner(yards[i].fleet, means.trucks)
      and if have_own_names(means.depots) { yards[i].booked_bags == bags_from(trips, depot.name) }
  }
}

spec fn are_free_no_sooner(fleet: [FreeTruck], at_first: [FreeTruck]) -> Bool {
  every free in fleet {
    any first in at_first { first.truck == free.truck and first.free_at <= free.free_at }
  }
}

// A yard lists each of its trucks once, as busy until it's back from all of its trips.
spec fn keep_trucks_busy(yards: [Yard], trips: [Trip]) -> Bool {
  every source in yards {
    source.fleet.all_distinct(free => free.truck.name) and every free in source.fleet {
      every trip in trips {
        if trip.truck == free.truck.name { trip.times.back_at <= free.free_at }
      }
    }
  }
}

// The fillings are for just what the first `count` yards have booked beyond their filled bags.
spec fn covers_bookings(fillings: [Filling], yards: [Yard], count: Int) -> Bool {
  every i, source in yards {
    filled_at(fillings, source.depot.name)
      == if i < count { max(source.booked_bags - source.depot.stock.filled_bags, 0) } else { 0 }
  }
}

// The database's keys see to this.
spec fn have_own_names(all_depots: [Depot]) -> Bool { all_depots.all_distinct(depot => depot.name) }

spec fn Means.has_own_names(self) -> Bool {
  have_own_names(@depots) and @trucks.all_distinct(free => free.truck.name)
}

spec fn bags_from(trips: [Trip], depot: Str) -> Int {
  trips.sum(trip => if trip.depot == depot { trip.bags } else { 0 })
}

spec fn loaded_by(trips: [Trip], depot: Str, time: Moment) -> Int {
  claim result <= bags_from(trips, depot)

  trips.sum(trip => if trip.depot == depot and trip.times.loads_at <= time { trip.bags } else { 0 })
}

spec fn filled_at(fillings: [Filling], depot: Str) -> Int {
  fillings.sum(filling => if filling.depot == depot { filling.bags } else { 0 })
}
