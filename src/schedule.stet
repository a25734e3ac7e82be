// Shares the depots' bags and trucks among the sites. It serves one site at a time, always by the
// trip that gets there first. No one order of sites is always best, so it tries a few.
import ./depots { Depot }
import ./routes { Route }
import ./travel { OpenRoads }
import ./units { KgPerBag, Name }
import ./yard { Filling, FreeTruck, Offer, Trip, Window, Yard }

pub data Means {
  now: Moment,
  sand_kg_per_bag: KgPerBag,
  depots: List<Depot>,
  trucks: List<FreeTruck>,
  routes: List<Route>,
  open: OpenRoads,
}

// The bags that a site lacks, and when the water reaches it. That's none if it's already there.
pub data Demand { site: Name, bags: Int, needed_by: Moment? }

pub data Schedule { fillings: List<Filling>, trips: List<Trip> }

// Which sites are served first.
type Priority = first_deadline | first_cut_off | fewest_depots

// A truck always takes a part load rather than miss the road. It may also take one to get there
// before the water, or to leave time for one more round trip. `late_trips_last` is like
// `beat_the_water`, but no site gets a late trip until all have had their timely ones.
type Haste = beat_the_water | late_trips_last | wait_for_full_loads | keep_every_trip

// A route that can still be driven.
data Lane { route_index: Size, depot_index: Size, window: Window }

data Job { demand: Demand, lanes: List<Lane> }
data Turn { job_index: Size, may_be_late: Bool }
data Choice { lane: Lane, truck_index: Size, offer: Offer }
data Attempt { schedule: Schedule, missing_bags: Int, late_bags: Int, effort: Int }

// Each trip is chosen from every truck on every lane, and the effort counts those pairs. No attempt
// is begun past this much, which takes a few seconds and is the most that one attempt can need.
const max_effort = 50_000_000

// Returns the attempt that leaves the fewest bags missing, and then the fewest late.
pub fn make(means: Means, demands: [Demand], max_trips: Size) -> Schedule {
  claim keeps_dry(means.open, means.routes, result.trips)
  claim uses_free_trucks(means, result.trips)
  claim if means.has_own_names() { never_overlap(result.trips) }
  claim is_within_stock(means.depots, means.sand_kg_per_bag, result.trips)
  claim waits_for_filling(means.depots, means.now, result.trips)
  claim fills_what_it_loads(means.depots, means.sand_kg_per_bag, means.now, result)

  jobs = demands.map(demand => Job { demand, lanes: lanes_to(means, demand.site) })
  var best: Attempt? = none, effort = 0
  for priority in Priority.all {
    in_order = jobs.sorted_by(job => job.rank(priority, means.now))
    for haste in Haste.all {
      if effort > max_effort { break }
      next = attempt(means, in_order, haste, max_trips)
      effort += next.effort
      if next.shortfall() == (0, 0) { return next.schedule }
      if best is some(earlier) and earlier.shortfall() <= next.shortfall() { continue }
      best = next
    }
  }

  best?.schedule else panic("there's always an attempt")
}

fn Attempt.shortfall(self) -> (Int, Int) { (@missing_bags, @late_bags) }

fn lanes_to(means: Means, site: Name) -> List<Lane> {
  claim every lane in result { starts_at_its_depot(means, lane) }

  var lanes = List<Lane>()
  for route_index, route in means.routes {
    if route.site != site { continue }
    unload_by = travel.last_start_back(means.open, route.legs, means.now) else continue
    depot_index = means.depots.find_where(depot => depot.name == route.depot)
      else panic("a route starts at a depot")
    window = Window { drive: travel.drive_time(route.legs), unload_by }
    lanes.push(Lane { route_index, depot_index, window })
  }

  lanes
}

// The lowest is served first.
fn Job.rank(self, priority: Priority, now: Moment) -> (Int, Moment) {
  cut_off = @lanes.map(lane => lane.window.unload_by).max() else now
  deadline = min(cut_off, @demand.needed_by else now)
  match priority {
    :first_deadline => (0, deadline)
    :first_cut_off => (0, cut_off)
    :fewest_depots => (Set.of(@lanes.map(lane => lane.depot_index)).size, deadline)
  }
}

fn attempt(means: Means, jobs: [Job], haste: Haste, max_trips: Size) -> Attempt {
  proved require every job in jobs {
    every lane in job.lanes { starts_at_its_depot(means, lane) }
  }

  claim keeps_dry(means.open, means.routes, result.schedule.trips)
  claim uses_free_trucks(means, result.schedule.trips)
  claim if means.has_own_names() { never_overlap(result.schedule.trips) }
  claim is_within_stock(means.depots, means.sand_kg_per_bag, result.schedule.trips)
  claim waits_for_filling(means.depots, means.now, result.schedule.trips)
  claim fills_what_it_loads(means.depots, means.sand_kg_per_bag, means.now, result.schedule)

  var yards = means.depots.map(depot => Yard(depot, means.sand_kg_per_bag, means.trucks, means.now))
  var trips = List<Trip>(), late_bags = 0, effort = 0
  var wanted = jobs.map(job => job.demand.bags)
  for turn in turns(jobs.size, haste) {
    invariant are_booked(means, yards, trips)
    invariant waits_for_filling(means.depots, means.now, trips)
    invariant if means.has_own_names() { never_overlap(trips) and keep_trucks_busy(yards, trips) }

    job = jobs[turn.job_index]
    while trips.size < max_trips {
      invariant are_booked(means, yards, trips)
      invariant keeps_dry(means.open, means.routes, trips)
      invariant uses_free_trucks(means, trips)
      invariant waits_for_filling(means.depots, means.now, trips)
      invariant if means.has_own_names() { never_overlap(trips) and keep_trucks_busy(yards, trips) }

      bags = wanted[turn.job_index]
      choice = choose(yards, job, bags, haste, turn.may_be_late) else break
      Lane { route_index, depot_index, window } = choice.lane
      route = means.routes[route_index]
      trip = yards[depot_index].book(choice.truck_index, means.open, route, window.unload_by, bags)
        else panic("what a truck offers can be booked")

      effort += job.lanes.sum(lane => yards[lane.depot_index].fleet.size)
      wanted[turn.job_index] -= trip.bags
      if is_late(trip.times.unloaded_at, job.demand.needed_by) { late_bags += trip.bags }
      trips.push(trip)
    }
  }

  trips.sort_by(trip => trip.times.loads_at)
  schedule = Schedule { fillings: fillings_of(yards), trips }
  Attempt { schedule, missing_bags: wanted.sum(), late_bags, effort }
}

fn turns(job_count: Size, haste: Haste) -> List<Turn> {
  last_round = List.filled_by(job_count, job_index => Turn { job_index, may_be_late: true })
  if haste is not :late_trips_last { return last_round }
  last_round.map(turn => Turn { ..turn, may_be_late: false }) + last_round
}

fn fillings_of(yards: [Yard]) -> List<Filling> {
  claim if yards.all_distinct(each => each.depot.name) {
    covers_bookings(result, yards, yards.size)
  }

  var fillings = List<Filling>()
  for at, source in yards {
    invariant if yards.all_distinct(each => each.depot.name) {
      covers_bookings(fillings, yards, at)
    }

    if source.filling() is some(filling) { fillings.push(filling) }
  }

  fillings
}

pub fn is_late(unloaded_at: Moment, needed_by: Moment?) -> Bool {
  unloaded_at > (needed_by else return true)
}

fn choose(yards: [Yard], job: Job, wanted: Int, haste: Haste, may_be_late: Bool) -> Choice? {
  if haste is :beat_the_water | :late_trips_last
      and job.demand.needed_by is some(time)
      and soonest(yards, job.lanes, wanted, haste, time) is some(choice) {
    return choice
  }

  if not may_be_late { return none }
  soonest(yards, job.lanes, wanted, haste, unload_by: none)
}

// Returns the trip that's unloaded first, and of those the fullest.
fn soonest(yards: [Yard], lanes: [Lane], wanted: Int, haste: Haste, unload_by: Moment?) -> Choice? {
  claim if result is some(choice) {
    any lane in lanes {
      lane.route_index == choice.lane.route_index and lane.depot_index == choice.lane.depot_index
    }
  }

  var best: Choice? = none
  for whole_lane in lanes {
    var lane = whole_lane
    if unload_by is some(time) { lane.window.unload_by = min(lane.window.unload_by, time) }
    source = yards[lane.depot_index]
    for truck_index in 0..source.fleet.size {
      // Most trucks are too late to be the best, and that's much cheaper to see than their offer.
      earliest = source.soonest_trip(truck_index, lane.window.drive).unloaded_at
      if earliest > lane.window.unload_by { continue }
      if best is some(earlier) and earliest > earlier.offer.times.unloaded_at { continue }

      next = choice_for(source, truck_index, lane, wanted, haste) else continue
      if best is some(earlier) and rank_of(earlier.offer) <= rank_of(next.offer) { continue }
      best = next
    }
  }

  best
}

// The truck has to have time for at least one trip in the lane's window.
fn choice_for(source: Yard, truck_index: Size, lane: Lane, wanted: Int, haste: Haste) -> Choice? {
  if haste is :keep_every_trip {
    trip = source.soonest_trip(truck_index, lane.window.drive)
    spare_time = (lane.window.unload_by - trip.unloaded_at) % (trip.back_at - trip.loads_at)
    window = Window { ..lane.window, unload_by: trip.unloaded_at + spare_time }
    if source.offer(truck_index, window, wanted) is some(offer) {
      return Choice { lane: Lane { ..lane, window }, truck_index, offer }
    }
  }

  Choice { lane, truck_index, offer: try source.offer(truck_index, lane.window, wanted) }
}

fn rank_of(offer: Offer) -> (Moment, Int) { (offer.times.unloaded_at, -offer.bags) }

// Each trip follows its route, so no truck is on a road after that closes.
pub spec fn keeps_dry(open: OpenRoads, all_routes: [Route], trips: [Trip]) -> Bool {
  every trip in trips {
    any route in all_routes { trip.follows(route, open) }
  }
}

// Each trip suits its truck, and isn't loaded before the start or before that truck is free.
pub spec fn uses_free_trucks(means: Means, trips: [Trip]) -> Bool {
  every trip in trips {
    trip.times.loads_at >= means.now and any free in means.trucks {
      trip.suits(free.truck) and trip.times.loads_at >= free.free_at
    }
  }
}

// A truck is back from one trip before it's loaded for another.
pub spec fn never_overlap(trips: [Trip]) -> Bool {
  every i, one in trips {
    every j, other in trips {
      if i != j and one.truck == other.truck {
        one.times.back_at <= other.times.loads_at or other.times.back_at <= one.times.loads_at
      }
    }
  }
}

// No depot sends more than the filled bags that it has, and those that it has the materials to
// fill.
pub spec fn is_within_stock(all_depots: [Depot], sand_kg_per_bag: Int, trips: [Trip]) -> Bool {
  not have_own_names(all_depots) or every depot in all_depots {
    yard.can_supply(depot, sand_kg_per_bag, bags_from(trips, depot.name))
  }
}

// At no moment has a depot begun to load more bags than it had in stock or has had time to fill.
pub spec fn waits_for_filling(all_depots: [Depot], start: Moment, trips: [Trip]) -> Bool {
  not have_own_names(all_depots) or every depot in all_depots {
    every time: Moment {
      if time >= start {
        yard.can_have_ready(depot, loaded_by(trips, depot.name, time), start, time)
      }
    }
  }
}

// Each depot is told to fill just what its trips take beyond its filled bags, and can do so.
pub spec fn fills_what_it_loads(
  all_depots: [Depot],
  sand_kg_per_bag: Int,
  start: Moment,
  made: Schedule,
) -> Bool {
  every filling in made.fillings {
    any depot in all_depots { filling.suits(depot, sand_kg_per_bag, start) }
  }
    and if have_own_names(all_depots) {
      every depot in all_depots {
        filled_at(made.fillings, depot.name)
          == max(bags_from(made.trips, depot.name) - depot.stock.filled_bags, 0)
      }
    }
}

// Each depot has a yard, which has booked the bags of that depot's trips.
spec fn are_booked(means: Means, yards: [Yard], trips: [Trip]) -> Bool {
  yards.size == means.depots.size and every i, depot in means.depots {
    yards[i].depot == depot
      and yards[i].sand_kg_per_bag == means.sand_kg_per_bag
      and yards[i].start == means.now
      and are_free_no_sooner(yards[i].fleet, means.trucks)
      and if have_own_names(means.depots) { yards[i].booked_bags == bags_from(trips, depot.name) }
  }
}

spec fn are_free_no_sooner(fleet: [FreeTruck], at_first: [FreeTruck]) -> Bool {
  every free in fleet {
    any first in at_first { first.truck == free.truck and first.free_at <= free.free_at }
  }
}

// A yard lists each of its trucks once, as busy until it's back from all of its trips.
spec fn keep_trucks_busy(yards: [Yard], trips: [Trip]) -> Bool {
  every source in yards {
    source.fleet.all_distinct(free => free.truck.name) and every free in source.fleet {
      every trip in trips {
        if trip.truck == free.truck.name { trip.times.back_at <= free.free_at }
      }
    }
  }
}

// The fillings are for just what the first `count` yards have booked beyond their filled bags.
spec fn covers_bookings(fillings: [Filling], yards: [Yard], count: Int) -> Bool {
  every i, source in yards {
    filled_at(fillings, source.depot.name)
      == if i < count { max(source.booked_bags - source.depot.stock.filled_bags, 0) } else { 0 }
  }
}

spec fn starts_at_its_depot(means: Means, lane: Lane) -> Bool {
  lane.route_index < means.routes.size
    and lane.depot_index < means.depots.size
    and means.routes[lane.route_index].depot == means.depots[lane.depot_index].name
}

// The database's keys see to this.
spec fn have_own_names(all_depots: [Depot]) -> Bool { all_depots.all_distinct(depot => depot.name) }

spec fn Means.has_own_names(self) -> Bool {
  have_own_names(@depots) and @trucks.all_distinct(free => free.truck.name)
}

spec fn bags_from(trips: [Trip], depot: Str) -> Int {
  trips.sum(trip => if trip.depot == depot { trip.bags } else { 0 })
}

spec fn loaded_by(trips: [Trip], depot: Str, time: Moment) -> Int {
  claim result <= bags_from(trips, depot)

  trips.sum(trip => if trip.depot == depot and trip.times.loads_at <= time { trip.bags } else { 0 })
}

spec fn filled_at(fillings: [Filling], depot: Str) -> Int {
  fillings.sum(filling => if filling.depot == depot { filling.bags } else { 0 })
}
