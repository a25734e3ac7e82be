// One depot while a schedule is being made: when its bags are ready, and when its trucks are free.
// It fills without a break from the start, and hands out its bags in the order that they're ready.
import json { Json }
import ./depots { Depot }
import ./routes { Route }
import ./stock { Stock }
import ./travel { OpenRoads, Timetable }
import ./trucks { Truck }
import ./units { Bags, KgPerBag, Name, end_of_time }

pub data Trip { truck: Name, route: Name, depot: Name, site: Name, bags: Bags, times: Timetable }
pub Trip is Json

pub data Filling { depot: Name, bags: Int, sand_kg: Int, starts_at: Moment, ends_at: Moment }
pub Filling is Json

pub data FreeTruck { truck: Truck, free_at: Moment }

// A route's length one way, and the last moment at which a delivery by it may be unloaded.
pub data Window { drive: Duration, unload_by: Moment }

// A trip that a truck could make.
pub data Offer { bags: Bags, times: Timetable }

pub type Yard {
  pub readonly depot: Depot,
  pub readonly sand_kg_per_bag: KgPerBag,
  pub readonly fleet: List<FreeTruck>,  // The largest first.
  pub readonly booked_bags: Int,
  pub readonly start: Moment,
  most_bags: Int,  // That it has the materials for.
}
  // Every booked bag is in stock, or there's an empty bag and sand to fill it.
  claim 0 <= @booked_bags and can_supply(@depot, @sand_kg_per_bag, @booked_bags)
  claim can_supply(@depot, @sand_kg_per_bag, @most_bags)
  claim any time: Moment { can_have_ready(@depot, @booked_bags, @start, time) }
  claim every free in @fleet { free.truck.depot == @depot.name }

pub spec fn can_supply(depot: Depot, sand_kg_per_bag: Int, bags: Int) -> Bool {
  to_fill = bags - depot.stock.filled_bags
  to_fill <= depot.stock.empty_bags and to_fill * sand_kg_per_bag <= depot.stock.sand_kg
}

// If the depot fills at its rate from `start`, it has had this many filled bags by `time`.
pub spec fn can_have_ready(depot: Depot, bags: Int, start: Moment, time: Moment) -> Bool {
  to_fill = bags - depot.stock.filled_bags
  time >= start and to_fill * 3_600_000_000 <= (time - start).micros() * depot.fill_bags_per_hour
}

pub fn Yard.new(
  depot: Depot,
  sand_kg_per_bag: KgPerBag,
  all_trucks: [FreeTruck],
  start: Moment,
) -> Yard {
  fleet = all_trucks
    .filter(each => each.truck.depot == depot.name)
    .sorted_by(each => -each.truck.capacity_bags)
  Stock { empty_bags, sand_kg, filled_bags } = depot.stock
  most_bags = filled_bags + min(empty_bags, sand_kg / sand_kg_per_bag)
  Yard { depot, sand_kg_per_bag, fleet, booked_bags: 0, start, most_bags }
}

// ## When bags are ready
// The search counts in whole minutes from the start, which is much quicker than in times. So each
// question has its answer in minutes, and a form that converts that for a time.

pub fn Yard.minute_of(self, time: Moment) -> Int { (time - @start) / 1m }
pub fn Yard.time_of(self, minute: Int) -> Moment { @start + minute * 1m }

// How many bags it can have had ready by then, including those that are booked.
fn Yard.ready_by_minute(self, minute: Int) -> Int {
  min(@depot.stock.filled_bags + minute * @depot.fill_bags_per_hour / 60, @most_bags)
}

pub fn Yard.ready_by_time(self, time: Moment) -> Int {
  require time >= @start
  claim can_supply(@depot, @sand_kg_per_bag, result)
  claim can_have_ready(@depot, result, @start, time)

  @ready_by_minute(@minute_of(time))
}

// How many of those aren't booked.
pub fn Yard.unbooked_by_minute(self, minute: Int) -> Int {
  max(@ready_by_minute(minute) - @booked_bags, 0)
}

pub fn Yard.unbooked_by_time(self, time: Moment) -> Int {
  if time < @start { 0 } else { max(@ready_by_time(time) - @booked_bags, 0) }
}

// When it will have had this many bags ready. That has to be a number that it can reach.
pub fn Yard.minute_when_ready(self, bags: Int) -> Int {
  to_fill = bags - @depot.stock.filled_bags
  if to_fill <= 0 { 0 } else { (to_fill * 60).ceil_div(@depot.fill_bags_per_hour) }
}

pub fn Yard.time_when_ready(self, bags: Int) -> Moment {
  claim every time: Moment {
    if can_have_ready(@depot, bags, @start, time) { can_have_ready(@depot, bags, @start, result) }
  }

  @time_of(@minute_when_ready(bags))
}

// ## Trips

// The truck's next trip, if it needn't wait for bags.
pub fn Yard.soonest_trip(self, truck_index: Size, drive: Duration) -> Timetable {
  FreeTruck { truck, free_at } = @fleet[truck_index]
  travel.timetable(truck, drive, max(free_at, @start))
}

// The truck takes as many of the wanted bags as it can within the window, and leaves once they're
// ready.
pub fn Yard.offer(self, truck_index: Size, window: Window, wanted: Int) -> Offer? {
  claim if result is some(offer) {
    offer.times.unloaded_at <= window.unload_by
      and offer.times.loads_at >= max(@start, @fleet[truck_index].free_at)
      and offer.bags <= @fleet[truck_index].truck.capacity_bags
      and offer.times
        == travel.timetable(@fleet[truck_index].truck, window.drive, offer.times.loads_at)
      and can_supply(@depot, @sand_kg_per_bag, @booked_bags + offer.bags)
      and can_have_ready(@depot, @booked_bags + offer.bags, @start, offer.times.loads_at)
  }

  truck = @fleet[truck_index].truck
  soonest = @soonest_trip(truck_index, window.drive)
  if soonest.unloaded_at > window.unload_by { return none }

  last_loading = soonest.loads_at + (window.unload_by - soonest.unloaded_at)
  bags =
    try Bags.of(min(min(wanted, truck.capacity_bags), @ready_by_time(last_loading) - @booked_bags))
  loads_at = max(soonest.loads_at, @time_when_ready(@booked_bags + bags))
  Offer { bags, times: travel.timetable(truck, window.drive, loads_at) }
}

// Sets aside the truck and the bags of an offer, which may come before the truck's other trips.
pub fn Yard.reserve(edit self, truck_index: Size, offer: Offer) {
  require offer.bags <= @unbooked_by_time(end_of_time)

  @booked_bags += offer.bags
  @fleet[truck_index].free_at = max(@fleet[truck_index].free_at, offer.times.back_at)
}

// Undoes the last reservation, whose truck was free at `free_at`.
pub fn Yard.release(edit self, truck_index: Size, bags: Bags, free_at: Moment) {
  require bags <= @booked_bags

  @booked_bags -= bags
  @fleet[truck_index].free_at = free_at
}

// Books what the truck offers, if it waits until `not_before` and has to get back by open roads.
pub fn Yard.book(
  edit self,
  truck_index: Size,
  open: OpenRoads,
  route: Route,
  not_before: Moment,
  wanted: Int,
) -> Trip? {
  proved require route.depot == @depot.name
  claim @depot == old @depot and @sand_kg_per_bag == old @sand_kg_per_bag and @start == old @start
  claim if result is some(trip) {
    trip.follows(route, open)
      and trip.suits((old @fleet)[truck_index].truck)
      and trip.times.loads_at >= max(@start, (old @fleet)[truck_index].free_at)
      and @booked_bags == old @booked_bags + trip.bags
      and can_have_ready(@depot, @booked_bags, @start, trip.times.loads_at)
  }

  // That truck is busy until it's back, and the others are left alone.
  claim if result is some(trip) {
    @fleet.size == (old @fleet).size and every i, free in old @fleet {
      @fleet[i].truck == free.truck
        and @fleet[i].free_at == if i == truck_index { trip.times.back_at } else { free.free_at }
    }
  }

  last = try travel.last_start_back(open, route.legs, @start)
  window = Window { drive: travel.drive_time(route.legs), unload_by: last }
  @fleet[truck_index].free_at = max(@fleet[truck_index].free_at, not_before)
  Offer { bags, times } = try @offer(truck_index, window, wanted)
  @reserve(truck_index, Offer { bags, times })
  truck = @fleet[truck_index].truck

  // The window only looks at the way back, and this is why that covers the way out too.
  proof travel.starting_back_in_time_is_enough(open, truck, route.legs, times.loads_at, last)

  Trip { truck: truck.name, route: route.name, depot: @depot.name, site: route.site, bags, times }
}

// What has to be filled for the trips that are booked.
pub fn Yard.filling(self) -> Filling? {
  claim (result?.bags else 0) == max(@booked_bags - @depot.stock.filled_bags, 0)
  claim if result is some(filling) { filling.suits(@depot, @sand_kg_per_bag, @start) }

  bags = @booked_bags - @depot.stock.filled_bags
  if bags <= 0 { return none }
  Filling {
    depot: @depot.name,
    bags,
    sand_kg: bags * @sand_kg_per_bag,
    starts_at: @start,
    ends_at: @time_when_ready(@booked_bags),
  }
}

// The trip joins the route's depot and site, takes as long as its legs do, and is off each of its
// roads by the time that closes, on the way out and on the way back.
pub spec fn Trip.follows(self, route: Route, open: OpenRoads) -> Bool {
  route.name == @route
    and route.depot == @depot
    and route.site == @site
    and travel.drives_legs(route.legs, @times)
    and travel.stays_dry(open, route.legs, @times)
}

// The truck works from the trip's depot, has room for its bags, and has time to load and unload.
pub spec fn Trip.suits(self, truck: Truck) -> Bool {
  truck.name == @truck
    and truck.depot == @depot
    and @bags <= truck.capacity_bags
    and travel.loads_and_unloads(truck, @times)
}

// The filling takes the set sand for each bag, and the depot has the materials and the time for it.
pub spec fn Filling.suits(self, depot: Depot, sand_kg_per_bag: Int, start: Moment) -> Bool {
  @depot == depot.name
    and @sand_kg == @bags * sand_kg_per_bag
    and @sand_kg <= depot.stock.sand_kg
    and 0 < @bags <= depot.stock.empty_bags
    and @starts_at == start
    and can_have_ready(depot, depot.stock.filled_bags + @bags, start, @ends_at)
}
