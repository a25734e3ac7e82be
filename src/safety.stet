// A load, and whether it can be counted on. A load is the bags that one truck took toward one site.
// They stay in it, on the truck or on the ground, until a crew has placed them or returned them.
//
// Three questions are asked of a load:
// 1. Does it still matter? One that isn't `is_active` is left out of the plan.
// 2. Is it safe? The answer is `is_still_safe`. That chooses which closing times apply, and has
//    `is_safe` hold the load's timetable against them. Those times are replaced whenever an officer
//    changes something, so the answer for a load that's due back is first saved as `was_safe`.
// 3. Is its truck free? A load `awaits_truck` until a crew records that as back. While it waits, it
//    `keeps_truck_out` if the truck isn't due back yet, or if the load is unsafe.
//
// The plan counts the bags of a load that's safe or has had some placed, and warns of an unsafe one
// unless it `has_made_round_trip`.
import json { Json }
import sql { Row }
import server/row_ids { Id }
import ./access
import ./routes { Route }
import ./travel { Closings, OpenRoads, Timetable }
import ./units { Amount, Bags, Name }

pub data Load {
  id: Id<access.Loads>,
  truck: Name,
  route: Name,
  roads: List<Name> = [],  // The route's, when the truck left.
  depot: Name,
  site: Name,
  bags: Bags,
  bags_left: Amount,
  bags_placed: Amount,
  times: Timetable,
  was_safe: Bool? = none,  // By what was known when it was due back. `load_rows.settle` saves it.
  is_truck_back: Bool = false,  // A crew has said so.
  truck_back_at: Moment? = none,  // When they first did. Older versions didn't save this.
  is_truck_lost: Bool = false,  // It was deleted while it was out.
}

pub Load is Json
pub Load is Row

// ## Does it still matter?

// It has bags left, or its truck may still be out. One that was wholly returned is over at once.
pub fn Load.is_active(self, now: Moment) -> Bool {
  // This is the condition by which `load_rows.recent` picks the loads to read.
  claim if result {
    @bags_left > 0 or @times.back_at > now or (@was_safe != true and not @is_truck_back)
  }

  @bags_left > 0 or (@bags_placed > 0 and not @has_made_round_trip(now))
}

// Placed bags show that the truck got there, but not that it got back.
pub fn Load.has_made_round_trip(self, now: Moment) -> Bool {
  @bags_placed > 0 and (@is_truck_back or (@was_safe == true and @times.back_at <= now))
}

// ## Is it safe?

// Until it's settled, a load is judged afresh by the latest news, which can also clear it. After
// that, news of the past can still make it unsafe, but nothing makes it safe.
pub fn Load.is_still_safe(self, closings: Closings, all_routes: [Route]) -> Bool {
  was_safe = @was_safe else return @is_safe(closings.while_out, all_routes)
  was_safe and @is_safe(closings.in_hindsight, all_routes)
}

// Whether its roads stay open for the round trip, and its truck wasn't lost and didn't turn round.
// A load whose route has since been deleted, or now joins other places, uses other roads or takes
// longer, isn't known to be safe.
pub fn Load.is_safe(self, open: OpenRoads, all_routes: [Route]) -> Bool {
  claim if result { not @is_truck_lost and @can_get_back(open, all_routes) }

  if @is_truck_lost { return false }
  if @truck_back_at is some(time) and time < @times.unloaded_at { return false }

  route = all_routes.first_where(each => each.name == @route) else return false
  route.depot == @depot
    and route.site == @site
    and route.roads() == @roads
    and travel.drive_time(route.legs) <= @times.arrives_at - @times.departs_at
    and travel.last_start_back(open, route.legs, @times.departs_at) is some(last)
    and @times.unloaded_at <= last
}

// Its route still joins its places by its roads and within its times, and each road stays open
// until the truck has come back along it.
pub spec fn Load.can_get_back(self, open: OpenRoads, all_routes: [Route]) -> Bool {
  any route in all_routes {
    route.name == @route
      and route.depot == @depot
      and route.site == @site
      and route.legs.map(leg => leg.road) == @roads
      and route.legs.sum(leg => leg.minutes) * 60_000_000
        <= (@times.arrives_at - @times.departs_at).micros()
      and travel.gets_back(open, route.legs, @times.unloaded_at)
  }
}

// ## Is its truck free?

// It left on this truck, which no crew has recorded as back. The plan asks this, to find the loads
// that decide when a truck is free.
pub fn Load.awaits_truck(self, name: Name) -> Bool { @truck == name and not @is_truck_back }

// Whether its truck is due back after `now`, or may be stuck. A new load is refused if so, and
// `plan.make` claims to agree.
pub fn Load.keeps_truck_out(self, now: Moment, closings: Closings, all_routes: [Route]) -> Bool {
  if @is_truck_back or not @is_active(now) or @has_made_round_trip(now) { return false }
  @times.back_at > now or not @is_still_safe(closings, all_routes)
}
