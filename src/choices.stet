// A trip that the search is trying out. `schedule.book` makes real trips of those that it keeps.
import ./travel
import ./units { Bags }
import ./yard { FreeTruck, Offer, Window, Yard }

// A route that can still be driven.
pub data Lane { route_index: Size, depot_index: Size, window: Window }

pub fn Lane.until(self, time: Moment) -> Lane {
  Lane { ..self, window: Window { ..@window, unload_by: min(@window.unload_by, time) } }
}

pub data Choice {
  route_index: Size,
  depot_index: Size,
  truck_index: Size,  // In that depot's fleet.
  offer: Offer,
  was_free_at: Moment,  // When the truck was free without this trip, so that it can be taken back.
}

pub fn Choice.new(
  source: Yard,
  lane: Lane,
  truck_index: Size,
  bags: Bags,
  loads_at: Moment,
) -> Choice {
  FreeTruck { truck, free_at } = source.fleet[truck_index]
  Choice {
    route_index: lane.route_index,
    depot_index: lane.depot_index,
    truck_index,
    offer: Offer { bags, times: travel.timetable(truck, lane.window.drive, loads_at) },
    was_free_at: free_at,
  }
}
