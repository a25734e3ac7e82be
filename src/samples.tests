// Small values for tests that don't run the server. Their time starts at minute 0.
import ./depots { Depot }
import ./routes { Leg, Route }
import ./stock { Stock }
import ./trucks { Truck }
import ./units { BagsPerHour, Elevation, Minutes, Name }
import ./water { Forecast, Level }
import ./yard { FreeTruck }

pub fn minute(count: Int) -> Moment { Moment.epoch() + count * 1m }

pub fn hourly(levels: [Elevation]) -> Forecast {
  List.filled_by(levels.size, hour => Level { at: minute(60 * hour), level_cm: levels[hour] })
}

pub fn a_depot(name: Name, stock: Stock, fill_bags_per_hour: BagsPerHour = 0) -> Depot {
  Depot { name, fill_bags_per_hour, stock }
}

// It carries 100 bags, and takes 10 minutes to load and 5 to unload.
pub fn a_truck(name: Name, depot: Name) -> FreeTruck {
  truck = Truck { name, depot, capacity_bags: 100, load_minutes: 10, unload_minutes: 5 }
  FreeTruck { truck, free_at: minute(0) }
}

// It has one road, of the same name.
pub fn a_route(name: Name, depot: Name, site: Name, minutes: Minutes = 20) -> Route {
  Route { name, depot, site, legs: [Leg { road: name, minutes }] }
}
