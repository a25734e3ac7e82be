import server/row_ids { Id }
import ./need { TableRow }
import ./samples { a_depot, a_route, a_truck, hourly, minute }
import ./stock { Stock }
import ./units { Amount }

// The site needs 200 bags by minute 240. A round trip takes 55 minutes, and the road closes at 180.
fn district() -> Situation {
  Situation {
    now: minute(0),
    standard: Standard {
      sand_kg_per_bag: 15,
      bag_table: [TableRow { wall_cm: 25, bags_per_metre: 10 }],
    },
    forecasts: Map.of_pairs([("waal", hourly([100, 150, 200, 250, 300, 320]))]),
    depots: [a_depot("tiel", Stock { filled_bags: 1000 })],
    sites: [Site { name: "km-12", gauge: "waal", height_cm: 300, length_m: 20, placed_bags: 0 }],
    roads: [Road { name: "low", gauge: "waal", height_cm: 250 }],
    routes: [a_route("low", "tiel", "km-12")],
    trucks: [a_truck("daf", "tiel").truck],
    loads: [],
  }
}

// The district, just as the truck leaves with a load.
fn with_load(departs: Int, bags_left: Amount, bags_placed: Amount = 0) -> Situation {
  load = Load {
    id: Id(1),
    truck: "daf",
    route: "low",
    depot: "tiel",
    site: "km-12",
    bags: 100,
    bags_left,
    bags_placed,
    times: travel.timetable(district().trucks[0], 20m, minute(departs - 10)),
  }

  var situation = Situation { ..district(), now: minute(departs), loads: [load] }
  situation.sites[0].placed_bags = bags_placed
  situation
}

test "a site is short of what can't be brought before its road closes" {
  expect make(Situation { ..district(), now: minute(70) }).short_sites.is_empty()
  expect make(Situation { ..district(), now: minute(71) }).short_sites
    is [Outlook { scheduled_bags: 100, missing_bags: 100, late_bags: 0, .. }]
}

test "a site is short if its bags come after the water" {
  var situation = Situation { ..district(), now: minute(150) }
  situation.roads[0].height_cm = 400
  expect make(situation).short_sites.is_empty()
  situation.now = minute(151)
  expect make(situation).short_sites is [Outlook { missing_bags: 0, late_bags: 100, .. }]
}

test "a site is short if the table has no wall that high" {
  var situation = district()
  situation.sites[0].height_cm = 294
  expect make(situation).short_sites is [Outlook { missing_bags: 0, is_beyond_table: true, .. }]
}

test "one site's spare placed bags are no help to another" {
  var situation = Situation { ..district(), depots: [a_depot("tiel", Stock {})] }
  situation.sites.push(Site { ..situation.sites[0], name: "km-13", placed_bags: 5000 })
  expect make(situation).short_sites is [Outlook { site: "km-12", missing_bags: 200, .. }]
}

test "a load counts toward its site, and keeps its truck until that's back" {
  for situation in [with_load(10, bags_left: 100), with_load(10, bags_left: 0, bags_placed: 100)] {
    expect make(situation).trips is [trip]
      and trip.bags == 100
      and trip.times.loads_at == minute(55)
  }
}

test "a load that's wholly returned frees its truck" {
  expect make(with_load(10, bags_left: 0)).trips[0].times.loads_at == minute(10)
}

test "an unsafe load isn't counted on, and nor is its truck" {
  var situation = with_load(136, bags_left: 100)
  situation.roads.push(Road { name: "high", gauge: "waal", height_cm: 400 })
  situation.routes.push(a_route("high", "tiel", "km-12"))
  made = make(situation)
  expect made.unsafe_loads.size == 1 and made.trips.is_empty() and made.sites[0].missing_bags == 200
}

test "an unsafe load counts once some of it is placed" {
  expect make(with_load(136, bags_left: 99, bags_placed: 1)).sites[0].underway_bags == 99
}

test "a load whose route was deleted is unsafe" {
  expect make(Situation { ..with_load(10, bags_left: 100), routes: [] }).unsafe_loads.size == 1
}

test "bags that aren't placed when the water comes are late, unless they're spare" {
  var situation = Situation { ..with_load(10, bags_left: 100), now: minute(241) }
  situation.sites[0].placed_bags = 170
  expect make(situation).short_sites is [Outlook { missing_bags: 0, late_bags: 30, .. }]
  situation.sites[0].placed_bags = 200
  expect make(situation).short_sites.is_empty()
}

test "a plan says when a forecast has run out, or a road starts out under water" {
  expect make(district()).expired_forecasts.is_empty()
  expect make(Situation { ..district(), now: minute(300) }).expired_forecasts == ["waal"]

  var situation = district()
  situation.roads[0].height_cm = 100
  expect make(situation).closed_roads == ["low"] and make(situation).trips.is_empty()
}

test "what the limit on trips leaves out is reported as missing" {
  made = make(district(), max_trips: 1)
  expect made.is_at_trip_limit and made.short_sites[0].missing_bags == 100
}
