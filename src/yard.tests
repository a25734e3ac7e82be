import ./samples { a_depot, a_route, a_truck, minute }
import ./stock { Stock }
import ./units { BagsPerHour }

fn yard_with(stock: Stock, rate: BagsPerHour) -> Yard {
  Yard(a_depot("tiel", stock, rate), 15, [a_truck("daf", "tiel")], minute(0))
}

// A round trip takes 55 minutes.
fn Yard.send(edit self, road_closes: Int = 1000) -> Trip? {
  open: OpenRoads = Map.of_pairs([("low", minute(road_closes))])
  @book(0, open, a_route("low", "tiel", "km-12"), not_before: minute(0), wanted: 500)
}

const plenty = Stock { empty_bags: 1000, sand_kg: 15_000 }

test "filled bags go first, and the truck comes back before its next trip" {
  var tiel = yard_with(Stock { ..plenty, filled_bags: 130 }, 600)
  expect tiel.send()?.times.loads_at == minute(0) and tiel.filling() is none
  expect tiel.send()?.times.loads_at == minute(55)
  expect tiel.filling()
    == Filling { depot: "tiel", bags: 70, sand_kg: 1050, starts_at: minute(0), ends_at: minute(7) }
}

test "a truck waits for a full load if the road allows" {
  var tiel = yard_with(plenty, 70)
  expect tiel.send() is some(trip) and trip.bags == 100 and trip.times.loads_at == minute(86)
}

test "a truck takes a part load rather than miss the road" {
  var tiel = yard_with(plenty, 60)
  expect tiel.send(road_closes: 85) is some(trip)
    and trip.bags == 30
    and trip.times.back_at == minute(85)
}

test "a truck stays home if it would be a minute late getting back" {
  var tiel = yard_with(Stock { filled_bags: 100 }, 0)
  expect tiel.send(road_closes: 54) is none
  expect tiel.send(road_closes: 55)?.bags == 100
}

test "filling stops when the bags or the sand run out" {
  var tiel =
    yard_with(each(Stock { ..plenty, empty_bags: 7 }, Stock { ..plenty, sand_kg: 119 }), 600)
  expect tiel.send()?.bags == 7
  expect tiel.send() is none
}

test "a depot with nobody to fill bags has none to send" {
  var tiel = yard_with(plenty, 0)
  expect tiel.send() is none
}
