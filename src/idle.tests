import random
import ./samples { a_depot, a_truck, minute }
import ./stock { Stock }

// Otherwise serving the same turns again might not give the same trips.
test "what's left is the same whether it's kept up to date or worked out afresh" (seed: u64) {
  var rng = random.new(seed), reserved = List<Choice>()
  depot = a_depot("tiel", Stock { empty_bags: 2000, sand_kg: 30_000, filled_bags: 300 }, 60)
  var source = Yard(depot, 15, List.filled_by(4, i => a_truck("t{i}", "tiel")), minute(0))
  var left = Idle(source, [])
  for _ in 0..20 {
    window = Window { drive: (1 + rng.below(3)) * 10m, unload_by: minute(rng.below(900)) }
    lane = Lane { route_index: 0, depot_index: 0, window }
    choice = left.trip_on(source, lane, 1 + rng.below(100)) else continue
    reserved.push(choice)
    source.reserve(choice.truck_index, choice.offer)
    left.use(source, choice)
    expect left == Idle(source, reserved)
  }
}
