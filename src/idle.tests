import random
import ./samples { a_depot, a_truck, minute }
import ./stock { Stock }

// Otherwise serving the same turns again might not give the same trips.
test "what's left is the same whether it's kept up to date or worked out afresh" (seed: u64) {
  var rng = random.new(seed), bookings = List<Booking>()
  depot = a_depot("tiel", Stock { empty_bags: 2000, sand_kg: 30_000, filled_bags: 300 }, 60)
  var source = Yard(depot, 15, List.filled_by(4, i => a_truck("t{i}", "tiel")), minute(0))
  var left = Idle(source, [])
  for _ in 0..20 {
    window = Window { drive: (1 + rng.below(3)) * 10m, unload_by: minute(rng.below(900)) }
    (truck_index, offer) = left.offer(source, window, 1 + rng.below(100)) else continue
    bookings.push(Booking { truck_index, offer, was_free_at: source.fleet[truck_index].free_at })
    source.reserve(truck_index, offer)
    left.use(source, truck_index, offer)
    expect left == Idle(source, bookings)
  }
}
