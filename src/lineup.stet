// The order in which a depot's trucks are asked for a trip, which is the same for every lane: by
// when they could have loaded and unloaded, and then the largest first.
import ./yard { Yard }

// Trucks change places for each of the millions of trips that may be tried, so a place is just one
// number. It has the minutes from the yard's start, and then the truck's index in these bits.
pub type Place { key: Int }
Place is Ordered

const index_bits = 16

fn place_of(source: Yard, truck_index: Size) -> Place {
  require truck_index < 1 << index_bits

  minutes = (source.soonest_trip(truck_index, drive: 0m).unloaded_at - source.start) / 1m
  Place { key: (minutes << index_bits) + truck_index }
}

pub fn Place.minutes(self) -> Int { @key >> index_bits }
pub fn Place.truck_index(self) -> Size { @key & ((1 << index_bits) - 1) }

pub type Lineup {
  pub readonly places: List<Place>,
  pub readonly quickest_handling: Duration,  // No truck is loaded and unloaded in less.
}

pub fn Lineup.new(source: Yard) -> Lineup {
  Lineup {
    places: List.filled_by(source.fleet.size, i => place_of(source, i)).sorted(),
    quickest_handling: (source.fleet.map(free => free.truck.handling_minutes()).min() else 0) * 1m,
  }
}

// For a truck that has just been given a trip.
pub fn Lineup.move_back(edit self, source: Yard, truck_index: Size) {
  place = place_of(source, truck_index)
  from = @places.find_where(each => each.truck_index() == truck_index)
    else panic("every truck has a place")
  to = @places.partition_point(each => each <= place) - 1
  @places.copy_items(from + 1, from, to - from)
  @places[to] = place
}
