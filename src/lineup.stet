// The order in which a depot's trucks are asked for a trip, which is the same for every lane: by
// when they could have loaded and unloaded, and then the largest first.
import ./yard { Yard }

// A truck's position in that order. It changes for each of the millions of trips that may be tried,
// so it's just one number: the yard's minute, and then the truck's index in the lowest bits.
pub type Slot { key: Int }
Slot is Ordered

const index_bits = 16

fn Slot.new(source: Yard, truck_index: Size) -> Slot {
  require truck_index < 1 << index_bits

  minute = source.minute_of(source.soonest_trip(truck_index, drive: 0m).unloaded_at)
  Slot { key: (minute << index_bits) + truck_index }
}

// When the truck could be unloaded, if it had no way to drive and needn't wait for bags.
pub fn Slot.unloaded_minute(self) -> Int { @key >> index_bits }
pub fn Slot.truck_index(self) -> Size { @key & ((1 << index_bits) - 1) }

pub type Lineup {
  pub readonly slots: List<Slot>,
  pub readonly quickest_handling: Duration,  // No truck is loaded and unloaded in less.
}

pub fn Lineup.new(source: Yard) -> Lineup {
  Lineup {
    slots: List.filled_by(source.fleet.size, i => Slot(source, i)).sorted(),
    quickest_handling: (source.fleet.map(free => free.truck.handling_minutes()).min() else 0) * 1m,
  }
}

// For a truck that has just been given a trip.
pub fn Lineup.move_back(edit self, source: Yard, truck_index: Size) {
  slot = Slot(source, truck_index)
  from = @slots.find_where(each => each.truck_index() == truck_index)
    else panic("every truck has a slot")
  to = @slots.partition_point(each => each <= slot) - 1
  @slots.copy_items(from + 1, from, to - from)
  @slots[to] = slot
}
