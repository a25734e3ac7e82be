// What a depot's trips leave over for another that changes none of them: the time that its trucks
// are idle, and the bags that are ready before a trip needs them.
import ./choices { Choice, Lane }
import ./units { Bags, end_of_time }
import ./yard { Window, Yard }

// The truck could start loading from `from` to `last`, if it had no way to drive.
data Gap { truck_index: Size, from: Moment, last: Moment, handling: Duration }

fn Gap.rank(self) -> (Moment, Size) { (@from, @truck_index) }

// The depot's totals, once a trip has taken its bags.
data Loading { at: Moment, ready_bags: Int, loaded_bags: Int }

fn Loading.spare_bags(self) -> Int { @ready_bags - @loaded_bags }

// Both are in order of time.
pub type Idle { gaps: List<Gap>, loadings: List<Loading> }

pub fn Idle.new(source: Yard, reserved: [Choice]) -> Idle {
  var free_at = source.fleet.map(free => free.free_at)
  for each in reserved {
    free_at[each.truck_index] = min(free_at[each.truck_index], each.was_free_at)
  }

  var gaps = List<Gap>(), loadings = List<Loading>(), loaded_bags = 0
  for Choice { truck_index, offer, .. } in reserved.sorted_by(each => each.offer.times.loads_at) {
    at = offer.times.loads_at
    from = replace(edit free_at[truck_index], offer.times.back_at)
    if gap_of(source, truck_index, from, at) is some(gap) { gaps.push(gap) }
    loaded_bags += offer.bags
    loadings.push(Loading { at, ready_bags: source.ready_by_time(at), loaded_bags })
  }

  for truck_index, from in free_at {
    if gap_of(source, truck_index, from, end_of_time) is some(gap) { gaps.push(gap) }
  }

  Idle { gaps: gaps.sorted_by(gap => gap.rank()), loadings }
}

fn gap_of(source: Yard, truck_index: Size, free_at: Moment, back_by: Moment) -> Gap? {
  handling = source.fleet[truck_index].truck.handling_minutes() * 1m
  gap = Gap { truck_index, from: max(free_at, source.start), last: back_by - handling, handling }
  if gap.from < gap.last { gap } else { none }
}

// How much there is to look through.
pub fn Idle.size(self) -> Int { @gaps.size + @loadings.size }

// The trip that fits the earliest gap. It takes as many of the wanted bags as the
// gap allows, and leaves once they're spare. Returns none only if not even one bag can be brought.
pub fn Idle.trip_on(self, source: Yard, lane: Lane, wanted: Int) -> Choice? {
  if source.unbooked_by_time(end_of_time) == 0 { return none }

  window = lane.window
  first_bag = @spare_from(source, 1)
  gap = try @gaps.first_where(each => max(each.from, first_bag) <= each.last_loading(window))
  truck = source.fleet[gap.truck_index].truck
  spare_bags = @spare_at(source, gap.last_loading(window))
  bags = try Bags.of(min(min(wanted, truck.capacity_bags), spare_bags))
  Choice(source, lane, gap.truck_index, bags, loads_at: max(gap.from, @spare_from(source, bags)))
}

fn Gap.last_loading(self, window: Window) -> Moment {
  min(@last - window.drive, window.unload_by - @handling) - window.drive
}

// How many bags could be loaded then, and leave each later trip its own.
fn Idle.spare_at(self, source: Yard, time: Moment) -> Int {
  count = @loadings.partition_point(each => each.at <= time)
  var spare = source.ready_by_time(time) - (@loadings[..count].last()?.loaded_bags else 0)
  for later in @loadings[count..] { spare = min(spare, later.spare_bags()) }
  spare
}

// From when this many bags are spare. That has to be a number that the depot can reach.
fn Idle.spare_from(self, source: Yard, bags: Int) -> Moment {
  last_to_lack = @loadings.last_where(each => each.spare_bags() < bags)
  source.time_when_ready((last_to_lack?.loaded_bags else 0) + bags)
}

// Takes a new trip's time and bags out of what's left.
pub fn Idle.use(edit self, source: Yard, choice: Choice) {
  Choice { truck_index, offer, .. } = choice
  at = offer.times.loads_at
  count = @loadings.partition_point(each => each.at <= at)
  loaded_bags = @loadings[..count].last()?.loaded_bags else 0
  @loadings.insert(count, Loading { at, ready_bags: source.ready_by_time(at), loaded_bags })
  for edit each in @loadings[count..] { each.loaded_bags += offer.bags }

  index = @gaps.find_where(gap => gap.truck_index == truck_index and gap.from <= at <= gap.last)
    else panic("a trip is made while its truck is idle")
  Gap { from, last, handling, .. } = @gaps.remove(index)
  for (free_at, back_by) in [(from, at), (offer.times.back_at, last + handling)] {
    gap = gap_of(source, truck_index, free_at, back_by) else continue
    @gaps.insert(@gaps.partition_point(each => each.rank() < gap.rank()), gap)
  }
}
