// A schedule that's being tried out. Sites are served in turns, always by the trip that gets there
// first.
import ./schedule { Demand, Means }
import ./yard { FreeTruck, Offer, Window, Yard }

// A route that can still be driven.
pub data Lane { route_index: Size, depot_index: Size, window: Window }

pub data Job { demand: Demand, lanes: List<Lane> }

// What a turn brings: the bags that can come before the water, or all that can come.
pub type Goal = timely_bags | any_bags

// A truck always takes a part load rather than miss the road or the turn's goal. It may also take
// one to leave time for one more round trip. While trucks wait for bags, one that's further back in
// its depot's queue may get away first, so several are compared.
pub table Haste       | trucks_compared: Size {
  wait_for_full_loads | 8
  keep_every_trip     | 8
}

pub data Turn { job_index: Size, goal: Goal, haste: Haste = :wait_for_full_loads }

pub data Choice { lane: Lane, truck_index: Size, offer: Offer }

pub data Attempt { choices: List<Choice>, missing_bags: Int, late_bags: Int }

// A truck's place in its depot's queue, which is the same for every lane: when it could have loaded
// and unloaded, and then the largest first.
data Place { ready_at: Moment, smallness: Int, truck_index: Size }
Place is Ordered

fn place_of(source: Yard, truck_index: Size) -> Place {
  Place {
    ready_at: source.soonest_trip(truck_index, drive: 0m).unloaded_at,
    smallness: -source.fleet[truck_index].truck.capacity_bags,
    truck_index,
  }
}

// Effort is counted in looks at one truck on one lane. Any other step counts as this many.
const step_effort = 8

pub type Draft {
  yards: List<Yard>,
  queues: List<List<Place>>,
  max_trips: Size,
  choices: List<Choice> = [],
  wanted: List<Int>,
  late_bags: Int = 0,
  pub readonly effort: Int,
}

pub fn Draft.new(means: Means, jobs: [Job], max_trips: Size) -> Draft {
  yards = means.depots.map(depot => Yard(depot, means.sand_kg_per_bag, means.trucks, means.now))
  Draft {
    queues: yards.map(
      source => List.filled_by(source.fleet.size, i => place_of(source, i)).sorted()
    ),
    yards,
    max_trips,
    wanted: jobs.map(job => job.demand.bags),
    effort: step_effort * (means.depots.size + means.trucks.size + jobs.size),
  }
}

pub fn Draft.serve(edit self, job: Job, turn: Turn) {
  @effort += step_effort
  while @wanted[turn.job_index] > 0 and @choices.size < @max_trips {
    unload_by: Moment? = match turn.goal {
      :timely_bags => job.demand.needed_by else break
      :any_bags => none
    }

    choice = @soonest(job.lanes, @wanted[turn.job_index], turn.haste, unload_by) else break
    @reserve(choice)
    Offer { bags, times } = choice.offer
    @wanted[turn.job_index] -= bags
    if is_late(times.unloaded_at, job.demand.needed_by) { @late_bags += bags }
  }
}

fn is_late(unloaded_at: Moment, needed_by: Moment?) -> Bool {
  unloaded_at > (needed_by else return true)
}

pub fn Draft.finish(take self) -> Attempt {
  Attempt { choices: @choices, missing_bags: @wanted.sum(), late_bags: @late_bags }
}

fn Draft.reserve(edit self, choice: Choice) {
  Choice { lane, truck_index, offer } = choice
  _ = @yards[lane.depot_index].reserve(truck_index, lane.window, offer.bags)
    else panic("what a truck offers can be reserved")
  @requeue(lane.depot_index, truck_index)
  @choices.push(choice)
}

fn Draft.requeue(edit self, depot_index: Size, truck_index: Size) {
  place = place_of(@yards[depot_index], truck_index)
  edit queue = @queues[depot_index]
  queue.remove(queue.find_where(each => each.truck_index == truck_index) else panic("it's queued"))
  queue.insert(queue.partition_point(each => each < place), place)
  @effort += step_effort
}

// Returns the trip that's unloaded first, and of those the fullest.
fn Draft.soonest(
  edit self,
  lanes: [Lane],
  wanted: Int,
  haste: Haste,
  unload_by: Moment?,
) -> Choice? {
  var best: Choice? = none
  for whole_lane in lanes {
    var lane = whole_lane
    if unload_by is some(time) { lane.window.unload_by = min(lane.window.unload_by, time) }
    for place in @queues[lane.depot_index].first_items(haste.trucks_compared) {
      @effort += 1
      earliest = place.ready_at + lane.window.drive
      if earliest > lane.window.unload_by { break }
      if best is some(earlier)
          and rank_of(earlier.offer) <= (earliest, max(place.smallness, -wanted)) {
        break
      }

      next =
        choice_for(@yards[lane.depot_index], place.truck_index, lane, wanted, haste) else continue
      if best is some(earlier) and rank_of(earlier.offer) <= rank_of(next.offer) { continue }
      best = next
    }
  }

  best
}

// The truck has to have time for at least one trip in the lane's window.
fn choice_for(source: Yard, truck_index: Size, lane: Lane, wanted: Int, haste: Haste) -> Choice? {
  if haste is :keep_every_trip {
    trip = source.soonest_trip(truck_index, lane.window.drive)
    spare_time = (lane.window.unload_by - trip.unloaded_at) % (trip.back_at - trip.loads_at)
    window = Window { ..lane.window, unload_by: trip.unloaded_at + spare_time }
    if source.offer(truck_index, window, wanted) is some(offer) {
      return Choice { lane: Lane { ..lane, window }, truck_index, offer }
    }
  }

  Choice { lane, truck_index, offer: try source.offer(truck_index, lane.window, wanted) }
}

fn rank_of(offer: Offer) -> (Moment, Int) { (offer.times.unloaded_at, -offer.bags) }
