// A schedule that's being tried out. Sites are served in turns, always by the trip that gets there
// first.
import ./building { Delivery }
import ./choices { Choice, Lane }
import ./idle { Idle }
import ./lineup { Lineup }
import ./schedule { Demand, Means }
import ./units { Priority, end_of_time }
import ./yard { Window, Yard }

// Its lanes are in order, the shortest first, and start at these depots.
pub data Job { demand: Demand, lanes: List<Lane>, depot_indexes: List<Size> }

pub fn Job.new(demand: Demand, lanes: [Lane]) -> Job {
  Job {
    demand,
    lanes: lanes.sorted_by(lane => lane.window.drive),
    depot_indexes: Set.of(lanes.map(lane => lane.depot_index)).keys(),
  }
}

// A turn for a wall brings nothing unless it gets the wall in time, or finished. The others bring
// what they can: the bags that come before the water, or all that can come.
pub table Goal | is_for_wall: Bool {
  in_time      | true
  finished     | true
  timely_bags  | false
  any_bags     | false
}

// A truck always takes a part load rather than miss the road or the turn's goal. It may also take
// one to leave time for one more round trip. While trucks wait for bags, one that's further back in
// its depot's queue may get away first, so several are compared.
pub table Haste       | trucks_compared: Size {
  wait_for_full_loads | 8
  keep_every_trip     | 8
  first_truck         | 1
}

pub data Turn {
  job_index: Size,
  goal: Goal,
  haste: Haste = :wait_for_full_loads,
  max_bags: Int? = none,
  uses_idle_time: Bool = false,  // It goes on with any trips that fit in among the others.
}

// What a site is left short of.
pub data Shortfall { missing_bags: Int, late_bags: Int }

fn Shortfall.meets(self, goal: Goal) -> Bool {
  @missing_bags == 0 and (goal is :finished or @late_bags == 0)
}

// How many walls of one priority miss each goal.
pub data Misses { not_in_time: Int = 0, not_finished: Int = 0 }
pub Misses is Ordered

// The lower is the better, and the first difference decides. The arrays have an item for each
// priority, the most important first.
pub data Score {
  walls: [Misses; 3] = [Misses {}; 3],
  missing_bags: [Int; 3] = [0; 3],
  late_bags: Int = 0,
}

pub Score is Ordered

fn Score.add(edit self, priority: Priority, shortfall: Shortfall) {
  edit walls = @walls[priority - 1]
  if not shortfall.meets(:in_time) { walls.not_in_time += 1 }
  if not shortfall.meets(:finished) { walls.not_finished += 1 }
  @missing_bags[priority - 1] += shortfall.missing_bags
  @late_bags += shortfall.late_bags
}

pub fn Score.is_perfect(self) -> Bool { @missing_bags == [0; 3] and @late_bags == 0 }

pub data Attempt {
  turns: List<Turn>,  // Serving just these again gives the same trips.
  choices: List<Choice>,
  shortfalls: List<Shortfall>,
  score: Score,
  truck_time: Duration,
}

// The lower has better walls, or else takes less of the trucks' time.
pub fn Attempt.leanness(self) -> ([Misses; 3], Duration) { (@score.walls, @truck_time) }

pub fn Attempt.meets(self, turn: Turn) -> Bool { @shortfalls[turn.job_index].meets(turn.goal) }

// Effort is counted in looks at one truck on one lane. Any other step counts as this many.
const step_effort = 8

pub type Draft {
  yards: List<Yard>,
  lineups: List<Lineup>,
  idle: List<Idle?>,  // For each depot, once a turn has asked.
  max_trips: Size,
  largest_load: Int,
  pub readonly turns: List<Turn> = [],
  reserved: List<Choice> = [],
  wanted: List<Int>,
  deliveries: List<List<Delivery>>,
  out_of_trips: Set<(Size, Haste)> = Set(),
  pub readonly effort: Int,
}

pub fn Draft.new(means: Means, jobs: [Job], max_trips: Size) -> Draft {
  yards = means.depots.map(depot => Yard(depot, means.sand_kg_per_bag, means.trucks, means.now))
  Draft {
    lineups: yards.map(source => Lineup(source)),
    idle: yards.map(_ => none),
    yards,
    max_trips,
    largest_load: means.trucks.map(free => free.truck.capacity_bags).max() else 0,
    wanted: jobs.map(job => job.demand.bags),
    deliveries: jobs.map(job => job.demand.underway),
    effort: step_effort
      * (means.depots.size + means.trucks.size + jobs.sum(job => 1 + job.demand.underway.size)),
  }
}

pub fn Draft.serve(edit self, job: Job, turn: Turn) {
  @effort += 1
  if not turn.goal.is_for_wall {
    @send(job, turn)
  } else if not @has_a_chance(job, turn) or not @send_whole_wall(job, turn) {
    return
  }

  @turns.push(turn)
}

// Where a turn looks for its next trip.
type Opening = after_last_trips | in_idle_time(Lane)

fn Draft.send(edit self, job: Job, turn: Turn) {
  var bags = @wanted[turn.job_index]
  if turn.max_bags is some(most) { bags = min(bags, most) }
  @use_up(:after_last_trips, job, turn, edit bags)

  // A trip never makes room for another, so a lane that has none left needn't be tried again.
  if turn.uses_idle_time {
    for lane in job.lanes { @use_up(:in_idle_time(lane), job, turn, edit bags) }
  }
}

// Reserves trips until the opening has no more, and takes what they bring off `bags`.
fn Draft.use_up(edit self, opening: Opening, job: Job, turn: Turn, edit bags: Int) {
  while bags > 0 and @reserved.size < @max_trips {
    unload_by = @deadline(job.demand, turn.goal, bags) else return
    next = match opening {
      :after_last_trips => @soonest(job.lanes, bags, turn.haste, unload_by)
      :in_idle_time(lane) => @idle_trip(lane.until(unload_by), bags)
    }

    choice = next else return
    @reserve(turn.job_index, choice)
    bags -= choice.offer.bags
  }
}

fn Draft.idle_trip(edit self, lane: Lane, wanted: Int) -> Choice? {
  source = @yards[lane.depot_index]
  if @idle[lane.depot_index] is none {
    own = @reserved.filter(each => each.depot_index == lane.depot_index)
    @idle[lane.depot_index] = Idle(source, own)
    @effort += @reserved.size + step_effort * (own.size + source.fleet.size)
  }

  left = @idle[lane.depot_index] else panic("it was just worked out")
  @effort += 1 + left.size() / step_effort
  left.trip_on(source, lane, wanted)
}

// Returns whether it met the turn's goal. If it didn't, its trips are taken back.
fn Draft.send_whole_wall(edit self, job: Job, turn: Turn) -> Bool {
  earlier_trips = @reserved.size
  deliveries = copy @deliveries[turn.job_index]
  lineups = job.depot_indexes.map(index => (index, copy @lineups[index]))
  @send(job, turn)
  missing_bags = @wanted[turn.job_index]
  if missing_bags == 0 and @shortfall(turn.job_index, job.demand).meets(turn.goal) { return true }

  // If even full loads would run out of trips, a later deadline is no help, and is slow to try.
  if @reserved.size == @max_trips
      and missing_bags > @reserved[earlier_trips..].sum(each => @unused_room(each)) {
    @out_of_trips.add((turn.job_index, turn.haste))
  }

  for last in reverse @reserved.split_off(earlier_trips) {
    @yards[last.depot_index].release(last.truck_index, last.offer.bags, last.was_free_at)
    @wanted[turn.job_index] += last.offer.bags
  }

  for (index, own) in take lineups {
    @lineups[index] = own
    @idle[index] = none
  }

  @deliveries[turn.job_index] = deliveries
  false
}

fn Draft.unused_room(self, choice: Choice) -> Int {
  @yards[choice.depot_index].fleet[choice.truck_index].truck.capacity_bags - choice.offer.bags
}

// Whether a turn for a wall is worth trying. This rules out one that needs no more bags, or more
// than its depots and their trucks could bring within the limit on trips.
pub fn Draft.has_a_chance(edit self, job: Job, turn: Turn) -> Bool {
  wanted = @wanted[turn.job_index]
  if wanted == 0 or wanted > (@max_trips - @reserved.size) * @largest_load { return false }
  if @out_of_trips.has((turn.job_index, turn.haste)) { return false }

  // The estimate leaves out the time between a truck's trips, and the bags that are spare before
  // later trips need them. So it might rule out a wall that idle time could finish.
  turn.uses_idle_time or @could_follow_last_trips(job, turn.goal, wanted)
}

// An estimate of whether trips after the trucks' last could bring the bags. It errs toward yes.
fn Draft.could_follow_last_trips(edit self, job: Job, goal: Goal, wanted: Int) -> Bool {
  @effort += step_effort + job.lanes.size
  var bags = 0
  for depot_index in job.depot_indexes {
    // The depot's shortest lane is taken to be open for as long as any.
    own = job.lanes.filter(lane => lane.depot_index == depot_index)
    var window = copy own[0].window
    for lane in own {
      window.unload_by = max(window.unload_by, lane.window.unload_by)
    }

    if goal is :in_time {
      window.unload_by = min(window.unload_by, job.demand.needed_by else return false)
    }

    last_loading = window.unload_by - window.drive - @lineups[depot_index].quickest_handling
    ready = @yards[depot_index].unbooked_by_time(last_loading)
    bags += @could_carry(depot_index, window, min(ready, wanted - bags))
  }

  bags == wanted
}

// How many of these bags a depot's trucks have room and time for, if they never wait.
fn Draft.could_carry(edit self, depot_index: Size, window: Window, bags: Int) -> Int {
  var room = 0
  for slot in @lineups[depot_index].slots {
    @effort += 1
    trip = @yards[depot_index].soonest_trip(slot.truck_index(), window.drive)
    if room >= bags or trip.unloaded_at > window.unload_by { break }
    trips = 1 + (window.unload_by - trip.unloaded_at) / (trip.back_at - trip.loads_at)
    room += trips * @yards[depot_index].fleet[slot.truck_index()].truck.capacity_bags
  }

  min(room, bags)
}

// When the next trip has to be unloaded. It's none if the water is there already.
fn Draft.deadline(edit self, demand: Demand, goal: Goal, wanted: Int) -> Moment? {
  match goal {
    :in_time => {
      @effort += demand.underway.size
      building.last_call(demand.underway, demand.rate, wanted, try demand.needed_by)
    }
    :timely_bags => demand.needed_by
    :finished | :any_bags => end_of_time
  }
}

fn Draft.shortfall(self, job_index: Size, demand: Demand) -> Shortfall {
  deliveries = @deliveries[job_index]
  timely = demand.needed_by.map(time => building.placed_by(deliveries, demand.rate, time)) else 0
  Shortfall {
    missing_bags: @wanted[job_index],
    late_bags: deliveries.sum(each => each.bags) - timely,
  }
}

pub fn Draft.finish(take self, jobs: [Job]) -> Attempt {
  var shortfalls = List<Shortfall>(), score = Score {}
  for i, job in jobs {
    shortfall = @shortfall(i, job.demand)
    shortfalls.push(shortfall)
    score.add(job.demand.priority, shortfall)
  }

  minutes = @reserved.sum(each => (each.offer.times.back_at - each.offer.times.loads_at) / 1m)
  Attempt { turns: @turns, choices: @reserved, shortfalls, score, truck_time: minutes * 1m }
}

fn Draft.reserve(edit self, job_index: Size, choice: Choice) {
  Choice { depot_index, truck_index, offer, .. } = choice
  @reserved.push(choice)
  edit source = @yards[depot_index]
  source.reserve(truck_index, offer)
  if edit @idle[depot_index] is some(left) {
    left.use(source, choice)
    @effort += left.size() / step_effort
  }

  @lineups[depot_index].move_back(source, truck_index)
  @effort += step_effort
  @wanted[job_index] -= offer.bags
  @deliveries[job_index].push(Delivery { at: offer.times.unloaded_at, bags: offer.bags })
}

// Of the trips that would follow a truck's last, returns the one that's unloaded first, and of
// those the fullest. A plan may take a hundred million looks, so they count in the yard's minutes.
fn Draft.soonest(edit self, lanes: [Lane], wanted: Int, haste: Haste, deadline: Moment) -> Choice? {
  var best: Choice? = none, to_beat = (Int.max_value(), 0)
  for lane in lanes {
    source = @yards[lane.depot_index]
    drive = lane.window.drive / 1m
    unload_by = source.minute_of(min(lane.window.unload_by, deadline))
    for slot in @lineups[lane.depot_index].slots.first_items(haste.trucks_compared) {
      @effort += 1
      truck = source.fleet[slot.truck_index()].truck
      (earliest, full_load) = (slot.unloaded_minute() + drive, min(truck.capacity_bags, wanted))
      if earliest > unload_by or rank(earliest, full_load) >= to_beat { break }

      outward = truck.handling_minutes() + drive
      spare =
        haste.bags_to_wait_for(source, earliest - outward, unload_by - outward, outward + drive)
      bags = min(full_load, spare else continue)
      loads = max(earliest - outward, source.minute_when_ready(source.booked_bags + bags))
      if rank(loads + outward, bags) >= to_beat { continue }
      to_beat = rank(loads + outward, bags)
      best = Choice(source, lane, slot.truck_index(), bags, source.time_of(loads))
    }
  }

  best
}

// The lower is the better.
fn rank(unloaded_minute: Int, bags: Int) -> (Int, Int) { (unloaded_minute, -bags) }

// The most bags that a truck may wait for, if it can start loading from the `first` minute to the
// `last`. Returns none if the yard has none to spare by then.
fn Haste.bags_to_wait_for(self, source: Yard, first: Int, last: Int, round_trip: Int) -> Int? {
  if self is :keep_every_trip {
    // If it waits for no longer than this, it has time for as many round trips.
    slack = (last - first) % round_trip
    bags = source.unbooked_by_minute(first + slack)
    if bags > 0 { return bags }
  }

  bags = source.unbooked_by_minute(last)
  if bags > 0 { bags } else { none }
}
