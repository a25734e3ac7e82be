// Looks for the best turns in which to serve the sites. It takes them in a priority at a time, and
// each stage starts from the last one's walls. A stage knows nothing of less important sites, not
// even by the effort that it may spend, and so they can't cost a more important wall.
import ./building
import ./choices { Choice }
import ./draft { Attempt, Draft, Goal, Haste, Job, Turn }
import ./schedule { Means }

// Which sites are served first.
type Ranking =
  | first_deadline
  | first_to_build
  | fewest_bags
  | nearest
  | first_cut_off
  | fewest_depots

// What a stage may spend on attempts that it could do without. Each step starts with its own
// budget.
const effort_for_walls = 12_000_000
const effort_for_spare_bags = effort_for_walls / 2
const effort_for_walls_in_idle_time = effort_for_walls / 8  // For each of its two runs.

// Every order of this many walls is tried, whatever the effort.
const max_walls_for_every_order = 5

pub fn best_choices(means: Means, all_jobs: [Job], max_trips: Size) -> List<Choice> {
  by_priority = all_jobs.sorted_by(job => job.demand.priority)
  var kept = List<Turn>(), choices = List<Choice>(), count = 0
  for group in by_priority.chunks_by(job => job.demand.priority) {
    var stage = Stage(means, by_priority[..count + group.size], max_trips, kept)
    stage.choose_walls(first_new: count)

    // Walls get the idle time before spare bags can take it.
    stage.finish_walls_in_idle_time()
    stage.share_the_rest()

    // Sharing may have put other turns in their place, which leave other gaps. Walls get the first
    // try at those too.
    stage.finish_walls_in_idle_time()
    stage.use_up_idle_time()

    choices = stage.best.choices
    kept = stage.turns_to_keep()
    count += group.size
  }

  choices
}

type Stage {
  now: Moment,
  jobs: [Job],
  empty: Draft,
  hopes: List<Turn>,  // The turns for walls that would have a chance if they came first.
  best: Attempt,
  leanest: Attempt,  // It does as well in walls, and leaves the most truck time for more.
  effort_left: Int = 0,
}

fn Stage.new(means: Means, jobs: [Job], max_trips: Size, kept: [Turn]) -> Stage {
  empty = Draft(means, jobs, max_trips)
  var first = copy empty, hopes = List<Turn>()
  for job_index, job in jobs {
    for goal in [Goal.in_time, Goal.finished] {
      turn = Turn { job_index, goal, haste: :first_truck }  // It's the quickest haste to try.
      if first.has_a_chance(job, turn) { hopes.push(turn) }
    }
  }

  for turn in kept { first.serve(jobs[turn.job_index], turn) }
  best = first.finish(jobs)
  Stage { now: means.now, jobs, empty, hopes, best, leanest: best }
}

fn Stage.is_over(self) -> Bool { @effort_left <= 0 or @best.score.is_perfect() }

// ## Attempts
// A function that says `spend` takes its effort off `effort_left`. One that says `keep` saves its
// attempt as the `best` or the `leanest`, if it's better than that.

fn Stage.draft_for_free(self, turns: [Turn]) -> Draft {
  var tried = copy @empty
  for turn in turns { tried.serve(@jobs[turn.job_index], turn) }
  tried
}

// Returns none if there's nothing to gain, or the effort runs out.
fn Stage.spend_on(edit self, turns: [Turn]) -> Attempt? {
  if @is_over() { return none }

  var tried = copy @empty
  for turn in turns {
    if tried.effort > @effort_left { break }
    tried.serve(@jobs[turn.job_index], turn)
  }

  @effort_left -= tried.effort
  if @effort_left < 0 { none } else { tried.finish(@jobs) }
}

fn Stage.keep_if_better(edit self, take next: Attempt) -> Attempt {
  if (next.score, next.choices.size) < (@best.score, @best.choices.size) { @best = next }
  if next.leanness() < @leanest.leanness() { @leanest = next }
  next
}

fn Stage.spend_and_keep(edit self, turns: [Turn]) -> Attempt? {
  @keep_if_better(try @spend_on(turns))
}

// It makes the attempt however much effort that takes.
fn Stage.overspend_and_keep(edit self, turns: [Turn]) -> Attempt {
  tried = @draft_for_free(turns)
  @effort_left -= tried.effort
  @keep_if_better(tried.finish(@jobs))
}

// ## Walls

fn Stage.choose_walls(edit self, first_new: Size) {
  kept = copy @leanest.turns
  new = @hopes.filter(turn => turn.job_index >= first_new)

  // Every wall gets a try, however many before it fail.
  _ = @overspend_and_keep(kept + @in_order(new, :first_deadline))

  @effort_left = effort_for_walls
  for ranking in Ranking.all {
    _ = @spend_and_keep(copy kept + in_every_haste(@in_order(new, ranking)))
    if kept.is_empty() { continue }

    // Less important walls may fit in between, or suit another choice of the important ones.
    mixed =
      (kept + new.filter(turn => turn.goal is :in_time)).sorted_by(turn => @rank(turn, ranking))
    _ = @spend_and_keep(in_every_haste(mixed + @in_order(@hopes, ranking)))
    _ = @spend_and_keep(in_every_haste(@in_order(@hopes, ranking)))
  }

  // A wall that takes the place of a more costly one may leave room for another.
  loop {
    before = @leanest.leanness()
    @squeeze_in(copy @hopes)
    if @leanest.leanness() == before { break }
  }

  if @hopes.count(turn => turn.goal is :finished) <= max_walls_for_every_order {
    @try_every_order(copy @empty, @hopes)
  }
}

// With one truck and filled bags, a site is best served by full loads on the shortest open route.
// So no plan that serves sites one after another then has better walls than one of these.
fn Stage.try_every_order(edit self, earlier: Draft, rest: [Turn]) {
  for own in rest.chunks_by(turn => turn.job_index) {
    if @best.score.is_perfect() { return }

    var next = copy earlier
    for turn in if @is_over() { copy own } else { in_every_haste(own) } {
      next.serve(@jobs[turn.job_index], turn)
    }

    @effort_left -= next.effort
    if next.turns.size > earlier.turns.size {
      _ = @keep_if_better((copy next).finish(@jobs))

      // allow(may-not-terminate): each call has one site fewer in `rest`.
      @try_every_order(next, rest.filter(turn => not own.has(turn)))
    }
  }
}

// Returns whether a later position is worth trying.
fn Stage.try_wall_at(edit self, turn: Turn, at: Size) -> Bool {
  if at > @leanest.turns.size or @leanest.meets(turn) { return false }
  if not @is_new_position(turn, @leanest.turns[..at]) { return true }

  // The walls that it makes late may still be finished.
  pushed_back = @leanest.turns[at..]
  rest = [turn] + pushed_back + pushed_back.map(each => Turn { ..each, goal: :finished })
  @spend_and_keep(@leanest.turns[..at] + in_every_haste(rest)) is some(next) and next.meets(turn)
}

// Each turn is tried in every haste, and the first that succeeds leaves the others nothing to do.
fn in_every_haste(turns: [Turn]) -> List<Turn> {
  var all = List<Turn>()
  for turn in turns {
    // An attempt keeps all three of a turn for spare bags, which mustn't become nine in the next.
    if all.last_items(Haste.all.size).has(turn) { continue }
    for haste in Haste.all { all.push(Turn { ..turn, haste }) }
  }

  all
}

// The next stage's walls come before this one's spare bags.
fn Stage.turns_to_keep(edit self) -> List<Turn> {
  _ = @overspend_and_keep(
    @leanest.turns.filter(turn => @leanest.shortfalls[turn.job_index].missing_bags == 0)
  )
  @leanest.turns
}

// ## Spare bags

fn Stage.share_the_rest(edit self) {
  @effort_left = effort_for_spare_bags
  walls = copy @best.turns
  everyone = @everyone()
  @best = @overspend_and_keep(walls + @in_order(everyone, :first_deadline))

  for ranking in Ranking.all {
    for way in ways_to_share(@in_order(everyone, ranking)) {
      _ = @spend_and_keep(copy walls + way)
      if not walls.is_empty() { _ = @spend_and_keep(way) }
    }
  }

  // A site's road may close, or its water come, before the walls are done.
  @squeeze_in(@in_order(everyone, :first_deadline))
}

fn Stage.everyone(self) -> List<Turn> {
  List.filled_by(@jobs.size, job_index => Turn { job_index, goal: :any_bags })
}

// Tries the turn with as many bags as the later walls can spare. Returns whether a later position
// is worth trying.
fn Stage.try_bags_at(edit self, turn: Turn, at: Size) -> Bool {
  if at >= @best.turns.size or @best.meets(turn) { return false }
  if not @is_new_position(turn, @best.turns[..at]) { return true }

  var turns = copy @best.turns, fullest: Attempt? = none
  turns.insert(at, turn)
  var bags = @jobs[turn.job_index].demand.bags, fit = 0, too_many = bags + 1
  while bags > fit {
    turns[at].max_bags = bags
    next = @spend_on(turns) else break
    keeps_walls = next.turns.size == turns.size and next.score.walls <= @best.score.walls
    is_better_wall = next.shortfalls[turn.job_index].missing_bags == 0 and next.score < @best.score
    if keeps_walls or is_better_wall {
      fit = bags
      fullest = next
    } else {
      too_many = bags
    }

    // Often not even one bag can be spared, so that's tried before halving.
    bags = if fit == 0 { min(1, too_many - 1) } else { (fit + too_many) / 2 }
  }

  if fullest is some(next) { _ = @keep_if_better(next) }
  true
}

// In the first two, part loads beat the water. In the second, no site gets a late trip until all
// have had their timely ones.
fn ways_to_share(turns: [Turn]) -> List<List<Turn>> {
  [
    turns.flat_map(turn => [Turn { ..turn, goal: :timely_bags }, turn]),
    turns.map(turn => Turn { ..turn, goal: :timely_bags }) + turns,
    turns,
    turns.map(turn => Turn { ..turn, haste: :keep_every_trip }),
  ]
}

// ## Idle time
// A turn only adds trips after a truck's last, with the bags that are filled last. These also use
// what's left before and between. It's part of each stage, so that the next keeps the walls it
// wins.

fn Stage.finish_walls_in_idle_time(edit self) {
  // Only the new turns count toward the budget.
  var tried = @draft_for_free(@best.turns)
  limit = tried.effort + effort_for_walls_in_idle_time
  for turn in in_every_haste(@in_order(@hopes, :fewest_bags)) {
    if tried.effort > limit { break }
    tried.serve(@jobs[turn.job_index], Turn { ..turn, uses_idle_time: true })
  }

  _ = @keep_if_better(tried.finish(@jobs))
}

// Afterward no trip can be added for any site, however much effort that takes.
fn Stage.use_up_idle_time(edit self) {
  lacking = @in_order(@everyone(), :first_deadline)
    .filter(turn => @best.shortfalls[turn.job_index].missing_bags > 0)
  _ = @overspend_and_keep(
    copy @best.turns + lacking.map(turn => Turn { ..turn, uses_idle_time: true })
  )
}

// ## Orders

// Tries each turn at each position among those that there are, from the front.
fn Stage.squeeze_in(edit self, take turns: List<Turn>) {
  var at = 0
  while not turns.is_empty() and not @is_over() {
    @effort_left -= turns.sum(turn => 1 + @jobs[turn.job_index].lanes.size)
    turns.retain(turn => {
      if @is_over() { return false }
      if turn.goal.is_for_wall { @try_wall_at(turn, at) } else { @try_bags_at(turn, at) }
    })

    at += 1
  }
}

// A turn that shares no depot with the one before it would do the same one position earlier.
fn Stage.is_new_position(self, turn: Turn, earlier: [Turn]) -> Bool {
  last = earlier.last() else return true
  @jobs[turn.job_index].depot_indexes.any(index => @jobs[last.job_index].depot_indexes.has(index))
}

// The most important come first, and of those the turns for walls in time.
fn Stage.in_order(self, turns: [Turn], ranking: Ranking) -> List<Turn> {
  turns.sorted_by(
    turn => (@jobs[turn.job_index].demand.priority, Int(turn.goal), @rank(turn, ranking))
  )
}

// The lowest is served first.
fn Stage.rank(self, turn: Turn, ranking: Ranking) -> (Int, Moment, Int) {
  Job { demand, lanes, depot_indexes } = @jobs[turn.job_index]
  cut_off = lanes.map(lane => lane.window.unload_by).max() else @now
  deadline = if turn.goal is :finished { cut_off } else { min(cut_off, demand.needed_by else @now) }
  match ranking {
    :first_deadline => (0, deadline, demand.bags)
    :first_to_build => {
      start =
        building.last_call(demand.underway, demand.rate, demand.bags, demand.needed_by else @now)
      (0, if turn.goal is :finished { cut_off } else { min(cut_off, start) }, demand.bags)
    }
    :fewest_bags => (demand.bags, deadline, 0)
    :nearest => ((lanes.first()?.window.drive else 0m) / 1m, deadline, demand.bags)
    :first_cut_off => (0, cut_off, demand.bags)
    :fewest_depots => (depot_indexes.size, deadline, demand.bags)
  }
}
