// Looks for the best order in which to serve the sites. No one order is always best, so it tries a
// few.
import ./draft { Attempt, Choice, Draft, Job, Turn }
import ./schedule { Means }

// Which sites are served first.
type Ranking = first_deadline | first_cut_off | fewest_depots

// No attempt is begun past this much effort, which takes a few seconds.
const max_effort = 50_000_000

// Returns the trips that leave the fewest bags missing, and then the fewest late.
pub fn best_choices(means: Means, jobs: [Job], max_trips: Size) -> List<Choice> {
  empty = Draft(means, jobs, max_trips)
  turns = List.filled_by(jobs.size, job_index => Turn { job_index, goal: :any_bags })
  var best: Attempt? = none, effort = 0
  for ranking in Ranking.all {
    in_order = turns.sorted_by(turn => rank(jobs[turn.job_index], ranking, means.now))
    for way in ways_to_share(in_order) {
      if effort > max_effort { break }
      var tried = copy empty
      for turn in way { tried.serve(jobs[turn.job_index], turn) }
      effort += tried.effort
      next = tried.finish()
      if shortfall(next) == (0, 0) { return next.choices }
      if best is some(earlier) and shortfall(earlier) <= shortfall(next) { continue }
      best = next
    }
  }

  best?.choices else panic("there's always an attempt")
}

fn shortfall(attempt: Attempt) -> (Int, Int) { (attempt.missing_bags, attempt.late_bags) }

// The lowest is served first.
fn rank(job: Job, ranking: Ranking, now: Moment) -> (Int, Moment) {
  cut_off = job.lanes.map(lane => lane.window.unload_by).max() else now
  deadline = min(cut_off, job.demand.needed_by else now)
  match ranking {
    :first_deadline => (0, deadline)
    :first_cut_off => (0, cut_off)
    :fewest_depots => (Set.of(job.lanes.map(lane => lane.depot_index)).size, deadline)
  }
}

// In the first two, part loads beat the water. In the second, no site gets a late trip until all
// have had their timely ones.
fn ways_to_share(turns: [Turn]) -> List<List<Turn>> {
  [
    turns.flat_map(turn => [Turn { ..turn, goal: :timely_bags }, turn]),
    turns.map(turn => Turn { ..turn, goal: :timely_bags }) + turns,
    turns,
    turns.map(turn => Turn { ..turn, haste: :keep_every_trip }),
  ]
}
