// How fast a wall goes up. A site's crew places bags at its rate whenever it has any, and without a
// rate they're placed as they come.
import ./units { Amount, PlacingRate }

// Bags that the crew has from a whole minute on.
pub data Delivery { at: Moment, bags: Amount }

// How many of the bags count by `time`. Idle time isn't saved up, so each delivery sets a limit:
// the bags that came before it, and as many as can be placed from then on.
pub fn placed_by(deliveries: [Delivery], rate: PlacingRate?, time: Moment) -> Int {
  claim 0 <= result <= bags_by(deliveries, time)
  claim every from: Moment {
    if from <= time {
      can_place(rate, result - bags_by(deliveries, from), from, time)
    }
  }

  in_order = deliveries.sorted_by(delivery => delivery.at)
  var come = 0, limit = Int.max_value()
  for i, delivery in in_order {
    invariant limit >= 0 and come == bags_by(in_order[..i], time)
    invariant every from: Moment {
      if from <= time {
        earlier = bags_by(in_order[..i], from)
        come == earlier or can_place(rate, limit - earlier, from, time)
      }
    }

    if delivery.at > time { continue }
    if rate is some(per_hour) {
      limit = min(limit, come + bags_in(time - delivery.at, per_hour))
    }

    come += delivery.bags
  }

  min(come, limit)
}

fn bags_in(span: Duration, per_hour: PlacingRate) -> Int {
  require span >= 0s
  claim every longer: Duration {
    if longer >= span { 0 <= result * 3_600_000_000 <= longer.micros() * per_hour }
  }

  span / 1m * per_hour / 60
}

// The minute from which this many bags count. It's none if there are none to place, or too few
// come.
pub fn finished_at(deliveries: [Delivery], rate: PlacingRate?, bags: Int) -> Moment? {
  var left = bags, done: Moment? = none
  for delivery in deliveries.sorted_by(each => each.at) {
    if left <= 0 { break }
    without_a_break = delivery.at + time_to_place(rate, left)
    done = max(done else without_a_break, without_a_break)
    left -= delivery.bags
  }

  if left > 0 { none } else { done }
}

// One delivery for each minute that has any, in order.
pub fn merged(deliveries: [Delivery]) -> List<Delivery> {
  by_minute = deliveries.sorted_by(each => each.at).group_by(each => each.at)
  by_minute.map((at, group) => Delivery { at, bags: group.sum(each => each.bags) })
}

// When the first of some more bags has to come, for the crew to place them by `time` as well as the
// others, which are in order.
pub fn last_call(others: [Delivery], rate: PlacingRate?, bags: Int, time: Moment) -> Moment {
  var left = bags, last = time - time_to_place(rate, bags)
  for other in reverse others {
    left += other.bags
    start = time - time_to_place(rate, left)
    if start < other.at { last = start }
  }

  last
}

fn time_to_place(rate: PlacingRate?, bags: Int) -> Duration {
  (bags * 60).ceil_div(rate else return 0m) * 1m
}

pub spec fn can_place(rate: PlacingRate?, bags: Int, from: Moment, to: Moment) -> Bool {
  if rate is some(per_hour) { bags * 3_600_000_000 <= (to - from).micros() * per_hour }
}

pub spec fn bags_by(deliveries: [Delivery], time: Moment) -> Int {
  deliveries.sum(delivery => if delivery.at <= time { delivery.bags } else { 0 })
}
