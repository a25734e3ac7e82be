// What a forecast says about the water: how high it gets, and how long a height stays dry.
import json { Json }
import sql { Row }
import ./units { Elevation, clock_reach_micros }

pub data Level { at: Moment, level_cm: Elevation }
pub Level is Json
pub Level is Row

// The water is taken to move in a straight line from each level to the next.
pub type Forecast = List<Level>
  where 1 <= it.size <= 1000 and is_in_order(it),
    "must have 1 to 1000 levels, each later than the last"

fn is_in_order(levels: [Level]) -> Bool {
  for i in 1..levels.size {
    if levels[i].at <= levels[i - 1].at { return false }
  }

  true
}

pub fn peak_cm(forecast: Forecast) -> Elevation {
  claim every level in forecast { level.level_cm <= result }
  claim any level in forecast { level.level_cm == result }

  forecast.map(level => level.level_cm).max() else panic("a forecast is never empty")
}

// Returns when the water first reaches the height, rounded down to a whole minute of the clock. If
// it never does, that's the forecast's end, since nothing is known beyond it. Returns none if the
// water starts out there.
pub fn dry_until(forecast: Forecast, height_cm: Elevation) -> Moment? {
  claim (result is none) == (forecast[0].level_cm >= height_cm)
  claim if result is some(time) { is_dry_through(forecast, height_cm, time) }

  // It's the last whole minute that's dry.
  claim if result is some(time) and is_far_from_clock_ends(time) {
    if any level in forecast { level.level_cm >= height_cm } {
      time.micros() % 60_000_000 == 0 and not is_dry_through(forecast, height_cm, time + 1m)
    } else {
      time == forecast[forecast.size - 1].at
    }
  }

  if forecast[0].level_cm >= height_cm { return none }
  wet = forecast.find_where(level => level.level_cm >= height_cm)
    else return forecast[forecast.size - 1].at
  time = crossing(forecast[wet - 1], forecast[wet], height_cm)

  // Rounding down may leave the line on which the water crosses, for an earlier one that's dry.
  prove every i in 1..wet {
    if forecast[i - 1].at < time <= forecast[i].at {
      is_at_most(forecast[i - 1], forecast[i], time, height_cm)
    }
  }

  time
}

// When the line between two levels reaches the height, rounded down to a whole minute.
pub fn crossing(dry: Level, wet: Level, height_cm: Elevation) -> Moment {
  require dry.at < wet.at and dry.level_cm < height_cm <= wet.level_cm
  claim result <= wet.at
  claim is_at_most(dry, wet, result, height_cm)
  claim if is_far_from_clock_ends(result) {
    result.micros() % 60_000_000 == 0
      and dry.at < result + 1m
      and not is_at_most(dry, wet, result + 1m, height_cm)
  }

  span = i128((wet.at - dry.at).micros())
  micros = Int(span * (height_cm - dry.level_cm) / (wet.level_cm - dry.level_cm))
  (dry.at + micros * 1us).round_down(1m)
}

// The forecast reaches as far as `time`, and the water hasn't risen above the height by then. A
// straight line is highest at an end, so it's enough to look at the levels and at `time` itself.
pub spec fn is_dry_through(forecast: [Level], height_cm: Int, time: Moment) -> Bool {
  forecast.size > 0
    and forecast[0].level_cm < height_cm
    and time <= forecast[forecast.size - 1].at
    and every level in forecast {
      if level.at < time { level.level_cm < height_cm }
    }
    and every i in 1..forecast.size {
      if forecast[i - 1].at < time <= forecast[i].at {
        is_at_most(forecast[i - 1], forecast[i], time, height_cm)
      }
    }
}

// So a road that's closed before the water comes is dry until it closes.
pub proof fn was_dry_before(forecast: Forecast, height_cm: Int, time: Moment, earlier: Moment) {
  require earlier <= time
  claim if is_dry_through(forecast, height_cm, time) {
    is_dry_through(forecast, height_cm, earlier)
  }
}

// The clock's own ends aren't whole minutes, so a time that's next to one can't be rounded. Any
// margin would do, and half of the clock's reach still leaves 9,000 years on each side of 1970.
spec fn is_far_from_clock_ends(time: Moment) -> Bool {
  time.micros().abs() < clock_reach_micros / 2
}

// At `time`, the line between two levels is no higher than the height.
spec fn is_at_most(from: Level, to: Level, time: Moment, height_cm: Int) -> Bool {
  (to.level_cm - from.level_cm) * (time - from.at).micros()
    <= (height_cm - from.level_cm) * (to.at - from.at).micros()
}
