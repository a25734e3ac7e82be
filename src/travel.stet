// When a truck is where on a round trip, and whether its roads stay open for it.
import json { Json }
import sql { Row }
import ./past_water { PastWater }
import ./roads { Road }
import ./routes { Leg, Legs }
import ./trucks { Truck }
import ./water { Forecast }

// The truck starts back as soon as it's unloaded.
pub data Timetable {
  loads_at: Moment,
  departs_at: Moment,
  arrives_at: Moment,
  unloaded_at: Moment,
  back_at: Moment,
}

pub Timetable is Json
pub Timetable is Row

pub fn timetable(truck: Truck, drive: Duration, loads_at: Moment) -> Timetable {
  departs_at = loads_at + truck.load_minutes * 1m
  arrives_at = departs_at + drive
  unloaded_at = arrives_at + truck.unload_minutes * 1m
  Timetable { loads_at, departs_at, arrives_at, unloaded_at, back_at: unloaded_at + drive }
}

// One way.
pub fn drive_time(legs: Legs) -> Duration { legs.sum(leg => leg.minutes) * 1m }

// Until when each road may be driven on, by its name. One that starts out under water is left out.
pub type OpenRoads = Map<Text, Moment>

// These only differ about a road that its forecast starts with under water.
pub data Closings {
  // For scheduled trips, and for the reply to a new load. Such a road is closed.
  ahead: OpenRoads,
  // For a load that isn't settled. It was open for as long as earlier forecasts had it dry, and is
  // closed if none did.
  while_out: OpenRoads,
  // For a load that was settled as safe. It's the same, but a road that no forecast had dry was
  // open until it was first known to be under water.
  in_hindsight: OpenRoads,
}

type View = ahead | while_out | in_hindsight

pub fn closings(roads: [Road], forecasts: Map<Text, Forecast>, past: PastWater) -> Closings {
  Closings {
    ahead: open_roads(:ahead, roads, forecasts, past),
    while_out: open_roads(:while_out, roads, forecasts, past),
    in_hindsight: open_roads(:in_hindsight, roads, forecasts, past),
  }
}

fn open_roads(
  view: View,
  roads: [Road],
  forecasts: Map<Text, Forecast>,
  past: PastWater,
) -> OpenRoads {
  claim if view is :ahead { follows_forecasts(result, roads, forecasts) }
  claim follows_officers(result, roads)

  // Nothing else closes a road, so one without a `closes_at` is open for just as long as it's dry.
  claim if view is :ahead and roads.all_distinct(road => road.name) {
    every road in roads {
      forecasts.get(road.gauge) is some(forecast)
        and (result.get(road.name) == water.dry_until(forecast, road.height_cm)
          or (road.closes_at is some(closes_at) and result.get(road.name) == closes_at))
    }
  }

  // The other views only open a flooded road for the time before its forecast begins.
  claim every name, time in result {
    any road in roads {
      road.name == name
        and forecasts.get(road.gauge) is some(forecast)
        and (water.is_dry_through(forecast, road.height_cm, time)
          or (time <= forecast[0].at and past.has(name))
          or (view is :in_hindsight
            and time == min(forecast[0].at, road.closes_at else forecast[0].at)))
    }
  }

  var open = OpenRoads()
  for road in roads {
    forecast = forecasts.get(road.gauge) else panic("a road's gauge has a forecast")
    time = view.dry_until(road, forecast, past) else continue
    proof water.was_dry_before(forecast, road.height_cm, time, open_until(road, time))
    open[road.name] = open_until(road, time)
  }

  open
}

fn View.dry_until(self, road: Road, forecast: Forecast, past: PastWater) -> Moment? {
  if water.dry_until(forecast, road.height_cm) is some(time) { return time }

  begins = forecast[0].at
  match self {
    :ahead => none
    :while_out => past_water.dry_until(past, road, begins)
    :in_hindsight =>
      past_water.dry_until(past, road, begins) else past_water.first_known_wet(past, road, begins)
  }
}

// An officer can close a road before the water does, but can't keep it open for longer.
fn open_until(road: Road, dry_until: Moment) -> Moment {
  closes_at = road.closes_at else return dry_until
  min(dry_until, closes_at)
}

// Returns the last moment at which a truck can start back from the site, and be off each road by
// the time that it closes. Returns none if that isn't later than `after`.
pub fn last_start_back(open: OpenRoads, legs: Legs, after: Moment) -> Moment? {
  claim if result is some(time) { time > after and gets_back(open, legs, time) }

  var last: Moment? = none, minutes = 0
  for at, leg in reverse legs {
    invariant minutes == legs[at..].sum(each => each.minutes)
    invariant (last is none) == (at == legs.size)
    invariant if last is some(time) {
      time > after and every i in at..legs.size {
        is_open(open, legs[i].road, time, legs[i..].sum(each => each.minutes))
      }
    }

    minutes += leg.minutes
    for_this_road = (try open.get(leg.road)) - minutes * 1m
    if for_this_road <= after { return none }
    last = min(last else for_this_road, for_this_road)
  }

  last
}

// No road counts as open for longer than its gauge's forecast keeps it dry.
pub spec fn follows_forecasts(
  open: OpenRoads,
  roads: [Road],
  forecasts: Map<Text, Forecast>,
) -> Bool {
  every name, time in open {
    any road in roads {
      road.name == name
        and forecasts.get(road.gauge) is some(forecast)
        and water.is_dry_through(forecast, road.height_cm, time)
    }
  }
}

// No road counts as open after its `closes_at`.
pub spec fn follows_officers(open: OpenRoads, roads: [Road]) -> Bool {
  every name, time in open {
    any road in roads {
      road.name == name and if road.closes_at is some(closes_at) { time <= closes_at }
    }
  }
}

// Each way takes as long as its legs do.
pub spec fn drives_legs(legs: [Leg], times: Timetable) -> Bool {
  minutes = legs.sum(each => each.minutes)
  lasts(times.departs_at, times.arrives_at, minutes)
    and lasts(times.unloaded_at, times.back_at, minutes)
}

pub spec fn loads_and_unloads(truck: Truck, times: Timetable) -> Bool {
  lasts(times.loads_at, times.departs_at, truck.load_minutes)
    and lasts(times.arrives_at, times.unloaded_at, truck.unload_minutes)
}

spec fn lasts(from: Moment, to: Moment, minutes: Int) -> Bool {
  from < to and to.micros() == from.micros() + minutes * 60_000_000
}

// The truck is off each road by the time that it closes, both on the way out and on the way back.
pub spec fn stays_dry(open: OpenRoads, legs: [Leg], times: Timetable) -> Bool {
  gets_there(open, legs, times.departs_at) and gets_back(open, legs, times.unloaded_at)
}

spec fn gets_there(open: OpenRoads, legs: [Leg], start: Moment) -> Bool {
  every i, leg in legs {
    is_open(open, leg.road, start, legs[..i + 1].sum(each => each.minutes))
  }
}

pub spec fn gets_back(open: OpenRoads, legs: [Leg], start: Moment) -> Bool {
  every i, leg in legs {
    is_open(open, leg.road, start, legs[i..].sum(each => each.minutes))
  }
}

spec fn is_open(open: OpenRoads, road: Str, start: Moment, minutes_later: Int) -> Bool {
  open.get(road) is some(until) and start.micros() + minutes_later * 60_000_000 <= until.micros()
}

// A road never reopens, so a truck that can get back could also get there.
pub proof fn starting_back_in_time_is_enough(
  open: OpenRoads,
  truck: Truck,
  legs: Legs,
  loads_at: Moment,
  last: Moment,
) {
  require gets_back(open, legs, last),
    timetable(truck, drive_time(legs), loads_at).unloaded_at <= last
  claim stays_dry(open, legs, timetable(truck, drive_time(legs), loads_at))
  claim drives_legs(legs, timetable(truck, drive_time(legs), loads_at))
  claim loads_and_unloads(truck, timetable(truck, drive_time(legs), loads_at))
}
