// What the server shows, in the forms that scenes compare.
import json
import ./plan { Plan }
import ./safety { Load }
import ./scenes { officer, t_plus }

// The newest hundred, newest first.
pub fn saved_loads() -> List<Load> {
  json.decode<List<Load>>(officer().get("/loads").json_at("items"))
}

pub fn shown_plan() -> Plan { json.decode<Plan>(officer().get("/plan").body) }

pub fn planned_trips() -> List<Text> {
  shown_plan().trips.map(trip => {
    minutes = (trip.times.loads_at - t_plus(0)) / 1m
    "{trip.truck} loads {trip.bags} at {trip.depot} for {trip.site} at T+{minutes}"
  })
}

// The bags that the plan counts on, and the ids of the loads that it warns of.
pub fn standing_of_loads() -> (Int, List<Text>) {
  shown = officer().get("/plan")
  unsafe = json.decode<List<Load>>(shown.json_at("unsafe_loads"))
  (shown.int_at("sites.0.underway_bags"), unsafe.map(load => "{load.id}"))
}

// What the plan says of a site. `finished` is in minutes after T.
pub data Fate {
  scheduled: Int = 0,
  missing: Int = 0,
  late: Int = 0,
  finished: Int? = none,
  is_short: Bool,
}

pub fn fate_of(name: Str) -> Fate {
  made = shown_plan()
  shown = made.sites.first_where(each => each.site == name) else panic("no site")
  Fate {
    scheduled: shown.scheduled_bags,
    missing: shown.missing_bags,
    late: shown.late_bags,
    finished: shown.finished_at.map(time => (time - t_plus(0)) / 1m),
    is_short: made.short_sites.has(shown),
  }
}

pub fn lacks(missing: Int, scheduled: Int = 0) -> Fate {
  Fate { scheduled, missing, is_short: true }
}
