// The water that's kept from replaced forecasts. A new forecast may start with a road under water,
// and says nothing about the time before it begins. A truck that left that road earlier is then
// judged by what the forecasts before it said.
//
// A road's height can still be corrected, so what they said is kept for every height that the
// gauge's present forecast starts with under water. It's kept in bands of heights.
import sql { Row }
import server/db { Tx }
import ./access { Officer }
import ./roads { Road }
import ./units { Elevation, Name }
import ./water { Forecast, Level }

// What a forecast said of the heights that are over `above_cm`, up to where the next band begins.
// It's a line from one level to another. A height that isn't above `from_cm` started out under
// water, one that's above `to_cm` stayed dry, and the water reached any other on the line.
pub data Band {
  above_cm: Int,
  from_at: Moment,
  from_cm: Elevation,
  to_at: Moment,
  to_cm: Elevation,
  known_until: Moment,  // The line's end, or the start of a later forecast if that's sooner.
}

pub Band is Row

fn Band.new(above_cm: Int, from: Level, to: Level) -> Band {
  Band {
    above_cm,
    from_at: from.at,
    from_cm: from.level_cm,
    to_at: to.at,
    to_cm: to.level_cm,
    known_until: to.at,
  }
}

// Every height is in one of these, and the lowest comes first.
fn bands(forecast: Forecast) -> List<Band> {
  (first, last) = (forecast[0], forecast[forecast.size - 1])
  var reached = List<Band>(), peak_so_far: Int = first.level_cm
  for i in 1..forecast.size {
    if forecast[i].level_cm <= peak_so_far { continue }
    reached.push(Band(peak_so_far, forecast[i - 1], forecast[i]))
    peak_so_far = forecast[i].level_cm
  }

  // The water doesn't rise into these two, so their lines are just a point.
  under_water_from_the_start = Band(Int.min_value(), first, first)
  never_reached = Band(peak_so_far, last, last)
  [under_water_from_the_start] + reached + [never_reached]
}

// Like `water.dry_until` on the whole forecast, for one of this band's heights.
fn Band.dry_until(self, height_cm: Elevation) -> Moment? {
  if height_cm <= @from_cm { return none }
  if height_cm > @to_cm { return @known_until }

  (from, to) = (Level { at: @from_at, level_cm: @from_cm }, Level { at: @to_at, level_cm: @to_cm })
  min(water.crossing(from, to, height_cm), @known_until)
}

// ## What it says of a road
// The road is under water when its gauge's present forecast `begins`.

// The band that each road's height is in, by the road's name.
pub type PastWater = Map<Text, Band>

// Returns none if no forecast had the road dry.
pub fn dry_until(past: PastWater, road: Road, begins: Moment) -> Moment? {
  claim if result is some(time) { time <= begins and past.has(road.name) }

  band = try past.get(road.name)
  min(try band.dry_until(road.height_cm), begins)
}

// For a road that no forecast had dry, this is when the earliest of them began.
pub fn first_known_wet(past: PastWater, road: Road, begins: Moment) -> Moment {
  claim result == begins or (result < begins and past.has(road.name))

  band = past.get(road.name) else return begins
  min(band.known_until, begins)
}

// ## Reading and saving

data RoadBand is Row { road: Name, band: Band }

pub fn read_for_roads(edit tx: Tx, road_names: [Name]) -> PastWater {
  rows = tx.all<RoadBand>("""
    select road.name as road, band.* from {access.roads()}, lateral (
      select * from {access.bands()} where gauge = road.gauge and above_cm < road.height_cm
      order by above_cm desc limit 1) band
    where road.name = any({road_names})
    """)
  Map.of(rows, row => (copy row.road, row.band))
}

data BandRow is Row { gauge: Name, band: Band }

// Keeps what's still needed of a forecast, once it's replaced by one that begins with `new_start`.
pub fn keep(officer: Officer, edit tx: Tx, gauge: Name, replaced: Forecast, new_start: Level) {
  saved = access.bands_for(officer)

  // The saved bands are for the heights that `replaced` started with under water, so they only
  // overlap its lowest band. They stay, since they know what happened before it began.
  rows = bands(replaced).map(band => BandRow { gauge, band })
  _ = tx.insert_all(saved, rows, on_conflict: "do nothing")

  // The new forecast has the last word on the heights that it starts with dry.
  tx.execute("delete from {saved} where gauge = {gauge} and above_cm >= {new_start.level_cm}")

  // It has the others under water, so none of them is dry once it has begun.
  tx.execute("""
    update {saved} set known_until = {new_start.at}
    where gauge = {gauge} and known_until > {new_start.at}
    """)
}
