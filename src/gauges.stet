// The gauges, which are the places that water levels are forecast for. Each site and each road
// follows one. A gauge always has a forecast, and a new one replaces the last. What that said
// of the heights that the new one has under water is kept, for the trucks that were on the road.
import error
import json { Json }
import sql { Row }
import server/db { Tx }
import server/http
import server/verbs { Verbs }
import ./access { Login, Officer, Worker }
import ./load_rows
import ./units { Name }
import ./water { Forecast, Level, Rise }

pub fn add_routes(edit router: http.Router<Login>) {
  router.query("GET /gauges", list_gauges)
  router.change("PUT /gauges/:name", put_gauge)
  router.change("DELETE /gauges/:name", delete_gauge)
}

pub fn check_known(edit tx: Tx, name: Name) {
  if tx.one<Name>("select name from {access.gauges()} where name = {name}") is none {
    fail error.bad_request("There's no such gauge.", code: "unknown_gauge")
  }
}

data LevelRow is Row { gauge: Name, level: Level }

pub fn read_forecasts(edit tx: Tx) -> Map<Text, Forecast> {
  by_gauge(tx.all<LevelRow>("select * from {access.levels()} order by gauge, at"))
}

pub fn read_some_forecasts(edit tx: Tx, names: [Name]) -> Map<Text, Forecast> {
  levels = access.levels().where("gauge = any({names})")
  by_gauge(tx.all<LevelRow>("select * from {levels} order by gauge, at"))
}

fn by_gauge(rows: [LevelRow]) -> Map<Text, Forecast> {
  var forecasts = Map<Text, Forecast>()
  for gauge, levels in rows.group_by(row => row.gauge) {
    forecasts[gauge] = levels.map(row => row.level)
  }

  forecasts
}

data RoadRise is Row { road: Name, rise: Rise }

// What replaced forecasts said of these roads at their present heights, by the road's name.
pub fn read_past(edit tx: Tx, road_names: [Name]) -> Map<Text, Rise> {
  rows = tx.all<RoadRise>("""
    select road.name as road, rise.* from {access.roads()}, lateral (
      select * from {access.rises()} where gauge = road.gauge and above_cm < road.height_cm
      order by above_cm desc limit 1) rise
    where road.name = any({road_names})
    """)
  Map.of(rows, row => (copy row.road, row.rise))
}

data RiseRow is Row { gauge: Name, rise: Rise }

// Called just before the forecast is replaced by one that begins with `first`. That one speaks for
// the heights above its first level, and for the others from its first time on.
fn keep_past(officer: Officer, edit tx: Tx, name: Name, first: Level) {
  forecasts = read_some_forecasts(edit tx, [name])
  replaced = forecasts.get(name) else return
  past = access.rises_for(officer)

  // Only the lowest can be there already, and the earlier one knows more.
  rows = water.rises(replaced).map(rise => RiseRow { gauge: name, rise })
  _ = tx.insert_all(past, rows, on_conflict: "do nothing")
  tx.execute("delete from {past} where gauge = {name} and above_cm >= {first.level_cm}")
  tx.execute(
    "update {past} set known_until = {first.at} where gauge = {name} and known_until > {first.at}"
  )
}

data Gauge is Json { name: Text, forecast: Forecast }

fn list_gauges(_: Worker, edit tx: Tx) -> List<Gauge> {
  read_forecasts(edit tx).map((name, forecast) => Gauge { name, forecast })
}

data GaugeBody is Json { forecast: Forecast }

fn put_gauge(officer: Officer, edit tx: Tx, name: Name, body: GaugeBody) {
  // A plan takes the first level for the present, however far off that level is.
  if body.forecast[0].at > Clock.now().round_up(1m) {
    fail error.bad_request(
      "The forecast starts later than the next whole minute. Put the present level first.",
      code: "forecast_starts_later",
    )
  }

  load_rows.settle(officer, edit tx)
  keep_past(officer, edit tx, name, body.forecast[0])
  tx.execute(
    "insert into {access.gauges_for(officer)} (name) values ({name}) on conflict do nothing"
  )
  levels = access.levels_for(officer)
  tx.execute("delete from {levels} where gauge = {name}")
  _ = tx.insert_all(levels, body.forecast.map(level => LevelRow { gauge: name, level }))
}

fn delete_gauge(officer: Officer, edit tx: Tx, name: Name) {
  tx.must_change("delete from {access.gauges_for(officer)} where name = {name}")
}
