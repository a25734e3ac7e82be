// The gauges, which are the places that water levels are forecast for. Each site and each road
// follows one. A gauge always has a forecast, and a new one replaces the last. past_water.stet
// keeps what's still needed of that.
import error
import json { Json }
import sql { Row }
import server/db { Tx }
import server/http
import server/verbs { Verbs }
import ./access { Login, Officer, Worker }
import ./load_rows
import ./past_water
import ./units { Name }
import ./water { Forecast, Level }

pub fn add_routes(edit router: http.Router<Login>) {
  router.query("GET /gauges", list_gauges)
  router.change("PUT /gauges/:name", put_gauge)
  router.change("DELETE /gauges/:name", delete_gauge)
}

pub fn check_known(edit tx: Tx, name: Name) {
  if tx.one<Name>("select name from {access.gauges()} where name = {name}") is none {
    fail error.bad_request("There's no such gauge.", code: "unknown_gauge")
  }
}

data LevelRow is Row { gauge: Name, level: Level }

pub fn read_forecasts(edit tx: Tx) -> Map<Text, Forecast> {
  by_gauge(tx.all<LevelRow>("select * from {access.levels()} order by gauge, at"))
}

pub fn read_some_forecasts(edit tx: Tx, names: [Name]) -> Map<Text, Forecast> {
  levels = access.levels().where("gauge = any({names})")
  by_gauge(tx.all<LevelRow>("select * from {levels} order by gauge, at"))
}

fn by_gauge(rows: [LevelRow]) -> Map<Text, Forecast> {
  var forecasts = Map<Text, Forecast>()
  for gauge, levels in rows.group_by(row => row.gauge) {
    forecasts[gauge] = levels.map(row => row.level)
  }

  forecasts
}

data Gauge is Json { name: Text, forecast: Forecast }

fn list_gauges(_: Worker, edit tx: Tx) -> List<Gauge> {
  read_forecasts(edit tx).map((name, forecast) => Gauge { name, forecast })
}

data GaugeBody is Json { forecast: Forecast }

fn put_gauge(officer: Officer, edit tx: Tx, name: Name, body: GaugeBody) {
  // A plan takes the first level for the present, however far off that level is.
  if body.forecast[0].at > Clock.now().round_up(1m) {
    fail error.bad_request(
      "The forecast starts later than the next whole minute. Put the present level first.",
      code: "forecast_starts_later",
    )
  }

  load_rows.settle(officer, edit tx)
  if read_some_forecasts(edit tx, [name]).get(name) is some(replaced) {
    past_water.keep(officer, edit tx, name, replaced, new_start: body.forecast[0])
  }

  tx.execute(
    "insert into {access.gauges_for(officer)} (name) values ({name}) on conflict do nothing"
  )
  levels = access.levels_for(officer)
  tx.execute("delete from {levels} where gauge = {name}")
  _ = tx.insert_all(levels, body.forecast.map(level => LevelRow { gauge: name, level }))
}

fn delete_gauge(officer: Officer, edit tx: Tx, name: Name) {
  tx.must_change("delete from {access.gauges_for(officer)} where name = {name}")
}
