// The access roads. A road closes when the water at its gauge reaches its lowest point, or at the
// time that an officer has set for it if that's sooner.
import error
import json { Json }
import sql { Row }
import server/db { Tx }
import server/http
import server/verbs { Verbs }
import ./access { Login, Officer, Worker }
import ./gauges
import ./load_rows
import ./units { Elevation, Name, WholeMinute }

pub fn add_routes(edit router: http.Router<Login>) {
  router.query("GET /roads", list_roads)
  router.change("PUT /roads/:name", put_road)
  router.change("DELETE /roads/:name", delete_road)
}

pub data Road { name: Name, gauge: Name, height_cm: Elevation, closes_at: WholeMinute? = none }
pub Road is Json { writes_null = true }
Road is Row

pub fn check_known(edit tx: Tx, name: Name) {
  if tx.one<Name>("select name from {access.roads()} where name = {name}") is none {
    fail error.bad_request("There's no such road.", code: "unknown_road")
  }
}

pub fn read_all(edit tx: Tx) -> List<Road> {
  tx.all<Road>("select * from {access.roads()} order by name")
}

pub fn read_some(edit tx: Tx, names: [Name]) -> List<Road> {
  tx.all<Road>("select * from {access.roads()} where name = any({names})")
}

fn list_roads(_: Worker, edit tx: Tx) -> List<Road> { read_all(edit tx) }

data RoadBody is Json { gauge: Name, height_cm: Elevation, closes_at: WholeMinute? = none }

fn put_road(officer: Officer, edit tx: Tx, name: Name, body: RoadBody) {
  gauges.check_known(edit tx, body.gauge)
  load_rows.settle(officer, edit tx)
  tx.execute("""
    insert into {access.roads_for(officer)} (name, gauge, height_cm, closes_at)
    values ({name}, {body.gauge}, {body.height_cm}, {body.closes_at})
    on conflict (name) do update
    set gauge = excluded.gauge, height_cm = excluded.height_cm, closes_at = excluded.closes_at
    """)
}

fn delete_road(officer: Officer, edit tx: Tx, name: Name) {
  load_rows.settle(officer, edit tx)
  tx.must_change("delete from {access.roads_for(officer)} where name = {name}")
}
