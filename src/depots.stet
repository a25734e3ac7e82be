// The depots, where materials are kept and bags are filled.
import error
import json { Json }
import sql { Row }
import server/db { Tx }
import server/http
import server/verbs { Verbs }
import ./access { Login, Officer, Worker }
import ./stock { Stock }
import ./units { BagsPerHour, Name }

pub fn add_routes(edit router: http.Router<Login>) {
  router.query("GET /depots", list_depots)
  router.change("PUT /depots/:name", put_depot)
  router.change("DELETE /depots/:name", delete_depot)
}

pub data Depot { name: Name, fill_bags_per_hour: BagsPerHour, stock: Stock }
pub Depot is Json
Depot is Row

pub fn check_known(edit tx: Tx, name: Name) {
  if tx.one<Name>("select name from {access.depots()} where name = {name}") is none {
    fail error.bad_request("There's no such depot.", code: "unknown_depot")
  }
}

pub fn read_all(edit tx: Tx) -> List<Depot> {
  tx.all<Depot>("select * from {access.depots()} order by name")
}

fn list_depots(_: Worker, edit tx: Tx) -> List<Depot> { read_all(edit tx) }

data DepotBody is Json { fill_bags_per_hour: BagsPerHour }

fn put_depot(officer: Officer, edit tx: Tx, name: Name, body: DepotBody) {
  tx.execute("""
    insert into {access.depots_for(officer)} (name, fill_bags_per_hour)
    values ({name}, {body.fill_bags_per_hour})
    on conflict (name) do update set fill_bags_per_hour = excluded.fill_bags_per_hour
    """)
}

fn delete_depot(officer: Officer, edit tx: Tx, name: Name) {
  tx.must_change("delete from {access.depots_for(officer)} where name = {name}")
}
