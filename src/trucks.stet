// The trucks. Each works from one depot.
import error
import json { Json }
import sql { Row }
import server/db { Tx }
import server/http
import server/verbs { Verbs }
import ./access { Login, Officer, Worker }
import ./depots
import ./load_rows
import ./units { Bags, Minutes, Name }

pub fn add_routes(edit router: http.Router<Login>) {
  router.query("GET /trucks", list_trucks)
  router.change("PUT /trucks/:name", put_truck)
  router.change("DELETE /trucks/:name", delete_truck)
}

pub data Truck {
  name: Name,
  depot: Name,
  capacity_bags: Bags,
  load_minutes: Minutes,
  unload_minutes: Minutes,
}

pub Truck is Json
Truck is Row

pub fn Truck.handling_minutes(self) -> Int { @load_minutes + @unload_minutes }

pub fn named(edit tx: Tx, name: Name) -> Truck {
  tx.one<Truck>("select * from {access.trucks()} where name = {name}")
    else fail error.bad_request("There's no such truck.", code: "unknown_truck")
}

pub fn read_all(edit tx: Tx) -> List<Truck> {
  tx.all<Truck>("select * from {access.trucks()} order by name")
}

fn list_trucks(_: Worker, edit tx: Tx) -> List<Truck> { read_all(edit tx) }

data TruckBody is Json {
  depot: Name,
  capacity_bags: Bags,
  load_minutes: Minutes,
  unload_minutes: Minutes,
}

fn put_truck(officer: Officer, edit tx: Tx, name: Name, body: TruckBody) {
  depots.check_known(edit tx, body.depot)
  tx.execute("""
    insert into {access.trucks_for(officer)}
      (name, depot, capacity_bags, load_minutes, unload_minutes)
    values ({name}, {body.depot}, {body.capacity_bags}, {body.load_minutes}, {body.unload_minutes})
    on conflict (name) do update
    set depot = excluded.depot, capacity_bags = excluded.capacity_bags,
      load_minutes = excluded.load_minutes, unload_minutes = excluded.unload_minutes
    """)
}

fn delete_truck(officer: Officer, edit tx: Tx, name: Name) {
  tx.must_change("delete from {access.trucks_for(officer)} where name = {name}")
  load_rows.lose_truck(officer, edit tx, name)
}
