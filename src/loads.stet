// The requests by which crews record loads. safety.stet says what a load is and when it's safe, and
// load_rows.stet has the SQL.
import error
import json { Json }
import server/db { Page, Tx }
import server/http { Created }
import server/owned
import server/row
import server/verbs { Verbs }
import ./access { Login, Worker }
import ./ledger { BagsBody, Entry, Place }
import ./load_rows
import ./routes { Route }
import ./safety { Load }
import ./travel { Closings }
import ./trucks
import ./units { Bags, Name }

pub fn add_routes(edit router: http.Router<Login>) {
  router.read("GET /loads", list_loads)
  router.change("POST /loads", add_load)
  router.change("POST /loads/:id/placed", place_bags)
  router.change("POST /loads/:id/returned", return_bags)
  router.change("POST /loads/:id/truck-back", record_truck_back)
}

data Filter is http.Query { has_bags_left: Bool? = none }

fn list_loads(_: Worker, filter: Filter, paging: owned.Wanted<100>) -> Page<Load> {
  load_rows.read_page(filter.has_bags_left, paging)
}

data NewLoad is Json { truck: Name, route: Name, bags: Bags }
data AddedLoad is Json { load: Load, is_safe: Bool }

// The bags are already on the truck, which is taken to leave now. So an unsafe load is saved too.
fn add_load(caller: Worker, edit tx: Tx, new: NewLoad) -> Created<AddedLoad> {
  truck = trucks.named(edit tx, new.truck)
  route = routes.named(edit tx, new.route)
  if truck.depot != route.depot {
    fail error.conflict("That route doesn't start at the truck's depot.", code: "wrong_depot")
  }

  if new.bags > truck.capacity_bags {
    fail error.conflict("The truck can't carry that many bags.", code: "over_capacity")
  }

  now = Clock.now().round_up(1m)
  earlier = load_rows.read_awaiting(edit tx, truck.name, now)

  // The same closings judge those loads and the new one, since forecasts can be long to read.
  taken = routes.read_some(edit tx, earlier.map(load => load.route) + [route.name])
  closings = load_rows.read_closings(edit tx, taken)
  check_truck_is_home(earlier, now, closings, taken)

  drive = travel.drive_time(route.legs)
  times = travel.timetable(truck, drive, loads_at: now - truck.load_minutes * 1m)
  id = load_rows.add(caller, edit tx, truck.name, route, new.bags, times)
  _ = ledger.record(edit tx, caller.id, place_of(edit tx, id), :loaded(new.bags))
  load = row.required(load_rows.find(edit tx, id))
  Created(AddedLoad { load, is_safe: load.is_safe(closings.ahead, [route]) })
}

fn check_truck_is_home(earlier: [Load], now: Moment, closings: Closings, taken: [Route]) {
  if earlier.first_where(load => load.keeps_truck_out(now, closings, taken)) is some(out) {
    fail error.conflict(
      "The truck is still out with load {out.id.value}. If it's back, record it as back first.",
      code: "truck_still_out",
    )
  }
}

fn place_of(edit tx: Tx, id: Int) -> Place {
  load = error.found(load_rows.find(edit tx, id))
  Place { depot: load.depot, site: load.site, load_id: id }
}

fn place_bags(caller: Worker, edit tx: Tx, id: Int, body: BagsBody) -> Created<Entry> {
  Created(ledger.record(edit tx, caller.id, place_of(edit tx, id), :placed(body.bags)))
}

fn return_bags(caller: Worker, edit tx: Tx, id: Int, body: BagsBody) -> Created<Entry> {
  Created(ledger.record(edit tx, caller.id, place_of(edit tx, id), :returned(body.bags)))
}

fn record_truck_back(caller: Worker, edit tx: Tx, id: Int) {
  load_rows.mark_truck_back(caller, edit tx, id)
}
