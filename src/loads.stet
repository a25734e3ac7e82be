// The loads. A load is the bags that one truck took toward one site. They stay in it, on the truck
// or on the ground, until a crew has placed them or returned them to the depot.
import error
import json { Json }
import sql { Row }
import server/db { Page, Tx }
import server/http { Created }
import server/owned
import server/row
import server/row_ids { Id }
import server/verbs { Verbs }
import ./access { Login, Worker }
import ./gauges
import ./ledger { BagsBody, Entry, Place }
import ./roads
import ./routes { Route }
import ./travel { Closings, OpenRoads, Timetable }
import ./trucks
import ./units { Amount, Bags, Name }

pub fn add_routes(edit router: http.Router<Login>) {
  router.read("GET /loads", list_loads)
  router.change("POST /loads", add_load)
  router.change("POST /loads/:id/placed", place_bags)
  router.change("POST /loads/:id/returned", return_bags)
  router.change("POST /loads/:id/truck-back", record_truck_back)
}

pub data Load {
  id: Id<access.Loads>,
  truck: Name,
  route: Name,
  roads: List<Name> = [],  // The route's, when the truck left.
  depot: Name,
  site: Name,
  bags: Bags,
  bags_left: Amount,
  bags_placed: Amount,
  times: Timetable,
  was_safe: Bool? = none,         // By what was known when it was due back. See `settle`.
  is_truck_back: Bool = false,    // A crew has said so.
  truck_back_at: Moment? = none,  // When they first did. Older versions didn't save this.
  is_truck_lost: Bool = false,    // It was deleted while it was out.
}

pub Load is Json
Load is Row

// It has bags left, or its truck may still be out. One that was wholly returned is over at once.
pub fn Load.is_active(self, now: Moment) -> Bool {
  @bags_left > 0 or (@bags_placed > 0 and not @has_made_round_trip(now))
}

pub fn Load.holds_truck(self, name: Name) -> Bool { @truck == name and not @is_truck_back }

// Placed bags show that the truck got there, but not that it got back.
pub fn Load.has_made_round_trip(self, now: Moment) -> Bool {
  @bags_placed > 0 and (@is_truck_back or (@was_safe == true and @times.back_at <= now))
}

// Whether its roads stay open for the round trip, and its truck wasn't lost and didn't turn round.
// A load whose route has since been deleted, or now joins other places, uses other roads or takes
// longer, isn't known to be safe.
pub fn Load.is_safe(self, open: OpenRoads, all_routes: [Route]) -> Bool {
  claim if result { not @is_truck_lost and @can_get_back(open, all_routes) }

  if @is_truck_lost { return false }
  if @truck_back_at is some(time) and time < @times.unloaded_at { return false }

  route = all_routes.first_where(each => each.name == @route) else return false
  route.depot == @depot
    and route.site == @site
    and route.roads() == @roads
    and travel.drive_time(route.legs) <= @times.arrives_at - @times.departs_at
    and travel.last_start_back(open, route.legs, @times.departs_at) is some(last)
    and @times.unloaded_at <= last
}

// Its route still joins its places by its roads and within its times, and each road stays open
// until the truck has come back along it.
pub spec fn Load.can_get_back(self, open: OpenRoads, all_routes: [Route]) -> Bool {
  any route in all_routes {
    route.name == @route
      and route.depot == @depot
      and route.site == @site
      and route.legs.map(leg => leg.road) == @roads
      and route.legs.sum(leg => leg.minutes) * 60_000_000
        <= (@times.arrives_at - @times.departs_at).micros()
      and travel.gets_back(open, route.legs, @times.unloaded_at)
  }
}

// Once it's settled, news of the past can still make it unsafe, but nothing makes it safe.
pub fn Load.is_still_safe(self, closings: Closings, all_routes: [Route]) -> Bool {
  was_safe = @was_safe else return @is_safe(closings.while_out, all_routes)
  was_safe and @is_safe(closings.in_hindsight, all_routes)
}

// Whether its truck is due back after `now`, or may be stuck. `plan.make` claims to agree.
pub fn Load.keeps_truck_out(self, now: Moment, closings: Closings, all_routes: [Route]) -> Bool {
  if @is_truck_back or not @is_active(now) or @has_made_round_trip(now) { return false }
  @times.back_at > now or not @is_still_safe(closings, all_routes)
}

// Saves whether each load that has come due back was safe. This is called just before a forecast,
// a road or a route changes, since what the loads were judged by is then lost.
pub fn settle(edit tx: Tx) {
  due = tx.all<Load>(
    "select * from {access.loads()} where was_safe is null and back_at <= {Clock.now()}"
  )
  if due.is_empty() { return }

  taken = routes.read_some(edit tx, Set.of(due.map(load => load.route)).keys())
  closings = closings_of(edit tx, taken)
  for load in due {
    was_safe = load.is_still_safe(closings, taken)
    tx.must_change(
      "update {access.loads_for_crew()} set was_safe = {was_safe} where id = {load.id}"
    )
  }
}

// A truck that's deleted while it's out may have broken down, with its bags still on it.
pub fn lose_truck(edit tx: Tx, name: Name) {
  tx.execute("""
    update {access.loads_for_crew()} set is_truck_lost = true
    where truck = {name} and not is_truck_back and back_at > {Clock.now()}
    """)
}

// Those that may still be active.
fn recent(now: Moment) -> sql.Rows<access.Loads> {
  access.loads()
    .where("bags_left > 0 or back_at > {now} or (was_safe is not true and not is_truck_back)")
}

pub fn read_recent(edit tx: Tx, now: Moment) -> List<Load> {
  tx.all<Load>("select * from {recent(now)} order by id")
}

data Filter is http.Query { has_bags_left: Bool? = none }

fn list_loads(_: Worker, filter: Filter, paging: owned.Wanted<100>) -> Page<Load> {
  var rows = access.loads()
  if filter.has_bags_left is some(wanted) { rows = rows.where("(bags_left > 0) = {wanted}") }
  db.page<Load>(rows, "id desc", paging.page())
}

data NewLoad is Json { truck: Name, route: Name, bags: Bags }
data AddedLoad is Json { load: Load, is_safe: Bool }

// The bags are already on the truck, which is taken to leave now. So an unsafe load is saved too.
fn add_load(caller: Worker, edit tx: Tx, new: NewLoad) -> Created<AddedLoad> {
  truck = trucks.named(edit tx, new.truck)
  route = routes.named(edit tx, new.route)
  if truck.depot != route.depot {
    fail error.conflict("That route doesn't start at the truck's depot.", code: "wrong_depot")
  }

  if new.bags > truck.capacity_bags {
    fail error.conflict("The truck can't carry that many bags.", code: "over_capacity")
  }

  now = Clock.now().round_up(1m)
  earlier = tx.all<Load>(
    "select * from {recent(now)} where truck = {truck.name} and not is_truck_back order by id"
  )

  // The same closings judge those loads and the new one, since forecasts can be long to read.
  taken = routes.read_some(edit tx, earlier.map(load => load.route) + [route.name])
  closings = closings_of(edit tx, taken)
  check_truck_is_home(earlier, now, closings, taken)

  drive = travel.drive_time(route.legs)
  times = travel.timetable(truck, drive, loads_at: now - truck.load_minutes * 1m)
  id = row.required(tx.execute_one<Int>("""
    insert into {access.loads_for_crew()}
      (truck, route, roads, depot, site, bags,
      loads_at, departs_at, arrives_at, unloaded_at, back_at)
    values ({truck.name}, {route.name}, {route.roads()}::text[], {route.depot}, {route.site},
      {new.bags}, {times.loads_at}, {times.departs_at}, {times.arrives_at}, {times.unloaded_at},
      {times.back_at})
    returning id
    """))

  _ = ledger.record(edit tx, caller.id, place_of(edit tx, id), :loaded(new.bags))
  load = row.required(tx.find<Load>(access.loads(), id))
  Created(AddedLoad { load, is_safe: load.is_safe(closings.ahead, [route]) })
}

fn check_truck_is_home(earlier: [Load], now: Moment, closings: Closings, taken: [Route]) {
  if earlier.first_where(load => load.keeps_truck_out(now, closings, taken)) is some(out) {
    fail error.conflict(
      "The truck is still out with load {out.id.value}. If it's back, record it as back first.",
      code: "truck_still_out",
    )
  }
}

fn closings_of(edit tx: Tx, taken: [Route]) -> Closings {
  names = Set.of(taken.flat_map(route => route.roads())).keys()
  used = roads.read_some(edit tx, names)
  forecasts = gauges.read_some_forecasts(edit tx, used.map(road => road.gauge))
  travel.closings(used, forecasts, gauges.read_past(edit tx, names))
}

fn place_of(edit tx: Tx, id: Int) -> Place {
  load = error.found(tx.find<Load>(access.loads(), id))
  Place { depot: load.depot, site: load.site, load_id: id }
}

fn place_bags(caller: Worker, edit tx: Tx, id: Int, body: BagsBody) -> Created<Entry> {
  Created(ledger.record(edit tx, caller.id, place_of(edit tx, id), :placed(body.bags)))
}

fn return_bags(caller: Worker, edit tx: Tx, id: Int, body: BagsBody) -> Created<Entry> {
  Created(ledger.record(edit tx, caller.id, place_of(edit tx, id), :returned(body.bags)))
}

fn record_truck_back(_: Worker, edit tx: Tx, id: Int) {
  tx.must_change("""
    update {access.loads_for_crew()}
    set is_truck_back = true,
      truck_back_at = case when is_truck_back then truck_back_at else {Clock.now()} end
    where id = {id}
    """)
}
