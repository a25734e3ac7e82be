// Reads and writes the loads, and reads what they're judged by. Only the ledger changes their
// counts of bags.
import sql
import server/db { Page, Tx }
import server/owned
import server/row
import ./access { Officer, Worker }
import ./gauges
import ./past_water
import ./roads
import ./routes { Route }
import ./safety { Load }
import ./travel { Closings, Timetable }
import ./units { Bags, Name }

// ## Reading

pub fn find(edit tx: Tx, id: Int) -> Load? { tx.find<Load>(access.loads(), id) }

pub fn read_page(has_bags_left: Bool?, paging: owned.Wanted<100>) -> Page<Load> {
  var rows = access.loads()
  if has_bags_left is some(wanted) { rows = rows.where("(bags_left > 0) = {wanted}") }
  db.page<Load>(rows, "id desc", paging.page())
}

// Every load that's active, and some that aren't. An active load has bags left, or else it hasn't
// made its round trip. Then its truck isn't recorded as back, and either isn't due back or wasn't
// settled as safe. `Load.is_active` claims this same condition.
fn recent(now: Moment) -> sql.Rows<access.Loads> {
  access.loads()
    .where("bags_left > 0 or back_at > {now} or (was_safe is not true and not is_truck_back)")
}

pub fn read_recent(edit tx: Tx, now: Moment) -> List<Load> {
  tx.all<Load>("select * from {recent(now)} order by id")
}

// The recent loads that await this truck, oldest first.
pub fn read_awaiting(edit tx: Tx, truck: Name, now: Moment) -> List<Load> {
  tx.all<Load>(
    "select * from {recent(now)} where truck = {truck} and not is_truck_back order by id"
  )
}

// When the roads of these routes close.
pub fn read_closings(edit tx: Tx, taken: [Route]) -> Closings {
  names = Set.of(taken.flat_map(route => route.roads())).keys()
  used = roads.read_some(edit tx, names)
  forecasts = gauges.read_some_forecasts(edit tx, used.map(road => road.gauge))
  travel.closings(used, forecasts, past_water.read_for_roads(edit tx, names))
}

// ## What crews record

// Returns the new load's id. It has no bags left until the ledger has booked them.
pub fn add(
  caller: Worker,
  edit tx: Tx,
  truck: Name,
  route: Route,
  bags: Bags,
  times: Timetable,
) -> Int {
  row.required(tx.execute_one<Int>("""
    insert into {access.loads_for_crew(caller)}
      (truck, route, roads, depot, site, bags,
      loads_at, departs_at, arrives_at, unloaded_at, back_at)
    values ({truck}, {route.name}, {route.roads()}::text[], {route.depot}, {route.site},
      {bags}, {times.loads_at}, {times.departs_at}, {times.arrives_at}, {times.unloaded_at},
      {times.back_at})
    returning id
    """))
}

pub fn mark_truck_back(caller: Worker, edit tx: Tx, id: Int) {
  tx.must_change("""
    update {access.loads_for_crew(caller)}
    set is_truck_back = true,
      truck_back_at = case when is_truck_back then truck_back_at else {Clock.now()} end
    where id = {id}
    """)
}

// ## What an officer's changes do to loads

// Saves whether each load that has come due back was safe. This is called just before a forecast,
// a road or a route changes, since what the loads were judged by is then lost.
pub fn settle(officer: Officer, edit tx: Tx) {
  due = tx.all<Load>(
    "select * from {access.loads()} where was_safe is null and back_at <= {Clock.now()}"
  )
  if due.is_empty() { return }

  taken = routes.read_some(edit tx, Set.of(due.map(load => load.route)).keys())
  closings = read_closings(edit tx, taken)
  for load in due {
    was_safe = load.is_still_safe(closings, taken)
    tx.must_change(
      "update {access.loads_for_officer(officer)} set was_safe = {was_safe} where id = {load.id}"
    )
  }
}

// A truck that's deleted while it's out may have broken down, with its bags still on it.
pub fn lose_truck(officer: Officer, edit tx: Tx, name: Name) {
  tx.execute("""
    update {access.loads_for_officer(officer)} set is_truck_lost = true
    where truck = {name} and not is_truck_back and back_at > {Clock.now()}
    """)
}
