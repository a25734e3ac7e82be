// The routes that trucks drive. A route lists the roads from a depot to a site, and the truck comes
// back the same way. There may be several between two places, such as a short low one and a long
// high one.
import error
import json { Json }
import sql { Row }
import server/db { Tx }
import server/http
import server/verbs { Verbs }
import ./access { Login, Officer, Worker }
import ./depots
import ./load_rows
import ./roads
import ./sites
import ./units { Minutes, Name }

pub fn add_routes(edit router: http.Router<Login>) {
  router.query("GET /routes", list_routes)
  router.change("PUT /routes/:name", put_route)
  router.change("DELETE /routes/:name", delete_route)
}

pub data Leg { road: Name, minutes: Minutes }
pub Leg is Json
pub Leg is Row

pub type Legs = List<Leg> where 1 <= it.size <= 50

pub data Route { name: Name, depot: Name, site: Name, legs: Legs }
pub Route is Json

pub fn Route.roads(self) -> List<Name> { @legs.map(leg => leg.road) }

data LegRow is Row { route: Name, position: Int, leg: Leg }
data RouteRow is Row { name: Name, depot: Name, site: Name }

pub fn named(edit tx: Tx, name: Name) -> Route {
  row = tx.one<RouteRow>("select * from {access.routes()} where name = {name}")
    else fail error.bad_request("There's no such route.", code: "unknown_route")
  legs = tx.all<Leg>("select * from {access.legs()} where route = {name} order by position")
  Route { name, depot: row.depot, site: row.site, legs }
}

pub fn read_all(edit tx: Tx) -> List<Route> {
  rows = tx.all<RouteRow>("select * from {access.routes()} order by name")
  with_legs(rows, tx.all<LegRow>("select * from {access.legs()} order by route, position"))
}

pub fn read_some(edit tx: Tx, names: [Name]) -> List<Route> {
  rows = tx.all<RouteRow>("select * from {access.routes()} where name = any({names})")
  legs = access.legs().where("route = any({names})")
  with_legs(rows, tx.all<LegRow>("select * from {legs} order by route, position"))
}

fn with_legs(rows: [RouteRow], leg_rows: [LegRow]) -> List<Route> {
  legs_by_route = leg_rows.group_by(row => row.route)
  rows.map(row => {
    legs = legs_by_route.get(row.name) else panic("a route is saved with its legs")
    Route { name: row.name, depot: row.depot, site: row.site, legs: legs.map(each => each.leg) }
  })
}

fn list_routes(_: Worker, edit tx: Tx) -> List<Route> { read_all(edit tx) }

data RouteBody is Json { depot: Name, site: Name, legs: Legs }

fn put_route(officer: Officer, edit tx: Tx, name: Name, body: RouteBody) {
  depots.check_known(edit tx, body.depot)
  sites.check_known(edit tx, body.site)
  for leg in body.legs { roads.check_known(edit tx, leg.road) }

  load_rows.settle(officer, edit tx)
  tx.execute("""
    insert into {access.routes_for(officer)} (name, depot, site)
    values ({name}, {body.depot}, {body.site})
    on conflict (name) do update set depot = excluded.depot, site = excluded.site
    """)

  legs = access.legs_for(officer)
  tx.execute("delete from {legs} where route = {name}")
  for position, leg in body.legs { tx.insert(legs, LegRow { route: name, position, leg }) }
}

fn delete_route(officer: Officer, edit tx: Tx, name: Name) {
  load_rows.settle(officer, edit tx)
  tx.must_change("delete from {access.routes_for(officer)} where name = {name}")
}
