// The sites, which are the weak spots where a wall of bags may be needed.
import error
import json { Json }
import sql { Row }
import server/db { Tx }
import server/http
import server/verbs { Verbs }
import ./access { Login, Officer, Worker }
import ./gauges
import ./units { Amount, Elevation, Metres, Name, PlacingRate, Priority }

pub fn add_routes(edit router: http.Router<Login>) {
  router.query("GET /sites", list_sites)
  router.change("PUT /sites/:name", put_site)
  router.change("DELETE /sites/:name", delete_site)
}

pub data Site {
  name: Name,
  gauge: Name,
  height_cm: Elevation,
  length_m: Metres,
  priority: Priority,
  place_bags_per_hour: PlacingRate?,  // Without one, building takes no time.
  placed_bags: Amount,
}

pub Site is Json { writes_null = true }
Site is Row

pub fn check_known(edit tx: Tx, name: Name) {
  if tx.one<Name>("select name from {access.sites()} where name = {name}") is none {
    fail error.bad_request("There's no such site.", code: "unknown_site")
  }
}

pub fn read_all(edit tx: Tx) -> List<Site> {
  tx.all<Site>("select * from {access.sites()} order by name")
}

fn list_sites(_: Worker, edit tx: Tx) -> List<Site> { read_all(edit tx) }

data SiteBody is Json {
  gauge: Name,
  height_cm: Elevation,
  length_m: Metres,
  priority: Priority = 2,
  place_bags_per_hour: PlacingRate? = none,
}

fn put_site(officer: Officer, edit tx: Tx, name: Name, body: SiteBody) {
  gauges.check_known(edit tx, body.gauge)
  tx.execute("""
    insert into {access.sites_for(officer)}
      (name, gauge, height_cm, length_m, priority, place_bags_per_hour)
    values ({name}, {body.gauge}, {body.height_cm}, {body.length_m}, {body.priority},
      {body.place_bags_per_hour})
    on conflict (name) do update
    set gauge = excluded.gauge, height_cm = excluded.height_cm, length_m = excluded.length_m,
      priority = excluded.priority, place_bags_per_hour = excluded.place_bags_per_hour
    """)
}

fn delete_site(officer: Officer, edit tx: Tx, name: Name) {
  tx.must_change("delete from {access.sites_for(officer)} where name = {name}")
}
