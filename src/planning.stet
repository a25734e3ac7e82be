// Serves the plan. It's made afresh for each request, so it never lags behind a forecast or a
// record.
import server/db { Tx }
import server/http
import server/verbs { Verbs }
import ./access { Login, Worker }
import ./depots
import ./gauges
import ./load_rows
import ./past_water
import ./plan { Plan, Situation }
import ./roads
import ./routes
import ./sites
import ./standard
import ./trucks

// The search limits its own work. A busy or slow machine makes a plan late, and mustn't cost it.
const limits = http.Options { cpu: 60s, time_limit: 1h }

pub fn add_routes(edit router: http.Router<Login>) {
  router.with(limits, group => group.read("GET /plan", show_plan))
}

fn show_plan(_: Worker, request: http.Request) -> Plan {
  situation = db.snapshot(tx => read_situation(edit tx))
  request.compute(() => plan.make(situation))
}

fn read_situation(edit tx: Tx) -> Situation {
  now = Clock.now().round_up(1m)
  all_roads = roads.read_all(edit tx)
  Situation {
    now,
    standard: standard.current(edit tx),
    forecasts: gauges.read_forecasts(edit tx),
    past: past_water.read_for_roads(edit tx, all_roads.map(road => road.name)),
    depots: depots.read_all(edit tx),
    sites: sites.read_all(edit tx),
    roads: all_roads,
    routes: routes.read_all(edit tx),
    trucks: trucks.read_all(edit tx),
    loads: load_rows.read_recent(edit tx, now),
  }
}
