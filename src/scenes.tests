// Helpers for tests that run the real server beside an empty database, on a simulated network. Its
// clock starts on 2027-03-01, just after 09:00 UTC.
import json
import keys { FakeKeys }
import time
import server/db { Schema }
import server/scenarios { Reply, TestClient, as_user }
import server/test_db
import ./access { Role }
import ./bodies { route_body, site_body, standard_body, truck_body }
import ./database
import ./main

const admin_token: Str = "the admin's token for tests"

// The test database accepts any client, so its password is empty.
pub fn test_keys() -> FakeKeys {
  FakeKeys.with_keys([("DATABASE_URL", "".bytes), ("ADMIN_TOKEN", admin_token.bytes)])
}

pub fn with_server(scene: fn()) { test_db.run(main.main, database.Migrations.steps, scene) }

fn with_token(name: Str, token: Str) -> TestClient {
  as_user(name).with_header("authorization", "Bearer {token}")
}

pub fn officer() -> TestClient { with_token("admin", admin_token) }

pub fn add_crew(name: Str) -> TestClient { add_account(name, :crew) }

pub fn add_account(name: Str, role: Role) -> TestClient {
  body = json.object().text("name", name).text("role", role.name).finish()
  id = officer().post("/accounts", body).int_at("id")
  with_token(name, officer().post("/accounts/{id}/token", "").text_at("token"))
}

// The officer enters something, and it's accepted.
pub fn enter(path: Str, body: Str) { expect officer().put(path, body).status() == 204 }

// A gauge's body, with a level for each hour.
pub fn hourly_forecast(levels: [Int], first_hour: Int = 9) -> Text {
  items = List.filled_by(levels.size, hour => {
    at = "2027-03-01T{(first_hour + hour).zero_pad(2)}:00:00Z"
    json.object().text("at", at).int("level_cm", levels[hour]).finish()
  })

  "\{\"forecast\":[{items.join(",")}]}"
}

// T is the scene's first whole minute. This is T + `minutes`.
pub fn t_plus(minutes: Int) -> Moment {
  (time.parse("2027-03-01T09:01:00Z") else panic("that's a time")) + minutes * 1m
}

// A gauge's body, from pairs of minutes after T and centimetres.
pub fn forecast_from_t(levels: [(Int, Int)]) -> Text {
  items = levels.map(((minutes, cm)) => {
    json.object().text("at", "{t_plus(minutes)}").int("level_cm", cm).finish()
  })

  "\{\"forecast\":[{items.join(",")}]}"
}

// Enters a road by the gauge waal. `closes` is in minutes after T, and none is sent as null.
pub fn enter_road(name: Str, closes: Int?, height_cm: Int = 250) {
  closes_at = closes.map(minutes => json.encode(t_plus(minutes))) else "null"
  enter(
    "/roads/{name}",
    "\{\"gauge\":\"waal\",\"height_cm\":{height_cm},\"closes_at\":{closes_at}}",
  )
}

// An empty depot, and a site that needs 200 bags by 13:00. A round trip takes 55 minutes, on a road
// that closes at 12:00.
pub fn enter_district() {
  enter("/standard", standard_body())
  enter("/gauges/waal", hourly_forecast([100, 150, 200, 250, 300, 320]))
  enter("/depots/tiel", `{"fill_bags_per_hour":600}`)
  enter("/sites/km-12", site_body())
  enter("/roads/kade", `{"gauge":"waal","height_cm":250}`)
  enter("/routes/low", route_body())
  enter("/trucks/daf", truck_body())
}

// Enters the district with these filled bags in its depot, and returns a crew.
pub fn crew_with_filled_bags(bags: Int) -> TestClient {
  enter_district()
  ann = add_crew("ann")
  body = json.object().int("filled_bags", bags).finish()
  expect ann.post("/depots/tiel/received", body).status() == 201
  ann
}

// Enters README.md's district with 900 filled bags, and returns a crew. The site needs 800 bags. A
// load that leaves at T is unloaded at T+25 and is due back at T+45, and the road closes at T+150.
pub fn crew_in_example() -> TestClient {
  ann = crew_with_filled_bags(900)
  enter("/gauges/waal", forecast_from_t([(0, 100), (240, 340)]))
  enter("/trucks/daf", truck_body(capacity_bags: 300))
  ann
}

// Enters a second truck like daf, and returns both names.
pub fn two_trucks() -> List<Text> {
  enter("/trucks/man", truck_body())
  ["daf", "man"]
}

pub fn load_truck(crew: TestClient, bags: Int, truck: Str = "daf", route: Str = "low") -> Reply {
  crew.post(
    "/loads",
    json.object().text("truck", truck).text("route", route).int("bags", bags).finish(),
  )
}

// There are no sites yet. The truck carries 300 bags, and kade closes at T+300.
pub fn enter_long_rise(filled_bags: Int = 5000) {
  enter("/standard", standard_body())
  enter("/gauges/waal", forecast_from_t([(0, 100), (480, 340)]))
  enter("/depots/tiel", `{"fill_bags_per_hour":600}`)
  enter("/roads/kade", `{"gauge":"waal","height_cm":250}`)
  enter("/trucks/daf", truck_body(capacity_bags: 300))
  body = json.object().int("filled_bags", filled_bags).finish()
  expect officer().post("/depots/tiel/received", body).status() == 201
}

// Enters a site, and a route of the same name. At 300 cm, a site needs 40 bags a metre by T+400.
pub fn enter_site(name: Str, body: Str, minutes: Int = 20, road: Str = "kade") {
  enter("/sites/{name}", body)
  enter("/routes/{name}", route_body(site: name, legs: [(road, minutes)]))
}

// Town needs 800 bags by T+400, which is three trips of 55 minutes.
pub fn enter_town() {
  enter_long_rise()
  enter_site("town", site_body(length_m: 20))
}

// Town needs 200 bags, and load 1 leaves with them at T. It's unloaded at T+25 and due back at
// T+45.
pub fn send_town_its_bags() {
  enter_long_rise()
  enter_site("town", site_body(length_m: 5))
  expect load_truck(officer(), 200, route: "town").text_at("load.times.back_at") == "{t_plus(45)}"
}
