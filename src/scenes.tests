// Helpers for tests that run the real server beside an empty database, on a simulated network. Its
// clock starts on 2027-03-01, just after 09:00 UTC.
import json
import keys { FakeKeys }
import time
import server/db { Schema }
import server/scenarios { Reply, TestClient, as_user }
import server/test_db
import ./access { Role }
import ./bodies { forecast_body, route_body, site_body, standard_body, truck_body }
import ./database
import ./main

const admin_token: Str = "the admin's token for tests"

// The test database accepts any client, so its password is empty.
pub fn test_keys() -> FakeKeys {
  FakeKeys.with_keys([("DATABASE_URL", "".bytes), ("ADMIN_TOKEN", admin_token.bytes)])
}

pub fn with_server(scene: fn()) { test_db.run(main.main, database.Migrations.steps, scene) }

fn with_token(name: Str, token: Str) -> TestClient {
  as_user(name).with_header("authorization", "Bearer {token}")
}

pub fn officer() -> TestClient { with_token("admin", admin_token) }

pub fn add_crew(name: Str) -> TestClient { add_account(name, :crew) }

pub fn add_account(name: Str, role: Role) -> TestClient {
  body = json.object().text("name", name).text("role", role.name).finish()
  id = officer().post("/accounts", body).int_at("id")
  with_token(name, officer().post("/accounts/{id}/token", "").text_at("token"))
}

// The officer enters something, and it's accepted.
pub fn enter(path: Str, body: Str) { expect officer().put(path, body).status() == 204 }

// T is the scene's first whole minute. This is T + `minutes`.
pub fn t_plus(minutes: Int) -> Moment {
  (time.parse("2027-03-01T09:01:00Z") else panic("that's a time")) + minutes * 1m
}

// ## The district
// Every scene that needs a district starts from this one, and changes what it's about.

// The water at the gauge waal rises from 100 cm at T to 340 at T+480. It closes the road kade at
// T+300, and reaches town at T+400. Town needs 40 bags a metre, and is left out if it has no
// length. The truck daf takes 300 bags there from the depot tiel, in a round trip of 55 minutes.
pub fn enter_district(filled_bags: Int = 5000, town_length_m: Int? = 20) {
  enter("/standard", standard_body())
  enter("/gauges/waal", forecast_body([(0, 100), (480, 340)]))
  enter("/depots/tiel", `{"fill_bags_per_hour":600}`)
  enter_road("kade")
  enter("/trucks/daf", truck_body())
  if town_length_m is some(length_m) { enter_site("town", site_body(length_m: length_m)) }
  if filled_bags > 0 {
    body = json.object().int("filled_bags", filled_bags).finish()
    expect officer().post("/depots/tiel/received", body).status() == 201
  }
}

// Enters a road by the gauge waal. `closes` is in minutes after T, and none is sent as null.
pub fn enter_road(name: Str, height_cm: Int = 250, closes: Int? = none) {
  closes_at = closes.map(minutes => json.encode(t_plus(minutes))) else "null"
  enter(
    "/roads/{name}",
    "\{\"gauge\":\"waal\",\"height_cm\":{height_cm},\"closes_at\":{closes_at}}",
  )
}

// Enters a site, and a route to it from tiel that has the same name.
pub fn enter_site(name: Str, body: Str, minutes: Int = 20, road: Str = "kade") {
  enter("/sites/{name}", body)
  enter("/routes/{name}", route_body(site: name, legs: [(road, minutes)]))
}

// Enters a second truck like daf, and returns both names.
pub fn two_trucks() -> List<Text> {
  enter("/trucks/man", truck_body())
  ["daf", "man"]
}

pub fn load_truck(crew: TestClient, bags: Int, truck: Str = "daf", route: Str = "town") -> Reply {
  crew.post(
    "/loads",
    json.object().text("truck", truck).text("route", route).int("bags", bags).finish(),
  )
}

// Enters the district with a town that needs 200 bags. Load 1 leaves with them at T.
pub fn send_town_its_bags(filled_bags: Int = 5000) {
  enter_district(filled_bags, town_length_m: 5)
  sent = load_truck(officer(), 200)
  expect sent.text_at("load.times.unloaded_at") == "{t_plus(25)}"
  expect sent.text_at("load.times.back_at") == "{t_plus(45)}"
}
