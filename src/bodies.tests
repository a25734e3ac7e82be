// The bodies that an officer sends. A test names the fields that matter to it, and the rest are as
// in the district of scenes.tests. They're built without the server's types, so they can be
// invalid.
import json
import ./scenes { t_plus }

// The table's rows are pairs of a wall's centimetres and its bags per metre.
pub fn standard_body(
  sand_kg_per_bag: Int = 15,
  bag_table: [(Int, Int)] = [(25, 10), (50, 40)],
) -> Text {
  rows = bag_table.map(((wall_cm, bags)) => {
    json.object().int("wall_cm", wall_cm).int("bags_per_metre", bags).finish()
  })

  "\{\"sand_kg_per_bag\":{sand_kg_per_bag},\"bag_table\":[{rows.join(",")}]}"
}

// The levels are pairs of minutes after T and centimetres.
pub fn forecast_body(levels: [(Int, Int)]) -> Text {
  items = levels.map(((minutes, cm)) => {
    json.object().text("at", "{t_plus(minutes)}").int("level_cm", cm).finish()
  })

  "\{\"forecast\":[{items.join(",")}]}"
}

// A level for each hour, from this many hours after T.
pub fn hourly_forecast_body(levels: [Int], first_hour: Int = 0) -> Text {
  forecast_body(List.filled_by(levels.size, i => (60 * (first_hour + i), levels[i])))
}

pub fn site_body(
  gauge: Str = "waal",
  height_cm: Int = 300,
  length_m: Int = 20,
  priority: Int? = none,
  place_bags_per_hour: Int? = none,
) -> Text {
  json.encode(SiteFields { gauge, height_cm, length_m, priority, place_bags_per_hour })
}

// A field that's none is left out.
data SiteFields is json.Json {
  gauge: Text,
  height_cm: Int,
  length_m: Int,
  priority: Int?,
  place_bags_per_hour: Int?,
}

// The legs are pairs of a road and its minutes, from the depot on.
pub fn route_body(
  depot: Str = "tiel",
  site: Str = "town",
  legs: [(Str, Int)] = [("kade", 20)],
) -> Text {
  items = legs.map(((road, minutes)) => {
    json.object().text("road", road).int("minutes", minutes).finish()
  })

  "\{\"depot\":\"{depot}\",\"site\":\"{site}\",\"legs\":[{items.join(",")}]}"
}

pub fn truck_body(
  depot: Str = "tiel",
  capacity_bags: Int = 300,
  load_minutes: Int = 10,
  unload_minutes: Int = 5,
) -> Text {
  json.object()
    .text("depot", depot)
    .int("capacity_bags", capacity_bags)
    .int("load_minutes", load_minutes)
    .int("unload_minutes", unload_minutes)
    .finish()
}
