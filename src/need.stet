// How many bags a weak spot needs, by the authority's table.
import json { Json }
import sql { Row }
import ./units { BagsPerMetre, Elevation, Metres, WallHeight }
import ./water { Forecast }

// A wall of up to `wall_cm` takes this many bags for each metre of its length.
pub data TableRow { wall_cm: WallHeight, bags_per_metre: BagsPerMetre }
pub TableRow is Json
pub TableRow is Row

pub type BagTable = List<TableRow>
  where 1 <= it.size <= 200 and is_rising(it),
    "must have 1 to 200 rows, each for a higher wall than the last and with no fewer bags"

fn is_rising(rows: [TableRow]) -> Bool {
  for i in 1..rows.size {
    if rows[i].wall_cm <= rows[i - 1].wall_cm { return false }
    if rows[i].bags_per_metre < rows[i - 1].bags_per_metre { return false }
  }

  true
}

// If the wall is higher than the table goes, `bags` is for the table's highest, and isn't enough.
pub data Need { wall_cm: Int, bags: Int, is_beyond_table: Bool }

pub fn for_spot(
  bag_table: BagTable,
  forecast: Forecast,
  height_cm: Elevation,
  length_m: Metres,
) -> Need {
  // The wall is as high as the water ever gets, and there's none unless the water gets over the
  // spot.
  claim every level in forecast { height_cm + result.wall_cm >= level.level_cm }
  claim result.wall_cm == 0
    or any level in forecast { height_cm + result.wall_cm == level.level_cm }
  claim (result.bags == 0) == every level in forecast { level.level_cm <= height_cm }

  // The bags are those of the cheapest row that's high enough, and it says if no row is.
  claim result.is_beyond_table == every row in bag_table { row.wall_cm < result.wall_cm }
  claim if result.bags > 0 and not result.is_beyond_table {
    any row in bag_table {
      row.wall_cm >= result.wall_cm and result.bags == row.bags_per_metre * length_m
    }
  }

  claim every row in bag_table {
    if row.wall_cm >= result.wall_cm { result.bags <= row.bags_per_metre * length_m }
  }

  wall_cm = water.peak_cm(forecast) - height_cm
  if wall_cm <= 0 { return Need { wall_cm: 0, bags: 0, is_beyond_table: false } }

  at = bag_table.find_where(row => row.wall_cm >= wall_cm) else (bag_table.size - 1)
  Need {
    wall_cm,
    bags: bag_table[at].bags_per_metre * length_m,
    is_beyond_table: bag_table[at].wall_cm < wall_cm,
  }
}

// The two forecasts needn't be for the same times.
pub proof fn a_higher_forecast_never_lowers_the_need(
  bag_table: BagTable,
  lower: Forecast,
  higher: Forecast,
  height_cm: Elevation,
  length_m: Metres,
) {
  require every low in lower {
    any high in higher { high.level_cm >= low.level_cm }
  }

  claim for_spot(bag_table, higher, height_cm, length_m).bags
    >= for_spot(bag_table, lower, height_cm, length_m).bags
}
