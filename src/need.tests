const bag_table: BagTable = [
  TableRow { wall_cm: 25, bags_per_metre: 10 },
  TableRow { wall_cm: 50, bags_per_metre: 40 },
]

// For a spot that's 3 m long, at 1 m below NAP.
fn need_at(level_cm: Elevation) -> Need {
  for_spot(bag_table, [water.Level { at: Moment.epoch(), level_cm }], -100, 3)
}

test "water that doesn't get over a spot needs no wall" {
  expect need_at(each(-500, -100)) == Need { wall_cm: 0, bags: 0, is_beyond_table: false }
}

test "a wall between two rows takes the higher row" {
  expect need_at(-99).bags == 30 and need_at(-75).bags == 30
  expect need_at(-74) == Need { wall_cm: 26, bags: 120, is_beyond_table: false }
}

test "a wall above the table takes its last row, and says so" {
  expect need_at(-50) == Need { wall_cm: 50, bags: 120, is_beyond_table: false }
  expect need_at(-49) == Need { wall_cm: 51, bags: 120, is_beyond_table: true }
}
