const some_of_each = Holdings {
  depot: Stock { empty_bags: 10, sand_kg: 100, filled_bags: 5 },
  loaded_bags: 3,
  placed_bags: 50,
}

test "bags go from the sand heap to the wall and back" {
  ending = some_of_each
    .after(:filled(6, 15))
    .after(:loaded(11))
    .after(:placed(12))
    .after(:returned(2))
    .after(:recovered(20, 30))
  expect ending.depot == Stock { empty_bags: 4, sand_kg: 10, filled_bags: 22 }
  expect ending.loaded_bags == 0 and ending.placed_bags == 12
}

test "a refusal says what's lacking" {
  expect some_of_each.after(:filled(11, 1)) fails :not_enough_empty_bags
  expect some_of_each.after(:filled(7, 15)) fails :not_enough_sand
  expect some_of_each.after(:written_off(Stock { sand_kg: 101 })) fails :not_enough_sand
  expect some_of_each.after(:placed(4)) fails :not_enough_loaded_bags
  expect some_of_each.after(:recovered(50, 1)) fails :not_enough_placed_bags
  expect some_of_each.after(:received(Stock { sand_kg: 1_000_000_000_000 })) fails :too_much_stock
}

test "placed bags can't be loaded or returned" {
  expect some_of_each.after(:loaded(6)) fails :not_enough_filled_bags
  expect some_of_each.after(:returned(4)) fails :not_enough_loaded_bags
}
