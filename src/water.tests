import ./samples { hourly, minute }

expect peak_cm(hourly([-30, -10, -20])) == -10

test "a height is dry until the line between two levels reaches it" {
  expect dry_until(hourly([100, 200, 300]), 250) == minute(90)
  expect dry_until(hourly([100, 200, 100]), 200) == minute(60)
  expect dry_until(hourly([-100, -30]), -90) == minute(8)  // 8.57 minutes, rounded down
}

test "the water's time is rounded down by the clock, but the forecast's end isn't" {
  forecast: Forecast = [
    Level { at: minute(1) + 20s, level_cm: 0 },
    Level { at: minute(3) + 10s, level_cm: 110 },
  ]

  expect [1, 39, 40, 110].map(cm => dry_until(forecast, cm))
    == [1, 1, 2, 3].map(count => some(minute(count)))
  expect dry_until(forecast, 111) == minute(3) + 10s
}

test "a height doesn't come dry again when the tide falls" {
  expect dry_until(hourly([100, 300, 100, 400]), 200) == minute(30)
  expect dry_until(hourly([200, 100]), 200) is none
}

test "nothing is known to be dry after the forecast ends" {
  expect dry_until(hourly([100, 120, 199]), 200) == minute(120)
  expect dry_until(hourly([100]), 200) == minute(0)
}

test "higher water never leaves a height dry for longer" (
  first: (u8, u8),
  rest: List<(u8, u8)>,
  height_cm: u8,
) {
  steps = [first] + rest
  lower = hourly(steps.map(((level, _)) => Elevation(level)))
  higher = hourly(steps.map(((level, rise)) => Elevation(Int(level) + rise)))
  if dry_until(higher, height_cm) is some(sooner) {
    expect dry_until(lower, height_cm) is some(later) and sooner <= later
  }
}
