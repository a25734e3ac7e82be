import ./samples { hourly }

test "a forecast's bands say of each height what the forecast does" (
  first: u8,
  rest: List<u8>,
  height_cm: u8,
) {
  forecast = hourly(([first] + rest).first_items(1000).map(level => Elevation(level)))
  expect bands(forecast).last_where(each => each.above_cm < height_cm) is some(own)
    and own.dry_until(height_cm) == water.dry_until(forecast, height_cm)
}
