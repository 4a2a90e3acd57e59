fn printed(meters: Meters) -> Text {
  var text = TableText()
  text.make_room_for_row(0)
  text.add_meters(meters, ',')
  text.bytes().utf8_lossy()
}

test "a number is printed as a Decimal is" (units: i32, scale: u8) {
  meters = Meters.units(Int(units) * [1, 7, 1001][scale % 3])
  expect printed(meters) == "{meters},"
}

test "numbers are printed right on both sides of each power of ten" {
  meters = Meters.units(each(-1, 1) * (10.pow(each(0..14)) - each(0, 1)))
  expect printed(meters) == "{meters},"
}

test "a length is rounded as a Decimal would round it, even at a tie" (millimeters: i32, base: u8) {
  meters =
    F64.from_decimal(Int(millimeters) * 5 + [0, 9_712_000_000, -999_000_000_000][base % 3], -3)
  for near in [meters, meters.nextafter(1e99), meters.nextafter(-1e99), meters + 0.001] {
    expect rounded(near) == Meters.from_float(near, :half_even)
  }
}
