import ./examples { hour, moment, zone_named }

fn shares(start: Moment, end: Moment, grams: Grams, zone_name: Str = "UTC") -> List<(Int, Int)> {
  pieces = split_by_day(Interval { start, end, grams }, zone_named(zone_name))
  pieces.map(piece => (Int(piece.day.date.day), Int(piece.grams)))
}

test "a milking after midnight gives the evening's milk to the day before" {
  expect shares(hour(18), hour(26), 8000) == [(1, 6000), (2, 2000)]
}

test "a day that an interval only touches gets no piece" {
  expect shares(hour(24), hour(48), 500) == [(2, 500)]
}

test "a day with no visit gets its share" {
  expect shares(hour(20), hour(50), 3000) == [(1, 400), (2, 2400), (3, 200)]
}

test "grams that don't divide evenly aren't lost" {
  expect shares(hour(0), hour(72), 2) == [(1, 0), (2, 1), (3, 1)]
}

test "a 25-hour day gets 25 hours of milk" {
  start = moment("2026-10-24T22:00:00+02:00")
  end = moment("2026-10-26T03:00:00+01:00")
  expect shares(start, end, 3000, "Europe/Amsterdam") == [(24, 200), (25, 2500), (26, 300)]
}

test "the largest amount doesn't overflow" {
  expect shares(hour(12), hour(36), Int.max_value()) == [(1, (1 << 62) - 1), (2, 1 << 62)]
}
