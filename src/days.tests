import ./units { clock }

test "day 1 is everything before 27:00, and each later day is 24 hours" {
  (time, day) =
    each(("00:00", 1), ("26:59:59", 1), ("27:00", 2), ("50:59:59", 2), ("51:00", 3), ("999:59", 42))
  expect day_of(clock(time)) == day
}

// These are out of order, have a tie, and leave days 1 and 3 empty.
fn sample_departures() -> List<Int> {
  ["80:00", "34:00", "32:00", "34:00", "75:00"].map(time => Int(clock(time)))
}

test "only days with services count, and each ends with its last departure" {
  latest = last_departures(sample_departures())
  expect latest.keys() == [2, 4]
  expect latest.values() == [34 * 3600, 80 * 3600]
}

test "a clear-by is for the day of the last departure before its time, or else the first day" {
  (time, day) = each(
    ("00:00", 2),
    ("32:00", 2),
    ("33:00", 2),
    ("74:59:59", 2),
    ("75:00", 2),
    ("75:00:01", 4),
    ("999:00", 4),
  )
  expect day_to_clear(sample_departures(), clock(time)) == day
}
