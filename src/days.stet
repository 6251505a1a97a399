// The days of a timetable, which are numbered from 1. Times are seconds since the first midnight.

const day_length = 24 * 3600

// A day runs on until 03:00, so that it keeps its last trains.
const night_length = 3 * 3600

pub fn day_of(departure: Int) -> Int { max(departure - night_length, 0) / day_length + 1 }

// Returns the last departure of each day that has one, with the days in order.
pub fn last_departures(departures: [Int]) -> Map<Int, Int> {
  var latest = Map<Int, Int>()
  for departure in departures.sorted() { latest[day_of(departure)] = departure }
  latest
}

// Returns the day that a `clear-by` at this time is for.
pub fn day_to_clear(departures: [Int], time: Int) -> Int {
  first = departures.min() else panic("a plan has no services")
  day_of(departures.filter(departure => departure <= time).max() else first)
}
