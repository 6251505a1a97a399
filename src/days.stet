// The days of a timetable, which are numbered from 1, and their deadlines. Times are seconds since
// the first midnight.
import ./draft { Numbered, blame }
import ./units { Seconds }

const day_length = 24 * 3600

// A day runs on until 03:00, so that it keeps its last trains.
const night_length = 3 * 3600

pub fn day_of(departure: Int) -> Int {
  // Day 1 is everything before 27:00, and each later day is the next 24 hours.
  claim result >= 1 and departure < (27 + 24 * (result - 1)) * 3600
  claim result == 1 or departure >= (27 + 24 * (result - 2)) * 3600

  if departure < night_length { 1 } else { (departure - night_length) / day_length + 1 }
}

// Returns the last departure of each day that has one, with the days in order.
pub fn last_departures(departures: [Int]) -> Map<Int, Int> {
  claim every day, last in result { departures.has(last) and day_of(last) == day }
  claim every departure in departures {
    result.get(day_of(departure)) is some(last) and departure <= last
  }

  var latest = Map<Int, Int>()
  for departure in departures.sorted() { latest[day_of(departure)] = departure }
  latest
}

// Returns the day that a `clear-by` at this time is for.
pub fn day_to_clear(departures: [Int], time: Int) -> Int {
  // It's the latest day that has begun its services before then, or else the first.
  claim any departure in departures {
    day_of(departure) == result
      and (departure < time or every other in departures { departure <= other })
  }

  claim every departure in departures {
    if day_of(departure) > result { time <= departure }
  }

  first = departures.min() else panic("a plan has no services")
  day_of(departures.filter(departure => departure < time).max() else first)
}

// Returns the deadline of each day that has services, with the days in order.
pub fn deadlines_of(departures: [Int], clear_by: [Numbered<Seconds>]) -> Map<Int, Int> {
  // It's refused just if two are for the same day.
  claim succeeds == every index, entry in clear_by {
    every earlier in clear_by[..index] {
      day_to_clear(departures, earlier.value) != day_to_clear(departures, entry.value)
    }
  }

  // Each clear-by sets its day's deadline, and the other days keep their last departures.
  claim if succeeds {
    every entry in clear_by {
      result.get(day_to_clear(departures, entry.value)) == entry.value
    }
  }

  claim if succeeds {
    every day: Int {
      result.get(day) == last_departures(departures).get(day)
        or any entry in clear_by { day_to_clear(departures, entry.value) == day }
    }
  }

  // No day's backlog is let off because a later day is quiet.
  claim if succeeds {
    every day, deadline in result {
      every departure in departures {
        if day_of(departure) > day { deadline <= departure }
      }
    }
  }

  // No clear-by makes a later day clear before its first train has left.
  claim if succeeds {
    every day, deadline in result {
      last_departures(departures).get(day) == deadline
        or (every departure in departures { day <= day_of(departure) })
        or any departure in departures { day_of(departure) == day and departure < deadline }
    }
  }

  var deadlines = last_departures(departures), replaced = Set<Int>()
  for index, entry in clear_by {
    invariant every day: Int {
      replaced.has(day)
        == any earlier in clear_by[..index] { day_to_clear(departures, earlier.value) == day }
    }

    day = day_to_clear(departures, entry.value)
    if replaced.has(day) { fail blame(entry, "'clear-by' is given twice for day {day}") }
    replaced.add(day)
    deadlines[day] = entry.value
  }

  deadlines
}
