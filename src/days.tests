// Which day a service belongs to, and what each day's deadline is.
import server/scenarios { CommandResult, run_command }
import ./draft { Mistake }
import ./main { part_of, with_line }
import ./samples { local_head, plan_with, round_trip }
import ./units { clock }

const two_days = "service E down railcar 56:00\nservice D down railcar 08:00"

// These are out of order, have a tie, and leave days 1 and 3 empty.
fn sample_departures() -> List<Int> {
  ["80:00", "34:00", "32:00", "34:00", "75:00"].map(time => Int(clock(time)))
}

test "day 1 is everything before 27:00, and each later day is 24 hours" {
  (time, day) =
    each(("00:00", 1), ("26:59:59", 1), ("27:00", 2), ("50:59:59", 2), ("51:00", 3), ("999:59", 42))
  expect day_of(clock(time)) == day
}

test "only days with services count, and each ends with its last departure" {
  latest = last_departures(sample_departures())
  expect latest.keys() == [2, 4]
  expect latest.values() == [34 * 3600, 80 * 3600]
}

test "the deadline is the last departure, wherever it's written" {
  expect plan_with("{round_trip}\nservice X up railcar 07:00").deadline(1) == units.clock("08:20")
}

test "a cancellation doesn't move its day's deadline" with scenarios {
  timetable = """
    service D1 down local 26:59
    service U1 up local 27:00
    service D2 down local 28:00
    tolerance 1min
    """

  with_line(local_head, timetable, () => {
    expect part_of("plan --group 2 --cancel D2", "PASSING") == """
      PASSING ORDERS
      Order        Late trains  Total delay  Worst  Backlog
      alternating            1        2m04s  2m04s  day 2 clears at 27:07:56  <- best
      groups of 2            1        2m04s  2m04s  day 2 clears at 27:07:56
      """
    expect part_of("plan --group 2 --cancel D2", "SUGGESTED") == """
      SUGGESTED CANCELLATIONS (alternating)
      None, since no train arrives after its day's deadline (26:59:00, 28:00:00) with delay and knock-on delay both over 1m00s.
      """
    expect part_of("plan --cancel U1 --cancel D2", "SUGGESTED").contains("(26:59:00, 28:00:00)")
  })
}

test "a clear-by is for the day of the last departure before its time, or else the first day" {
  (time, day) = each(
    ("00:00", 2),
    ("32:00", 2),
    ("33:00", 2),
    ("74:59:59", 2),
    ("75:00", 2),
    ("75:00:01", 4),
    ("999:00", 4),
  )
  expect day_to_clear(sample_departures(), clock(time)) == day
}

test "each day may have a clear-by, wherever it's written" {
  (before, after, expected) = each(
    ("", "", "08:00 56:00"),
    ("clear-by 55:59", "", "55:59 56:00"),
    ("clear-by 56:00", "", "56:00 56:00"),
    ("clear-by 07:00", "clear-by 56:01", "07:00 56:01"),
    ("clear-by 99:00", "clear-by 30:00", "30:00 99:00"),
  )

  deadlines = plan_with("{before}\n{two_days}\n{after}").deadlines
  expect deadlines.keys() == [1, 3]
  expect deadlines.values().map(time => units.minute_text(time)).join(" ") == expected
}

test "a clear-by at the next day's first departure is for the day before" with scenarios {
  timetable = """
    service D1 down local 08:00
    service U1 up local 08:01
    service D2 down local 32:00
    service U2 up local 32:01
    service D3 down local 33:00
    tolerance 1min
    clear-by 32:00
    """

  with_line(local_head, timetable, () => {
    expect part_of("plan --group 2", "PASSING") == """
      PASSING ORDERS
      Order        Late trains  Total delay  Worst  Backlog
      alternating            2        4m08s  2m04s  day 1 clears at 08:08:56, day 2 clears at 32:08:56  <- best
      groups of 2            2        4m08s  2m04s  day 1 clears at 08:08:56, day 2 clears at 32:08:56
      """
    expect part_of("plan --group 2", "SUGGESTED") == """
      SUGGESTED CANCELLATIONS (alternating)
      None, since no train arrives after its day's deadline (32:00:00, 33:00:00) with delay and knock-on delay both over 1m00s.
      """
  })
}

test "a second clear-by for a day is a mistake on its line" {
  (services, first, second, day) = each(
    (two_days, "07:00", "55:59", 1),
    (two_days, "07:00", "56:00", 1),
    (two_days, "99:00", "56:00:01", 3),
    (round_trip, "08:20", "08:20", 1),
  )

  expect plan_with("{services}\nclear-by {first}\nclear-by {second}") fails Mistake {
    line_number: 13,
    message: "'clear-by' is given twice for day {day}",
  }
}

test "a day can't have two deadlines" with scenarios {
  timetable = """
    service D1 down local 08:00
    service D2 down local 32:00
    clear-by 07:00
    clear-by 31:59
    """

  with_line(local_head, timetable, () => {
    stderr = "singletrack: plan:13: 'clear-by' is given twice for day 1\n"
    expect run_command("plan") == CommandResult { exit_code: 1, stderr }
  })
}
