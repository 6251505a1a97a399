// Whether each day's backlog clears, and how the report says so.
import server/scenarios
import ./main { part_of, with_line }
import ./samples { local_head, meeting, plan_with }
import ./simulation
import ./units

fn alternating(plan: Plan) -> Outcome { simulation.run(plan, plan.roster, 1) }

test "a backlog is a train beyond the tolerance, and has to be in by the deadline" {
  (settings, expected) = each(
    ("tolerance 199s", false),
    ("tolerance 200s", true),
    ("tolerance 0s\nclear-by 08:09:48", false),
    ("tolerance 0s\nclear-by 08:09:49", true),
  )

  plan = plan_with("{meeting}\n{settings}")
  expect clears(plan, alternating(plan)) == expected
  expect last_arrival(plan, alternating(plan), 1)
    == if plan.tolerance < 200 { units.clock("08:09:49") } else { none }
}

test "a train's own delay isn't a backlog, and nor is a wait that its slack covers" {
  plan = plan_with("tolerance 0s\n{meeting} {each("late=60min", "arrives=08:10")}")
  expect last_arrival(plan, alternating(plan), 1) is none
}

test "a train is judged on the day that it's booked for, however late it runs" {
  plan = plan_with("""
    service D down railcar 32:00
    service U up railcar 08:00 late=1440min
    service E down railcar 40:00
    tolerance 1min
    """)

  outcome = alternating(plan)
  expect not clears(plan, outcome)
  expect [1, 2].map(day => overdue_count(plan, outcome, day)) == [1, 0]
  expect last_arrival(plan, outcome, 1) == units.clock("32:09:49")
  expect last_arrival(plan, outcome, 2) is none
}

test "a quiet second day doesn't hide the first day's backlog" with scenarios {
  timetable = """
    service D1 down local 08:00
    service U1 up local 08:01
    service D2 down local 32:00
    tolerance 1min
    """

  with_line(local_head, timetable, () => {
    expect part_of("plan --group 2", "PASSING") == """
      PASSING ORDERS
      Order        Late trains  Total delay  Worst  Backlog
      alternating            1        2m04s  2m04s  day 1 overruns to 08:08:56  <- best
      groups of 2            1        2m04s  2m04s  day 1 overruns to 08:08:56
      """
    expect part_of("plan --group 2", "WITH") == """
      WITH CANCELLATIONS
      Order        Canceled  Total delay
      alternating         1           0s
      groups of 2         1           0s
      """
    expect part_of("plan --group 2", "SUGGESTED") == """
      SUGGESTED CANCELLATIONS (alternating)
      The backlog won't clear on day 1: 1 train arrives after 08:01:00 with delay and knock-on delay both over 1m00s.
        Cancel D1 (08:00 from Ash), which has no return working, so its train is left at Ash.
      With 1 service canceled it clears, and the total delay goes from 2m04s to 0s.
      To try it, use --show 1 --cancel D1
      """
  })
}

test "one day's backlog can clear while another's overruns" with scenarios {
  timetable = """
    service D1 down local 08:00
    service U1 up local 08:01
    service D2 down local 32:00
    service U2 up local 32:01
    service D3 down local 34:00
    tolerance 1min
    clear-by 32:05
    clear-by 29:00
    """

  with_line(local_head, timetable, () => {
    expect part_of("plan --group 2", "PASSING") == """
      PASSING ORDERS
      Order        Late trains  Total delay  Worst  Backlog
      alternating            2        4m08s  2m04s  day 1 clears at 08:08:56, day 2 overruns to 32:08:56  <- best
      groups of 2            2        4m08s  2m04s  day 1 clears at 08:08:56, day 2 overruns to 32:08:56
      """
    expect part_of("plan --group 2", "WITH") == """
      WITH CANCELLATIONS
      Order        Canceled  Total delay
      alternating         1        2m04s
      groups of 2         1        2m04s
      """
    expect part_of("plan --group 2", "SUGGESTED") == """
      SUGGESTED CANCELLATIONS (alternating)
      The backlog won't clear on day 2: 1 train arrives after 32:05:00 with delay and knock-on delay both over 1m00s.
        Cancel D2 (32:00 from Ash), which has no return working, so its train is left at Ash.
      With 1 service canceled it clears, and the total delay goes from 4m08s to 2m04s.
      To try it, use --show 1 --cancel D2
      """
  })
}

test "each day that fails has a line, and one list clears them all" with scenarios {
  timetable = """
    service D1 down local 26:59
    service U1 up local 26:59:59
    service D2 down local 56:00
    service U2 up local 56:01
    tolerance 1min
    """

  with_line(local_head, timetable, () => {
    expect part_of("plan --group 2", "PASSING") == """
      PASSING ORDERS
      Order        Late trains  Total delay  Worst  Backlog
      alternating            2        4m09s  2m05s  day 1 overruns to 27:07:56, day 3 overruns to 56:08:56  <- best
      groups of 2            2        4m09s  2m05s  day 1 overruns to 27:07:56, day 3 overruns to 56:08:56
      """
    expect part_of("plan --group 2", "WITH") == """
      WITH CANCELLATIONS
      Order        Canceled  Total delay
      alternating         2           0s
      groups of 2         2           0s
      """
    expect part_of("plan --group 2", "SUGGESTED") == """
      SUGGESTED CANCELLATIONS (alternating)
      The backlog won't clear on day 1: 1 train arrives after 26:59:59 with delay and knock-on delay both over 1m00s.
      The backlog won't clear on day 3: 1 train arrives after 56:01:00 with delay and knock-on delay both over 1m00s.
        Cancel D1 (26:59 from Ash), which has no return working, so its train is left at Ash.
        Cancel D2 (56:00 from Ash), which has no return working, so its train is left at Ash.
      With 2 services canceled it clears, and the total delay goes from 4m09s to 0s.
      To try it, use --show 1 --cancel D1 --cancel D2
      """
  })
}

test "a plan of one day doesn't name it, even if it isn't day 1" with scenarios {
  timetable = """
    service D1 down local 32:00
    service U1 up local 32:01
    tolerance 1min
    clear-by 60:00
    """

  with_line(local_head, timetable, () => {
    expect part_of("plan --group 2", "PASSING") == """
      PASSING ORDERS
      Order        Late trains  Total delay  Worst  Backlog
      alternating            1        2m04s  2m04s  clears at 32:08:56  <- best
      groups of 2            1        2m04s  2m04s  clears at 32:08:56
      """
    expect part_of("plan --group 2", "SUGGESTED") == """
      SUGGESTED CANCELLATIONS (alternating)
      None, since no train arrives after 60:00:00 with delay and knock-on delay both over 1m00s.
      """
  })
}
