// Which order is the best, and the table of what each would have to cancel.
import server/scenarios { run_command }
import ./main { part_of, with_line, with_plan }
import ./samples {
  busy_morning, hourly_at_least, meeting, plan_with, quarry_head, two_equal_ways, two_round_trips,
}

const down_queue = """
  service D1 down local 08:05
  service U1 up local 08:06
  service D2 down local 08:07
  service D3 down local 08:08
  service D4 down local 08:10
  tolerance 4min
  keep D1
  keep D4
  keep U1
  """

// The first has the least delay, but overruns. In the others, U starts too late to meet D.
test "an order that clears beats one with less delay that doesn't" {
  outcomes = [(1, ""), (2, "late=60min"), (3, "late=30min")].map(((group, late)) => {
    plan = plan_with("{meeting} {late}")
    simulation.run(plan, plan.roster, Group(group))
  })

  expect best_order(plan_with("tolerance 0s\n{meeting}"), outcomes, :some_order_clears) == 3
}

test "the details and the suggestions are for the best order, or the one that's asked for"
    with scenarios {
  with_plan(busy_morning, () => {
    expect part_of("plan", "PASSING") == """
      PASSING ORDERS
      Order        Late trains  Total delay   Worst  Backlog
      alternating            6       40m28s  13m16s  overruns to 08:26:45
      groups of 2            6       41m18s  12m45s  overruns to 08:26:14
      groups of 3            6       34m24s  10m30s  clears at 08:23:59    <- best
      groups of 4            6       34m24s  10m30s  clears at 08:23:59
      """
    expect part_of("plan", "SUGGESTED").contains("(groups of 3)\nNone, since")
    expect part_of("plan --show 2", "SUGGESTED").contains("(groups of 2)\nThe backlog won't clear")
  })
}

test "orders are searched only if none of them clears" with scenarios {
  commitment = each("keep W", "")
  (options, has_table) =
    each(("--group 2", true), ("--show 2", false), ("--group 2 --show 3", false))
  with_plan("{busy_morning}\n{commitment}", () => {
    printed = run_command("plan {options}")
    expect (printed.exit_code, printed.stdout.contains("WITH CANCELLATIONS")) == (0, has_table)
  })
}

test "the best order cancels the fewest services, even if it leaves more delay" with scenarios {
  with_line(quarry_head, down_queue, () => {
    expect part_of("plan --group 2", "PASSING") == """
      PASSING ORDERS
      Order        Late trains  Total delay  Worst  Backlog
      alternating            4       16m10s  5m29s  overruns to 08:21:21  <- best
      groups of 2            3       13m41s  5m08s  overruns to 08:20:21
      """
    expect part_of("plan --group 2", "WITH") == """
      WITH CANCELLATIONS
      Order        Canceled  Total delay
      alternating         1        7m41s
      groups of 2         2        3m12s
      """
    expect part_of("plan --group 2", "DELAYS").contains("\nD2 ")
    expect part_of("plan --group 2", "SUGGESTED") == """
      SUGGESTED CANCELLATIONS (alternating)
      The backlog won't clear: 3 trains arrive after 08:10:00 with delay and knock-on delay both over 4m00s.
        Cancel D2 (08:07 from Ash), which has no return working, so its train is left at Ash.
      With 1 service canceled it clears, and the total delay goes from 16m10s to 7m41s.
      To try it, use --show 1 --cancel D2
      """
  })
}

test "with no commitment, the best order is still the one that cancels the fewest" with scenarios {
  timetable = """
    service U1 up local 08:08 returns=D1
    service D1 down local 08:25
    service D2 down stone 08:10
    service U2 up stone 08:11 returns=D3
    service D3 down stone 08:26
    service D4 down local 08:14 returns=U3
    service U3 up local 08:30
    service U4 up local 08:15 returns=D5
    service D5 down local 08:29
    service D6 down local 08:15
    tolerance 4min
    """

  with_line(quarry_head, timetable, () => {
    expect part_of("plan --group 2", "PASSING") == """
      PASSING ORDERS
      Order        Late trains  Total delay  Worst  Backlog
      alternating            9       39m57s  9m55s  overruns to 08:42:18  <- best
      groups of 2            6       32m18s  7m29s  overruns to 08:42:01
      """
    expect part_of("plan --group 2", "WITH") == """
      WITH CANCELLATIONS
      Order        Canceled  Total delay
      alternating         1       14m50s
      groups of 2         2        9m27s
      """
    expect part_of("plan --group 2", "SUGGESTED") == """
      SUGGESTED CANCELLATIONS (alternating)
      The backlog won't clear: 2 trains arrive after 08:30:00 with delay and knock-on delay both over 4m00s.
        Cancel D2 (08:10 from Ash), which has no return working, so its train is left at Ash.
      With 1 service canceled it clears, and the total delay goes from 39m57s to 14m50s.
      To try it, use --show 1 --cancel D2
      """
  })
}

test "of orders that cancel as many, the best leaves the least delay" with scenarios {
  with_line(quarry_head, down_queue.replace("4min", "5min"), () => {
    expect part_of("plan --group 2", "WITH")
      .ends_with("1        7m41s\ngroups of 2         1        7m12s")
    expect part_of("plan", "SUGGESTED").contains("(groups of 2)")
  })
}

test "of orders whose cancellations tie, the best has the smaller groups" with scenarios {
  with_line(quarry_head, two_equal_ways, () => {
    expect part_of("plan --group 2", "PASSING") == """
      PASSING ORDERS
      Order        Late trains  Total delay  Worst  Backlog
      alternating            6       18m21s  3m48s  overruns to 08:35:44  <- best
      groups of 2            5       17m56s  6m31s  overruns to 08:34:23
      """
    expect part_of("plan --group 2", "WITH") == """
      WITH CANCELLATIONS
      Order        Canceled  Total delay
      alternating         1       11m05s
      groups of 2         1       11m05s
      """
  })
}

// The orders all clear, or all need one cancellation, or have none to spare.
test "a tie goes to the smaller groups, in whatever order they're compared" {
  settings = each("", "tolerance 1min", "tolerance 1min\nkeep D\nkeep U")
  expect Comparison(plan_with("{meeting}\n{settings}"), [3, 2, 4]).best == 2
}

test "an order with cancellations found beats one with none" with scenarios {
  timetable = """
    keep D2
    keep U1
    keep U2
    service D1 down local 08:04
    service U1 up local 08:05
    service D2 down local 08:07
    service U2 up local 08:08
    service U3 up local 08:10
    tolerance 4min
    """

  with_line(quarry_head, timetable, () => {
    expect part_of("plan --group 2", "PASSING") == """
      PASSING ORDERS
      Order        Late trains  Total delay  Worst  Backlog
      alternating            4       14m57s  5m12s  overruns to 08:20:25  <- best
      groups of 2            3       12m54s  5m04s  overruns to 08:20:17
      """
    expect part_of("plan --group 2", "WITH") == """
      WITH CANCELLATIONS
      Order         Canceled  Total delay
      alternating          1        6m41s
      groups of 2  not found
      """
    expect part_of("plan --group 2", "SUGGESTED").contains("Cancel D1")
    expect part_of("plan --show 2", "SUGGESTED").contains("No cancellations were found")
  })
}

test "if no order has cancellations found, the best has the least delay" with scenarios {
  with_line(quarry_head, "{down_queue}\nkeep D2\nkeep D3", () => {
    expect part_of("plan --group 2", "PASSING")
      .ends_with("13m41s  5m08s  overruns to 08:20:21  <- best")
    expect part_of("plan --group 2", "WITH") == """
      WITH CANCELLATIONS
      Order         Canceled  Total delay
      alternating  not found
      groups of 2  not found
      """
  })
}

test "the table counts suggested services and their return workings, but not the planner's own"
    with scenarios {
  (timetable, options, count) =
    each(("{two_round_trips}\nkeep U2", "", 2), ("{hourly_at_least}", " --cancel D2", 1))
  with_line(quarry_head, timetable, () => {
    expect part_of("plan --group 2{options}", "WITH") == """
      WITH CANCELLATIONS
      Order        Canceled  Total delay
      alternating         {count}           0s
      groups of 2         {count}           0s
      """
  })
}

test "showing another order gives its row's suggestions, and changes neither table" with scenarios {
  with_line(quarry_head, down_queue, () => {
    expect part_of("plan --show 2", "SUGGESTED").ends_with("""
      With 2 services canceled it clears, and the total delay goes from 13m41s to 3m12s.
      To try it, use --show 2 --cancel D2 --cancel D3
      """)
    for table in ["PASSING", "WITH"] {
      expect part_of("plan --show 2", table) == part_of("plan", table)
    }
  })
}
