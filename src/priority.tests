// How `priority` is read, and when it changes a train's turn. The random plans in simulation.tests
// and recovery.tests have it too.
import server/scenarios { CommandResult, run_command }
import ./draft { Mistake }
import ./main { part_of, with_line }
import ./passing { Group }
import ./plan { Plan }
import ./samples { local_head, plan_head, plan_with, round_trip }
import ./simulation { causes_of, runs_of }

const express_head = """
  {local_head}
  train express length=230m speed=200km/h accel=0.7m/s2 brake=0.7m/s2
  priority express
  """

// These kinds run just as the railcar does.
const favored_kinds = """
  train express length=100m speed=108km/h accel=0.5m/s2 brake=0.5m/s2
  train mail length=100m speed=108km/h accel=0.5m/s2 brake=0.5m/s2
  priority express
  priority mail
  """

fn order_with_priority(timetable: Str, group: Group) -> Text {
  plan = plan_with("{favored_kinds}\n{timetable}")
  simulation.run(plan, plan.roster, group).runs
    .map(each => plan.services[each.service].name)
    .join(" ")
}

test "priority goes to every service of the kinds that are named, wherever it's written" {
  (before, after, expected) = each(
    ("", "", ""),
    ("priority railcar", "", "D U"),
    ("", "priority express", "X"),
    ("priority express", "priority railcar", "D U X"),
    ("", "priority unused", ""),
  )

  plan = Plan.parse("""
    {before}
    {plan_head}
    train express length=200m speed=125mph accel=0.5m/s2 brake=0.5m/s2
    train unused length=200m speed=125mph accel=0.5m/s2 brake=0.5m/s2
    {round_trip}
    service X up express 09:00
    {after}
    """)

  favored = plan.services.filter(service => service.journey.route.stock.has_priority)
  expect favored.map(service => service.name).join(" ") == expected
  expect plan.commitments.is_empty()
}

test "a priority needs a known kind of train, and can't be given twice" {
  (statements, line_number, message) = each(
    ("priority D", 12, "there's no train D"),
    ("priority tram\npriority tram", 12, "there's no train tram"),
    ("priority railcar\npriority railcar", 13, "'priority' is given twice for railcar"),
  )

  expect plan_with("{round_trip}\n{statements}") fails Mistake { line_number, message }
}

test "a priority for an unknown train, or a second for the same one, is a mistake" with scenarios {
  (statement, message) = each(
    ("priority sleeper", "plan:1: there's no train sleeper"),
    ("priority express", "plan:12: 'priority' is given twice for express"),
  )

  with_line("{statement}\n{express_head}", "service D1 down local 08:00", () => {
    expect run_command("plan") == CommandResult { exit_code: 1, stderr: "singletrack: {message}\n" }
  })
}

test "an express goes after its own direction's group is full" with scenarios {
  timetable = """
    service D1 down local 08:00
    service U1 up local 08:01
    service X1 down express 08:02
    """

  with_line(express_head, timetable, () => {
    expect part_of("plan --group 2 --show 1", "PASSING") == """
      PASSING ORDERS
      Order        Late trains  Total delay  Worst  Backlog
      alternating            1        4m11s  4m11s  none     <- best
      groups of 2            1        4m11s  4m11s  none
      """
    expect part_of("plan --group 2 --show 1", "DELAYS") == """
      DELAYS (alternating)
      Service  From  Booked    Left      Due       Arrived   Delay  Causes
      D1       Ash   08:00:00  08:00:00  08:05:52  08:05:52     0s
      U1       Bay   08:01:00  08:01:00  08:06:52  08:11:03  4m11s     55s  opposing D1
                                                                     2m46s  opposing X1
                                                                       30s  changeover after X1
      X1       Ash   08:02:00  08:02:00  08:07:59  08:07:59     0s
      """
  })
}

test "an express cuts the other direction's group short" with scenarios {
  timetable = """
    service D1 down local 08:00
    service X1 up express 08:01
    service D2 down local 08:02
    service U1 up local 08:03
    service U2 up local 08:05
    """

  with_line(express_head, timetable, () => {
    expect part_of("plan --group 2 --show 2", "PASSING") == """
      PASSING ORDERS
      Order        Late trains  Total delay  Worst  Backlog
      alternating            4       18m18s  6m19s  none
      groups of 2            4       14m52s  5m40s  none     <- best
      """
    expect part_of("plan --group 2 --show 2", "DELAYS") == """
      DELAYS (groups of 2)
      Service  From  Booked    Left      Due       Arrived   Delay  Causes
      D1       Ash   08:00:00  08:00:00  08:05:52  08:05:52     0s
      X1       Bay   08:01:00  08:01:00  08:06:59  08:09:03  2m04s   1m34s  opposing D1
                                                                       30s  changeover after D1
      D2       Ash   08:02:00  08:02:00  08:07:52  08:13:28  5m36s   2m39s  opposing X1
                                                                     2m27s  opposing U1
                                                                       30s  changeover after U1
      U1       Bay   08:03:00  08:03:00  08:08:52  08:10:24  1m32s   1m32s  following X1
      U2       Bay   08:05:00  08:05:15  08:10:52  08:16:32  5m40s     58s  following U1
                                                                     1m34s  no room to clear behind U1
                                                                     2m38s  opposing D2
                                                                       30s  changeover after D2
      """
  })
}

test "an ordinary train gives way to any number with priority, which count in their group" {
  (group, order) = each((1, "X1 X2 X3 U D"), (3, "X1 X2 X3 U D"), (4, "X1 X2 X3 D U"))
  (way, other_way) = each(("down", "up"), ("up", "down"))
  timetable = """
    service X1 {way} express 08:00
    service X2 {way} express 08:00
    service X3 {way} express 08:00
    service D {way} railcar 08:00
    service U {other_way} railcar 08:00:30
    """

  expect order_with_priority(timetable, group) == order
}

test "the passing order decides between trains that both have priority" {
  (group, order) = each((1, "D U X"), (2, "D X U"))
  timetable = """
    service D down railcar 08:00
    service U up {each("express", "mail")} 08:01
    service X down express 08:02
    """

  expect order_with_priority(timetable, group) == order
}

test "expresses at both ends take turns, and each is blamed like any other train" with scenarios {
  timetable = """
    service X1 down express 08:00
    service X2 up express 08:01
    service X3 down express 08:02
    """

  with_line(express_head, timetable, () => {
    arguments = "plan --group 2 --show 1"
    expect part_of(arguments, "PASSING") == """
      PASSING ORDERS
      Order        Late trains  Total delay  Worst  Backlog
      alternating            2        6m33s  4m22s  none
      groups of 2            1        4m11s  4m11s  none     <- best
      """
    expect part_of(arguments, "DELAYS") == """
      DELAYS (alternating)
      Service  From  Booked    Left      Due       Arrived   Delay  Causes
      X1       Ash   08:00:00  08:00:00  08:05:59  08:05:59     0s
      X2       Bay   08:01:00  08:01:00  08:06:59  08:09:10  2m11s   1m41s  opposing X1
                                                                       30s  changeover after X1
      X3       Ash   08:02:00  08:02:00  08:07:59  08:12:21  4m22s   3m52s  opposing X2
                                                                       30s  changeover after X2
      """
  })
}

// A's changeover ends at 08:05:00, and B has been waiting for it. X asks 100 s after it leaves.
test "a train with priority takes the turn up to the last second of a changeover" {
  (way, other_way, departure, order) = each(
    ("down", "up", "08:03:19", "A X B"),
    ("down", "up", "08:03:20", "A X B"),
    ("down", "up", "08:03:21", "A B X"),
    ("up", "down", "08:03:19", "A X B"),
    ("up", "down", "08:03:20", "A B X"),
  )

  timetable = """
    service A {way} railcar 08:00
    service B {other_way} railcar 08:01
    service X {way} express {departure}
    """

  expect order_with_priority(timetable, 1) == order
}

// F clears at 08:05:20, and X asks 20 s into the changeover. It has no berth until F arrives.
test "a train with priority keeps the turn while it waits for room to clear" {
  runs = runs_of("""
    {favored_kinds}
    train freight length=1100m speed=72km/h accel=0.5m/s2 brake=0.5m/s2
    service F down freight 08:00
    service X down express 08:04
    service U up railcar 08:01
    """)

  expect causes_of(runs[1]) == [:no_room(0)]
  expect causes_of(runs[2]) == [:opposing(0), :changeover(0), :opposing(1), :changeover(1)]
  expect runs[2].ledger.charges[1].seconds == 20
}

test "nobody gives way to an express that hasn't asked yet" with scenarios {
  timetable = """
    service D1 down local 08:00
    service D2 down local 08:02
    service X1 up express 08:03
    """

  with_line(express_head, timetable, () => {
    expect part_of("plan --group 2 --show 2", "PASSING") == """
      PASSING ORDERS
      Order        Late trains  Total delay  Worst  Backlog
      alternating            1        2m04s  2m04s  none     <- best
      groups of 2            1        2m04s  2m04s  none
      """
    expect part_of("plan --group 2 --show 2", "DELAYS") == """
      DELAYS (groups of 2)
      Service  From  Booked    Left      Due       Arrived   Delay  Causes
      D1       Ash   08:00:00  08:00:00  08:05:52  08:05:52     0s
      D2       Ash   08:02:00  08:02:00  08:07:52  08:07:52     0s
      X1       Bay   08:03:00  08:03:00  08:08:59  08:11:03  2m04s   1m34s  opposing D2
                                                                       30s  changeover after D2
      """
  })
}

test "an express doesn't overtake the local ahead of it" with scenarios {
  timetable = """
    service D1 down local 08:00
    service U1 up local 08:01
    service X1 up express 08:02
    service D2 down local 08:02
    """

  with_line(express_head, timetable, () => {
    expect part_of("plan --group 2 --show 1", "PASSING") == """
      PASSING ORDERS
      Order        Late trains  Total delay  Worst  Backlog
      alternating            3       10m05s  5m36s  none
      groups of 2            2        8m29s  4m25s  none     <- best
      """
    expect part_of("plan --group 2 --show 1", "DELAYS") == """
      DELAYS (alternating)
      Service  From  Booked    Left      Due       Arrived   Delay  Causes
      D1       Ash   08:00:00  08:00:00  08:05:52  08:05:52     0s
      U1       Bay   08:01:00  08:01:00  08:06:52  08:08:56  2m04s   1m34s  opposing D1
                                                                       30s  changeover after D1
      X1       Bay   08:02:00  08:02:06  08:07:59  08:10:24  2m25s   2m25s  following U1
      D2       Ash   08:02:00  08:02:00  08:07:52  08:13:28  5m36s   2m31s  opposing U1
                                                                     2m35s  opposing X1
                                                                       30s  changeover after X1
      """
  })
}

test "an express lends no priority to the local ahead of it" with scenarios {
  timetable = """
    service D1 down local 08:00
    service U1 up local 08:00:30
    service X1 up express 08:01
    service D2 down local 08:02
    """

  with_line(express_head, timetable, () => {
    expect part_of("plan --show 2", "DELAYS")
      .contains("D2       Ash   08:02:00  08:02:00  08:07:52  08:07:52     0s")
  })
}

test "in a tie, a down local still asks before an up express" with scenarios {
  timetable = """
    service X1 up express 08:00
    service D1 down local 08:00
    """

  with_line(express_head, timetable, () => {
    expect part_of("plan --group 2", "PASSING") == """
      PASSING ORDERS
      Order        Late trains  Total delay  Worst  Backlog
      alternating            1        3m04s  3m04s  none     <- best
      groups of 2            1        3m04s  3m04s  none
      """
    expect part_of("plan --group 2", "DELAYS") == """
      DELAYS (alternating)
      Service  From  Booked    Left      Due       Arrived   Delay  Causes
      D1       Ash   08:00:00  08:00:00  08:05:52  08:05:52     0s
      X1       Bay   08:00:00  08:00:00  08:05:59  08:09:03  3m04s   2m34s  opposing D1
                                                                       30s  changeover after D1
      """
  })
}

test "priority applies in the search for cancellations" with scenarios {
  timetable = """
    service D1 down local 08:05 returns=U1
    service U1 up local 08:12
    service X1 down express 08:04
    service U2 up local 08:04
    service U3 up local 08:02
    service D2 down local 08:16
    tolerance 3min
    keep X1
    keep U2
    """

  with_line(express_head, timetable, () => {
    expect part_of("plan --group 2", "PASSING") == """
      PASSING ORDERS
      Order        Late trains  Total delay   Worst  Backlog
      alternating            4       21m49s  10m11s  overruns to 08:28:03
      groups of 2            4       15m16s   7m04s  overruns to 08:24:56  <- best
      """
    expect part_of("plan --group 2", "WITH") == """
      WITH CANCELLATIONS
      Order        Canceled  Total delay
      alternating         2        5m19s
      groups of 2         1        8m12s
      """
    expect part_of("plan --group 2", "SUGGESTED") == """
      SUGGESTED CANCELLATIONS (groups of 2)
      The backlog won't clear: 1 train arrives after 08:16:00 with delay and knock-on delay both over 3m00s.
        Cancel U1 (08:12 from Bay), which has no return working, so its train is left at Bay.
      With 1 service canceled it clears, and the total delay goes from 15m16s to 8m12s.
      To try it, use --show 2 --cancel U1
      """
  })
}

test "priority doesn't protect a service" with scenarios {
  timetable = """
    service X1 down express 08:00
    service U1 up local 08:01 returns=D1
    service D1 down local 09:00
    tolerance 1min
    clear-by 08:05
    """

  with_line(express_head, timetable, () => {
    expect part_of("plan", "SUGGESTED").contains("Cancel X1")
    expect part_of("plan --cancel X1", "SUGGESTED").contains("None, since")
    expect part_of("plan", "WITH").contains("alternating         1           0s")
  })
}
