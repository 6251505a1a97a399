// The report's tables, and the words of its verdicts.
import server/scenarios
import ./main { part_of, with_line, with_plan }
import ./random_plans
import ./samples { busy_morning, harden_head, meeting_and_return }

test "the orders are compared, and the delays are explained" with scenarios {
  with_plan(meeting_and_return, () => {
    expect part_of("plan", "Ash")
      == "Ash to Bay: 6.9km, with one track from 2km to 4.9km, and 3 services"
    expect part_of("plan --group 5", "PASSING") == """
      PASSING ORDERS
      Order        Late trains  Total delay  Worst  Backlog
      alternating            2        6m09s  3m20s  none     <- best
      groups of 5            2        6m09s  3m20s  none
      """
    expect part_of("plan --show 7", "DELAYS") == """
      DELAYS (groups of 7)
      Service  From  Booked    Left      Due       Arrived   Delay  Causes
      D        Ash   08:00:00  08:00:00  08:06:29  08:06:29     0s
      U        Bay   08:00:00  08:00:00  08:06:29  08:09:49  3m20s   2m50s  opposing D
                                                                       30s  changeover after D
      R        Ash   08:12:00  08:14:49  08:18:29  08:21:18  2m49s   2m49s  waiting for its train off U
      """
  })
}

test "each cause is named, and only knock-on delay counts as received" with scenarios {
  with_plan(busy_morning, () => {
    expect part_of("plan", "DELAYS") == """
      DELAYS (groups of 3)
      Service  From  Booked    Left      Due       Arrived    Delay  Causes
      E        Bay   07:00:00  07:00:00  07:09:00  07:07:05  -1m55s     36s  temporary speed limits
                                                                     -2m31s  booked running time
      F        Ash   08:00:00  08:01:00  08:07:19  08:08:19   1m00s   1m00s  late start
      U        Bay   08:03:00  08:03:00  08:09:29  08:18:34   9m05s   1m40s  opposing F
                                                                      3m36s  opposing A
                                                                      2m43s  opposing B
                                                                        30s  changeover after B
                                                                        36s  temporary speed limits
      A        Ash   08:04:00  08:04:00  08:10:29  08:13:08   2m39s   2m39s  no room to clear behind F
      V        Bay   08:05:00  08:05:00  08:11:29  08:20:29   9m00s   8m24s  following U
                                                                        36s  temporary speed limits
      B        Ash   08:06:00  08:06:00  08:12:29  08:14:39   2m10s   2m10s  following A
      W        Bay   08:07:00  08:13:49  08:13:29  08:23:59  10m30s   8m09s  following V
                                                                      1m45s  no room to clear behind V
                                                                        36s  temporary speed limits
      """
    expect part_of("plan", "HOW") == """
      HOW DELAYS SPREAD (groups of 3)
      Service  Received  Passed on  To
      F              0s      4m19s  A 2m39s, U 1m40s
      A           2m39s      5m46s  B 2m10s, U 3m36s
      B           2m10s      3m13s  U 3m13s
      U           8m29s      8m24s  V 8m24s
      V           8m24s      9m54s  W 9m54s
      The worst knock-on delay, traced back to its start:
        F cost A 2m39s
        A cost U 3m36s
        U cost V 8m24s
        V cost W 9m54s
      """
  })
}

test "no cancellation is suggested for a backlog that clears" with scenarios {
  with_plan(meeting_and_return, () => {
    expect part_of("plan", "SUGGESTED") == """
      SUGGESTED CANCELLATIONS (alternating)
      None, since no train arrives after 08:12:00 with delay and knock-on delay both over 10m00s.
      """
  })
}

test "the verdict's reason allows for slack in a booking" with scenarios {
  timetable = """
    service X down crane 08:00
    service U up local 08:11 arrives=08:30
    """

  with_line(harden_head(), timetable, () => {
    expect part_of("plan --group 2", "PASSING").ends_with("7m05s  7m05s  none")
    expect part_of("plan --group 2", "HOW").ends_with("X cost U 17m03s")
    expect part_of("plan --group 2", "SUGGESTED") == """
      SUGGESTED CANCELLATIONS (alternating)
      None, since no train arrives after 08:11:00 with delay and knock-on delay both over 10m00s.
      """
  })
}

test "on any plan, a verdict counts just the trains that its words describe" (seed: u32) {
  drawn = random_plans.draw(seed)
  (plan, outcome) = (drawn.plan, drawn.run())
  verdict = suggestions(plan, outcome, none).lines()[1]
  expect verdict.ends_with("with delay and knock-on delay both over {span_text(plan.tolerance)}.")

  count = outcome.runs.count(run => {
    run.arrived() > plan.deadline(plan.day_of(run.service))
      and run.delay > plan.tolerance
      and run.ledger.knock_on() > plan.tolerance
  })

  expect verdict.contains(if count == 0 { "no train arrives" } else { ": {count} train" })
}
