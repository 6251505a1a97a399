// Which cancellation is suggested when one would do.
import server/scenarios
import ./main { part_of, with_line }
import ./random_plans { Drawn }
import ./recovery { draw_committed, suggested }
import ./samples { harden_head, local_head, plan_with, quarry_head, two_equal_ways }
import ./simulation
import ./units { minute_text }

// Five units work a local each way every 8 minutes, and a crane gets in among them.
fn crane_among_locals() -> Text {
  var text = "service X up crane 07:42\n"
  for n in 0..20 {
    departure = (6 * 60 + 8 * n) * 60
    text.add("service D{n} down local {minute_text(departure)} returns=U{n}\n")
    text.add("service U{n} up local {minute_text(departure + 15 * 60)}")
    text.add(if n < 15 { " returns=D{n + 5}\n" } else { "\n" })
  }

  text
}

test "if one cancellation would do, no more are suggested" with scenarios {
  with_line(harden_head(), crane_among_locals(), () => {
    expect part_of("plan --group 3 --show 3", "WITH") == """
      WITH CANCELLATIONS
      Order        Canceled  Total delay
      alternating         9      191m33s
      groups of 3         1      306m01s
      """
    expect part_of("plan --group 3 --show 3", "SUGGESTED") == """
      SUGGESTED CANCELLATIONS (groups of 3)
      The backlog won't clear: 8 trains arrive after 08:47:00 with delay and knock-on delay both over 10m00s.
        Cancel X (07:42 from Brigg), which has no return working, so its train is left at Brigg.
      With 1 service canceled it clears, and the total delay goes from 605m49s to 306m01s.
      To try it, use --show 3 --cancel X
      """
  })
}

// E is blamed for nothing, but it uses up a place in the down group, so D2 has to wait for U.
test "the one cancellation that would do is found, even if its service delayed nobody" {
  plan = plan_with("""
    service E down railcar 07:00
    service D1 down railcar 08:00
    service U up railcar 08:01:30
    service D2 down railcar 08:01:40 returns=R
    service R up railcar 08:13
    tolerance 4min
    keep D1
    keep U
    keep D2
    """)

  runs = simulation.run(plan, plan.roster, 2).runs
  expect runs.all(run => not run.ledger.by_culprit().has(0))
  expect suggested(plan, 2).choices() == [0]
}

test "of single cancellations, the one with fewer services beats the one with less delay"
    with scenarios {
  timetable = """
    service D1 down local 08:01
    service U1 up local 08:09
    service D2 down local 08:11
    service D3 down stone 08:12 returns=U2
    service U2 up stone 08:29
    service U3 up stone 08:13 returns=D4
    service D4 down stone 08:26
    service D5 down local 08:14
    tolerance 3min
    """

  with_line(quarry_head, timetable, () => {
    expect part_of("plan --group 2", "SUGGESTED") == """
      SUGGESTED CANCELLATIONS (alternating)
      The backlog won't clear: 1 train arrives after 08:29:00 with delay and knock-on delay both over 3m00s.
        Cancel D4 (08:26 from Ash), which has no return working, so its train is left at Ash.
      With 1 service canceled it clears, and the total delay goes from 19m49s to 12m42s.
      To try it, use --show 1 --cancel D4
      """
  })
}

// D2 is booked earlier and would do too, but canceling it leaves 2 s of delay.
test "of single cancellations that are as small, the one that leaves the least delay is suggested"
    with scenarios {
  timetable = """
    service D1 down local 08:03
    service D2 down local 08:05
    service U1 up local 08:06
    tolerance 1min
    """

  with_line(quarry_head, timetable, () => {
    expect part_of("plan --group 1", "SUGGESTED") == """
      SUGGESTED CANCELLATIONS (alternating)
      The backlog won't clear: 1 train arrives after 08:06:00 with delay and knock-on delay both over 1m00s.
        Cancel U1 (08:06 from Bay), which has no return working, so its train is left at Bay.
      With 1 service canceled it clears, and the total delay goes from 2m04s to 0s.
      To try it, use --show 1 --cancel U1
      """
  })
}

test "the one that's booked first beats the one that's written first" with scenarios {
  timetable = """
    service U1 up local 08:01
    service D1 down local 08:00
    tolerance 1min
    """

  with_line(local_head, timetable, () => {
    expect part_of("plan", "SUGGESTED").ends_with("--show 1 --cancel D1")
  })
}

test "of single cancellations that tie, the one that's written first is suggested" with scenarios {
  with_line(quarry_head, two_equal_ways, () => {
    expect part_of("plan --group 2 --show 1", "SUGGESTED") == """
      SUGGESTED CANCELLATIONS (alternating)
      The backlog won't clear: 3 trains arrive after 08:24:00 with delay and knock-on delay both over 3m00s.
        Cancel D1 (08:19 from Ash), which has no return working, so its train is left at Ash.
      With 1 service canceled it clears, and the total delay goes from 18m21s to 11m05s.
      To try it, use --show 1 --cancel D1
      """
  })
}

test "on any plan, if one cancellation would do, the best such one is suggested" (
  seed: u32,
  own: u8?,
  has_commitments: Bool,
) {
  set_time_limit(120s)
  var drawn = draw_committed(seed, own)
  if not has_commitments { drawn.plan.commitments.clear() }
  Drawn { plan, group, .. } = drawn
  if backlog.clears(plan, drawn.run()) { return }

  var ways = List<(Int, Int, Int, Int)>()
  for index, service in plan.services {
    trial = try_canceling(plan, group, [index])
    if commitments.are_kept(plan, trial.remaining) and backlog.clears(plan, trial.outcome) {
      ways.push((trial.canceled_count(), trial.outcome.total_delay(), service.departure, index))
    }
  }

  (_, _, _, best) = ways.min() else return
  expect suggested(plan, group).cancellations.map(each => each.service) == [best]
}
