// Which cancellations are suggested when no one of them would do.
import server/scenarios
import ./commitments
import ./main { part_of, with_line }
import ./random_plans
import ./recovery { check_suggestions, draw_committed, suggested }
import ./samples { plan_with, quarry_head }
import ./simulation
import ./units { minute_text }

test "a queue in one direction is a backlog too, and may need several cancellations"
    with scenarios {
  timetable = """
    service D1 down local 08:02
    service D2 down stone 08:05
    service D3 down local 08:05
    service D4 down stone 08:10
    service D5 down stone 08:11
    service D6 down stone 08:12
    tolerance 1min
    """

  with_line(quarry_head, timetable, () => {
    arguments = "plan --group 1"
    expect part_of(arguments, "DELAYS") == """
      DELAYS (alternating)
      Service  From  Booked    Left      Due       Arrived   Delay  Causes
      D1       Ash   08:02:00  08:02:00  08:07:52  08:07:52     0s
      D2       Ash   08:05:00  08:05:00  08:12:56  08:12:56     0s
      D3       Ash   08:05:00  08:07:10  08:10:52  08:14:21  3m29s   3m29s  following D2
      D4       Ash   08:10:00  08:10:00  08:17:56  08:18:37    41s     41s  no room to clear behind D3
      D5       Ash   08:11:00  08:12:10  08:18:56  08:20:47  1m51s   1m51s  following D4
      D6       Ash   08:12:00  08:14:29  08:19:56  08:24:38  4m42s   3m19s  following D5
                                                                     1m23s  no room to clear behind D5
      """
    expect part_of(arguments, "SUGGESTED") == """
      SUGGESTED CANCELLATIONS (alternating)
      The backlog won't clear: 3 trains arrive after 08:12:00 with delay and knock-on delay both over 1m00s.
        Cancel D2 (08:05 from Ash), which has no return working, so its train is left at Ash.
        Cancel D5 (08:11 from Ash), which has no return working, so its train is left at Ash.
      With 2 services canceled it clears, and the total delay goes from 10m43s to 13s.
      To try it, use --show 1 --cancel D2 --cancel D5
      """
  })
}

// R misses the deadline. D1 delays U, which delays D2, which brings R's train.
test "the candidates are the overdue services, and those whose delay reached them" {
  plan = plan_with("""
    service E down railcar 07:00
    service D1 down railcar 08:00
    service U up railcar 08:01:30
    service D2 down railcar 08:01:40 returns=R
    service R up railcar 08:13
    tolerance 4min
    """)

  expect contributors(plan, simulation.run(plan, plan.roster, 2)) == [1, 2, 3, 4]
}

// In the first three plans, one for each passing order, two of the first choices are needless.
test "every needless cancellation is taken back" {
  check_suggestions(random_plans.draw(each(180, 661, 1976, 28, 143)))
}

// One train falls further behind on each of 100 trips, and the last four miss the deadline.
test "a few allowed cancellations aren't lost among many that are forbidden" {
  var text = "clear-by 19:20\n"
  for trip in 0..100 {
    text.add("service T{trip} {["down", "up"][trip % 2]} railcar {minute_text(3600 + trip * 60)}")
    text.add(if trip < 99 { " returns=T{trip + 1}\n" } else { "\n" })
    if trip < 96 { text.add("keep T{trip}\n") }
  }

  expect suggested(plan_with(text), 1).choices() == [96, 97, 98, 99]
}

test "a way to remove a service is found just if an allowed cancellation takes it" (
  seed: u32,
  own: u8?,
) {
  plan = draw_committed(seed, own).plan
  remaining = plan.roster
  for unwanted in remaining.services() {
    ways = remaining.services().filter(named => {
      var after = copy remaining
      _ = after.cancel_all([named])
      commitments.are_kept(plan, after) and not after.services().has(unwanted)
    })

    found = ways_to_remove(plan, remaining, [unwanted])
    expect found.is_empty() == ways.is_empty() and found.all(way => ways.has(way))
  }
}
