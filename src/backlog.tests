import ./samples { meeting, plan_with }
import ./simulation
import ./units

fn alternating(plan: Plan) -> Outcome { simulation.run(plan, plan.roster, 1) }

test "a backlog is a train beyond the tolerance, and has to be in by the deadline" {
  (settings, expected) = each(
    ("tolerance 199s", false),
    ("tolerance 200s", true),
    ("tolerance 0s\nclear-by 08:09:48", false),
    ("tolerance 0s\nclear-by 08:09:49", true),
  )

  plan = plan_with("{meeting}\n{settings}")
  expect clears(plan, alternating(plan)) == expected
  expect last_arrival(plan, alternating(plan), 1)
    == if plan.tolerance < 200 { units.clock("08:09:49") } else { none }
}

test "a train's own delay isn't a backlog, and nor is a wait that its slack covers" {
  plan = plan_with("tolerance 0s\n{meeting} {each("late=60min", "arrives=08:10")}")
  expect last_arrival(plan, alternating(plan), 1) is none
}

test "a train is judged on the day that it's booked for, however late it runs" {
  plan = plan_with("""
    service D down railcar 32:00
    service U up railcar 08:00 late=1440min
    service E down railcar 40:00
    tolerance 1min
    """)

  outcome = alternating(plan)
  expect not clears(plan, outcome)
  expect [1, 2].map(day => overdue_count(plan, outcome, day)) == [1, 0]
  expect last_arrival(plan, outcome, 1) == units.clock("32:09:49")
  expect last_arrival(plan, outcome, 2) is none
}

test "an order that clears beats one with less delay that doesn't" {
  plan = plan_with("tolerance 0s\n{meeting}")
  outcomes =
    ["", "late=60min", "late=30min"].map(late => alternating(plan_with("{meeting} {late}")))
  expect best(plan, outcomes).total_delay() == 1800
}
