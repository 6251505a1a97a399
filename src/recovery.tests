import ./audit
import ./random_plans
import ./samples { plan_with }

test "nothing is canceled if the backlog clears" {
  plan = plan_with("service D down railcar 08:00\nservice U up railcar 08:00")
  expect suggest(plan, 1).cancellations.is_empty()
}

test "the slow train that blocks the line is canceled, with its return working" {
  plan = plan_with("""
    train crane length=200m speed=5km/h accel=0.1m/s2 brake=0.3m/s2
    service F down crane 07:40 returns=G
    service G up crane 09:10
    service U1 up railcar 08:05
    service U2 up railcar 08:10
    service D1 down railcar 08:20
    service D2 down railcar 08:25
    clear-by 08:35
    """)

  proposal = suggest(plan, each(1, 3))
  expect proposal.cancellations == [Cancellation { service: 0, return_working: 1 }]
  expect proposal.outcome.total_delay() == 0
}

test "on any plan, what's left can be run, and nobody is held too long at the end" (seed: u32) {
  set_time_limit(120s)
  check_suggestions(seed)
}

const second_day = 27 * 3600

test "the suggestions clear both days of a plan that runs past 27:00" (seed: u32) {
  set_time_limit(120s)
  check_suggestions(seed, start: second_day - 10 * 60)
}

// In the first three plans, one for each passing order, two of the first choices are needless.
test "every needless cancellation is taken back" {
  check_suggestions(each(180, 661, 1976, 28, 143))
}

fn check_suggestions(seed: u32, start: Int = 0) {
  plan = Plan.parse(random_plans.plan_text(seed, start))
  group = 1 + Int(seed) % 3
  proposal = suggest(plan, group)

  var remaining = copy plan.roster
  named = proposal.cancellations.map(each => each.service)
  expect remaining.cancel_all(named) == proposal.cancellations
  rerun = simulation.run(plan, remaining, group)
  expect rerun == proposal.outcome
  expect rerun.runs.size == plan.services.size - proposal.canceled_count()
  audit.check_rules(plan, remaining, rerun)

  departures = plan.services.map(service => service.departure)
  for run in rerun.runs {
    its_day =
      departures.filter(time => (time < second_day) == (departures[run.service] < second_day))
    held = run.ledger.charges.filter(
      charge => charge.cause is not :late_start | :speed_limits | :schedule
    )
    if its_day.all(time => run.arrived() > time) and run.delay > plan.tolerance {
      expect held.sum(charge => charge.seconds) <= plan.tolerance
    }
  }

  for spared in proposal.cancellations {
    others = proposal.cancellations.filter(each => each != spared).map(each => each.service)
    fewer = try_canceling(plan, group, others)
    expect not backlog.clears(plan, fewer.outcome)
  }
}
