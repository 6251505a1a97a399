// What holds of the suggestions, whichever search finds them.
import ./audit
import ./proposal { may_cancel }
import ./random_plans { Drawn, second_day }
import ./roster { Cancellation }
import ./samples { meeting, plan_with }
import ./simulation

pub fn suggested(plan: Plan, group: Group) -> Proposal {
  suggest(plan, group) else panic("no cancellations were found")
}

// `own` picks a service that the planner has canceled already, if that's allowed.
pub fn draw_committed(seed: u32, own: u8?) -> Drawn {
  var drawn = random_plans.draw(seed, :committed)
  service = Int(own else return drawn) % drawn.plan.services.size
  if may_cancel(drawn.plan, drawn.plan.roster, service) {
    _ = drawn.plan.roster.cancel_all([service])
  }

  drawn
}

test "nothing is canceled if the backlog clears" {
  plan = plan_with(meeting)
  expect suggested(plan, 1).cancellations.is_empty()
}

test "the slow train that blocks the line is canceled, with its return working" {
  plan = plan_with("""
    train crane length=200m speed=5km/h accel=0.1m/s2 brake=0.3m/s2
    service F down crane 07:40 returns=G
    service G up crane 09:10
    service U1 up railcar 08:05
    service U2 up railcar 08:10
    service D1 down railcar 08:20
    service D2 down railcar 08:25
    clear-by 08:35
    """)

  proposal = suggested(plan, each(1, 3))
  expect proposal.cancellations == [Cancellation { service: 0, return_working: 1 }]
  expect proposal.outcome.total_delay() == 0
}

test "on any plan, what's left can be run, and nobody is too late at the end" (seed: u32) {
  set_time_limit(120s)
  check_suggestions(random_plans.draw(seed))
}

test "the suggestions clear both days of a plan that runs past 27:00" (seed: u32) {
  set_time_limit(120s)
  check_suggestions(random_plans.draw(seed, :overnight))
}

test "the suggestions clear a plan with priority, by its rules" (seed: u32) {
  set_time_limit(120s)
  check_suggestions(random_plans.draw(seed, has_priority: true))
}

test "on any plan, suggestions keep its commitments, and one that would do isn't missed" (
  seed: u32,
  own: u8?,
) {
  set_time_limit(120s)
  Drawn { plan, group, .. } = draw_committed(seed, own)
  if suggest(plan, group) is some(proposal) { return check_proposal(plan, group, proposal) }

  for service in 0..plan.services.size {
    trial = try_canceling(plan, group, [service])
    expect not (commitments.are_kept(plan, trial.remaining) and backlog.clears(plan, trial.outcome))
  }
}

pub fn check_suggestions(drawn: Drawn) {
  Drawn { plan, group, .. } = drawn
  expect plan.roster.services().size == plan.services.size
  check_proposal(plan, group, suggested(plan, group))
}

fn check_proposal(plan: Plan, group: Group, proposal: Proposal) {
  var remaining = copy plan.roster
  named = proposal.cancellations.map(each => each.service)
  expect remaining.cancel_all(named) == proposal.cancellations
  expect remaining == proposal.remaining and commitments.are_kept(plan, remaining)
  rerun = simulation.run(plan, remaining, group)
  expect rerun == proposal.outcome
  expect rerun.runs.size == plan.roster.services().size - proposal.canceled_count()
  audit.check_rules(plan, remaining, rerun)

  departures = plan.services.map(service => service.departure)
  for run in rerun.runs {
    its_day =
      departures.filter(time => (time < second_day) == (departures[run.service] < second_day))
    knock_on = run.ledger.charges.filter(
      charge => charge.cause is not :late_start | :speed_limits | :schedule
    )
    if its_day.all(time => run.arrived() > time) and run.delay > plan.tolerance {
      expect knock_on.sum(charge => charge.seconds) <= plan.tolerance
    }
  }

  for spared in proposal.cancellations {
    others = proposal.cancellations.filter(each => each != spared).map(each => each.service)
    fewer = try_canceling(plan, group, others)
    expect not backlog.clears(plan, fewer.outcome)
  }
}
