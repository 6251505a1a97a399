// Whether the backlog clears. It's made of the trains that other trains have made too late, since
// no passing order or cancellation can help with a late start or a speed limit.
import ./delays { lost_to_others }
import ./outcome { Outcome, Run }
import ./plan { Plan }

// How far a train's knock-on delay is beyond the tolerance, after any slack has been used.
fn excess(plan: Plan, run: Run) -> Int { min(run.delay, run.ledger.knock_on()) - plan.tolerance }

pub fn is_overdue(plan: Plan, run: Run) -> Bool {
  run.arrived() > plan.deadline(plan.services[run.service].day()) and excess(plan, run) > 0
}

pub fn clears(plan: Plan, outcome: Outcome) -> Bool {
  // It clears just if no train that others have made too late arrives after its own day's
  // deadline.
  claim result == every run in outcome.runs {
    run.departed + run.positions.size <= plan.deadline(plan.services[run.service].day())
      or run.delay <= plan.tolerance
      or lost_to_others(run.ledger.charges) <= plan.tolerance
  }

  not outcome.runs.any(run => is_overdue(plan, run))
}

pub fn overdue_count(plan: Plan, outcome: Outcome, day: Int) -> Int {
  outcome.runs.count(run => plan.services[run.service].day() == day and is_overdue(plan, run))
}

// Returns when the last train of a day's backlog arrives, or none if there never is one.
pub fn last_arrival(plan: Plan, outcome: Outcome, day: Int) -> Int? {
  outcome.runs
    .filter_map(run => {
      is_in_backlog = plan.services[run.service].day() == day and excess(plan, run) > 0
      if is_in_backlog { run.arrived() } else { none }
    })
    .max()
}

// The best order is one that clears, and then the one with the least delay. The first wins a tie.
pub fn best(plan: Plan, outcomes: [Outcome]) -> read Outcome {
  outcomes.min_by(each => (not clears(plan, each), each.total_delay()))
    else panic("no order was run")
}
