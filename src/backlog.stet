// Whether the backlog clears. It's made of the trains that other trains have made too late, since
// no passing order or cancellation can help with a late start or a speed limit.
import ./delays { lost_to_others }
import ./outcome { Outcome, Run }
import ./plan { Plan }

// How far a train's knock-on delay is beyond the tolerance, after any slack has been used.
fn excess(plan: Plan, run: Run) -> Int { min(run.delay, run.ledger.knock_on()) - plan.tolerance }

pub fn is_overdue(plan: Plan, run: Run) -> Bool {
  run.arrived() > plan.deadline(plan.day_of(run.service)) and excess(plan, run) > 0
}

// Either the train arrives by the deadline, or others haven't made it too late.
spec fn is_in_time(plan: Plan, run: Run, deadline: Int) -> Bool {
  run.departed + run.positions.size <= deadline
    or run.delay <= plan.tolerance
    or lost_to_others(run.ledger.charges) <= plan.tolerance
}

pub fn clears(plan: Plan, outcome: Outcome) -> Bool {
  // It clears just if every train is in time for its own day's deadline.
  claim result == every run in outcome.runs {
    is_in_time(plan, run, plan.deadline(plan.day_of(run.service)))
  }

  not outcome.runs.any(run => is_overdue(plan, run))
}

pub fn overdue_count(plan: Plan, outcome: Outcome, day: Int) -> Int {
  // A day clears just if all of its own trains are in time.
  claim (result == 0) == every run in outcome.runs {
    plan.day_of(run.service) != day or is_in_time(plan, run, plan.deadline(day))
  }

  outcome.runs.count(run => plan.day_of(run.service) == day and is_overdue(plan, run))
}

// Returns when the last train of a day's backlog arrives, or none if there never is one.
pub fn last_arrival(plan: Plan, outcome: Outcome, day: Int) -> Int? {
  outcome.runs
    .filter_map(run => {
      is_in_backlog = plan.day_of(run.service) == day and excess(plan, run) > 0
      if is_in_backlog { run.arrived() } else { none }
    })
    .max()
}
