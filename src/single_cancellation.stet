// The first search for cancellations, which tries each service alone. It leaves none out, since
// even a train that delays nobody changes whose turn it is.
import parallel
import ./backlog
import ./commitments
import ./passing { Group }
import ./plan { Plan }
import ./proposal { Proposal, may_cancel, try_canceling }

// The best of the single cancellations that would do.
pub fn clear_at_once(plan: Plan, group: Group) -> Proposal? {
  claim if result is some(found) {
    backlog.clears(plan, found.outcome) and found.outcome.group == group
  }

  claim every service in plan.roster.services() {
    if try_canceling(plan, group, [service]) returns single
        and commitments.all_hold(plan, single.remaining)
        and backlog.clears(plan, single.outcome) {
      result is some(found) and found.canceled_count() <= single.canceled_count()
    }
  }

  ranks = parallel.map(plan.roster.services(), service => rank_alone(plan, group, service))
  (_, _, (_, best)) = try ranks.filter_map(rank => rank).min()
  try_canceling(plan, group, [best])
}

// The least is the best. Returns none unless canceling just this service is allowed, and clears.
fn rank_alone(plan: Plan, group: Group, service: Size) -> (Int, Int, (Int, Size))? {
  if not may_cancel(plan, plan.roster, service) { return none }
  trial = try_canceling(plan, group, [service])
  if not backlog.clears(plan, trial.outcome) { return none }
  (trial.canceled_count(), trial.outcome.total_delay(), plan.booking_order(service))
}
