// The first search for cancellations, which tries each service alone. It leaves none out, since
// even a train that delays nobody changes whose turn it is.
import parallel
import ./backlog
import ./commitments
import ./passing { Group }
import ./plan { Plan }
import ./proposal { Proposal, may_cancel, try_canceling }

// A cancellation that would do, and what it costs. It doesn't keep the runs, since there may be one
// of these for every service.
data Way { service: Size, canceled_count: Int, total_delay: Int }

// Of the single cancellations that would do, the best takes the fewest services, then leaves the
// least delay, and then is booked first.
pub fn clear_at_once(plan: Plan, group: Group) -> Proposal? {
  claim if result is some(found) {
    backlog.clears(plan, found.outcome) and found.outcome.group == group
  }

  claim every service in plan.roster.services() {
    if try_canceling(plan, group, [service]) returns single
        and commitments.all_hold(plan, single.remaining)
        and backlog.clears(plan, single.outcome) {
      result is some(found) and found.canceled_count() <= single.canceled_count()
    }
  }

  trials = parallel.map(plan.roster.services(), service => try_alone(plan, group, service))
  ways = trials.filter_map(way => way)
  best =
    try ways.min_by(way => (way.canceled_count, way.total_delay, plan.booking_order(way.service)))
  try_canceling(plan, group, [best.service])
}

// Returns none unless canceling just this service is allowed, and clears every day.
fn try_alone(plan: Plan, group: Group, service: Size) -> Way? {
  if not may_cancel(plan, plan.roster, service) { return none }
  trial = try_canceling(plan, group, [service])
  if not backlog.clears(plan, trial.outcome) { return none }
  Way { service, canceled_count: trial.canceled_count(), total_delay: trial.outcome.total_delay() }
}
