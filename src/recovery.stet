// Suggests cancellations that clear the backlog and keep every commitment. One is enough if any one
// would do, and only otherwise are several sought.
import ./backlog
import ./commitments
import ./greedy_search { clear_in_steps }
import ./passing { Group }
import ./plan { Plan }
import ./proposal { Proposal, try_canceling }
import ./single_cancellation { clear_at_once }

// Returns none if it finds no way to clear every day.
pub fn suggest(plan: Plan, group: Group) -> Proposal? {
  claim if result is some(found) { backlog.clears(plan, found.outcome) }
  claim if result is some(found) { found.outcome.group == group }
  claim if result is some(found) { commitments.all_hold(plan, found.remaining) }

  // If one allowed cancellation would clear every day, no more services go than it takes.
  claim every service in plan.roster.services() {
    if try_canceling(plan, group, [service]) returns single
        and commitments.all_hold(plan, single.remaining)
        and backlog.clears(plan, single.outcome) {
      result is some(found) and found.canceled_count() <= single.canceled_count()
    }
  }

  // Only a commitment can stand in the way.
  claim if plan.commitments.is_empty() { result is not none }

  start = try_canceling(plan, group, [])
  proposal = if backlog.clears(plan, start.outcome) {
    start
  } else {
    try (clear_at_once(plan, group) else clear_in_steps(plan, start))
  }

  if not commitments.are_kept(plan, proposal.remaining) {
    panic("a suggestion breaks a commitment")
  }

  proposal
}
