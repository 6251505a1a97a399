// The search for several cancellations, when no one of them would do. It adds one at a time, so it
// may cancel more services than it has to, or miss a way altogether.
import parallel
import ./backlog
import ./outcome { Outcome }
import ./plan { Plan }
import ./proposal { Proposal, may_cancel, try_canceling }
import ./roster { Roster }

// How many candidates this search tries in each round. More would be slower on a long timetable.
const shortlist_size = 24

// This always ends, since each round cancels a service, and an empty timetable has no backlog.
pub fn clear_in_steps(plan: Plan, take start: Proposal) -> Proposal? {
  claim if result is some(found) { backlog.clears(plan, found.outcome) }
  claim if result is some(found) { found.outcome.group == start.outcome.group }
  claim if plan.commitments.is_empty() { result is not none }

  var proposal = start
  while not backlog.clears(plan, proposal.outcome) {
    candidates = ways_to_remove(plan, proposal.remaining, contributors(plan, proposal.outcome))
    proposal = try cancel_one_more(plan, proposal, shortlist(candidates))
  }

  // A later cancellation may have made an earlier one needless.
  while reinstate_one(plan, proposal) is some(smaller) { proposal = smaller }
  proposal
}

// Prefers a cancellation that finishes the job, and then the most delay saved for each service
// lost. Returns none if there are no candidates.
fn cancel_one_more(plan: Plan, proposal: Proposal, candidates: [Size]) -> Proposal? {
  claim if result is some(larger) { larger.outcome.group == proposal.outcome.group }
  claim (result is none) == candidates.is_empty()

  before = proposal.outcome
  scores = parallel.map(candidates, service => {
    trial = try_canceling(plan, before.group, proposal.choices() + [service])
    lost = trial.canceled_count() - proposal.canceled_count()
    (
      backlog.clears(plan, trial.outcome),
      (before.total_delay() - trial.outcome.total_delay()) / lost,
    )
  })

  best = try scores.find_max_by(score => score)
  try_canceling(plan, before.group, proposal.choices() + [candidates[best]])
}

// The allowed cancellations that would each remove one of these services.
fn ways_to_remove(plan: Plan, remaining: Roster, unwanted: [Size]) -> List<Size> {
  ways = parallel.map(unwanted, service => way_to_remove(plan, remaining, service))
  Set.of(ways.filter_map(way => way)).keys()
}

// A service that can't be canceled itself may still go as a return working.
fn way_to_remove(plan: Plan, remaining: Roster, service: Size) -> Size? {
  if may_cancel(plan, remaining, service) { return service }
  inbound = try remaining.inbound_of(service)
  if may_cancel(plan, remaining, inbound) { inbound } else { none }
}

// The overdue services, and all those whose delay reached them, in running order.
fn contributors(plan: Plan, outcome: Outcome) -> List<Size> {
  claim if backlog.clears(plan, outcome) returns is_clear { is_clear or not result.is_empty() }

  var culprits = Set<Size>(), found = List<Size>()
  for index, run in reverse outcome.runs {
    invariant if found.is_empty() {
      every later in outcome.runs[index..] { not backlog.is_overdue(plan, later) }
    }

    if not backlog.is_overdue(plan, run) and not culprits.has(run.service) { continue }
    found.push(run.service)
    culprits.extend(run.ledger.by_culprit().keys())
  }

  found.reversed()
}

// Picks evenly from a long list.
fn shortlist(services: [Size]) -> List<Size> {
  count = min(services.size, shortlist_size)
  List.filled_by(count, index => services[index * services.size / count])
}

// Puts back a cancellation that the others have made needless, if there is one. That can't break a
// commitment. `keep` and `gap` only gain from more services, and a `balance` holds just if each of
// its cancellations is a round trip within one day, so it holds for any fewer.
fn reinstate_one(plan: Plan, proposal: Proposal) -> Proposal? {
  claim if result is some(smaller) { backlog.clears(plan, smaller.outcome) }
  claim if result is some(smaller) { smaller.outcome.group == proposal.outcome.group }

  choices = proposal.choices()
  for spared in proposal.cancellations {
    others = choices.filter(each => not spared.services().has(each))
    trial = try_canceling(plan, proposal.outcome.group, others)
    if backlog.clears(plan, trial.outcome) { return trial }
  }

  none
}
