// Looks for a few cancellations that clear the backlog and keep every commitment. If no one
// cancellation would do, the search is greedy. It judges each candidate by running the whole
// timetable without it.
import parallel
import ./backlog
import ./commitments
import ./outcome { Outcome }
import ./passing { Group }
import ./plan { Plan }
import ./roster { Cancellation, Roster }
import ./simulation

// Some cancellations, the services that they leave, and how those then run.
pub data Proposal { cancellations: List<Cancellation>, remaining: Roster, outcome: Outcome }

// How many candidates are tried for each cancellation. More would be slower on a long timetable.
const shortlist_size = 24

pub fn Proposal.canceled_count(self) -> Int {
  claim result
    == @cancellations.size + @cancellations.count(each => each.return_working is not none)

  @cancellations.sum(each => each.service_count())
}

fn Proposal.choices(self) -> List<Size> { @cancellations.flat_map(each => each.services()) }

fn try_canceling(plan: Plan, group: Group, choices: [Size]) -> Proposal {
  claim result.outcome.group == group
  claim if choices.is_empty() { result.cancellations.is_empty() }

  var remaining = copy plan.roster
  cancellations = remaining.cancel_all(choices)
  Proposal { cancellations, remaining, outcome: simulation.run(plan, remaining, group) }
}

// Returns none if it finds no way to clear every day.
pub fn suggest(plan: Plan, group: Group) -> Proposal? {
  claim if result is some(found) { backlog.clears(plan, found.outcome) }
  claim if result is some(found) { found.outcome.group == group }
  claim if result is some(found) { commitments.all_hold(plan, found.remaining) }

  // If one allowed cancellation would clear every day, no more services go than it takes.
  claim every service in plan.roster.services() {
    if try_canceling(plan, group, [service]) returns single
        and commitments.all_hold(plan, single.remaining)
        and backlog.clears(plan, single.outcome) {
      result is some(found) and found.canceled_count() <= single.canceled_count()
    }
  }

  // Only a commitment can stand in the way.
  claim if plan.commitments.is_empty() { result is not none }

  start = try_canceling(plan, group, [])
  proposal = if backlog.clears(plan, start.outcome) {
    start
  } else {
    try (clear_at_once(plan, group) else clear_in_steps(plan, start))
  }

  if not commitments.are_kept(plan, proposal.remaining) {
    panic("a suggestion breaks a commitment")
  }

  proposal
}

// The best of the single cancellations that would do. That may be of any service, since even a
// train that delays nobody changes whose turn it is.
fn clear_at_once(plan: Plan, group: Group) -> Proposal? {
  claim if result is some(found) {
    backlog.clears(plan, found.outcome) and found.outcome.group == group
  }

  claim every service in plan.roster.services() {
    if try_canceling(plan, group, [service]) returns single
        and commitments.all_hold(plan, single.remaining)
        and backlog.clears(plan, single.outcome) {
      result is some(found) and found.canceled_count() <= single.canceled_count()
    }
  }

  ranks = parallel.map(plan.roster.services(), service => rank_alone(plan, group, service))
  (_, _, (_, best)) = try ranks.filter_map(rank => rank).min()
  try_canceling(plan, group, [best])
}

// The least is the best. Returns none unless canceling just this service is allowed, and clears.
fn rank_alone(plan: Plan, group: Group, service: Size) -> (Int, Int, (Int, Size))? {
  if not may_cancel(plan, plan.roster, service) { return none }
  trial = try_canceling(plan, group, [service])
  if not backlog.clears(plan, trial.outcome) { return none }
  (trial.canceled_count(), trial.outcome.total_delay(), plan.booking_order(service))
}

// This always ends, since each round cancels a service, and an empty timetable has no backlog.
fn clear_in_steps(plan: Plan, take start: Proposal) -> Proposal? {
  claim if result is some(found) { backlog.clears(plan, found.outcome) }
  claim if result is some(found) { found.outcome.group == start.outcome.group }
  claim if plan.commitments.is_empty() { result is not none }

  var proposal = start
  while not backlog.clears(plan, proposal.outcome) {
    candidates = ways_to_remove(plan, proposal.remaining, contributors(plan, proposal.outcome))
    proposal = try cancel_one_more(plan, proposal, shortlist(candidates))
  }

  // A later cancellation may have made an earlier one needless.
  while reinstate_one(plan, proposal) is some(smaller) { proposal = smaller }
  proposal
}

// Prefers a cancellation that finishes the job, and then the most delay saved for each service
// lost. Returns none if there are no candidates.
fn cancel_one_more(plan: Plan, proposal: Proposal, candidates: [Size]) -> Proposal? {
  claim if result is some(larger) { larger.outcome.group == proposal.outcome.group }
  claim (result is none) == candidates.is_empty()

  before = proposal.outcome
  scores = parallel.map(candidates, service => {
    trial = try_canceling(plan, before.group, proposal.choices() + [service])
    lost = trial.canceled_count() - proposal.canceled_count()
    (
      backlog.clears(plan, trial.outcome),
      (before.total_delay() - trial.outcome.total_delay()) / lost,
    )
  })

  best = try scores.find_max_by(score => score)
  try_canceling(plan, before.group, proposal.choices() + [candidates[best]])
}

// The allowed cancellations that would each remove one of these services.
fn ways_to_remove(plan: Plan, remaining: Roster, take unwanted: List<Size>) -> List<Size> {
  if plan.commitments.is_empty() { return unwanted }
  ways = parallel.map(unwanted, service => way_to_remove(plan, remaining, service))
  Set.of(ways.filter_map(way => way)).keys()
}

// A service that can't be canceled itself may still go as a return working.
fn way_to_remove(plan: Plan, remaining: Roster, service: Size) -> Size? {
  if may_cancel(plan, remaining, service) { return service }
  inbound = try remaining.inbound_of(service)
  if may_cancel(plan, remaining, inbound) { inbound } else { none }
}

fn may_cancel(plan: Plan, remaining: Roster, service: Size) -> Bool {
  var after = copy remaining
  _ = after.cancel_all([service])
  commitments.are_kept(plan, after)
}

// The overdue services, and all those whose delay reached them, in running order.
fn contributors(plan: Plan, outcome: Outcome) -> List<Size> {
  claim if backlog.clears(plan, outcome) returns is_clear { is_clear or not result.is_empty() }

  var culprits = Set<Size>(), found = List<Size>()
  for index, run in reverse outcome.runs {
    invariant if found.is_empty() {
      every later in outcome.runs[index..] { not backlog.is_overdue(plan, later) }
    }

    if not backlog.is_overdue(plan, run) and not culprits.has(run.service) { continue }
    found.push(run.service)
    culprits.extend(run.ledger.by_culprit().keys())
  }

  found.reversed()
}

// Picks evenly from a long list.
fn shortlist(services: [Size]) -> List<Size> {
  count = min(services.size, shortlist_size)
  List.filled_by(count, index => services[index * services.size / count])
}

fn reinstate_one(plan: Plan, proposal: Proposal) -> Proposal? {
  claim if result is some(smaller) { backlog.clears(plan, smaller.outcome) }
  claim if result is some(smaller) { smaller.outcome.group == proposal.outcome.group }

  choices = proposal.choices()
  for spared in proposal.cancellations {
    others = choices.filter(each => not spared.services().has(each))
    trial = try_canceling(plan, proposal.outcome.group, others)
    if backlog.clears(plan, trial.outcome) { return trial }
  }

  none
}
