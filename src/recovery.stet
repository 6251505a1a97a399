// Looks for a few cancellations that clear the backlog. The search is greedy, and judges each
// candidate by running the whole timetable without it.
import parallel
import ./backlog
import ./outcome { Outcome }
import ./passing { Group }
import ./plan { Plan }
import ./roster { Cancellation }
import ./simulation

// Some cancellations, and how the other services then run.
pub data Proposal { cancellations: List<Cancellation>, outcome: Outcome }

// How many candidates are tried for each cancellation. More would be slower on a long timetable.
const shortlist_size = 24

pub fn Proposal.canceled_count(self) -> Int { @cancellations.sum(each => each.service_count()) }

fn Proposal.choices(self) -> List<Size> { @cancellations.flat_map(each => each.services()) }

fn try_canceling(plan: Plan, group: Group, choices: [Size]) -> Proposal {
  claim result.outcome.group == group

  var remaining = copy plan.roster
  cancellations = remaining.cancel_all(choices)
  Proposal { cancellations, outcome: simulation.run(plan, remaining, group) }
}

// This always ends, since each round cancels a service, and an empty timetable has no backlog.
pub fn suggest(plan: Plan, group: Group) -> Proposal {
  claim backlog.clears(plan, result.outcome)
  claim result.outcome.group == group

  var proposal = try_canceling(plan, group, [])
  while not backlog.clears(plan, proposal.outcome) { proposal = cancel_one_more(plan, proposal) }

  // A later cancellation may have made an earlier one needless.
  while reinstate_one(plan, proposal) is some(smaller) { proposal = smaller }
  proposal
}

// Prefers a cancellation that finishes the job, and then the most delay saved for each service
// lost.
fn cancel_one_more(plan: Plan, proposal: Proposal) -> Proposal {
  claim result.outcome.group == proposal.outcome.group

  before = proposal.outcome
  candidates = shortlist(contributors(plan, before))
  scores = parallel.map(candidates, service => {
    trial = try_canceling(plan, before.group, proposal.choices() + [service])
    lost = trial.canceled_count() - proposal.canceled_count()
    (
      backlog.clears(plan, trial.outcome),
      (before.total_delay() - trial.outcome.total_delay()) / lost,
    )
  })

  best = scores.find_max_by(score => score) else panic("a backlog has no trains in it")
  try_canceling(plan, before.group, proposal.choices() + [candidates[best]])
}

// The overdue services, and all those whose delay reached them, in running order.
fn contributors(plan: Plan, outcome: Outcome) -> List<Size> {
  var culprits = Set<Size>(), found = List<Size>()
  for run in reverse outcome.runs {
    if not backlog.is_overdue(plan, run) and not culprits.has(run.service) { continue }
    found.push(run.service)
    culprits.extend(run.ledger.by_culprit().keys())
  }

  found.reversed()
}

// Picks evenly from a long list.
fn shortlist(services: [Size]) -> List<Size> {
  count = min(services.size, shortlist_size)
  List.filled_by(count, index => services[index * services.size / count])
}

fn reinstate_one(plan: Plan, proposal: Proposal) -> Proposal? {
  claim if result is some(smaller) { backlog.clears(plan, smaller.outcome) }
  claim if result is some(smaller) { smaller.outcome.group == proposal.outcome.group }

  choices = proposal.choices()
  for spared in proposal.cancellations {
    others = choices.filter(each => not spared.services().has(each))
    trial = try_canceling(plan, proposal.outcome.group, others)
    if backlog.clears(plan, trial.outcome) { return trial }
  }

  none
}
