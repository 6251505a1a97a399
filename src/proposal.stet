// What both searches for cancellations work with. Each judges a candidate by running the whole
// timetable without it.
import ./commitments
import ./outcome { Outcome }
import ./passing { Group }
import ./plan { Plan }
import ./roster { Cancellation, Roster }
import ./simulation

// Some cancellations, the services that they leave, and how those then run.
pub data Proposal { cancellations: List<Cancellation>, remaining: Roster, outcome: Outcome }

pub fn Proposal.canceled_count(self) -> Int {
  claim result
    == @cancellations.size + @cancellations.count(each => each.return_working is not none)

  @cancellations.sum(each => each.service_count())
}

pub fn Proposal.choices(self) -> List<Size> { @cancellations.flat_map(each => each.services()) }

pub fn try_canceling(plan: Plan, group: Group, choices: [Size]) -> Proposal {
  claim result.outcome.group == group
  claim if choices.is_empty() { result.cancellations.is_empty() }

  var remaining = copy plan.roster
  cancellations = remaining.cancel_all(choices)
  Proposal { cancellations, remaining, outcome: simulation.run(plan, remaining, group) }
}

pub fn may_cancel(plan: Plan, remaining: Roster, service: Size) -> Bool {
  var after = copy remaining
  _ = after.cancel_all([service])
  commitments.are_kept(plan, after)
}
