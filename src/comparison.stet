// Runs the timetable under each passing order, and chooses the best.
import parallel
import ./backlog
import ./commitments
import ./outcome { Outcome }
import ./passing { Group }
import ./plan { Plan }
import ./proposal { Proposal }
import ./recovery
import ./simulation

// The proposal is none if no cancellations were found for this order.
pub data Search { group: Group, proposal: Proposal? }

// There's a search for each order if the choice depends on them, and otherwise for none.
pub data Comparison { outcomes: List<Outcome>, searches: List<Search> }

// The groups are in rising order, so that the smaller wins a tie.
pub fn Comparison.new(plan: Plan, groups: [Group]) -> Comparison {
  // No report is made of a timetable that breaks a commitment.
  proved require commitments.all_hold(plan, plan.roster)

  // When no order clears, none has suggestions that cancel fewer services than the best one's.
  claim if every each in result.outcomes { not backlog.clears(plan, each) } {
    every group in groups {
      if recovery.suggest(plan, group) returns some(other)
          and result.best(plan) returns best
          and result.proposal(plan, best) returns shown {
        shown is some(chosen) and chosen.canceled_count() <= other.canceled_count()
      }
    }
  }

  outcomes = parallel.map(groups, group => simulation.run(plan, plan.roster, group))
  if outcomes.any(each => backlog.clears(plan, each)) {
    return Comparison { outcomes, searches: [] }
  }

  searches = groups.map(group => Search { group, proposal: recovery.suggest(plan, group) })
  Comparison { outcomes, searches }
}

pub fn Comparison.best(self, plan: Plan) -> Group {
  found = @searches.filter_map(search => search.proposal)
  cheapest = found.min_by(each => (each.canceled_count(), each.outcome.total_delay()))
    else return backlog.best(plan, @outcomes).group
  cheapest.outcome.group
}

pub fn Comparison.outcome(self, group: Group) -> read Outcome {
  @outcomes.first_where(each => each.group == group) else panic("that order wasn't run")
}

// Searches now, unless that has been done already.
pub fn Comparison.proposal(self, plan: Plan, group: Group) -> Proposal? {
  search =
    @searches.first_where(each => each.group == group) else return recovery.suggest(plan, group)
  search.proposal
}
