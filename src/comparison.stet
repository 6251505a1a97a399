// Runs the timetable under each passing order, and chooses the best.
import parallel
import ./backlog
import ./commitments
import ./outcome { Outcome }
import ./passing { Group }
import ./plan { Plan }
import ./proposal { Proposal }
import ./recovery
import ./simulation

// The proposal is none if no cancellations were found for this order.
pub data Search { group: Group, proposal: Proposal? }

// If no order clears, the choice depends on what each would cancel, so there's a search for each.
pub type Finding = some_order_clears | none_clears(searches: List<Search>)

// The outcomes and any searches are in the order that the groups were given.
pub type Comparison {
  pub readonly outcomes: List<Outcome>,
  pub readonly finding: Finding,
  pub readonly best: Group,
}

pub fn Comparison.new(plan: Plan, groups: [Group]) -> Comparison {
  // No report is made of a timetable that breaks a commitment.
  proved require commitments.all_hold(plan, plan.roster)

  claim groups.has(result.best)

  // When no order clears, none has suggestions that cancel fewer services than the best one's.
  claim if every each in result.outcomes { not backlog.clears(plan, each) } {
    every group in groups {
      if recovery.suggest(plan, group) returns some(other)
          and result.search_or_reuse(plan, result.best) returns shown {
        shown is some(chosen) and chosen.canceled_count() <= other.canceled_count()
      }
    }
  }

  outcomes = parallel.map(groups, group => simulation.run(plan, plan.roster, group))
  finding: Finding = if outcomes.any(each => backlog.clears(plan, each)) {
    :some_order_clears
  } else {
    :none_clears(groups.map(group => Search { group, proposal: recovery.suggest(plan, group) }))
  }

  best = best_order(plan, outcomes, finding)
  Comparison { outcomes, finding, best }
}

// The best order is one that clears, or else one whose suggestions cancel the fewest services, if
// any were found. Of those, it leaves the least delay, and then it has the smaller groups.
fn best_order(plan: Plan, outcomes: [Outcome], finding: Finding) -> Group {
  if finding is :none_clears(searches) {
    found = searches.filter_map(search => search.proposal)
    cheapest =
      found.min_by(each => (each.canceled_count(), each.outcome.total_delay(), each.outcome.group))
    if cheapest is some(chosen) { return chosen.outcome.group }
  }

  best = outcomes.min_by(each => (not backlog.clears(plan, each), each.total_delay(), each.group))
    else panic("no order was run")
  best.group
}

pub fn Comparison.outcome(self, group: Group) -> read Outcome {
  @outcomes.first_where(each => each.group == group) else panic("that order wasn't run")
}

// Searches for an order's cancellations, which can take minutes, unless the comparison already has.
pub fn Comparison.search_or_reuse(self, plan: Plan, group: Group) -> Proposal? {
  match @finding {
    :some_order_clears => recovery.suggest(plan, group)
    :none_clears(searches) => {
      search = searches.first_where(each => each.group == group) else panic("that order wasn't run")
      search.proposal
    }
  }
}
