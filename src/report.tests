import ./random_plans
import ./simulation

// Takes a verdict at its word: a train counts if it's over the tolerance by each measure named.
fn is_described_by(verdict: Str, plan: Plan, run: Run) -> Bool {
  names_knock_on = verdict.contains("knock-on delay")
  names_delay = verdict.replace("knock-on delay", "").contains("delay")
  run.arrived() > plan.deadline(plan.day_of(run.service))
    and (not names_knock_on or run.ledger.knock_on() > plan.tolerance)
    and (not names_delay or run.delay > plan.tolerance)
}

test "on any plan, a verdict counts just the trains that its words describe" (seed: u32) {
  plan = Plan.parse(random_plans.plan_text(seed))
  outcome = simulation.run(plan, plan.roster, 1 + Int(seed) % 3)
  verdict = suggestions(plan, outcome, none).lines()[1]
  count = outcome.runs.count(run => is_described_by(verdict, plan, run))
  expect verdict.contains(if count == 0 { "no train arrives" } else { ": {count} train" })
}
