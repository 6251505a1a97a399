// The part of the report that shows how delay passes from one service to another.
import unicode
import ./outcome { Outcome, Run }
import ./passing { order_name }
import ./plan { Plan }
import ./units { span_text }

// Delay that one service caused another.
data Link { culprit: Size, victim: Size, seconds: Int }

fn links_to(run: Run) -> List<Link> {
  run.ledger.by_culprit().map((culprit, seconds) => Link { culprit, victim: run.service, seconds })
}

// Starts at the worst knock-on delay, and follows each service's largest cause back to a train that
// nobody delayed. Returns the links in the order that they happened.
fn worst_chain(outcome: Outcome) -> List<Link> {
  worst = outcome.runs.max_by(run => run.ledger.knock_on()) else return []
  var chain = List<Link>(), victim = worst.service
  for run in reverse outcome.runs {
    if run.service != victim { continue }
    link = links_to(run).max_by(each => each.seconds) else break
    chain.push(link)
    victim = link.culprit
  }

  chain.reversed()
}

pub fn describe(plan: Plan, outcome: Outcome) -> Text {
  heading = "HOW DELAYS SPREAD ({order_name(outcome.group)})\n"
  chain = worst_chain(outcome)
  if chain.is_empty() { return heading + "No train delays another.\n" }

  var text =
    heading + culprit_table(plan, outcome) + "The worst knock-on delay, traced back to its start:\n"
  for link in chain {
    (culprit, victim) = (plan.services[link.culprit].name, plan.services[link.victim].name)
    text.add("  {culprit} cost {victim} {span_text(link.seconds)}\n")
  }

  text
}

fn culprit_table(plan: Plan, outcome: Outcome) -> Text {
  by_culprit = outcome.runs.flat_map(run => links_to(run)).group_by(link => link.culprit)
  var rows: List<List<Text>> = [["Service", "Received", "Passed on", "To"]]
  for run in outcome.runs {
    links = by_culprit.get(run.service) else continue
    rows.push([
      plan.services[run.service].name,
      span_text(run.ledger.knock_on()),
      span_text(links.sum(link => link.seconds)),
      links.map(link => "{plan.services[link.victim].name} {span_text(link.seconds)}").join(", "),
    ])
  }

  unicode.format_table(rows, [:left, :right, :right])
}
