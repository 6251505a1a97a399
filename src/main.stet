// The command. This is the only module that reads a file or prints.
import cli
import io
import system
import ./chart
import ./commitments
import ./comparison { Comparison }
import ./passing { Group }
import ./plan { Plan }
import ./report
import ./roster { Cancellation }
import ./spread

// Runs a timetable through a stretch of single track, and compares passing orders.
data Options {
  plan: cli.File,
  groups: List<Group>,  // compare alternating with groups of N, in place of 2, 3 and 4
  show: Group?,  // give the details for groups of N (1 is alternating), in place of the best order
  cancel: List<Text>,  // leave out this service and its return working
  width: chart.Width = 64,  // draw the line N columns wide
  minutes: chart.Minutes = 2,  // draw N minutes in each row
}

Options is cli.Cli {
  plan as "PLAN", groups as "--group N", show as "--show N", cancel as "--cancel SERVICE"
}

// The report lists the orders with the smallest groups first.
fn Options.groups_to_compare(self) -> List<Group> {
  var groups: List<Group> = if @groups.is_empty() { [2, 3, 4] } else { @groups }
  groups.push(1)
  if @show is some(group) { groups.push(group) }
  groups.sort()
  groups.dedup()
  groups
}

data BadCancel { message: Text }

fn cancel(edit plan: Plan, names: [Text]) -> List<Cancellation> {
  claim if succeeds { commitments.all_hold(plan, plan.roster) }

  unwanted = names.map(name => {
    plan.find_service(name) else fail BadCancel { message: "there's no service {name} to cancel" }
  })

  canceled = plan.roster.cancel_all(unwanted)
  if commitments.first_broken(plan, plan.roster) is some(broken) {
    fail BadCancel { message: "--cancel breaks '{broken.title}' on line {broken.line_number}" }
  }

  canceled
}

fn study(take plan: Plan, options: Options) -> Text {
  canceled = cancel(edit plan, options.cancel)
  orders = Comparison(plan, options.groups_to_compare())
  shown = orders.outcome(options.show else orders.best)
  suggested = orders.search_or_reuse(plan, shown.group)
  parts = [
    report.introduction(plan, canceled),
    report.order_tables(plan, orders),
    chart.draw(plan, shown, chart.Scale { width: options.width, minutes: options.minutes }),
    report.delay_table(plan, shown),
    spread.describe(plan, shown),
    report.suggestions(plan, shown, suggested),
  ]

  parts.join("\n")
}

// Prints the message on standard error, with any control characters escaped, and returns the code.
fn complain(exit_code: u8, message: Str) -> u8 {
  io.report(exit_code, "singletrack: {system.unquoted_line(message)}")
}

fn main() -> u8 {
  options = cli.read<Options>("singletrack") catch e { return cli.report(e) }
  text = io.read_text(options.plan.path()) catch e { return complain(2, "{e}") }
  parsed = Plan.parse(text) catch mistake {
    place = if mistake.line_number is some(number) { ":{number}" } else { "" }
    return complain(1, "{options.plan.text()}{place}: {mistake.message}")
  }

  output = study(parsed, options) catch e { return complain(2, e.message) }
  io.with_stdout(add => add(output)) catch e { return complain(3, "the output is incomplete: {e}") }
  0
}
