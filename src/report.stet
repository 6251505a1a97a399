// The tables of the report. Each is a heading and its lines, and ends with a newline.
import unicode
import ./backlog
import ./delays { Cause }
import ./outcome { Outcome, Run }
import ./passing { order_name }
import ./plan { Plan }
import ./units { clock_text, distance_text, span_text }

pub fn introduction(plan: Plan) -> Text {
  line = plan.line
  from = distance_text(line.start_of(line.shared_from))
  to = distance_text(line.start_of(line.shared_to))
  services = plan.services.size.with_noun("service", "services")
  stations = "{line.first_station} to {line.second_station}"
  "{stations}: {distance_text(line.length())}, with one track from {from} to {to}, and {services}\n"
}

pub fn comparison(plan: Plan, outcomes: [Outcome]) -> Text {
  best = backlog.best(plan, outcomes)
  var rows: List<List<Text>> = [["Order", "Late trains", "Total delay", "Worst", "Backlog", ""]]
  for each in outcomes {
    late = each.runs.filter_map(run => if run.delay > 0 { run.delay } else { none })
    rows.push([
      order_name(each.group),
      "{late.size}",
      span_text(each.total_delay()),
      span_text(late.max() else 0),
      backlog_text(plan, each),
      if each.group == best.group { "<- best" } else { "" },
    ])
  }

  "PASSING ORDERS\n" + unicode.format_table(rows, [:left, :right, :right, :right])
}

fn backlog_text(plan: Plan, outcome: Outcome) -> Text {
  time = backlog.last_arrival(plan, outcome) else return "none"
  verdict = if backlog.clears(plan, outcome) { "clears at" } else { "overruns to" }
  "{verdict} {clock_text(time)}"
}

pub fn delay_table(plan: Plan, outcome: Outcome) -> Text {
  var rows: List<List<Text>> = [
    ["Service", "From", "Booked", "Left", "Due", "Arrived", "Delay", "Causes"],
  ]
  for run in outcome.runs.sorted_by(run => plan.services[run.service].departure) {
    service = plan.services[run.service]
    var row: List<Text> = [service.name, plan.line.origin(service.direction)]
    for time in [service.departure, run.departed, service.arrival, run.arrived()] {
      row.push(clock_text(time))
    }

    row.push(span_text(run.delay))
    rows.append(with_causes(plan, run, row))
  }

  table = unicode.format_table(rows, [:left, :left, :left, :left, :left, :left, :right, :right])
  "DELAYS ({order_name(outcome.group)})\n{table}"
}

// Each cause has a line, and the first shares the service's.
fn with_causes(plan: Plan, run: Run, row: List<Text>) -> List<List<Text>> {
  charges = run.ledger.charges
  if charges.is_empty() { return [row] }
  List.filled_by(charges.size, index => {
    start: List<Text> = if index == 0 { row } else { List.filled(row.size, "") }
    start + [span_text(charges[index].seconds), cause_text(plan, charges[index].cause)]
  })
}

fn cause_text(plan: Plan, cause: Cause) -> Text {
  match cause {
    :late_start => "late start"
    :inbound(other) => "waiting for its train off {plan.services[other].name}"
    :following(other) => "following {plan.services[other].name}"
    :opposing(other) => "opposing {plan.services[other].name}"
    :changeover(other) => "changeover after {plan.services[other].name}"
    :no_room(other) => "no room to clear behind {plan.services[other].name}"
    :speed_limits => "temporary speed limits"
    :schedule => "booked running time"
  }
}
