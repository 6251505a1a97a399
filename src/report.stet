// The tables of the report. Each is a heading and its lines, and ends with a newline.
import unicode
import ./backlog
import ./comparison { Comparison, Search }
import ./delays { Cause }
import ./outcome { Outcome, Run }
import ./passing { Group, order_name }
import ./plan { Plan }
import ./proposal { Proposal }
import ./roster { Cancellation }
import ./units { clock_text, distance_text, span_text }

pub fn introduction(plan: Plan, canceled: [Cancellation]) -> Text {
  line = plan.line
  from = distance_text(line.start_of(line.shared_from))
  to = distance_text(line.start_of(line.shared_to))
  services = plan.services.size.with_noun("service", "services")
  stations = "{line.first_station} to {line.second_station}"
  "{stations}: {distance_text(line.length())}, with one track from {from} to {to}, and {services}\n"
    + if canceled.is_empty() {
      ""
    } else {
      "With these changes:\n{cancellation_list(plan, canceled)}"
    }
}

pub fn order_tables(plan: Plan, orders: Comparison) -> Text {
  table = passing_orders(plan, orders.outcomes, orders.best)
  match orders.finding {
    :some_order_clears => table
    :none_clears(searches) => "{table}\n{with_cancellations(searches)}"
  }
}

fn passing_orders(plan: Plan, outcomes: [Outcome], best: Group) -> Text {
  var rows: List<List<Text>> = [["Order", "Late trains", "Total delay", "Worst", "Backlog", ""]]
  for each in outcomes {
    late = each.runs.filter_map(run => if run.delay > 0 { run.delay } else { none })
    rows.push([
      order_name(each.group),
      "{late.size}",
      span_text(each.total_delay()),
      span_text(late.max() else 0),
      backlog_text(plan, each),
      if each.group == best { "<- best" } else { "" },
    ])
  }

  "PASSING ORDERS\n" + unicode.format_table(rows, [:left, :right, :right, :right])
}

fn with_cancellations(searches: [Search]) -> Text {
  var rows: List<List<Text>> = [["Order", "Canceled", "Total delay"]]
  for search in searches {
    order = order_name(search.group)
    if search.proposal is some(found) {
      rows.push([order, "{found.canceled_count()}", span_text(found.outcome.total_delay())])
    } else {
      rows.push([order, "not found"])
    }
  }

  "WITH CANCELLATIONS\n" + unicode.format_table(rows, [:left, :right, :right])
}

fn backlog_text(plan: Plan, outcome: Outcome) -> Text {
  verdicts = plan.deadlines.keys().filter_map(day => verdict_on(plan, outcome, day))
  if verdicts.is_empty() { "none" } else { verdicts.join(", ") }
}

// Returns none for a day that has no backlog.
fn verdict_on(plan: Plan, outcome: Outcome, day: Int) -> Text? {
  time = try backlog.last_arrival(plan, outcome, day)
  label = if plan.has_several_days() { "day {day} " } else { "" }
  is_cleared = backlog.overdue_count(plan, outcome, day) == 0
  "{label}{if is_cleared { "clears at" } else { "overruns to" }} {clock_text(time)}"
}

pub fn delay_table(plan: Plan, outcome: Outcome) -> Text {
  var rows: List<List<Text>> = [
    ["Service", "From", "Booked", "Left", "Due", "Arrived", "Delay", "Causes"],
  ]
  for run in outcome.runs.sorted_by(run => plan.services[run.service].departure) {
    service = plan.services[run.service]
    var row: List<Text> = [service.name, plan.line.origin(service.direction)]
    for time in [service.departure, run.departed, service.arrival, run.arrived()] {
      row.push(clock_text(time))
    }

    row.push(span_text(run.delay))
    rows.append(with_causes(plan, run, row))
  }

  table = unicode.format_table(rows, [:left, :left, :left, :left, :left, :left, :right, :right])
  "DELAYS ({order_name(outcome.group)})\n{table}"
}

// Each cause has a line, and the first shares the service's.
fn with_causes(plan: Plan, run: Run, row: List<Text>) -> List<List<Text>> {
  charges = run.ledger.charges
  if charges.is_empty() { return [row] }
  List.filled_by(charges.size, index => {
    start: List<Text> = if index == 0 { row } else { List.filled(row.size, "") }
    start + [span_text(charges[index].seconds), cause_text(plan, charges[index].cause)]
  })
}

fn cause_text(plan: Plan, cause: Cause) -> Text {
  match cause {
    :late_start => "late start"
    :inbound(other) => "waiting for its train off {plan.services[other].name}"
    :following(other) => "following {plan.services[other].name}"
    :opposing(other) => "opposing {plan.services[other].name}"
    :changeover(other) => "changeover after {plan.services[other].name}"
    :no_room(other) => "no room to clear behind {plan.services[other].name}"
    :speed_limits => "temporary speed limits"
    :schedule => "booked running time"
  }
}

// `outcome` is the timetable as it stands, and `found` is with the suggested cancellations.
pub fn suggestions(plan: Plan, outcome: Outcome, found: Proposal?) -> Text {
  heading = "SUGGESTED CANCELLATIONS ({order_name(outcome.group)})\n"
  if backlog.clears(plan, outcome) {
    times = plan.deadlines.values().map(time => clock_text(time)).join(", ")
    deadline = if plan.has_several_days() { "its day's deadline ({times})" } else { times }
    return heading + "None, since no train arrives {too_late(plan, deadline)}.\n"
  }

  proposal = found
    else return heading
      + failing_days(plan, outcome)
      + "No cancellations were found that clear it and keep every commitment.\n"

  canceled = proposal.canceled_count().with_noun("service", "services")
  (before, after) = (span_text(outcome.total_delay()), span_text(proposal.outcome.total_delay()))
  heading
    + failing_days(plan, outcome)
    + cancellation_list(plan, proposal.cancellations)
    + "With {canceled} canceled it clears, and the total delay goes from {before} to {after}.\n"
    + "To try it, use {options_for(plan, proposal)}\n"
}

// Return workings are named too, since `--cancel` starts from the plan as written, where a service
// may have a different one.
fn options_for(plan: Plan, proposal: Proposal) -> Text {
  running = Set.of(proposal.remaining.services())
  gone = plan.booked_roster.services().filter(service => not running.has(service))
  var options = "--show {proposal.outcome.group}"
  for service in gone.sorted_by(service => plan.booking_order(service)) {
    name = plan.services[service].name
    options.add(if name.starts_with("-") { " --cancel={name}" } else { " --cancel {name}" })
  }

  options
}

fn failing_days(plan: Plan, outcome: Outcome) -> Text {
  var text = ""
  for day, deadline in plan.deadlines {
    overdue = backlog.overdue_count(plan, outcome, day)
    if overdue == 0 { continue }
    label = if plan.has_several_days() { " on day {day}" } else { "" }
    trains = overdue.with_noun("train arrives", "trains arrive")
    text.add("The backlog won't clear{label}: {trains} {too_late(plan, clock_text(deadline))}.\n")
  }

  text
}

fn too_late(plan: Plan, deadline: Str) -> Text {
  "after {deadline} with delay and knock-on delay both over {span_text(plan.tolerance)}"
}

fn cancellation_list(plan: Plan, cancellations: [Cancellation]) -> Text {
  var text = ""
  for each in cancellations.sorted_by(each => plan.services[each.service].departure) {
    origin = plan.line.origin(plan.services[each.service].direction)
    effect = if each.return_working is some(back) {
      "and its return working {service_text(plan, back)}"
    } else {
      "which has no return working, so its train is left at {origin}"
    }

    text.add("  Cancel {service_text(plan, each.service)}, {effect}.\n")
  }

  text
}

fn service_text(plan: Plan, index: Size) -> Text {
  service = plan.services[index]
  origin = plan.line.origin(service.direction)
  "{service.name} ({units.minute_text(service.departure)} from {origin})"
}
