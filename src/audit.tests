// Checks an outcome against the rules, from where the trains were each second. It shares no logic
// with the interlocking, the routes or the motion.
import ./delays { Cause }
import ./outcome { Outcome, Run }
import ./plan { Plan }
import ./railway { Direction, Line, Stock }
import ./roster { Roster }

// A stretch of the line, measured from the first station.
data Extent { low: Int, high: Int }

fn Extent.overlap(self, other: Extent) -> Int {
  max(min(@high, other.high) - max(@low, other.low), 0)
}

data Trace { run: read Run, direction: Direction, stock: Stock, line_length: Int }

fn Trace.position(self, time: Int) -> Int {
  elapsed = min(time - @run.departed, @run.positions.size)
  if elapsed <= 0 { 0 } else { @run.positions[elapsed - 1] }
}

fn Trace.speed(self, time: Int) -> Int { @position(time) - @position(time - 1) }

// All the track that the train touched between two times.
fn Trace.swept(self, from: Int, to: Int) -> Extent {
  (tail, front) = (@position(from) - @stock.length, @position(to))
  match @direction {
    :down => Extent { low: tail, high: front }
    :up => Extent { low: @line_length - front, high: @line_length - tail }
  }
}

fn Trace.touches(self, time: Int, extent: Extent) -> Bool {
  @swept(time - 1, time).overlap(extent) > 0
}

fn sections_extent(line: Line, from: Int, to: Int) -> Extent {
  lengths = line.sections.map(section => Int(section.length))
  Extent { low: lengths[..from].sum(), high: lengths[..to].sum() }
}

pub fn check_rules(plan: Plan, roster: Roster, outcome: Outcome) {
  line_length = sections_extent(plan.line, 0, plan.line.sections.size).high
  var traces = List<Trace>()
  for run in outcome.runs {
    service = plan.services[run.service]
    traces.push(Trace {
      run,
      direction: service.direction,
      stock: service.journey.route.stock,
      line_length,
    })
  }

  check_sections(plan.line, traces)
  for index, each in traces {
    check_room(plan.line, traces[..index], each)
    check_turn(plan.line, traces[..index], each, outcome.group)
    check_motion(plan.line, each)
    check_causes(plan, outcome.runs[..index], each.run)
  }

  check_workings(plan, roster, outcome)
}

fn check_sections(line: Line, traces: [Trace]) {
  sections = List.filled_by(line.sections.size, index => sections_extent(line, index, index + 1))
  single = sections_extent(line, line.shared_from, line.shared_to)
  start = traces.map(each => each.run.departed).min() else 0
  for time in start..=(traces.map(each => each.run.arrived()).max() else 0) {
    out = traces.filter(each => each.run.departed < time <= each.run.arrived())
    for index, section in sections {
      inside = out.filter(each => each.touches(time, section))
      if line.shared_from <= index < line.shared_to { expect inside.size <= 1 }
      for track in Direction.all { expect inside.count(each => each.direction == track) <= 1 }
      expect inside.all(each => each.speed(time) <= line.sections[index].speed)
    }

    sharing = out.filter(each => each.touches(time, single))
    expect sharing.all(each => each.direction == sharing[0].direction)
  }
}

// If the far station took no more trains, those that have been admitted could all stand clear.
fn check_room(line: Line, earlier: [Trace], train: Trace) {
  var beyond = match train.direction {
    :down => copy line.sections[line.shared_to..]
    :up => line.sections[..line.shared_from].reversed()
  }

  ahead = earlier.filter(
    each => each.direction == train.direction and each.run.arrived() > train.run.admitted
  )
  for each in ahead + [train] {
    var room = 0
    while room < each.stock.length { room += (beyond.pop() else panic("there's no room")).length }
  }

  expect not train.touches(
    train.run.admitted,
    sections_extent(line, line.shared_from, line.shared_to),
  )
}

// A train that stands at the entry signal sees at most one group go ahead of it, and after that
// only trains with priority over it. If it has priority, it sees no ordinary train go.
fn check_turn(line: Line, earlier: [Trace], train: Trace, group: Int) {
  single = sections_extent(line, line.shared_from, line.shared_to)
  entry = if train.direction is :down { single.low } else { train.line_length - single.high }
  for index, other in earlier.filter(each => train.position(each.run.admitted) == entry) {
    expect index < group or (other.stock.has_priority and not train.stock.has_priority)

    // A train that has only just reached the signal may not have asked yet.
    if train.stock.has_priority and train.speed(other.run.admitted) == 0 {
      expect other.stock.has_priority
    }
  }
}

fn check_motion(line: Line, train: Trace) {
  expect train.position(train.run.arrived()) == train.line_length + train.stock.length
  for time in train.run.departed..train.run.arrived() {
    (before, after) = (train.speed(time), train.speed(time + 1))
    expect 0 <= after <= train.stock.top_speed
    for limit in line.limits {
      applies = limit.direction is none or limit.direction == train.direction
      if applies and train.touches(time + 1, Extent { low: limit.from, high: limit.to }) {
        expect after <= limit.speed
      }
    }

    // The program rounds gravity twice, each time by less than 1 mm/s².
    effort = F64(after - before) + gravity_on(line, train, time)
    expect -F64(train.stock.braking + 2) <= effort <= F64(train.stock.acceleration + 2)
    if train.stock.power is some(power) { expect (effort - 2.0) * F64(before) <= F64(power * 1000) }
  }
}

fn gravity_on(line: Line, train: Trace, time: Int) -> F64 {
  body = train.swept(time, time)
  rise =
    line.gradients.sum(each => body.overlap(Extent { low: each.from, high: each.to }) * each.grade)
  drag = 0.009807 * F64(rise) / F64(train.stock.length)
  if train.direction is :down { drag } else { -drag }
}

fn check_causes(plan: Plan, earlier: [Run], run: Run) {
  charges = run.ledger.charges
  booked = plan.services[run.service]
  expect charges.sum(charge => charge.seconds) == run.arrived() - booked.arrival

  // The program charges whatever is left over to the schedule, which could hide a missing cause.
  // By rounding, a train that was barely checked can beat a clear run, and that counts as slack.
  clear = booked.journey.clear_run.size
  limited = max(clear - booked.journey.normal_seconds, 0)
  allowed = booked.arrival - booked.departure
  expect charged_to(run, :schedule) == min(clear, run.positions.size) - limited - allowed
  expect charged_to(run, :speed_limits) == limited
  expect charged_to(run, :late_start) == booked.late_start
  for charge in charges {
    expect charge.seconds > 0 or charge.cause is :schedule
    culprit = charge.cause.culprit() else continue
    expect earlier.any(other => other.service == culprit)
  }
}

fn charged_to(run: Run, cause: Cause) -> Int {
  run.ledger.charges.filter(charge => charge.cause == cause).sum(charge => charge.seconds)
}

fn check_workings(plan: Plan, roster: Roster, outcome: Outcome) {
  expect outcome.runs.size == roster.diagrams.sum(diagram => diagram.workings.size)
  for diagram in roster.diagrams {
    var available = 0
    for working in diagram.workings {
      run = outcome.runs.first_where(each => each.service == working.service)
        else panic("it didn't run")
      booked = plan.services[working.service]
      expect run.departed >= max(available, booked.departure + booked.late_start)
      available = run.arrived() + plan.turnaround
    }
  }
}
