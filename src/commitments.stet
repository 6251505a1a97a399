// What the planner has promised, whatever is canceled. A commitment is judged on the roster that's
// left, so it doesn't matter who canceled a service, or whether it went as a return working.
part assurances

import ./days
import ./draft { CommitmentEntry, Draft, Keyword, Numbered, blame }
import ./plan { Plan }
import ./railway { Direction }
import ./roster { Diagram, Roster }
import ./timetable { Service }
import ./units { Seconds }

pub type Rule = keep(service: Size) | gap(kind: Text, longest: Seconds) | balance(kind: Text)

// `title` is the first two words of the statement, for messages.
pub data Commitment { line_number: Int, title: Text, rule: Rule }

// Returns a plan's commitments in the order that they're written.
pub fn commitments_of(given: Draft) -> List<Commitment> {
  var made = List<Commitment>(), seen = Set<(Keyword, Text)>()
  for entry in given.commitments {
    (keyword, name) = (entry.value.promise.keyword(), entry.value.name)
    if seen.has((keyword, name)) {
      fail blame(entry, "'{keyword.word}' is given twice for {name}")
    }

    seen.add((keyword, name))
    title = "{keyword.word} {name}"
    made.push(Commitment { line_number: entry.line_number, title, rule: rule_of(given, entry) })
  }

  made
}

fn rule_of(given: Draft, entry: Numbered<CommitmentEntry>) -> Rule {
  name = entry.value.name
  match entry.value.promise {
    :keep => {
      service = given.services.find_where(each => each.value.name == name)
        else fail blame(entry, "there's no service {name}")
      :keep(service)
    }
    :gap(_) | :balance if not given.stocks.has(name) => fail blame(entry, "there's no train {name}")
    :gap(longest) => :gap(name, longest)
    :balance => :balance(name)
  }
}

pub fn first_broken(plan: Plan, remaining: Roster) -> read Commitment? {
  claim (result is none) == all_hold(plan, remaining)
  claim if result is some(broken) {
    any index, commitment in plan.commitments {
      commitment == broken
        and not broken.rule.holds(plan, remaining)
        and every earlier in plan.commitments[..index] { earlier.rule.holds(plan, remaining) }
    }
  }

  running = Set.of(remaining.services())
  plan.commitments.first_where(each => not each.rule.is_kept(plan, remaining, running))
}

pub fn are_kept(plan: Plan, remaining: Roster) -> Bool {
  claim result == all_hold(plan, remaining)

  first_broken(plan, remaining) is none
}

fn Rule.is_kept(self, plan: Plan, remaining: Roster, running: Set<Size>) -> Bool {
  proved require every service: Size { running.has(service) == remaining.works(service) }
  claim result == @holds(plan, remaining)

  match self {
    :keep(service) => running.has(service)
    :gap(kind, longest) => keeps_gap(plan, running, kind, longest)
    :balance(kind) => keeps_balance(plan, remaining, kind)
  }
}

fn keeps_gap(plan: Plan, running: Set<Size>, kind: Str, longest: Seconds) -> Bool {
  for service in 0..plan.services.size {
    if running.has(service) or plan.kind_of(service) != kind { continue }
    gap = gap_around(plan, running, service) else return false
    if gap > longest { return false }
  }

  true
}

// The time between the nearest services that are like the canceled one, if there's one each side.
fn gap_around(plan: Plan, running: Set<Size>, canceled: Size) -> Int? {
  claim if result is some(gap) {
    any before in running {
      any after in running { span_over(plan, canceled, before, after) == gap }
    }
  }

  claim every before in running {
    every after in running {
      if span_over(plan, canceled, before, after) is some(span) {
        result is some(gap) and gap <= span
      }
    }
  }

  time = plan.services[canceled].departure
  times = running
    .filter(other => is_alike(plan, canceled, other))
    .map(other => plan.services[other].departure)
  before = try times.filter(other => other <= time).max()
  after = try times.filter(other => other >= time).min()
  after - before
}

fn is_alike(plan: Plan, service: Size, other: Size) -> Bool {
  plan.services[service].direction == plan.services[other].direction
    and plan.day_of(service) == plan.day_of(other)
    and plan.kind_of(service) == plan.kind_of(other)
}

fn keeps_balance(plan: Plan, remaining: Roster, kind: Str) -> Bool {
  claim result == balance_holds(plan, remaining, kind)

  for train, booked in plan.booked_roster.diagrams {
    if not booked.workings.any(working => plan.kind_of(working.service) == kind) { continue }
    for day, _ in plan.deadlines {
      if direction_after(plan, remaining.diagrams[train], day)
          != direction_after(plan, booked, day) {
        return false
      }
    }
  }

  true
}

// Where a train is after a day's services, as the direction that it would next leave in.
fn direction_after(plan: Plan, diagram: Diagram, day: Int) -> Direction {
  claim result == station_after(plan, diagram, day)

  last = diagram.workings.last_where(working => plan.day_of(working.service) <= day)
    else return diagram.outward
  last.direction.opposite()
}
