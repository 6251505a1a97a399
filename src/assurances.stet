// What each commitment means, and what that assures a passenger or a planner of. The code in
// commitments.stet is proved to agree.
part of commitments

pub spec fn all_hold(plan: Plan, remaining: Roster) -> Bool {
  every commitment in plan.commitments { commitment.rule.holds(plan, remaining) }
}

spec fn Rule.holds(self, plan: Plan, remaining: Roster) -> Bool {
  match self {
    :keep(service) => remaining.works(service)
    :gap(kind, longest) => gap_holds(plan, remaining, kind, longest)
    :balance(kind) => balance_holds(plan, remaining, kind)
  }
}

spec fn gap_holds(plan: Plan, remaining: Roster, kind: Str, longest: Int) -> Bool {
  every index, service in plan.services {
    if service.kind() == kind and not remaining.works(index) {
      is_covered(plan, remaining, index, longest)
    }
  }
}

spec fn is_covered(plan: Plan, remaining: Roster, canceled: Size, longest: Int) -> Bool {
  any before: Size {
    any after: Size {
      remaining.works(before)
        and remaining.works(after)
        and span_over(plan, canceled, before, after) is some(span)
        and span <= longest
    }
  }
}

// The time between two services that can stand in for the canceled one, if they're either side.
spec fn span_over(plan: Plan, canceled: Size, before: Size, after: Size) -> Int? {
  lost = try plan.services.get(canceled)
  first = try plan.services.get(before)
  second = try plan.services.get(after)
  if not (can_stand_in(first, lost) and can_stand_in(second, lost)) { return none }
  if first.departure <= lost.departure <= second.departure {
    second.departure - first.departure
  } else {
    none
  }
}

spec fn can_stand_in(other: Service, canceled: Service) -> Bool {
  other.kind() == canceled.kind()
    and other.direction == canceled.direction
    and days.day_of(other.departure) == days.day_of(canceled.departure)
}

spec fn balance_holds(plan: Plan, remaining: Roster, kind: Str) -> Bool {
  every train, booked in plan.booked_roster.diagrams {
    not is_of_kind(plan, booked, kind) or every day, _ in plan.deadlines {
      remaining.diagrams.get(train) is some(left)
        and station_after(plan, left, day) == station_after(plan, booked, day)
    }
  }
}

spec fn is_of_kind(plan: Plan, diagram: Diagram, kind: Str) -> Bool {
  any working in diagram.workings {
    plan.services.get(working.service) is some(service) and service.kind() == kind
  }
}

spec fn is_booked_by(plan: Plan, service: Size, day: Int) -> Bool {
  plan.services.get(service) is some(booked) and days.day_of(booked.departure) <= day
}

// A station is known by the direction that trains leave it in.
spec fn station_after(plan: Plan, diagram: Diagram, day: Int) -> Direction {
  last = diagram.workings.last_where(working => is_booked_by(plan, working.service, day))
  if last is some(working) { working.direction.opposite() } else { diagram.outward }
}

// Whichever service a passenger meant to take, one like it leaves that day, no earlier and within
// the gap. So there's always a last train home.
pub proof fn no_passenger_is_stranded(
  plan: Plan,
  remaining: Roster,
  wanted: Size,
  longest: Seconds,
) {
  require wanted < plan.services.size
  require gap_holds(plan, remaining, plan.services[wanted].kind(), longest)
  claim any index, next in plan.services {
    remaining.works(index)
      and can_stand_in(next, plan.services[wanted])
      and 0 <= next.departure - plan.services[wanted].departure <= longest
  }
}

// Once its services are over, a balanced train is where the roster would have left it.
pub proof fn no_train_is_stranded(plan: Plan, remaining: Roster, kind: Str, last_day: Int) {
  require balance_holds(plan, remaining, kind) and plan.deadlines.has(last_day)
  claim every train, booked in plan.booked_roster.diagrams {
    if is_of_kind(plan, booked, kind)
        and remaining.diagrams.get(train) is some(left)
        and is_done_by(plan, booked, last_day)
        and is_done_by(plan, left, last_day) {
      left.next_direction() == booked.next_direction()
    }
  }
}

spec fn is_done_by(plan: Plan, diagram: Diagram, day: Int) -> Bool {
  every working in diagram.workings { is_booked_by(plan, working.service, day) }
}
