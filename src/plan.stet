// A plan whose parts are known to fit together, so that every service in it can be run.
import ./commitments { Commitment, commitments_of }
import ./days { deadlines_of }
import ./draft { Draft }
import ./layout { line_of }
import ./railway { Line }
import ./return_workings { roster_of }
import ./roster { Roster }
import ./timetable { Service, services_of }
import ./units { Seconds }

// Everywhere else, a service is known by its index in `services`. A cancellation changes only
// `roster`, so it can't move a deadline.
pub data Plan {
  line: Line,
  services: List<Service>,
  roster: Roster,
  booked_roster: Roster,  // as written
  turnaround: Seconds,
  changeover: Seconds,
  tolerance: Seconds,
  deadlines: Map<Int, Int>,       // for each day that has services, in order
  commitments: List<Commitment>,  // in the order that they're written
}

const default_turnaround = 5 * 60
const default_changeover = 30
const default_tolerance = 10 * 60

// Of several mistakes, the one that's reported is the first that these steps find, even if another
// is on an earlier line. So their order matters.
pub fn Plan.parse(text: Str) -> Plan {
  given = Draft.parse(text)
  line = line_of(given)
  services = services_of(given, line)
  booked_roster = roster_of(given.services)
  deadlines = deadlines_of(services.map(service => service.departure), given.clear_by)
  commitments = commitments_of(given)
  Plan {
    line,
    services,
    roster: booked_roster,
    booked_roster,
    turnaround: given.turnaround else default_turnaround,
    changeover: given.changeover else default_changeover,
    tolerance: given.tolerance else default_tolerance,
    deadlines,
    commitments,
  }
}

pub fn Plan.find_service(self, name: Str) -> Size? {
  @services.find_where(service => service.name == name)
}

pub fn Plan.day_of(self, service: Size) -> Int { days.day_of(@services[service].departure) }

pub fn Plan.kind_of(self, service: Size) -> Str { @services[service].kind() }

// Sorts services by booked departure, and then as they're written.
pub fn Plan.booking_order(self, service: Size) -> (Int, Size) {
  (@services[service].departure, service)
}

pub fn Plan.deadline(self, day: Int) -> Int {
  @deadlines.get(day) else panic("a service's day has no deadline")
}

pub fn Plan.has_several_days(self) -> Bool { @deadlines.size > 1 }
