// A plan whose parts are known to fit together, so that every service in it can be run.
import ./commitments { Commitment, commitments_of }
import ./days
import ./draft { Draft, Numbered, ServiceEntry, blame, lacks }
import ./interlocking
import ./motion
import ./railway { Direction, Line, Stock }
import ./roster { Diagram, Roster, Working }
import ./route { Route }
import ./units { Seconds }

// How one kind of train runs in one direction when it has the line to itself. `clear_run` has its
// position after each second. `normal_seconds` is its time without the temporary limits.
pub data Journey { route: Route, clear_run: List<Int>, normal_seconds: Int }

// The departure and the arrival are the booked ones.
pub data Service {
  name: Text,
  direction: Direction,
  journey: Frozen<Journey>,
  departure: Int,
  arrival: Int,
  late_start: Seconds,
}

pub fn Service.kind(self) -> Str { @journey.route.stock.name }

// Everywhere else, a service is known by its index in `services`. A cancellation changes only
// `roster`, so it can't move a deadline.
pub data Plan {
  line: Line,
  services: List<Service>,
  roster: Roster,
  booked_roster: Roster,  // as written
  turnaround: Seconds,
  changeover: Seconds,
  tolerance: Seconds,
  deadlines: Map<Int, Int>,       // for each day that has services, in order
  commitments: List<Commitment>,  // in the order that they're written
}

const default_turnaround = 5 * 60
const default_changeover = 30
const default_tolerance = 10 * 60

pub fn Plan.parse(text: Str) -> Plan {
  given = Draft.parse(text)
  line = line_of(given)
  services = services_of(given, line)
  if services.is_empty() { fail lacks("a service") }
  booked_roster = roster_of(given.services)
  Plan {
    line,
    services,
    roster: booked_roster,
    booked_roster,
    turnaround: given.turnaround else default_turnaround,
    changeover: given.changeover else default_changeover,
    tolerance: given.tolerance else default_tolerance,
    deadlines: days.deadlines_of(services.map(service => service.departure), given.clear_by),
    commitments: commitments_of(given),
  }
}

pub fn Plan.find_service(self, name: Str) -> Size? {
  @services.find_where(service => service.name == name)
}

pub fn Plan.day_of(self, service: Size) -> Int { days.day_of(@services[service].departure) }

pub fn Plan.kind_of(self, service: Size) -> Str { @services[service].kind() }

// Sorts services by booked departure, and then as they're written.
pub fn Plan.booking_order(self, service: Size) -> (Int, Size) {
  (@services[service].departure, service)
}

pub fn Plan.deadline(self, day: Int) -> Int {
  @deadlines.get(day) else panic("a service's day has no deadline")
}

pub fn Plan.has_several_days(self) -> Bool { @deadlines.size > 1 }

fn line_of(given: Draft) -> Line {
  first_station = given.first_station else fail lacks("a 'from' station")
  second_station = given.second_station else fail lacks("a 'to' station")
  sections = given.sections
  shared_from =
    sections.find_where(entry => entry.value.is_shared) else fail lacks("a shared section")
  var shared_to = shared_from
  for index, entry in sections {
    if not entry.value.is_shared { continue }
    if index > shared_to {
      fail blame(entry, "the shared sections have to be next to each other")
    }

    shared_to = index + 1
  }

  if shared_from == 0 or shared_to == sections.size {
    fail lacks("a double-track section at each end, where trains can wait and pass")
  }

  line = Line {
    first_station,
    second_station,
    sections: sections.map(entry => entry.value.section),
    shared_from,
    shared_to,
    gradients: given.gradients.map(entry => entry.value),
    limits: given.limits.map(entry => entry.value),
  }

  check_extents(given, line.length())
  line
}

fn check_extents(given: Draft, length: Int) {
  too_far = "the line ends at {units.distance_text(length)}"
  for limit in given.limits {
    if limit.value.to > length { fail blame(limit, too_far) }
  }

  gradients = given.gradients.sorted_by(entry => entry.value.from)
  for index, gradient in gradients {
    if gradient.value.to > length { fail blame(gradient, too_far) }
    if index > 0 and gradient.value.from < gradients[index - 1].value.to {
      fail blame(gradient, "this overlaps the gradient on line {gradients[index - 1].line_number}")
    }
  }
}

// The kinds of train, with priority given to those that the plan names.
fn stocks_of(given: Draft) -> Map<Text, Stock> {
  var stocks = given.stocks
  for entry in given.priorities {
    name = entry.value
    edit stock = stocks.get(name) else fail blame(entry, "there's no train {name}")
    if stock.has_priority { fail blame(entry, "'priority' is given twice for {name}") }
    stock.has_priority = true
  }

  stocks
}

fn services_of(given: Draft, line: Line) -> List<Service> {
  stocks = stocks_of(given)
  var journeys = Map<(Text, Direction), Frozen<Journey>>(), services = List<Service>()
  for entry in given.services {
    ServiceEntry { name, direction, departure, late_start, .. } = entry.value
    stock =
      stocks.get(entry.value.stock) else fail blame(entry, "there's no train {entry.value.stock}")
    journey = journeys.get_or_insert_by(
      (stock.name, direction),
      () => Frozen.of(journey_of(entry, line, stock)),
    )
    arrival = entry.value.arrival else (departure + journey.normal_seconds)
    if arrival <= departure { fail blame(entry, "{name} has to arrive after it departs") }
    services.push(Service { name, direction, journey, departure, arrival, late_start })
  }

  services
}

fn journey_of(entry: Numbered<ServiceEntry>, line: Line, stock: Stock) -> Journey {
  direction = entry.value.direction
  train = "going {direction.name}, train {stock.name}"
  signals = line.signals(direction)
  if interlocking.berth_at(signals, signals.last(), stock.length) is none {
    fail blame(entry, "{train} is too long to stand clear beyond the shared track")
  }

  {
    restricted = Route(line, stock, direction)
    normal = Route(Line { ..line, limits: [] }, stock, direction)
    Journey {
      clear_run: motion.clear_run(restricted),
      normal_seconds: motion.clear_run(normal).size,
      route: restricted,
    }
  } catch too_steep {
    (action, place) = match too_steep {
      :to_start(at) => ("start on the climb", at)
      :to_stop(at) => ("stop on the descent", at)
    }

    fail blame(entry, "{train} couldn't {action} at {units.distance_text(place)}")
  }
}

// Returns each service's return working.
fn return_workings(entries: [Numbered<ServiceEntry>]) -> List<Size?> {
  var by_name = Map<Text, Size>()
  for index, entry in entries {
    name = entry.value.name
    if by_name.has(name) { fail blame(entry, "there's already a service {name}") }
    by_name[name] = index
  }

  var returns: List<Size?> = List.filled(entries.size, none)
  for index, entry in entries {
    name = entry.value.returns_as else continue
    next = by_name.get(name) else fail blame(entry, "there's no service {name}")
    if returns.has(next) {
      fail blame(entry, "another service already returns as {name}")
    }

    if mismatch(entry.value, entries[next].value) is some(need) {
      fail blame(entry, "the return working {name} has to {need}")
    }

    returns[index] = next
  }

  returns
}

// Since a return working departs later, no chain of them can be a loop.
fn mismatch(outward: ServiceEntry, back: ServiceEntry) -> Text? {
  if back.direction == outward.direction { return "run the other way" }
  if back.stock != outward.stock { return "use the same kind of train" }
  if back.departure <= outward.departure { return "depart after {outward.name}" }
  none
}

fn roster_of(entries: [Numbered<ServiceEntry>]) -> Roster {
  returns = return_workings(entries)
  var diagrams = List<Diagram>()
  for first, entry in entries {
    if returns.has(first) { continue }
    var diagram = Diagram(entry.value.direction), next: Size? = first
    while next is some(service) {
      diagram.add(Working { service, direction: entries[service].value.direction })
      next = returns[service]
    }

    diagrams.push(diagram)
  }

  Roster { diagrams }
}
