// A slow, plain signaler that follows README.md and NOTES.md. It has no interlocking, queues or
// turn counter, and makes each decision afresh, from where the trains are and what has happened so
// far. It shares Train with the simulation, so it checks who moves when and who's blamed, but not
// the physics.
import ./delays { Cause, Ledger }
import ./outcome { Run }
import ./plan { Plan }
import ./railway { Direction, Line }
import ./roster { Roster }
import ./train { Train }

// A section, by the distances of its ends from a train's origin.
data Block { start: Int, end: Int, is_shared: Bool }

fn blocks_of(line: Line, direction: Direction) -> List<Block> {
  var blocks = List<Block>()
  for count in 0..line.sections.size {
    index = if direction is :down { count } else { line.sections.size - 1 - count }
    start = blocks.last()?.end else 0
    is_shared = line.shared_from <= index < line.shared_to
    blocks.push(Block { start, end: start + line.sections[index].length, is_shared })
  }

  blocks
}

// A train that's out on the line, and has been given its first `given` sections.
data Trip { service: Size, direction: Direction, length: Int, given: Int, train: Train }

fn Trip.tail(self) -> Int { @train.motion.position - @length }

data Event { service: Size, direction: Direction, time: Int }

data Model {
  plan: read Plan,
  roster: read Roster,
  group: Int,
  blocks: [List<Block>; 2],
  now: Int = 0,
  trips: List<Trip> = [],
  departures: List<Event> = [],
  requests: List<Event> = [],  // when each train first asked for the shared track
  admissions: List<Event> = [],
  clearances: List<Event> = [],
  runs: Map<Size, Run> = Map(),
}

pub fn runs(plan: Plan, roster: Roster, group: Int) -> List<Run> {
  blocks = [blocks_of(plan.line, :down), blocks_of(plan.line, :up)]
  var model = Model { plan, roster, group, blocks }
  while model.runs.size < roster.diagrams.sum(diagram => diagram.workings.size) {
    // Within a second, the down trains ask first.
    for direction in [Direction.down, Direction.up] {
      model.depart(direction)
      for index in 0..model.trips.size {
        if model.trips[index].direction == direction { model.signal(index) }
      }
    }

    model.move()
  }

  model.admissions.filter_map(event => model.runs.get(event.service))
}

fn Model.occupant(self, direction: Direction, section: Int) -> Size? {
  end = @blocks[Int(direction)][section].end
  @trips.first_where(
    trip => trip.direction == direction and section < trip.given and trip.tail() < end
  )?.service
}

// A service that hasn't left, and whose train is at its origin.
data Candidate { service: Size, ready: Int, inbound: Size? }

fn Model.candidates(self, direction: Direction) -> List<Candidate> {
  var found = List<Candidate>()
  for diagram in @roster.diagrams {
    index = diagram.workings.find_where(each => not @runs.has(each.service)) else continue
    service = diagram.workings[index].service
    booked = @plan.services[service]
    if booked.direction != direction or @trips.any(trip => trip.service == service) { continue }

    var candidate = Candidate {
      service,
      ready: booked.departure + booked.late_start,
      inbound: none,
    }

    if index > 0 and @runs.get(diagram.workings[index - 1].service) is some(inbound) {
      candidate.inbound = inbound.service
      candidate.ready = max(candidate.ready, inbound.arrived() + @plan.turnaround)
    }

    found.push(candidate)
  }

  found
}

fn Model.depart(edit self, direction: Direction) {
  next = @candidates(direction).min_by(each => (each.ready, each.service)) else return
  if next.ready > @now or @occupant(direction, 0) is not none { return }

  service = next.service
  booked = @plan.services[service]
  var ledger = Ledger()
  ledger.charge(:late_start, booked.late_start)
  if next.inbound is some(other) {
    ledger.charge(:inbound(other), next.ready - booked.departure - booked.late_start)
  }

  if @departures.last_where(event => event.direction == direction) is some(ahead) {
    ledger.charge(:following(ahead.service), @now - next.ready)
  }

  train = Train(service, booked.journey, @now, ledger, @blocks[Int(direction)][0].end)
  length = booked.journey.route.stock.length
  @trips.push(Trip { service, direction, length, given: 1, train })
  @departures.push(Event { service, direction, time: @now })
}

fn Model.signal(edit self, index: Int) {
  Trip { service, direction, .. } = @trips[index]
  while @trips[index].train.needs_next_section() {
    section = @trips[index].given
    block = @blocks[Int(direction)].get(section) else return @trips[index].train.authorize(none)
    is_entering = block.is_shared and @trips[index].train.admitted is none
    if is_entering and not @requests.any(event => event.service == service) {
      @requests.push(Event { service, direction, time: @now })
    }

    if @obstacle(@trips[index], is_entering) is some(cause) {
      return @trips[index].train.refuse(cause)
    }

    @trips[index].given += 1
    @trips[index].train.authorize(block.end)
    if is_entering {
      @trips[index].train.admitted = @now
      @admissions.push(Event { service, direction, time: @now })
    }
  }
}

// The first of the reasons why a train can't have its next section.
fn Model.obstacle(self, trip: Trip, is_entering: Bool) -> Cause? {
  if is_entering and @admissions.last() is some(latest) and latest.direction != trip.direction {
    if not @clearances.any(event => event.service == latest.service) {
      return :opposing(latest.service)
    }
  }

  if @occupant(trip.direction, trip.given) is some(ahead) { return :following(ahead) }
  if not is_entering { return none }

  previous = try @admissions.last()
  if @last_to_take_room(trip) is some(ahead) { return :no_room(ahead) }

  groups = @admissions.chunks_by(event => event.direction)
  is_group_full = groups[groups.size - 1].size >= @group
  turn = if is_group_full { previous.direction.opposite() } else { previous.direction }
  if @waiting_train(trip.direction.opposite()) is some(rival)
      and @rank(rival, turn) > @rank(trip.service, turn) {
    return :opposing(rival)
  }

  cleared = try @clearances.last_where(event => event.direction != trip.direction)
  if @now - cleared.time < @plan.changeover { :changeover(cleared.service) } else { none }
}

// Of two waiting trains, the higher goes first. Priority counts for more than the order's turn.
fn Model.rank(self, service: Size, turn: Direction) -> (Bool, Bool) {
  booked = @plan.services[service]
  (booked.journey.route.stock.has_priority, booked.direction == turn)
}

// Returns the train ahead, if those already admitted leave too few sections beyond the far end.
fn Model.last_to_take_room(self, trip: Trip) -> Size? {
  ahead =
    @trips.filter(each => each.direction == trip.direction and each.train.admitted is not none)
  var blocks = copy @blocks[Int(trip.direction)]
  for length in ahead.map(each => each.length) + [trip.length] {
    var room = 0
    while room < length and blocks.pop() is some(block) {
      if block.is_shared { return ahead[ahead.size - 1].service }
      room += block.end - block.start
    }
  }

  none
}

fn Model.waiting_train(self, direction: Direction) -> Size? {
  @requests.first_where(request => {
    request.direction == direction and not @admissions.any(each => each.service == request.service)
  })?.service
}

fn Model.move(edit self) {
  @now += 1
  for edit trip in @trips {
    last_shared = @blocks[Int(trip.direction)].last_where(block => block.is_shared)
      else panic("no section is shared")
    tail = trip.tail()
    trip.train.step()
    if tail < last_shared.end <= trip.tail() {
      @clearances.push(Event { service: trip.service, direction: trip.direction, time: @now })
    }
  }

  while @trips.find_where(trip => trip.train.has_arrived()) is some(index) {
    trip = @trips.remove(index)
    @runs[trip.service] = trip.train.into_run(@plan.services[trip.service])
  }
}
