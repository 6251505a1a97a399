// Runs a timetable under one passing order. In each second, trains ask for the sections that they
// need, and then they all move.
part safety

import ./delays { Cause, Ledger }
import ./interlocking { Hold, Interlocking, Refusal, Road }
import ./outcome { Outcome, Run }
import ./passing { Group, Turns }
import ./plan { Plan }
import ./railway { Direction, Line, Signals }
import ./roster { Roster }
import ./train { Train }

// A service whose train is at the origin, and when it can leave.
data Departure { service: Size, ready: Int, ledger: Ledger }

// When a service's tail left the shared track.
data Clearance { service: Size, time: Int }

// One direction's trains. `running` matches the holds of the interlocking's road, place for place.
type Side {
  at_origin: List<Departure> = [],  // in the order that they'll leave
  running: List<Train> = [],
  last_departed: Size? = none,
  last_clearance: Clearance? = none,
}

type Simulation {
  plan: read Plan,
  return_workings: Map<Size, Size> = Map(),
  interlocking: Interlocking,
  turns: Turns,
  sides: [Side; 2],
  runs: List<Run> = [],
  now: Int = 0,
}
  // The interlocking's signals are the line's, and every train is inside the sections that it
  // holds. safety.stet derives the safety rules from these.
  claim every direction: Direction {
    @plan.line.has_signals(direction, @interlocking.road(direction).signals)
  }
  claim every direction: Direction {
    protects(@interlocking.road(direction), @sides[Int(direction)].running)
  }

pub fn run(plan: Plan, roster: Roster, group: Group) -> Outcome {
  claim result.group == group

  var simulation = Simulation {
    plan,
    interlocking: Interlocking(plan.line),
    turns: Turns(group),
    sides: [Side {}, Side {}],
  }

  simulation.place_trains(roster)
  while simulation.next_busy_second() is some(second) {
    simulation.now = second
    simulation.step()
  }

  var runs = take simulation.runs
  runs.sort_by(each => each.admitted)
  Outcome { group, runs }
}

fn Simulation.side(self, direction: Direction) -> edit Side { @sides[Int(direction)] }

fn Simulation.place_trains(edit self, roster: Roster) {
  for diagram in roster.diagrams {
    for index, working in diagram.workings {
      if index == 0 {
        @queue(working.service, none)
      } else {
        @return_workings[diagram.workings[index - 1].service] = working.service
      }
    }
  }
}

// Puts a service in line at its origin. `inbound` is the one that has just brought its train in.
fn Simulation.queue(edit self, service: Size, inbound: Size?) {
  booked = @plan.services[service]
  var ledger = Ledger(), ready = booked.departure + booked.late_start
  ledger.charge(:late_start, booked.late_start)
  turned = @now + @plan.turnaround
  if inbound is some(other) and turned > ready {
    ledger.charge(:inbound(other), turned - ready)
    ready = turned
  }

  edit departures = @side(booked.direction).at_origin
  place = departures.partition_point(other => (other.ready, other.service) < (ready, service))
  departures.insert(place, Departure { service, ready, ledger })
}

// Returns none when every service has arrived.
fn Simulation.next_busy_second(self) -> Int? {
  if @sides.any(side => not side.running.is_empty()) { return @now }
  max(@now, try @sides.filter_map(side => side.at_origin.first()?.ready).min())
}

fn Simulation.step(edit self) {
  for direction in Direction.all {
    @depart(direction)
    for place in 0..@side(direction).running.size { @signal(direction, place) }
  }

  @now += 1
  for direction in Direction.all { @move(direction) }
}

fn Simulation.depart(edit self, direction: Direction) {
  next = @side(direction).at_origin.first() else return
  if next.ready > @now { return }
  journey = @plan.services[next.service].journey
  if not @interlocking.depart(direction, next.service, journey.route.stock.length) { return }

  now = @now
  stop = @interlocking.road(direction).signals.positions[1]
  edit side = @side(direction)
  var departure = side.at_origin.remove(0)
  if now > departure.ready {
    ahead = side.last_departed else panic("a train was kept at its origin on an empty line")
    departure.ledger.charge(:following(ahead), now - departure.ready)
  }

  side.last_departed = departure.service
  side.running.push(Train(departure.service, journey, now, departure.ledger, stop))
}

// Clears signals for a train, at the last moment that saves it from braking.
fn Simulation.signal(edit self, direction: Direction, place: Size) {
  while @side(direction).running[place].needs_next_section() {
    if @request_section(direction, place) is some(cause) {
      @side(direction).running[place].refuse(cause)
      return
    }
  }
}

// Gives a train its next section, or says why not.
fn Simulation.request_section(edit self, direction: Direction, place: Size) -> Cause? {
  require place < @interlocking.road(direction).holds.size

  // No ordinary train is admitted while one with priority is waiting at the other end.
  claim if (old self).is_at_entry(direction, place)
      and not (old self).trains(direction)[place].journey.route.stock.has_priority
      and (old self).has_priority_waiting(direction.opposite()) {
    result is not none and @interlocking == old @interlocking
  }

  signal = @interlocking.road(direction).holds[place].front
  if signal == @interlocking.road(direction).signals.last() {
    @side(direction).running[place].authorize(none)
    return none
  }

  is_entering = signal == @interlocking.road(direction).signals.entry
  if is_entering and @reason_to_refuse(direction, place) is some(cause) { return cause }
  if @interlocking.advance(direction, place) is some(refusal) { return cause_of(refusal) }

  if is_entering {
    @turns.admit(direction)
    @side(direction).running[place].admitted = @now
  }

  stop = @interlocking.road(direction).signals.positions[signal + 1]
  @side(direction).running[place].authorize(stop)
  none
}

// Whether a train's next section is the first of the shared track.
spec fn Simulation.is_at_entry(self, direction: Direction, place: Size) -> Bool {
  road = @interlocking.road(direction)
  road.holds.get(place) is some(hold) and hold.front == road.signals.entry
}

spec fn Simulation.has_priority_waiting(self, direction: Direction) -> Bool {
  any place, train in @trains(direction) {
    train.journey.route.stock.has_priority and train.is_refused() and @is_at_entry(direction, place)
  }
}

spec fn Simulation.is_waiting(self, direction: Direction, service: Size) -> Bool {
  signals = @interlocking.road(direction).signals
  any train in @trains(direction) {
    train.service == service
      and train.is_refused()
      and train.motion.stop() == signals.positions[signals.entry]
  }
}

// Why a train can't have the shared track yet. Of several reasons, a safety rule comes first.
fn Simulation.reason_to_refuse(self, direction: Direction, place: Size) -> Cause? {
  require place < @interlocking.road(direction).holds.size

  // Safety aside, a train only gives way to one that has been refused the shared track.
  claim if result is some(:opposing(rival)) and @interlocking.refusal(direction, place) is none {
    @is_waiting(direction.opposite(), rival)
  }

  // A train with priority never gives way to an ordinary one.
  claim if result is some(:opposing(_))
      and @interlocking.refusal(direction, place) is none
      and @trains(direction)[place].journey.route.stock.has_priority {
    @has_priority_waiting(direction.opposite())
  }

  if @interlocking.refusal(direction, place) is some(refusal) { return cause_of(refusal) }

  train = @side(direction).running[place]
  if @waiting_at_entry(direction.opposite()) is some(rival)
      and @turns.must_yield(direction, train.has_priority(), rival.has_priority()) {
    return :opposing(rival.service)
  }

  clearance = try @side(direction.opposite()).last_clearance
  if @now < clearance.time + @plan.changeover { :changeover(clearance.service) } else { none }
}

// Returns the train that has asked for the shared track, and hasn't been admitted yet.
fn Simulation.waiting_at_entry(self, direction: Direction) -> read Train? {
  road = @interlocking.road(direction)
  place = try road.holds.find_where(hold => hold.front == road.signals.entry)
  train = @side(direction).running[place]
  if train.is_refused() { train } else { none }
}

fn cause_of(refusal: Refusal) -> Cause {
  match refusal {
    :occupied(other) => :following(other)
    :opposed(other) => :opposing(other)
    :no_room(other) => :no_room(other)
  }
}

fn Simulation.move(edit self, direction: Direction) {
  // This moves on each second that the shared track is held, and stays when it's freed.
  if @interlocking.last_on_shared_track(direction) is some(service) {
    @side(direction).last_clearance = Clearance { service, time: @now }
  }

  for place, edit train in @sides[Int(direction)].running {
    train.step()
    @interlocking.release(direction, place, train.tail())
  }

  if @side(direction).running.first() is some(leader) and leader.has_arrived() {
    @arrive(direction)
  }
}

fn Simulation.arrive(edit self, direction: Direction) {
  service = @interlocking.road(direction).holds[0].service
  @interlocking.arrive(direction)
  train = @side(direction).running.remove(0)
  @runs.push(train.into_run(@plan.services[service]))
  if @return_workings.get(service) is some(next) { @queue(next, service) }
}
