// The safety rules, in terms of where the trains are. They hold for every Simulation, and so in
// every second of every run.
part of simulation

spec fn protects(road: Road, trains: [Train]) -> Bool {
  trains.size == road.holds.size
    and every place, train in trains { is_inside(train, road.holds[place], road.signals) }
}

// A train holds the section under its tail, and has to stop at the signal that ends its hold. It
// can only stick out into a station.
spec fn is_inside(train: Train, hold: Hold, signals: Signals) -> Bool {
  hold.service == train.service
    and hold.length == length_of(train)
    and hold.rear < hold.front < signals.positions.size
    and (hold.rear == 0 or signals.positions[hold.rear] <= train.motion.position - hold.length)
    and (hold.front == signals.positions.size - 1
      or train.motion.stop() == signals.positions[hold.front])
}

spec fn length_of(train: Train) -> Int { train.journey.route.stock.length }

spec fn Simulation.trains(self, direction: Direction) -> [Train] { @sides[Int(direction)].running }

// Whether any of a train is in one of the sections `from..to`, as the plan numbers them.
spec fn Simulation.is_in(self, direction: Direction, train: Train, from: Int, to: Int) -> Bool {
  require 0 <= from < to <= @plan.line.sections.size

  (near, far) = if direction is :down { (from, to) } else { (to, from) }
  train.motion.position > @plan.line.distance_to(direction, near)
    and train.motion.position - length_of(train) < @plan.line.distance_to(direction, far)
}

spec fn Simulation.is_on_shared_track(self, direction: Direction, train: Train) -> Bool {
  @is_in(direction, train, @plan.line.shared_from, @plan.line.shared_to)
}

// Opposing trains have their own tracks, except where the next rule keeps them apart.
pub proof fn no_train_follows_another_into_a_section(
  simulation: Simulation,
  direction: Direction,
  section: Size,
  ahead: Size,
  behind: Size,
) {
  require section < simulation.plan.line.sections.size
  require ahead < behind < simulation.trains(direction).size

  spec trains = simulation.trains(direction)
  claim not (simulation.is_in(direction, trains[ahead], section, section + 1)
    and simulation.is_in(direction, trains[behind], section, section + 1))
}

pub proof fn opposing_trains_never_share_the_track(simulation: Simulation) {
  claim any direction in Direction.all {
    every train in simulation.trains(direction) {
      not simulation.is_on_shared_track(direction, train)
    }
  }
}

// If the far station took no more trains, one that's on the shared track and all those ahead of it
// would fit beyond the far end.
pub proof fn there_is_room_to_clear(simulation: Simulation, direction: Direction, place: Size) {
  require place < simulation.trains(direction).size
  require simulation.is_on_shared_track(direction, simulation.trains(direction)[place])

  spec line = simulation.plan.line
  spec trains = simulation.trains(direction)
  claim trains[..place + 1].sum(train => length_of(train)) <= length_beyond(line, direction)

  spec road = simulation.interlocking.road(direction)
  exit_is_at_the_far_end(line, direction, road.signals)

  // Its front is past the entry signal, so it has been admitted and has a berth.
  prove trains[place].motion.position > road.signals.positions[road.signals.entry]
  berths_add_up(road, trains, place)
}

spec fn length_beyond(line: Line, direction: Direction) -> Int {
  match direction {
    :down => line.sections[line.shared_to..].sum(section => Int(section.length))
    :up => line.sections[..line.shared_from].sum(section => Int(section.length))
  }
}

proof fn exit_is_at_the_far_end(line: Line, direction: Direction, signals: Signals) {
  require line.has_signals(direction, signals)

  spec positions = signals.positions
  claim positions[positions.size - 1] - positions[signals.exit] == length_beyond(line, direction)
}

proof fn berths_add_up(road: Road, trains: [Train], place: Size) {
  require protects(road, trains) and place < trains.size
  require road.holds[place].front > road.signals.entry

  spec positions = road.signals.positions
  claim road.holds[place].berth is some(berth)
    and trains[..place + 1].sum(train => length_of(train))
      <= positions[positions.size - 1] - positions[berth.rear]

  if place > 0 { berths_add_up(road, trains, place - 1) }
}
