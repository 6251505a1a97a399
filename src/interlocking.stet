// Hands out signal sections to trains. The safety rules are claims on these types, so they hold
// whatever a passing order asks for.
import ./railway { Direction, Line, Signals }
import ./units { Length }

// The track between two signals beyond the far end, where a train could stand clear.
pub data Berth { rear: Size, front: Size }

// A train holds the sections between the signals `rear` and `front`.
pub data Hold { service: Size, length: Length, rear: Size, front: Size, berth: Berth? = none }

// Why a signal stays red, and the service that's in the way.
pub type Refusal = occupied(Size) | opposed(Size) | no_room(Size)

// One direction's way through the line. Its trains are in running order, with the leader first, and
// a train's index among them is its `place`.
pub type Road { pub readonly signals: Signals, pub readonly holds: List<Hold> = [] }
  claim every hold in @holds { hold.rear < hold.front < @signals.positions.size }
  // No two trains hold the same section.
  claim every behind in 0..@holds.size {
    every ahead in 0..behind { @holds[behind].front <= @holds[ahead].rear }
  }
  // A train that's been admitted has a berth beyond the far end, which it fits in.
  claim every hold in @holds { (hold.front > @signals.entry) == (hold.berth is not none) }
  claim every hold in @holds {
    if hold.berth is some(berth) { is_room(@signals, berth, hold.length) }
  }
  // No two berths overlap, and no train has to pass another's berth to reach its own.
  claim every behind in 0..@holds.size {
    every ahead in 0..behind { are_in_order(@holds[ahead].berth, @holds[behind].berth) }
  }

spec fn is_room(signals: Signals, berth: Berth, length: Int) -> Bool {
  signals.exit <= berth.rear < berth.front < signals.positions.size
    and signals.positions[berth.front] - signals.positions[berth.rear] >= length
}

spec fn are_in_order(ahead: Berth?, behind: Berth?) -> Bool {
  if ahead is some(first) and behind is some(second) { second.front <= first.rear } else { true }
}

spec fn Road.holds_shared_track(self) -> Bool {
  any hold in @holds { hold.front > @signals.entry and hold.rear < @signals.exit }
}

pub type Interlocking { down: Road, up: Road }
  // Opposing trains never hold any of the shared track together.
  claim not (@down.holds_shared_track() and @up.holds_shared_track())

// Returns the shortest berth that ends at the signal `front`, if the train would stand clear there.
pub fn berth_at(signals: Signals, front: Size, length: Length) -> Berth? {
  require front < signals.positions.size
  claim if result is some(berth) { berth.front == front and is_room(signals, berth, length) }
  claim every rear in signals.exit..front {
    if signals.positions[front] - signals.positions[rear] >= length {
      result is some(berth) and berth.rear >= rear
    }
  }

  for rear in reverse signals.exit..front {
    if signals.positions[front] - signals.positions[rear] >= length { return Berth { rear, front } }
  }

  none
}

// Returns the farthest berth that's behind those of the trains ahead.
fn Road.free_berth(self, place: Size) -> Berth? {
  front = if place == 0 { @signals.last() } else { (try @holds[place - 1].berth).rear }
  berth_at(@signals, front, @holds[place].length)
}

// Returns the service that will be last off the shared track.
fn Road.last_on_shared_track(self) -> Size? {
  claim (result is not none) == @holds_shared_track()

  @holds.last_where(hold => hold.front > @signals.entry and hold.rear < @signals.exit)?.service
}

fn Road.refusal(self, place: Size, opposing: Size?) -> Refusal? {
  front = @holds[place].front
  is_entering = front == @signals.entry
  if is_entering and opposing is some(service) { return :opposed(service) }
  if place == 0 { return none }

  ahead = @holds[place - 1]
  if ahead.rear <= front { return :occupied(ahead.service) }
  if is_entering and @free_berth(place) is none { return :no_room(ahead.service) }
  none
}

fn Road.depart(edit self, service: Size, length: Length) -> Bool {
  claim @holds_shared_track() == (old self).holds_shared_track()

  // A train is only kept at its origin if another has the first section.
  claim result == every hold in old @holds { hold.rear > 0 }
  claim @holds
    == if result { old @holds + [Hold { service, length, rear: 0, front: 1 }] } else { old @holds }

  if @holds.last() is some(last) and last.rear == 0 { return false }
  @holds.push(Hold { service, length, rear: 0, front: 1 })
  true
}

spec fn Road.is_safe_to_advance(self, place: Size, is_opposed: Bool) -> Bool {
  require place < @holds.size

  hold = @holds[place]
  is_free = every other in @holds { not (other.rear <= hold.front < other.front) }
  has_room = every ahead in @holds[..place] {
    ahead.berth is some(berth)
      and @signals.positions[berth.rear] - @signals.positions[@signals.exit] >= hold.length
  }

  is_free and (hold.front != @signals.entry or (not is_opposed and has_room))
}

fn Road.advance(edit self, place: Size, opposing: Size?) -> Refusal? {
  require place < @holds.size and @holds[place].front < @signals.last()
  claim if opposing is not none and @holds_shared_track() { (old self).holds_shared_track() }

  // A train is only refused if a safety rule forbids the move.
  claim (result is none) == (old self).is_safe_to_advance(place, opposing is not none)

  // It gains just the next section, or nothing changes.
  spec before = (old @holds)[place]
  claim if result is none {
    @holds == (old @holds).with_item_at(place, Hold {
      ..before,
      front: before.front + 1,
      berth: @holds[place].berth,
    })
  } else {
    @holds == old @holds
  }

  claim if before.front == @signals.entry { @has_farthest_berth(place) }

  if @refusal(place, opposing) is some(refusal) { return refusal }
  var hold = @holds[place]
  if hold.front == @signals.entry {
    hold.berth = @free_berth(place) else panic("a train is too long ever to clear the far end")
  }

  hold.front += 1
  @holds[place] = hold
  none
}

// No section behind the tail is kept, unless it's the train's only one.
spec fn Road.has_released(self, place: Size, tail: Int) -> Bool {
  require place < @holds.size

  hold = @holds[place]
  hold.rear + 1 == hold.front or tail < @signals.positions[hold.rear + 1]
}

fn Road.release(edit self, place: Size, tail: Int) {
  require place < @holds.size
  claim if @holds_shared_track() { (old self).holds_shared_track() }

  // Only this train's rear moves.
  spec before = (old @holds)[place]
  claim @holds == (old @holds).with_item_at(place, Hold { ..before, rear: @holds[place].rear })

  // The section under the tail is kept.
  claim @holds[place].rear == before.rear or @signals.positions[@holds[place].rear] <= tail
  claim @has_released(place, tail)

  hold = @holds[place]
  var rear = hold.rear
  while rear + 1 < hold.front and @signals.positions[rear + 1] <= tail { rear += 1 }
  @holds[place].rear = rear
}

spec fn Road.has_farthest_berth(self, place: Size) -> Bool {
  require place < @holds.size

  berth = @holds[place].berth else return true
  if place == 0 { return berth.front == @signals.last() }
  @holds[place - 1].berth is some(ahead) and berth.front == ahead.rear
}

fn Road.arrive(edit self) {
  claim if @holds_shared_track() { (old self).holds_shared_track() }

  // The other trains keep their sections, and every berth moves up as far as it can.
  claim @holds.size == old @holds.size - 1
  claim every place, hold in @holds {
    hold == Hold { ..(old @holds)[place + 1], berth: hold.berth }
  }

  claim every place in 0..@holds.size { @has_farthest_berth(place) }

  _ = @holds.remove(0)
  for place in 0..@holds.size { @move_berth_up(place) }
}

fn Road.move_berth_up(edit self, place: Size) {
  require place < @holds.size
  claim if @holds_shared_track() { (old self).holds_shared_track() }
  claim @holds
    == (old @holds).with_item_at(place, Hold { ..(old @holds)[place], berth: @holds[place].berth })

  if @holds[place].berth is none { return }
  @holds[place].berth = @free_berth(place) else panic("a train has lost its berth")
}

pub fn Interlocking.new(line: Line) -> Interlocking {
  Interlocking {
    down: Road { signals: line.signals(:down) },
    up: Road { signals: line.signals(:up) },
  }
}

pub fn Interlocking.road(self, direction: Direction) -> read Road {
  if direction is :down { @down } else { @up }
}

// Returns the service in this direction that will be last off the shared track.
pub fn Interlocking.last_on_shared_track(self, direction: Direction) -> Size? {
  @road(direction).last_on_shared_track()
}

// Gives the first section to a train at its origin, unless another has it.
pub fn Interlocking.depart(edit self, direction: Direction, service: Size, length: Length) -> Bool {
  if direction is :down { @down.depart(service, length) } else { @up.depart(service, length) }
}

spec fn Interlocking.is_safe_to_advance(self, direction: Direction, place: Size) -> Bool {
  require place < @road(direction).holds.size

  opposite = if direction is :down { @up } else { @down }
  @road(direction).is_safe_to_advance(place, opposite.holds_shared_track())
}

// Returns what `advance` would, and changes nothing.
pub fn Interlocking.refusal(self, direction: Direction, place: Size) -> Refusal? {
  require place < @road(direction).holds.size
  claim if result is not none { not @is_safe_to_advance(direction, place) }

  @road(direction).refusal(place, @last_on_shared_track(direction.opposite()))
}

// Gives a train its next section, or says why not.
pub fn Interlocking.advance(edit self, direction: Direction, place: Size) -> Refusal? {
  require place < @road(direction).holds.size
  claim (result is none) == (old self).is_safe_to_advance(direction, place)

  opposing = @last_on_shared_track(direction.opposite())
  if direction is :down { @down.advance(place, opposing) } else { @up.advance(place, opposing) }
}

// Frees the sections that are wholly behind a train's tail.
pub fn Interlocking.release(edit self, direction: Direction, place: Size, tail: Int) {
  require place < @road(direction).holds.size
  claim @road(direction).has_released(place, tail)

  if direction is :down { @down.release(place, tail) } else { @up.release(place, tail) }
}

// Takes the leading train off the line, and lets the others' berths move up.
pub fn Interlocking.arrive(edit self, direction: Direction) {
  claim @road(direction).holds.size == (old self).road(direction).holds.size - 1
  claim every place in 0..@road(direction).holds.size { @road(direction).has_farthest_berth(place) }

  if direction is :down { @down.arrive() } else { @up.arrive() }
}
