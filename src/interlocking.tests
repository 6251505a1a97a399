import ./samples { level_line }

// Sections 2 to 4 are shared. Beyond them are two sections of 300 m going down, and of 1 km going
// up.
fn empty_line() -> Interlocking {
  Interlocking(level_line([1000, 1000, 1000, 1000, 1000, 300, 300], 2, 5))
}

// Starts a train, and runs it toward a signal. Returns what stopped it short.
fn Interlocking.send(
  edit self,
  direction: Direction,
  service: Size,
  meters: Int,
  signal: Int,
) -> Refusal? {
  expect @depart(direction, service, meters * 1000)
  place = @road(direction).holds.size - 1
  for front in 2..=signal {
    if @advance(direction, place) is some(refusal) { return refusal }
    @release(direction, place, @road(direction).signals.positions[front] - meters * 1000)
  }

  none
}

test "a section is held until the tail has left it" {
  var line = empty_line()
  expect line.depart(:down, 0, 100_000)
  expect line.advance(:down, 0) is none
  line.release(:down, 0, 999_999)
  expect not line.depart(:down, 1, 100_000)
  line.release(:down, 0, 1_000_000)
  expect line.send(:down, 1, 100, 2) == :occupied(0)
}

test "an opposing train waits until all of the shared track is clear" {
  var line = empty_line()
  direction = each(Direction.all)
  signal = each(3..=6)
  expect line.send(direction, 0, 100, signal) is none
  expect line.send(direction.opposite(), 1, 100, 3) == if signal < 6 { :opposed(0) } else { none }
}

test "trains follow each other in only while each has a berth" {
  var line = empty_line()
  expect line.send(:down, 0, 100, 7) is none
  expect line.send(:down, 1, 100, 5) is none
  expect line.send(:down, 2, 100, 3) == :no_room(1)
  line.arrive(:down)
  expect line.advance(:down, 1) is none
}

test "a train that's longer than a section takes two for its berth" {
  var line = empty_line()
  meters = each(300, 301)
  expect line.send(:down, 0, meters, 5) is none
  expect line.send(:down, 1, 100, 3) == if meters == 300 { none } else { :no_room(0) }
}

test "when a train arrives, every berth behind it moves up" {
  var line = Interlocking(level_line([300; 9], 3, 6))
  direction = each(Direction.all)
  for service in 0..3 {
    expect line.send(direction, service, 100, 9 - service) is none
  }

  expect line.send(direction, 3, 100, 4) == :no_room(2)
  line.arrive(direction)
  expect line.advance(direction, 2) is none
  expect line.road(direction).holds.filter_map(hold => hold.berth?.front) == [9, 8, 7]
}
