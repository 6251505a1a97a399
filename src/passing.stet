// Passing orders: whose turn it is when trains want the shared track from both ends.
import ./railway { Direction }

// The most trains that go through one way while an opposing train waits. 1 is alternating.
pub type Group = Int where it >= 1

pub fn order_name(group: Group) -> Text {
  if group == 1 { "alternating" } else { "groups of {group}" }
}

// The latest `count` trains all went in the direction `latest`.
pub type Turns { group: Group, latest: Direction? = none, count: Int = 0 }

pub fn Turns.new(group: Group) -> Turns { Turns { group } }

// Whether a train has to give way, if an opposing one is waiting.
pub fn Turns.must_yield(self, direction: Direction) -> Bool {
  latest = @latest else return false
  if direction == latest { @count >= @group } else { @count < @group }
}

pub proof fn both_ends_never_yield_to_each_other(turns: Turns) {
  claim not (turns.must_yield(:down) and turns.must_yield(:up))
}

pub fn Turns.admit(edit self, direction: Direction) {
  @count = if @latest == direction { @count + 1 } else { 1 }
  @latest = direction
}

test "with queues at both ends, trains go through in groups" {
  (group, expected) = each((1, "dududud"), (2, "dduuddu"), (3, "ddduuud"))
  var turns = Turns(group), order = ""
  for _ in 0..7 {
    direction = if turns.must_yield(:down) { Direction.up } else { Direction.down }
    turns.admit(direction)
    order.add(direction.name.first_bytes(1))
  }

  expect order == expected
}
