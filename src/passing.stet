// Passing orders: whose turn it is when trains want the shared track from both ends.
import ./railway { Direction }

// The most trains that go through one way while an opposing train waits, unless they have priority
// over it. 1 is alternating.
pub type Group = Int where it >= 1

pub fn order_name(group: Group) -> Text {
  if group == 1 { "alternating" } else { "groups of {group}" }
}

// The latest `count` trains all went in the direction `latest`.
pub type Turns { group: Group, latest: Direction? = none, count: Int = 0 }

pub fn Turns.new(group: Group) -> Turns { Turns { group } }

// Whether a train has to give way to a rival that's waiting at the other end. If both have
// priority, or neither does, the passing order decides.
pub fn Turns.must_yield(
  self,
  direction: Direction,
  has_priority: Bool,
  rival_has_priority: Bool,
) -> Bool {
  if has_priority != rival_has_priority { return rival_has_priority }

  latest = @latest else return false
  if direction == latest { @count >= @group } else { @count < @group }
}

pub proof fn both_ends_never_yield_to_each_other(
  turns: Turns,
  down_has_priority: Bool,
  up_has_priority: Bool,
) {
  claim not (turns.must_yield(:down, down_has_priority, up_has_priority)
    and turns.must_yield(:up, up_has_priority, down_has_priority))
}

pub fn Turns.admit(edit self, direction: Direction) {
  @count = if @latest == direction { @count + 1 } else { 1 }
  @latest = direction
}

test "with queues at both ends, trains go through in groups" {
  (group, expected) = each((1, "dududud"), (2, "dduuddu"), (3, "ddduuud"))
  all_have_priority = each(false, true)
  var turns = Turns(group), order = ""
  for _ in 0..7 {
    down_yields = turns.must_yield(:down, all_have_priority, all_have_priority)
    direction = if down_yields { Direction.up } else { Direction.down }
    turns.admit(direction)
    order.add(direction.name.first_bytes(1))
  }

  expect order == expected
}
