// The line and the trains, as the planner describes them. Distances are from the first station.
import ./units { Distance, Grade, Length, Power, Rate, SpeedLimit }

// A down train runs from the first station to the second.
pub type Direction = down | up

pub table Direction.opposite(self) -> Direction {
  :down => :up
  :up   => :down
}

pub data Section { name: Text, length: Length, speed: SpeedLimit }

// A positive grade is a climb for a down train.
pub data Gradient { from: Distance, to: Distance, grade: Grade }

// A temporary speed limit. With no direction, it applies to both.
pub data Limit { from: Distance, to: Distance, speed: SpeedLimit, direction: Direction? = none }

// The sections in `shared_from..shared_to` have one track, and the others have one each way.
pub data Line {
  first_station: Text,
  second_station: Text,
  sections: List<Section>,
  shared_from: Size,
  shared_to: Size,
  gradients: List<Gradient> = [],
  limits: List<Limit> = [],
} where 0 < shared_from < shared_to < sections.size

// A kind of train. Without a power, it keeps its starting acceleration at every speed.
pub data Stock {
  name: Text,
  length: Length,
  top_speed: SpeedLimit,
  acceleration: Rate,
  braking: Rate,
  power: Power? = none,
  has_priority: Bool = false,
}

pub fn Line.length(self) -> Int { @start_of(@sections.size) }

pub fn Line.start_of(self, section: Int) -> Int {
  @sections[..section].sum(each => Int(each.length))
}

pub fn Line.origin(self, direction: Direction) -> Str {
  if direction is :down { @first_station } else { @second_station }
}

// Converts between a distance from the first station and one from a train's origin, either way.
pub fn Line.facing(self, direction: Direction, at: Int) -> Int {
  if direction is :down { at } else { @length() - at }
}

// The signals that trains in one direction meet, by their distance from the origin. Signal n guards
// section n of the journey, and the last one leads into the far station. The shared track runs from
// the signal `entry` to the signal `exit`.
pub data Signals { positions: List<Int>, entry: Size, exit: Size }
  where 0 < entry < exit < positions.size and positions.is_sorted()

pub fn Signals.last(self) -> Size { @positions.size - 1 }

// How far a train has come from its origin when it's at the boundary that has this many sections
// between it and the first station.
pub spec fn Line.distance_to(self, direction: Direction, boundary: Int) -> Int {
  require 0 <= boundary <= @sections.size

  passed = if direction is :down { @sections[..boundary] } else { @sections[boundary..] }
  passed.sum(section => Int(section.length))
}

// There's a signal at each boundary, and `entry` and `exit` are at the ends of the shared track.
pub spec fn Line.has_signals(self, direction: Direction, signals: Signals) -> Bool {
  count = @sections.size
  ends = if direction is :down {
    (signals.entry, signals.exit)
  } else {
    (count - signals.exit, count - signals.entry)
  }

  ends == (@shared_from, @shared_to)
    and signals.positions.size == count + 1
    and every signal, position in signals.positions {
      position == @distance_to(direction, if direction is :down { signal } else { count - signal })
    }
}

pub fn Line.signals(self, direction: Direction) -> Signals {
  claim @has_signals(direction, result)

  count = @sections.size
  positions = List.filled_by(count + 1, section => @facing(direction, @start_of(section)))
  match direction {
    :down => Signals { positions, entry: @shared_from, exit: @shared_to }
    :up => Signals {
      positions: positions.reversed(),
      entry: count - @shared_to,
      exit: count - @shared_from,
    }
  }
}
