// The line and the trains, as the planner describes them. Distances are from the first station.
import ./units { Distance, Grade, Length, Power, Rate, SpeedLimit }

// A down train runs from the first station to the second.
pub type Direction = down | up

pub table Direction.opposite(self) -> Direction {
  :down => :up
  :up   => :down
}

pub data Section { name: Text, length: Length, speed: SpeedLimit }

// A positive grade is a climb for a down train.
pub data Gradient { from: Distance, to: Distance, grade: Grade }

// A temporary speed limit. With no direction, it applies to both.
pub data Limit { from: Distance, to: Distance, speed: SpeedLimit, direction: Direction? = none }

// The sections in `shared_from..shared_to` have one track, and the others have one each way.
pub data Line {
  first_station: Text,
  second_station: Text,
  sections: List<Section>,
  shared_from: Size,
  shared_to: Size,
  gradients: List<Gradient> = [],
  limits: List<Limit> = [],
} where 0 < shared_from < shared_to < sections.size

// A kind of train. Without a power, it keeps its starting acceleration at every speed.
pub data Stock {
  name: Text,
  length: Length,
  top_speed: SpeedLimit,
  acceleration: Rate,
  braking: Rate,
  power: Power? = none,
}

pub fn Line.length(self) -> Int { @start_of(@sections.size) }

pub fn Line.start_of(self, section: Int) -> Int {
  @sections[..section].sum(each => Int(each.length))
}

pub fn Line.origin(self, direction: Direction) -> Str {
  if direction is :down { @first_station } else { @second_station }
}

// Converts between a distance from the first station and one from a train's origin, either way.
pub fn Line.facing(self, direction: Direction, at: Int) -> Int {
  if direction is :down { at } else { @length() - at }
}

// The signals that trains in one direction meet, by their distance from the origin. Signal n guards
// section n of the journey, and the last one leads into the far station. The shared track runs from
// the signal `entry` to the signal `exit`.
pub data Signals { positions: List<Int>, entry: Size, exit: Size }
  where 0 < entry < exit < positions.size and positions.is_sorted()

pub fn Signals.last(self) -> Size { @positions.size - 1 }

pub fn Line.signals(self, direction: Direction) -> Signals {
  count = @sections.size
  positions = List.filled_by(count + 1, section => @facing(direction, @start_of(section)))
  match direction {
    :down => Signals { positions, entry: @shared_from, exit: @shared_to }
    :up => Signals {
      positions: positions.reversed(),
      entry: count - @shared_to,
      exit: count - @shared_from,
    }
  }
}
