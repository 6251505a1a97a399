// Braking curves. Each is worked out backward from the spot that a train has to slow down for, a
// second at a time, so it follows the gradients wherever they happen to change.
import ./piece { Braking, Piece }
import ./railway { Stock }
import ./units { Speed }

// A train on the curve leaves `position` at `speed`, which is `braking` less than it came in at.
data Mark { position: Int, speed: Int, braking: Braking }

// How a train gets down to the speed `target` by `spot`. Before `start`, it needn't brake for that.
// The marks run backward.
pub type Curve {
  pub readonly start: Int,
  pub readonly spot: Int,
  pub readonly target: Speed,
  marks: List<Mark>,
}

pub fn Curve.new(pieces: [Piece], stock: Stock, spot: Int, target: Speed) -> Curve {
  var marks = List<Mark>(), position = spot - target, speed: Int = target
  loop {
    // A train that's between two marks brakes by a blend of theirs. So each allows for the worst
    // gradient from the mark before it to the one after.
    most = piece.worst_braking(pieces, stock, position, position)
    braking = piece.worst_braking(pieces, stock, position - speed - most, position + speed)
    marks.push(Mark { position, speed, braking })
    speed += braking
    position -= speed
    if position <= 0 or speed >= pieces[piece.index_at(pieces, position)].limit {
      return Curve { start: position, spot, target, marks }
    }
  }
}

// Returns the highest speed at which a train may leave `position`.
pub fn Curve.permitted(self, position: Int) -> Int {
  require position <= @spot

  // The step that passes the spot is never faster than the target.
  claim @target <= result <= max(@target, @spot - position)

  // A train doesn't come to rest short of the spot.
  claim if position < @spot { result > 0 }

  room = max(@target, @spot - position)
  if position < @start { return room }

  var highest = @target + @marks[0].braking
  ahead = @marks.partition_point(mark => mark.position > position)
  if ahead > 1 {
    mark = @marks[ahead - 1]
    gain = mark.braking * (mark.position - position) / (mark.speed + mark.braking)
    highest = max(highest, mark.speed + gain)
  }

  min(highest, room)
}
