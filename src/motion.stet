// One train's motion, a second at a time. The driver goes as fast as the train can, and brakes as
// late as possible. Each step chooses a speed, and then moves the train by that many millimeters.
import ./railway { Stock }
import ./route { Braking, Piece, Route }
import ./units { Speed }

// Returns the highest speed from which a train can be down to `target` within `distance`. It's
// v² = u² + 2bd, corrected for moving in steps.
fn approach_speed(distance: Int, target: Speed, braking: Braking) -> Int {
  require distance >= 0

  // The step that passes the spot is never faster than the target.
  claim target <= result <= max(target, distance)

  // A train doesn't come to rest short of the spot.
  claim if distance > 0 { result > 0 }

  ending = max(2 * target - braking, 0)
  on_curve = ((8 * braking * distance + ending * ending).isqrt() - braking) / 2
  max(target, min(max(on_curve, target + braking), distance))
}

// A piece of the route, and the highest speed at which the train may leave it.
data Target { piece: Piece, speed: Speed }

// How fast a train may go, if it's to keep to every limit and come to rest at `stop`. The nearest
// target is last.
type Curve { stop: Int, targets: List<Target> }
  claim every target in @targets { target.piece.to + target.speed <= @stop }

fn Curve.new(route: Route, position: Int, stop: Int) -> Curve {
  claim result.stop == stop

  var targets = List<Target>()
  for piece in reverse route.pieces {
    if piece.to > stop { continue }
    if piece.to < position { break }
    speed = if targets.last() is some(next) { next.permitted(piece.to) } else { 0 }
    targets.push(Target { piece, speed })
  }

  Curve { stop, targets }
}

fn Target.permitted(self, position: Int) -> Speed {
  min(@piece.limit, approach_speed(@piece.to - position, @speed, @piece.braking))
}

fn Curve.nearest(self) -> Target { @targets.last() else panic("a train is beyond its stop") }

fn Curve.drop_passed(edit self, position: Int) {
  claim @stop == old @stop

  while @nearest().piece.to < position { _ = @targets.pop() }
}

// `signaled` ends at the train's red signal, and `clear` at the end of its journey.
pub type Motion {
  pub readonly position: Int = 0,
  pub readonly speed: Speed = 0,
  signaled: Curve,
  clear: Curve,
}
  // A train never passes its red signal.
  claim @position <= @signaled.stop

// Where the train has been told to stop.
pub spec fn Motion.stop(self) -> Int { @signaled.stop }

// A train at rest at its origin, which may run as far as `stop`.
pub fn Motion.new(route: Route, stop: Int) -> Motion {
  require stop >= 0

  Motion { signaled: Curve(route, 0, stop), clear: Curve(route, 0, route.finish) }
}

pub fn Motion.authorize(edit self, route: Route, stop: Int) {
  require stop >= @position

  @signaled = Curve(route, @position, stop)
}

// The speed after a second at full power.
fn Motion.powered_speed(self, stock: Stock) -> Int {
  var pull: Int = stock.acceleration
  if stock.power is some(power) and @speed > 0 { pull = min(pull, power * 1000 / @speed) }
  @speed + pull - @clear.nearest().piece.drag(@position)
}

// Whether the red signal would slow the train in its next step.
pub fn Motion.is_checked(self, stock: Stock) -> Bool {
  permitted = @signaled.nearest().permitted(@position)
  permitted < @powered_speed(stock) and permitted < @clear.nearest().permitted(@position)
}

pub fn Motion.step(edit self, stock: Stock) {
  claim @position == old @position + @speed

  @speed = min(@powered_speed(stock), @signaled.nearest().permitted(@position))
  @position += @speed
  @signaled.drop_passed(@position)
  @clear.drop_passed(@position)
}

// Returns a train's position after each second of a journey on which every signal is green.
pub fn clear_run(route: Route) -> List<Int> {
  var motion = Motion(route, route.finish), positions = List<Int>()
  while motion.position < route.finish {
    motion.step(route.stock)
    positions.push(motion.position)
  }

  positions
}
