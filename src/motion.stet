// One train's motion, a second at a time. The driver goes as fast as the train can, and brakes as
// late as possible. Each step chooses a speed, and then moves the train by that many millimeters.
import ./curve { Curve }
import ./route { Route }
import ./units { Speed }

pub type Motion {
  pub readonly position: Int = 0,
  pub readonly speed: Speed = 0,
  signal: Curve,
  clear_speed: Int = 0,  // the next second's speed, if every signal is green
  piece: Size = 0,       // the route's piece that the train is on
  slowdown: Size = 0,    // the route's first slowdown that it hasn't passed
}
  // A train never passes its red signal.
  claim @position <= @signal.spot and @signal.target == 0

// Where the train has been told to stop.
pub spec fn Motion.stop(self) -> Int { @signal.spot }

// A train at rest at its origin, which may run as far as `stop`.
pub fn Motion.new(route: Route, stop: Int) -> Motion {
  require stop >= 0

  var motion = Motion { signal: route.curve_to(stop) }
  motion.look_ahead(route)
  motion
}

pub fn Motion.authorize(edit self, route: Route, stop: Int) {
  require stop >= @position

  @signal = route.curve_to(stop)
}

fn Motion.drag(self, route: Route) -> Int { route.pieces[@piece].drag(route.stock, @position) }

// Works out the clear speed, which is what full power gives, within the limits.
fn Motion.look_ahead(edit self, route: Route) {
  while route.pieces[@piece].to < @position { @piece += 1 }
  while route.slowdowns[@slowdown].spot < @position { @slowdown += 1 }

  var pull: Int = route.stock.acceleration
  if route.stock.power is some(power) and @speed > 0 { pull = min(pull, power * 1000 / @speed) }

  var speed = min(@speed + pull - @drag(route), route.pieces[@piece].limit)
  for ahead in route.slowdowns[@slowdown..] {
    if ahead.start > @position { break }
    if ahead.spot >= @position { speed = min(speed, ahead.permitted(@position)) }
  }

  @clear_speed = speed
}

// The most that the red signal allows. Where the gradient changes sharply, its curve can dip below
// that of the signal before. Full braking is enough then, since it would have done for that one.
fn Motion.signaled_speed(self, route: Route) -> Int {
  permitted = @signal.permitted(@position)
  if permitted >= @speed { return permitted }
  braked = @speed - route.stock.braking - @drag(route)
  min(max(permitted, braked), @signal.spot - @position)
}

// Whether the red signal would slow the train in its next step.
pub fn Motion.is_checked(self, route: Route) -> Bool { @signaled_speed(route) < @clear_speed }

pub fn Motion.step(edit self, route: Route) {
  claim @position == old @position + @speed

  @speed = min(@clear_speed, @signaled_speed(route))
  @position += @speed
  @look_ahead(route)
}

// Returns a train's position after each second of a journey on which every signal is green.
pub fn clear_run(route: Route) -> List<Int> {
  var motion = Motion(route, route.finish), positions = List<Int>()
  while motion.position < route.finish {
    motion.step(route)
    positions.push(motion.position)
  }

  positions
}
