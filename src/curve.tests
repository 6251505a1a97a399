import ./railway { Gradient, Line }
import ./route { Route }
import ./samples { level_line, railcar }
import ./units { Distance, Grade, Rate }

// The gradient changes at each of these steps, so it can swing from end to end within one second.
data Step { meters: u8, grade: Grade }

test "a train on or under its braking curve can stay there" (
  distance: Distance,
  target: Speed,
  braking: Rate,
  steps: List<Step>,
  percent: u8,
) {
  // The line ends at the spot, and its gradients lead up to that.
  spot = 1_000_000_000
  steepest = (braking - 1) * 1_000_000 / 9807
  var gradients = List<Gradient>(), to = spot
  for step in steps {
    from = to - (1 + Int(step.meters)) * 1000
    gradients.push(Gradient { from, to, grade: max(step.grade, -steepest) })
    to = from
  }

  var line = Line { ..level_line([999_998, 1, 1], 1, 2), gradients }
  for edit section in line.sections { section.speed = 300_000 }
  stock = Stock { ..railcar(), length: 1000, top_speed: 300_000, acceleration: 5000, braking }
  pieces = Route(line, stock, :down).pieces
  curve = Curve(pieces, stock, spot, target)

  var position = max(spot - distance, curve.start)
  var speed = curve.permitted(position) * min(1 + Int(percent), 100) / 100
  while speed > target {
    position += speed
    least = speed - piece.worst_braking(pieces, stock, position, position)
    speed = curve.permitted(position)
    expect speed >= least
  }
}
