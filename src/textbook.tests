// A clear run by the textbook, in continuous motion. It works out the highest speed at each meter,
// and shares nothing with the routes or the motion.
import random { Rng }
import ./railway { Direction, Gradient, Limit, Line, Section, Stock }
import ./random_plans { pick }

// Every distance in the line has to be in whole meters.
pub fn running_seconds(line: Line, stock: Stock, direction: Direction) -> F64 {
  ground = ground_of(line, direction)
  length = stock.length / 1000

  // These are for the meter that the train's front is crossing.
  var limits = List<F64>(), drags = List<F64>()
  for front in 0..ground.size + length {
    under = ground[max(front - length, 0)..min(front + 1, ground.size)]
    limits.push(F64(min(stock.top_speed, under.map(each => each.limit).min() else panic("empty"))))
    drags.push(0.009807 * F64(under.sum(each => each.grade)) / F64(length + 1))
  }

  var speeds = List.filled(limits.size + 1, 0.0)
  for at in 1..limits.size {
    before = speeds[at - 1]
    var pull = F64(stock.acceleration)
    if stock.power is some(power) { pull = min(pull, F64(power * 1000) / before) }
    speeds[at] = min(a_meter_on(before, pull - drags[at - 1]), min(limits[at - 1], limits[at]))
  }

  var seconds = 0.0
  for at in reverse 0..limits.size {
    speeds[at] = min(speeds[at], a_meter_on(speeds[at + 1], F64(stock.braking) + drags[at]))
    seconds += 2000.0 / (speeds[at] + speeds[at + 1])
  }

  seconds
}

// v² = u² + 2as
fn a_meter_on(speed: F64, rate: F64) -> F64 { (speed * speed + 2000.0 * rate).sqrt() }

data Meter { limit: Int, grade: Int = 0 }

// The line as a train meets it.
fn ground_of(line: Line, direction: Direction) -> List<Meter> {
  var ground = List<Meter>()
  for section in line.sections {
    ground.grow_by(section.length / 1000, Meter { limit: section.speed })
  }

  for gradient in line.gradients {
    for edit meter in ground[gradient.from / 1000..gradient.to / 1000] {
      meter.grade = if direction is :down { gradient.grade } else { -gradient.grade }
    }
  }

  for limit in line.limits {
    if limit.direction == direction.opposite() { continue }
    for edit meter in ground[limit.from / 1000..limit.to / 1000] {
      meter.limit = min(meter.limit, limit.speed)
    }
  }

  if direction is :down { ground } else { ground.reversed() }
}

// An everyday line and train. The gradients may be as close together as a survey's, and take up to
// four fifths of the train's brakes.
pub fn draw(seed: u32) -> (Line, Stock) {
  var rng = random.new(seed), sections = List<Section>(), gradients = List<Gradient>()
  for index in 0..4 {
    length = rng.between(300, 1500) * 1000
    sections.push(Section { name: "S{index}", length, speed: rng.between(15, 45) * 1000 })
  }

  meters = sections.sum(section => section.length / 1000)
  step = pick(edit rng, [10, 20, 100, 500, 2000])
  for from in 0..meters by step {
    to = min(from + step, meters)
    gradients.push(Gradient {
      from: from * 1000,
      to: to * 1000,
      grade: rng.between(-20, 20) * 1000,
    })
  }

  start = rng.below(meters - 200) * 1000
  limits: List<Limit> = [
    Limit { from: start, to: start + 200_000, speed: rng.between(5, 20) * 1000 },
  ]
  stock = Stock {
    name: "train",
    length: pick(edit rng, [69, 230, 700]) * 1000,
    top_speed: rng.between(20, 50) * 1000,
    acceleration: pick(edit rng, [300, 700]),
    braking: pick(edit rng, [250, 700]),
    power: pick(edit rng, [1500, 7000]),
  }

  (
    Line {
      first_station: "Ash",
      second_station: "Bay",
      sections,
      shared_from: 1,
      shared_to: 3,
      gradients,
      limits,
    },
    stock,
  )
}
