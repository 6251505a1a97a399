import random
import ./railway { Direction, Gradient, Limit, Line, Stock }
import ./samples { level_line, railcar, short_line }
import ./textbook

fn run_time(line: Line) -> Int { clear_run(Route(line, railcar(), :down)).size }

// 4 km is 40 s of acceleration, 160 s at 20 m/s and 40 s of braking.
test "a level run takes the textbook time" { expect (run_time(short_line()) - 240).abs() <= 1 }

// The limit and the train make 500 m at half speed, which loses 25 s, and each change loses 5 s.
test "a limit costs the textbook time" {
  line = Line { ..short_line(), limits: [Limit { from: 1_500_000, to: 1_900_000, speed: 10_000 }] }
  expect (run_time(line) - run_time(short_line()) - 35).abs() <= 1
}

// The railcar can barely stop on this descent, so any change in its braking would show.
test "a limit that a train never reaches doesn't change its time" {
  gradients: List<Gradient> = [Gradient { from: 3_000_000, to: 3_900_000, grade: -49_000 }]
  limits: List<Limit> = [Limit { from: 3_800_000, to: 3_850_000, speed: 25_000 }]
  descent = Line { ..short_line(), gradients }
  expect run_time(Line { ..descent, limits }) == run_time(descent)
}

test "a level line is no slower for having its gradient given every 20 m" {
  gradients =
    List.filled_by(195, n => Gradient { from: n * 20_000, to: (n + 1) * 20_000, grade: 0 })
  expect run_time(Line { ..short_line(), gradients }) == run_time(short_line())
}

// As this train runs off the descent, its braking rises evenly from 0.054 to 0.25 m/s², so it can
// come into the station at 14.6 m/s. With only 0.054 m/s² it could come in at 8.7 m/s.
test "a long train's brakes get better as it runs off a descent" {
  gradients: List<Gradient> = [Gradient { from: 1_000_000, to: 3_900_000, grade: -20_000 }]
  freight = Stock { ..railcar(), length: 700_000, braking: 250 }
  positions = clear_run(Route(Line { ..short_line(), gradients }, freight, :down))
  second = positions.partition_point(position => position < 3_900_000)
  expect (positions[second] - positions[second - 1] - 14_600).abs() <= 500
}

// Moving in whole seconds gains or loses a little at each change of speed, and loses some more
// where the gradient changes within a second.
test "a clear run takes the textbook time on any everyday line" (seed: u32, direction: Direction) {
  set_time_limit(120s)
  (line, stock) = textbook.draw(seed)
  seconds = F64(clear_run(Route(line, stock, direction)).size)
  expect -3.0 <= seconds - textbook.running_seconds(line, stock, direction) <= 8.0
}

test "the same railway gives the same run, however it's written" (seed: u32, direction: Direction) {
  (line, stock) = textbook.draw(seed)
  var rng = random.new(seed), rewritten = Line { ..line, gradients: [] }
  for gradient in line.gradients {
    middle = rng.between(gradient.from + 1, gradient.to - 1)
    rewritten.gradients.extend([
      Gradient { ..gradient, to: middle },
      Gradient { ..gradient, from: middle },
    ])
    rewritten.limits.push(Limit { from: gradient.from, to: middle, speed: stock.top_speed })
  }

  expect clear_run(Route(rewritten, stock, direction)) == clear_run(Route(line, stock, direction))
}

fn long_hill(grade: Int) -> Line {
  gradients: List<Gradient> = [Gradient { from: 0, to: 30_000_000, grade }]
  Line { ..level_line([10_000, 10_000, 10_000], 1, 2), gradients }
}

// 2 kW/t lifts a train up 1 in 50 at 10.2 m/s.
test "a heavy train settles at its balancing speed on a climb" {
  positions = clear_run(Route(long_hill(20_000), Stock { ..railcar(), power: 2000 }, :down))
  expect (positions[1001] - positions[1000] - 10_200).abs() <= 50
}

// v²/2b, where gravity adds to the brakes or takes from them.
test "braking starts sooner downhill, and ends at the signal" {
  (grade, meters) = each((0, 400), (-20_000, 658), (20_000, 287))
  route = Route(long_hill(grade), railcar(), :down)
  var motion = Motion(route, 10_000_000)
  while not motion.is_checked(route) { motion.step(route) }
  expect ((10_000_000 - motion.position) / 1000 - meters).abs() <= 20  // a second's travel

  for _ in 0..100 { motion.step(route) }
  expect (motion.position, motion.speed) == (10_000_000, 0)
}

test "a train asks for a section in the very second that the signal would first slow it" {
  meters = each(1, 100, 2000)
  route = Route(level_line([meters, 2000, 900], 1, 2), railcar(), :down)
  var motion = Motion(route, meters * 1000)
  for position in clear_run(route) {
    asks = motion.is_checked(route)
    motion.step(route)
    expect asks == (motion.position < position)
    if asks { break }
  }
}
