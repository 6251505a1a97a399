import ./railway { Gradient, Limit, Signals }
import ./samples { railcar, short_line }

fn Route.piece_at(self, meters: Int) -> Piece {
  @pieces.first_where(piece => piece.to > meters * 1000) else panic("that's beyond the finish")
}

test "up trains meet the signals in reverse" {
  line = samples.level_line([1, 2, 3, 4], 1, 2)
  expect line.signals(:down)
    == Signals { positions: [0, 1000, 3000, 6000, 10_000], entry: 1, exit: 2 }
  expect line.signals(:up)
    == Signals { positions: [0, 4000, 7000, 9000, 10_000], entry: 2, exit: 3 }
}

test "a limit holds from when the front enters until the tail leaves" {
  line = Line { ..short_line(), limits: [Limit { from: 1_200_000, to: 1_500_000, speed: 5000 }] }
  down = Route(line, railcar(), :down)
  up = Route(line, railcar(), :up)
  expect [1199, 1200, 1599, 1600].map(at => down.piece_at(at).limit) == [20_000, 5000, 5000, 20_000]
  expect [2399, 2400, 2799, 2800].map(at => up.piece_at(at).limit) == [20_000, 5000, 5000, 20_000]
}

test "a limit for one direction leaves the other alone" {
  line = Line {
    ..short_line(),
    limits: [Limit { from: 0, to: 3_900_000, speed: 5000, direction: :up }],
  }

  expect Route(line, railcar(), :down).pieces.all(piece => piece.limit == 20_000)
  expect Route(line, railcar(), :up).pieces.all(piece => piece.limit == 5000)
}

fn line_with_grade(grade: Int) -> Line {
  Line { ..short_line(), gradients: [Gradient { from: 1_000_000, to: 2_000_000, grade }] }
}

test "a climb one way is a descent the other, and comes on as the train runs onto it" {
  down = Route(line_with_grade(20_000), railcar(), :down)
  up = Route(line_with_grade(20_000), railcar(), :up)
  expect [1000, 1050, 1500, 2050, 2100].map(at => down.piece_at(at).drag(railcar(), at * 1000))
    == [0, 98, 196, 98, 0]
  expect piece.worst_braking(down.pieces, railcar(), 1_500_000, 1_600_000) == 500 + 196
  expect piece.worst_braking(up.pieces, railcar(), 2_400_000, 2_500_000) == 500 - 196
}

test "a gradient that would strand a train or beat its brakes is refused" {
  expect Route(line_with_grade(60_000), railcar(), :down) fails :to_start(1_100_000)
  expect Route(line_with_grade(60_000), railcar(), :up) fails :to_stop(1_900_000)
}

// Gravity takes 499 mm/s² on the first and 500 on the second, which is all that the railcar has.
test "a train needs some power and some braking to spare" {
  direction = each(Direction.all)
  expect Route(line_with_grade(50_900), railcar(), direction) succeeds
  expect Route(line_with_grade(51_000), railcar(), direction) fails :to_start(_) | :to_stop(_)
}
