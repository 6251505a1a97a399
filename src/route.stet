// The line as one kind of train meets it in one direction. Positions are those of the train's
// front, from its origin. It starts at the first signal, and ends with its tail just past the last
// one.
import ./curve { Curve }
import ./piece { Piece }
import ./railway { Direction, Line, Stock }
import ./units { SpeedLimit }

// `slowdowns` has a curve for the finish and for each place where the limit falls, in the order
// that they start. `stops` has one for each place where a train can be told to stop.
pub data Route {
  stock: Stock,
  pieces: List<Piece>,
  finish: Int,
  slowdowns: List<Curve>,
  stops: Map<Int, Curve>,
} where stops.all((spot, stop) => stop.spot == spot and stop.target == 0)

// A gradient that a train couldn't start on or stop on, and its distance from the first station.
pub type TooSteep = to_start(at: Int) | to_stop(at: Int)

data Zone { from: Int, to: Int, speed: SpeedLimit }
data Slope { from: Int, to: Int, grade: Int }

pub fn Route.new(line: Line, stock: Stock, direction: Direction) -> Route {
  pieces = pieces_of(line, stock, direction)
  finish = line.length() + stock.length
  spots = line.signals(direction).positions + [finish]
  stops = Map.of(spots, spot => (spot, Curve(pieces, stock, spot, 0)))

  var slowdowns: List<Curve> = [Curve(pieces, stock, finish, 0)]
  for index in 1..pieces.size {
    Piece { from, limit, .. } = pieces[index]
    if limit < pieces[index - 1].limit { slowdowns.push(Curve(pieces, stock, from, limit)) }
  }

  slowdowns.sort_by(each => each.start)
  Route { stock, pieces, finish, slowdowns, stops }
}

pub fn Route.curve_to(self, stop: Int) -> Curve {
  claim result.spot == stop and result.target == 0

  @stops.get(stop) else panic("a train is told to stop where there's no signal")
}

fn pieces_of(line: Line, stock: Stock, direction: Direction) -> List<Piece> {
  zones = speed_zones(line, direction)
  slopes = slopes_of(line, direction)
  cuts = cuts_of(zones, slopes, stock.length)

  var pieces = List<Piece>()
  for index in 1..cuts.size {
    (from, to) = (cuts[index - 1], cuts[index])
    var limit = stock.top_speed
    for zone in zones {
      if zone.from < to and from - stock.length < zone.to { limit = min(limit, zone.speed) }
    }

    first_rise = rise_at(slopes, from, stock.length)
    rise_per_mm = (rise_at(slopes, to, stock.length) - first_rise) / (to - from)
    next = Piece { from, to, limit, first_rise, rise_per_mm }
    drag = next.drag(stock, to)
    if drag >= stock.acceleration { fail TooSteep.to_start(place_of(line, direction, to)) }
    if -drag >= stock.braking { fail TooSteep.to_stop(place_of(line, direction, to)) }
    pieces.push(next)
  }

  pieces
}

// Something changes whenever the front or the tail meets the edge of a zone or a slope.
fn cuts_of(zones: [Zone], slopes: [Slope], length: Int) -> List<Int> {
  var edges = List<Int>()
  for zone in zones { edges.extend([zone.from, zone.to]) }
  for slope in slopes { edges.extend([slope.from, slope.to]) }
  var cuts = (edges + edges.map(edge => edge + length)).sorted()
  cuts.dedup()
  cuts
}

// The distance of a train's front from the first station, or of the station that it has run into.
fn place_of(line: Line, direction: Direction, position: Int) -> Int {
  line.facing(direction, min(position, line.length()))
}

fn facing_range(line: Line, direction: Direction, from: Int, to: Int) -> (Int, Int) {
  (one, other) = (line.facing(direction, from), line.facing(direction, to))
  (min(one, other), max(one, other))
}

fn speed_zones(line: Line, direction: Direction) -> List<Zone> {
  var zones = List<Zone>()
  for index, section in line.sections {
    (from, to) = facing_range(line, direction, line.start_of(index), line.start_of(index + 1))
    zones.push(Zone { from, to, speed: section.speed })
  }

  for limit in line.limits {
    if limit.direction == direction.opposite() { continue }
    (from, to) = facing_range(line, direction, limit.from, limit.to)
    zones.push(Zone { from, to, speed: limit.speed })
  }

  zones
}

fn slopes_of(line: Line, direction: Direction) -> List<Slope> {
  line.gradients.map(gradient => {
    (from, to) = facing_range(line, direction, gradient.from, gradient.to)
    Slope { from, to, grade: if direction is :down { gradient.grade } else { -gradient.grade } }
  })
}

fn rise_at(slopes: [Slope], front: Int, length: Int) -> Int {
  slopes.sum(slope => {
    overlap = min(slope.to, front) - max(slope.from, front - length)
    max(overlap, 0) * slope.grade
  })
}
