// The line as one kind of train meets it in one direction. Positions are those of the train's
// front, from its origin. It starts at the first signal, and ends with its tail just past the last
// one.
import ./railway { Direction, Line, Stock }
import ./units { SpeedLimit }

const gravity = 9807  // mm/s²

// What the brakes and the gradient can do together, in mm/s².
pub type Braking = Int where 1 <= it <= 6000

// A stretch over which the train has one speed limit, and the gradient under it changes evenly. A
// drag is the speed that gravity takes away each second, so it's negative downhill.
pub data Piece {
  from: Int,
  to: Int,
  limit: SpeedLimit,
  first_drag: Int,
  last_drag: Int,
  braking: Braking,
}

pub data Route { stock: Stock, pieces: List<Piece>, finish: Int }

// A gradient that a train couldn't start on or stop on, and its distance from the first station.
pub type TooSteep = to_start(at: Int) | to_stop(at: Int)

data Zone { from: Int, to: Int, speed: SpeedLimit }
data Slope { from: Int, to: Int, grade: Int }

pub fn Piece.drag(self, position: Int) -> Int {
  @first_drag + (@last_drag - @first_drag) * (position - @from) / (@to - @from)
}

pub fn Route.new(line: Line, stock: Stock, direction: Direction) -> Route {
  zones = speed_zones(line, direction)
  slopes = slopes_of(line, direction)
  finish = line.length() + stock.length
  cuts = cuts_of(zones, slopes, stock.length)
  normal_cuts = cuts_of(speed_zones(Line { ..line, limits: [] }, direction), slopes, stock.length)

  var pieces = List<Piece>()
  for index in 1..cuts.size {
    (from, to) = (cuts[index - 1], cuts[index])
    first_drag = drag_at(slopes, from, stock.length)
    last_drag = drag_at(slopes, to, stock.length)
    if last_drag >= stock.acceleration { fail TooSteep.to_start(place_of(line, direction, to)) }

    // The driver allows for the worst gradient of the piece that there'd be without the works. If a
    // temporary limit's ends counted too, it would let the train brake later and so gain time.
    next = normal_cuts.partition_point(cut => cut < to)
    (start, end) = (normal_cuts[next - 1], normal_cuts[next])
    worst_drag = min(drag_at(slopes, start, stock.length), drag_at(slopes, end, stock.length))
    braking = Braking.of(stock.braking + worst_drag)
      else fail TooSteep.to_stop(place_of(line, direction, end))

    var limit = stock.top_speed
    for zone in zones {
      if zone.from < to and from - stock.length < zone.to { limit = min(limit, zone.speed) }
    }

    pieces.push(Piece { from, to, limit, first_drag, last_drag, braking })
  }

  Route { stock, pieces, finish }
}

// Something changes whenever the front or the tail meets the edge of a zone or a slope.
fn cuts_of(zones: [Zone], slopes: [Slope], length: Int) -> List<Int> {
  var edges = List<Int>()
  for zone in zones { edges.extend([zone.from, zone.to]) }
  for slope in slopes { edges.extend([slope.from, slope.to]) }
  var cuts = (edges + edges.map(edge => edge + length)).sorted()
  cuts.dedup()
  cuts
}

// The distance of a train's front from the first station, or of the station that it has run into.
fn place_of(line: Line, direction: Direction, position: Int) -> Int {
  line.facing(direction, min(position, line.length()))
}

fn facing_range(line: Line, direction: Direction, from: Int, to: Int) -> (Int, Int) {
  (one, other) = (line.facing(direction, from), line.facing(direction, to))
  (min(one, other), max(one, other))
}

fn speed_zones(line: Line, direction: Direction) -> List<Zone> {
  var zones = List<Zone>()
  for index, section in line.sections {
    (from, to) = facing_range(line, direction, line.start_of(index), line.start_of(index + 1))
    zones.push(Zone { from, to, speed: section.speed })
  }

  for limit in line.limits {
    if limit.direction == direction.opposite() { continue }
    (from, to) = facing_range(line, direction, limit.from, limit.to)
    zones.push(Zone { from, to, speed: limit.speed })
  }

  zones
}

fn slopes_of(line: Line, direction: Direction) -> List<Slope> {
  line.gradients.map(gradient => {
    (from, to) = facing_range(line, direction, gradient.from, gradient.to)
    Slope { from, to, grade: if direction is :down { gradient.grade } else { -gradient.grade } }
  })
}

// The train's weight is spread evenly, so it feels the average of the grades under it.
fn drag_at(slopes: [Slope], front: Int, length: Int) -> Int {
  rise = slopes.sum(slope => {
    overlap = min(slope.to, front) - max(slope.from, front - length)
    max(overlap, 0) * slope.grade
  })

  rise / length * gravity / 1_000_000
}
