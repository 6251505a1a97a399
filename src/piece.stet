// The pieces that a route is cut into, and what gravity does to a train on them.
import ./railway { Stock }
import ./units { SpeedLimit }

const gravity = 9807  // mm/s²

// What the brakes and the gradient can do together, in mm/s².
pub type Braking = Int where 1 <= it <= 6000

// A stretch over which the train has one speed limit, and the gradient under it changes evenly. A
// rise is the sum of the grades under each millimeter of the train. It's exact, so a drag doesn't
// depend on where the pieces were cut.
pub data Piece { from: Int, to: Int, limit: SpeedLimit, first_rise: Int, rise_per_mm: Int }

// The speed that gravity takes away each second, so it's negative downhill. The train's weight is
// spread evenly, so it feels the average of the grades under it.
pub fn Piece.drag(self, stock: Stock, position: Int) -> Int {
  rise = @first_rise + @rise_per_mm * (position - @from)
  rise / stock.length * gravity / 1_000_000
}

// Where two pieces meet, this is the earlier one.
pub fn index_at(pieces: [Piece], position: Int) -> Size {
  pieces.partition_point(piece => piece.to < position)
}

// The least that the train can brake by, on the part of its route that's in `from..=to`.
pub fn worst_braking(pieces: [Piece], stock: Stock, from: Int, to: Int) -> Braking {
  start = max(from, 0)
  ahead = pieces[index_at(pieces, start)..]
  var worst = ahead[0].drag(stock, start)
  for piece in ahead {
    if piece.from >= to { break }
    worst = min(worst, piece.drag(stock, min(piece.to, to)))
  }

  Braking.of(stock.braking + worst) else panic("a route has a descent that beats the brakes")
}
