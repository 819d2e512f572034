// Convex patches of the wall, and the squares of the wall that they cover.
import ./light { Spot }

// Area is measured in squares of one centimeter. They go on forever in every direction, so no
// shadow can escape being counted.
const square_size = 10 * light.units_per_mm

pub data Square { column: Int, row: Int }

// The corners go clockwise, as they're seen on the wall.
pub data Patch { corners: List<Spot> }

// The smallest convex patch that holds all the spots, by Andrew's monotone chain.
pub fn Patch.around(spots: [Spot]) -> Patch {
  sorted = spots.sorted_by(spot => (spot.x, spot.y))
  Patch { corners: half_hull(sorted) + half_hull(sorted.reversed()) }
}

// The last spot is left off, since the other half begins with it.
fn half_hull(spots: [Spot]) -> List<Spot> {
  var chain = List<Spot>()
  for spot in spots {
    while chain.size >= 2 and turn(chain[chain.size - 2], chain[chain.size - 1], spot) <= 0 {
      _ = chain.pop()
    }

    chain.push(spot)
  }

  _ = chain.pop()
  chain
}

// This is positive if going from a to b to c turns clockwise, and zero if they're in line.
fn turn(a: Spot, b: Spot, c: Spot) -> Int { (b.x - a.x) * (c.y - a.y) - (b.y - a.y) * (c.x - a.x) }

fn Patch.holds(self, spot: Spot) -> Bool {
  var previous = @corners.last() else return false
  for corner in @corners {
    if turn(previous, corner, spot) < 0 { return false }
    previous = corner
  }

  true
}

fn Square.middle(self) -> Spot {
  Spot { x: @column * square_size + square_size / 2, y: @row * square_size + square_size / 2 }
}

// The squares whose middles lie in any of the patches.
pub fn squares_under(patches: [Patch]) -> Set<Square> {
  var squares = Set<Square>()
  for patch in patches {
    (left, right) = span(patch.corners.map(corner => corner.x)) else continue
    (top, bottom) = span(patch.corners.map(corner => corner.y)) else continue
    for row in top..=bottom {
      for column in left..=right {
        square = Square { column, row }
        if patch.holds(square.middle()) { squares.add(square) }
      }
    }
  }

  squares
}

// The first and last of the rows or columns whose middles lie among these positions.
fn span(positions: [Int]) -> (Int, Int)? {
  (low, high) = (try positions.min(), try positions.max())
  ((low - square_size / 2).ceil_div(square_size), (high - square_size / 2).floor_div(square_size))
}
