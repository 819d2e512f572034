// Convex patches of the wall, and the squares of the wall that they cover.
import ./light { Spot }

part proofs/patch

// Area is measured in squares of one centimeter. They go on forever in every direction, so no
// shadow can escape being counted.
const square_size = 10 * light.units_per_mm

pub data Square { column: Int, row: Int }

// The corners go clockwise, as they're seen on the wall.
pub data Patch { corners: List<Spot> }

// How far `spot` is to the right of the line from `from` to `to`, times that line's length.
pub spec fn side(from: Spot, to: Spot, spot: Spot) -> Int {
  (to.x - from.x) * (spot.y - from.y) - (to.y - from.y) * (spot.x - from.x)
}

// The spot doesn't stick out past all of `spots` in any direction. That's to say, it's inside a
// rubber band that's stretched around them.
pub spec fn is_among(spot: Spot, spots: [Spot]) -> Bool {
  every from: Spot, to: Spot { is_matched(spot, spots, from, to) }
}

// One of `spots` is at least as far to the left of the line as `spot` is.
pub spec fn is_matched(spot: Spot, spots: [Spot], from: Spot, to: Spot) -> Bool {
  any other in spots { side(from, to, other) <= side(from, to, spot) }
}

// No edge of the chain has the spot on its left.
pub spec fn is_right_of(chain: [Spot], spot: Spot) -> Bool {
  every i in 1..chain.size { side(chain[i - 1], chain[i], spot) >= 0 }
}

// The same, with an edge from the last corner back to the first.
pub spec fn is_ringed_by(corners: [Spot], spot: Spot) -> Bool {
  corners.size > 0
    and is_right_of(corners, spot)
    and side(corners[corners.size - 1], corners[0], spot) >= 0
}

// The spot is in the patch or on its edge. The bounds matter only to a patch that's flat.
pub spec fn Patch.covers(self, spot: Spot) -> Bool {
  is_ringed_by(@corners, spot)
    and (any corner in @corners { corner.x <= spot.x })
    and (any corner in @corners { corner.x >= spot.x })
    and (any corner in @corners { corner.y <= spot.y })
    and (any corner in @corners { corner.y >= spot.y })
}

// A square is 100 units across.
pub spec fn is_middle(spot: Spot, square: Square) -> Bool {
  spot.x == 100 * square.column + 50 and spot.y == 100 * square.row + 50
}

pub spec fn Patch.shades(self, square: Square) -> Bool {
  any spot: Spot { is_middle(spot, square) and @covers(spot) }
}

pub spec fn is_under(square: Square, patches: [Patch]) -> Bool {
  any patch in patches { patch.shades(square) }
}

// The smallest convex patch that holds all the spots, by Andrew's monotone chain.
pub fn Patch.around(spots: [Spot]) -> Patch {
  claim every corner in result.corners { spots.has(corner) }
  claim every spot in spots { is_ringed_by(result.corners, spot) }
  claim every spot: Spot { result.covers(spot) == is_among(spot, spots) } by {
    ring_is_hull(result, spots, spot)
  }

  if spots.size < 2 { return Patch { corners: spots } }
  sorted = spots.sorted_by(spot => (spot.x, spot.y))
  prove is_swept(sorted, true) and is_swept(sorted.reversed(), false)
  corners = half_hull(sorted) + half_hull(sorted.reversed())
  prove corners.has(sorted[0]) and corners.has(sorted[sorted.size - 1])
  prove every spot in spots { is_flanked_by(corners, spot) }
  Patch { corners }
}

// The last spot is left off, since the other half begins with it.
fn half_hull(spots: [Spot]) -> List<Spot> {
  proved require is_swept(spots, true) or is_swept(spots, false)
  claim every corner in result { spots.has(corner) }
  claim if spots.size >= 2 { result.size > 0 and result[0] == spots[0] }
  claim if spots.size >= 2 {
    every spot in spots {
      is_right_of(result, spot) and side(result[result.size - 1], spots[spots.size - 1], spot) >= 0
    }
  }

  spec rightward = is_swept(spots, true)
  prove is_swept(spots, rightward)
  var chain = List<Spot>()
  for at, spot in spots {
    invariant if at == 0 {
      chain.size == 0
    } else {
      chain[0] == spots[0] and chain[chain.size - 1] == spots[at - 1]
    }

    // The chain runs from the first spot to the latest, with every spot so far on its right.
    invariant every i in 0..at { is_right_of(chain, spots[i]) }

    while chain.size >= 2 and turn(chain[chain.size - 2], chain[chain.size - 1], spot) <= 0 {
      invariant is_swept(chain, rightward)
      invariant every i in 0..at { is_right_of(chain, spots[i]) }
      invariant if at > 0 { clears(chain[chain.size - 1], spot, spots[..at], rightward) }

      proof corner_can_go(
        chain[chain.size - 2],
        chain[chain.size - 1],
        spot,
        spots[..at],
        rightward,
      )
      _ = chain.pop()
    }

    proof chain_can_grow(chain, spot, spots[..at], rightward)
    chain.push(spot)
  }

  _ = chain.pop()
  chain
}

// This is positive if going from a to b to c turns clockwise, and zero if they're in line.
fn turn(a: Spot, b: Spot, c: Spot) -> Int {
  claim result == side(a, b, c)

  (b.x - a.x) * (c.y - a.y) - (b.y - a.y) * (c.x - a.x)
}

fn Patch.holds(self, spot: Spot) -> Bool {
  claim result == is_ringed_by(@corners, spot)

  var previous = @corners.last() else return false
  for corner in @corners {
    if turn(previous, corner, spot) < 0 { return false }
    previous = corner
  }

  true
}

fn Square.middle(self) -> Spot {
  Spot { x: @column * square_size + square_size / 2, y: @row * square_size + square_size / 2 }
}

// The squares whose middles lie in any of the patches.
pub fn squares_under(patches: [Patch]) -> Set<Square> {
  claim every square: Square { result.has(square) == is_under(square, patches) }

  var squares = Set<Square>()
  for patch in patches {
    (left, right) = span(patch.corners.map(corner => corner.x)) else continue
    (top, bottom) = span(patch.corners.map(corner => corner.y)) else continue
    spec earlier = squares
    prove every seen: Square {
      if patch.shades(seen) { left <= seen.column <= right and top <= seen.row <= bottom }
    }

    for row in top..bottom + 1 {
      invariant every seen: Square {
        squares.has(seen) == (earlier.has(seen) or patch.shades(seen) and seen.row < row)
      }

      for column in left..right + 1 {
        invariant every seen: Square {
          squares.has(seen)
            == (earlier.has(seen) or patch.shades(seen) and (seen.row, seen.column) < (row, column))
        }

        square = Square { column, row }
        if patch.holds(square.middle()) { squares.add(square) }
      }
    }
  }

  squares
}

// The first and last of the rows or columns whose middles lie among these positions.
fn span(positions: [Int]) -> (Int, Int)? {
  claim (result is none) == positions.is_empty()
  claim if result is some((first, last)) {
    every n: Int {
      (first <= n) == (any position in positions { position <= 100 * n + 50 })
        and (n <= last) == (any position in positions { position >= 100 * n + 50 })
    }
  }

  (low, high) = (try positions.min(), try positions.max())
  ((low - square_size / 2).ceil_div(square_size), (high - square_size / 2).floor_div(square_size))
}
