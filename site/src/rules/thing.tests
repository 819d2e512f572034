import ./light { Spot }
import ./patch { Patch, Square, squares_under }

// The thing laid flat on the wall at ten times its size, so that a square is a square millimeter.
fn footprint(thing: Thing) -> Set<Square> {
  squares_under(thing.solids().map(solid => Patch.around(solid.corners.map(corner => {
    point = (corner * 10.0).point()
    Spot { x: point.x, y: point.y }
  }))))
}

test "each thing reaches from 0 to its length, and its thread is tied to it" {
  thing = Thing.all[each(0..Thing.all.size)]
  squares = footprint(thing)
  expect squares.has(Square { column: 2, row: 0 })
  expect squares.has(Square { column: thing.length.to_int_clamped() - 2, row: 0 })
  expect squares.has(Square {
    column: thing.knot_x.to_int_clamped(),
    row: thing.knot_y.to_int_clamped(),
  })
}

test "light gets between the comb's ten teeth" {
  squares = footprint(:comb)
  left_edges = squares.count(
    square => square.row == 30 and not squares.has(Square { ..square, column: square.column - 1 })
  )
  expect left_edges == 10
}
