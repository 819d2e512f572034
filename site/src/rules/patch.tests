fn box(left: Int, top: Int, right: Int, bottom: Int) -> Patch {
  Patch.around([
    Spot { x: left, y: top },
    Spot { x: right, y: bottom },
    Spot { x: right, y: top },
    Spot { x: left, y: bottom },
  ])
}

fn scatter(pairs: [(i8, i8)]) -> List<Spot> {
  pairs.map(((x, y)) => Spot { x: Int(x) * 5, y: Int(y) * 5 })
}

test "a patch drops the spots inside it and along its edges" {
  patch = Patch.around(scatter([(2, 2), (0, 8), (8, 0), (4, 0), (0, 0), (0, 0)]))
  expect patch.corners == scatter([(0, 0), (8, 0), (0, 8)])
}

test "a patch around one spot holds it, and one around none is empty" {
  expect squares_under([Patch.around([Spot { x: 50, y: 50 }])]).size == 1
  expect Patch.around([]).corners.is_empty()
}

test "a patch holds all of its spots, and invents no corner" (pairs: List<(i8, i8)>) {
  spots = scatter([(0, 0), (1, 0)]) + scatter(pairs)
  patch = Patch.around(spots)
  expect spots.all(spot => patch.holds(spot))
  expect patch.corners.all(corner => spots.has(corner))
}

test "boxes cover their area, and share the squares where they overlap" {
  expect squares_under([]).size == 0
  expect squares_under([box(-200, -100, 200, 200)]).size == 12
  expect squares_under([box(0, 0, 400, 300), box(200, 100, 600, 400)]).size == 20
}

test "a triangle covers the squares that a search of the whole wall finds" (
  a: (i8, i8),
  b: (i8, i8),
  c: (i8, i8),
) {
  [p, q, r] = scatter([a, b, c]) else panic("there are three corners")
  squares = squares_under([Patch.around([p, q, r])])
  for row in -8..8 {
    for column in -8..8 {
      middle = Spot { x: column * 100 + 50, y: row * 100 + 50 }
      expect squares.has(Square { column, row }) == is_in_triangle(middle, p, q, r)
    }
  }
}

// A spot inside a triangle cuts it into three that add up to the whole. The bounds settle the case
// of a triangle that's flat.
fn is_in_triangle(spot: Spot, a: Spot, b: Spot, c: Spot) -> Bool {
  shoelace(spot, a, b) + shoelace(spot, b, c) + shoelace(spot, c, a) == shoelace(a, b, c)
    and min(a.x, min(b.x, c.x)) <= spot.x <= max(a.x, max(b.x, c.x))
    and min(a.y, min(b.y, c.y)) <= spot.y <= max(a.y, max(b.y, c.y))
}

fn shoelace(a: Spot, b: Spot, c: Spot) -> Int {
  (a.x * (b.y - c.y) + b.x * (c.y - a.y) + c.x * (a.y - b.y)).abs()
}
