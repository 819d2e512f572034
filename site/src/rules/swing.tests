import ./patch { Square, squares_under }

// The spoon is 200 mm long, so this shadow is four times its size.
const upright = Placement {
  thing: :wooden_spoon,
  from: Vector { x: 600.0, y: 1200.0 },
  to: Vector { x: 600.0, y: 400.0 },
}

test "at its mark, a thing hangs where it casts the shadow that was asked for" {
  pose = Swing.through(upright, 4000).pose_at(4000)
  expect pose.knot.point() == Point { x: 9750, y: 8650, z: 22_500 }

  squares = squares_under(pose.shadow())
  rows = squares.map(square => square.row)
  expect (rows.min(), rows.max()) == (some(40), some(119))

  // The bowl is at the top.
  expect squares.has(Square { column: 68, row: 62 })
  expect not squares.has(Square { column: 68, row: 98 })
}

test "neither the thread nor the thing ever stretches" (tick: Tick) {
  swing = Swing.through(upright, 4000)
  (first, later) = (swing.pose_at(0), swing.pose_at(tick))
  expect later.hook == first.hook
  expect (later.knot - later.hook).length().is_near((first.knot - first.hook).length(), 0.001)
  for i, corner in later.solids[1].corners {
    before = first.solids[1].corners[i]
    expect (corner - later.knot).length().is_near((before - first.knot).length(), 0.001)
    expect (corner - later.hook).length().is_near((before - first.hook).length(), 0.001)
  }
}

test "a thing reaches its mark on the way to the lamp, with its shadow swelling" {
  swing = Swing.through(upright, 4000)
  (early, marked, late) = (swing.pose_at(3700), swing.pose_at(4000), swing.pose_at(4200))
  expect early.knot.z < marked.knot.z < late.knot.z
  expect area(early) < area(marked) < area(late)
}

test "a swing doesn't jump when it starts over" {
  swing = Swing.through(upright, 4000)
  (last, first) = (swing.pose_at(ticks_per_turn - 1), swing.pose_at(0))
  expect (last.solids[2].corners[0] - first.solids[2].corners[0]).length() < 1.0
}

fn area(pose: Pose) -> Int { squares_under(pose.shadow()).size }
