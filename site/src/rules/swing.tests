import ./patch { squares_under }

// The spoon is 200 mm long, so this shadow is four times its size.
const upright = Placement {
  thing: :wooden_spoon,
  from: Vector { x: 600.0, y: 1200.0 },
  to: Vector { x: 600.0, y: 400.0 },
}

test "at its mark, a thing hangs where it casts the shadow that was asked for" {
  pose = Swing.through(upright, 4000).pose_at(4000)
  expect pose.knot.point() == Point { x: 9750, y: 8650, z: 22_500 }

  squares = squares_under(pose.shadow())
  rows = squares.map(square => square.row)
  expect (rows.min(), rows.max()) == (some(40), some(119))

  // The bowl is at the top.
  expect squares.has(Square { column: 68, row: 62 })
  expect not squares.has(Square { column: 68, row: 98 })
}

test "neither the thread nor the thing ever stretches" (tick: Tick) {
  swing = Swing.through(upright, 4000)
  (first, later) = (swing.pose_at(0), swing.pose_at(tick))
  expect later.hook == first.hook
  expect (later.knot - later.hook).length().is_near((first.knot - first.hook).length(), 0.001)
  for i, corner in later.solids[1].corners {
    before = first.solids[1].corners[i]
    expect (corner - later.knot).length().is_near((before - first.knot).length(), 0.001)
    expect (corner - later.hook).length().is_near((before - first.hook).length(), 0.001)
  }
}

test "a thing reaches its mark on the way to the lamp, with its shadow swelling" {
  swing = Swing.through(upright, 4000)
  (early, marked, late) = (swing.pose_at(3700), swing.pose_at(4000), swing.pose_at(4200))
  expect early.knot.z < marked.knot.z < late.knot.z
  expect area(early) < area(marked) < area(late)
}

test "a swing doesn't jump when it starts over" {
  swing = Swing.through(upright, 4000)
  (last, first) = (swing.pose_at(ticks_per_turn - 1), swing.pose_at(0))
  expect (last.solids[2].corners[0] - first.solids[2].corners[0]).length() < 1.0
}

fn area(pose: Pose) -> Int { squares_under(pose.shadow()).size }

// This spoon lies across its thread, so its bowl shows how far it has turned.
const level = Placement { ..upright, to: Vector { x: 1400.0, y: 1200.0 } }

// Where the bowl is when you look along the thread: how far to the right, and how far to the front.
fn bowl_around_thread(pose: Pose) -> (F64, F64) {
  corners = pose.solids[2].corners
  var offset = Vector {}
  for corner in corners { offset += (corner - pose.knot) / F64(corners.size) }

  thread = pose.knot - pose.hook
  (offset.x, (offset.z * thread.y - offset.y * thread.z) / thread.length())
}

// The knot is 110 mm along the spoon, and the middle of the bowl is at 144.
test "a thing turns steadily on its thread, once around in 9,000 ticks" (mark: Tick) {
  swing = Swing.through(level, mark)
  for degrees in 0..360 by 15 {
    (right, front) = bowl_around_thread(swing.pose_at((mark + 25 * degrees) % 9_000))
    angle = F64(degrees).to_radians()
    expect right.is_near(34.0 * angle.cos(), 0.001) and front.is_near(-34.0 * angle.sin(), 0.001)
  }
}

// The knot is 750 mm from the lamp at its mark, and 675 below its hook. 42% of 750 is 315.
test "a thing swings twice in a turn, straight at the lamp, and as far to each side of its hook" {
  swing = Swing.through(upright, 4000)
  threads = List.filled_by(900, i => {
    pose = swing.pose_at(10 * i)
    pose.knot - pose.hook
  })

  leans = threads.map(thread => thread.z / thread.y)
  expect threads.all(thread => thread.x == 0.0 and thread.y > 0.0)
  expect leans.max() is some(most) and most.is_near(315.0 / 675.0, 0.001)
  expect leans.min() is some(least) and least.is_near(-315.0 / 675.0, 0.001)

  var approaches = 0
  for i in 1..leans.size - 1 {
    if leans[i - 1] < leans[i] and leans[i] >= leans[i + 1] { approaches += 1 }
  }

  expect approaches == 2
}

test "a flipped comb has its teeth on the other side" {
  (is_flipped, teeth_row, bare_row) = each((false, 128, 111), (true, 111, 128))
  pose = Swing.through(Placement { ..level, thing: :comb, is_flipped }, 4000).pose_at(4000)
  rows = squares_under(pose.shadow()).map(square => square.row)
  expect rows.has(teeth_row) and not rows.has(bare_row)
}

// How far each thing reaches from its knot.
const radii: List<F64> = Thing.all.map(radius_of)

fn radius_of(thing: Thing) -> F64 {
  knot = Vector { x: thing.knot_x, y: thing.knot_y }
  distances =
    thing.solids().flat_map(solid => solid.corners).map(corner => (corner - knot).length())
  distances.max() else panic("every thing has corners")
}

// The least and the most that any part of a thing can be from the wall, at any moment. It's none if
// the knot might not be below the hook.
//
// The knot never gets farther from its hook, along z, than `reach` of its distance from the lamp at
// the mark. The hook is behind the marked place, and by no more than that.
fn depths(placement: Placement) -> (F64, F64)? {
  bulb = Vector.at(lamp)
  scale = (placement.to - placement.from).length() / placement.thing.length
  (from_lamp, radius) = (bulb.z / scale, radii[Int(placement.thing)])
  if bulb.y + (placement.from.y - bulb.y) / scale - radius <= hook_y { return none }
  (bulb.z - from_lamp * (1.0 + 2.0 * reach) - radius, bulb.z - from_lamp * (1.0 - reach) + radius)
}

// Whether the thing stays 50 mm from the wall and 150 from the lamp. This builds no pose, so it's
// quick enough to ask of millions.
pub fn has_room(placement: Placement) -> Bool {
  depths(placement) is some((least, most)) and 50.0 < least and most < Vector.at(lamp).z - 150.0
}

test "wherever a thing is hung, it stays within its depths" (
  thing: Thing,
  place: (u8, u8),
  size: u8,
  way: u8,
  is_flipped: Bool,
  mark: Tick,
) {
  from = Vector { x: 10.0 * F64(place.0), y: 300.0 + 5.0 * F64(place.1) }
  span = Vector { x: thing.length * (2.0 + F64(size) / 50.0) }.tilted(F64(way))
  placement = Placement { thing, from, to: from + span, is_flipped }
  (least, most) = depths(placement) else panic("the knot is below the hook")
  swing = Swing.through(placement, mark)
  for tick in 0..ticks_per_turn by 250 {
    for solid in swing.pose_at(tick).solids {
      expect solid.corners.all(corner => least <= corner.z <= most)
    }
  }
}

test "there's no room for a shadow that's too small, too large or too high" {
  expect has_room(upright)
  expect not has_room(Placement { ..upright, to: Vector { x: 600.0, y: 900.0 } })
  expect not has_room(Placement { ..upright, to: Vector { x: 600.0, y: -400.0 } })
  expect not has_room(Placement {
    ..upright,
    from: Vector { y: -2000.0 },
    to: Vector { y: -2800.0 },
  })
}
