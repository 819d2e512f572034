// Why the monotone chain finds the smallest convex patch.
part of patch

// The order in which a sweep across the wall meets spots. It can go either way.
spec fn precedes(a: Spot, b: Spot, rightward: Bool) -> Bool {
  if rightward {
    a.x < b.x or a.x == b.x and a.y <= b.y
  } else {
    a.x > b.x or a.x == b.x and a.y >= b.y
  }
}

spec fn is_swept(spots: [Spot], rightward: Bool) -> Bool {
  every later in 0..spots.size {
    every earlier in 0..later { precedes(spots[earlier], spots[later], rightward) }
  }
}

// An edge from `corner` to `next` would have on its right all that's been seen since `corner`.
spec fn clears(corner: Spot, next: Spot, seen: [Spot], rightward: Bool) -> Bool {
  every spot in seen {
    if precedes(corner, spot, rightward) { side(corner, next, spot) >= 0 }
  }
}

// Spots that are all ahead of `origin` span less than half a turn from there. So if `b` is
// clockwise of `a`, and `c` of `b`, then `c` is clockwise of `a`.
proof fn turns_add_up(origin: Spot, a: Spot, b: Spot, c: Spot, rightward: Bool) {
  require precedes(origin, a, rightward) and precedes(origin, c, rightward)
  require precedes(origin, b, rightward) and b != origin
  require side(origin, a, b) >= 0 and side(origin, b, c) >= 0
  claim side(origin, a, c) >= 0

  prove side(origin, a, c) * (b.x - origin.x)
    == side(origin, a, b) * (c.x - origin.x) + side(origin, b, c) * (a.x - origin.x)
}

// A corner that `next` hides isn't needed.
proof fn corner_can_go(kept: Spot, dropped: Spot, next: Spot, seen: [Spot], rightward: Bool) {
  require precedes(kept, dropped, rightward) and precedes(dropped, next, rightward)
  require side(kept, dropped, next) <= 0 and clears(dropped, next, seen, rightward)
  require every spot in seen { side(kept, dropped, spot) >= 0 }
  claim clears(kept, next, seen, rightward)

  prove every spot in seen {
    if kept != dropped and precedes(kept, spot, rightward) { side(kept, next, spot) >= 0 }
  } by {
    turns_add_up(kept, next, dropped, spot, rightward)
  }
}

// Once the hidden corners have gone, the new edge holds the old spots, and the old edges the new.
proof fn chain_can_grow(chain: [Spot], next: Spot, seen: [Spot], rightward: Bool) {
  require is_swept(chain, rightward)
  require every corner in chain { seen.has(corner) }
  require every spot in seen {
    chain.size > 0
      and precedes(chain[0], spot, rightward)
      and precedes(spot, next, rightward)
      and is_right_of(chain, spot)
  }

  require if chain.size > 0 { clears(chain[chain.size - 1], next, seen, rightward) }
  require if chain.size > 1 { side(chain[chain.size - 2], chain[chain.size - 1], next) > 0 }
  claim every spot in seen { side(chain[chain.size - 1], next, spot) >= 0 }
  claim is_right_of(chain, next)

  if chain.size > 1 {
    (before, end) = (chain[chain.size - 2], chain[chain.size - 1])
    prove every spot in seen {
      if precedes(spot, end, rightward) { side(end, next, spot) >= 0 }
    } by {
      new_edge_holds(before, end, next, spot, rightward)
    }

    prove every i in 1..chain.size { side(chain[i - 1], chain[i], next) >= 0 } by {
      if chain[i - 1] != end { turns_add_up(chain[i - 1], chain[i], end, next, rightward) }
    }
  }
}

proof fn new_edge_holds(before: Spot, end: Spot, next: Spot, spot: Spot, rightward: Bool) {
  require precedes(before, end, rightward) and precedes(spot, end, rightward)
  require precedes(end, next, rightward)
  require side(before, end, spot) >= 0 and side(before, end, next) > 0
  claim side(end, next, spot) >= 0

  prove side(end, next, spot) * (end.x - before.x)
    == side(before, end, spot) * (next.x - end.x) + side(before, end, next) * (end.x - spot.x)
}

// A sweep meets a corner no later than the spot, and one no earlier.
spec fn is_flanked_by(corners: [Spot], spot: Spot) -> Bool {
  (any corner in corners { precedes(corner, spot, true) })
    and (any corner in corners { precedes(spot, corner, true) })
}

// A ring that's made of some of the spots, and goes around them all, covers just what's among them.
proof fn ring_is_hull(patch: Patch, spots: [Spot], spot: Spot) {
  require every corner in patch.corners { spots.has(corner) }
  require every other in spots {
    is_ringed_by(patch.corners, other) and is_flanked_by(patch.corners, other)
  }

  claim patch.covers(spot) == is_among(spot, spots)

  if patch.covers(spot) {
    prove every from: Spot, to: Spot { is_matched(spot, spots, from, to) } by {
      covered_is_matched(patch, spot, from, to)
    }
  }

  if is_among(spot, spots) {
    prove every other in spots { patch.covers(other) } by { flanked_is_covered(patch, other) }
    patch_is_convex(patch, spots, spot)
  }
}

const zero = Spot { x: 0, y: 0 }
const one_right = Spot { x: 1, y: 0 }
const one_down = Spot { x: 0, y: 1 }

proof fn patch_is_convex(patch: Patch, spots: [Spot], spot: Spot) {
  require is_among(spot, spots)
  require every other in spots { patch.covers(other) }
  claim patch.covers(spot)

  corners = patch.corners
  prove is_matched(spot, spots, zero, one_right) and is_matched(spot, spots, one_right, zero)
  prove is_matched(spot, spots, zero, one_down) and is_matched(spot, spots, one_down, zero)

  // None of the spots is left of an edge, so this one can't be either.
  prove every i in 1..corners.size { is_matched(spot, spots, corners[i - 1], corners[i]) }
  prove is_matched(spot, spots, corners[corners.size - 1], corners[0])
}

proof fn flanked_is_covered(patch: Patch, spot: Spot) {
  require is_ringed_by(patch.corners, spot) and is_flanked_by(patch.corners, spot)
  claim patch.covers(spot)

  ringed_is_matched(patch.corners, spot, zero, one_right)
  ringed_is_matched(patch.corners, spot, one_right, zero)
}

proof fn covered_is_matched(patch: Patch, spot: Spot, from: Spot, to: Spot) {
  require patch.covers(spot)
  claim is_matched(spot, patch.corners, from, to)

  ringed_is_matched(patch.corners, spot, from, to)
}

// If the spot stuck out past every corner, edges could cross its column in only one direction. A
// ring has to come back, so it would have to lie wholly in that column.
proof fn ringed_is_matched(corners: [Spot], spot: Spot, from: Spot, to: Spot) {
  require is_ringed_by(corners, spot)
  require (any corner in corners { corner.x <= spot.x })
    and (any corner in corners { corner.x >= spot.x })
  claim is_matched(spot, corners, from, to) or every corner in corners { corner.x == spot.x }

  if not is_matched(spot, corners, from, to) {
    rightward = to.x < from.x
    last = corners.size - 1
    stages = corners.map(corner => stage(corner, spot, rightward))
    prove every i in 1..corners.size { stages[i - 1] <= stages[i] } by {
      edge_goes_one_way(corners[i - 1], corners[i], spot, from, to)
    }

    edge_goes_one_way(corners[last], corners[0], spot, from, to)

    // The stage never falls on the way around, and ends where it began, so it never changes.
    prove every i in 0..corners.size { stages[i] == stages[0] } by {
      never_falls(stages, 0, i)
      never_falls(stages, i, last)
    }
  }
}

// Whether a sweep meets the corner before the spot's column, in it, or after it.
spec fn stage(corner: Spot, spot: Spot, rightward: Bool) -> Int {
  if corner.x == spot.x { 0 } else if (corner.x > spot.x) == rightward { 1 } else { -1 }
}

proof fn edge_goes_one_way(a: Spot, b: Spot, spot: Spot, from: Spot, to: Spot) {
  require side(a, b, spot) >= 0
  require side(from, to, a) > side(from, to, spot) and side(from, to, b) > side(from, to, spot)
  claim stage(a, spot, to.x < from.x) <= stage(b, spot, to.x < from.x)

  past_a = side(from, to, a) - side(from, to, spot)
  past_b = side(from, to, b) - side(from, to, spot)
  prove side(a, b, spot) * (to.x - from.x) == past_b * (a.x - spot.x) - past_a * (b.x - spot.x)
}

proof fn never_falls(stages: [Int], earlier: Int, later: Int) {
  require 0 <= earlier <= later < stages.size
  require every i in 1..stages.size { stages[i - 1] <= stages[i] }
  claim stages[earlier] <= stages[later]

  if earlier < later { never_falls(stages, earlier, later - 1) }
}
