// Why the monotone chain finds the smallest convex patch.
part of patch

// The order in which a sweep across the wall meets spots. It can go either way.
spec fn precedes(a: Spot, b: Spot, rightward: Bool) -> Bool {
  if rightward {
    a.x < b.x or a.x == b.x and a.y <= b.y
  } else {
    a.x > b.x or a.x == b.x and a.y >= b.y
  }
}

spec fn is_swept(spots: [Spot], rightward: Bool) -> Bool {
  every later in 0..spots.size {
    every earlier in 0..later { precedes(spots[earlier], spots[later], rightward) }
  }
}

// An edge from `corner` to `next` would have on its right all that's been seen since `corner`.
spec fn clears(corner: Spot, next: Spot, seen: [Spot], rightward: Bool) -> Bool {
  every spot in seen {
    if precedes(corner, spot, rightward) { side(corner, next, spot) >= 0 }
  }
}

// Spots that are all ahead of `origin` span less than half a turn from there. So if `b` is
// clockwise of `a`, and `c` of `b`, then `c` is clockwise of `a`.
proof fn turns_add_up(origin: Spot, a: Spot, b: Spot, c: Spot, rightward: Bool) {
  require precedes(origin, a, rightward) and precedes(origin, c, rightward)
  require precedes(origin, b, rightward) and b != origin
  require side(origin, a, b) >= 0 and side(origin, b, c) >= 0
  claim side(origin, a, c) >= 0

  prove side(origin, a, c) * (b.x - origin.x)
    == side(origin, a, b) * (c.x - origin.x) + side(origin, b, c) * (a.x - origin.x)
}

// A corner that `next` hides isn't needed.
proof fn corner_can_go(kept: Spot, dropped: Spot, next: Spot, seen: [Spot], rightward: Bool) {
  require precedes(kept, dropped, rightward) and precedes(dropped, next, rightward)
  require side(kept, dropped, next) <= 0 and clears(dropped, next, seen, rightward)
  require every spot in seen { side(kept, dropped, spot) >= 0 }
  claim clears(kept, next, seen, rightward)

  prove every spot in seen {
    if kept != dropped and precedes(kept, spot, rightward) { side(kept, next, spot) >= 0 }
  } by {
    turns_add_up(kept, next, dropped, spot, rightward)
  }
}

// Once the hidden corners have gone, the new edge holds the old spots, and the old edges the new.
proof fn chain_can_grow(chain: [Spot], next: Spot, seen: [Spot], rightward: Bool) {
  require is_swept(chain, rightward)
  require every corner in chain { seen.has(corner) }
  require every spot in seen {
    chain.size > 0
      and precedes(chain[0], spot, rightward)
      and precedes(spot, next, rightward)
      and is_right_of(chain, spot)
  }

  require if chain.size > 0 { clears(chain[chain.size - 1], next, seen, rightward) }
  require if chain.size > 1 { side(chain[chain.size - 2], chain[chain.size - 1], next) > 0 }
  claim every spot in seen { side(chain[chain.size - 1], next, spot) >= 0 }
  claim is_right_of(chain, next)

  if chain.size > 1 {
    (before, end) = (chain[chain.size - 2], chain[chain.size - 1])
    prove every spot in seen {
      if precedes(spot, end, rightward) { side(end, next, spot) >= 0 }
    } by {
      new_edge_holds(before, end, next, spot, rightward)
    }

    prove every spot in seen { side(end, next, spot) >= 0 }
    prove every i in 1..chain.size { side(chain[i - 1], chain[i], next) >= 0 } by {
      prove seen.has(end) and seen.has(chain[i - 1])
      prove side(end, next, chain[i - 1]) >= 0
      prove side(chain[i - 1], chain[i], end) >= 0
      if chain[i - 1] != end { turns_add_up(chain[i - 1], chain[i], end, next, rightward) }
    }
  }
}

proof fn new_edge_holds(before: Spot, end: Spot, next: Spot, spot: Spot, rightward: Bool) {
  require precedes(before, end, rightward) and precedes(spot, end, rightward)
  require precedes(end, next, rightward)
  require side(before, end, spot) >= 0 and side(before, end, next) > 0
  claim side(end, next, spot) >= 0

  prove side(end, next, spot) * (end.x - before.x)
    == side(before, end, spot) * (next.x - end.x) + side(before, end, next) * (end.x - spot.x)
}
