// Things are modeled from convex solids, since the shadow of one is just the patch around the
// shadows of its corners.
import math { tau }
import ./vector { Vector }

pub data Solid { color: Literal, corners: List<Vector> }

// A slice across a rod. It reaches `width` to each side of its middle, and `depth` toward the lamp.
pub data Slice { middle: Vector, width: F64, depth: F64, direction: F64 = 0.0 }

fn Slice.corners(self, count: Int) -> List<Vector> {
  List.filled_by(count, i => {
    angle = tau * F64(i) / F64(count)
    @middle + Vector { y: @width * angle.cos(), z: @depth * angle.sin() }.tilted(@direction)
  })
}

pub fn rod(color: Literal, from: Slice, to: Slice) -> Solid {
  count = if from.depth > 5.0 { 16 } else { 6 }  // A thin rod looks round with fewer corners.
  Solid { color, corners: from.corners(count) + to.corners(count) }
}

// An egg shape, which reaches `radius` from its middle along each axis.
pub fn ball(color: Literal, middle: Vector, radius: Vector) -> Solid {
  var corners = List<Vector>()
  for degrees in -75..=75 by 25 {
    latitude = F64(degrees).to_radians()
    count = 36 - degrees.abs() / 3
    for i in 0..count {
      way = Vector { x: latitude.cos(), z: latitude.sin() }.tilted(tau * F64(i) / F64(count))
      corners.push(
        middle + Vector { x: way.x * radius.x, y: way.y * radius.y, z: way.z * radius.z }
      )
    }
  }

  Solid { color, corners }
}
