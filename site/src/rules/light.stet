// Where light lands. x runs to the right along the wall, y runs down it, and z comes out of it.
// Positions here are whole tenths of a millimeter, so that claims about them are exact.

pub const units_per_mm = 10

// A place in the room.
pub data Point { x: Int, y: Int, z: Int }

// A place on the wall.
pub data Spot { x: Int, y: Int }

pub const lamp = Point { x: 11_000, y: 9_000, z: 30_000 }

// Whether `spot` is where the line from `source` through `point` meets the wall, to the nearest
// unit. These are the similar triangles, multiplied out.
pub spec fn is_in_line(source: Point, point: Point, spot: Spot) -> Bool {
  gap = source.z - point.z
  miss_x = (spot.x - source.x) * gap - (point.x - source.x) * source.z
  miss_y = (spot.y - source.y) * gap - (point.y - source.y) * source.z
  -gap <= 2 * miss_x <= gap and -gap <= 2 * miss_y <= gap
}

// What `cast` gives, in a form that can't panic, so that other claims can name it. It means nothing
// where `cast` would panic.
pub spec fn landing(source: Point, point: Point) -> Spot {
  opaque

  gap = max(source.z - point.z, 1)
  x = source.x + (2 * (point.x - source.x) * source.z + gap).floor_div(2 * gap)
  y = source.y + (2 * (point.y - source.y) * source.z + gap).floor_div(2 * gap)
  (least, most) = (Int.min_value(), Int.max_value())
  Spot { x: x.clamp(least, most), y: y.clamp(least, most) }
}

// Follows a ray from `source` through `point` to the wall. From the lamp, that gives the point's
// shadow. From an eye, it gives the place where the point is seen.
pub fn cast(source: Point, point: Point) -> Spot {
  require point.z < source.z
  claim is_in_line(source, point, result)
  claim result == landing(source, point)

  gap = source.z - point.z
  Spot {
    x: source.x + divide_to_nearest((point.x - source.x) * source.z, gap),
    y: source.y + divide_to_nearest((point.y - source.y) * source.z, gap),
  }
}

fn divide_to_nearest(amount: Int, divisor: Int) -> Int {
  require divisor > 0
  claim -divisor < 2 * (result * divisor - amount) <= divisor

  (2 * amount + divisor).floor_div(2 * divisor)
}

// Moving straight toward the lamp never pulls a shadow in toward the middle of the light.
pub proof fn shadows_swell(far: Point, near: Point) {
  require near.x == far.x and near.y == far.y and 0 <= far.z <= near.z < lamp.z
  claim (cast(lamp, near).x - lamp.x).abs() >= (cast(lamp, far).x - lamp.x).abs()
  claim (cast(lamp, near).y - lamp.y).abs() >= (cast(lamp, far).y - lamp.y).abs()
}
