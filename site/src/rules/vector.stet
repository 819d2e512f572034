import ./light { Point }

// A position or an offset in the room, in millimeters.
pub data Vector { x: F64 = 0.0, y: F64 = 0.0, z: F64 = 0.0 }
pub Vector is vector

// Turns clockwise in the plane of the wall. Angles are in radians.
pub fn Vector.tilted(self, angle: F64) -> Vector {
  (x, y) = rotate(@x, @y, angle)
  Vector { x, y, z: @z }
}

// Turns about the vertical, as a thing does on its thread.
pub fn Vector.turned(self, angle: F64) -> Vector {
  (z, x) = rotate(@z, @x, angle)
  Vector { x, y: @y, z }
}

// Swings what's below the origin away from the wall.
pub fn Vector.swung(self, angle: F64) -> Vector {
  (y, z) = rotate(@y, @z, angle)
  Vector { x: @x, y, z }
}

fn rotate(a: F64, b: F64, angle: F64) -> (F64, F64) {
  (sine, cosine) = (angle.sin(), angle.cos())
  (a * cosine - b * sine, a * sine + b * cosine)
}

pub fn Vector.length(self) -> F64 { (@x * @x + @y * @y + @z * @z).sqrt() }

pub fn Vector.toward(self, other: Vector, fraction: F64) -> Vector {
  self + (other - self) * fraction
}

// The tilt that would point the x axis this way.
pub fn Vector.direction(self) -> F64 { @y.atan2(@x) }

pub fn Vector.point(self) -> Point {
  claim is_nearest(result.x, @x) and is_nearest(result.y, @y) and is_nearest(result.z, @z)
  claim result == @rounded()

  Point { x: units(@x), y: units(@y), z: units(@z) }
}

// What `point` gives, in a form that can't panic.
pub spec fn Vector.rounded(self) -> Point {
  opaque

  Point { x: in_tenths(@x), y: in_tenths(@y), z: in_tenths(@z) }
}

pub spec fn in_tenths(mm: F64) -> Int { (mm * 10.0).round().to_int() else 0 }

// Within a kilometer, `tenths` is the whole number of tenths of a millimeter that's nearest to
// `mm`.
pub spec fn is_nearest(tenths: Int, mm: F64) -> Bool {
  if mm.abs() <= 1e6 {
    tenths.abs() <= 10_000_001 and (F64(tenths) - mm * 10.0).abs() <= 0.500001
  } else {
    true
  }
}

pub fn Vector.at(point: Point) -> Vector {
  Vector { x: F64(point.x), y: F64(point.y), z: F64(point.z) } / F64(light.units_per_mm)
}

fn units(mm: F64) -> Int {
  (mm * F64(light.units_per_mm)).round().to_int() else panic("every position is finite")
}
