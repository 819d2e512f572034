// The child's drawings are laid out for a perfect game. A pin ties one to a point of a thing, so
// that it goes wherever that point's shadow does.
import ./light { lamp }
import ./swing { Swing, Tick }
import ./vector { Vector }

// `index` is its thing's, in the order of hanging. x and y are on the wall, in a perfect game.
pub data Pin { index: Int, x: F64, y: F64 }

// Where a pin's shadow is, and the size of the shadow there, compared with a perfect game.
pub data Landing { place: Vector, size: F64, is_mirrored: Bool }

pub fn Pin.landing(self, swings: [Swing], frozen: [Tick]) -> Landing {
  (hung, tick) = (swings[@index], frozen[@index])
  spot = Vector { x: @x, y: @y }
  point = hung.follow(spot, tick)
  place = shadow_of(point)
  Landing {
    place,
    size: magnification(point) / magnification(hung.follow(spot, hung.mark)),
    is_mirrored: shadow_of(hung.follow(spot + Vector { x: 1.0 }, tick)).x < place.x,
  }
}

// light.cast rounds, which would move a perfect game's drawings a little.
fn shadow_of(point: Vector) -> Vector { Vector.at(lamp).toward(point, magnification(point)) }

fn magnification(point: Vector) -> F64 { Vector.at(lamp).z / (Vector.at(lamp).z - point.z) }
