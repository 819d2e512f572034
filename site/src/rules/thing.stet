// The spoons, the socks and the comb. Each lies along the x axis, with its handle or its cuff at 0
// and its tip at its length, and is the same from the front as from the back.
import math
import ./solid { Slice, Solid, ball, rod }
import ./vector { Vector }

// The thread is tied at the knot.
pub table Thing | label: Str     | length: F64 | knot_x: F64 | knot_y: F64 {
  teaspoon      | "teaspoon"     | 140.0       | 80.0        | 0.0
  soup_spoon    | "soup spoon"   | 185.0       | 110.0       | 0.0
  wooden_spoon  | "wooden spoon" | 200.0       | 110.0       | 0.0
  ladle         | "ladle"        | 240.0       | 140.0       | 0.0
  baby_sock     | "baby sock"    | 105.0       | 55.0        | 35.0
  striped_sock  | "striped sock" | 180.0       | 90.0        | 40.0
  woolly_sock   | "woolly sock"  | 180.0       | 95.0        | 25.0
  long_sock     | "long sock"    | 260.0       | 130.0       | 0.0
  comb          | "comb"         | 170.0       | 85.0        | 0.0
}

const steel: Literal = "#a9b8cc"
const shine: Literal = "#eef4fb"
const cream: Literal = "#fff3dc"

pub fn Thing.solids(self) -> List<Solid> {
  match self {
    :teaspoon => spoon(@length, Vector { x: 26.0, y: 19.0, z: 7.0 }, steel, shine)
    :soup_spoon => spoon(@length, Vector { x: 42.0, y: 31.0, z: 11.0 }, "#d9a441", "#ffe49a")
    :wooden_spoon => spoon(@length, Vector { x: 56.0, y: 27.0, z: 9.0 }, "#b9763c", "#dda56c")
    :ladle => spoon(@length, Vector { x: 62.0, y: 58.0, z: 34.0 }, steel, shine)
    :baby_sock => baby_sock.solids(@length)
    :striped_sock => striped_sock.solids(@length)
    :woolly_sock => woolly_sock.solids(@length)
    :long_sock => long_sock.solids(@length)
    :comb => comb(@length)
  }
}

fn spoon(length: F64, bowl: Vector, color: Literal, hollow_color: Literal) -> List<Solid> {
  end = Slice { middle: Vector { x: 9.0 }, width: 9.0, depth: 4.0 }
  neck = Slice { middle: Vector { x: length - bowl.x }, width: 5.5, depth: 4.0 }
  [
    ball(color, end.middle, Vector { x: 9.0, y: 9.0, z: 4.0 }),
    rod(color, end, neck),
    ball(color, neck.middle, bowl),
    ball(hollow_color, neck.middle + Vector { x: bowl.x * 0.1 }, bowl * 0.72),
  ]
}

fn comb(length: F64) -> List<Solid> {
  color: Literal = "#2fc4b2"
  back = Slice { middle: Vector {}, width: 10.0, depth: 4.0 }
  var solids: List<Solid> = [rod(color, back, Slice { ..back, middle: Vector { x: length } })]
  for tooth in 0..10 {
    middle = Vector { x: length * (F64(tooth) + 0.5) / 10.0 }
    root = Slice { middle, width: 8.5, depth: 3.0, direction: math.pi / 2.0 }
    tip = Slice { ..root, middle: middle + Vector { y: 40.0 + 4.0 * F64(tooth) }, width: 2.0 }
    solids.push(rod(color, root, tip))
  }

  solids
}

// A sock follows a Bézier curve from its cuff to its toe, which `leg` and `foot` pull out of line.
data Sock {
  leg: Vector,
  foot: Vector,
  cuff_radius: F64,
  toe_radius: F64,
  wool: Literal,
  stripe: Literal,
  trim: Literal,
}

const baby_sock = Sock {
  leg: Vector { x: 70.0, y: 58.0 },
  foot: Vector { x: 62.0, y: 58.0 },
  cuff_radius: 23.0,
  toe_radius: 18.0,
  wool: "#ffd23f",
  stripe: "#ffd23f",
  trim: "#ff8fab",
}

const striped_sock = Sock {
  leg: Vector { x: 110.0, y: 72.0 },
  foot: Vector { x: 100.0, y: 72.0 },
  cuff_radius: 31.0,
  toe_radius: 24.0,
  wool: "#e84855",
  stripe: cream,
  trim: "#3d5a9e",
}

const woolly_sock = Sock {
  leg: Vector { x: 90.0, y: 42.0 },
  foot: Vector { x: 115.0, y: 42.0 },
  cuff_radius: 42.0,
  toe_radius: 48.0,
  wool: "#62b356",
  stripe: "#4c9a47",
  trim: cream,
}

const long_sock = Sock {
  leg: Vector { x: 110.0, y: -85.0 },
  foot: Vector { x: 185.0, y: 105.0 },
  cuff_radius: 32.0,
  toe_radius: 13.0,
  wool: "#9b6ede",
  stripe: "#ff9f45",
  trim: "#5b3d99",
}

const stripe_count = 12

fn Sock.solids(self, length: F64) -> List<Solid> {
  slices = List.filled_by(stripe_count + 1, i => @slice(length, F64(i) / F64(stripe_count)))
  (heel, toe) = (slices.max_by(slice => slice.middle.y) else slices[0], slices[stripe_count])
  var solids: List<Solid> = [
    @patch(heel.middle + Vector { y: heel.width * 0.25 }, heel.width * 0.85),
    @patch(toe.middle, toe.width),
  ]
  for i in 0..stripe_count {
    color = if i == 0 { @trim } else if i % 2 == 0 { @stripe } else { @wool }
    solids.push(rod(color, slices[i], slices[i + 1]))
  }

  solids
}

fn Sock.patch(self, middle: Vector, radius: F64) -> Solid {
  ball(@trim, middle, Vector { x: radius, y: radius, z: radius })
}

// `along` goes from 0 at the cuff to 1 at the toe.
fn Sock.slice(self, length: F64, along: F64) -> Slice {
  between = @leg.toward(@foot, along)
  behind = (@leg * along).toward(between, along)
  ahead = between.toward(@foot.toward(Vector { x: length }, along), along)
  radius = @cuff_radius + (@toe_radius - @cuff_radius) * along
  Slice {
    middle: behind.toward(ahead, along),
    width: radius,
    depth: radius * 0.6,
    direction: (ahead - behind).direction(),
  }
}

// Such as "2 spoons, 5 socks and a comb". Every mobile has the comb, since there's only one.
pub fn inventory(things: [Thing]) -> Text {
  spoons = things.count(thing => thing is :teaspoon | :soup_spoon | :wooden_spoon | :ladle)
  socks = things.count(thing => thing is :baby_sock | :striped_sock | :woolly_sock | :long_sock)
  "{spoons.with_noun("spoon", "spoons")}, {socks.with_noun("sock", "socks")} and a comb"
}
