// Where the room is seen from. The picture's plane is the wall itself, so a shadow looks the same
// from anywhere, and only the things in front of it shift.
import ../rules/light { Point }

// The frame has to hold every shadow that can be cast, since all of it is scored.
pub data Camera { eye: Point, frame: Literal }

// From the right, the mobile appears beside its shadow.
const from_the_side = Camera {
  eye: Point { x: 51_000, y: 7_000, z: 80_000 },
  frame: "-1620 -170 4270 2070",
}

// From above, it appears under its shadow, which suits a phone.
const from_above = Camera {
  eye: Point { x: 22_000, y: -16_000, z: 80_000 },
  frame: "-200 -170 2820 3440",
}

var is_portrait = window_is_portrait()

pub live current = if @is_portrait { from_above } else { from_the_side }

fn window_is_portrait() -> Bool {
  (width, height) = Window.size()
  height >= width
}

task follow_window {
  loop {
    await Window.wait_for(["resize"])
    @is_portrait = window_is_portrait()
  }
}
