import test_tabs { css }
import ../helpers { open_game }
import ../rules/creature { Creature }
import ../rules/invention { swings_of_every_kind }
import ../rules/swing { Swing }

test "the top of a tall monster's outline shows on an upright tablet" with test_tabs {
  set_time_limit(120s)
  tab = open_game("/?dare=61-3900-2900-4200-3200-2200-4000-2500")
  tab.resize(768, 1024)
  expect tab.bounding_box(css(".outline .area")).y > tab.bounding_box(css(".stage")).y
}

// The left, top, right and bottom of all that the swings hide from `source`, in millimeters.
fn extent(swings: [Swing], source: Point) -> (Int, Int, Int, Int) {
  var left = Int.max_value(), top = Int.max_value()
  var right = Int.min_value(), bottom = Int.min_value()
  for hung in swings {
    for tick in 0..swing.ticks_per_turn by 100 {
      for solid in hung.pose_at(tick).solids {
        for corner in solid.corners {
          spot = light.cast(source, corner.point())
          (left, right) = (min(left, spot.x), max(right, spot.x))
          (top, bottom) = (min(top, spot.y), max(bottom, spot.y))
        }
      }
    }
  }

  (left / 10, top / 10, right / 10, bottom / 10)
}

// The margin allows for the moments and the directions between those that are tried.
fn expect_in_frame(camera: Camera, seen: (Int, Int, Int, Int)) {
  margin = 10
  [left, top, across, down] =
    camera.frame.split(' ').list().filter_map(word => word.to_int()) else panic("bad frame")
  expect seen.0 >= left + margin and seen.2 <= left + across - margin
  expect seen.1 >= top + margin and seen.3 <= top + down - margin
}

test "every thing and its shadow stay in the picture, in any game and from either viewpoint" {
  set_time_limit(4m)
  swings = Creature.all.flat_map(wanted => wanted.swings()) + swings_of_every_kind()
  shadows = extent(swings, light.lamp)
  for camera in [from_the_side, from_above] {
    expect_in_frame(camera, shadows)
    expect_in_frame(camera, extent(swings, camera.eye))
  }
}
