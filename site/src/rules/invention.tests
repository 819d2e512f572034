import ./creature { expect_room_to_swing }
import ./swing { has_room }

test "a random mobile has one comb, and room to swing" {
  swings = mobile(each(0, 1, 2, 3, 42, 999_999))
  expect swings.size == 7 and swings.count(hung => hung.thing == :comb) == 1
  expect_room_to_swing(swings)
}

test "each of the million seeds gives seven things, with one comb, and all have room to swing" {
  set_time_limit(120s)
  first = 50_000 * each(0..seed_count / 50_000)
  for seed in first..first + 50_000 {
    placements = arrange(seed)
    expect placements.size == 7 and placements.count(it => it.thing == :comb) == 1
    expect placements.all(has_room)
  }
}

// Where a thing hangs in a random mobile follows from what it is, whether it's flipped and which
// way it points. This has a swing for each of those, to the nearest five degrees.
pub fn swings_of_every_kind() -> List<Swing> {
  var kinds = Map<(Thing, Bool, Int), Placement>()
  for seed in 0..10_000 {
    for placed in arrange(seed) {
      way = ((placed.to - placed.from).direction().to_degrees() / 5.0).round().to_int_clamped()
      kinds[(placed.thing, placed.is_flipped, way)] = placed
    }
  }

  swing.hang(kinds.values())
}
