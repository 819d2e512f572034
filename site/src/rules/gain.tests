import ./creature { Creature }
import ./dare { Dare }
import ./swing { Placement }
import ./vector { Vector }

// The score, and then each gain with its thing's index. The one that stands out has a star.
fn report(swings: [Swing], frozen: [Tick]) -> Text {
  var text = "{judge(swings, frozen).score()}"
  for i, found in gains(swings, frozen) {
    gain = found else continue
    text += ", {i}: +{gain.points} {if gain.is_late { "late" } else { "early" }}"
    if gain.stands_out { text += "*" }
  }

  text
}

fn dragon(frozen: [Tick]) -> Text { report(Creature.dragon.swings(), frozen) }

test "the dragon's gains" {
  expect dragon([3900, 2900, 4200, 3200, 2200, 3500, 2500, 3800]) == "100"
  expect dragon([3900, 720, 4200, 3200, 2200, 3500, 2500, 3800]) == "85, 1: +15 early*"
  expect dragon([3900, 720, 4560, 3200, 2200, 3500, 2500, 3800]) == "73, 1: +14 early*, 2: +12 late"
  expect dragon([3900, 720, 4200, 3416, 2200, 3500, 2500, 3800]) == "77, 1: +13 early*, 3: +8 late"
  expect dragon([3900, 2900, 4200, 3416, 2200, 3500, 2500, 3800]) == "90, 3: +10 late*"
  expect dragon([3901, 2901, 4201, 3201, 2201, 3501, 2501, 3801]) == "98"
  expect dragon([720; 8])
    == "19, 0: +14 early, 1: +20 early*, 2: +18 early, 3: +14 early, "
      + "4: +9 early, 5: +8 early, 6: +4 early, 7: +5 early"
}

test "early and late go by the shorter way around, and half a turn is late" {
  swings = Dare { seed: 42, marks: [0, 8999, 1200, 3000, 4500, 77, 6000] }.swings()
  expect report(swings, [8820, 270, 1200, 3000, 4500, 77, 6000]) == "94, 0: +3 early*, 1: +2 late"
  expect report(swings, [4500, 8999, 1200, 3000, 4500, 77, 6000]) == "63, 0: +37 late*"
  expect not is_late(4501, 0) and is_late(0, 4500) and not is_late(1, 4500)
}

test "of two gains that tie, the first stands out" {
  spoon = Swing.through(
    Placement {
      thing: :ladle,
      from: Vector { x: 900.0, y: 1200.0 },
      to: Vector { x: 900.0, y: 400.0 },
    },
    3000,
  )
  [some(first), some(second)] = gains([spoon, spoon], [2900, 2900]) else panic("each has a gain")
  expect first.points == second.points and first.stands_out and not second.stands_out
}
