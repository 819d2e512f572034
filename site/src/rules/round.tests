import ./swing { Placement }
import ./vector { Vector }

fn spoon_at(x: F64, mark: Tick) -> Swing {
  Swing.through(
    Placement { thing: :soup_spoon, from: Vector { x, y: 1200.0 }, to: Vector { x, y: 500.0 } },
    mark,
  )
}

fn two_spoons() -> List<Swing> { [spoon_at(500.0, 3000), spoon_at(1700.0, 5000)] }

test "each press freezes one thing, until there are none left" {
  var round = Round(two_spoons())
  round.advance(700)
  round.freeze()
  round.advance(40)
  expect round.frozen == [700] and round.swinging_pose() is not none
  round.freeze()
  round.freeze()
  expect round.frozen == [700, 40] and round.is_over() and round.swinging_pose() is none
}

test "a thawed thing swings on from where it was" {
  var round = Round(two_spoons())
  round.advance(700)
  round.freeze()
  round.thaw()
  round.thaw()
  expect round.frozen.is_empty() and round.now == 700
}

test "the mark comes up on every turn, at any frame rate" {
  step = each(7, 17, 33, 250)
  var round = Round(two_spoons()), sightings = 0
  for _ in 0..3 * ticks_per_turn / step {
    round.advance(step)
    if round.now == 3000 { sightings += 1 }
  }

  expect sightings == 3
}

test "each of two spoons is worth half, unless they share a place" {
  expect judge(two_spoons(), []).score() == 0
  expect judge(two_spoons(), [3000]).score() == 50
  expect judge(two_spoons(), [3000, 5000]).score() == 100
  expect judge([spoon_at(500.0, 3000), spoon_at(500.0, 5000)], [3000]).score() == 100
}

test "a spoon that's frozen far from its place takes points away" {
  expect judge(two_spoons(), [3000, 3400]).score() < 50
}
