import ./swing { Placement }
import ./vector { Vector }

fn spoon_at(x: F64, mark: Tick) -> Swing {
  Swing.through(
    Placement { thing: :soup_spoon, from: Vector { x, y: 1200.0 }, to: Vector { x, y: 500.0 } },
    mark,
  )
}

fn two_spoons() -> List<Swing> { [spoon_at(500.0, 3000), spoon_at(1700.0, 5000)] }

test "each press freezes one thing, until there are none left" {
  var round = Round(two_spoons())
  round.advance(700)
  round.freeze()
  round.advance(40)
  expect round.frozen == [700] and round.swinging_pose() is not none
  round.freeze()
  round.freeze()
  expect round.frozen == [700, 40] and round.is_over() and round.swinging_pose() is none
}

test "an unfrozen thing swings on from where it was" {
  var round = Round(two_spoons())
  round.advance(700)
  round.freeze()
  round.unfreeze()
  round.unfreeze()
  expect round.frozen.is_empty() and round.now == 700
}

test "the mark comes up on every turn, at any frame rate" {
  step = each(7, 17, 33, 250)
  var round = Round(two_spoons()), sightings = 0
  for _ in 0..3 * ticks_per_turn / step {
    round.advance(step)
    if round.now == 3000 { sightings += 1 }
  }

  expect sightings == 3
}

test "each of two spoons is worth half, unless they share a place" {
  expect judge(two_spoons(), []).score() == 0
  expect judge(two_spoons(), [3000]).score() == 50
  expect judge(two_spoons(), [3000, 5000]).score() == 100
  expect judge([spoon_at(500.0, 3000), spoon_at(500.0, 5000)], [3000]).score() == 100
}

test "a spoon that's frozen far from its place takes points away" {
  expect judge(two_spoons(), [3000, 3400]).score() < 50
}

// Freezes the first few of three spoons, and lets the next swing for 40 ticks.
fn three_spoons_at(ticks: [Tick]) -> Round {
  var round = Round(two_spoons() + [spoon_at(1100.0, 100)])
  for tick in ticks {
    while round.now != tick { round.advance(tick - round.now) }
    round.freeze()
  }

  round.advance(40)
  round
}

test "a redo moves only its own thing, and the one that it interrupted starts again" {
  var round = three_spoons_at([700, 800])
  round.begin_redo(0, 720)
  expect round.swinging() == 0 and round.now == 2280
  round.advance(20)
  round.freeze()
  expect round.frozen == [2300, 800] and round.swinging() == 2 and round.now == 0
}

test "a finished round isn't over during a redo, and is again after it" {
  var round = three_spoons_at([700, 800, 900])
  round.begin_redo(1, none)
  expect not round.is_over() and round.now == 800
  round.advance(5)
  round.freeze()
  expect round.is_over() and round.frozen == [700, 805, 900]
}

test "a run-up can begin in the turn before, and no step jumps over the mark" {
  var round = three_spoons_at([700, 800, 900])
  round.begin_redo(2, 900)
  expect round.now == 8200
  round.advance(each(900, 901, 8999))
  expect round.now == 100
}

type Spoon = Int where 0 <= it < 2

test "after any redos, putting back leaves the round as it was" (
  redos: List<(Spoon, Tick?, Tick)>,
) {
  before = three_spoons_at([700, 800])
  var round = copy before
  for (index, run_up, ticks) in redos {
    round.begin_redo(index, run_up)
    round.advance(ticks)
    round.unfreeze()
  }

  round.put_back()
  expect round.frozen == before.frozen and round.now == 40 and round.swinging() == 2
}

test "a spoon that's being redone neither earns nor costs" {
  expect judge(two_spoons(), [3000, 5000], redone: each(0, 1)).score() == 50
  expect judge(two_spoons(), [3000, 3400], redone: 1) == judge(two_spoons(), [3000])
}
