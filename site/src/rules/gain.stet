// What's worth fixing in a finished game.
import ./round { judge, outline_poses, poses, squares_of_each }
import ./score
import ./swing { Swing, Tick, ticks_per_turn }

// How much the score would rise if one thing alone were in place.
pub data Gain { points: Int, is_late: Bool, stands_out: Bool }

// Each thing's gain, or none if that isn't above zero.
pub fn gains(swings: [Swing], frozen: [Tick]) -> List<Gain?> {
  require frozen.size == swings.size

  spec rise = rises(swings, frozen)
  claim result.size == swings.size
  claim every i in 0..result.size {
    if result[i] is some(gain) {
      gain.points == rise[i] > 0
        and gain.is_late == is_late(frozen[i], swings[i].mark)
        and gain.stands_out == every other in 0..rise.size {
          rise[other] < rise[i] or rise[other] == rise[i] and other >= i
        }
    } else {
      rise[i] <= 0
    }
  }

  all = rises(swings, frozen)
  largest = all.find_max_by(points => points)
  List.filled_by(all.size, i => {
    if all[i] <= 0 { return none }
    some(Gain {
      points: all[i],
      is_late: is_late(frozen[i], swings[i].mark),
      stands_out: largest == i,
    })
  })
}

// Judging the game again for each thing would cast every shadow again, which a phone would notice.
fn rises(swings: [Swing], frozen: [Tick]) -> List<Int> {
  require frozen.size == swings.size
  claim result.size == swings.size
  claim every i in 0..swings.size {
    every mended: List<Tick> {
      if mended == frozen.with_item_at(i, swings[i].mark)
          and judge(swings, frozen) returns was
          and judge(swings, mended) returns would_be {
        was.score() + result[i] == would_be.score()
      }
    }
  }

  in_place = squares_of_each(outline_poses(swings))
  made = squares_of_each(poses(swings, frozen))
  prove identical(made, squares_of_each(round.still_poses(swings, frozen, none)))
  outline = score.darkness(in_place)
  before = score.tally(outline, score.darkness(made)).score()
  List.filled_by(swings.size, i => {
    var mended = copy made
    mended[i] = in_place[i]
    prove every ticks: List<Tick> {
      if ticks == frozen.with_item_at(i, swings[i].mark)
          and round.still_poses(swings, ticks, none) returns hung
          and squares_of_each(hung) returns squares {
        identical(mended, squares)
      }
    }

    score.tally(outline, score.darkness(mended)).score() - before
  })
}

// This goes by the shorter way around the swing, and just half a turn counts as late.
fn is_late(tick: Tick, mark: Tick) -> Bool {
  claim every ticks: Tick {
    if (mark + ticks) % 9000 == tick { result == (0 < ticks <= 4500) }
  }

  0 < (tick - mark).floor_mod(ticks_per_turn) <= ticks_per_turn / 2
}
