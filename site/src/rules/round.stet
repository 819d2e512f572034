// One try at a creature. The things swing one at a time, until all of them are frozen. A thing's
// `index` counts from 0, in the order of hanging.
import ./patch { Square, squares_under }
import ./score { Tally }
import ./swing { Pose, Swing, Tick, ticks_per_turn }

// A frozen thing that's swinging again. `interrupted_at` is the moment that the round's next thing
// had reached.
pub data Redo { index: Int, interrupted_at: Tick }

// `frozen` has the moment at which each thing was last stopped, and `now` is the swinging one's. A
// thing that's being redone keeps its old moment in `frozen`, until it's given a new one.
pub type Round {
  pub readonly swings: List<Swing>,
  pub readonly frozen: List<Tick> = [],
  pub readonly now: Tick = 0,
  pub readonly redo: Redo? = none,
}
  claim @frozen.size <= @swings.size
  claim if @redo is some(redo) { 0 <= redo.index < @frozen.size }

pub fn Round.new(take swings: List<Swing>) -> Round {
  claim identical(result.swings, old swings) and result.frozen.is_empty() and result.now == 0
  claim result.redo is none

  Round { swings }
}

// A round that was played to its end earlier.
pub fn Round.finished(take swings: List<Swing>, take frozen: List<Tick>) -> Round {
  require frozen.size == swings.size
  claim identical(result.swings, old swings) and result.frozen == old frozen and result.is_over()

  Round { swings, frozen }
}

pub fn Round.is_over(self) -> Bool {
  claim result == (@frozen.size == @swings.size and @redo is none)

  @swinging() is none
}

// The index of the thing that's swinging.
pub fn Round.swinging(self) -> Int? {
  claim if @redo is some(redo) { result == some(redo.index) }
  claim if @redo is none and @frozen.size < @swings.size { result == some(Int(@frozen.size)) }

  if @redo is some(redo) { return redo.index }
  if @frozen.size < @swings.size { @frozen.size } else { none }
}

// Moves the swinging thing on. A step that would jump over the mark stops on it, so the outline's
// own pose gets a frame on every turn, however slow the screen is.
pub fn Round.advance(edit self, ticks: Tick) {
  claim identical(self, Round { ..old self, now: @now })
  claim if @swinging() is some(index) {
    every step in 1..ticks_between(old @now, @now) {
      (old @now + step) % ticks_per_turn != @swings[index].mark
    }
  }

  claim if @swinging() is some(index) {
    @now == (old @now + ticks) % ticks_per_turn
      or @now == @swings[index].mark and 0 < ticks_between(old @now, @now) < ticks
  }

  index = @swinging() else return
  mark = @swings[index].mark
  @now = if 0 < ticks_between(@now, mark) < ticks { mark } else { (@now + ticks) % ticks_per_turn }
}

fn ticks_between(from: Tick, to: Tick) -> Tick {
  claim (from + result) % ticks_per_turn == to

  if to >= from { to - from } else { to + ticks_per_turn - from }
}

// Stops the swinging thing just where it is, and starts the next from the beginning.
pub fn Round.freeze(edit self) {
  claim identical(@swings, old @swings) and @redo is none
  claim if old @redo is some(redo) {
    @frozen == (old @frozen).with_item_at(redo.index, old @now) and @now == 0
  } else if old @frozen.size == @swings.size {
    identical(self, old self)
  } else {
    @frozen == old @frozen + [old @now] and @now == 0
  }

  // No other thing is ever moved.
  claim every i, tick in old @frozen { @frozen[i] == tick or old @swinging() == some(Int(i)) }

  if @is_over() { return }
  if @redo.take() is some(redo) { @frozen[redo.index] = @now } else { @frozen.push(@now) }
  @now = 0
}

// Lets the last frozen thing swing on from where it was stopped.
pub fn Round.unfreeze(edit self) {
  claim identical(@swings, old @swings) and @redo == old @redo
  claim if old @frozen.is_empty() or @redo is not none {
    identical(self, old self)
  } else {
    @frozen + [@now] == old @frozen
  }

  if @redo is none and @frozen.pop() is some(tick) { @now = tick }
}

// Lets any frozen thing swing again, after putting back one that was being redone. It starts
// `run_up` before its mark, or with none from where it was stopped.
pub fn Round.begin_redo(edit self, index: Int, run_up: Tick?) {
  require 0 <= index < @frozen.size
  claim identical(@swings, old @swings) and @frozen == old @frozen
  claim @redo == some(Redo { index, interrupted_at: old @redo?.interrupted_at else old @now })
  claim if run_up is some(ticks) {
    (@now + ticks) % ticks_per_turn == @swings[index].mark
  } else {
    @now == @frozen[index]
  }

  @put_back()
  @redo = Redo { index, interrupted_at: @now }
  @now = if run_up is some(ticks) {
    (@swings[index].mark - ticks).floor_mod(ticks_per_turn)
  } else {
    @frozen[index]
  }
}

// Drops a redo, and lets the round go on from where it was interrupted.
pub fn Round.put_back(edit self) {
  claim identical(@swings, old @swings) and @frozen == old @frozen and @redo is none
  claim @now == (old @redo?.interrupted_at else old @now)

  if @redo.take() is some(redo) { @now = redo.interrupted_at }
}

pub fn Round.swinging_pose(self) -> Pose? {
  claim if @swinging() is some(index) {
    identical(result, some(@swings[index].pose_at(@now)))
  } else {
    result is none
  }

  @swings[try @swinging()].pose_at(@now)
}

// The poses of the first few swings, each at its own moment.
pub fn poses(swings: [Swing], ticks: [Tick]) -> List<Pose> {
  require ticks.size <= swings.size
  claim result.size == ticks.size
  claim every i in 0..ticks.size { identical(result[i], swings[i].pose_at(ticks[i])) }

  List.filled_by(ticks.size, i => swings[i].pose_at(ticks[i]))
}

// The poses of the things that are still frozen, which are all but one that's being redone.
pub fn still_poses(swings: [Swing], frozen: [Tick], redone: Int?) -> List<Pose> {
  require frozen.size <= swings.size
  require if redone is some(index) { 0 <= index < frozen.size }
  claim result.size == frozen.size - (if redone is none { 0 } else { 1 })
  claim every i in 0..result.size {
    index = if redone is some(gap) and i >= gap { i + 1 } else { i }
    identical(result[i], swings[index].pose_at(frozen[index]))
  }

  var still = poses(swings, frozen)
  if redone is some(index) { still.remove(index) }
  still
}

// The shadows of these poses are the outline. It isn't stored anywhere else.
pub fn outline_poses(swings: [Swing]) -> List<Pose> {
  claim result.size == swings.size
  claim every i in 0..swings.size { identical(result[i], swings[i].pose_at(swings[i].mark)) }

  poses(swings, swings.map(swing => swing.mark))
}

// Some thing in one of these poses is between the lamp and the square.
pub spec fn is_dark(square: Square, hung: [Pose]) -> Bool {
  opaque

  any pose in hung { pose.darkens(square) }
}

pub fn judge(swings: [Swing], frozen: [Tick], redone: Int? = none) -> Tally {
  require frozen.size <= swings.size
  require if redone is some(index) { 0 <= index < frozen.size }

  spec wanted = outline_poses(swings)
  spec made = still_poses(swings, frozen, redone)

  // In any game, the figures count the squares that the things really hide from the lamp.
  claim any outline: Set<Square>, dark: Set<Square> {
    (every square: Square { outline.has(square) == is_dark(square, wanted) })
      and (every square: Square { dark.has(square) == is_dark(square, made) })
      and result.outline == outline.size
      and result.filled == outline.count(square => dark.has(square))
      and result.spilled == dark.count(square => not outline.has(square))
  }

  // Nobody is charged for a spill or a gap that isn't there, and none goes unnoticed.
  claim (result.spilled > 0)
    == any square: Square { is_dark(square, made) and not is_dark(square, wanted) }
  claim (result.filled < result.outline)
    == any square: Square { is_dark(square, wanted) and not is_dark(square, made) }

  // Freezing every thing at its mark fills the whole outline, and spills nothing.
  claim if frozen == swings.map(swing => swing.mark) and redone is none {
    result.filled == result.outline and result.spilled == 0
  }

  score.tally(shaded_by(outline_poses(swings)), shaded_by(still_poses(swings, frozen, redone)))
}

fn shaded_by(hung: [Pose]) -> Set<Square> {
  claim every square: Square { result.has(square) == is_dark(square, hung) }

  score.darkness(squares_of_each(hung))
}

pub fn squares_of_each(hung: [Pose]) -> List<Set<Square>> {
  hung.map(pose => squares_under(pose.shadow()))
}
