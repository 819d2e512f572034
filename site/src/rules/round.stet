// One try at a creature. The things swing one at a time, until all of them are frozen.
import ./patch { Square, squares_under }
import ./score { Tally }
import ./swing { Pose, Swing, Tick, ticks_per_turn }

// `frozen` has the moment at which each thing was stopped, and `now` is the next one's.
pub type Round {
  pub readonly swings: List<Swing>,
  pub readonly frozen: List<Tick> = [],
  pub readonly now: Tick = 0,
}
  claim @frozen.size <= @swings.size

pub fn Round.new(take swings: List<Swing>) -> Round {
  claim identical(result.swings, old swings) and result.frozen.is_empty() and result.now == 0

  Round { swings }
}

pub fn Round.is_over(self) -> Bool { @frozen.size == @swings.size }

// Moves the swinging thing on. A step that would jump over the mark stops on it, so the outline's
// own pose gets a frame on every turn, however slow the screen is.
pub fn Round.advance(edit self, ticks: Tick) {
  claim identical(self, Round { ..old self, now: @now })
  claim if not @is_over() {
    every step in 1..ticks_between(old @now, @now) {
      (old @now + step) % ticks_per_turn != @swings[@frozen.size].mark
    }
  }

  claim if not @is_over() {
    @now == (old @now + ticks) % ticks_per_turn
      or @now == @swings[@frozen.size].mark and 0 < ticks_between(old @now, @now) < ticks
  }

  if @is_over() { return }
  mark = @swings[@frozen.size].mark
  @now = if 0 < ticks_between(@now, mark) < ticks { mark } else { (@now + ticks) % ticks_per_turn }
}

fn ticks_between(from: Tick, to: Tick) -> Tick {
  claim (from + result) % ticks_per_turn == to

  if to >= from { to - from } else { to + ticks_per_turn - from }
}

// Stops the swinging thing just where it is, and starts the next.
pub fn Round.freeze(edit self) {
  claim identical(@swings, old @swings)
  claim if old @frozen.size == @swings.size {
    identical(self, old self)
  } else {
    @frozen == old @frozen + [old @now] and @now == 0
  }

  if @is_over() { return }
  @frozen.push(@now)
  @now = 0
}

// Lets the last frozen thing swing on from where it was stopped.
pub fn Round.thaw(edit self) {
  claim identical(@swings, old @swings)
  claim if old @frozen.is_empty() {
    identical(self, old self)
  } else {
    @frozen + [@now] == old @frozen
  }

  if @frozen.pop() is some(tick) { @now = tick }
}

pub fn Round.swinging_pose(self) -> Pose? {
  claim if @is_over() {
    result is none
  } else {
    identical(result, some(@swings[@frozen.size].pose_at(@now)))
  }

  if @is_over() { none } else { @swings[@frozen.size].pose_at(@now) }
}

// The poses of the first few swings, each at its own moment.
pub fn poses(swings: [Swing], ticks: [Tick]) -> List<Pose> {
  require ticks.size <= swings.size
  claim result.size == ticks.size
  claim every i in 0..ticks.size { identical(result[i], swings[i].pose_at(ticks[i])) }

  List.filled_by(ticks.size, i => swings[i].pose_at(ticks[i]))
}

// The shadows of these poses are the outline. It isn't stored anywhere else.
pub fn outline_poses(swings: [Swing]) -> List<Pose> {
  claim result.size == swings.size
  claim every i in 0..swings.size { identical(result[i], swings[i].pose_at(swings[i].mark)) }

  poses(swings, swings.map(swing => swing.mark))
}

// Some thing in one of these poses is between the lamp and the square.
pub spec fn is_dark(square: Square, hung: [Pose]) -> Bool {
  opaque

  any pose in hung { pose.darkens(square) }
}

pub fn judge(swings: [Swing], frozen: [Tick]) -> Tally {
  require frozen.size <= swings.size

  spec wanted = outline_poses(swings)
  spec made = poses(swings, frozen)

  // In any game, the figures count the squares that the things really hide from the lamp.
  claim any outline: Set<Square>, dark: Set<Square> {
    (every square: Square { outline.has(square) == is_dark(square, wanted) })
      and (every square: Square { dark.has(square) == is_dark(square, made) })
      and result.outline == outline.size
      and result.filled == outline.count(square => dark.has(square))
      and result.spilled == dark.count(square => not outline.has(square))
  }

  // Nobody is charged for a spill or a gap that isn't there, and none goes unnoticed.
  claim (result.spilled > 0)
    == any square: Square { is_dark(square, made) and not is_dark(square, wanted) }
  claim (result.filled < result.outline)
    == any square: Square { is_dark(square, wanted) and not is_dark(square, made) }

  // Freezing every thing at its mark fills the whole outline, and spills nothing.
  claim if frozen == swings.map(swing => swing.mark) {
    result.filled == result.outline and result.spilled == 0
  }

  score.tally(shaded_by(outline_poses(swings)), shaded_by(poses(swings, frozen)))
}

fn shaded_by(hung: [Pose]) -> Set<Square> {
  claim every square: Square { result.has(square) == is_dark(square, hung) }

  score.darkness(hung.map(pose => squares_under(pose.shadow())))
}
