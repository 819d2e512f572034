// How well the shadows fill an outline.
import ./patch { Square }

// Each of these is a number of squares.
pub data Tally { outline: Int, filled: Int, spilled: Int }
  where 0 <= filled <= outline and spilled >= 0

// A square is either dark or lit, however many shadows fall on it.
pub fn darkness(shadows: [Set<Square>]) -> Set<Square> {
  claim every square: Square {
    result.has(square) == shadows.any(shadow => shadow.has(square))
  }

  var dark = Set<Square>()
  for shadow in shadows { dark.add_all(shadow) }

  dark
}

pub fn tally(outline: Set<Square>, dark: Set<Square>) -> Tally {
  claim result.outline == outline.size
  claim result.filled == outline.count(square => dark.has(square))
  claim result.spilled == dark.count(square => not outline.has(square))
  claim (result.filled == result.outline) == (every square in outline { dark.has(square) })
  claim (result.spilled == 0) == (every square in dark { outline.has(square) })

  Tally {
    outline: outline.size,
    filled: outline.count(square => dark.has(square)),
    spilled: dark.count(square => not outline.has(square)),
  }
}

// A point for each whole hundredth of the outline that's filled.
pub fn Tally.earned(self) -> Int {
  claim if @outline > 0 { result * @outline <= 100 * @filled < (result + 1) * @outline }

  if @outline == 0 { 0 } else { 100 * @filled / @outline }
}

// A spilled square costs half of what a filled one earns. It's rounded up, so no spill is free.
pub fn Tally.lost(self) -> Int {
  claim if @outline > 0 { (result > 0) == (@spilled > 0) }
  claim if @outline > 0 { (result - 1) * @outline < 50 * @spilled <= result * @outline }

  if @outline == 0 { 0 } else { (50 * @spilled).ceil_div(@outline) }
}

pub type Score = Int where 0 <= it <= 100

pub fn Tally.score(self) -> Score {
  claim if @lost() <= @earned() { result + @lost() == @earned() } else { result == 0 }
  claim (result == 100) == (@outline > 0 and @filled == @outline and @spilled == 0)
  claim if @spilled > 0 and @earned() > 0 { result < @earned() }

  max(0, @earned() - @lost())
}

// Filling more never lowers the score, and spilling more never raises it.
pub proof fn better_shadows_score_no_less(worse: Tally, better: Tally) {
  require better.outline == worse.outline
  require better.filled >= worse.filled and better.spilled <= worse.spilled
  claim better.score() >= worse.score()
}

// A shadow that falls only where it's dark already leaves the wall as it was.
pub proof fn overlap_counts_once(shadows: [Set<Square>], square: Square) {
  require shadows.size > 0

  spec earlier = shadows[..shadows.size - 1]

  require every covered in shadows[shadows.size - 1] { darkness(earlier).has(covered) }

  claim darkness(shadows).has(square) == darkness(earlier).has(square)
}

pub const star_scores: List<Int> = [50, 75, 90]

pub fn stars(score: Int) -> Int { star_scores.count(needed => score >= needed) }
