import ./creature { Creature }
import ./dare { Dare }
import ./invention { Seed }
import ./swing { Swing, Tick }

const run_up_ms = 2000.0

// What the player is trying to make.
pub type Subject = creature(Creature) | invention(Seed) | dare(Dare)

pub fn Subject.swings(self) -> List<Swing> {
  match self {
    :creature(wanted) => wanted.swings()
    :invention(seed) => invention.mobile(seed)
    :dare(dare) => dare.swings()
  }
}

pub fn Subject.pace(self) -> F64 {
  if self is :creature(wanted) { wanted.pace } else { 0.9 }
}

pub fn Subject.redo_pace(self) -> F64 { @pace() / 2.0 }

// How far before its mark a redo begins. An invention has no place to run up to.
pub fn Subject.run_up(self) -> Tick? {
  if not @has_outline() { return none }
  (run_up_ms * @redo_pace()).round().to_int() else panic("a pace is finite")
}

pub fn Subject.has_outline(self) -> Bool { self is not :invention(_) }

pub fn Subject.next(self) -> Creature? {
  if self is :creature(made) { made.next() } else { none }
}
