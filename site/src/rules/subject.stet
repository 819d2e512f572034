import ./creature { Creature }
import ./invention { Dare, Seed }
import ./swing { Swing }

// What the player is trying to make.
pub type Subject = creature(Creature) | invention(Seed) | dare(Dare)

pub fn Subject.swings(self) -> List<Swing> {
  match self {
    :creature(wanted) => wanted.swings()
    :invention(seed) => invention.mobile(seed)
    :dare(dare) => dare.swings()
  }
}

pub fn Subject.pace(self) -> F64 {
  if self is :creature(wanted) { wanted.pace } else { 0.9 }
}

pub fn Subject.has_outline(self) -> Bool { self is not :invention(_) }

pub fn Subject.next(self) -> Creature? {
  if self is :creature(made) { made.next() } else { none }
}
