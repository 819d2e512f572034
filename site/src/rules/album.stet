// The player's best try at each creature.
import json { Json }
import ./score { Score }
import ./swing { Tick }

pub data Attempt { points: Score, frozen: List<Tick> }
Attempt is Json

pub type Album { best: Map<Text, Attempt> = Map() }
pub Album is Json

pub fn Album.new() -> Album { Album {} }

pub fn Album.best_at(self, name: Str) -> read Attempt? { @best.get(name) }

pub fn Album.record(edit self, name: Str, attempt: Attempt) {
  claim @best.get(name) is some(kept) and kept.points >= attempt.points
  claim every other, kept in @best {
    other == name and kept == attempt or (old @best).get(other) == kept
  }

  // Nobody ever loses a best score.
  claim every other, before in old @best {
    @best.get(other) is some(kept) and kept.points >= before.points
  }

  if @best.get(name) is some(before) and before.points >= attempt.points { return }
  @best[name] = attempt
}

// The better try at each creature, or this album's if they're level.
pub fn Album.merged(self, other: Album) -> Album {
  claim every name, mine in @best {
    result.best.get(name) is some(kept) and (kept == mine or kept.points > mine.points)
  }

  claim every name, theirs in other.best {
    result.best.get(name) is some(kept) and kept.points >= theirs.points
  }

  // A score never gets another try's shadow.
  claim every name, kept in result.best { @best.get(name) == kept or other.best.get(name) == kept }

  var both = copy self
  for name, attempt in other.best { both.record(name, attempt) }

  both
}
