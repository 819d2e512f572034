// The player's best try at each creature.
import json { Json }
import ./score { Score }
import ./swing { Tick }

pub data Attempt { points: Score, frozen: List<Tick> }
Attempt is Json

pub type Album { best: Map<Text, Attempt> = Map() }
pub Album is Json

pub fn Album.new() -> Album { Album {} }

pub fn Album.best_at(self, name: Str) -> read Attempt? { @best.get(name) }

pub fn Album.record(edit self, name: Str, attempt: Attempt) {
  claim @best.get(name) is some(kept) and kept.points >= attempt.points
  claim every other, kept in @best {
    other == name and kept == attempt or (old @best).get(other) == kept
  }

  // Nobody ever loses a best score.
  claim every other, before in old @best {
    @best.get(other) is some(kept) and kept.points >= before.points
  }

  if @best.get(name) is some(before) and before.points >= attempt.points { return }
  @best[name] = attempt
}
