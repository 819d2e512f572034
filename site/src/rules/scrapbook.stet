// The monsters that the player has invented.
import json { Json }
import ./invention { Dare }

// The newest comes first.
pub type Scrapbook { pub readonly monsters: List<Dare> = [] }
pub Scrapbook is Json

pub fn Scrapbook.new() -> Scrapbook { Scrapbook {} }

pub fn Scrapbook.keep(edit self, monster: Dare) {
  claim @monsters.has(monster)
  claim every kept in @monsters { kept == monster or (old @monsters).has(kept) }

  // Nobody ever loses a monster.
  claim every earlier in old @monsters { @monsters.has(earlier) }

  if not @monsters.has(monster) { @monsters.insert(0, monster) }
}
