// The monsters that the player has invented.
import json { Json }
import ./invention { Dare }

// The newest comes first.
pub type Scrapbook { pub readonly monsters: List<Dare> = [] }
pub Scrapbook is Json

pub fn Scrapbook.new() -> Scrapbook { Scrapbook {} }

pub fn Scrapbook.keep(edit self, monster: Dare) {
  claim @monsters.has(monster)
  claim every kept in @monsters { kept == monster or (old @monsters).has(kept) }

  // Keeping one monster never loses another.
  claim every earlier in old @monsters { @monsters.has(earlier) }

  if not @monsters.has(monster) { @monsters.insert(0, monster) }
}

pub fn Scrapbook.remove(edit self, monster: Dare) {
  // The rest keep their order.
  claim @monsters == (old @monsters).filter(kept => kept != monster)

  // Only that very monster goes, and not one that shares its name, its seed or its moments.
  claim every earlier in old @monsters {
    @monsters.has(earlier) == (earlier.seed != monster.seed or earlier.marks != monster.marks)
  }

  @monsters.retain(kept => kept != monster)
}
