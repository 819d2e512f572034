// The monsters that the player has invented.
import json { Json }
import ./dare { Dare }

// The newest comes first.
pub type Scrapbook { pub readonly monsters: List<Dare> = [] }
pub Scrapbook is Json

pub fn Scrapbook.new() -> Scrapbook { Scrapbook {} }

// The monster under the name that it has here.
pub fn Scrapbook.find(self, monster: Dare) -> read Dare? {
  claim (result is none) == not @monsters.any(kept => kept.is_same_monster(monster))
  claim if result is some(found) { @monsters.has(found) and found.is_same_monster(monster) }

  @monsters.first_where(kept => kept.is_same_monster(monster))
}

pub fn Scrapbook.keep(edit self, monster: Dare) {
  // One that's here already isn't listed twice, and keeps its name.
  spec is_new = every earlier in old @monsters { not earlier.is_same_monster(monster) }
  claim @monsters == if is_new { [monster] + old @monsters } else { old @monsters }

  // Keeping one monster never loses another.
  claim every earlier in old @monsters { @monsters.has(earlier) }

  if @find(monster) is none { @monsters.insert(0, monster) }
}

// Gives the monster that's here the name of this one.
pub fn Scrapbook.rename(edit self, named: Dare) {
  claim @monsters
    == (old @monsters).map(kept => if kept.is_same_monster(named) { named } else { kept })

  // No monster comes, goes, moves or changes its shape, and no other's name changes.
  claim @monsters.size == old @monsters.size
  claim every i, earlier in old @monsters {
    @monsters[i].seed == earlier.seed
      and @monsters[i].marks == earlier.marks
      and (@monsters[i].name == earlier.name
        or earlier.seed == named.seed and earlier.marks == named.marks)
  }

  for edit kept in @monsters {
    if kept.is_same_monster(named) { kept.name = named.name }
  }
}

// Gives each monster the name that it has in the other scrapbook, if it's there.
pub fn Scrapbook.take_names(edit self, other: Scrapbook) {
  claim @monsters.size == old @monsters.size
  claim every i, earlier in old @monsters {
    @monsters[i].is_same_monster(earlier)
      and if other.monsters.any(theirs => theirs.is_same_monster(earlier)) {
        other.monsters.has(@monsters[i])
      } else {
        @monsters[i] == earlier
      }
  }

  for edit kept in @monsters {
    if other.find(kept) is some(theirs) { kept.name = theirs.name }
  }
}

pub fn Scrapbook.remove(edit self, monster: Dare) {
  // The rest keep their order.
  claim @monsters == (old @monsters).filter(kept => not kept.is_same_monster(monster))

  // Only that very monster goes, and not one that shares its name, its seed or its moments.
  claim every earlier in old @monsters {
    @monsters.has(earlier) == (earlier.seed != monster.seed or earlier.marks != monster.marks)
  }

  @monsters.retain(kept => not kept.is_same_monster(monster))
}
