// A monster that a player has invented.
import json { Json }
import ./invention { Seed, limb_count, mobile }
import ./name { Name }
import ./swing { Swing, Tick }

// A finished invention, for someone else to match. The inventor's moments become its marks.
// Without a name of its own, it goes by one that the child makes up.
pub data Dare { seed: Seed, marks: List<Tick>, name: Name? = none }
  where marks.size == limb_count + 1

pub Dare is Json

// It's the same monster whatever it's called.
pub fn Dare.is_same_monster(self, other: Dare) -> Bool {
  claim result == (Dare { ..self, name: other.name } == other)

  @seed == other.seed and @marks == other.marks
}

pub fn Dare.swings(self) -> List<Swing> {
  // A friend gets the inventor's own things, marked at the inventor's moments.
  claim result.size == mobile(@seed).size
  claim every i in 0..result.size { identical(result[i], mobile(@seed)[i].marked_at(@marks[i])) }

  hung = mobile(@seed)
  List.filled_by(hung.size, i => hung[i].marked_at(@marks[i]))
}

pub fn Dare.monster_name(self) -> Text { @name else @made_up_name() }

// A monster that's given its made-up name has none of its own, so its link is as it was at first.
pub fn Dare.named(self, given: Name?) -> Dare {
  claim result.seed == @seed and result.marks == @marks
  claim result.monster_name() == (given else @made_up_name())
  claim (result.name is none) == (result.monster_name() == @made_up_name())

  Dare { ..self, name: if given == @made_up_name() { none } else { given } }
}

pub fn Dare.made_up_name(self) -> Text { name.make_up(@seed + @marks.sum(mark => Int(mark))) }
