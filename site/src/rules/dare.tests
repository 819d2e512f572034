import ./round { judge, outline_poses, poses }

pub const example = Dare { seed: 42, marks: [0, 8999, 1200, 3000, 4500, 77, 6000] }

// The monster that other tests save, name and remove. Seeds 0 and 42 both give a Socksnatch.
pub fn monster_of(seed: Int, called: Str = "") -> Dare {
  Dare { seed, marks: [1, 2, 3, 4, 5, 6, 7], name: Name.of(called) }
}

test "a dare's outline is the shadow that its inventor made, and can be matched" {
  made = poses(mobile(example.seed), example.marks)
  expect outline_poses(example.swings()).map(it => it.shadow()) == made.map(it => it.shadow())
  expect judge(example.swings(), example.marks).score() == 100
}
