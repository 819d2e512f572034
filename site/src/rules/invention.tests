import ./creature { expect_room_to_swing }
import ./round { judge, outline_poses, poses }

const example = Dare { seed: 42, marks: [0, 8999, 1200, 3000, 4500, 77, 6000] }

test "a dare's outline is the shadow that its inventor made, and can be matched" {
  made = poses(mobile(example.seed), example.marks)
  expect outline_poses(example.swings()).map(it => it.shadow()) == made.map(it => it.shadow())
  expect judge(example.swings(), example.marks).score() == 100
}

test "a random mobile has one comb, and room to swing" {
  swings = mobile(each(0, 1, 2, 3, 42, 999_999))
  expect swings.size == 7 and swings.count(hung => hung.thing == :comb) == 1
  expect_room_to_swing(swings)
}

test "a dare survives being written in a link" (seed: Seed, marks: [Tick; 7]) {
  dare = Dare { seed, marks: marks[..] }
  expect Dare.parse(dare.code()) == dare
}

test "a damaged code is refused" {
  expect Dare.parse(
    each(
      "",
      "42",
      "42-1-2-3",
      "42-1-2-3-4-5-6-9000",
      "42-1-2-3-4-5-6-x",
      "1000000-1-2-3-4-5-6-7",
      "42-1-2-3-4-5-6-7-8",
    )
  ) is none
}
