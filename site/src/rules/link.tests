import crc
import ./dare { example }
import ./name { Name, odd_names }
import ./round { outline_poses }
import ./swing { Pose }

test "a dare survives being written in a link" (seed: Seed, marks: [Tick; 7]) {
  dare = Dare { seed, marks: marks[..] }
  expect parse(code_of(dare)) == dare
}

test "a damaged code is refused" {
  expect parse(
    each(
      "",
      "42",
      "42-1-2-3",
      "42-1-2-3-4-5-6-9000",
      "42-1-2-3-4-5-6-x",
      "1000000-1-2-3-4-5-6-7",
      "42-1-2-3-4-5-6-7-8",
    )
  ) is none
}

test "a code is refused if it's cut anywhere, or has any character changed" (
  seed: Seed,
  marks: [Tick; 7],
  drawn: Char,
) {
  code = code_of(Dare { seed, marks: marks[..] })
  for at in 0..code.size {
    expect parse(code[..at]) is none
    for other in "0123456789-+ é{code}{drawn}".chars {
      changed = "{code[..at]}{other}{code[at + 1..]}"
      expect changed == code or parse(changed) is none
    }
  }
}

test "a name survives being written in a link" (seed: Seed, marks: [Tick; 7], drawn: Text) {
  for text in odd_names + [drawn] {
    dare = Dare { seed, marks: marks[..], name: Name.of(text) }
    expect parse(code_of(dare)) == dare
  }
}

test "a named code is refused if it's cut anywhere, or has any character changed" {
  code = code_of(Dare { ..example, name: Name.of(each("Bob", "x-1.n", "恐竜 🦖")) })
  expect parse(code)?.name is not none
  for at in 0..code.size {
    expect parse(code[..at]) is none
    for other in "0123456789abcdefABCDEFnx.-+ é".chars {
      changed = "{code[..at]}{other}{code[at + 1..]}"
      expect changed == code or parse(changed) is none
    }
  }
}

test "a code that's sealed by hand is refused if no inventor could have given its name" {
  digits = each("", "4", "4g", "ff", "2042", "420a42", "42n42", "42".repeat(21))
  expect parse(seal.wrap("12.1.2.3.4.5.6.7n{digits}")) is none
  expect parse(seal.wrap("12.1.2.3.4.5.6.7n{"42".repeat(20)}"))?.name == "B".repeat(20)
}

// The figures from here down were recorded from the first release. If one changes, so does the
// monster in a link that somebody has sent, so mend the code and leave the figure alone.

// The left, top, right and bottom of a shadow, in millimeters.
fn bounds(pose: Pose) -> List<Int> {
  spots = pose.shadow().flat_map(patch => patch.corners)
  (across, down) = (spots.map(spot => spot.x / 10), spots.map(spot => spot.y / 10))
  [across.min(), down.min(), across.max(), down.max()].filter_map(side => side)
}

test "a link that was already sent still opens as the same monster" {
  dare = parse("42-0-8999-1200-3000-4500-77-6000") else panic("the link is refused")
  swings = dare.swings()
  expect dare.monster_name() == "Ladlesnatch"
  expect swings.map(hung => (hung.thing, bounds(hung.pose_at(hung.mark)))) == [
    (:woolly_sock, [1016, 383, 1631, 1174]),
    (:teaspoon, [1596, 951, 1719, 1109]),
    (:wooden_spoon, [1319, 1004, 1440, 1503]),
    (:ladle, [434, 906, 1024, 1335]),
    (:comb, [856, 557, 982, 808]),
    (:long_sock, [1063, 337, 1367, 799]),
    (:baby_sock, [1108, 561, 1399, 936]),
  ]
}

// A checksum of the monster's name, and of every corner of its outline.
fn fingerprint(dare: Dare) -> u32 {
  var bytes = dare.monster_name().into_bytes()
  for patch in outline_poses(dare.swings()).flat_map(pose => pose.shadow()) {
    for spot in patch.corners { bytes.extend("{spot.x},{spot.y} ") }
  }

  crc.crc32(0, bytes)
}

test "so do a hundred links, from the first seed to the last" {
  var total = 0
  for seed in 0..=999_999 by 10_101 {
    marks = List.filled_by(7, i => "{(seed + 1_237 * i) % 9_000}").join("-")
    total += fingerprint(parse("{seed}-{marks}") else panic("the link is refused"))
  }

  expect total == 208_960_092_931
}
