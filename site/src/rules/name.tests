// Each of these means something in markup, an address, a code or JSON, or is easy to mangle.
pub const odd_names: List<Text> = [
  "<b>Bob</b>",
  "<img src=x>",
  "&amp; %41+#?=&dare=",
  `"\{}'`,
  "x-1.2n",
  "Noodle   Dog",
  "恐竜 🦖",
  "e\u{301} é",
  "وحش!",
  "\u{202e}Bob",
]

pub const family: Text = "👨‍👩‍👧‍👦"

test "any text can be a name" { expect Name.of(each(odd_names)) is not none }

test "a name has up to 20 characters, however many bytes each takes" {
  character: Text = each("a", "恐", "🦖", "e\u{301}", "कि", "🇯🇵", family)
  expect Name.of(character.repeat(20)) is not none and Name.of(character.repeat(21)) is none
}
