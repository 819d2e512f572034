// Each of these means something in markup, an address, a code or JSON, or is easy to mangle.
pub const odd_names: List<Text> = [
  "<b>Bob</b>",
  "<img src=x>",
  "&amp; %41+#?=&dare=",
  `"\{}'`,
  "x-1.2n_",
  "Noodle   Dog",
  "恐竜 🦖",
  "e\u{301} é",
  "وحش!",
  "\u{202e}Bob",
]

pub const family: Text = "👨‍👩‍👧‍👦"

test "any text can be a name" { expect Name.of(each(odd_names)) is not none }

test "a name has up to 20 characters, however many bytes each takes" {
  character: Text = each("a", "恐", "🦖", "e\u{301}", "कि", "🇯🇵", family)
  expect Name.of(character.repeat(20)) is not none and Name.of(character.repeat(21)) is none
}

test "a field that's too full gives up the end of what was just entered" {
  (start, end) = ("Great Grumpy ", "Gob")
  expect fit(start + end, start.size) == (start, end)
  expect fit("{start}123456{end}", start.size + 6) == ("{start}1234", end)
  expect fit(family.repeat(21), family.size) == ("", family.repeat(20))
  expect fit("a".repeat(30), 0) == ("", "a".repeat(20))
}

type Piece = letter | space | accent | joiner | half_flag | face | virama | consonant

table text_of(piece: Piece) -> Str {
  :letter    => "a"
  :space     => " "
  :accent    => "\u{301}"
  :joiner    => "\u{200d}"
  :half_flag => "\u{1f1ef}"
  :face      => "👨"
  :virama    => "\u{94d}"
  :consonant => "क"
}

// These pieces join with their neighbors, so a character can lie across the caret or a trimmed end.
test "whatever is entered, the field's text is the name, but for the spaces at its ends" (
  left: [Piece; 30],
  right: List<Piece>,
) {
  entered = left.map(text_of).join("")
  (before, after) = fit(entered + right.map(text_of).join(""), entered.size)
  held = before + after
  expect unicode.grapheme_count(held) <= 20
  expect (from_field(held) else "") == unicode.trim(held)
}
