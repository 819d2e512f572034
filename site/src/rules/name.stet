// What a monster may be called. A character is what a reader counts as one, such as a letter
// with its marks, so that the limit is fair in any language.
import codec
import unicode

pub const max_characters = 20

pub type Name = Text where is_name(it)

// No field gives a line break, but a link that's made by hand could.
fn is_name(text: Str) -> Bool {
  1 <= unicode.grapheme_count(text) <= max_characters
    and unicode.trim(text) == text
    and not text.has('\n')
}

// This is none if the field is blank.
pub fn from_field(typed: Str) -> Name? {
  Name.of(unicode.trim(unicode.first_graphemes(typed, max_characters)))
}

// What the field keeps on each side of the caret, which is a byte offset. The text that was just
// entered ends there, so that's what gives way, and not the end of the name.
pub fn fit(typed: Str, caret: Int) -> (Str, Str) {
  if unicode.grapheme_count(typed) <= max_characters { return (typed[..caret], typed[caret..]) }
  after = unicode.first_graphemes(typed[caret..], max_characters)
  (unicode.first_graphemes(typed[..caret], max_characters - unicode.grapheme_count(after)), after)
}

const name_starts: List<Text> = ["Sock", "Spoon", "Snaggle", "Grumble", "Ladle", "Wobble", "Fluff"]
const name_ends: List<Text> = ["osaurus", "wump", "zilla", "opotamus", "snatch", "beast"]

// The child's name for a monster that has none of its own.
pub fn make_up(number: Int) -> Text {
  require number >= 0

  name_starts[number % name_starts.size] + name_ends[number % name_ends.size]
}

// In a link a name is in hex, which has nothing that an address or a seal would take for its own.
pub fn to_hex(name: Name) -> Text { codec.hex(name.bytes) }

pub fn from_hex(digits: Str) -> Name? {
  bytes = try codec.from_hex(digits.bytes)
  Name.of(try bytes.utf8())
}

pub proof fn hex_reads_back(name: Name) { claim from_hex(to_hex(name)) == some(name) }
