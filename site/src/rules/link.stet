// The code by which a link carries a monster, and the proofs that it opens as no other.
import ./dare { Dare }
import ./invention { Seed, limb_count }
import ./name
import ./seal
import ./swing { Tick }

pub fn code_of(dare: Dare) -> Text { seal.wrap(contents_of(dare)) }

// The name is inside the seal, so a link that has lost it is refused.
fn contents_of(dare: Dare) -> Text {
  if dare.name is some(given) {
    "{numbers_of(dare)}n{name.to_hex(given)}"
  } else {
    numbers_of(dare)
  }
}

// The first links had no seal, and had dashes between their numbers. New ones have dots, so that
// one whose seal is damaged can't pass for an old one.
fn numbers_of(dare: Dare) -> Text { "{dare.seed}.{dare.marks.map(mark => "{mark}").join(".")}" }

pub fn parse(code: Str) -> Dare? {
  // A link that was sent before there were seals opens as it did.
  claim every dare: Dare {
    if spells(code, '-', dare) { result == some(dare) }
  }

  read_numbers(code, '-') else try read_contents(try seal.unwrap(code))
}

fn read_contents(contents: Str) -> Dare? {
  (numbers, written_name) = contents.cut('n')
  dare = try read_numbers(numbers, '.')
  digits = written_name else return dare
  Dare { ..dare, name: try name.from_hex(digits) }
}

fn read_numbers(code: Str, separator: u8) -> Dare? {
  require separator < 128
  claim if code.bytes.count_of(separator) <= 1 { result is none }
  claim every dare: Dare {
    if spells(code, separator, dare) { result == some(dare) }
  }

  (first, some(rest)) = code.cut(separator) else return none
  seed = try Seed.of(try first.to_int())
  var marks = List<Tick>()
  for at, word in rest.split(separator).list() {
    invariant marks.size == at

    marks.push(try Tick.of(try word.to_int()))
  }

  if marks.size == limb_count + 1 { Dare { seed, marks } } else { none }
}

// A friend's page reads just the numbers and the name that the inventor's wrote.
pub proof fn code_reads_back(dare: Dare) {
  claim parse(code_of(dare)) == some(dare)

  code_has_no_dash(dare)
  seal.whole_opens(contents_of(dare))
  contents_read_back(dare)
}

proof fn contents_read_back(dare: Dare) {
  claim read_contents(contents_of(dare)) == some(dare)

  code_has_no_dash(dare)
  prove spells(numbers_of(dare), '.', Dare { ..dare, name: none })
  if dare.name is some(given) {
    name.hex_reads_back(given)
    prove contents_of(dare).cut('n').0 == numbers_of(dare)
    prove contents_of(dare).cut('n').1 == some(name.to_hex(given))
  }
}

pub proof fn cut_code_is_refused(dare: Dare, cut: Str) {
  require cut.size < code_of(dare).size and cut.bytes.is_prefix_of(code_of(dare).bytes)
  claim parse(cut) is none

  code_has_no_dash(dare)
  seal.cut_shows(contents_of(dare), cut)
}

pub proof fn changed_code_is_refused(dare: Dare, changed: Str, at: Int, byte: u8) {
  require 0 <= at < code_of(dare).size and byte != code_of(dare)[at]
  require changed.bytes == code_of(dare).bytes.with_item_at(at, byte)
  claim parse(changed) is none

  code_has_no_dash(dare)
  seal.change_shows(contents_of(dare), changed, at, byte)

  // That's too few for an old link.
  prove changed.bytes.count_of('-') <= 1
}

proof fn code_has_no_dash(dare: Dare) {
  claim every byte in numbers_of(dare).bytes { byte is '0'..='9' | '.' }
  claim not code_of(dare).has('-')
}

// The code is the dare's seed and then its marks, with the separator between them, and no name.
spec fn spells(code: [u8], separator: u8, dare: Dare) -> Bool {
  (first, some(rest)) = code.cut(separator) else return false
  words = rest.parts(separator)
  dare.name is none
    and parsed_int(first) == some(Int(dare.seed))
    and words.size == dare.marks.size
    and every i in 0..words.size { parsed_int(words[i]) == some(Int(dare.marks[i])) }
}
