// Monsters that players make up, from a mobile that's hung at random and has no outline.
import json { Json }
import math { tau }
import random
import ./name { Name }
import ./seal
import ./swing { Placement, Swing, Tick }
import ./thing { Thing }
import ./vector { Vector }

pub const seed_count = 1_000_000
pub type Seed = Int where 0 <= it < seed_count

const limb_count = 6
const middle = Vector { x: 1250.0, y: 850.0 }

pub fn mobile(seed: Seed) -> List<Swing> { swing.hang(arrange(seed)) }

// The body comes first, and the limbs stick out all around it.
fn arrange(seed: Seed) -> List<Placement> {
  var rng = random.new(seed)
  var limbs = rng.sample([Thing.teaspoon, :soup_spoon, :wooden_spoon, :ladle], 3)
    + rng.sample([Thing.baby_sock, :striped_sock, :long_sock], 2)
  limbs.push(:comb)
  rng.shuffle(edit limbs)

  lean = tau * rng.float()
  var placements: List<Placement> = [
    Placement {
      thing: :woolly_sock,
      from: middle + Vector { x: -400.0, y: -110.0 }.tilted(lean),
      to: middle + Vector { x: 360.0, y: -110.0 }.tilted(lean),
    },
  ]
  for i, limb in limbs {
    outward = Vector { x: 1.0 }.tilted(tau * (F64(i) + 0.6 * rng.float()) / F64(limb_count))
    from = middle + Vector { x: 250.0 * outward.x }
    to = from + outward * (420.0 + 1.3 * limb.length)
    placements.push(Placement { thing: limb, from, to, is_flipped: rng.chance(0.5) })
  }

  placements
}

// A finished invention, for someone else to match. The inventor's moments become its marks.
// Without a name of its own, it goes by one that the child makes up.
pub data Dare { seed: Seed, marks: List<Tick>, name: Name? = none }
  where marks.size == limb_count + 1

pub Dare is Json

// It's the same monster whatever it's called.
pub fn Dare.is_same_monster(self, other: Dare) -> Bool {
  claim result == (Dare { ..self, name: other.name } == other)

  @seed == other.seed and @marks == other.marks
}

pub fn Dare.swings(self) -> List<Swing> {
  // A friend gets the inventor's own things, marked at the inventor's moments.
  claim result.size == mobile(@seed).size
  claim every i in 0..result.size { identical(result[i], mobile(@seed)[i].marked_at(@marks[i])) }

  hung = mobile(@seed)
  List.filled_by(hung.size, i => hung[i].marked_at(@marks[i]))
}

pub fn Dare.code(self) -> Text { seal.wrap(@contents()) }

// The name is inside the seal, so a link that has lost it is refused.
fn Dare.contents(self) -> Text {
  if @name is some(given) { "{@numbers()}n{name.to_hex(given)}" } else { @numbers() }
}

// The first links had no seal, and had dashes between their numbers. New ones have dots, so that
// one whose seal is damaged can't pass for an old one.
fn Dare.numbers(self) -> Text { "{@seed}.{@marks.map(mark => "{mark}").join(".")}" }

pub fn Dare.parse(code: Str) -> Dare? {
  // A link that was sent before there were seals opens as it did.
  claim every dare: Dare {
    if spells(code, '-', dare) { result == some(dare) }
  }

  read_numbers(code, '-') else try read_contents(try seal.unwrap(code))
}

fn read_contents(contents: Str) -> Dare? {
  (numbers, written_name) = contents.cut('n')
  dare = try read_numbers(numbers, '.')
  digits = written_name else return dare
  Dare { ..dare, name: try name.from_hex(digits) }
}

fn read_numbers(code: Str, separator: u8) -> Dare? {
  require separator < 128
  claim if code.bytes.count_of(separator) <= 1 { result is none }
  claim every dare: Dare {
    if spells(code, separator, dare) { result == some(dare) }
  }

  (first, some(rest)) = code.cut(separator) else return none
  seed = try Seed.of(try first.to_int())
  var marks = List<Tick>()
  for at, word in rest.split(separator).list() {
    invariant marks.size == at

    marks.push(try Tick.of(try word.to_int()))
  }

  if marks.size == limb_count + 1 { Dare { seed, marks } } else { none }
}

// A friend's page reads just the numbers and the name that the inventor's wrote.
pub proof fn code_reads_back(dare: Dare) {
  claim Dare.parse(dare.code()) == some(dare)

  code_has_no_dash(dare)
  seal.whole_opens(dare.contents())
  contents_read_back(dare)
}

proof fn contents_read_back(dare: Dare) {
  claim read_contents(dare.contents()) == some(dare)

  code_has_no_dash(dare)
  prove spells(dare.numbers(), '.', Dare { ..dare, name: none })
  if dare.name is some(given) {
    name.hex_reads_back(given)
    prove dare.contents().cut('n').0 == dare.numbers()
    prove dare.contents().cut('n').1 == some(name.to_hex(given))
  }
}

pub proof fn cut_code_is_refused(dare: Dare, cut: Str) {
  require cut.size < dare.code().size and cut.bytes.is_prefix_of(dare.code().bytes)
  claim Dare.parse(cut) is none

  code_has_no_dash(dare)
  seal.cut_shows(dare.contents(), cut)
}

pub proof fn changed_code_is_refused(dare: Dare, changed: Str, at: Int, byte: u8) {
  require 0 <= at < dare.code().size and byte != dare.code()[at]
  require changed.bytes == dare.code().bytes.with_item_at(at, byte)
  claim Dare.parse(changed) is none

  code_has_no_dash(dare)
  seal.change_shows(dare.contents(), changed, at, byte)

  // That's too few for an old link.
  prove changed.bytes.count_of('-') <= 1
}

proof fn code_has_no_dash(dare: Dare) {
  claim every byte in dare.numbers().bytes { byte is '0'..='9' | '.' }
  claim not dare.code().has('-')
}

// The code is the dare's seed and then its marks, with the separator between them, and no name.
spec fn spells(code: [u8], separator: u8, dare: Dare) -> Bool {
  (first, some(rest)) = code.cut(separator) else return false
  words = rest.parts(separator)
  dare.name is none
    and parsed_int(first) == some(Int(dare.seed))
    and words.size == dare.marks.size
    and every i in 0..words.size { parsed_int(words[i]) == some(Int(dare.marks[i])) }
}

const name_starts: List<Text> = ["Sock", "Spoon", "Snaggle", "Grumble", "Ladle", "Wobble", "Fluff"]
const name_ends: List<Text> = ["osaurus", "wump", "zilla", "opotamus", "snatch", "beast"]

pub fn Dare.monster_name(self) -> Text { @name else @made_up_name() }

// A monster that's given its made-up name has none of its own, so its link is as it was at first.
pub fn Dare.named(self, given: Name?) -> Dare {
  claim result.seed == @seed and result.marks == @marks
  claim result.monster_name() == (given else @made_up_name())
  claim (result.name is none) == (result.monster_name() == @made_up_name())

  Dare { ..self, name: if given == @made_up_name() { none } else { given } }
}

pub fn Dare.made_up_name(self) -> Text {
  number = @seed + @marks.sum(mark => Int(mark))
  name_starts[number % name_starts.size] + name_ends[number % name_ends.size]
}
