// A sealed text shows whether it has been cut short or had a byte changed. It's the sum of the
// text's bytes, then an x, and then the text, which has no x of its own. The sum is written in
// full, so no such damage can pass by luck.

fn total(text: [u8]) -> Int { text.sum(byte => Int(byte)) }

pub fn wrap(text: Str) -> Text { "{total(text)}x{text}" }

pub fn unwrap(sealed: Str) -> Str? {
  (check, some(text)) = sealed.cut('x') else return none
  if check == "{total(text)}" and not text.has('x') { text } else { none }
}

expect wrap("1.2") == "145x1.2" and unwrap("145x1.2") == "1.2"

pub proof fn whole_opens(text: Str) {
  require not text.has('x')
  claim unwrap(wrap(text)) == some(text)
}

pub proof fn cut_shows(text: Str, cut: Str) {
  require every byte in text.bytes { byte > 0 }
  require cut.size < wrap(text).size and cut.bytes.is_prefix_of(wrap(text).bytes)
  claim unwrap(cut) is none

  check = signed_decimal(total(text))
  prove wrap(text).bytes == check + ['x'] + text.bytes and not check.has('x')

  // Either the x is lost, or what's left of the text adds up to too little.
  if cut.size > check.size {
    prove cut.bytes == check + ['x'] + text.bytes[..cut.size - check.size - 1]
  }
}

pub proof fn change_shows(text: Str, changed: Str, at: Int, byte: u8) {
  require not text.has('x')
  require 0 <= at < wrap(text).size and byte != wrap(text)[at]
  require changed.bytes == wrap(text).bytes.with_item_at(at, byte)
  claim unwrap(changed) is none

  check = signed_decimal(total(text))
  if at > check.size {
    // The text now has another sum.
    rest = text.bytes.with_item_at(at - check.size - 1, byte)
    prove changed.bytes == check + ['x'] + rest
  } else if at < check.size and byte == 'x' {
    // The real x is now part of the text.
    rest = check[at + 1..] + ['x'] + text.bytes
    prove changed.bytes == check[..at] + ['x'] + rest
  }
}
