// A sealed text shows whether it has been cut short or had a byte changed. It's the sum of the
// text's bytes, then an x, and then the text, which has no x of its own. The sum is written in
// full, so no such damage can pass by luck.

fn total(text: [u8]) -> Int { text.sum(byte => Int(byte)) }

pub fn wrap(text: Str) -> Text { "{total(text)}x{text}" }

pub fn unwrap(sealed: Str) -> Str? {
  (check, some(text)) = sealed.cut('x') else return none
  if check == "{total(text)}" and not text.has('x') { text } else { none }
}

expect wrap("1.2") == "145x1.2" and unwrap("145x1.2") == "1.2"

pub proof fn whole_opens(text: Str) {
  require not text.has('x')
  claim unwrap(wrap(text)) == some(text)
}

pub proof fn cut_shows(text: Str, cut: Str) {
  require every byte in text.bytes { byte > 0 }
  require cut.size < wrap(text).size and cut.bytes.is_prefix_of(wrap(text).bytes)
  claim unwrap(cut) is none

  check = signed_decimal(total(text))
  prove wrap(text).bytes == check + ['x'] + text.bytes and not check.has('x')
  if cut.size <= check.size {
    prove not cut.bytes.has('x')
  } else {
    size = cut.size - check.size - 1
    (kept, lost) = (text.bytes[..size], text.bytes[size..])
    prove cut.bytes == check + ['x'] + kept
    prove lost.sum(byte => Int(byte)) > 0
    prove kept.sum(byte => Int(byte)) < total(text)
    opens_only_if_sound(cut, check, kept)
  }
}

pub proof fn change_shows(text: Str, changed: Str, at: Int, byte: u8) {
  require not text.has('x')
  require 0 <= at < wrap(text).size and byte != wrap(text)[at]
  require changed.bytes == wrap(text).bytes.with_item_at(at, byte)
  claim unwrap(changed) is none

  check = signed_decimal(total(text))
  prove wrap(text).bytes == check + ['x'] + text.bytes and not check.has('x')
  if at > check.size {
    rest = text.bytes.with_item_at(at - check.size - 1, byte)
    prove changed.bytes == check + ['x'] + rest
    prove rest.sum(it => Int(it)) != total(text)
    opens_only_if_sound(changed, check, rest)
  } else if at == check.size {
    prove not changed.bytes.has('x')
  } else if byte == 'x' {
    rest = check[at + 1..] + ['x'] + text.bytes
    prove changed.bytes == check[..at] + ['x'] + rest
    opens_only_if_sound(changed, check[..at], rest)
  } else {
    prove changed.bytes == check.with_item_at(at, byte) + ['x'] + text.bytes
    opens_only_if_sound(changed, check.with_item_at(at, byte), text.bytes)
  }
}

proof fn opens_only_if_sound(sealed: Str, check: [u8], text: [u8]) {
  require sealed.bytes == check + ['x'] + text and not check.has('x')
  claim if unwrap(sealed) is not none {
    check == signed_decimal(text.sum(byte => Int(byte))) and not text.has('x')
  }
}
