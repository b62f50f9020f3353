// Reads the xn-- spelling of a domain, as RFC 3492 defines it.

// The domain has to be in lower case. A label that isn't valid is left as it is.
pub fn decode(domain: Str) -> Text {
  domain.split('.').list().map(label => decode_label(label) else Text(label)).join(".")
}

const max_label_bytes = 63

// A label has its ASCII letters, a hyphen, and then a number for each other letter.
fn decode_label(label: Str) -> Text? {
  if label.size > max_label_bytes { return none }
  (before, after) = (try label.strip_prefix("xn--")).cut_last('-')
  (ascii, digits) = if after is some(rest) { (before, rest) } else { ("", before) }
  if digits.is_empty() { return none }

  var letters = List<Char>(), code = 128, place = 0, bias = 72, at = 0
  for letter in ascii.chars { letters.push(letter) }
  while at < digits.size {
    is_first = at == 0
    steps = try read_number(digits, edit at, bias)

    // Each step is to the next place for a letter, or after the last to the next letter's first.
    places = letters.size + 1
    code += (place + steps) / places
    place = (place + steps) % places
    letters.insert(place, try Char.of(code))
    place += 1
    bias = bias_after(steps, places, is_first)
  }

  var text = ""
  for letter in letters { text.push_char(letter) }
  text
}

// The digits are a to z and then 0 to 9, lowest first. One that's under its threshold is the last.
fn read_number(digits: Str, edit at: Int, bias: Int) -> Int? {
  var number = 0, weight = 1, level = 36
  loop {
    digit = try "abcdefghijklmnopqrstuvwxyz0123456789".bytes.find(try digits.bytes.get(at))
    at += 1
    number += digit * weight
    if number > 0x10_ffff * max_label_bytes { return none }  // That's past every letter.
    threshold = (level - bias).clamp(1, 26)
    if digit < threshold { return number }
    weight *= 36 - threshold
    level += 36
  }
}

// This is `adapt` in section 6.1, with the constants of section 5.
fn bias_after(steps: Int, places: Int, is_first: Bool) -> Int {
  var delta = steps / if is_first { 700 } else { 2 }, level = 0
  delta += delta / places
  while delta > 455 {
    delta /= 35
    level += 36
  }

  level + 36 * delta / (delta + 38)
}
