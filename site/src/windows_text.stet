// Excel's plain "CSV" is in Windows-1252 on most Western computers.

// Bytes 0x80 to 0x9F, which are where it differs from Latin-1.
const extras = "€\u{fffd}‚ƒ„…†‡ˆ‰Š‹Œ\u{fffd}Ž\u{fffd}\u{fffd}‘’“”•–—˜™š›œ\u{fffd}žŸ"

pub fn decode(bytes: [u8]) -> Text {
  var text = "", extra_chars = List<Char>()
  for extra in extras.chars { extra_chars.push(extra) }
  for byte in bytes {
    text.push_char(if byte is 0x80..=0x9f { extra_chars[byte - 0x80] } else { Char(byte) })
  }

  text
}

expect decode(['a', 0x80, 0x92, 0x9f, 0xa3, 0xe9]) == "a€’Ÿ£é"
