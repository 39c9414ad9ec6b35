// Turns a file into text. Instruments and spreadsheets on Windows seldom write UTF-8.

// Windows-1252 has these from 0x80 on, where Latin-1 has only control codes.
const windows_extras = "€�‚ƒ„…†‡ˆ‰Š‹Œ�Ž��‘’“”•–—˜™š›œ�žŸ"

// Returns none if the file isn't text.
pub fn decode(bytes: [u8]) -> Text? {
  if bytes is [0xff, 0xfe, ..] {
    return Text.from_utf16(bytes[2..].chunks(2).filter_map(pair => pair.le16(0)))
  }

  if bytes.utf8() is some(text) { return "{text.strip_prefix("\u{feff}") else text}" }
  if bytes.has(0) { return none }

  var text = Text.from_latin1(bytes), code: u8 = 0x80
  for extra in windows_extras.chars {
    text = text.replace(Text.from_latin1([code]), "{extra}")
    code += 1
  }

  text
}

expect decode([0x80, 0x9f, 0xb5]) == "€Ÿµ"
