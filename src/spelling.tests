const odd_dashes = "\u{2010}\u{2011}\u{2012}\u{2013}\u{2014}\u{2015}\u{2212}"
const odd_apostrophes = "\u{2018}\u{2019}\u{2032}"

// Every character that can be seen, apart from those that Unicode treats as another way to type
// one.
fn visible_chars() -> List<Char> {
  var chars = List<Char>()
  for code in 0..=0x10ffff {
    char = Char.of(u32(code)) else continue
    if char.is_space() or unicode.is_default_ignorable(char) { continue }
    if unicode.nfc("{char}") == "{char}" { chars.push(char) }
  }

  chars
}

test "in all of Unicode, just the dashes, apostrophes and full-width forms look like others" {
  var by_key = Map<Text, Text>()
  for char in visible_chars() { by_key.get_or_insert(key("{char}"), "").push_char(char) }
  alike = by_key.values().filter(chars => chars.char_count() > 1)

  expect alike.size == 94
  for at, chars in alike {
    plain = Char(u8('!' + at))
    odd = match plain {
      '-' => odd_dashes
      '\'' => odd_apostrophes
      else => ""
    }

    full_width = Char.of(u32(0xff01 + at)) else panic("it's a character")
    expect chars == "{plain}{odd}{full_width}"
  }
}

test "of the characters that can be seen, just the odd dashes and apostrophes are written as codes" {
  coded = visible_chars().filter(char => with_codes("{char}") != "{char}")
  expect coded == "{odd_dashes}{odd_apostrophes}".char_list().sorted()
  expect with_codes("A\u{2019}\u{2212}1") == "A<U+2019><U+2212>1"
}
