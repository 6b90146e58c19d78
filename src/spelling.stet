// Text that's pasted from elsewhere can differ in ways that its author can't see.
import unicode

// Two names have the same key if they differ only in characters that can't be seen, in the kind of
// dash or apostrophe, in full-width forms, or in how an accent was typed. Case still matters.
pub fn key(name: Str) -> Text {
  // Nearly every name is all visible ASCII, which the work below would leave as it is.
  if name.bytes.all(byte => byte is '!'..='~') { return name }

  var visible = ""
  for char in name.chars {
    if not is_hidden(char) { visible.push_char(plain_form(char)) }
  }

  unicode.nfc(visible)
}

// Writes each character that can't be seen, and each unusual dash or apostrophe, as its code, such
// as <U+200B>.
pub fn with_codes(text: Str) -> Text {
  var shown = ""
  for char in text.chars {
    if is_hidden(char) or is_unusual_dash(char) or is_unusual_apostrophe(char) {
      shown.add("<U+{Int(char).hex(4).upper_ascii()}>")
    } else {
      shown.push_char(char)
    }
  }

  shown
}

// Whether a character shows as nothing, or passes for an ordinary space.
fn is_hidden(char: Char) -> Bool {
  unicode.is_default_ignorable(char) or (char.is_space() and char != ' ')
}

fn is_unusual_dash(char: Char) -> Bool { char is '\u{2010}'..='\u{2015}' | '\u{2212}' }

fn is_unusual_apostrophe(char: Char) -> Bool { char is '\u{2018}' | '\u{2019}' | '\u{2032}' }

// Returns the ASCII character that this one passes for, or else the character itself.
fn plain_form(char: Char) -> Char {
  if is_unusual_dash(char) { return '-' }
  if is_unusual_apostrophe(char) { return '\'' }

  // The full-width forms are in the same order as '!' to '~'.
  if char is '\u{ff01}'..='\u{ff5e}' { Char(u8(Int(char) - 0xff01 + '!')) } else { char }
}
