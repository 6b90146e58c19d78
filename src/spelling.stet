// Text that's pasted from elsewhere can differ in ways that its author can't see.
import unicode

// Two names have the same key if they differ only in characters that can't be seen, or in how an
// accent was typed. Case still matters.
pub fn key(name: Str) -> Text {
  var visible = ""
  for char in name.chars {
    if not is_hidden(char) { visible.push_char(char) }
  }

  unicode.nfc(visible)
}

// Writes each character that can't be seen as its code, such as <U+200B>.
pub fn show_hidden(text: Str) -> Text {
  var shown = ""
  for char in text.chars {
    if is_hidden(char) {
      shown.add("<U+{Int(char).hex(4).upper_ascii()}>")
    } else {
      shown.push_char(char)
    }
  }

  shown
}

// Whether a character shows as nothing, or passes for an ordinary space.
fn is_hidden(char: Char) -> Bool {
  unicode.is_default_ignorable(char) or (char.is_space() and char != ' ')
}
