// The lemma behind the claims of `render`.
part of report

// Whatever is in a text is still there when more is put around it.
proof fn keeps_parts(before: [u8], text: [u8], after: [u8]) {
  claim every part: List<u8> {
    if text.contains(part) { (before + text + after).contains(part) }
  }

  prove every part: List<u8> {
    every at in 0..text.size + 1 {
      if appears_at(text, part, at) { appears_at(before + text + after, part, before.size + at) }
    }
  }
}
