// What the lines of a layout file mean, for the parser's claims. None of this is run, and it uses
// none of the parser's code, so that one slip can't change both.

// The words of a line, up to any comment.
pub spec fn words_of(content: [u8]) -> List<List<u8>> { content.cut('#').0.word_list() }

pub spec fn is_standard_line(content: [u8]) -> Bool { words_of(content).first() == "standard" }

// A line that says anything else is a load's. It's never one to skip.
pub spec fn is_load_line(content: [u8]) -> Bool {
  words_of(content).size > 0 and not is_standard_line(content)
}

// The numbers of the lines that give standards, counting from 1.
pub spec fn standard_lines(lines: [Str]) -> List<Int> {
  last = lines.last() else return []
  standard_lines(lines[..lines.size - 1]) + if is_standard_line(last) { [lines.size] } else { [] }
}

// The numbers of the lines that give loads.
pub spec fn load_lines(lines: [Str]) -> List<Int> {
  last = lines.last() else return []
  load_lines(lines[..lines.size - 1]) + if is_load_line(last) { [lines.size] } else { [] }
}
