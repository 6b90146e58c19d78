// What the lines of a layout file mean, for the parser's claims. None of this is run. It shares
// only `spelling.key` with the parser, so that a slip anywhere else can't change both.
import ./layout { Case, Load, Standard }
import ./shares { Force, Parts, Percent }
import ./spelling

// The words of a line, each of them whole, up to any that begins a comment.
pub spec fn words_of(content: [u8]) -> List<List<u8>> {
  words = content.word_list()
  words[..(words.find_where(word => word.starts_with("#")) else words.size)]
}

// Whether a line has no # outside its comment.
pub spec fn has_no_stray_hash(content: [u8]) -> Bool {
  every word in words_of(content) { not word.has('#') }
}

pub spec fn is_standard_line(content: [u8]) -> Bool { words_of(content).first() == "standard" }

pub spec fn is_case_line(content: [u8]) -> Bool { words_of(content).first() == "case" }

// A line that says anything else is a load's. It's never one to skip.
pub spec fn is_load_line(content: [u8]) -> Bool {
  words_of(content).size > 0 and not is_standard_line(content) and not is_case_line(content)
}

// The numbers of the lines that give standards, counting from 1.
pub spec fn standard_lines(lines: [Str]) -> List<Int> {
  last = lines.last() else return []
  standard_lines(lines[..lines.size - 1]) + if is_standard_line(last) { [lines.size] } else { [] }
}

// The numbers of the lines that give loads.
pub spec fn load_lines(lines: [Str]) -> List<Int> {
  last = lines.last() else return []
  load_lines(lines[..lines.size - 1]) + if is_load_line(last) { [lines.size] } else { [] }
}

// The numbers of the lines that give cases.
pub spec fn case_lines(lines: [Str]) -> List<Int> {
  last = lines.last() else return []
  case_lines(lines[..lines.size - 1]) + if is_case_line(last) { [lines.size] } else { [] }
}

// A millinewton is a thousandth of a newton, and a millionth of a kilonewton.
type Thousandths = Decimal(3)
type Millionths = Decimal(6)

// The force that a word such as 1800N or 1.8kN gives, in millinewtons.
pub spec fn millinewtons_in(word: [u8]) -> Int? {
  if not word.ends_with("N") { return none }
  is_kilo = word.ends_with("kN")
  number = word[..word.size - if is_kilo { 2 } else { 1 }]
  if not is_utf8(number) { return none }
  if is_kilo { Millionths.read(number)?.units } else { Thousandths.read(number)?.units }
}

pub spec fn gives_force(word: [u8], force: Force) -> Bool { millinewtons_in(word) == force.units }

// Whether a word such as A1:3 gives these parts to this standard.
pub spec fn gives_parts(word: [u8], name: Str, parts: Int) -> Bool {
  (before, some(digits)) = word.cut(':') else return false
  before == name and digits.parse_digits(10) == parts
}

// Whether the end of a load's line gives just these proportions, one for each word after "on".
pub spec fn gives_proportions(words: [List<u8>], proportions: Map<Text, Parts>) -> Bool {
  if words.size == 0 { return proportions.is_empty() }
  words[0] == "on"
    and proportions.size == words.size - 1
    and every at, entry in proportions.entry_list() {
      gives_parts(words[at + 1], entry.key, entry.value)
    }
}

// Whether the words after a load's force begin with just this group, or name none if it has none.
pub spec fn gives_group(words: [List<u8>], group: Text?) -> Bool {
  name = group else return words.size == 0 or words[0] != "group"
  words.size >= 2 and words[0] == "group" and words[1] == name and not name.has(':')
}

// Where a load's proportions begin, given where its force ends.
pub spec fn past_group(force_end: Int, group: Text?) -> Int {
  if group is none { force_end } else { force_end + 2 }
}

// Whether a line's words give this standard, and say nothing more.
pub spec fn gives_standard(words: [List<u8>], name: Str, standard: Standard) -> Bool {
  2 <= words.size <= 4
    and words[0] == "standard"
    and words[1] == name
    and (words.size == 2 or words[2] == "limit")
    and if standard.limit is some(limit) {
      words.size == 4 and gives_force(words[3], limit)
    } else {
      words.size < 4
    }
}

// Whether a line's words give this load, and say nothing more. A deck's line may leave out its
// proportions, and then `follows_its_bay` says what they are.
pub spec fn gives_load(words: [List<u8>], load: Load) -> Bool {
  match load.source {
    :bay(name) => words.size >= 4
      and words[0] == "bay"
      and words[1] == name
      and words[2] == "weight"
      and gives_force(words[3], load.weight)
      and load.group is none
      and gives_proportions(words[4..], load.proportions)
    :deck(bay, level) => words.size >= 6
      and words[0] == "deck"
      and words[1] == bay
      and words[2] == "level"
      and parsed_int(words[3]) == level
      and words[4] == "load"
      and gives_force(words[5], load.weight)
      and gives_group(words[6..], load.group)
      and (words.size == past_group(6, load.group)
        or gives_proportions(words[past_group(6, load.group)..], load.proportions))
    :tie(level) => words.size >= 5
      and words[0] == "tie"
      and words[1] == "level"
      and parsed_int(words[2]) == level
      and words[3] == "load"
      and gives_force(words[4], load.weight)
      and gives_group(words[5..], load.group)
      and gives_proportions(words[past_group(5, load.group)..], load.proportions)
  }
}

// Whether a word such as lift1:50% gives this percentage to this group.
pub spec fn gives_percentage(word: [u8], group: Str, percent: Int) -> Bool {
  (before, some(amount)) = word.cut(':') else return false
  before == group
    and amount.ends_with("%")
    and amount[..amount.size - 1].parse_digits(10) == percent
    and 1 <= percent <= 1000
}

// Whether the end of a case's line gives just these percentages, one for each word.
pub spec fn gives_percentages(words: [List<u8>], percentages: Map<Text, Percent>) -> Bool {
  percentages.size == words.size and every at, entry in percentages.entry_list() {
    gives_percentage(words[at], entry.key, entry.value)
  }
}

// Whether a line's words give this case, and say nothing more.
pub spec fn gives_case(words: [List<u8>], case: Case) -> Bool {
  words.size >= 2
    and words[0] == "case"
    and words[1] == case.name
    and not case.name.has(':')
    and (words.size > 2 or not case.name.has('%'))
    and gives_percentages(words[2..], case.percentages)
}

// The words on a line of the file, counting from 1.
pub spec fn words_on(lines: [Str], line: Int) -> List<List<u8>> {
  if 1 <= line <= lines.size { words_of(lines[line - 1]) } else { [] }
}

// Whether a deck is shared exactly as this bay is, or else in proportions of its own that name only
// standards under the bay.
pub spec fn is_shared_within(words: [List<u8>], deck: Load, of_bay: Map<Text, Parts>) -> Bool {
  if words.size == past_group(6, deck.group) { return identical(deck.proportions, of_bay) }
  every standard, _ in deck.proportions { of_bay.has(standard) }
}

// If the load is a deck, whether its bay is given above it, and it's shared within that bay.
pub spec fn follows_its_bay(lines: [Str], load: Load, loads: [Load]) -> Bool {
  :deck(name, _) = load.source else return true
  any bay in loads {
    bay.source == :bay(name)
      and bay.line < load.line
      and is_shared_within(words_on(lines, load.line), load, bay.proportions)
  }
}

// Whether no two standards' names look the same.
pub spec fn are_standards_distinct(standards: Map<Text, Standard>) -> Bool {
  every name, _ in standards {
    every other, _ in standards { other == name or spelling.key(other) != spelling.key(name) }
  }
}

// Whether no two bays' names look the same, so that there's no doubt which one a deck is in.
pub spec fn are_bays_distinct(loads: [Load]) -> Bool {
  every at, load in loads {
    if load.source is :bay(name) {
      every earlier in loads[..at] {
        if earlier.source is :bay(other) { spelling.key(other) != spelling.key(name) }
      }
    }
  }
}

// Whether no two cases' names look the same.
pub spec fn are_cases_distinct(cases: [Case]) -> Bool {
  every at, case in cases {
    every earlier in cases[..at] { spelling.key(earlier.name) != spelling.key(case.name) }
  }
}

// Whether no two groups' names differ but look the same.
pub spec fn are_groups_distinct(loads: [Load]) -> Bool {
  every load in loads {
    every another in loads {
      if load.group is some(name) and another.group is some(other) {
        other == name or spelling.key(other) != spelling.key(name)
      }
    }
  }
}

// The millinewtons that a line puts on the scaffold.
pub spec fn millinewtons_on_line(content: [u8]) -> Int {
  words = words_of(content)
  keyword = words.first() else return 0
  if keyword == "standard" or keyword == "case" { return 0 }
  force =
    words.get(if keyword == "bay" { 3 } else if keyword == "tie" { 4 } else { 5 }) else return 0
  millinewtons_in(force) else 0
}

// The millinewtons that all of a file's lines put on the scaffold.
pub spec fn millinewtons_written(lines: [Str]) -> Int {
  lines.sum(content => millinewtons_on_line(content))
}

// Whether a line has nothing that could make an editor show it as other than it is.
pub spec fn is_plain(content: Str) -> Bool {
  every char in content.chars { char == '\t' or not char.is_unsafe_to_print() }
}
