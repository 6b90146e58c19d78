// Reads a layout file, in which each line gives one standard, one load or one case.
import ./grammar
import ./layout { Case, Layout, Load, Source, Standard }
import ./names { Kind, Names }
import ./shares { Force, Newtons, Parts, Percent }

pub table Keyword | example: Str {
  standard        | "standard A1 limit 12kN"
  bay             | "bay west weight 1.8kN on A1:1 A2:1 B1:1 B2:1"
  deck            | "deck west level 2 load 3kN"
  tie             | "tie level 2 load 400N on A1:1"
  case            | "case top lift2:100% lift1:50%"
}

pub type Mistake =
  | control_character
  | hash_in_word(Text)
  | unknown_keyword(Text)
  | malformed(Keyword)
  | bad_force(Text)
  | negative_force(Text)
  | bad_proportion(Text)
  | bad_percentage(Text)
  | bad_level(Text)
  | colon_in_name(Kind, Text)
  | percent_without_group(case: Text)
  | repeated_name(Kind, Text)
  | lookalike_group(name: Text, earlier: Text)
  | unknown_bay(Text)
  | outside_bay(bay: Text, standard: Text)

pub data BadLine { line: Int, mistake: Mistake }

// This has six places so that its units are millinewtons too.
type Kilonewtons = Decimal(6)

// What the lines so far have said.
type Draft {
  standards: Map<Text, Standard> = Map(),
  loads: List<Load> = [],
  cases: List<Case> = [],
  proportions_by_bay: Map<Text, Map<Text, Parts>> = Map(),
  names: Names = Names.new(),
}
  // The table of bays has just what their own lines said.
  claim every name, proportions in @proportions_by_bay {
    any bay in @loads {
      bay.source == :bay(name) and identical(bay.proportions, proportions)
    }
  }

  // Every name is on record, so one that looks the same can be refused.
  claim every name, _ in @standards { @names.has(:standard, name) }
  claim every load in @loads {
    if load.source is :bay(name) { @names.has(:bay, name) }
  }
  claim every case in @cases { @names.has(:case, case.name) }
  claim every load in @loads {
    if load.group is some(name) { @names.has(:group, name) }
  }
  claim grammar.are_cases_distinct(@cases)
  claim grammar.are_standards_distinct(@standards)
  claim grammar.are_bays_distinct(@loads)

pub fn parse(text: Str) -> Layout {
  // Each line that isn't blank or a comment becomes exactly one standard, load or case, in the
  // file's order, and there are no others.
  claim if succeeds {
    result.standards.values().map(standard => standard.line) == grammar.standard_lines(text.lines())
      and result.loads.map(load => load.line) == grammar.load_lines(text.lines())
      and result.cases.map(case => case.line) == grammar.case_lines(text.lines())
  }

  // Each of them is just what its line says.
  claim if succeeds {
    every name, standard in result.standards {
      grammar.gives_standard(grammar.words_on(text.lines(), standard.line), name, standard)
    }
  }

  claim if succeeds {
    every load in result.loads {
      grammar.gives_load(grammar.words_on(text.lines(), load.line), load)
    }
  }

  claim if succeeds {
    every case in result.cases {
      grammar.gives_case(grammar.words_on(text.lines(), case.line), case)
    }
  }

  // A deck without proportions takes its bay's, and one with its own stays on its bay's standards.
  claim if succeeds {
    every load in result.loads { grammar.follows_its_bay(text.lines(), load, result.loads) }
  }

  // No leg, bay, case or group is split in two under names that look the same.
  claim if succeeds { grammar.are_standards_distinct(result.standards) }
  claim if succeeds { grammar.are_bays_distinct(result.loads) }
  claim if succeeds { grammar.are_cases_distinct(result.cases) }
  claim if succeeds { grammar.are_groups_distinct(result.loads) }

  // No weight is lost in the reading, and none can be hidden in a comment by an unusual line break.
  claim if succeeds {
    result.loads.sum(load => load.weight.units) == grammar.millinewtons_written(text.lines())
  }

  claim if succeeds {
    every content in text.lines() { grammar.is_plain(content) }
  }

  // No word is cut short at a #, and no comment is taken for part of a word.
  claim if succeeds {
    every content in text.lines() { grammar.has_no_stray_hash(content) }
  }

  var draft = Draft {}
  lines = text.lines()
  for at, content in lines {
    invariant draft.standards.values().map(standard => standard.line)
      == grammar.standard_lines(lines[..at])
    invariant draft.loads.map(load => load.line) == grammar.load_lines(lines[..at])
    invariant draft.cases.map(case => case.line) == grammar.case_lines(lines[..at])
    invariant every name, standard in draft.standards {
      grammar.gives_standard(grammar.words_on(lines, standard.line), name, standard)
    }

    invariant every load in draft.loads {
      grammar.gives_load(grammar.words_on(lines, load.line), load)
    }

    invariant every case in draft.cases {
      grammar.gives_case(grammar.words_on(lines, case.line), case)
    }

    invariant every load in draft.loads {
      load.line <= at and grammar.follows_its_bay(lines, load, draft.loads)
    }

    invariant draft.loads.sum(load => load.weight.units)
      == grammar.millinewtons_written(lines[..at])
    invariant every done in lines[..at] { grammar.is_plain(done) }
    invariant every done in lines[..at] { grammar.has_no_stray_hash(done) }

    line = at + 1
    draft.read_line(line, content) catch mistake { fail BadLine { line, mistake } }
  }

  Layout { standards: draft.standards, loads: draft.loads, cases: draft.cases }
}

// Its claims are those of `parse`, for one line.
fn Draft.read_line(edit self, line: Int, content: Str) {
  // A line adds just the one standard, load or case that it gives, and leaves the others alone.
  claim if succeeds {
    if grammar.is_standard_line(content) {
      @standards.entry_list().last() is some(standard)
        and identical(@standards.entry_list(), (old @standards).entry_list() + [standard])
        and standard.value.line == line
        and grammar.gives_standard(grammar.words_of(content), standard.key, standard.value)
    } else {
      identical(@standards, old @standards)
    }
  }

  claim if succeeds {
    if grammar.is_load_line(content) {
      @loads.last() is some(load)
        and identical(@loads, old @loads + [load])
        and load.line == line
        and grammar.gives_load(grammar.words_of(content), load)
    } else {
      identical(@loads, old @loads)
    }
  }

  claim if succeeds {
    if grammar.is_case_line(content) {
      @cases.last() is some(case)
        and identical(@cases, old @cases + [case])
        and case.line == line
        and grammar.gives_case(grammar.words_of(content), case)
    } else {
      identical(@cases, old @cases)
    }
  }

  // A new deck is shared within a bay from an earlier line.
  claim if succeeds
      and grammar.is_load_line(content)
      and @loads.last() is some(deck)
      and deck.source is :deck(bay, _) {
    (old @proportions_by_bay).get(bay) is some(of_bay)
      and grammar.is_shared_within(grammar.words_of(content), deck, of_bay)
  }

  // The loads gain just the weight that's written on the line.
  claim if succeeds {
    @loads.sum(load => load.weight.units)
      == (old @loads).sum(load => load.weight.units) + grammar.millinewtons_on_line(content)
  }

  // No unusual line break hides a load in a comment.
  claim if succeeds { grammar.is_plain(content) }

  // No word is cut short at a #.
  claim if succeeds { grammar.has_no_stray_hash(content) }

  refuse_control_characters(content)
  words = words_before_comment(content)
  first = words.first() else return
  keyword = Keyword.from_name(first) else fail Mistake.unknown_keyword(first)
  match keyword {
    :standard => @read_standard(line, words[1..])
    :bay => @read_bay(line, words[1..])
    :deck => @read_deck(line, words[1..])
    :tie => @read_tie(line, words[1..])
    :case => @read_case(line, words[1..])
  }
}

// This covers comments too. An editor may show a lone CR as a new line, and a load on that line
// would be lost in the comment.
fn refuse_control_characters(content: Str) {
  claim succeeds == grammar.is_plain(content)

  for char in content.chars {
    invariant grammar.is_plain(content) == grammar.is_plain(_rest)

    if char != '\t' and char.is_unsafe_to_print() { fail Mistake.control_character }
  }
}

// A # inside a word could be meant as part of it or as a comment, and a wrong guess can lose a
// load.
fn words_before_comment(content: Str) -> List<Str> {
  claim succeeds == grammar.has_no_stray_hash(content)
  claim if succeeds { result == grammar.words_of(content) }

  var words = content.words().list()
  if words.find_where(word => word.starts_with("#")) is some(comment) { words.truncate(comment) }
  if words.first_where(word => word.has('#')) is some(word) { fail Mistake.hash_in_word(word) }
  words
}

fn Draft.read_standard(edit self, line: Int, words: [Str]) {
  limit: Force? = match words {
    [_] | [_, "limit"] => none
    [_, "limit", force] => parse_force(force)
    else => fail Mistake.malformed(:standard)
  }

  name = words[0]
  @names.add(:standard, name)
  prove not @standards.has(name)
  @standards[name] = Standard { line, limit }
}

fn Draft.read_bay(edit self, line: Int, words: [Str]) {
  [name, "weight", force, ..] = words else fail Mistake.malformed(:bay)
  @names.add(:bay, name)
  weight = parse_force(force)
  proportions = parse_proportions(:bay, words[3..])
  @proportions_by_bay[name] = proportions
  @loads.push(Load { line, source: :bay(name), weight, proportions })
}

// A deck is shared as its bay is, unless it has proportions of its own.
fn Draft.read_deck(edit self, line: Int, words: [Str]) {
  [bay, "level", level, "load", force, ..] = words else fail Mistake.malformed(:deck)
  (group, rest) = @read_group(:deck, words[5..])
  of_bay = @proportions_by_bay.get(bay) else fail Mistake.unknown_bay(bay)
  proportions = if rest.is_empty() { of_bay } else { parse_proportions(:deck, rest) }
  refuse_standards_outside(bay, of_bay, proportions)
  source = Source.deck(bay, parse_level(level))
  @loads.push(Load { line, source, weight: parse_force(force), group, proportions })
}

fn refuse_standards_outside(bay: Str, of_bay: Map<Text, Parts>, proportions: Map<Text, Parts>) {
  claim succeeds == (every standard, _ in proportions { of_bay.has(standard) })

  for standard, _ in proportions {
    if not of_bay.has(standard) { fail Mistake.outside_bay(bay, standard) }
  }
}

fn Draft.read_tie(edit self, line: Int, words: [Str]) {
  ["level", level, "load", force, ..] = words else fail Mistake.malformed(:tie)
  source = Source.tie(parse_level(level))
  weight = parse_force(force)
  (group, rest) = @read_group(:tie, words[4..])
  @loads.push(Load { line, source, weight, group, proportions: parse_proportions(:tie, rest) })
}

// Reads any `group lift1` from the start of the words, and returns it with the words that are left.
fn Draft.read_group(edit self, keyword: Keyword, words: [Str]) -> (Text?, [Str]) {
  if words.first() != "group" { return (none, words) }
  name = words.get(1) else fail Mistake.malformed(keyword)
  @names.add(:group, name)
  (name, words[2..])
}

fn Draft.read_case(edit self, line: Int, words: [Str]) {
  name = words.first() else fail Mistake.malformed(:case)
  @names.add(:case, name)

  // This is likely a slip for a group and its percentage, which would then count for nothing.
  if words.size == 1 and name.has('%') { fail Mistake.percent_without_group(name) }
  @cases.push(Case { line, name, percentages: parse_percentages(words[1..]) })
}

fn parse_level(word: Str) -> Int { word.to_int() else fail Mistake.bad_level(word) }

// Reads 1800N or 1.8kN. There's no default unit, since a wrong guess is out by a thousand times.
fn parse_force(word: Str) -> Force {
  claim if succeeds { grammar.gives_force(word, result) }

  newtons = parse_newtons(word) else fail Mistake.bad_force(word)
  Force.of(newtons) else fail Mistake.negative_force(word)
}

fn parse_newtons(word: Str) -> Newtons? {
  if word.strip_suffix("kN") is some(number) {
    kilonewtons = try Kilonewtons.read(number)
    return Newtons.units(kilonewtons.units)
  }

  Newtons.read(try word.strip_suffix("N"))
}

// Reads the end of a load's line, which is either nothing or like `on A1:1 A2:3`.
fn parse_proportions(keyword: Keyword, words: [Str]) -> Map<Text, Parts> {
  claim if succeeds { grammar.gives_proportions(words, result) }

  var proportions = Map<Text, Parts>()
  if words.is_empty() { return proportions }
  if words[0] != "on" { fail Mistake.malformed(keyword) }

  for word in words[1..] {
    (name, some(digits)) = word.cut(':') else fail Mistake.bad_proportion(word)
    parts = digits.parse_digits(10) else fail Mistake.bad_proportion(word)
    if name.is_empty() { fail Mistake.bad_proportion(word) }

    // A standard that's named twice is likely a slip for its neighbor, which would get nothing.
    if proportions.has(name) { fail Mistake.repeated_name(:standard, name) }
    proportions[name] = parts
  }

  proportions
}

// Reads the end of a case's line, which is either nothing or like `lift2:100% lift1:50%`.
fn parse_percentages(words: [Str]) -> Map<Text, Percent> {
  claim if succeeds { grammar.gives_percentages(words, result) }

  var percentages = Map<Text, Percent>()
  for word in words {
    (group, some(amount)) = word.cut(':') else fail Mistake.bad_percentage(word)
    percent = parse_percent(amount) else fail Mistake.bad_percentage(word)
    if group.is_empty() { fail Mistake.bad_percentage(word) }
    if percentages.has(group) { fail Mistake.repeated_name(:group, group) }
    percentages[group] = percent
  }

  percentages
}

fn parse_percent(amount: Str) -> Percent? {
  digits = try amount.strip_suffix("%")
  Percent.of(try digits.parse_digits(10))
}
