// Says why a check was stopped, and what to write instead.
import ./cases { UnknownCase }
import ./groups { Mismatch }
import ./parser { BadLine, Keyword, Mistake }
import ./takedown { Gap }

pub fn for_bad_line(bad: BadLine) -> Text { "line {bad.line}: {for_mistake(bad.mistake)}" }

fn for_mistake(mistake: Mistake) -> Text {
  match mistake {
    :control_character => "there's a control character in this line"
    :hash_in_word(word) => {
      advice = "a comment begins with # at the start of a line, or after a space or a tab"
      "'{word}' has a #, and a word can't; {advice}"
    }
    :unknown_keyword(word) => {
      keywords = Keyword.all.map(keyword => keyword.name).join(", ")
      "'{word}' can't begin a line; use one of: {keywords}"
    }
    :malformed(keyword) => "expected a line like: {keyword.example}"
    :bad_force(word) =>
      "'{word}' isn't a force like 1800N or 1.8kN, in steps of 0.001N and at most 9e15N"
    :negative_force(word) => "'{word}' is negative, and a load or a limit can't be"
    :bad_proportion(word) => "'{word}' isn't a standard and its whole number of parts, like A1:3"
    :bad_percentage(word) =>
      "'{word}' isn't a group and its whole percentage from 1% to 1000%, like lift1:50%"
    :bad_level(word) => "'{word}' isn't a level, which is a whole number"
    :colon_in_name(kind, name) => "'{name}' has a colon, and a {kind.name}'s name can't"
    :percent_without_group(name) =>
      "case '{name}' has a % but lists no group; expected a line like: {Keyword.case.example}"
    :repeated_name(kind, name) => "{kind.name} {name} is given twice"
    :lookalike_group(name, earlier) =>
      "group {name} looks the same as group {earlier} above, but is spelled differently"
    :unknown_bay(name) => "this deck is in bay {name}, which isn't given above it"
    :outside_bay(bay, standard) =>
      "this deck is on standard {standard}, which isn't under bay {bay}"
  }
}

pub fn for_gap(gap: Gap) -> Text {
  match gap {
    :no_standards => "the layout has no standards"
    :missing_limit(line, name) => "line {line}: standard {name} has no limit"
    :unsupported_load(line) => "line {line}: this load has no standard under it"
    :unknown_standard(line, name) =>
      "line {line}: this load is on standard {name}, which isn't in the layout"
  }
}

pub fn for_mismatch(mismatch: Mismatch) -> Text {
  match mismatch {
    :unknown_group(line, group) => "line {line}: this case lists group {group}, which no load has"
    :never_in_full(line, group) => "line {line}: no case counts group {group} at 100% or more"
  }
}

pub fn for_unknown_case(unknown: UnknownCase) -> Text {
  "the layout has no case named '{unknown.name}'"
}
