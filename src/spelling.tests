// Names that look the same, and characters that can't be seen.
import server/scenarios { CommandResult }
import ./command { check, one_leg, stopped, with_tool }
import ./names { Kind }
import ./parser { mistake_in }

const odd_dashes = "\u{2010}\u{2011}\u{2012}\u{2013}\u{2014}\u{2015}\u{2212}"
const odd_apostrophes = "\u{2018}\u{2019}\u{2032}"

// Every character that can be seen, apart from those that Unicode treats as another way to type
// one.
fn visible_chars() -> List<Char> {
  var chars = List<Char>()
  for code in 0..=0x10ffff {
    char = Char.of(u32(code)) else continue
    if char.is_space() or unicode.is_default_ignorable(char) { continue }
    if unicode.nfc("{char}") == "{char}" { chars.push(char) }
  }

  chars
}

// Which names look the same.

// Returns a layout in which two bays each put 8 N on a leg that can carry 10 N.
fn two_sections(first: Str, second: Str) -> Text {
  west = "standard {first} limit 10N\nbay west weight 8N on {first}:1\n"
  "{west}standard {second} limit 10N\nbay east weight 8N on {second}:1\n"
}

test "a leg can't be split in two by spellings that look the same" with scenarios {
  (first, second) = each(("A2\u{200b}", "A2"), ("A2\u{a0}", "A2"), ("O\u{308}2", "\u{d6}2"))
  with_tool(() => {
    expect check(two_sections(first, second)) == stopped("line 3: standard {second} is given twice")
  })
}

test "a curly apostrophe or a full-width name can't split a leg's load" with scenarios {
  curly = """
    standard A' limit 4kN
    standard A\u{2019} limit 4kN
    bay west weight 3kN on A':1
    bay east weight 3kN on A\u{2019}:1
    """
  full_width = """
    standard A2 limit 4kN
    standard B2 limit 4kN
    standard \u{ff21}\u{ff12} limit 4kN
    bay west weight 6kN on A2:1 B2:1
    bay east weight 3kN on \u{ff21}\u{ff12}:1
    """
  with_tool(() => {
    expect check(curly) == stopped("line 2: standard A<U+2019> is given twice")
    expect check(full_width) == stopped("line 3: standard \u{ff21}\u{ff12} is given twice")
  })
}

test "a pasted hyphen can't split a group's load" with scenarios {
  layout = """
    standard A2 limit 4kN
    bay west weight 1kN on A2:1
    deck west level 1 load 2kN group lift-1
    deck west level 1 load 2kN group lift\u{2011}1
    case one lift-1:100%
    case two lift\u{2011}1:100%
    """
  with_tool(() => {
    expect check(layout) == stopped(
      "line 4: group lift<U+2011>1 looks the same as group lift-1 above, but is spelled differently"
    )
  })
}

test "a name with an unusual dash is fine, but a load or a case has to spell it exactly"
    with scenarios {
  leg = "standard A\u{2013}1 limit 9N\ntie level 1 load 1N group g-1 on A\u{2013}1:1"
  with_tool(() => {
    outcome = check("{leg}\ncase c\u{2032} g-1:100%")
    expect outcome.exit_code == 0
    expect outcome.stdout.starts_with("Standard A\u{2013}1, case c\u{2032}\n")
    expect check("{leg}\ntie level 2 load 1N on A-1:1")
      == stopped("line 3: this load is on standard A-1, which isn't in the layout")
    expect check("{leg}\ncase c g\u{2212}1:100%")
      == stopped("line 3: this case lists group g<U+2212>1, which no load has")
  })
}

// Each of these looks unlike the others, and can be typed in several ways that look the same.
table Letter | ways: Str {
  a          | "a \u{ff41}"
  capital_a  | "A \u{ff21}"
  a_ring     | "\u{e5} a\u{30a} \u{ff41}\u{30a}"
  a_umlaut   | "\u{e4} a\u{308} \u{ff41}\u{308}"
  hangul     | "\u{ac00} \u{1100}\u{1161}"
  dash       | "- \u{2010} \u{2011} \u{2012} \u{2013} \u{2014} \u{2015} \u{2212} \u{ff0d}"
  apostrophe | "' \u{2018} \u{2019} \u{2032} \u{ff07}"
}

table Hidden         | text: Str {
  nothing            | ""
  no_break_space     | "\u{a0}"
  soft_hyphen        | "\u{ad}"
  zero_width_space   | "\u{200b}"
  zero_width_joiner  | "\u{200d}"
  ideographic_space  | "\u{3000}"
  variation_selector | "\u{fe0f}"
  byte_order_mark    | "\u{feff}"
}

type Typed { letter: Letter, way: u8, before: Hidden, within: Hidden, after: Hidden }

fn Typed.name(self) -> Text {
  ways = @letter.ways.words().list()
  (first, rest) = unicode.split_prefix_where(
    ways[Int(@way) % ways.size],
    char => char is not '\u{308}' | '\u{30a}' | '\u{1161}',
  )
  "{@before.text}{first}{@within.text}{rest}2{@after.text}"
}

test "a standard, a bay or a case is given twice exactly when the names look the same" (
  first: Typed,
  second: Typed,
) {
  (kind, rest) = each((Kind.standard, "limit 1N"), (Kind.bay, "weight 1N"), (Kind.case, ""))
  mistake = mistake_in("{kind.name} {first.name()} {rest}\n{kind.name} {second.name()} {rest}")
  if first.letter == second.letter {
    expect mistake == :repeated_name(kind, second.name())
  } else {
    expect mistake is none
  }
}

test "two groups are refused exactly when their names differ but look the same" (
  first: Typed,
  second: Typed,
) {
  mistake = mistake_in("""
    bay west weight 1N on A:1
    deck west level 1 load 1N group {first.name()}
    tie level 1 load 1N group {second.name()} on A:1
    """)
  if first.letter == second.letter and first.name() != second.name() {
    expect mistake == :lookalike_group(second.name(), first.name())
  } else {
    expect mistake is none
  }
}

test "in all of Unicode, just the dashes, apostrophes and full-width forms look like others" {
  var by_key = Map<Text, Text>()
  for char in visible_chars() { by_key.get_or_insert(key("{char}"), "").push_char(char) }
  alike = by_key.values().filter(chars => chars.char_count() > 1)

  expect alike.size == 94
  for at, chars in alike {
    plain = Char(u8('!' + at))
    odd = match plain {
      '-' => odd_dashes
      '\'' => odd_apostrophes
      else => ""
    }

    full_width = Char.of(u32(0xff01 + at)) else panic("it's a character")
    expect chars == "{plain}{odd}{full_width}"
  }
}

// How a message shows the difference.

test "a message shows a character that can't be seen in the layout" with scenarios {
  with_tool(() => {
    // This is what comes of joining two files that each begin with a byte-order mark.
    expect check("\u{feff}{one_leg}\u{feff}standard B limit 1N") == stopped(
      "line 3: '<U+FEFF>standard' can't begin a line; use one of: standard, bay, deck, tie, case"
    )
    expect check("standard A\u{a0}limit\u{a0}10N")
      == stopped("line 1: standard A<U+00A0>limit<U+00A0>10N has no limit")
    expect check("{one_leg}tie level 1 load 1N on A\u{200b}:1")
      == stopped("line 3: this load is on standard A<U+200B>, which isn't in the layout")
    expect check("tie level 1 load 1N group g\ntie level 2 load 1N group g\u{200b}") == stopped(
      "line 2: group g<U+200B> looks the same as group g above, but is spelled differently"
    )
  })
}

test "a stray character that can't be seen is reported as one that can, by its code" (position: u16)
    with scenarios {
  (hidden, code) = each(
    ("\u{a0}", "<U+00A0>"),
    ("\u{ad}", "<U+00AD>"),
    ("\u{200b}", "<U+200B>"),
    ("\u{3000}", "<U+3000>"),
    ("\u{feff}", "<U+FEFF>"),
    ("\u{e0100}", "<U+E0100>"),
  )
  layout = "{one_leg}deck west level 2 load 1N on A:3\ntie level 1 load 1N on A:1"

  // A byte-order mark at the very start isn't stray.
  at = 1 + Int(position) % layout.size
  with_tool(() => {
    visible = check("{layout[..at]}§{layout[at..]}")
    expect visible.exit_code == 2
    expect check("{layout[..at]}{hidden}{layout[at..]}")
      == CommandResult { ..visible, stderr: visible.stderr.replace("§", code) }
  })
}

test "of the characters that can be seen, just the odd dashes and apostrophes are written as codes" {
  coded = visible_chars().filter(char => with_codes("{char}") != "{char}")
  expect coded == "{odd_dashes}{odd_apostrophes}".char_list().sorted()
  expect with_codes("A\u{2019}\u{2212}1") == "A<U+2019><U+2212>1"
}
