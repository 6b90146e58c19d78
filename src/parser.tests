// The mistake that stops the last line of a text from being read.
pub fn mistake_in(text: Str) -> Mistake? {
  _ = parse(text) catch e {
    expect e.line == text.lines().size
    return e.mistake
  }

  none
}

test "reads standards and bays" {
  layout = parse("standard A limit 12kN\nstandard B\nbay west weight 900N on A:1 B:3\n")
  expect layout.standards.keys() == ["A", "B"]
  expect layout.standards["A"] == Standard { line: 1, limit: 12_000 }
  expect layout.standards["B"] == Standard { line: 2, limit: none }

  proportions: Map<Text, Parts> = Map.of_pairs([("A", 1), ("B", 3)])
  expect layout.loads == [Load { line: 3, source: :bay("west"), weight: 900, proportions }]
}

test "comments, blank lines, tabs, CR LF and a byte-order mark are allowed" {
  layout = parse("\u{feff}# north face\r\n\r\n\tstandard  A\tlimit 1N\t# tube\r\n")
  expect layout.standards["A"] == Standard { line: 3, limit: 1 }
}

test "a # begins a comment at the start of a line or after a blank, and is refused anywhere else" {
  line = each("\tcase top\tg:100%  h:50% ", "bay b weight 1N on A:1 B:2", "standard A limit 1N")
  for at in 0..=line.size {
    marked = "{line[..at]}#{line[at..]} # no#2"
    if at == 0 or line[at - 1] is ' ' | '\t' {
      expect mistake_in(marked) == mistake_in(line[..at])
      if mistake_in(marked) is none { expect parse(marked) == parse(line[..at]) }
    } else {
      expect mistake_in(marked) is :hash_in_word(_)
    }
  }
}

test "a force is read exactly, in either unit" (millinewtons: Int) {
  force = Force.of(Newtons.units(millinewtons)) else return
  expect parse_force("{millinewtons / 1000}.{(millinewtons % 1000).zero_pad(3)}N") == force
  expect parse_force("{millinewtons / 1_000_000}.{(millinewtons % 1_000_000).zero_pad(6)}kN")
    == force
}

test "a force may have a plus sign, a bare point or an exponent" {
  expect parse_force(each("+500N", "500.N", ".5kN", "5e2N", "5E-1kN")) == 500
}

test "a force is refused if it would have to be guessed at or rounded" {
  word = each(
    "12",
    "N",
    "kN",
    "12kg",
    "12kn",
    "12mN",
    "1,500N",
    "0.0001N",
    "1e-7kN",
    "1e16N",
    "NaN",
    "infN",
  )
  expect mistake_in("bay west weight {word} on A:1") == :bad_force(word)
  expect mistake_in("standard A limit {word}") == :bad_force(word)
}

test "a negative force is refused" {
  expect mistake_in("bay west weight -0.001N on A:1") == :negative_force("-0.001N")
  expect mistake_in("standard A limit -1kN") == :negative_force("-1kN")
}

test "a proportion is a name and a whole number" {
  word = each("A", "A:", ":1", "A:-1", "A:0.5", "A:1:2", "A:1,B:1", "A:9223372036854775808")
  expect mistake_in("bay west weight 1N on {word}") == :bad_proportion(word)
  expect mistake_in("standard A:1 limit 1N") == :colon_in_name(:standard, "A:1")
}

test "a name can't be given twice" {
  expect mistake_in("standard A limit 1N\nstandard A limit 9N") == :repeated_name(:standard, "A")
  expect mistake_in("bay west weight 1N\nbay west weight 2N") == :repeated_name(:bay, "west")
  expect mistake_in("bay west weight 1N on A:1 A:1") == :repeated_name(:standard, "A")
}

test "a line in another form isn't skipped" {
  expect mistake_in("bays west weight 1N on A:1") == :unknown_keyword("bays")
  expect mistake_in(each("standard", "standard A 1N", "standard A limit 1 kN"))
    == :malformed(:standard)
  expect mistake_in(each("bay", "bay west on A:1", "bay west weight 1N A:1")) == :malformed(:bay)
  expect mistake_in("bay west weight 1N\ndeck west {each("load 1N", "level 1 load 1N 2N")}")
    == :malformed(:deck)
  expect mistake_in(each("tie load 1N on A:1", "tie level 1 load 1N A:1")) == :malformed(:tie)
}

test "a load can't be hidden in a comment by an unusual line break" {
  line_break = each("\r", "\u{b}", "\u{c}", "\u{85}", "\u{2028}")
  expect mistake_in("# note{line_break}bay west weight 1N on A:1") == :control_character
}

test "a mark that changes the direction of text is refused, even in a comment" {
  mark = each("\u{61c}", "\u{200e}", "\u{200f}", "\u{202a}", "\u{202e}", "\u{2066}", "\u{2069}")
  expect mistake_in("standard A limit 1N # {mark}") == :control_character
}

test "the keywords' examples can be read" {
  expect mistake_in(Keyword.all.map(keyword => keyword.example).join("\n")) is none
}

test "a deck is shared as its bay is, unless it says otherwise" {
  loads = parse("""
    bay west weight 1N on A:1 B:3
    deck west level 1 load 2N on B:5
    deck west level 2 load 3kN
    """).loads
  expect loads[1].proportions.keys() == ["B"] and loads[1].proportions["B"] == 5
  expect loads[2] == Load { ..loads[0], line: 3, source: :deck("west", 2), weight: 3000 }
}

test "reads a tie" {
  proportions: Map<Text, Parts> = Map.of_pairs([("A", 2)])
  expect parse("tie level -1 load 0.4kN on A:2").loads
    == [Load { line: 1, source: :tie(-1), weight: 400, proportions }]
  expect mistake_in("tie level 1 load -400N on A:1") == :negative_force("-400N")
}

test "a deck or a tie may name a group, which other loads may share" {
  loads = parse("""
    bay west weight 1N on A:1 B:3
    deck west level 1 load 2N group west
    deck west level 2 load 2N group on on B:5
    tie level 2 load 3N group west on A:2
    deck west level 3 load 2N
    """).loads
  expect loads.map(load => load.group) == [none, "west", "on", "west", none]
  expect loads.map(load => load.proportions.values()) == [[1, 3], [1, 3], [5], [2], [1, 3]]
}

test "a load has at most one group, straight after its force, and a bay has none" {
  (keyword, start) = each((Keyword.deck, "deck west"), (Keyword.tie, "tie"))
  load = "bay west weight 1N on A:1\n{start} level 1 load 1N"
  expect mistake_in("{load} {each("group", "group on A:1", "group a group b", "group a b")}")
    == :malformed(keyword)
  expect mistake_in("{load} on A:1 group a") == :bad_proportion("group")
  expect mistake_in("{load} group a:1 on A:1") == :colon_in_name(:group, "a:1")
  expect mistake_in("bay west weight 1N group a on A:1") == :malformed(:bay)
}

test "reads cases, wherever they are" {
  cases = parse("case top g:1000% h:1% i:050%\nstandard A limit 1N\ncase idle").cases
  percentages: Map<Text, Percent> = Map.of_pairs([("g", 1000), ("h", 1), ("i", 50)])
  expect cases == [
    Case { line: 1, name: "top", percentages },
    Case { line: 3, name: "idle", percentages: Map() },
  ]
}

test "a percentage is a whole number from 1 to 1000, with its percent sign" {
  amount = each(
    "",
    "%",
    "100",
    "0%",
    "1001%",
    "-5%",
    "+5%",
    "50.0%",
    "5e1%",
    "5%%",
    "%5",
    "h:5%",
    "9223372036854775808%",
  )
  expect mistake_in("case top g:{amount}") == :bad_percentage("g:{amount}")
}

test "a case's percentage needs its group, and a group its percentage" {
  word = each("g", "100%", ":100%", "g:100%,h:100%")
  expect mistake_in("case top {word}") == :bad_percentage(word)
}

test "a case, a group, a bay and a standard may share a name" {
  expect mistake_in("""
    case A A:100%
    standard A limit 1N
    bay A weight 1N on A:1
    deck A level 1 load 1N group A
    """)
    is none
}
