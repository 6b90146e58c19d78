// What the command says when a layout stops the check.
import server/scenarios { run_command, write_file }
import ./command { after_three_lifts, check, check_case, one_leg, stopped, three_lifts, with_tool }
import ./model

// Lines that can't be read.

test "a line that can't be read stops the check" with scenarios {
  with_tool(() => {
    expect check("\u{1b}[2J") == stopped("line 1: there's a control character in this line")
    expect check("leg A")
      == stopped("line 1: 'leg' can't begin a line; use one of: standard, bay, deck, tie, case")
    expect check("standard A 1N") == stopped("line 1: expected a line like: standard A1 limit 12kN")
    expect check("standard A limit 12") == stopped(
      "line 1: '12' isn't a force like 1800N or 1.8kN, in steps of 0.001N and at most 9e15N"
    )
    expect check("standard A limit -1N")
      == stopped("line 1: '-1N' is negative, and a load or a limit can't be")
    expect check("standard A:1")
      == stopped("line 1: 'A:1' has a colon, and a standard's name can't")
    expect check("tie level 1 load 1N group A:1")
      == stopped("line 1: 'A:1' has a colon, and a group's name can't")
    expect check("bay 1 weight 1N on A")
      == stopped("line 1: 'A' isn't a standard and its whole number of parts, like A1:3")
    expect check("case") == stopped("line 1: expected a line like: case top lift2:100% lift1:50%")
    expect check("case g:100%") == stopped("line 1: 'g:100%' has a colon, and a case's name can't")
    expect check("case top g:100") == stopped(
      "line 1: 'g:100' isn't a group and its whole percentage from 1% to 1000%, like lift1:50%"
    )
    expect check("case top g:100% g:50%") == stopped("line 1: group g is given twice")
    expect check("case top\ncase top") == stopped("line 2: case top is given twice")
    expect check("tie level top load 1N")
      == stopped("line 1: 'top' isn't a level, which is a whole number")
    expect check("{one_leg}{one_leg}") == stopped("line 3: standard A is given twice")
  })
}

test "a # that doesn't begin a comment stops the check" with scenarios {
  (line, word) = each(
    ("case handover#1 lift1:100% lift2:100%", "handover#1"),
    ("standard C1 limit 4kN# tube", "4kN#"),
    ("standard C1 limit 4kN\u{a0}# tube", "4kN<U+00A0>#"),
    ("tie level 1 load 1N on A1:1#B1:1 # shared", "A1:1#B1:1"),
  )
  advice = "a comment begins with # at the start of a line, or after a space or a tab"
  with_tool(() => {
    expect check("{three_lifts}{line}\n")
      == stopped("line {after_three_lifts}: '{word}' has a #, and a word can't; {advice}")
  })
}

// Mistyped cases.

test "a case that lists no group stops the check if its name has a %" with scenarios {
  with_tool(() => {
    expect check("{three_lifts}case lift1=125%\n") == stopped(
      "line {after_three_lifts}: case 'lift1=125%' has a % but lists no group; expected a line like: case top lift2:100% lift1:50%"
    )
  })
}

test "however its one group is mistyped, a case is refused, or shown to count no group"
    with scenarios {
  name = each("heavy", "")
  gap = each(" ", "", ",", "\u{a0}", "#", " #")
  colon = each(":", "=", "", " ", "\u{ff1a}")
  sign = each("%", "", "\u{ff05}")
  with_tool(() => {
    outcome = check("{three_lifts}case {name}{gap}lift1{colon}125{sign}")
    if (name, gap, colon, sign) == ("heavy", " ", ":", "%") {
      expect outcome.stdout.contains("\nheavy   overloads A1\n")
    } else if outcome.exit_code == 2 {
      expect outcome.stdout == ""
        and outcome.stderr.starts_with("legload: line {after_three_lifts}: ")
    } else {
      // The new case's row is the last before the summary, and no percentage is taken for a name.
      (above, _) = outcome.stdout.cut_text("\n\nStandard  Worst case")
      row = above.lines().last() else panic("there's a table of cases")
      expect row.ends_with("  passes (counts no group)") and not row.has('%')
    }
  })
}

// Lines that don't fit together.

test "a gap in the layout stops the check" with scenarios {
  with_tool(() => {
    expect check("") == stopped("the layout has no standards")
    expect check("{one_leg}standard B") == stopped("line 3: standard B has no limit")
    expect check("{one_leg}standard B limit") == stopped("line 3: standard B has no limit")
    expect check("{one_leg}bay east weight 1N")
      == stopped("line 3: this load has no standard under it")
    expect check("{one_leg}bay east weight 1N on A:1 a:1")
      == stopped("line 3: this load is on standard a, which isn't in the layout")
  })
}

test "a deck or a tie with no standard under it stops the check" with scenarios {
  with_tool(() => {
    unsupported = stopped("line 3: this load has no standard under it")
    expect check("{one_leg}tie level 1 load 1N") == unsupported
    expect check("{one_leg}deck west level 1 load 1N on") == unsupported
    expect check("{one_leg}deck west level 1 load 1N on A:0") == unsupported
    expect check("{one_leg}deck east level 1 load 1N")
      == stopped("line 3: this deck is in bay east, which isn't given above it")
    expect check("{one_leg}standard B limit 9N\ndeck west level 1 load 1N on B:1")
      == stopped("line 4: this deck is on standard B, which isn't under bay west")
  })
}

test "a gap stops the check whichever cases its load is in" with scenarios {
  cases = each("", "case idle", "case idle\ncase gale storm:100%")
  with_tool(() => {
    unsupported = stopped("line 3: this load has no standard under it")
    expect check("{one_leg}tie level 1 load 1N group storm\n{cases}") == unsupported
    expect check("{one_leg}deck west level 1 load 1N group storm on\n{cases}") == unsupported
    expect check("{one_leg}tie level 1 load 1N group storm on B:1\n{cases}")
      == stopped("line 3: this load is on standard B, which isn't in the layout")
    expect check("{one_leg}deck west level 1 load 1N group storm on B:1\n{cases}")
      == stopped("line 3: this deck is on standard B, which isn't under bay west")
  })
}

test "a gap stops the check even if it has no parts, and its load isn't in the chosen case"
    with scenarios {
  layout = """
    standard A1 limit 4kN
    tie level 1 load 1kN group storm on A1:1 B1:0
    case gale storm:100%
    case idle
    """
  with_tool(() => {
    expect check_case("idle", layout)
      == stopped("line 2: this load is on standard B1, which isn't in the layout")
  })
}

test "groups and cases that don't fit together stop the check" with scenarios {
  storm = "standard A1 limit 10kN\ntie level 1 load 3kN group storm on A1:1\n"
  with_tool(() => {
    expect check(storm) == stopped("line 2: no case counts group storm at 100% or more")
    expect check("{storm}case gale storm:100%\ncase worse strom:150%")
      == stopped("line 4: this case lists group strom, which no load has")
  })
}

// Which of several problems is reported.

test "a missing limit comes before a problem with a group or with --case" with scenarios {
  layout = """
    case gale strom:100%
    tie level 1 load 1kN group storm on A1:1
    standard A1
    """
  with_tool(() => {
    expect check_case("missing", layout) == stopped("line 3: standard A1 has no limit")
  })
}

test "a case that's given twice comes before the % in its name, and before a missing limit above it"
    with scenarios {
  layout = """
    standard A1
    tie level 1 load 1kN group g on A1:1
    case 125% g:125%
    case 125%
    """
  with_tool(() => {
    expect check(layout) == stopped("line 4: case 125% is given twice")
  })
}

// Flaws and damage at generated places.

// A line that stops the check wherever it's put, and what's said about it.
table Flaw    | line: Str                             | message: Str {
  misspelled  | "Tie level 1 load 1N on A0:1"         | "'Tie' can't begin a line; use one of: standard, bay, deck, tie, case"
  no_bay      | "deck 3 level 1 load 1N"              | "this deck is in bay 3, which isn't given above it"
  no_limit    | "standard C0"                         | "standard C0 has no limit"
  no_parts    | "tie level 1 load 1N on A0:0"         | "this load has no standard under it"
  no_standard | "tie level 1 load 1N on A0:1 C0:1"    | "this load is on standard C0, which isn't in the layout"
  no_case     | "tie level 1 load 1N group g on A0:1" | "no case counts group g at 100% or more"
  no_group    | "case odd g:100%"                     | "this case lists group g, which no load has"
}

test "one flaw anywhere in a sound layout stops the check, and its line is named" (
  scaffold: model.Scaffold,
  flaw: Flaw,
  position: u16,
) with scenarios {
  layout = scaffold.layout()
  var lines = layout.lines()
  at = Int(position) % (lines.size + 1)
  lines.insert(at, flaw.line)
  with_tool(() => {
    expect check(lines.join("\n")) == stopped("line {at + 1}: {flaw.message}")
  })
}

test "a damaged layout gets a report or a message, and never both" (position: u16, new_byte: u8?)
    with scenarios {
  loads = each(
    "deck west level 2 load 0.5kN on A:3 # boards\ntie level -1 load 1N on A:1\n",
    "case a g:100% h:5%\ndeck west level 2 load 1N group g\ntie level 1 load 1N group h on A:1\ncase b h:999%",
  )
  var layout = concat([one_leg, loads])
  at = Int(position) % layout.size
  if new_byte is some(byte) { layout[at] = byte } else { layout.truncate(at) }

  with_tool(() => {
    write_file("damaged", layout)
    outcome = run_command("damaged")
    if outcome.exit_code == 2 {
      expect outcome.stdout == "" and outcome.stderr.starts_with("legload: ")
    } else {
      expect outcome.exit_code == if outcome.stdout.contains("\nPASS: ") { 0 } else { 1 }
      expect outcome.stdout != "" and outcome.stderr == ""
    }
  })
}
