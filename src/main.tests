// The command line and the exit codes. The reports are tested in report.tests, layouts that stop
// the check in messages.tests, and names that look the same in spelling.tests.
import server/scenarios { CommandResult, run_command, start_command, write_file }
import ./command { check, check_case, moving_load, one_leg, site, stopped, two_bays, with_tool }

// The README's examples.

const readme: Str = embed "../README.md"
const one_bay: Str = embed "../examples/one_bay.layout"

// Whether the README has all of this text, as an indented block.
fn is_in_readme(text: Str) -> Bool {
  lines: List<Text> = text.lines().map(line => if line.is_empty() { "" } else { "    {line}" })
  readme.contains("\n\n{lines.join("\n")}\n\n")
}

test "the README shows its layouts as they are, and their reports as they're printed"
    with scenarios {
  expect is_in_readme(one_bay) and is_in_readme(moving_load)
  with_tool(() => {
    expect is_in_readme(check(one_bay).stdout)
    expect is_in_readme(check(moving_load).stdout)
    expect is_in_readme(check_case("idle", moving_load).stdout)
  })
}

test "the README's two bays" with scenarios {
  with_tool(() => {
    write_file("example", two_bays)
    report = run_command("example").stdout

    // A2 takes 451 N from each bay, 750 N from each lower deck, 1667 N of bricks and a 150 N tie.
    expect report.contains("\nA2             4219       4000  OVERLOADED by 219 N\n")
    expect report.ends_with("\nFAIL: 1 leg is overloaded: A2\n")
  })
}

test "the README's moving working load" with scenarios {
  with_tool(() => {
    write_file("example", moving_load)
    report = run_command("example").stdout

    // A1 takes 900 N of the bay, and 3000 N of working load in both the middle and the bottom case.
    expect report.contains("\nmiddle  overloads A1\nbottom  overloads A1\n")
    expect report.contains("\nA1        middle           3900       3800  OVERLOADED by 100 N\n")
    expect report.contains("\nB1        top              3150       3800  passes\n")
  })
}

test "the README's one chosen case" with scenarios {
  with_tool(() => {
    write_file("example", moving_load)
    report = run_command("--case idle example").stdout
    expect report.contains("\nA1        idle        900       3800  passes\n")
    expect report.contains("\nA1 is OVERLOADED by 100 N in its worst case, middle.\n")
    expect report.ends_with("\nFAIL: 1 leg is overloaded: A1\n")
  })
}

// Exit codes.

test "exits with 0 if every leg passes, from a file or from standard input" with scenarios {
  with_tool(() => {
    outcome = run_command("layout")
    expect outcome.exit_code == 0 and outcome.stderr == ""
    expect outcome.stdout.ends_with("\nPASS: every leg is within its limit.\n")
    expect check(one_leg) == outcome
  })
}

test "exits with 1 if a leg is overloaded" with scenarios {
  with_tool(() => {
    outcome = check("{one_leg}bay east weight 0.001N on A:1")
    expect outcome.exit_code == 1 and outcome.stderr == ""
    expect outcome.stdout.ends_with("\nFAIL: 1 leg is overloaded: A\n")
  })
}

test "a file that can't be read stops the check" with scenarios {
  with_tool(() => {
    expect run_command("x") == stopped("\"x\": no such file or folder")
    write_file("latin1", concat([one_leg, "# ", [0xe9]]))
    expect run_command("latin1") == stopped("the layout isn't UTF-8 text")
  })
}

test "a reader that goes away ends the tool with 141, whatever the verdict" with scenarios {
  layout = each(one_leg, "{one_leg}bay east weight 1N on A:1")
  with_tool(() => {
    write_file("layout", layout)
    process = start_command("layout")
    process.close_output()
    expect process.wait_for_exit(1m) == 141
  })
}

// Usage and help.

test "the command line needs a file" with scenarios {
  with_tool(() => {
    expect run_command("").exit_code == 2
    expect run_command("--help").stdout.contains("usage")
  })
}

test "--help gives every exit code" with scenarios {
  with_tool(() => {
    outcome = run_command("--help")
    expect outcome.exit_code == 0
    for code in [0, 1, 2, 3, 141] { expect outcome.stdout.words().has("{code}") }
  })
}

test "--help describes --case" with scenarios {
  with_tool(() => {
    expect run_command("--help").stdout.contains("--case NAME  show each leg in this case")
  })
}

// Choosing a case.

test "--case may come before or after a file or a dash" with scenarios {
  with_tool(() => {
    outcome = run_command("--case gale -", input: site)
    expect outcome.exit_code == 0 and outcome.stdout.starts_with("Standard A1, case gale\n")
    expect run_command("- --case gale", input: site) == outcome

    write_file("site.layout", site)
    expect run_command("--case gale site.layout") == outcome
    expect run_command("site.layout --case gale") == outcome
  })
}

test "any name that a case can have can be chosen" with scenarios {
  name = each("-north", "-", "--", "--help", "a=b", "\u{d6}")
  with_tool(() => {
    write_file("layout", "{one_leg}case idle\ncase {name}")
    outcome = run_command("--case {name} layout")
    expect outcome.exit_code == 0 and outcome.stdout.starts_with("Standard A, case {name}\n")
    expect run_command("layout --case={name}") == outcome
  })
}

test "a name that isn't a case's stops the check" with scenarios {
  with_tool(() => {
    write_file("site.layout", site)
    expect run_command("--case storm site.layout")
      == stopped("the layout has no case named 'storm'")
    expect run_command("--case idle\u{200b} site.layout")
      == stopped("the layout has no case named 'idle<U+200B>'")
    expect run_command(
      "--case idle -",
      input: "standard A1 limit 4kN\nbay west weight 1800N on A1:1\n",
    ) == stopped("the layout has no case named 'idle'")
  })
}

test "--case twice, or with no name, is a wrong command line" with scenarios {
  (arguments, complaint) = each(
    ("--case top --case idle site.layout", "--case was given twice"),
    ("--case top site.layout --case=top", "--case was given twice"),
    ("site.layout --case", "--case needs a value"),
    ("--case '' site.layout", "--case needs a case's name"),
    ("--case= site.layout", "--case needs a case's name"),
    ("--case site.layout", "too few arguments"),
  )
  with_tool(() => {
    write_file("site.layout", site)
    outcome = run_command(arguments)
    expect outcome.exit_code == 2 and outcome.stdout == ""
    expect outcome.stderr.contains(complaint)
  })
}
