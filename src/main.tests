// These tests run the real main on a simulated machine.
import server/scenarios { CommandResult, run_command, start_command, write_file }
import ./command { check, moving_load, one_leg, stopped, three_lifts, two_bays, with_tool }

test "exits with 0 if every leg passes, from a file or from standard input" with scenarios {
  with_tool(() => {
    outcome = run_command("layout")
    expect outcome.exit_code == 0 and outcome.stderr == ""
    expect outcome.stdout.ends_with("\nPASS: every leg is within its limit.\n")
    expect check(one_leg) == outcome
  })
}

test "exits with 1 if a leg is overloaded" with scenarios {
  with_tool(() => {
    outcome = check("{one_leg}bay east weight 0.001N on A:1")
    expect outcome.exit_code == 1 and outcome.stderr == ""
    expect outcome.stdout.ends_with("\nFAIL: 1 leg is overloaded: A\n")
  })
}

test "the README's example" with scenarios {
  with_tool(() => {
    write_file("example", two_bays)
    report = run_command("example").stdout

    // A2 takes 451 N from each bay, 750 N from each lower deck, 1667 N of bricks and a 150 N tie.
    expect report.contains("\nA2             4219       4000  OVERLOADED by 219 N\n")
    expect report.ends_with("\nFAIL: 1 leg is overloaded: A2\n")
  })
}

test "the README's moving working load" with scenarios {
  with_tool(() => {
    write_file("example", moving_load)
    report = run_command("example").stdout

    // A1 takes 900 N of the bay, and 3000 N of working load in both the middle and the bottom case.
    expect report.contains("\nmiddle  overloads A1\nbottom  overloads A1\n")
    expect report.contains("\nA1        middle           3900       3800  OVERLOADED by 100 N\n")
    expect report.contains("\nB1        top              3150       3800  passes\n")
  })
}

test "the README's one chosen case" with scenarios {
  with_tool(() => {
    write_file("example", moving_load)
    report = run_command("--case idle example").stdout
    expect report.contains("\nA1        idle        900       3800  passes\n")
    expect report.contains("\nA1 is OVERLOADED by 100 N in its worst case, middle.\n")
    expect report.ends_with("\nFAIL: 1 leg is overloaded: A1\n")
  })
}

test "a file that can't be read stops the check" with scenarios {
  with_tool(() => {
    expect run_command("x") == stopped("\"x\": no such file or folder")
    write_file("latin1", concat([one_leg, "# ", [0xe9]]))
    expect run_command("latin1") == stopped("the layout isn't UTF-8 text")
  })
}

test "the command line needs a file" with scenarios {
  with_tool(() => {
    expect run_command("").exit_code == 2
    expect run_command("--help").stdout.contains("usage")
  })
}

test "--help gives every exit code" with scenarios {
  with_tool(() => {
    outcome = run_command("--help")
    expect outcome.exit_code == 0
    for code in [0, 1, 2, 3, 141] { expect outcome.stdout.words().has("{code}") }
  })
}

test "a reader that goes away ends the tool with 141, whatever the verdict" with scenarios {
  layout = each(one_leg, "{one_leg}bay east weight 1N on A:1")
  with_tool(() => {
    write_file("layout", layout)
    process = start_command("layout")
    process.close_output()
    expect process.wait_for_exit(1m) == 141
  })
}

const site = """
  standard A1 limit 6kN
  standard B1 limit 6kN
  standard C1 limit 1kN
  bay west weight 1801N on A1:1 B1:1
  deck west level 1 load 4kN group lift1 on A1:3 B1:1
  deck west level 2 load 3001N group lift2
  tie level 2 load 333N group storm on A1:1 C1:2
  case top lift2:100% lift1:50%
  case bottom lift1:100%
  case gale storm:150% lift2:25%
  case idle
  """

const overloaded_site = """
  standard A1 limit 3800N
  standard B1 limit 3000.5N
  standard A2 limit 9kN
  bay west weight 1800N on A1:1 B1:1 A2:1
  deck west level 1 load 6kN group lift1 on A1:4 B1:3
  deck west level 2 load 9kN group lift2
  case top lift2:100% lift1:50%
  case bottom lift1:100%
  """

test "--case shows every leg in that case, even one that carries nothing in it" with scenarios {
  report = """
    Standard A1, case idle
    From                  Line  Load (N)  Factor  Part  Share (N)  Running total (N)
    bay west, own weight     4      1801    100%   1/2        901                901

    Standard B1, case idle
    From                  Line  Load (N)  Factor  Part  Share (N)  Running total (N)
    bay west, own weight     4      1801    100%   1/2        901                901

    Standard C1, case idle
    Nothing bears on it.

    Standard  Case  Total (N)  Limit (N)  Result
    A1        idle        901       6000  passes
    B1        idle        901       6000  passes
    C1        idle          0       1000  passes

    PASS: every leg is within its limit.

    """
  with_tool(() => {
    write_file("site.layout", site)
    expect run_command("--case idle site.layout") == CommandResult { exit_code: 0, stdout: report }
  })
}

test "--case may follow a dash, and shows the case's factors" with scenarios {
  report = """
    Standard A1, case gale
    From                                    Line  Load (N)  Factor  Part  Share (N)  Running total (N)
    bay west, own weight                       4      1801    100%   1/2        901                901
    level 2, deck in bay west, group lift2     6      3001     25%   1/2        376               1277
    level 2, tie, group storm                  7       333    150%   1/3        167               1444

    Standard B1, case gale
    From                                    Line  Load (N)  Factor  Part  Share (N)  Running total (N)
    bay west, own weight                       4      1801    100%   1/2        901                901
    level 2, deck in bay west, group lift2     6      3001     25%   1/2        376               1277

    Standard C1, case gale
    From                       Line  Load (N)  Factor  Part  Share (N)  Running total (N)
    level 2, tie, group storm     7       333    150%   2/3        333                333

    Standard  Case  Total (N)  Limit (N)  Result
    A1        gale       1444       6000  passes
    B1        gale       1277       6000  passes
    C1        gale        333       1000  passes

    PASS: every leg is within its limit.

    """
  with_tool(() => {
    expect run_command("- --case gale", input: site)
      == CommandResult { exit_code: 0, stdout: report }
  })
}

test "--case may follow the file, and gives each leg's result in that case" with scenarios {
  report = """
    Standard A1, case bottom
    From                                    Line  Load (N)  Factor  Part  Share (N)  Running total (N)
    bay west, own weight                       4      1800    100%   1/3        600                600
    level 1, deck in bay west, group lift1     5      6000    100%   4/7       3429               4029

    Standard B1, case bottom
    From                                    Line  Load (N)  Factor  Part  Share (N)  Running total (N)
    bay west, own weight                       4      1800    100%   1/3        600                600
    level 1, deck in bay west, group lift1     5      6000    100%   3/7       2572               3172

    Standard A2, case bottom
    From                  Line  Load (N)  Factor  Part  Share (N)  Running total (N)
    bay west, own weight     4      1800    100%   1/3        600                600

    Standard  Case    Total (N)  Limit (N)  Result
    A1        bottom       4029       3800  OVERLOADED by 229 N
    B1        bottom       3172     3000.5  OVERLOADED by 172 N
    A2        bottom        600       9000  passes

    A1 is OVERLOADED by 1515 N in its worst case, top.
    B1 is OVERLOADED by 1886 N in its worst case, top.

    FAIL: 2 legs are overloaded: A1, B1

    """
  with_tool(() => {
    write_file("site.layout", overloaded_site)
    expect run_command("site.layout --case bottom")
      == CommandResult { exit_code: 1, stdout: report }
  })
}

test "--case may come before a dash, and name the legs' worst case" with scenarios {
  report = """
    Standard A1, case top
    From                                    Line  Load (N)  Factor  Part  Share (N)  Running total (N)
    bay west, own weight                       4      1800    100%   1/3        600                600
    level 2, deck in bay west, group lift2     6      9000    100%   1/3       3000               3600
    level 1, deck in bay west, group lift1     5      6000     50%   4/7       1715               5315

    Standard B1, case top
    From                                    Line  Load (N)  Factor  Part  Share (N)  Running total (N)
    bay west, own weight                       4      1800    100%   1/3        600                600
    level 2, deck in bay west, group lift2     6      9000    100%   1/3       3000               3600
    level 1, deck in bay west, group lift1     5      6000     50%   3/7       1286               4886

    Standard A2, case top
    From                                    Line  Load (N)  Factor  Part  Share (N)  Running total (N)
    bay west, own weight                       4      1800    100%   1/3        600                600
    level 2, deck in bay west, group lift2     6      9000    100%   1/3       3000               3600

    Standard  Case  Total (N)  Limit (N)  Result
    A1        top        5315       3800  OVERLOADED by 1515 N
    B1        top        4886     3000.5  OVERLOADED by 1886 N
    A2        top        3600       9000  passes

    FAIL: 2 legs are overloaded: A1, B1

    """
  with_tool(() => {
    expect run_command("--case top -", input: overloaded_site)
      == CommandResult { exit_code: 1, stdout: report }
  })
}

test "choosing a case that passes doesn't pass a scaffold that fails in another" with scenarios {
  with_tool(() => {
    outcome = run_command("--case idle -", input: "{overloaded_site}\ncase idle")
    expect outcome.exit_code == 1 and outcome.stderr == ""
    (tables, _) = outcome.stdout.cut_text("\nA1 is OVERLOADED by 1515 N in its worst case, top.\n")
    expect not tables.contains("OVERLOADED")
    expect outcome.stdout.ends_with("\nFAIL: 2 legs are overloaded: A1, B1\n")
  })
}

test "a name that isn't a case's stops the check" with scenarios {
  with_tool(() => {
    write_file("site.layout", site)
    expect run_command("--case storm site.layout")
      == stopped("the layout has no case named 'storm'")
    expect run_command("--case idle\u{200b} site.layout")
      == stopped("the layout has no case named 'idle<U+200B>'")
    expect run_command(
      "--case idle -",
      input: "standard A1 limit 4kN\nbay west weight 1800N on A1:1\n",
    ) == stopped("the layout has no case named 'idle'")
  })
}

test "any name that a case can have can be chosen" with scenarios {
  name = each("-north", "-", "--", "--help", "a=b", "\u{d6}")
  with_tool(() => {
    write_file("layout", "{one_leg}case idle\ncase {name}")
    outcome = run_command("--case {name} layout")
    expect outcome.exit_code == 0 and outcome.stdout.starts_with("Standard A, case {name}\n")
    expect run_command("layout --case={name}") == outcome
  })
}

test "--case twice, or with no name, is a wrong command line" with scenarios {
  (arguments, complaint) = each(
    ("--case top --case idle site.layout", "--case was given twice"),
    ("--case top site.layout --case=top", "--case was given twice"),
    ("site.layout --case", "--case needs a value"),
    ("--case '' site.layout", "--case needs a case's name"),
    ("--case= site.layout", "--case needs a case's name"),
    ("--case site.layout", "too few arguments"),
  )
  with_tool(() => {
    write_file("site.layout", site)
    outcome = run_command(arguments)
    expect outcome.exit_code == 2 and outcome.stdout == ""
    expect outcome.stderr.contains(complaint)
  })
}

test "--help describes --case" with scenarios {
  with_tool(() => {
    expect run_command("--help").stdout.contains("--case NAME  show each leg in this case")
  })
}

test "--case explains a FAIL that none of its rows shows" with scenarios {
  report = """
    Standard A1, case middle
    From                                    Line  Load (N)  Factor  Part  Share (N)  Running total (N)
    bay west, own weight                       5      1800    100%   1/2        900                900
    level 2, deck in bay west, group lift2     7      3000    100%   1/2       1500               2400
    level 1, deck in bay west, group lift1     6      4000     50%   3/4       1500               3900

    Standard B1, case middle
    From                                    Line  Load (N)  Factor  Part  Share (N)  Running total (N)
    bay west, own weight                       5      1800    100%   1/2        900                900
    level 2, deck in bay west, group lift2     7      3000    100%   1/2       1500               2400
    level 1, deck in bay west, group lift1     6      4000     50%   1/4        500               2900

    Standard  Case    Total (N)  Limit (N)  Result
    A1        middle       3900       4000  passes
    B1        middle       2900       4000  passes

    A1 is OVERLOADED by 1400 N in its worst case, handover1.

    FAIL: 1 leg is overloaded: A1

    """
  layout = "{three_lifts}case handover1 lift1:100% lift2:100%\n"
  with_tool(() => {
    expect run_command("--case middle -", input: layout)
      == CommandResult { exit_code: 1, stdout: report }
  })
}

test "--case gives the worst case of just the overloaded legs that carry more in it"
    with scenarios {
  layout = """
    standard B1 limit 3kN
    standard A1 limit 2999.5N
    standard C1 limit 400N
    standard D1 limit 9kN
    bay west weight 1800N on A1:1 B1:1
    deck west level 1 load 4400N group lift1
    deck west level 2 load 6kN group lift2
    tie level 1 load 500N on C1:1
    tie level 2 load 700N group lift2 on D1:1
    case top lift2:100%
    case low lift1:100%
    case again lift2:100%
    """
  report = """
    Standard B1, case low
    From                                    Line  Load (N)  Factor  Part  Share (N)  Running total (N)
    bay west, own weight                       5      1800    100%   1/2        900                900
    level 1, deck in bay west, group lift1     6      4400    100%   1/2       2200               3100

    Standard A1, case low
    From                                    Line  Load (N)  Factor  Part  Share (N)  Running total (N)
    bay west, own weight                       5      1800    100%   1/2        900                900
    level 1, deck in bay west, group lift1     6      4400    100%   1/2       2200               3100

    Standard C1, case low
    From          Line  Load (N)  Factor  Part  Share (N)  Running total (N)
    level 1, tie     8       500    100%   1/1        500                500

    Standard D1, case low
    Nothing bears on it.

    Standard  Case  Total (N)  Limit (N)  Result
    B1        low        3100       3000  OVERLOADED by 100 N
    A1        low        3100     2999.5  OVERLOADED by 101 N
    C1        low         500        400  OVERLOADED by 100 N
    D1        low           0       9000  passes

    B1 is OVERLOADED by 900 N in its worst case, top.
    A1 is OVERLOADED by 901 N in its worst case, top.

    FAIL: 3 legs are overloaded: B1, A1, C1

    """
  with_tool(() => {
    expect run_command("--case low -", input: layout)
      == CommandResult { exit_code: 1, stdout: report }
  })
}
