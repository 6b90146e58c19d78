// What the command prints, for each kind of report.
import server/scenarios { CommandResult, run_command }
import ./command { check, check_case, site, stopped, three_lifts, with_tool }
import ./model

// Without cases.

test "without cases, there's no factor, no table of cases and no worst case" with scenarios {
  layout = """
    standard A1 limit 1kN
    standard B1 limit 900N
    bay west weight 1801N on A1:1 B1:1
    """
  report = """
    Standard A1
    From                  Line  Load (N)  Part  Share (N)  Running total (N)
    bay west, own weight     3      1801   1/2        901                901

    Standard B1
    From                  Line  Load (N)  Part  Share (N)  Running total (N)
    bay west, own weight     3      1801   1/2        901                901

    Standard  Total (N)  Limit (N)  Result
    A1              901       1000  passes
    B1              901        900  OVERLOADED by 1 N

    FAIL: 1 leg is overloaded: B1

    """
  with_tool(() => {
    expect check(layout) == CommandResult { exit_code: 1, stdout: report }
  })
}

test "shows each share, each total and the legs that are overloaded" with scenarios {
  layout = """
    standard A limit 34N
    standard B limit 116.5N
    standard C limit 0N
    bay west weight 100N on A:1 B:2
    bay east weight 50.25N on B:1
    """
  report = """
    Standard A
    From                  Line  Load (N)  Part  Share (N)  Running total (N)
    bay west, own weight     4       100   1/3         34                 34

    Standard B
    From                  Line  Load (N)  Part  Share (N)  Running total (N)
    bay west, own weight     4       100   2/3         67                 67
    bay east, own weight     5     50.25   1/1         51                118

    Standard C
    Nothing bears on it.

    Standard  Total (N)  Limit (N)  Result
    A                34         34  passes
    B               118      116.5  OVERLOADED by 2 N
    C                 0          0  passes

    FAIL: 1 leg is overloaded: B

    """
  with_tool(() => {
    expect check(layout) == CommandResult { exit_code: 1, stdout: report }
  })
}

test "the last line names every overloaded leg, or says that there's none" with scenarios {
  standards = "standard B limit 5N\nstandard A limit 5N\n"
  with_tool(() => {
    expect check("{standards}bay 1 weight 10N on A:1 B:1").stdout
      .ends_with("\nPASS: every leg is within its limit.\n")
    expect check("{standards}bay 1 weight 11N on A:1 B:1").stdout
      .ends_with("\nFAIL: 2 legs are overloaded: B, A\n")
  })
}

test "adds the shares from the top of the standard down" with scenarios {
  layout = """
    standard A limit 1kN
    tie level -1 load 1N on A:1
    bay west weight 10N on A:1
    deck west level 2 load 20N
    deck west level 10 load 30N
    tie level 2 load 40N on A:1
    deck west level 2 load 20N
    """
  start = """
    Standard A
    From                        Line  Load (N)  Part  Share (N)  Running total (N)
    bay west, own weight           3        10   1/1         10                 10
    level 10, deck in bay west     5        30   1/1         30                 40
    level 2, deck in bay west      4        20   1/1         20                 60
    level 2, tie                   6        40   1/1         40                100
    level 2, deck in bay west      7        20   1/1         20                120
    level -1, tie                  2         1   1/1          1                121

    """
  with_tool(() => { expect check(layout).stdout.starts_with(start) })
}

test "a share of no parts has its row, and a bay's name may have a colon" with scenarios {
  layout = """
    bay 1:2 weight +500N on A1:1 A2:2 B1:0
    tie level -1 load 0.001N on A1:1
    deck 1:2 level 2 load .5kN
    deck 1:2 level 10 load 5e2N on A2:1
    standard A2 limit 1168N
    standard A1 limit 335.5N
    standard B1 limit 0N
    standard spare limit 1kN
    """
  report = """
    Standard A2
    From                       Line  Load (N)  Part  Share (N)  Running total (N)
    bay 1:2, own weight           1       500   2/3        334                334
    level 10, deck in bay 1:2     4       500   1/1        500                834
    level 2, deck in bay 1:2      3       500   2/3        334               1168

    Standard A1
    From                      Line  Load (N)  Part  Share (N)  Running total (N)
    bay 1:2, own weight          1       500   1/3        167                167
    level 2, deck in bay 1:2     3       500   1/3        167                334
    level -1, tie                2     0.001   1/1          1                335

    Standard B1
    From                      Line  Load (N)  Part  Share (N)  Running total (N)
    bay 1:2, own weight          1       500   0/3          0                  0
    level 2, deck in bay 1:2     3       500   0/3          0                  0

    Standard spare
    Nothing bears on it.

    Standard  Total (N)  Limit (N)  Result
    A2             1168       1168  passes
    A1              335      335.5  passes
    B1                0          0  passes
    spare             0       1000  passes

    PASS: every leg is within its limit.

    """
  with_tool(() => {
    expect check(layout) == CommandResult { exit_code: 0, stdout: report }
  })
}

// Each leg in its worst case.

test "with cases, shows each leg's worst one, and each case's result" with scenarios {
  layout = """
    standard A1 limit 3500N
    standard B1 limit 3500N
    bay west weight 1801N on A1:1 B1:1
    deck west level 1 load 300N
    deck west level 2 load 300N
    deck west level 1 load 3kN group lift1 on A1:2 B1:1
    deck west level 2 load 2.5kN group lift2
    case top lift2:100% lift1:50%
    case low lift1:100%
    case idle
    """
  report = """
    Standard A1, case top
    From                                    Line  Load (N)  Factor  Part  Share (N)  Running total (N)
    bay west, own weight                       3      1801    100%   1/2        901                901
    level 2, deck in bay west                  5       300    100%   1/2        150               1051
    level 2, deck in bay west, group lift2     7      2500    100%   1/2       1250               2301
    level 1, deck in bay west                  4       300    100%   1/2        150               2451
    level 1, deck in bay west, group lift1     6      3000     50%   2/3       1000               3451

    Standard B1, case top
    From                                    Line  Load (N)  Factor  Part  Share (N)  Running total (N)
    bay west, own weight                       3      1801    100%   1/2        901                901
    level 2, deck in bay west                  5       300    100%   1/2        150               1051
    level 2, deck in bay west, group lift2     7      2500    100%   1/2       1250               2301
    level 1, deck in bay west                  4       300    100%   1/2        150               2451
    level 1, deck in bay west, group lift1     6      3000     50%   1/3        500               2951

    Case  Result
    top   passes
    low   passes
    idle  passes (counts no group)

    Standard  Worst case  Total (N)  Limit (N)  Result
    A1        top              3451       3500  passes
    B1        top              2951       3500  passes

    PASS: every leg is within its limit.

    """
  with_tool(() => {
    expect check(layout) == CommandResult { exit_code: 0, stdout: report }
  })
}

test "legs have different worst cases, and a case lists all that it overloads" with scenarios {
  layout = """
    case work lift1:100%
    case landing lift1:50% pallet:125%
    case gale storm:100%
    standard A1 limit 2kN
    standard A2 limit 4kN
    standard A3 limit 3kN
    bay west weight 1kN on A1:1 A2:1
    bay east weight 1kN on A2:1 A3:1
    deck west level 1 load 2kN group lift1
    deck east level 1 load 2kN group lift1
    deck east level 1 load 4kN group pallet
    tie level 2 load 1501N group storm on A1:1
    tie level 2 load 3001N group storm on A2:1
    """
  report = """
    Standard A1, case gale
    From                       Line  Load (N)  Factor  Part  Share (N)  Running total (N)
    bay west, own weight          7      1000    100%   1/2        500                500
    level 2, tie, group storm    12      1501    100%   1/1       1501               2001

    Standard A2, case landing
    From                                     Line  Load (N)  Factor  Part  Share (N)  Running total (N)
    bay west, own weight                        7      1000    100%   1/2        500                500
    bay east, own weight                        8      1000    100%   1/2        500               1000
    level 1, deck in bay west, group lift1      9      2000     50%   1/2        500               1500
    level 1, deck in bay east, group lift1     10      2000     50%   1/2        500               2000
    level 1, deck in bay east, group pallet    11      4000    125%   1/2       2500               4500

    Standard A3, case landing
    From                                     Line  Load (N)  Factor  Part  Share (N)  Running total (N)
    bay east, own weight                        8      1000    100%   1/2        500                500
    level 1, deck in bay east, group lift1     10      2000     50%   1/2        500               1000
    level 1, deck in bay east, group pallet    11      4000    125%   1/2       2500               3500

    Case     Result
    work     passes
    landing  overloads A2, A3
    gale     overloads A1, A2

    Standard  Worst case  Total (N)  Limit (N)  Result
    A1        gale             2001       2000  OVERLOADED by 1 N
    A2        landing          4500       4000  OVERLOADED by 500 N
    A3        landing          3500       3000  OVERLOADED by 500 N

    FAIL: 3 legs are overloaded: A1, A2, A3

    """
  with_tool(() => {
    expect check(layout) == CommandResult { exit_code: 1, stdout: report }
  })
}

test "shares are rounded once, a tie goes to the first case, and a leg may carry nothing"
    with scenarios {
  layout = """
    standard A limit 5N
    standard B limit 11N
    standard spare limit 1N
    tie level 1 load 10N group g on A:1 B:2
    tie level 2 load 1N group h on B:2 spare:1
    case idle
    case z g:150%
    case g g:150% h:150%
    case calm h:100%
    standard unused limit 0N
    """
  report = """
    Standard A, case z
    From                   Line  Load (N)  Factor  Part  Share (N)  Running total (N)
    level 1, tie, group g     4        10    150%   1/3          5                  5

    Standard B, case g
    From                   Line  Load (N)  Factor  Part  Share (N)  Running total (N)
    level 2, tie, group h     5         1    150%   2/3          1                  1
    level 1, tie, group g     4        10    150%   2/3         10                 11

    Standard spare, case g
    From                   Line  Load (N)  Factor  Part  Share (N)  Running total (N)
    level 2, tie, group h     5         1    150%   1/3          1                  1

    Standard unused, case idle
    Nothing bears on it.

    Case  Result
    idle  passes (counts no group)
    z     passes
    g     passes
    calm  passes

    Standard  Worst case  Total (N)  Limit (N)  Result
    A         z                   5          5  passes
    B         g                  11         11  passes
    spare     g                   1          1  passes
    unused    idle                0          0  passes

    PASS: every leg is within its limit.

    """
  with_tool(() => {
    expect check(layout) == CommandResult { exit_code: 0, stdout: report }
  })
}

test "the row of a case that lists no group says so, even if it overloads a leg" with scenarios {
  layout = """
    #north face, drawing S#3
    standard A\u{2013}1 limit 4kN\t#tube
    standard B1 limit 800N # a prop, type#2
    bay west weight 1801N on A\u{2013}1:1 B1:1
    deck west level 1 load 2kN group lift1 on A\u{2013}1:1
    deck west level 2 load 1kN group lift2 on A\u{2013}1:1
    case 125% lift1:125%
    case top lift2:100%
    case lift1+lift2
    case handover #1 lift1:200%
    """
  report = """
    Standard A\u{2013}1, case 125%
    From                                    Line  Load (N)  Factor  Part  Share (N)  Running total (N)
    bay west, own weight                       4      1801    100%   1/2        901                901
    level 1, deck in bay west, group lift1     5      2000    125%   1/1       2500               3401

    Standard B1, case 125%
    From                  Line  Load (N)  Factor  Part  Share (N)  Running total (N)
    bay west, own weight     4      1801    100%   1/2        901                901

    Case         Result
    125%         overloads B1
    top          overloads B1
    lift1+lift2  overloads B1 (counts no group)
    handover     overloads B1 (counts no group)

    Standard  Worst case  Total (N)  Limit (N)  Result
    A\u{2013}1       125%             3401       4000  passes
    B1        125%              901        800  OVERLOADED by 101 N

    FAIL: 1 leg is overloaded: B1

    """
  with_tool(() => {
    expect check(layout) == CommandResult { exit_code: 1, stdout: report }
  })
}

test "one idle case is enough to get the factors, the table of cases and the worst cases"
    with scenarios {
  layout = """
    standard A1 limit 1kN
    standard B1 limit 900N
    bay west weight 1801N on A1:1 B1:1
    case idle
    """
  report = """
    Standard A1, case idle
    From                  Line  Load (N)  Factor  Part  Share (N)  Running total (N)
    bay west, own weight     3      1801    100%   1/2        901                901

    Standard B1, case idle
    From                  Line  Load (N)  Factor  Part  Share (N)  Running total (N)
    bay west, own weight     3      1801    100%   1/2        901                901

    Case  Result
    idle  overloads B1 (counts no group)

    Standard  Worst case  Total (N)  Limit (N)  Result
    A1        idle              901       1000  passes
    B1        idle              901        900  OVERLOADED by 1 N

    FAIL: 1 leg is overloaded: B1

    """
  with_tool(() => {
    expect check(layout) == CommandResult { exit_code: 1, stdout: report }
  })
}

test "a case that lists a group may have % anywhere in its name, and its row has no mark"
    with scenarios {
  layout = """
    standard A1 limit 4kN
    bay west weight 1kN on A1:1
    deck west level 1 load 2kN group lift1
    deck west level 2 load 3kN group lift2
    case low lift1:100%
    case lift1=125% lift2:100%
    """
  report = """
    Standard A1, case lift1=125%
    From                                    Line  Load (N)  Factor  Part  Share (N)  Running total (N)
    bay west, own weight                       2      1000    100%   1/1       1000               1000
    level 2, deck in bay west, group lift2     4      3000    100%   1/1       3000               4000

    Case        Result
    low         passes
    lift1=125%  passes

    Standard  Worst case  Total (N)  Limit (N)  Result
    A1        lift1=125%       4000       4000  passes

    PASS: every leg is within its limit.

    """
  with_tool(() => {
    expect check(layout) == CommandResult { exit_code: 0, stdout: report }
  })
}

// Every leg in one chosen case.

const overloaded_site = """
  standard A1 limit 3800N
  standard B1 limit 3000.5N
  standard A2 limit 9kN
  bay west weight 1800N on A1:1 B1:1 A2:1
  deck west level 1 load 6kN group lift1 on A1:4 B1:3
  deck west level 2 load 9kN group lift2
  case top lift2:100% lift1:50%
  case bottom lift1:100%
  """

test "--case shows every leg in that case, even one that carries nothing in it" with scenarios {
  report = """
    Standard A1, case idle
    From                  Line  Load (N)  Factor  Part  Share (N)  Running total (N)
    bay west, own weight     4      1801    100%   1/2        901                901

    Standard B1, case idle
    From                  Line  Load (N)  Factor  Part  Share (N)  Running total (N)
    bay west, own weight     4      1801    100%   1/2        901                901

    Standard C1, case idle
    Nothing bears on it.

    Standard  Case  Total (N)  Limit (N)  Result
    A1        idle        901       6000  passes
    B1        idle        901       6000  passes
    C1        idle          0       1000  passes

    PASS: every leg is within its limit.

    """
  with_tool(() => {
    expect check_case("idle", site) == CommandResult { exit_code: 0, stdout: report }
  })
}

test "--case shows the case's factors" with scenarios {
  report = """
    Standard A1, case gale
    From                                    Line  Load (N)  Factor  Part  Share (N)  Running total (N)
    bay west, own weight                       4      1801    100%   1/2        901                901
    level 2, deck in bay west, group lift2     6      3001     25%   1/2        376               1277
    level 2, tie, group storm                  7       333    150%   1/3        167               1444

    Standard B1, case gale
    From                                    Line  Load (N)  Factor  Part  Share (N)  Running total (N)
    bay west, own weight                       4      1801    100%   1/2        901                901
    level 2, deck in bay west, group lift2     6      3001     25%   1/2        376               1277

    Standard C1, case gale
    From                       Line  Load (N)  Factor  Part  Share (N)  Running total (N)
    level 2, tie, group storm     7       333    150%   2/3        333                333

    Standard  Case  Total (N)  Limit (N)  Result
    A1        gale       1444       6000  passes
    B1        gale       1277       6000  passes
    C1        gale        333       1000  passes

    PASS: every leg is within its limit.

    """
  with_tool(() => {
    expect check_case("gale", site) == CommandResult { exit_code: 0, stdout: report }
  })
}

test "--case gives each leg's result in that case" with scenarios {
  report = """
    Standard A1, case bottom
    From                                    Line  Load (N)  Factor  Part  Share (N)  Running total (N)
    bay west, own weight                       4      1800    100%   1/3        600                600
    level 1, deck in bay west, group lift1     5      6000    100%   4/7       3429               4029

    Standard B1, case bottom
    From                                    Line  Load (N)  Factor  Part  Share (N)  Running total (N)
    bay west, own weight                       4      1800    100%   1/3        600                600
    level 1, deck in bay west, group lift1     5      6000    100%   3/7       2572               3172

    Standard A2, case bottom
    From                  Line  Load (N)  Factor  Part  Share (N)  Running total (N)
    bay west, own weight     4      1800    100%   1/3        600                600

    Standard  Case    Total (N)  Limit (N)  Result
    A1        bottom       4029       3800  OVERLOADED by 229 N
    B1        bottom       3172     3000.5  OVERLOADED by 172 N
    A2        bottom        600       9000  passes

    A1 is OVERLOADED by 1515 N in its worst case, top.
    B1 is OVERLOADED by 1886 N in its worst case, top.

    FAIL: 2 legs are overloaded: A1, B1

    """
  with_tool(() => {
    expect check_case("bottom", overloaded_site) == CommandResult { exit_code: 1, stdout: report }
  })
}

test "--case may name the legs' worst case" with scenarios {
  report = """
    Standard A1, case top
    From                                    Line  Load (N)  Factor  Part  Share (N)  Running total (N)
    bay west, own weight                       4      1800    100%   1/3        600                600
    level 2, deck in bay west, group lift2     6      9000    100%   1/3       3000               3600
    level 1, deck in bay west, group lift1     5      6000     50%   4/7       1715               5315

    Standard B1, case top
    From                                    Line  Load (N)  Factor  Part  Share (N)  Running total (N)
    bay west, own weight                       4      1800    100%   1/3        600                600
    level 2, deck in bay west, group lift2     6      9000    100%   1/3       3000               3600
    level 1, deck in bay west, group lift1     5      6000     50%   3/7       1286               4886

    Standard A2, case top
    From                                    Line  Load (N)  Factor  Part  Share (N)  Running total (N)
    bay west, own weight                       4      1800    100%   1/3        600                600
    level 2, deck in bay west, group lift2     6      9000    100%   1/3       3000               3600

    Standard  Case  Total (N)  Limit (N)  Result
    A1        top        5315       3800  OVERLOADED by 1515 N
    B1        top        4886     3000.5  OVERLOADED by 1886 N
    A2        top        3600       9000  passes

    FAIL: 2 legs are overloaded: A1, B1

    """
  with_tool(() => {
    expect check_case("top", overloaded_site) == CommandResult { exit_code: 1, stdout: report }
  })
}

test "a chosen case gives the figures, and every case gives the verdict" with scenarios {
  layout = """
    standard A limit 10N
    standard B limit 10N
    standard C limit 10N
    bay west weight 20N on A:1 B:3
    tie level 1 load 11N group storm on C:1
    case gale storm:100%
    case idle
    """
  report = """
    Standard A, case idle
    From                  Line  Load (N)  Factor  Part  Share (N)  Running total (N)
    bay west, own weight     4        20    100%   1/4          5                  5

    Standard B, case idle
    From                  Line  Load (N)  Factor  Part  Share (N)  Running total (N)
    bay west, own weight     4        20    100%   3/4         15                 15

    Standard C, case idle
    Nothing bears on it.

    Standard  Case  Total (N)  Limit (N)  Result
    A         idle          5         10  passes
    B         idle         15         10  OVERLOADED by 5 N
    C         idle          0         10  passes

    C is OVERLOADED by 1 N in its worst case, gale.

    FAIL: 2 legs are overloaded: B, C

    """
  with_tool(() => {
    expect check_case("idle", layout) == CommandResult { exit_code: 1, stdout: report }
  })
}

test "choosing a case that passes doesn't pass a scaffold that fails in another" with scenarios {
  with_tool(() => {
    outcome = check_case("idle", "{overloaded_site}\ncase idle")
    expect outcome.exit_code == 1 and outcome.stderr == ""
    (tables, _) = outcome.stdout.cut_text("\nA1 is OVERLOADED by 1515 N in its worst case, top.\n")
    expect not tables.contains("OVERLOADED")
    expect outcome.stdout.ends_with("\nFAIL: 2 legs are overloaded: A1, B1\n")
  })
}

test "--case explains a FAIL that none of its rows shows" with scenarios {
  report = """
    Standard A1, case middle
    From                                    Line  Load (N)  Factor  Part  Share (N)  Running total (N)
    bay west, own weight                       5      1800    100%   1/2        900                900
    level 2, deck in bay west, group lift2     7      3000    100%   1/2       1500               2400
    level 1, deck in bay west, group lift1     6      4000     50%   3/4       1500               3900

    Standard B1, case middle
    From                                    Line  Load (N)  Factor  Part  Share (N)  Running total (N)
    bay west, own weight                       5      1800    100%   1/2        900                900
    level 2, deck in bay west, group lift2     7      3000    100%   1/2       1500               2400
    level 1, deck in bay west, group lift1     6      4000     50%   1/4        500               2900

    Standard  Case    Total (N)  Limit (N)  Result
    A1        middle       3900       4000  passes
    B1        middle       2900       4000  passes

    A1 is OVERLOADED by 1400 N in its worst case, handover1.

    FAIL: 1 leg is overloaded: A1

    """
  layout = "{three_lifts}case handover1 lift1:100% lift2:100%\n"
  with_tool(() => {
    expect check_case("middle", layout) == CommandResult { exit_code: 1, stdout: report }
  })
}

test "--case gives the worst case of just the overloaded legs that carry more in it"
    with scenarios {
  layout = """
    standard B1 limit 3kN
    standard A1 limit 2999.5N
    standard C1 limit 400N
    standard D1 limit 9kN
    bay west weight 1800N on A1:1 B1:1
    deck west level 1 load 4400N group lift1
    deck west level 2 load 6kN group lift2
    tie level 1 load 500N on C1:1
    tie level 2 load 700N group lift2 on D1:1
    case top lift2:100%
    case low lift1:100%
    case again lift2:100%
    """
  report = """
    Standard B1, case low
    From                                    Line  Load (N)  Factor  Part  Share (N)  Running total (N)
    bay west, own weight                       5      1800    100%   1/2        900                900
    level 1, deck in bay west, group lift1     6      4400    100%   1/2       2200               3100

    Standard A1, case low
    From                                    Line  Load (N)  Factor  Part  Share (N)  Running total (N)
    bay west, own weight                       5      1800    100%   1/2        900                900
    level 1, deck in bay west, group lift1     6      4400    100%   1/2       2200               3100

    Standard C1, case low
    From          Line  Load (N)  Factor  Part  Share (N)  Running total (N)
    level 1, tie     8       500    100%   1/1        500                500

    Standard D1, case low
    Nothing bears on it.

    Standard  Case  Total (N)  Limit (N)  Result
    B1        low        3100       3000  OVERLOADED by 100 N
    A1        low        3100     2999.5  OVERLOADED by 101 N
    C1        low         500        400  OVERLOADED by 100 N
    D1        low           0       9000  passes

    B1 is OVERLOADED by 900 N in its worst case, top.
    A1 is OVERLOADED by 901 N in its worst case, top.

    FAIL: 3 legs are overloaded: B1, A1, C1

    """
  with_tool(() => {
    expect check_case("low", layout) == CommandResult { exit_code: 1, stdout: report }
  })
}

test "a byte-order mark, tabs, CR LF and a leading zero leave no trace in the report"
    with scenarios {
  layout = """
    \u{feff}# north face\r
    standard\tA1\tlimit\t1kN\r
    tie level 1 load 801N group on on A1:1\r
    case -north on:050%\r
    case gale on:125%\r

    """
  report = """
    Standard A1, case -north
    From                    Line  Load (N)  Factor  Part  Share (N)  Running total (N)
    level 1, tie, group on     3       801     50%   1/1        401                401

    Standard  Case    Total (N)  Limit (N)  Result
    A1        -north        401       1000  passes

    A1 is OVERLOADED by 2 N in its worst case, gale.

    FAIL: 1 leg is overloaded: A1

    """
  with_tool(() => {
    expect run_command("--case=-north -", input: layout)
      == CommandResult { exit_code: 1, stdout: report }
  })
}

// All three kinds, on generated scaffolds.

fn without_padding(report: Str) -> Text {
  report.split('\n').map(line => line.words().list().join(" ")).join("\n")
}

// The model's cases are named by their positions, as in c0.
fn expect_as_modeled(scaffold: model.Scaffold, chosen: Int?) {
  layout = scaffold.layout()
  outcome = if chosen is some(at) { check_case("c{at}", layout) } else { check(layout) }
  expected = scaffold.expected(chosen)
  expect outcome.stderr == ""
  expect without_padding(outcome.stdout) == expected.report
  expect outcome.exit_code == expected.exit_code
}

test "in each kind of report, every row and the exit code match a simple model" (
  drawn: model.Scaffold,
  number: u8,
) with scenarios {
  scaffold = each(drawn, drawn.without_cases())
  with_tool(() => {
    expect_as_modeled(scaffold, none)
    if scaffold.pick_case(number) is some(chosen) {
      expect_as_modeled(scaffold, chosen)
    } else {
      expect check_case("c0", scaffold.layout()) == stopped("the layout has no case named 'c0'")
    }
  })
}
