import ./cases
import ./parser

fn report_on(text: Str, chosen: Text? = none) -> Text {
  render(cases.check(parser.parse(text), chosen))
}

test "shows each share, each total and the legs that are overloaded" {
  layout = """
    standard A limit 34N
    standard B limit 116.5N
    standard C limit 0N
    bay west weight 100N on A:1 B:2
    bay east weight 50.25N on B:1
    """
  expect report_on(layout) == """
    Standard A
    From                  Line  Load (N)  Part  Share (N)  Running total (N)
    bay west, own weight     4       100   1/3         34                 34

    Standard B
    From                  Line  Load (N)  Part  Share (N)  Running total (N)
    bay west, own weight     4       100   2/3         67                 67
    bay east, own weight     5     50.25   1/1         51                118

    Standard C
    Nothing bears on it.

    Standard  Total (N)  Limit (N)  Result
    A                34         34  passes
    B               118      116.5  OVERLOADED by 2 N
    C                 0          0  passes

    FAIL: 1 leg is overloaded: B

    """
}

test "the last line names every overloaded leg, or says that there's none" {
  standards = "standard B limit 5N\nstandard A limit 5N\n"
  expect report_on("{standards}bay 1 weight 10N on A:1 B:1")
    .ends_with("\nPASS: every leg is within its limit.\n")
  expect report_on("{standards}bay 1 weight 11N on A:1 B:1")
    .ends_with("\nFAIL: 2 legs are overloaded: B, A\n")
}

test "adds the shares from the top of the standard down" {
  layout = """
    standard A limit 1kN
    tie level -1 load 1N on A:1
    bay west weight 10N on A:1
    deck west level 2 load 20N
    deck west level 10 load 30N
    tie level 2 load 40N on A:1
    deck west level 2 load 20N
    """
  expect report_on(layout).starts_with("""
    Standard A
    From                        Line  Load (N)  Part  Share (N)  Running total (N)
    bay west, own weight           3        10   1/1         10                 10
    level 10, deck in bay west     5        30   1/1         30                 40
    level 2, deck in bay west      4        20   1/1         20                 60
    level 2, tie                   6        40   1/1         40                100
    level 2, deck in bay west      7        20   1/1         20                120
    level -1, tie                  2         1   1/1          1                121

    """)
}

test "a chosen case gives the figures, and every case gives the verdict" {
  layout = """
    standard A limit 10N
    standard B limit 10N
    standard C limit 10N
    bay west weight 20N on A:1 B:3
    tie level 1 load 11N group storm on C:1
    case gale storm:100%
    case idle
    """
  expect report_on(layout, "idle") == """
    Standard A, case idle
    From                  Line  Load (N)  Factor  Part  Share (N)  Running total (N)
    bay west, own weight     4        20    100%   1/4          5                  5

    Standard B, case idle
    From                  Line  Load (N)  Factor  Part  Share (N)  Running total (N)
    bay west, own weight     4        20    100%   3/4         15                 15

    Standard C, case idle
    Nothing bears on it.

    Standard  Case  Total (N)  Limit (N)  Result
    A         idle          5         10  passes
    B         idle         15         10  OVERLOADED by 5 N
    C         idle          0         10  passes

    C is OVERLOADED by 1 N in its worst case, gale.

    FAIL: 2 legs are overloaded: B, C

    """
}
