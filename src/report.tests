import ./parser
import ./takedown { take_down }

fn report_on(text: Str) -> Text { render(take_down(parser.parse(text))) }

test "shows each share, each total and the legs that are overloaded" {
  layout = """
    standard A limit 34N
    standard B limit 116.5N
    standard C limit 0N
    bay west weight 100N on A:1 B:2
    bay east weight 50.25N on B:1
    """
  expect report_on(layout) == """
    Standard A
    From                  Line  Load (N)  Part  Share (N)  Running total (N)
    bay west, own weight     4       100   1/3         34                 34

    Standard B
    From                  Line  Load (N)  Part  Share (N)  Running total (N)
    bay west, own weight     4       100   2/3         67                 67
    bay east, own weight     5     50.25   1/1         51                118

    Standard C
    Nothing bears on it.

    Standard  Total (N)  Limit (N)  Result
    A                34         34  passes
    B               118      116.5  OVERLOADED by 2 N
    C                 0          0  passes

    FAIL: 1 leg is overloaded: B

    """
}

test "the last line names every overloaded leg, or says that there's none" {
  standards = "standard B limit 5N\nstandard A limit 5N\n"
  expect report_on("{standards}bay 1 weight 10N on A:1 B:1")
    .ends_with("\nPASS: every leg is within its limit.\n")
  expect report_on("{standards}bay 1 weight 11N on A:1 B:1")
    .ends_with("\nFAIL: 2 legs are overloaded: B, A\n")
}
