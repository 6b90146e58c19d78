// legload [--case NAME] FILE
//
// Reads a scaffold's layout, and prints the load on each of its legs.
import cli
import io
import system
import ./cases
import ./grammar
import ./groups
import ./messages
import ./parser
import ./report
import ./shares { to_millinewtons }
import ./spelling
import ./takedown

// Totals the load on every leg of a scaffold, and flags the legs that are over their limits.
// Exits with 0 if every leg passes, 1 if any is overloaded, 2 if the check was stopped,
// 3 if the report couldn't be written, and 141 if its reader went away, as head does.
data Options {
  file: cli.FileOrDash,  // the layout, or - for standard input
  case: cli.AnyText?,    // show each leg in this case; the verdict and exit code cover every case
} where case?.text() != "", "--case needs a case's name"

Options is cli.Cli { file as "FILE", case as "--case NAME" }

const exit_passed: u8 = 0
const exit_overloaded: u8 = 1
const exit_stopped: u8 = 2
const exit_report_lost: u8 = 3

type NotUtf8 {}

fn check_file(file: cli.FileOrDash, chosen: Text?) -> cases.Findings {
  // The findings are those of the text that was read, and of the case that was chosen.
  claim if succeeds {
    any io.Reader.read_all(_, _) returned contents {
      any parser.parse(text) returned layout {
        text.bytes == contents and any cases.check(given, name) returned findings {
          identical(given, layout) and name == chosen and identical(findings, result)
        }
      }
    }
  }

  // No weight goes missing between the file and the legs: none that's written, if there are no
  // cases, and otherwise none that any one case counts.
  claim if succeeds {
    every parser.parse(text) returned layout {
      if layout.cases.is_empty() {
        to_millinewtons(takedown.carried(result.worst_legs))
          >= grammar.millinewtons_written(text.lines())
      } else {
        every case in layout.cases {
          to_millinewtons(takedown.carried(result.worst_legs))
            >= cases.millinewtons_counted(case, layout.loads)
        }
      }
    }
  }

  contents = io.reader_or_stdin(file.path()).read_all()
  text = contents.utf8() else fail NotUtf8 {}
  cases.check(parser.parse(text), chosen)
}

fn report_error(exit_code: u8, message: Str) -> u8 {
  io.report(exit_code, "legload: {system.unquoted_line(spelling.with_codes(message))}")
}

fn main() -> u8 {
  // The numbers here are the README's. Once there are totals, the report on them is all that's
  // printed, unless it couldn't be written. The exit code is the verdict on each leg's worst case,
  // whichever case is shown.
  claim check_file.calls.size <= 1
  claim every check_file(_, _) returned findings {
    if io.with_stdout failed _ {
      result == 3
    } else {
      result == (if takedown.all_within_limits(findings.worst_legs) { 0 } else { 1 })
        and io.printed() == report.render(findings).bytes
    }
  }

  // The case that's looked for is the one on the command line.
  claim before check_file(_, chosen) {
    any cli.read<Options>(_) returned given { chosen == given.case?.text() }
  }

  // A check that's stopped prints nothing.
  claim if check_file failed _ { result == 2 and io.printed() == [] }

  // Only the command line itself, as with --help, keeps the check from being run.
  claim check_file called or cli.read<Options> failed _

  options = cli.read<Options>("legload", reject_repeats: true) catch e { return cli.report(e) }
  findings = check_file(options.file, options.case?.text()) catch e {
    message: Text = match e {
      io.Error(reason) => "{reason}"
      NotUtf8(_) => "the layout isn't UTF-8 text"
      parser.BadLine(bad) => messages.for_bad_line(bad)
      takedown.Gap(gap) => messages.for_gap(gap)
      groups.Mismatch(mismatch) => messages.for_mismatch(mismatch)
      cases.UnknownCase(unknown) => messages.for_unknown_case(unknown)
    }

    return report_error(exit_stopped, message)
  }

  io.with_stdout(add => add(report.render(findings))) catch e {
    return report_error(exit_report_lost, "the report is incomplete: {e}")
  }

  if takedown.overloaded(findings.worst_legs).is_empty() { exit_passed } else { exit_overloaded }
}
