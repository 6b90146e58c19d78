// Helpers and layouts for the tests that run the real main on a simulated machine.
import server/scenarios { CommandResult, run_command }
import ./main

pub const one_leg = "standard A limit 10N\nbay west weight 10N on A:1\n"

pub const two_bays: Str = embed "../examples/two_bays.layout"
pub const moving_load: Str = embed "../examples/moving_load.layout"

// The moving load, with limits that let it pass, and the number of a line that's added to it.
pub const three_lifts: Text = moving_load.replace("limit 3800N", "limit 4000N")
pub const after_three_lifts = three_lifts.lines().size + 1

// A scaffold that passes in each of its four cases.
pub const site = """
  standard A1 limit 6kN
  standard B1 limit 6kN
  standard C1 limit 1kN
  bay west weight 1801N on A1:1 B1:1
  deck west level 1 load 4kN group lift1 on A1:3 B1:1
  deck west level 2 load 3001N group lift2
  tie level 2 load 333N group storm on A1:1 C1:2
  case top lift2:100% lift1:50%
  case bottom lift1:100%
  case gale storm:150% lift2:25%
  case idle
  """

pub fn with_tool(scene: fn()) {
  scenarios.run(main.main, autostart: false, files: [("layout", one_leg)], scene)
}

pub fn check(layout: Str) -> CommandResult { run_command("-", input: layout) }

pub fn check_case(name: Str, layout: Str) -> CommandResult {
  run_command("--case {name} -", input: layout)
}

// A check that's stopped prints no totals.
pub fn stopped(message: Str) -> CommandResult {
  CommandResult { exit_code: 2, stderr: "legload: {message}\n" }
}
