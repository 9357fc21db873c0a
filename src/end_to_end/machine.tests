// Runs the real main on a simulated machine, for the other tests in this folder.
import server/scenarios { CommandResult, run_command }
import ../main
import ../run_model { Ending, Plan }

pub const feed_down = "courtside: feed down\n"
pub const stopped = "courtside: stopped\n"

pub fn on_machine_with(files: [(Str, [u8])], scene: fn()) {
  scenarios.run(main.main, autostart: false, files: files, scene)
}

// The machine has just this file, at g.txt.
pub fn on_machine(file: Str, scene: fn()) { on_machine_with([("g.txt", file.bytes)], scene) }

pub fn expect_run(file: Str, output: Str, exit_code: Int = 0, stderr: Str = "") {
  on_machine(file, () => {
    expect run_command("g.txt") == CommandResult { exit_code, stdout: "{output}\n", stderr }
  })
}

// The whole output, the exit code and the message are what the model of a run gives.
pub fn expect_modeled_outcome(plan: Plan, outcome: CommandResult) {
  expect plan.endings().has(Ending { output: outcome.stdout, exit_code: outcome.exit_code })
  expect outcome.stderr == match outcome.exit_code {
    1 => feed_down
    3 => stopped
    else => ""
  }
}
