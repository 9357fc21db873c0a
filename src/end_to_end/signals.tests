// A signal during a run is the operator's stop (R16).
import random
import sim
import tasks
import unix { SignalKind }
import server/scenarios { CommandResult, HostProcess, start_command }
import ../games
import ../run_model { Plan }
import ./machine { expect_modeled_outcome, on_machine, stopped }

const stop_signals: List<SignalKind> = [:int, :term, :hup]

fn outcome_of(process: HostProcess) -> CommandResult {
  exit_code = process.wait_for_exit(500ms) else panic("the exit is late (P6)")
  CommandResult { exit_code, stdout: process.stdout(), stderr: process.stderr() }
}

// Sends up to three signals together, at any beat. That may be after the plan's own stop or end.
fn expect_signaled_run(plan: Plan, seed: u64, beats: Int) {
  sim.set_max_delay(0ms)
  var rng = random.new(seed)
  time = games.beat * (1 + rng.below(beats))
  signals = List.filled_by(1 + rng.below(3), _ => stop_signals[rng.below(stop_signals.size)])
  on_machine(plan.file(), () => {
    process = start_command("g.txt")
    _ = tasks.sleep(Duration.from_ms(time))
    for signal in signals { process.signal(signal) }
    expect_modeled_outcome(
      Plan { ..plan, stop: min(time, plan.stop else time) },
      outcome_of(process),
    )
  })
}

test "a signal is the operator's stop" with scenarios {
  file = """
    starters H a
    starters A x
    timeout 9000
    clock 0 tick 10
    clock 0 silence
    shot 0 put s1 5 H a 2
    shot 0 put s2 20 A x 3
    """
  output = """
    SHOT s1 1 5 H a 2 2-0 a x
    HELD shot s2
    PLAYER H a 2 +2
    PLAYER A x 0 -2
    FINAL 2-0
    FEED clock stopped 0
    FEED shot ended 0
    FEED sub ended 0
    """
  signal = each(stop_signals)
  on_machine(file, () => {
    process = start_command("g.txt")
    _ = tasks.sleep(600ms)
    process.signal(signal)
    expect outcome_of(process)
      == CommandResult { exit_code: 3, stdout: "{output}\n", stderr: stopped }
  })
}

test "R16: a signal at any time ends a run as a stop then would" (seed: u64) with scenarios {
  plan = games.either(seed, 12).troubled_plan(seed +% 1, spread: 5)
  expect_signaled_run(plan, seed +% 2, beats: 12)
}

test "R16: a signal ends a run as a stop would, in any order of the tasks" with scenarios {
  seed = u64(each(0..3))
  plan = games.wide(seed, 8).troubled_plan(seed, spread: 3)
  simulate(only: [], () => expect_signaled_run(plan, seed, beats: 3))
}
