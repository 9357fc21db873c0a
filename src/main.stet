// courtside SCENARIO
//
// Joins a game's clock, shot and substitution feeds into one log, and then prints a summary.
import io
import tasks
import ./feeds { Feed, Feeds, Operator }
import ./playback { Cues, Playback }
import ./readers
import ./run { Run }
import ./scenario { Scenario }
import ./signals { FirstSignal, SignalLatch, WithSignals }
import ./summary

fn main() -> u8 {
  // There are no options, so std/cli would misread a path that starts with a dash.
  [path] = Env.args() else return io.report(2, "usage: courtside SCENARIO")
  given = load("{path}") catch e {
    return match e {
      io.Error(reason) => io.report(4, "courtside: cannot read {reason}")
      scenario.Malformed(reason) => io.report(5, "courtside: {reason}")
    }
  }

  start(given)
}

fn load(path: Path) -> Scenario { scenario.parse(io.read(path)) }

// Sets up the outside, which is the scenario's script and the operator's signals, and plays there.
fn start(take given: Scenario) -> never {
  proved require given.starters.is_legal()

  run = given.new_run()
  Scenario { reports_minutes, script, .. } = take given
  with Cues = script,
      Feeds, Operator = Playback {},
      FirstSignal = SignalLatch(),
      Operator = WithSignals {} {
    signals.catch_during(() => play_and_exit(run, reports_minutes))
  }
}

fn play_and_exit(take run: Run, reports_minutes: Bool) -> never {
  code = {
    // Unlike a print, `write_stdout` lets the calls under way go on while nobody reads the output.
    readers.follow(edit run, lines => io.write_stdout(lines))
    for page in summary.pages(run, reports_minutes) { io.write_stdout(page) }
    report_ending(run)
  } catch e {
    io.report(6, "courtside: cannot write {e}")
  }

  exit(run, code)
}

// Quits while the run is still borrowed, and inside the `with` that holds the unused steps, since
// freeing millions of events would only delay the exit (P6).
fn exit(_run: Run, code: u8) -> never { tasks.quit(code) }

// Returns the exit code.
fn report_ending(run: Run) -> u8 {
  states = Feed.all.map(feed => run.health(feed).state)
  if states.has(:down) { return io.report(1, "courtside: feed down") }
  if states.has(:live) { return io.report(3, "courtside: stopped") }
  0
}
