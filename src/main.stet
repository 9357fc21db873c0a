// courtside SCENARIO
//
// Joins a game's clock, shot and substitution feeds into one log, and then prints a summary.
import io
import tasks
import ./feeds { Feed, Feeds, Operator }
import ./playback { Cues, Playback }
import ./readers
import ./run { Run }
import ./scenario { Scenario }
import ./signals { FirstSignal, SignalLatch, WithSignals }
import ./summary

fn main() -> u8 {
  // There are no options, so std/cli would misread a path that starts with a dash.
  [path] = Env.args() else return io.report(2, "usage: courtside SCENARIO")
  given = load("{path}") catch e {
    return match e {
      io.Error(reason) => io.report(4, "courtside: cannot read {reason}")
      scenario.Malformed(reason) => io.report(5, "courtside: {reason}")
    }
  }

  play(given)
}

fn load(path: Path) -> Scenario { scenario.parse(io.read(path)) }

fn play(take given: Scenario) -> never {
  proved require given.starters.is_legal()

  new_run = given.new_run()
  Scenario { reports_minutes, script, .. } = take given
  with Cues = script, FirstSignal = SignalLatch(), Feeds, Operator = Playback {} {
    signals.catch_during(() => {
      var run = copy new_run  // This closure can't edit what it captures.
      code = print_run(edit run, reports_minutes) catch e {
        io.report(6, "courtside: cannot write {e}")
      }

      exit(run, code)
    })
  }
}

// Quits while the run is still borrowed, and inside the `with` that holds the unused steps, since
// freeing millions of events would only delay the exit (P6).
fn exit(_run: Run, code: u8) -> never { tasks.quit(code) }

// Returns the exit code.
fn print_run(edit run: Run, reports_minutes: Bool) -> u8 {
  // Unlike a print, `write_stdout` lets the calls under way go on while nobody reads the output.
  with Operator = WithSignals {} { readers.follow(edit run, lines => io.write_stdout(lines)) }
  for page in summary.pages(run, reports_minutes) { io.write_stdout(page) }
  report_ending(run)
}

fn report_ending(run: Run) -> u8 {
  states = Feed.all.map(feed => run.health(feed).state)
  if states.has(:down) { return io.report(1, "courtside: feed down") }
  if states.has(:live) { return io.report(3, "courtside: stopped") }
  0
}
