// SIGINT, SIGTERM and SIGHUP, which the operator sends to stop a run (R16).
import cores
import exec { Exec }
import sockets { SignalQueue }
import tasks
import unix { SignalKind }
import ./feeds { Operator }

// Signals that come this soon after the first count as the same one.
const echo_time = 200ms

const signal_came = tasks.Notify.new()

pub locked port FirstSignal = Flag { raise, is_raised }

pub type Flag { has_come: Bool = false }

pub fn Flag.new() -> Flag { Flag {} }

fn Flag.raise(edit self) {
  @has_come = true
  signal_came.wake_all()
}

fn Flag.is_raised(self) -> Bool { @has_come }

// The operator that was provided before it, except that the first signal is a stop too.
pub data WithSignals {}

pub WithSignals is Operator {
  fn wait_for_stop(self) -> Operator.wait_for_stop {
    (answer, is_signaled) = tasks.race(
      () => Operator.wait_for_stop(),
      () => signal_came.wait_until(() => FirstSignal.is_raised()),
    )

    if is_signaled { :stop } else { answer }
  }
}

type Job = watch_signals

locked port Helper = cores.Crew<Job>

// Catches signals from now until `work` ends the program.
//
// They're watched from another thread. On this one, a long message or summary would keep a signal
// waiting, so that an echo could pass for a later signal, or a later one for an echo. A thread of
// `cores.each` would take a core from the summary's parallel loops, but a crew's doesn't.
pub fn catch_during(work: concurrent fn() -> never) -> never {
  with Helper = cores.Crew<Job>.new(max_threads: 1) {
    sockets.receive_signals(
      [:int, :term, :hup],
      signals => cores.with_threads(
        Helper,
        () => {
          // If the system refuses a thread, a task will have to do.
          has_thread = Helper.start(:watch_signals)
          _ = tasks.all(() => if not has_thread { watch(signals) }, () => { work() })
        },
        _ => watch(signals),
      ),
    )
  }

  panic("the work ends the program")
}

fn watch(signals: SignalQueue) {
  if wait_for_second(signals) is some(signal) { quit_by(signal) }
}

// Passes on the first signal, and returns the next one that isn't its echo.
fn wait_for_second(signals: SignalQueue) -> SignalKind? {
  _ = try signals.next()
  first = Clock.monotonic()
  FirstSignal.raise()
  loop {
    signal = try signals.next()
    if Clock.monotonic() - first > echo_time { return signal }
  }
}

fn quit_by(signal: SignalKind) -> never {
  // If standard error is stuck too, quitting would wait 2 s to say there that output was lost.
  if Exec.standard_stream(:error) is :ok(errors) { Net.close(errors) }
  Signals.exit_with_signal(signal)
  tasks.quit(signal.exit_code())
}
