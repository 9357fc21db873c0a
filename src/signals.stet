// SIGINT, SIGTERM and SIGHUP, which the operator sends to stop a run (R16).
import cores
import exec { Exec }
import sockets { SignalQueue }
import tasks
import unix { SignalKind }
import ./feeds { Operator }

// Signals that come this soon after the first count as the same one.
const echo_time = 200ms

const signal_came = tasks.Notify.new()

// Tells the run's thread that the first signal has come.
pub locked port FirstSignal = SignalLatch { record, has_come }

pub type SignalLatch { is_set: Bool = false }

pub fn SignalLatch.new() -> SignalLatch { SignalLatch {} }

fn SignalLatch.record(edit self) {
  @is_set = true
  signal_came.wake_all()
}

fn SignalLatch.has_come(self) -> Bool { @is_set }

// The operator that was provided before it, except that the first signal is a stop too.
pub data WithSignals {}

pub WithSignals is Operator {
  fn wait_for_stop(self) -> Operator.wait_for_stop {
    (answer, is_signaled) = tasks.race(
      () => Operator.wait_for_stop(),
      () => signal_came.wait_until(() => FirstSignal.has_come()),
    )

    if is_signaled { :stop } else { answer }
  }
}

// Catches signals from now until `work` ends the program.
pub fn catch_during(work: concurrent fn() -> never) -> never {
  sockets.receive_signals([:int, :term, :hup], signals => watch_beside(signals, work))
  panic("the work ends the program")
}

// A crew of one thread, which needs no item to tell it what to do. A thread of `cores.each` would
// take a core from the summary's parallel loops, but a crew's doesn't.
locked port SignalThread = cores.Crew<()>

// Signals are watched from another thread. On this one, a long message or summary would keep a
// signal waiting, so that an echo could pass for a later signal, or a later one for an echo.
fn watch_beside(signals: SignalQueue, work: concurrent fn() -> never) {
  with SignalThread = cores.Crew<()>.new(max_threads: 1) {
    cores.with_threads(SignalThread, () => start_watch_and_work(signals, work), _ => watch(signals))
  }
}

fn start_watch_and_work(signals: SignalQueue, work: concurrent fn() -> never) {
  if SignalThread.start(()) { work() }

  // The system has refused a thread, so a task will have to do.
  _ = tasks.all(() => watch(signals), () => { work() })
}

fn watch(signals: SignalQueue) {
  if wait_for_second(signals) is some(signal) { quit_by(signal) }
}

// Passes on the first signal, and returns the next one that isn't its echo.
fn wait_for_second(signals: SignalQueue) -> SignalKind? {
  _ = try signals.next()
  first = Clock.monotonic()
  FirstSignal.record()
  loop {
    signal = try signals.next()
    if Clock.monotonic() - first > echo_time { return signal }
  }
}

fn quit_by(signal: SignalKind) -> never {
  // If standard error is stuck too, quitting would wait 2 s to say there that output was lost.
  if Exec.standard_stream(:error) is :ok(errors) { Net.close(errors) }
  Signals.exit_with_signal(signal)
  tasks.quit(signal.exit_code())
}
