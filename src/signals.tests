import sim

// Returns the signal that would end the program, if any.
fn second_of(sent: [(Duration, SignalKind)]) -> SignalKind? {
  sim.set_max_delay(0ms)
  with Signals = sockets.FakeSignals.new(), FirstSignal = SignalLatch() {
    for (time, signal) in sent { Signals.after(time, signal) }
    second = sockets.receive_signals(
      [:int, :term, :hup],
      signals => tasks.limit_waits(1h, () => wait_for_second(signals)),
    )

    expect FirstSignal.has_come() == not sent.is_empty()
    second
  }
}

test "R16: only a signal that's over 200 ms after the first ends the program" {
  expect second_of([]) == none
  expect second_of([(5s, :int)]) == none
  expect second_of([(5s, :int), (5001ms, :int), (5200ms, :term)]) == none
  expect second_of([(5s, :hup), (5201ms, :hup)]) == :hup

  // An echo doesn't start the 200 ms again.
  expect second_of([(5s, :term), (5150ms, :hup), (5300ms, :int)]) == :int
}
