import sim

fn clock_script(steps: [Step]) -> Script {
  var script = Script()
  for step in steps { script.add_step(:clock, step) }
  script
}

test "each call uses up its feed's next step, and then gives end at once" {
  sim.set_max_delay(0ms)
  script = clock_script([
    Step { delay: 300ms, outcome: :message(:tick(5)) },
    Step { delay: 200ms, outcome: :failure },
  ])

  with Cues = script, Feeds, Operator = Playback {} {
    start = Clock.monotonic()
    expect Feeds.read(:shot) == :message(:end)
    expect Feeds.read(:clock) == :message(:tick(5)) and Clock.monotonic() - start == 300ms
    expect Feeds.read(:clock) == :failed and Clock.monotonic() - start == 500ms
    expect Feeds.read(:clock) == :message(:end) and Clock.monotonic() - start == 500ms
  }
}

test "a call that's given up on loses its step" {
  script = clock_script([
    Step { delay: 0ms, outcome: :silence },
    Step { delay: 2h, outcome: :message(:tick(1)) },
    Step { delay: 0ms, outcome: :message(:tick(2)) },
  ])

  with Cues = script, Feeds, Operator = Playback {} {
    expect tasks.limit_waits(1h, () => Feeds.read(:clock)) == :timed_out
    expect tasks.limit_waits(1h, () => Feeds.read(:clock)) == :timed_out
    expect tasks.limit_waits(1h, () => Feeds.read(:clock)) == :message(:tick(2))
  }
}

test "the operator stops the run only if the script says so" {
  sim.set_max_delay(0ms)
  with Cues = Script(), Feeds, Operator = Playback {} {
    expect tasks.limit_waits(48h, () => Operator.wait_for_stop()) == :timed_out
  }

  var script = Script()
  script.stop_after(400ms)
  with Cues = script, Feeds, Operator = Playback {} {
    start = Clock.monotonic()
    expect Operator.wait_for_stop() == :stop and Clock.monotonic() - start == 400ms
  }
}
