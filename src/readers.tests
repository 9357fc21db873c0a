// These tests watch the calls that reach the outside, on a simulated clock.
import sim
import ./joiner { Joiner }
import ./playback { Cues, Playback }
import ./scenario

// Each call is noted as its name, and the milliseconds at which it began and ended.
shared port Calls = CallBook { begin, end, spans }

type CallBook { start: MonotonicTime, calls: List<(Text, Int, Int?)> = [] }

fn CallBook.begin(edit self, name: Text) -> Size {
  expect not @calls.any(call => call.0 == name and call.2 is none)  // R1
  @calls.push((name, (Clock.monotonic() - @start).ms(), none))
  @calls.size - 1
}

fn CallBook.end(edit self, index: Size) { @calls[index].2 = (Clock.monotonic() - @start).ms() }

fn CallBook.spans(self, name: Text) -> Text {
  expect @calls.all(call => call.2 is not none)  // P6: no call is left under way.
  @calls.filter(call => call.0 == name).map(call => "{call.1}-{call.2 else -1}").join(" ")
}

type Watcher {}

Watcher is Outside {
  fn read(self, feed: Feed) -> Outside.read {
    call = Calls.begin(feed.name)
    answer = Outside.read(feed)
    Calls.end(call)
    answer
  }

  fn wait_for_stop(self) -> Outside.wait_for_stop {
    call = Calls.begin("operator")
    answer = Outside.wait_for_stop()
    Calls.end(call)
    answer
  }
}

data Timings { clock: Text, shot: Text, sub: Text, operator: Text, failures: List<Int>, end: Int }

// Each write of log lines takes `write_time`.
fn timings(lines: [Str], write_time: Duration = 0s) -> Timings {
  sim.set_max_delay(0ms)
  given = scenario.parse("starters H a\nstarters A x\n{lines.join("\n")}")
  var run = Run(Joiner(given.starters, given.capacity), given.policy)
  start = Clock.monotonic()
  with Calls = CallBook { start }, Cues = copy given.script, Outside = Playback {} {
    with Outside = Watcher {} { follow(edit run, _ => _ = tasks.sleep(write_time)) }
    Timings {
      clock: Calls.spans("clock"),
      shot: Calls.spans("shot"),
      sub: Calls.spans("sub"),
      operator: Calls.spans("operator"),
      failures: Feed.all.map(feed => run.health(feed).failures),
      end: (Clock.monotonic() - start).ms(),
    }
  }
}

test "P6: a silent feed delays no other, and is retried after its deadline and a backoff" {
  seen = timings([
    "sub 0 silence", "sub 5000 end", "clock 300 tick 1", "shot 700 void s", "shot 700 end",
  ])
  expect seen.clock == "0-300 300-300" and seen.shot == "0-700 700-1400"
  expect seen.sub == "0-2000 2100-4100 4200-4200" and seen.failures == [0, 0, 2]
  expect seen.operator == "0-4200" and seen.end == 4200
}

test "P6: the stop cancels every call and pause at once, and none of them fails" {
  seen = timings(["stop 500", "backoff 9000", "clock 0 silence", "shot 100 fail", "sub 900 end"])
  expect seen.clock == "0-500" and seen.shot == "0-100" and seen.sub == "0-500"
  expect seen.failures == [0, 1, 0] and seen.end == 500
}

test "P6: the run ends as soon as the clock is down" {
  seen = timings(["retries 0", "clock 300 fail", "shot 0 silence", "sub 0 silence"])
  expect seen.shot == "0-300" and seen.sub == "0-300" and seen.operator == "0-300"
  expect seen.failures == [1, 0, 0] and seen.end == 300
}

test "a feed that's down is called no more, and the others go on" {
  seen = timings(["retries 1", "shot 0 fail", "shot 0 fail", "shot 0 end", "clock 900 end"])
  expect seen.shot == "0-0 100-100" and seen.end == 900
}

test "a full buffer holds back only its own feed, and no deadline runs meanwhile" {
  seen = timings([
    "buffer 1",
    "timeout 1000",
    "shot 0 put s 10 H a 2",
    "shot 800 end",
    "sub 300 end",
    "clock 900 tick 9",
    "clock 900 tick 10",
  ])

  expect seen.shot == "0-0 1800-2600" and seen.sub == "0-300" and seen.failures == [0, 0, 0]
}

test "slow output delays the next call, and makes none time out" {
  seen = timings(["shot 300 put s 10 H a 2", "sub 1000 end"], write_time: 5s)
  expect seen.shot == "0-300 5300-5300" and seen.sub == "0-1000" and seen.failures == [0, 0, 0]
}

test "R11: the run's end cancels every call and pause, though a write is waiting" {
  ending = each("stop 1000\nclock 0 silence", "clock 0 fail\nclock 200 fail")
  seen = timings(
    [
      "retries 1",
      "backoff 800",
      "clock 0 tick 10",
      ending,
      "shot 900 put s 10 H a 2",
      "sub 600 fail",
      "sub 0 silence",
    ],
    write_time: 5s,
  )

  expect seen.sub == "0-600" and seen.operator == "0-1000" and seen.clock.ends_with("-1000")
  expect seen.end == 5900
}
