// These tests watch the calls that reach the outside, on a simulated clock.
import sim
import ./games
import ./playback { Cues, Playback }
import ./scenario

shared port Calls = CallBook { begin, end, spans, expect_end_with_run }

type CallOutcome = message | end | failure | stop | canceled

// Times are in milliseconds from the start of the run.
data Call { name: Text, began: Int, ended: Int, outcome: CallOutcome }

type CallBook { start: MonotonicTime, under_way: Map<Text, Int> = Map(), calls: List<Call> = [] }

fn CallBook.begin(edit self, name: Text) {
  expect not @under_way.has(name)  // R1
  @under_way[name] = (Clock.monotonic() - @start).ms()
}

fn CallBook.end(edit self, name: Text, outcome: CallOutcome) {
  began = @under_way.swap_remove(name) else panic("the call has begun")
  @calls.push(Call { name, began, ended: (Clock.monotonic() - @start).ms(), outcome })
}

fn CallBook.spans(self, name: Text) -> Text {
  @calls.filter(call => call.name == name).map(call => "{call.began}-{call.ended}").join(" ")
}

// When R11 says that the run ended, going only by how its calls did.
fn CallBook.run_end(self, retries: Int) -> Int? {
  var failures_in_a_row = Map<Text, Int>(), finished = Set<Text>()
  for call in @calls {
    edit failures = failures_in_a_row.get_or_insert(call.name, 0)
    failures = if call.outcome is :failure { failures + 1 } else { 0 }
    is_down = failures > retries
    if is_down or call.outcome is :end { finished.add(call.name) }
    if call.outcome is :stop or (is_down and call.name == "clock") or finished.size == 3 {
      return call.ended
    }
  }

  none
}

// R11, P6: the last call ends just when the run does.
fn CallBook.expect_end_with_run(self, retries: Int) {
  expect @under_way.is_empty()
  expect @calls.last()?.ended == @run_end(retries)
}

type Watcher {}

Watcher is Feeds {
  fn read(self, feed: Feed) -> Feeds.read {
    Calls.begin(feed.name)
    answer = Feeds.read(feed)
    Calls.end(feed.name, match answer {
      :message(:end) => :end
      :message(_) => :message
      :failed | :timed_out | :malformed => :failure
      :canceled => :canceled
    })

    answer
  }
}

Watcher is Operator {
  fn wait_for_stop(self) -> Operator.wait_for_stop {
    Calls.begin("operator")
    answer = Operator.wait_for_stop()
    Calls.end("operator", if answer is :stop { :stop } else { :canceled })
    answer
  }
}

data Timings { clock: Text, shot: Text, sub: Text, operator: Text, failures: List<Int>, end: Int }

fn timings(lines: [Str], write_time: Duration = 0s) -> Timings {
  watch("starters H a\nstarters A x\n{lines.join("\n")}", write_time)
}

// Each write of log lines takes `write_time`.
fn watch(file: Str, write_time: Duration) -> Timings {
  sim.set_max_delay(0ms)
  given = scenario.parse(file)
  var run = given.new_run()
  start = Clock.monotonic()
  with Calls = CallBook { start }, Cues = copy given.script, Feeds, Operator = Playback {} {
    with Feeds, Operator = Watcher {} { follow(edit run, _ => _ = tasks.sleep(write_time)) }
    Calls.expect_end_with_run(given.policy.retries)
    Timings {
      clock: Calls.spans("clock"),
      shot: Calls.spans("shot"),
      sub: Calls.spans("sub"),
      operator: Calls.spans("operator"),
      failures: Feed.all.map(feed => run.health(feed).failures),
      end: (Clock.monotonic() - start).ms(),
    }
  }
}

test "P6: a silent feed delays no other, and is retried after its deadline and a backoff" {
  seen = timings([
    "sub 0 silence", "sub 5000 end", "clock 300 tick 1", "shot 700 void s", "shot 700 end",
  ])
  expect seen.clock == "0-300 300-300" and seen.shot == "0-700 700-1400"
  expect seen.sub == "0-2000 2100-4100 4200-4200" and seen.failures == [0, 0, 2]
  expect seen.operator == "0-4200" and seen.end == 4200
}

test "P6: the stop cancels every call and pause at once, and none of them fails" {
  seen = timings(["stop 500", "backoff 9000", "clock 0 silence", "shot 100 fail", "sub 900 end"])
  expect seen.clock == "0-500" and seen.shot == "0-100" and seen.sub == "0-500"
  expect seen.failures == [0, 1, 0] and seen.end == 500
}

test "P6: the run ends as soon as the clock is down" {
  seen = timings(["retries 0", "clock 300 fail", "shot 0 silence", "sub 0 silence"])
  expect seen.shot == "0-300" and seen.sub == "0-300" and seen.operator == "0-300"
  expect seen.failures == [1, 0, 0] and seen.end == 300
}

test "a feed that's down is called no more, and the others go on" {
  seen = timings(["retries 1", "shot 0 fail", "shot 0 fail", "shot 0 end", "clock 900 end"])
  expect seen.shot == "0-0 100-100" and seen.end == 900
}

test "a full buffer holds back only its own feed, and no deadline runs meanwhile" {
  seen = timings([
    "buffer 1",
    "timeout 1000",
    "shot 0 put s 10 H a 2",
    "shot 800 end",
    "sub 300 end",
    "clock 900 tick 9",
    "clock 900 tick 10",
  ])

  expect seen.shot == "0-0 1800-2600" and seen.sub == "0-300" and seen.failures == [0, 0, 0]
}

test "slow output delays the next call, and makes none time out" {
  seen = timings(["shot 300 put s 10 H a 2", "sub 1000 end"], write_time: 5s)
  expect seen.shot == "0-300 5300-5300" and seen.sub == "0-1000" and seen.failures == [0, 0, 0]
}

test "R11: the run's end cancels every call and pause, though a write is waiting" {
  ending = each("stop 1000\nclock 0 silence", "clock 0 fail\nclock 200 fail")
  seen = timings(
    [
      "retries 1",
      "backoff 800",
      "clock 0 tick 10",
      ending,
      "shot 900 put s 10 H a 2",
      "sub 600 fail",
      "sub 0 silence",
    ],
    write_time: 5s,
  )

  expect seen.sub == "0-600" and seen.operator == "0-1000" and seen.clock.ends_with("-1000")
  expect seen.end == 5900
}

test "R11, P6: no call outlives any run, however slow its output" (seed: u64) {
  plan = games.either(seed, 20).troubled_plan(seed +% 1, spread: 5)
  _ = watch(plan.file(), write_time: each(0s, 700ms, 1m))
}
