import ./playback { Cues }

const starters = "starters H a\nstarters A x\n"

test "settings that are left out have their defaults" {
  scenario = parse(starters)
  expect scenario.capacity == 64 and not scenario.reports_minutes and scenario.order == :by_id
  expect scenario.policy == Policy { timeout: 2000ms, retries: 2, backoff: 100ms }
  with Cues = copy scenario.script { expect Cues.stop_time() == forever }
}

test "settings may stand anywhere, with any spacing and either line end" {
  scenario = parse(
    "\tbuffer  010000\r\n\r\n \t\n  #note caf\u{e9}\nstarters A e d c b a\nclock 0 end\ntimeout\t1 \n"
      + " order \tsent\r\n"
      + "retries 100\nbackoff 0\nreport\tminutes\nstop {"0".repeat(40)}86400000\nstarters H a B _ - 0"
  )

  expect scenario.starters == Lineups(["-", "0", "B", "_", "a"], ["a", "b", "c", "d", "e"])
  expect scenario.capacity == 10_000 and scenario.reports_minutes and scenario.order == :as_sent
  expect scenario.policy == Policy { timeout: 1ms, retries: 100, backoff: 0ms }
  with Cues = copy scenario.script { expect Cues.stop_time() == 24h }
}

test "each feed gets its own steps, in file order" {
  id = "i".repeat(32)
  scenario = parse(
    starters
      + "shot 1 put {id} 36000 A p 3\nsub 2 put u 0 H a b\nclock 3 tick 007\n"
      + "shot 4 void s\nsub 5 void u\nclock 6 fail\nclock 7 silence\nclock 8 end\n"
  )

  shot = Event { time: 36_000, id, play: Shot { team: :away, player: "p", points: 3 } }

  substitution = Event {
    time: 0,
    id: "u",
    play: Move.substitution(Substitution { team: :home, leaving: "a", entering: "b" }),
  }

  with Cues = copy scenario.script {
    expect Cues.next_step(:shot) == Step { delay: 1ms, outcome: :message(:shot(:put(shot))) }
    expect Cues.next_step(:sub) == Step { delay: 2ms, outcome: :message(:move(:put(substitution))) }
    expect Cues.next_step(:clock) == Step { delay: 3ms, outcome: :message(:tick(7)) }
    expect Cues.next_step(:shot) == Step { delay: 4ms, outcome: :message(:shot(:void("s"))) }
    expect Cues.next_step(:sub) == Step { delay: 5ms, outcome: :message(:move(:void("u"))) }
    expect Cues.next_step(:clock) == Step { delay: 6ms, outcome: :failure }
    expect Cues.next_step(:clock) == Step { delay: 7ms, outcome: :silence }
    expect Cues.next_step(:clock) == Step { delay: 8ms, outcome: :message(:end) }
  }
}

const bad_settings: List<Text> = [
  "Buffer 1",
  "buffer",
  "buffer 1 2",
  "buffer 0",
  "buffer 10001",
  "buffer +1",
  "buffer 1 # note",
  "retries 101",
  "retries -0",
  "timeout 0",
  "timeout 86400001",
  "backoff 1.0",
  "stop 1_0",
  "stop 99999999999999999999",
  "report",
  "report Minutes",
  "report points",
  "report minutes minutes",
  "report 0 end",
  "order",
  "order id",
  "order Sent",
  "order sent sent",
  "order 0 end",
  "starters",
  "starters H",
  "starters h a",
  "starters H a a",
  "starters H a b c d e f",
  "starters H a,b",
  "starters H caf\u{e9}",
  "\u{feff}buffer 1",
  "buffer\u{b}1",
  "buffer 1\r\r",
  "\u{c}",
]

const bad_steps: List<Text> = [
  "clock",
  "clock 0",
  "ball 0 end",
  "clock x end",
  "clock 86400001 silence",
  "clock 0 end now",
  "clock 0 tick",
  "clock 0 tick 36001",
  "shot 0 tick 1",
  "clock 0 void s",
  "shot 0 void",
  "clock 0 put s 1 H a 2",
  "shot 0 put s 1 H a 4",
  "shot 0 put s 1 H a b",
  "shot 0 put s 1 X a 2",
  "shot 0 put s 1 H a",
  "sub 0 put u 36001 H a b",
  "sub 0 put u 1 H a b c",
  "sub 0 put u 1 H a b!",
  "sub 0 floor f 1 H",
  "sub 0 floor f 1 H a b a",
  "sub 0 floor f 1 H a b c d e f",
  "sub 0 floor f 1 H a,b",
  "sub 0 floor f 1 X a",
  "sub 0 floor f 36001 H a",
  "sub 0 floor f! 1 H a",
  "shot 0 floor f 1 H a",
  "clock 0 floor f 1 H a",
  "sub 0 void {"u".repeat(33)}",
]

test "the first bad line is named, counting comments and blank lines" {
  line = each(bad_settings + bad_steps)
  expect parse("# note\n\nclock 0 end\n{line}\n{starters}bad\n") fails Malformed.line(4)
}

test "a setting can't be repeated" {
  line = each(
    "starters H a",
    "starters A x",
    "buffer 1",
    "timeout 1",
    "retries 1",
    "backoff 1",
    "stop 1",
    "report minutes",
    "order sent",
  )
  expect parse("{line}\n{line}\n") fails Malformed.line(2)
}

test "a CR alone ends no line" {
  expect parse("starters H a\nstarters A x\r") fails Malformed.line(2)
}

test "both teams need starters, and as many" {
  expect parse(
    each("", "starters H a", "starters A x", "starters H a b\nstarters A x")
  ) fails Malformed.starters
}
