// Worked examples of the order within a second, with and without `order sent` (R8, R15).
import server/scenarios
import ./machine { expect_run, stopped }

test "with order sent, a second's shots and substitutions go as they were sent" with scenarios {
  expect_run(
    file: """
      starters H a b
      starters A x y
      report minutes
      clock 400 tick 90
      shot 0 put s9 30 H a 1
      shot 0 put s10 30 H a 1
      shot 0 put s11 60 H d 2
      sub 0 put u9 30 H b c
      sub 0 put u10 30 H c d
      order sent
      """,
    output: """
      SHOT s9 1 30 H a 1 1-0 a,b x,y
      SHOT s10 1 30 H a 1 2-0 a,b x,y
      SHOT s11 1 60 H d 2 4-0 a,d x,y
      PLAYER H a 2 +4
      PLAYER H b 0 +2
      PLAYER H c 0 0
      PLAYER H d 2 +2
      PLAYER A x 0 -4
      PLAYER A y 0 -4
      TIME H a 1:30
      TIME H b 0:30
      TIME H c 0:00
      TIME H d 1:00
      TIME A x 1:30
      TIME A y 1:30
      UNIT H a,d 1:00 2 0
      UNIT H a,b 0:30 2 0
      UNIT A x,y 1:30 0 4
      FINAL 4-0
      FEED clock ended 0
      FEED shot ended 0
      FEED sub ended 0
      """,
  )
}

test "without order sent, a second's shots and substitutions go by ID" with scenarios {
  expect_run(
    file: """
      starters H a b
      starters A x y
      report minutes
      clock 400 tick 90
      shot 0 put s9 30 H a 1
      shot 0 put s10 30 H a 1
      shot 0 put s11 60 H d 2
      sub 0 put u9 30 H b c
      sub 0 put u10 30 H c d
      """,
    output: """
      SHOT s10 1 30 H a 1 1-0 a,b x,y
      SHOT s9 1 30 H a 1 2-0 a,b x,y
      SHOT s11 1 60 H d 2 4-0 a,c x,y off
      SKIPPED u10
      PLAYER H a 2 +4
      PLAYER H b 0 +2
      PLAYER H c 0 +2
      PLAYER H d 2 0
      PLAYER A x 0 -4
      PLAYER A y 0 -4
      TIME H a 1:30
      TIME H b 0:30
      TIME H c 1:00
      TIME H d 0:00
      TIME A x 1:30
      TIME A y 1:30
      UNIT H a,c 1:00 2 0
      UNIT H a,b 0:30 2 0
      UNIT A x,y 1:30 0 4
      FINAL 4-0
      FEED clock ended 0
      FEED shot ended 0
      FEED sub ended 0
      """,
  )
}

test "a correction keeps its turn, a void frees it, and a repeat prints nothing" with scenarios {
  expect_run(
    file: """
      order sent
      starters H a
      starters A x
      clock 0 tick 50
      shot 400 put s9 30 H a 0
      shot 0 put s10 30 H a 1
      shot 0 put s9 30 H a 1
      shot 0 put s9 30 H a 1
      shot 0 void s9
      shot 0 put s9 30 H a 1
      """,
    output: """
      SHOT s9 1 30 H a 0 0-0 a x
      SHOT s10 1 30 H a 1 1-0 a x
      REVISE s9 2 30 H a 1 1-0 a x
      REVISE s10 2 30 H a 1 2-0 a x
      VOID s9 3
      REVISE s10 3 30 H a 1 1-0 a x
      REVISE s9 4 30 H a 1 2-0 a x
      PLAYER H a 2 +2
      PLAYER A x 0 -2
      FINAL 2-0
      FEED clock ended 0
      FEED shot ended 0
      FEED sub ended 0
      """,
  )
}

test "a correction keeps its turn though it changes the time and team, and waits" with scenarios {
  expect_run(
    file: """
      order sent
      starters H a
      starters A x
      clock 0 tick 20
      clock 800 tick 30
      shot 400 put z 10 H a 2
      shot 0 put m 30 H a 1
      shot 0 put z 30 A x 3
      shot 0 put b 30 H a 1
      """,
    output: """
      SHOT z 1 10 H a 2 2-0 a x
      REVISE z 2 30 A x 3 0-3 a x
      SHOT m 1 30 H a 1 1-3 a x
      SHOT b 1 30 H a 1 2-3 a x
      PLAYER H a 2 -1
      PLAYER A x 3 +1
      FINAL 2-3
      FEED clock ended 0
      FEED shot ended 0
      FEED sub ended 0
      """,
  )
}

test "a correction keeps its turn though it changes the kind" with scenarios {
  expect_run(
    file: """
      order sent
      starters H a
      starters A x
      clock 0 tick 50
      sub 400 put u9 10 H a b
      sub 0 floor u8 10 H d
      sub 0 put u7 10 H a e
      sub 0 put u6 10 H q r
      sub 0 put u5 10 A q r
      sub 0 floor u9 10 H c
      shot 800 put s2 10 H a 2
      shot 0 put s1 11 H d 3
      """,
    output: """
      SHOT s2 1 10 H a 2 2-0 a x
      SHOT s1 1 11 H d 3 5-0 d x
      SKIPPED u6
      SKIPPED u5
      CHANGED u9 10 H e c
      CHANGED u8 10 H c d
      PLAYER H a 2 +2
      PLAYER H c 0 0
      PLAYER H d 3 +3
      PLAYER H e 0 0
      PLAYER A x 0 -5
      FINAL 5-0
      FEED clock ended 0
      FEED shot ended 0
      FEED sub ended 0
      """,
  )
}

test "HELD lines go by ID even with order sent" with scenarios {
  expect_run(
    file: """
      order sent
      starters H a
      starters A x
      stop 600
      clock 0 tick 5
      clock 0 silence
      shot 0 put s9 30 H a 1
      shot 0 put s10 30 H a 1
      sub 0 put u9 30 H a b
      sub 0 floor u10 30 H c
      """,
    output: """
      HELD shot s10
      HELD shot s9
      HELD sub u10
      HELD sub u9
      PLAYER H a 0 0
      PLAYER A x 0 0
      FINAL 0-0
      FEED clock stopped 0
      FEED shot ended 0
      FEED sub ended 0
      """,
    exit_code: 3,
    stderr: stopped,
  )
}

test "P5: a correction keeps its turn whether or not its event still waits" with scenarios {
  (tick_delay, capacity) = (each(0, 800), each(1, 64))
  expect_run(
    file: """
      order sent
      starters H a
      starters A x
      buffer {capacity}
      clock {tick_delay} tick 30
      sub 400 put u9 30 H a d
      sub 0 put u10 30 H b c
      sub 0 put u9 30 H a b
      """,
    output: """
      PLAYER H a 0 0
      PLAYER H b 0 0
      PLAYER H c 0 0
      PLAYER A x 0 0
      FINAL 0-0
      FEED clock ended 0
      FEED shot ended 0
      FEED sub ended 0
      """,
  )
}

test "a correction to a waiting substitution keeps its turn" with scenarios {
  expect_run(
    file: """
      starters H a
      starters A x
      order sent
      clock 800 tick 50
      sub 400 put u1 10 H a b
      sub 0 put u2 10 H b c
      sub 0 put u1 10 H a b
      """,
    output: """
      PLAYER H a 0 0
      PLAYER H b 0 0
      PLAYER H c 0 0
      PLAYER A x 0 0
      FINAL 0-0
      FEED clock ended 0
      FEED shot ended 0
      FEED sub ended 0
      """,
  )
}

test "a message that's lost to a timeout takes no turn" with scenarios {
  expect_run(
    file: """
      starters H a
      starters A x
      order sent
      timeout 300
      sub 600 put u1 30 H a b
      sub 0 put u2 30 H b c
      sub 0 put u1 30 H a b
      """,
    output: """
      SKIPPED u2
      PLAYER H a 0 0
      PLAYER H b 0 0
      PLAYER A x 0 0
      FINAL 0-0
      FEED clock ended 0
      FEED shot ended 0
      FEED sub ended 1
      """,
  )
}

test "voiding and resending mends the order after a timeout" with scenarios {
  expect_run(
    file: """
      starters H a
      starters A x
      order sent
      timeout 300
      sub 600 put u1 30 H a b
      sub 0 put u2 30 H b c
      sub 0 put u1 30 H a b
      sub 0 void u2
      sub 0 put u2 30 H b c
      """,
    output: """
      PLAYER H a 0 0
      PLAYER H b 0 0
      PLAYER H c 0 0
      PLAYER A x 0 0
      FINAL 0-0
      FEED clock ended 0
      FEED shot ended 0
      FEED sub ended 1
      """,
  )
}
