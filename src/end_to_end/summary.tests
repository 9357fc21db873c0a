// Worked examples of the order of the summary's lines.
import server/scenarios
import ./machine { expect_run, stopped }

test "the summary has its eight kinds of line in order" with scenarios {
  expect_run(
    file: """
      starters H a
      starters A x
      report minutes
      stop 900
      timeout 5000
      clock 0 tick 100
      clock 0 silence
      shot 400 put s1 50 A y 3
      shot 0 put s2 101 H a 2
      sub 0 put u1 20 H q r
      sub 0 floor f1 40 A y
      sub 0 floor f2 30 H b
      sub 0 put u2 200 A y x
      """,
    output: """
      SHOT s1 1 50 A y 3 0-3 b y
      HELD shot s2
      HELD sub u2
      SKIPPED u1
      CHANGED f2 30 H a b
      CHANGED f1 40 A x y
      PLAYER H a 0 0
      PLAYER H b 0 -3
      PLAYER A x 0 0
      PLAYER A y 3 +3
      TIME H a 0:30
      TIME H b 1:10
      TIME A x 0:40
      TIME A y 1:00
      UNIT H b 1:10 0 3
      UNIT H a 0:30 0 0
      UNIT A y 1:00 3 0
      UNIT A x 0:40 0 0
      FINAL 0-3
      FEED clock stopped 0
      FEED shot ended 0
      FEED sub ended 0
      """,
    exit_code: 3,
    stderr: stopped,
  )
}

test "capitals come first among players, and among units that played as long" with scenarios {
  expect_run(
    file: """
      starters H b
      starters A x
      report minutes
      clock 0 tick 60
      shot 400 put s1 10 H b 2
      shot 0 put s2 40 A x 3
      shot 0 put s2 5 A x 3
      sub 0 put u1 30 H b B
      """,
    output: """
      SHOT s1 1 10 H b 2 2-0 b x
      SHOT s2 1 40 A x 3 2-3 B x
      REVISE s2 2 5 A x 3 0-3 b x
      REVISE s1 2 10 H b 2 2-3 b x
      PLAYER H B 0 0
      PLAYER H b 2 -1
      PLAYER A x 3 +1
      TIME H B 0:30
      TIME H b 0:30
      TIME A x 1:00
      UNIT H B 0:30 0 0
      UNIT H b 0:30 2 3
      UNIT A x 1:00 3 2
      FINAL 2-3
      FEED clock ended 0
      FEED shot ended 0
      FEED sub ended 0
      """,
  )
}
