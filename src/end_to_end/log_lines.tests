// Worked examples of how shots and substitutions reach the log, and are revised (R3 to R10).
import server/scenarios
import ./machine { expect_run, stopped }

test "the clock releases both buffers together" with scenarios {
  expect_run(
    file: """
      starters H b a
      starters A x y
      clock 400 tick 30
      shot 0 put s2 20 A x 3
      shot 0 put s1 10 H a 2
      sub 0 put u1 15 H a c
      """,
    output: """
      SHOT s1 1 10 H a 2 2-0 a,b x,y
      SHOT s2 1 20 A x 3 2-3 b,c x,y
      PLAYER H a 2 +2
      PLAYER H b 0 -1
      PLAYER H c 0 -3
      PLAYER A x 3 +1
      PLAYER A y 0 +1
      FINAL 2-3
      FEED clock ended 0
      FEED shot ended 0
      FEED sub ended 0
      """,
  )
}

test "a correction revises the rows after it, and a repeat prints nothing" with scenarios {
  expect_run(
    file: """
      starters H a
      starters A x
      clock 0 tick 30
      shot 300 put s1 10 H a 2
      shot 0 put s2 20 A x 2
      shot 0 put s1 10 H a 3
      shot 0 put s1 10 H a 3
      """,
    output: """
      SHOT s1 1 10 H a 2 2-0 a x
      SHOT s2 1 20 A x 2 2-2 a x
      REVISE s1 2 10 H a 3 3-0 a x
      REVISE s2 2 20 A x 2 3-2 a x
      PLAYER H a 3 +1
      PLAYER A x 2 -1
      FINAL 3-2
      FEED clock ended 0
      FEED shot ended 0
      FEED sub ended 0
      """,
  )
}

test "a late substitution revises later shots, and a refused one is skipped" with scenarios {
  expect_run(
    file: """
      starters H a
      starters A x
      shot 300 put s1 10 H a 1
      shot 0 put s2 20 H a 2
      sub 700 put u1 10 H a c
      sub 0 put u2 15 A z y
      """,
    output: """
      SHOT s1 1 10 H a 1 1-0 a x
      SHOT s2 1 20 H a 2 3-0 a x
      REVISE s2 2 20 H a 2 3-0 c x off
      SKIPPED u2
      PLAYER H a 3 +1
      PLAYER H c 0 +2
      PLAYER A x 0 -3
      FINAL 3-0
      FEED clock ended 0
      FEED shot ended 0
      FEED sub ended 0
      """,
  )
}

test "a late substitution can put a shooter off the floor" with scenarios {
  expect_run(
    file: """
      starters H a
      starters A x
      clock 400 tick 10
      shot 0 put s1 10 H a 2
      shot 0 put s1 10 H a 3
      sub 800 put u1 9 H a c
      """,
    output: """
      SHOT s1 1 10 H a 3 3-0 a x
      REVISE s1 2 10 H a 3 3-0 c x off
      PLAYER H a 3 0
      PLAYER H c 0 +3
      PLAYER A x 0 -3
      FINAL 3-0
      FEED clock ended 0
      FEED shot ended 0
      FEED sub ended 0
      """,
  )
}

test "a full buffer delays a correction" with scenarios {
  expect_run(
    file: """
      starters H a
      starters A x
      buffer 1
      clock 400 tick 10
      shot 0 put s1 10 H a 2
      shot 0 put s1 10 H a 3
      """,
    output: """
      SHOT s1 1 10 H a 2 2-0 a x
      REVISE s1 2 10 H a 3 3-0 a x
      PLAYER H a 3 +3
      PLAYER A x 0 -3
      FINAL 3-0
      FEED clock ended 0
      FEED shot ended 0
      FEED sub ended 0
      """,
  )
}

test "waiting events are replaced and voided in silence" with scenarios {
  expect_run(
    file: """
      starters H a
      starters A x
      clock 400 end
      shot 0 put s1 10 H a 2
      shot 0 put s2 5 A x 2
      shot 0 put s1 10 H a 3
      shot 0 void s2
      shot 0 void s9
      """,
    output: """
      SHOT s1 1 10 H a 3 3-0 a x
      PLAYER H a 3 +3
      PLAYER A x 0 -3
      FINAL 3-0
      FEED clock ended 0
      FEED shot ended 0
      FEED sub ended 0
      """,
  )
}

test "a voided ID can be used again" with scenarios {
  expect_run(
    file: """
      starters H a
      starters A x
      shot 300 put s1 10 H a 2
      shot 0 put s2 20 A x 2
      shot 0 void s1
      shot 0 put s1 30 H a 2
      """,
    output: """
      SHOT s1 1 10 H a 2 2-0 a x
      SHOT s2 1 20 A x 2 2-2 a x
      VOID s1 2
      REVISE s2 2 20 A x 2 0-2 a x
      REVISE s1 3 30 H a 2 2-2 a x
      PLAYER H a 2 0
      PLAYER A x 2 0
      FINAL 2-2
      FEED clock ended 0
      FEED shot ended 0
      FEED sub ended 0
      """,
  )
}

test "an older version stays in force while a newer one waits" with scenarios {
  expect_run(
    file: """
      starters H a
      starters A x
      stop 800
      clock 0 tick 20
      clock 0 tick 5
      clock 0 silence
      shot 300 put s1 15 H a 2
      shot 0 put s1 25 H a 3
      """,
    output: """
      SHOT s1 1 15 H a 2 2-0 a x
      HELD shot s1
      PLAYER H a 2 +2
      PLAYER A x 0 -2
      FINAL 2-0
      FEED clock stopped 0
      FEED shot ended 0
      FEED sub ended 0
      """,
    exit_code: 3,
    stderr: stopped,
  )
}
