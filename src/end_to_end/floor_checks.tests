// Worked examples of floor checks (R4, R8).
import server/scenarios
import ./machine { expect_run, stopped }

test "a floor check mends the lineup, and the summary says what it changed" with scenarios {
  expect_run(
    file: """
      starters H a b
      starters A x y
      shot 300 put s1 10 H a 2
      shot 0 put s2 30 H c 3
      shot 0 put s3 50 H d 2
      sub 700 put u2 40 H c d
      sub 0 floor q1 20 H c b
      sub 0 floor q2 20 A y x
      sub 0 put u1 5 H b e
      """,
    output: """
      SHOT s1 1 10 H a 2 2-0 a,b x,y
      SHOT s2 1 30 H c 3 5-0 a,b x,y off
      SHOT s3 1 50 H d 2 7-0 a,b x,y off
      REVISE s2 2 30 H c 3 5-0 b,c x,y
      REVISE s3 2 50 H d 2 7-0 b,d x,y
      REVISE s1 2 10 H a 2 2-0 a,e x,y
      CHANGED q1 20 H a,e b,c
      PLAYER H a 2 +2
      PLAYER H b 0 +5
      PLAYER H c 3 +3
      PLAYER H d 2 +2
      PLAYER H e 0 +2
      PLAYER A x 0 -7
      PLAYER A y 0 -7
      FINAL 7-0
      FEED clock ended 0
      FEED shot ended 0
      FEED sub ended 0
      """,
  )
}

test "floor checks and substitutions replace each other, and what's gone adds no time"
    with scenarios {
  expect_run(
    file: """
      starters H a
      starters A x
      report minutes
      shot 300 put s1 20 A x 2
      sub 700 put u1 10 H a b
      sub 0 floor u1 10 H c
      sub 0 floor u1 10 H c
      sub 0 void u1
      sub 0 floor u2 900 A y
      sub 0 put u2 5 A x z
      sub 0 floor u3 800 H d
      sub 0 void u3
      """,
    output: """
      SHOT s1 1 20 A x 2 0-2 a x
      REVISE s1 2 20 A x 2 0-2 b x
      REVISE s1 3 20 A x 2 0-2 c x
      REVISE s1 4 20 A x 2 0-2 a x
      REVISE s1 5 20 A x 2 0-2 a z off
      PLAYER H a 0 -2
      PLAYER A x 2 0
      PLAYER A z 0 +2
      TIME H a 0:20
      TIME A x 0:05
      TIME A z 0:15
      UNIT H a 0:20 0 2
      UNIT A z 0:15 2 0
      UNIT A x 0:05 0 0
      FINAL 0-2
      FEED clock ended 0
      FEED shot ended 0
      FEED sub ended 0
      """,
  )
}

test "waiting floor checks are held among the substitutions, and add no time" with scenarios {
  expect_run(
    file: """
      starters H a
      starters A x
      report minutes
      buffer 2
      stop 900
      clock 0 tick 75
      clock 0 silence
      sub 300 floor f1 70 A y
      sub 0 put u1 90 H a b
      sub 0 floor f2 90 H c
      sub 0 void u1
      """,
    output: """
      HELD sub f2
      HELD sub u1
      CHANGED f1 70 A x y
      PLAYER H a 0 0
      PLAYER A x 0 0
      PLAYER A y 0 0
      TIME H a 1:15
      TIME A x 1:10
      TIME A y 0:05
      UNIT H a 1:15 0 0
      UNIT A x 1:10 0 0
      UNIT A y 0:05 0 0
      FINAL 0-0
      FEED clock stopped 0
      FEED shot ended 0
      FEED sub stopped 0
      """,
    exit_code: 3,
    stderr: stopped,
  )
}
