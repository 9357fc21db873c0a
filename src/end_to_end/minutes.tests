// Worked examples of `report minutes`: the game's length, and the units (R13, R14).
import server/scenarios
import ./machine { expect_run }

test "minutes run to the highest tick, and add up a lineup's spells" with scenarios {
  expect_run(
    file: """
      starters H a b
      starters A x y
      report minutes
      clock 400 tick 720
      clock 0 tick 100
      shot 0 put s1 30 H a 2
      shot 0 put s2 100 A x 3
      shot 0 put s3 200 H z 1
      shot 0 put s4 700 A y 2
      sub 0 put u1 67 H a c
      sub 0 put u2 600 H c a
      """,
    output: """
      SHOT s1 1 30 H a 2 2-0 a,b x,y
      SHOT s2 1 100 A x 3 2-3 b,c x,y
      SHOT s3 1 200 H z 1 3-3 b,c x,y off
      SHOT s4 1 700 A y 2 3-5 a,b x,y
      PLAYER H a 2 0
      PLAYER H b 0 -2
      PLAYER H c 0 -2
      PLAYER H z 1 0
      PLAYER A x 3 +2
      PLAYER A y 2 +2
      TIME H a 3:07
      TIME H b 12:00
      TIME H c 8:53
      TIME H z 0:00
      TIME A x 12:00
      TIME A y 12:00
      UNIT H b,c 8:53 1 3
      UNIT H a,b 3:07 2 2
      UNIT A x,y 12:00 5 3
      FINAL 3-5
      FEED clock ended 0
      FEED shot ended 0
      FEED sub ended 0
      """,
  )
}

test "a game of no length has times, but no units" with scenarios {
  expect_run(
    file: """
      starters H a
      starters A x
      report minutes
      """,
    output: """
      PLAYER H a 0 0
      PLAYER A x 0 0
      TIME H a 0:00
      TIME A x 0:00
      FINAL 0-0
      FEED clock ended 0
      FEED shot ended 0
      FEED sub ended 0
      """,
  )
}

test "a lineup that was only on for a miss is a unit" with scenarios {
  expect_run(
    file: """
      starters H a
      starters A x
      clock 400 tick 36000
      shot 0 put s1 0 A x 0
      sub 0 floor f1 0 H b
      sub 0 floor f2 36000 A y
      report minutes
      """,
    output: """
      SHOT s1 1 0 A x 0 0-0 a x
      CHANGED f1 0 H a b
      CHANGED f2 36000 A x y
      PLAYER H a 0 0
      PLAYER H b 0 0
      PLAYER A x 0 0
      PLAYER A y 0 0
      TIME H a 0:00
      TIME H b 600:00
      TIME A x 600:00
      TIME A y 0:00
      UNIT H b 600:00 0 0
      UNIT H a 0:00 0 0
      UNIT A x 600:00 0 0
      FINAL 0-0
      FEED clock ended 0
      FEED shot ended 0
      FEED sub ended 0
      """,
  )
}

test "refused events add no time, and a lineup that lasts no time is no unit" with scenarios {
  expect_run(
    file: """
      starters H a
      starters A x
      report minutes
      clock 400 end
      shot 0 put s1 60 H a 2
      shot 0 put s2 61 H c 3
      sub 0 floor f1 60 H c
      sub 0 put u1 60 H a b
      sub 0 floor f2 120 A y z
      sub 0 put u2 120 A y z
      """,
    output: """
      SHOT s1 1 60 H a 2 2-0 a x
      SHOT s2 1 61 H c 3 5-0 c x
      SKIPPED u2
      SKIPPED f2
      CHANGED f1 60 H b c
      PLAYER H a 2 +2
      PLAYER H b 0 0
      PLAYER H c 3 +3
      PLAYER A x 0 -5
      TIME H a 1:00
      TIME H b 0:00
      TIME H c 0:01
      TIME A x 1:01
      UNIT H a 1:00 2 0
      UNIT H c 0:01 3 0
      UNIT A x 1:01 0 5
      FINAL 5-0
      FEED clock ended 0
      FEED shot ended 0
      FEED sub ended 0
      """,
  )
}

test "a refused substitution doesn't lengthen the game" with scenarios {
  expect_run(
    file: """
      starters H a
      starters A x
      report minutes
      clock 0 tick 2880
      sub 0 put u 28000 H q r
      """,
    output: """
      SKIPPED u
      PLAYER H a 0 0
      PLAYER A x 0 0
      TIME H a 48:00
      TIME A x 48:00
      UNIT H a 48:00 0 0
      UNIT A x 48:00 0 0
      FINAL 0-0
      FEED clock ended 0
      FEED shot ended 0
      FEED sub ended 0
      """,
  )
}

test "with order sent, a refused floor check doesn't lengthen the game" with scenarios {
  expect_run(
    file: """
      starters H a
      starters A x
      report minutes
      order sent
      clock 0 tick 60
      shot 400 put s1 90 A x 0
      sub 0 put u1 70 H a b
      sub 0 floor f1 36000 A y z
      """,
    output: """
      SHOT s1 1 90 A x 0 0-0 b x
      SKIPPED f1
      PLAYER H a 0 0
      PLAYER H b 0 0
      PLAYER A x 0 0
      TIME H a 1:10
      TIME H b 0:20
      TIME A x 1:30
      UNIT H a 1:10 0 0
      UNIT H b 0:20 0 0
      UNIT A x 1:30 0 0
      FINAL 0-0
      FEED clock ended 0
      FEED shot ended 0
      FEED sub ended 0
      """,
  )
}

test "a floor check that only confirms the lineup lengthens the game" with scenarios {
  expect_run(
    file: """
      starters H a
      starters A x
      report minutes
      clock 0 tick 60
      sub 0 put u1 80 H q r
      sub 0 floor f1 100 A x
      sub 0 put u2 500 A x x
      """,
    output: """
      SKIPPED u1
      SKIPPED u2
      PLAYER H a 0 0
      PLAYER A x 0 0
      TIME H a 1:40
      TIME A x 1:40
      UNIT H a 1:40 0 0
      UNIT A x 1:40 0 0
      FINAL 0-0
      FEED clock ended 0
      FEED shot ended 0
      FEED sub ended 0
      """,
  )
}

test "a substitution lengthens the game once a late one lets it take effect" with scenarios {
  expect_run(
    file: """
      starters H a
      starters A x
      report minutes
      clock 0 tick 60
      sub 400 put u2 200 H b c
      sub 0 put u1 30 H a b
      """,
    output: """
      PLAYER H a 0 0
      PLAYER H b 0 0
      PLAYER H c 0 0
      PLAYER A x 0 0
      TIME H a 0:30
      TIME H b 2:50
      TIME H c 0:00
      TIME A x 3:20
      UNIT H b 2:50 0 0
      UNIT H a 0:30 0 0
      UNIT A x 3:20 0 0
      FINAL 0-0
      FEED clock ended 0
      FEED shot ended 0
      FEED sub ended 0
      """,
  )
}

test "a substitution stops lengthening the game once a void has it refused" with scenarios {
  expect_run(
    file: """
      starters H a
      starters A x
      report minutes
      sub 400 put u1 30 H a b
      sub 0 put u2 200 H b c
      sub 0 void u1
      """,
    output: """
      SKIPPED u2
      PLAYER H a 0 0
      PLAYER A x 0 0
      TIME H a 0:00
      TIME A x 0:00
      FINAL 0-0
      FEED clock ended 0
      FEED shot ended 0
      FEED sub ended 0
      """,
  )
}
