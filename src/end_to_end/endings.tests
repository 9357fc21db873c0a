// Worked examples of feeds that go down, and of runs that end early (R2, R11).
import server/scenarios
import ./machine { expect_run, feed_down, stopped }

test "a feed goes down, and a timed-out message is lost" with scenarios {
  expect_run(
    file: """
      starters H a
      starters A x
      timeout 300
      retries 1
      backoff 250
      shot 0 fail
      shot 0 put s1 5 H a 2
      shot 0 silence
      shot 900 put s2 6 H a 3
      shot 0 put s3 7 A x 3
      """,
    output: """
      SHOT s1 1 5 H a 2 2-0 a x
      PLAYER H a 2 +2
      PLAYER A x 0 -2
      FINAL 2-0
      FEED clock ended 0
      FEED shot down 3
      FEED sub ended 0
      """,
    exit_code: 1,
    stderr: feed_down,
  )
}

test "the clock going down ends the run" with scenarios {
  expect_run(
    file: """
      starters H a
      starters A x
      retries 0
      clock 300 tick 10
      clock 300 fail
      shot 0 put s1 10 H a 2
      shot 0 put s2 11 A x 3
      sub 0 silence
      """,
    output: """
      SHOT s1 1 10 H a 2 2-0 a x
      HELD shot s2
      PLAYER H a 2 +2
      PLAYER A x 0 -2
      FINAL 2-0
      FEED clock down 1
      FEED shot ended 0
      FEED sub stopped 0
      """,
    exit_code: 1,
    stderr: feed_down,
  )
}

test "the stop leaves events held" with scenarios {
  expect_run(
    file: """
      starters H a
      starters A x
      buffer 1
      stop 400
      clock 0 silence
      shot 0 put s1 0 H a 2
      """,
    output: """
      HELD shot s1
      PLAYER H a 0 0
      PLAYER A x 0 0
      FINAL 0-0
      FEED clock stopped 0
      FEED shot stopped 0
      FEED sub ended 0
      """,
    exit_code: 3,
    stderr: stopped,
  )
}

test "a feed that's down has its events released or held like any other" with scenarios {
  expect_run(
    file: """
      starters H a
      starters A x
      retries 0
      stop 900
      clock 400 tick 5
      clock 0 silence
      sub 0 put u2 7 H a b
      sub 0 put u10 7 H a b
      sub 0 put v 6 H a b
      sub 0 put w 4 A x y
      sub 0 fail
      shot 0 put z 9 H a 1
      """,
    output: """
      HELD shot z
      HELD sub v
      HELD sub u10
      HELD sub u2
      PLAYER H a 0 0
      PLAYER A x 0 0
      PLAYER A y 0 0
      FINAL 0-0
      FEED clock stopped 0
      FEED shot ended 0
      FEED sub down 1
      """,
    exit_code: 1,
    stderr: feed_down,
  )
}

test "a feed that's down or has ended sends none of its later steps" with scenarios {
  expect_run(
    file: """
      starters H a
      starters A x
      retries 0
      clock 400 tick 20
      sub 0 put u1 5 H a b
      sub 0 fail
      sub 0 void u1
      shot 0 put s1 10 H b 2
      shot 0 end
      shot 0 put s2 12 A x 3
      """,
    output: """
      SHOT s1 1 10 H b 2 2-0 b x
      PLAYER H a 0 0
      PLAYER H b 2 +2
      PLAYER A x 0 -2
      FINAL 2-0
      FEED clock ended 0
      FEED shot ended 0
      FEED sub down 1
      """,
    exit_code: 1,
    stderr: feed_down,
  )
}

test "a stopped run exits with 1 if a feed is down" with scenarios {
  expect_run(
    file: """
      starters H a
      starters A x
      retries 1
      stop 900
      timeout 5000
      clock 0 silence
      shot 0 fail
      shot 0 fail
      sub 0 fail
      sub 0 silence
      """,
    output: """
      PLAYER H a 0 0
      PLAYER A x 0 0
      FINAL 0-0
      FEED clock stopped 0
      FEED shot down 2
      FEED sub stopped 1
      """,
    exit_code: 1,
    stderr: feed_down,
  )
}
