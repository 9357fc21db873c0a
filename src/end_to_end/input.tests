// Odd paths and files that are accepted. Those that aren't are in errors.tests.
import server/scenarios { CommandResult, run_command }
import ./machine { expect_run, on_machine_with }

test "spacing and leading zeros are ignored, and teams and feeds have their own names"
    with scenarios {
  expect_run(
    file: "# each team has an a, and each feed an e1\r\nstarters\tH a\r\nstarters A  a\r\n\r\n"
      + "clock 400 tick 020\r\nshot 0 put e1 010 H a 02\r\nshot 0 put e2 20 A a 3\r\n"
      + "sub 0 put e1 15 A a b",
    output: """
      SHOT e1 1 10 H a 2 2-0 a a
      SHOT e2 1 20 A a 3 2-3 a b off
      PLAYER H a 2 -1
      PLAYER A a 3 -2
      PLAYER A b 0 +3
      FINAL 2-3
      FEED clock ended 0
      FEED shot ended 0
      FEED sub ended 0
      """,
  )
}

test "--help is the path of a file" with scenarios {
  output = """
    PLAYER H a 0 0
    PLAYER A x 0 0
    TIME H a 0:00
    TIME A x 0:00
    FINAL 0-0
    FEED clock ended 0
    FEED shot ended 0
    FEED sub ended 0
    """
  on_machine_with([("--help", "starters H a\nstarters A x\nreport minutes\n")], () => {
    expect run_command("--help") == CommandResult { exit_code: 0, stdout: "{output}\n" }
  })
}
