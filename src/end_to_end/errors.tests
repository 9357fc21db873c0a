// A wrong command line, a bad file, and output that can't be written.
import server/scenarios { run_command, start_command }
import ./machine { on_machine, on_machine_with }

fn expect_refusal(arguments: Str, exit_code: Int, message: Str) {
  outcome = run_command(arguments)
  expect outcome.exit_code == exit_code and outcome.stdout == ""
  expect outcome.stderr.contains(message)
}

test "a wrong command line or a bad file prints nothing" with scenarios {
  file = "starters H a\nstarters A x\n# too many points\nshot 0 put s1 10 H a 4\n"
  on_machine_with([("g.txt", file.bytes), ("--help", "")], () => {
    expect_refusal("", 2, "usage")
    expect_refusal("g.txt g.txt", 2, "usage")
    expect_refusal("absent.txt", 4, "cannot read")
    expect_refusal("g.txt", 5, "malformed line 4")
    expect_refusal("--help", 5, "malformed starters")
  })
}

test "a second argument is refused, even if both are good files" with scenarios {
  on_machine("starters H a\nstarters A x\n", () => expect_refusal("g.txt g.txt", 2, "usage"))
}

test "teams of different sizes are refused before any shot is printed" with scenarios {
  file = "starters H a b\nstarters A x\nshot 0 put s1 10 H a 2\n"
  on_machine(file, () => expect_refusal("g.txt", 5, "malformed starters"))
}

test "a floor check's names are distinct, and minutes are asked for once" with scenarios {
  (file, message) = each(
    (
      "starters H a b\nstarters A x y\nsub 0 floor f1 10 H a b c\nsub 0 floor f2 20 H c c\n",
      "malformed line 4",
    ),
    (
      "report minutes\nstarters H a\nstarters A x\nsub 0 floor f1 10 H b\nreport minutes\n",
      "malformed line 5",
    ),
  )

  on_machine(file, () => expect_refusal("g.txt", 5, message))
}

test "order takes only the word sent, and only once" with scenarios {
  (file, message) = each(
    ("starters H a\nstarters A x\norder id\n", "malformed line 3"),
    ("order sent\nstarters H a\nstarters A x\norder sent\n", "malformed line 4"),
  )

  on_machine(file, () => expect_refusal("g.txt", 5, message))
}

test "output that can't be written ends the run at once" with scenarios {
  on_machine("starters H a\nstarters A x\nshot 300 put s 1 H a 2\nsub 0 silence\n", () => {
    process = start_command("g.txt")
    process.close_output()
    expect process.wait_for_exit(800ms) == 6
    expect process.stderr().contains("cannot write")
  })
}
