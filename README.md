# Courtside feed joiner

Joins three live basketball feeds (clock, shots and substitutions) into one log that gives each
shot its running score and the players on the floor. A printed line never changes: a correction
adds a revision. A scenario file plays the feeds. SPEC.md has the formats and rules, and NOTES.md
what it leaves open.

## Running it

    stet build
    cat > tmp/game.txt <<'END'
    starters H a
    starters A x
    clock 400 tick 10
    shot 0 put s1 10 H a 3
    sub 800 put u1 9 H a c
    END
    tmp/main tmp/game.txt

This prints the shot after 400 ms, and its revision and the summary after 800 ms:

    SHOT s1 1 10 H a 3 3-0 a x
    REVISE s1 2 10 H a 3 3-0 c x off
    PLAYER H a 3 0
    PLAYER H c 0 +3
    PLAYER A x 0 -3
    FINAL 3-0
    FEED clock ended 0
    FEED shot ended 0
    FEED sub ended 0

## What's proved
- **P1, `buffer.release`:** each waiting event is either released or kept, and is released exactly
  when its T is at or below the watermark. What the watermark is, and what happens to the events
  afterward, is only tested.
- **P2, `lineup.substitute`:** a substitution is allowed exactly when OUT is on the floor and IN
  isn't, and then IN takes OUT's place. A refusal changes nothing. The lineup keeps its size, and
  its names stay distinct. Giving it the right team's lineup is only tested.
- **P3, `tally.tally`:** a team's score is the sum of its shots' points and of its players' points,
  and all plus-minus values sum to 0. Each player's own figures, the game order, and the running
  scores in the log are only tested.

## What's tested, or checked at run time
- Every log line is compared with a plain model of the spec, on generated messages.
- **P4 and P5** are tested against that model over whole runs, with generated delays, failures and
  capacities, and in varied orders of the tasks. A buffer's limit is also checked at run time.
- **P6,** deadlines, retries and pauses are tested on a simulated clock, and a stop on the real one.
- The file's format, the exit codes and the spec's examples have example tests.

## Speed
A message costs about as much as the stretch of the game that it changes, and a million shots in
order take under 3 s and 500 MB. The summary walks the whole book, so P6's 500 ms has a limit: a
million shots took 0.2 to 0.4 s, and 0.9 s when each was by a different player. The slowest case is
a substitution that changes the lineup at every later one, at about 7 ms for 15,000 of them.

## The code
`main` reads the `scenario`, whose script only `playback` may look into. That provides the port
`Outside` in `feeds`, where real devices would go. `readers` makes the calls, and `run` and
`health` decide when. `joiner` takes each message through a `buffer` into the `book`, which keeps a
`timeline` for each feed, and `log` words the rows that changed. `summary` prints the `tally`.
