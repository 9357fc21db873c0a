# Courtside feed joiner

Joins three live basketball feeds (clock, shots and substitutions) into one log that gives each
shot its running score and the players on the floor. A printed line never changes: a correction
adds a revision. A scenario file plays the feeds. SPEC.md has the formats and rules, and NOTES.md
what it leaves open.

## Running it

    stet build
    cat > tmp/game.txt <<'END'
    starters H a
    starters A x
    clock 400 tick 10
    shot 0 put s1 10 H a 3
    sub 800 put u1 9 H a c
    END
    tmp/main tmp/game.txt

This prints the shot after 400 ms, and its revision and the summary after 800 ms:

    SHOT s1 1 10 H a 3 3-0 a x
    REVISE s1 2 10 H a 3 3-0 c x off
    PLAYER H a 3 0
    PLAYER H c 0 +3
    PLAYER A x 0 -3
    FINAL 3-0
    FEED clock ended 0
    FEED shot ended 0
    FEED sub ended 0

A floor check on the sub feed says who is on the floor from then on, which mends the rows after a
lost substitution. The setting `report minutes` adds each player's time and each lineup's figures.
Add these to that file:

    sub 0 floor q1 70 H d
    clock 0 tick 90
    report minutes

The summary then also has a `PLAYER` line for d, and these:

    CHANGED q1 70 H c d
    TIME H a 0:09
    TIME H c 1:01
    TIME H d 0:20
    TIME A x 1:30
    UNIT H c 1:01 3 0
    UNIT H d 0:20 0 0
    UNIT H a 0:09 0 0
    UNIT A x 1:30 0 3

The game lasts until the highest tick, or the last shot, substitution or floor check that counts. A
`SKIPPED` event doesn't count. But a mistyped T on one that does count, even a floor check that
only confirms the lineup, lengthens the game for everyone on the floor. Correct it or `void` it.

Within a second, events of one kind go by ID, so s10 comes before s9. With the setting `order sent`
they go in the order that their feed sent them:

    order sent
    shot 0 put s9 30 H a 0
    shot 0 put s10 30 H a 1
    shot 0 put s9 30 H a 1

Here s9 is the first free throw, since a correction keeps its turn, whether its event is in the book
or still waits for the clock. To move an event to the back of its second, `void` it and resend it.

Beware that a message lost to a timeout takes no turn. If it's sent again, it goes behind all that
came meanwhile, so a substitution that needed it may be `SKIPPED`. Only the count of failures in the
`FEED` line shows the loss. To mend the order, `void` and resend the events that should follow it.

Ctrl-C, SIGTERM or SIGHUP stops a run as the setting `stop` does, with the whole summary and exit 3.
If nobody is reading the output, a second signal, over 200 ms after the first, ends the program.

## What's proved
The proofs cover what happens to a message once the joiner has it, up to the rows and the figures.
Reading the file, passing on its settings and messages, and writing the answers as text are only
tested. The proofs don't rule out a panic or a hang, and they assume that a score fits in 64 bits.
They also rest on a check at run time of every answer: that its feed was being called and may send
such a message.

- **Waiting (P1, R3 to R6), in `buffer` and `joiner`.** Each waiting event is either released or
  kept, and is released exactly when its T is at or below the watermark. The watermark follows the
  clock's ticks and its end, and never falls. Nothing above it is in the book, and nothing at or
  below it still waits. Each message changes just the events that R5 and R6 say. An ID has at most
  one event in its feed's buffer and one in the book, and a buffer is in game order. All this
  holds for floor checks as it does for substitutions.
- **Room (P5's limit, R7), in `run`.** A buffer never holds more than its capacity. A call is
  granted only to a feed that has room and hasn't ended or gone down, and a run that isn't over
  always has such a feed. When a run is over (R11) is only tested.
- **Substitutions (P2), in `lineup`.** One is allowed exactly when OUT is on the floor for its team
  and IN isn't, and then IN takes OUT's place. A refusal changes nothing. The two lineups are always
  of one size, and sorted, with no name twice.
- **Floor checks (R8, P7), in `lineup`, `rules` and `changing_checks`.** One takes effect exactly when
  it names as many players as started, and the team's lineup is then those players. From there on,
  that lineup depends on nothing earlier. A check comes after the shots and substitutions of its
  second. The checks found for `CHANGED` are just those that changed who is on the floor, in game
  order, with just the players who left and came on.
- **Turns (R15, and part of P10 and P11), in `ordering` and `joiner`.** With `order sent`, an ID
  that's new or was voided gets a turn behind all the others of its feed, and a correction keeps its
  turn. Neither the clock nor the other feed changes a turn. In the book, events of one kind in one
  second go by turn with the setting, and by ID without it. That renaming the IDs changes no figure
  (P10), and that a file without the setting gives its old answer (P11), are only tested.
- **The rows (R8, part of R9), in `timeline`, `book` and `joiner`.** After each message, every
  shot's row has the score and the lineups that a walk of the whole book would give it. Every row
  that's new or changed is found, in game order. An exact repeat of a shot in the book prints
  nothing, and nor does voiding a shot that isn't in it. For any other message, it's only tested
  that each new or changed row is printed, and that no unchanged row is printed again.
- **The box score (P3, R12), in `tally` and `book`.** It takes every event of the book, in game
  order. It has just the players that R12 lists, each with the points and plus-minus that R12 gives
  them, and skips just the substitutions and floor checks that R8 refuses. A team's score is the sum
  of its shots' points and of its players' points, and all plus-minus values sum to 0.
- **The two agree.** The final score is the last row's, and each player's points and plus-minus are
  what you get by adding up the rows.
- **Minutes (R13, R14, P8, P9), in `joiner` and `minutes`.** The game's length is the greatest of 0,
  the highest tick, and the T of each shot, and of each substitution or floor check that takes
  effect, in the book. A team's units are just the lineups that played a second or are in a row,
  each with its seconds and its rows' points. Their times add up to the length, and their points to
  the final score. Adding up a player's units gives the seconds that R8 has them on the floor, and
  their plus-minus in the box score. Passing the length to the units, and each player's time to
  their line, is only tested.
- **Feeds (part of R2), in `run`.** A feed is down exactly when its count of failures in a row
  exceeds `retries`, and one that has ended or is down stays so. The counting is only tested.

## What's only tested
- **The log's text (R9, R10),** with its versions, `VOID` lines and `off` marks, is compared with a
  plain model of the spec after each generated message. The games have 1 to 5 starters a side,
  floor checks of 1 to 5 names, names and IDs of every allowed kind, and times from 0 to 36000.
  Each is played with and without `order sent`, here and in the whole runs below.
- **P4, and P5's same summary,** are tested against that model over whole runs, with generated
  delays, failures and capacities, with fast and slow output, and in varied orders of the tasks.
- **P10** is tested by playing a game again with its IDs swapped around. Nothing else in the log or
  the summary may differ. **P11** rests on the model and the earlier tickets' examples.
- **P12** is tested by playing a game again with a refused event voided, for each that it has.
- **The readers, the summary's text and the exit code.** Generated runs of the real `main` fail,
  time out, go down and are stopped. All their output and their exit code have to be what a second
  model works out from the scenario alone. Where happenings tie, it allows each order of them.
  This covers the order of the lines, and of the names in a `CHANGED` line.
- **P6,** deadlines, retries and pauses are tested on a simulated clock, and a stop on the real one.
  Generated runs check that the last call ends just when the run does, however slow the output. A
  script times the exit after 100,000 events with minutes, and takes the best of three runs. Another
  times each way that a run can end with 16 million steps left. slow/stop_margin.sh, which the gate
  doesn't run, times every stop on each kind of full book, and on one core at its limit.
- **Signals (R16).** Generated runs that are sent signals have to print what the model gives for a
  stop at that time, and the 200 ms are tested on a simulated clock. A script sends real signals
  before, during and after a run whose output isn't being read.
- **The file's format,** the exits 2, 4, 5 and 6, and the spec's and tickets' examples have tests.

## Speed
A message costs about as much as the stretch of the game that it changes, and a million shots in
order take 3 to 5 s and about 710 MB, or 780 MB with `order sent`. The slowest case is substitutions
that arrive in reverse game order, each changing the lineup at all the later ones: 5,000 take over
2 s, and the time grows with the square of their number.

The summary walks the whole book, so P6's 500 ms is promised up to 100,000 events, or **25,000 on
one core**. The slowest books that were found are all floor checks, each with five new players of
the longest names. At 100,000 that makes 90 MB of summary with minutes. These are the usual times
from the stop to the exit, on a virtual machine whose speed varied with its host's load:

| Floor checks | Four cores | Two cores | One core, with 25,000 |
|-|-|-|-|
| in game order | 0.15 to 0.45 s | 0.2 to 0.45 s | up to 0.2 s |
| in no order, for both teams | 0.2 to 0.55 s | 0.3 to 0.6 s | up to 0.3 s |

The low figures are from quiet spells, so a heavily loaded machine can still miss P6 on such a book.
With 100,000 shots the exit takes about 0.1 s at most. A stop also waits for the message in hand,
which adds about 1 s if it revises a million rows.

Unused steps cost the exit only the time that the system takes to reclaim their memory. For 8
million floor checks (3.4 GB) that's about 25 ms, or up to 0.25 s where Linux has no transparent
huge pages.

Each real wait runs about 0.2 ms over, so 2,000 steps of 1 ms take about 2.4 s.

## The code
`main` reads the `scenario`, whose script only `playback` may look into. That provides the ports
`Feeds` and `Operator`, where real devices would go, and `signals` adds the operator's signals.
`readers` makes the calls and the writes, and `run` and `health` decide when to call. `joiner` has
`ordering` give each event its turn, and takes it through a `buffer` into the `book`, which keeps a
`timeline` for each feed. `log` words the rows that changed. `summary` prints the `tally`, in
the `roster`'s order, the `changing_checks`, and the `minutes`. In the code, a move
is a substitution or a floor check.

`rules` has R8, R12 and R13 in the spec's words, for the claims, and src/proofs/ has the lemmas. The
tests' models are model.tests and run_model.tests, and games.tests generates their input.
