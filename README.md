# Courtside feed joiner

This program is for a basketball statistician who gets three live feeds: the game clock, the shots
and the substitutions. It joins them into one log, in which each shot has the running score and the
players on the floor. At the end it prints a summary with each player's points and plus-minus, which
is how far their team outscored the other while they played.

Feeds can be late, fail, or correct what they sent. People act on the log as it appears, so the
program never changes a printed line, and prints a revision instead.

For now, the feeds are played from a text file, called a scenario. [SPEC.md](SPEC.md) gives its
format and the exact rules, and [NOTES.md](NOTES.md) has a few more.

## Running a game
Build the program, write a scenario, and pass its path. There are no options, so even `--help` is
taken as a path.

    stet build
    cat > tmp/game.txt <<'END'
    starters H ann
    starters A zoe
    clock 400 tick 10
    shot 0 put s1 10 H ann 3
    sub 800 put u1 9 H ann cat
    END
    tmp/main tmp/game.txt

The first two lines name the starters of the home (`H`) and away (`A`) teams, which can have up to
five each. Every other line names a feed, how many real milliseconds it takes to answer, and what it
says. Game time, which SPEC.md calls T, is in seconds from the start of the game.

- After 400 ms, the clock says that the game has reached second 10.
- At once, the shot feed says that at second 10, ann scored 3 for the home team. The shot's ID is
  s1. It waits until the clock has reached its second.
- After 800 ms, the sub feed says that at second 9, ann was replaced by cat.

The program prints this:

    SHOT s1 1 10 H ann 3 3-0 ann zoe
    REVISE s1 2 10 H ann 3 3-0 cat zoe off
    PLAYER H ann 3 0
    PLAYER H cat 0 +3
    PLAYER A zoe 0 -3
    FINAL 3-0
    FEED clock ended 0
    FEED shot ended 0
    FEED sub ended 0

The `SHOT` line gives the ID, the line's version, the second, the team, the shooter, the points, the
score and both lineups. The late substitution then revises it, and `off` says that the shooter
wasn't on the floor. The rest is the summary. Each `FEED` line says how that feed finished, and how
many of the calls to it failed.

To correct an event, which is a shot or anything on the sub feed, the feed sends its ID again. To
withdraw one, it sends `void` and the ID, as in `shot 0 void s1`. A substitution that can't be made
is refused, and the summary lists it as `SKIPPED`.

Ctrl-C, SIGTERM or SIGHUP stops a run early, and you still get the whole summary. If nobody is
reading the output, a second signal, over 200 ms after the first, ends the program at once. The exit
code is 0 if all the feeds ended, 1 if one failed too often, and otherwise 3 if the run was stopped.

### Floor checks and minutes
A floor check says who is on the floor for a team from then on, which mends the log after a lost
substitution. The setting `report minutes` adds each player's time, and each lineup's time and
points for and against. This adds both to the game above:

    cat >> tmp/game.txt <<'END'
    sub 0 floor q1 70 H dee
    clock 0 tick 90
    report minutes
    END
    tmp/main tmp/game.txt

The output now also has these lines:

    CHANGED q1 70 H cat dee
    PLAYER H dee 0 0
    TIME H ann 0:09
    TIME H cat 1:01
    TIME H dee 0:20
    TIME A zoe 1:30
    UNIT H cat 1:01 3 0
    UNIT H dee 0:20 0 0
    UNIT H ann 0:09 0 0
    UNIT A zoe 1:30 0 3

**Beware of a mistyped T.** The game lasts until the clock's highest tick, or until the last event
that wasn't refused if that's later. So a T that's too high lengthens the game for everyone on the
floor, even on a floor check that only confirms the lineup. Correct that event or void it.

### The order within a second
Within one second, shots come first, then substitutions, and then floor checks. Events of one kind
go by ID, compared as text, so s10 comes before s9. With the setting `order sent`, they go in the
order that their feed sent them:

    cat > tmp/free_throws.txt <<'END'
    starters H ann
    starters A zoe
    order sent
    clock 400 tick 30
    shot 0 put s9 30 H ann 0
    shot 0 put s10 30 H ann 1
    shot 0 put s9 30 H ann 1
    END
    tmp/main tmp/free_throws.txt

A correction keeps its event's turn, so s9 is still the first free throw, and the output begins:

    SHOT s9 1 30 H ann 1 1-0 ann zoe
    SHOT s10 1 30 H ann 1 2-0 ann zoe

To move an event behind the others of its kind in that second, void it and send it again.

**Beware of a message that's lost to a timeout.** It takes no turn. If it's sent again, it goes
behind all that came meanwhile, so a substitution that needed it may be `SKIPPED`. Only the count of
failures in the `FEED` line shows the loss. To mend the order, void and resend the events that
should follow it.

## What is proved
The compiler proves these statements for every game. They cover the work between a message's arrival
and the numbers and names that are then printed.

- No event is lost while it waits for the clock. None counts before the clock reaches it, and none
  waits after that. A correction or a void replaces or withdraws just the event with its ID.
- No more of a feed's events wait than the `buffer` setting allows, and a run that isn't over always
  has a feed that it may call.
- Events count in the order that's described above. With `order sent`, a new or voided ID takes the
  last turn, and a correction keeps the one that it had.
- A substitution is made exactly when the one player is on the floor and the other isn't. A floor
  check is accepted exactly when it names as many players as started, and nothing earlier then
  affects that team's lineup. A refused event changes no lineup.
- After each message, every shot has the score and the lineups that a replay of the whole game would
  give it. An exact repeat of a shot that already counts prints nothing.
- The summary's players, points and plus-minus follow the spec, and agree with the shots' scores and
  lineups. Just the refused events are found for `SKIPPED`, and just the floor checks that changed a
  lineup for `CHANGED`.
- The game's length, and each lineup's time and points, follow the spec. A team's lineups add up to
  that length and to the final score, and a player's add up to their own time and plus-minus.
- A feed is given up on exactly when its count of failures in a row exceeds the `retries` setting.

The proofs don't rule out a crash or a hang, and they assume that a score fits in 64 bits. They also
rely on a check of every answer as the program runs: that its feed was being called, and may send
such a message.

## What is only tested
Most of these tests compare the program with a slow, plain model of the spec, on generated games.

- Reading the scenario, passing on its settings and messages, and the error messages and exit codes
  are only tested.
- So is the printing. That includes the versions, that each new or changed shot is printed and no
  other, the order of the summary, and passing on the game's length and each player's time.
- Timeouts, retries, counting failures, signals and when a run ends are tested on a simulated clock,
  with the tasks in varied orders. Scripts also try the built program with real signals, and time
  its exit.
- Tests check that each shot's last line gives the true game, and that the summary is the same
  however fast the feeds are, if they all end and none times out.
- Tests also check that voiding a refused event only removes its `SKIPPED` line, and that with
  `order sent`, renaming the IDs changes nothing else.

To run the proofs and the tests, use `stet prove --thorough` and `stet test --thorough --scripts`.

## Speed
A million shots in order take 3 to 5 s and up to 800 MB. The slowest input is substitutions that
arrive in reverse order, each changing the lineup at all the later ones. Then 5,000 take over 2 s,
and the time grows with the square of their number.

The program promises to exit within 500 ms of a run's end, if its output is being read and the game
has at most 100,000 events, or 25,000 on one core. With 100,000 shots, that takes about 0.1 s.

**A heavily loaded machine can miss that promise** on the slowest such games, which are all floor
checks of five new players. On two or four cores they took from 0.15 s when the machine was quiet to
0.6 s when it was busy. To time them on yours, which takes some minutes, run this after a build:

    (cd tmp && PROGRAM=./main ../slow/stop_margin.sh)

## The code
A message passes through these modules in src/, in this order:

| Modules | What they do |
|-|-|
| `main`, `scenario` | They read the file, start the run and end it. |
| `feeds`, `playback`, `signals` | `feeds` has the two ports where real devices would go. `playback` answers them from the scenario, and `signals` adds Ctrl-C. |
| `readers`, `run`, `health` | `readers` calls the feeds and writes the log, and the others decide when to call. |
| `joiner`, `ordering`, `buffer` | They give each event its turn, and hold it until the clock reaches it. |
| `book`, `timeline`, `lineup`, `log` | The book holds the events that count, in a timeline for each feed, and works out each shot's line for the log. |
| `summary`, `tally`, `roster`, `changing_checks`, `minutes` | They work out the summary and print it. |

`game` has the types that they share, and decides the order of events. In the code, a move is a
substitution or a floor check. Comments cite SPEC.md's rules and promises by number, as R8 or P6.

src/end_to_end/ has the tests of the whole program by subject, and test/ has the scripts.
games.tests generates games for the models, which are model.tests and run_model.tests. `rules`
restates the spec for the proofs, and src/proofs/ has their lemmas. The models and `rules` look like
copies of the code on purpose, so keep them apart from it.
