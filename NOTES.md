# Notes

## Open questions about the spec
1. Should P6's limit of 100,000 events be lower on a loaded machine, or on two cores? The ticket
   allows a lower limit only for one core, so it stands. But a full book of floor checks, each with
   five new long names, can still pass 500 ms there. README.md's "Speed" has the figures.

## Rules that must always hold
1. No event is lost while it waits for the clock, and none is shown before the clock reaches it (P1).
2. A substitution swaps exactly one player on the floor for one who isn't, or changes nothing (P2).
3. The box score adds up: a team's score is the sum of its shots and of its players' points, and
   the plus-minus values cancel out (P3).
4. If I keep each shot's last log line, I have the true game, and I'm never sent a revision that
   changes nothing (P4, R9).
5. A full buffer pauses its feed and drops nothing, so the speed of the feeds never changes the
   summary (P5).
6. A silent feed never holds up another, and when the run ends I get my summary at once, if the book
   has up to 100,000 events (25,000 on one core) and I'm reading the output, however many steps are
   left (P6). No call outlives the run, even if nobody is reading the log (R11).
7. The summary tells the same game as the log: if I add up the rows, I get its score and each
   player's figures (R8, R12).
8. Full buffers never leave a run with no feed to call (R7).
9. After a floor check that takes effect, that team's lineup depends on nothing earlier in game
   order (P7).
10. A team's `UNIT` times add up to the game's length, and their FOR and AGAINST to the final score
    (P8).
11. Each player's time and plus-minus are what I get by adding up the units that they're in (P9).
12. With `order sent`, what the IDs are called never changes a score, a lineup or anyone's figures
    (P10).
13. A file without `order sent` gives the same answer as before there was such a setting, except
    where R13 has changed (P11).
14. However I stop a run, short of killing it, I get one whole summary, and it agrees with the log
    (R11, R16).
15. Taking a refused event out of the final book changes nothing in the summary but its `SKIPPED`
    line (P12).

## Other rules that a user would notice
- An argument that starts with `-`, even `--help`, is the path of a file.
- Steps that are never used, and the MS of a `silence`, are checked like any others.
- The run starts, and `stop` counts from, when the whole file has been checked.
- A step whose MS is 0 answers at once, and so never times out.
- A second signal ends the program by that signal, so a shell reports 130, 143 or 129. It prints no
  message, and the output may stop in the middle of a line.
- Under `nohup`, SIGHUP stays ignored. SIGINT stops a run even if a script started it with `&`.
- A slow reader of standard output delays the summary and the exit, but never makes a call time out.
