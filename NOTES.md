# Notes

## Rules that must always hold
1. No event is lost while it waits for the clock, and none is shown before the clock reaches it
   (P1).
2. If I keep each shot's last log line, I have the true game, and I'm never sent a revision that
   changes nothing (P4, R9).
3. However I stop a run, short of killing it, I get one whole summary, and it tells the same game as
   the log. Adding up the rows gives its score and each player's figures, a team's score is the sum
   of its players' points, and the plus-minus values cancel out (P3, R8, R11, R12, R16).
4. The `UNIT` lines add up. A team's give the game's length and the final score, and a player's give
   their time and plus-minus (P8, P9).
5. A substitution swaps exactly one player on the floor for one who isn't, or changes nothing (P2).
6. After a floor check that takes effect, that team's lineup depends on nothing earlier in game
   order (P7).
7. Taking a refused event out of the final book changes nothing in the summary but its `SKIPPED`
   line (P12).
8. With `order sent`, what the IDs are called never changes a score, a lineup or anyone's figures
   (P10).
9. A full buffer pauses its feed, drops nothing, and never leaves a run with no feed to call. So the
   speed of the feeds never changes the summary (P5, R7).
10. A silent feed never holds up another, and no call outlives the run, even if nobody is reading
    the log (P6, R11).
11. When the run ends I get my summary at once, however many steps are left, if the book has up to
    100,000 events (25,000 on one core) and I'm reading the output (P6).

## Other rules that a user would notice
- Steps that are never used, and the MS of a `silence`, are checked like any others.
- The run starts, and `stop` counts from, when the whole file has been checked.
- A step whose MS is 0 answers at once, and so never times out.
- A second signal ends the program by that signal, so a shell reports 130, 143 or 129. It prints no
  message, and the output may stop in the middle of a line.
- Under `nohup`, SIGHUP stays ignored. SIGINT stops a run even if a script started it with `&`.
- A slow reader of standard output delays the summary and the exit, but never makes a call time out.
