# Notes

## Open questions about the spec
- **Should a slow reader of the log pause the feeds?** It does: no new call is granted while lines
  are unwritten, but `stop` keeps counting. So a reader who stalls can get a stopped, partial game
  from a file that would have ended in time. The alternative is to keep reading the feeds, and hold
  any amount of unwritten lines in memory.
- **Up to what size does P6's 500 ms hold?** The book has no limit, but the summary and the exit take
  time in proportion to it, and a message that's being handled is finished first. So P6 is missed
  on a huge book (README.md, Speed). The alternative is a limit on the book.
- **Do thousands of late substitutions have to be quick?** Each is judged by walking the later ones
  (R8), so in reverse game order they take quadratic time, even if nothing is printed. The spec sets
  no speed. An index by player would help most such files, but not all.
- **Is a byte that isn't ASCII allowed in a comment?** The file "is ASCII text", but comment lines
  "are ignored". A comment may hold any bytes. Anywhere else, such a byte makes its line malformed.
- **Is a CR at the very end of the file a line end?** No: only LF and CRLF are, so that CR is part
  of the line's last field.
- **What if standard output can't be written?** The spec gives no exit for it. The run ends at that
  write, standard error holds `cannot write`, and the exit is 6.

## Rules that must always hold
1. No event is lost while it waits for the clock, and none is shown before the clock reaches it (P1).
2. A substitution swaps exactly one player on the floor for one who isn't, or changes nothing (P2).
3. The box score adds up: a team's score is the sum of its shots and of its players' points, and
   the plus-minus values cancel out (P3).
4. If I keep each shot's last log line, I have the true game, and I'm never sent a revision that
   changes nothing (P4, R9).
5. A full buffer pauses its feed and drops nothing, so the speed of the feeds never changes the
   summary (P5).
6. A silent feed never holds up another, and when the run ends I get my summary at once (P6). No
   call outlives the run, even if nobody is reading the log (R11).
7. The summary tells the same game as the log: if I add up the rows, I get its score and each
   player's figures (R8, R12).
8. Full buffers never leave a run with no feed to call (R7).

## Other rules that a user would notice
- An argument that starts with `-`, even `--help`, is the path of a file.
- Steps that are never used, and the MS of a `silence`, are checked like any others.
- The run starts, and `stop` counts from, when the whole file has been checked.
- A step whose MS is 0 answers at once, and so never times out.
- A slow reader of standard output delays the summary and the exit, but never makes a call time out.
