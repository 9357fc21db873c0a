# Reviews

## 2027-01-06, at 9079ba0 (after `order sent`)
I found no wrong answer, lost event or panic. There is one small bug, in timing.

### Bug: P6's 500 ms is sometimes missed at 100,000 events
This book has just 100,000 events, and the stop comes while an early floor check is being corrected:

    awk 'BEGIN {
      print "starters H a b c d e\nstarters A v w x y z\nreport minutes\nstop 3000"
      print "shot 0 put s 1 H a 2"
      for (i = 0; i < 99998; i++) {
        printf "sub 0 floor f%d %d H", i, 1 + int(i * 36000 / 99998)
        for (k = 0; k < 5; k++) printf " p%031d", (5 * i + k) * 104729 % 1000003
        print ""
      }
      for (i = 0; i < 100; i++) print "sub 0 floor late 0 A v w x y q" i
    }' > big.txt
    tmp/main big.txt | {
      read -r _; start=$(date +%s%3N); cat > /dev/null; echo $(($(date +%s%3N) - start - 3000))
    }

- **Right answer:** at most 500, the milliseconds from the stop to the exit. P6 promises that for
  books of up to 100,000 events, minutes included, while the output is being read.
- **What it did:** 379 to 695 on four idle cores, and over 500 in five runs of ten. With
  `timeout 9000` and `sub 0 silence` in place of the `late` lines, it took 344 to 439 on four cores,
  but 472 to 675 on one (`taskset -c 0`), and over 500 in six runs of ten.

README.md's "Speed" gives figures that add up to a miss, but SPEC.md makes no exception for it. No
real game comes near this size: with a tenth of the book, the exit took at most 75 ms.

### For the owner to decide
These are known gaps, and each looks deliberate. The examples start with a alone on the home floor.

1. **Should a correction to a waiting event keep its turn?** It does, though the ticket grants that
   only in the book. This is the open question in NOTES.md, and R15 already states it as a rule. I
   tried its example, and agree that the ticket's letter would break P5.
2. **Is a count of failures enough warning that a timeout has changed the order?** With `order sent`
   and `timeout 300`, take `sub 600 put u1 30 H a b`, `sub 0 put u2 30 H b c`, and u1 resent at
   once. The lost u1 took no turn, so u2 is `SKIPPED` and c never plays. Likewise, if the `void` of
   a "void and resend" is lost, the event stays where it was. Both runs exit 0, and only
   `FEED sub ended 1` shows the loss.
3. **Should a slow reader of the log be able to change a stopped run's score?** R1 says so. With
   `stop 1000`, 5,000 shots behind a reader that stalled for 3 s ended at 1742-0, with exit 3.

### What I tried, with no fault found
- The 28 given cases, and 7,300 generated games through the built program, against a new model
  written from SPEC.md. They had crowded seconds, corrections of T, team and kind, voids, small
  buffers, odd names, T of 0 and 36000, and both orders. For 2,300 on the real clock, I compared
  every line, and 800 of those drew failures, timeouts and stops. For the rest, I compared the
  final rows and the summary.
- 15,000 damaged files, with lone CRs, odd bytes, signs, huge numbers and repeated settings.
- Odd paths, links, a folder, slow pipes, a file cut short or replaced during the run, and the
  program piped into itself. Output that's full, closed, or unread for 40 s.
- Deadlines while a correction revises 500,000 rows, a stop during a flood of 0 ms steps, and
  freezing the process across answers, a deadline and the stop.
- 400,000 events in one second, 36,000 ticks over full buffers, and 200,000 voids of one ID each
  took under 2 s. 5,000 substitutions in reverse order took 3 s, which the spec allows.

## 2027-01-06, at aa47a6e (a second look at the same code)
I looked where the review above didn't, and also found no wrong answer, lost event or panic. Its bug
and its questions are still open. P6 can be missed in one more way, far beyond any real game.

### Bug, very small: unused steps can delay the exit past P6's 500 ms
The book has one shot, and the stop comes before any of the 8 million floor checks (1.5 GB) is sent:

    awk 'BEGIN {
      print "starters H a b c d e\nstarters A v w x y z\nstop 500\nshot 0 put s 1 H a 2"
      for (k = 0; k < 5; k++) names = names sprintf(" p%031d", k)
      for (i = 0; i < 8000000; i++) print "sub 1000 floor f" i " 5 H" names
    }' > big.txt
    tmp/main big.txt | {
      read -r _; start=$(date +%s%3N); cat > /dev/null; echo $(($(date +%s%3N) - start - 500))
    }

- **Right answer:** at most 500, the milliseconds from the stop to the exit. P6 limits only the size
  of the book, and "Limits" says that the file and its steps have no limit but memory.
- **What it did:** 556 to 636 in five runs on four cores. With a million such steps, 74 to 91.

### For the owner to decide
1. **Should Ctrl-C count as the operator's stop?** Today only the `stop` setting does. SIGINT,
   SIGTERM or SIGHUP during a run leaves the log as it stands, with no summary, and so no `HELD`
   line for a waiting shot. SPEC.md says that the summary follows "however the run ends", but it
   names no signals and has the file play the operator, so I don't count this as a bug.
2. **Should a refused event be able to lengthen the game?** R13 says so. With `report minutes`,
   `clock 0 tick 2880` and a mistyped `sub 0 put u 28000 H q r`, every starter has played 466:40, not
   48:00. The run exits 0, and `SKIPPED u` suggests that the event changed nothing.

### What I tried, with no fault found
- 1,200 long games of 500 to 3,000 puts and floor checks through the built program, against a new
  model. They had voids of whole stretches, names and IDs with long common prefixes, players called
  `off`, `end` or `void`, failed calls and both orders. I compared the final rows and the summary,
  and checked that each of 51 million lines in the logs had the right version and was no repeat.
- The summary, which is worked out on several threads, was the same in 160 runs of one book of
  40,000 events on one to four cores.
- Output to a terminal, a socket and a pipe, each blocking and not. A terminal that's paused or
  hung up, a file's size limit, two runs sharing a pipe, and output appended to the scenario itself.
- Standard error closed or full, no environment, a deleted working folder, a small stack and few
  file descriptors.
- 2 million failed calls, 15,000 timeouts, 3.6 million ticks, a million IDs put and nearly all
  voided, and feeds that resend their whole history. Each took under 6 s. A minute of waiting on a
  day-long call and backoff used no processor time to speak of.
- A 4.4 GB file through a pipe, a 200 MB comment, and a number with 10 million leading zeros.
- A stop while 100,000 rows of the longest names are being revised (at most 141 ms), and the clock
  going down over two full buffers of 10,000, or during another feed's backoff.
