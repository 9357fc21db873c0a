#!/bin/sh
# With order sent, runs a large game that's all in one second through the built program, $PROGRAM.
set -eu

# Both buffers fill before the tick. Each substitution needs the one before it, and each miss is
# mended after the next shot was sent, so some corrections find their shot waiting and some don't.
awk 'BEGIN {
  print "starters H p0\nstarters A x\norder sent\nbuffer 10000\ntimeout 60000\nclock 400 tick 30"
  for (i = 1; i <= 50000; i++) {
    printf "sub 0 put u%d 30 H p%d p%d\n", i, i - 1, i
    printf "shot 0 put s%d 30 H p0 0\n", i
    if (i > 1) printf "shot 0 put s%d 30 H p0 1\n", i - 1
  }
  print "shot 0 put s50000 30 H p0 1"
}' > game

"$PROGRAM" game > out

# The nth shot's last row has a score of n.
awk '
  { count[$1]++ }
  $1 == "SHOT" || $1 == "REVISE" { score[$2] = $8 }
  END {
    for (id in score) if (score[id] == substr(id, 2) "-0") right++
    print right, count["SKIPPED"] + 0, count["PLAYER"]
  }' out > totals
echo "50000 0 50002" | diff - totals
