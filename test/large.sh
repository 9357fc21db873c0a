#!/bin/sh
# Runs a large game through the built program, $PROGRAM, with both buffers at their limit.
set -eu

# Every step takes 0 ms, so none may time out, however long the other feeds' messages take to
# handle. A late shot comes first in the game, and revises all the others while subs are read.
awk 'BEGIN {
  print "starters H a b c d e\nstarters A v w x y z\nbuffer 10000\ntimeout 1\nretries 0"
  for (i = 0; i < 20000; i++) print "clock 0 tick 0"
  for (t = 0; t <= 36000; t++) print "clock 0 tick " t
  for (i = 0; i < 200000; i++) printf "shot 0 put s%06d %d H a 2\n", i, 1 + int(i / 6)
  for (points = 1; points <= 3; points++) print "shot 0 put late 0 A v " points
  for (i = 0; i < 10000; i++) printf "sub 0 put u%05d 36000 H %s\n", i, i % 2 ? "f a" : "a f"
  for (i = 0; i < 250000; i++) print "sub 0 void unknown"
}' > game

"$PROGRAM" game > out

cat > expected <<'END'
REVISE s199999 4 33334 H a 2 400000-3 a,b,c,d,e v,w,x,y,z
PLAYER H a 400000 +399997
PLAYER H b 0 +399997
PLAYER H c 0 +399997
PLAYER H d 0 +399997
PLAYER H e 0 +399997
PLAYER H f 0 0
PLAYER A v 3 -399997
PLAYER A w 0 -399997
PLAYER A x 0 -399997
PLAYER A y 0 -399997
PLAYER A z 0 -399997
FINAL 400000-3
FEED clock ended 0
FEED shot ended 0
FEED sub ended 0
END
tail -n 16 out | diff expected -
[ "$(grep -c '^SHOT' out)" = 200001 ]
[ "$(grep -c '^REVISE' out)" = 600002 ]
