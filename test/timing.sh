#!/bin/sh
# Checks on the real clock that $PROGRAM writes a log line when it's decided, though two feeds are
# silent, and that it exits within 500 ms of the operator's stop (P6).
set -eu
. "$(dirname "$0")/timed.sh"

cat > game <<'END'
starters H a
starters A x
timeout 86400000
stop 1500
clock 0 tick 10
clock 0 silence
sub 0 silence
shot 300 put s1 10 H a 2
END

expect_between() {
  [ "$2" -ge "$3" ] && [ "$2" -le "$4" ] || { echo "$1 came at $2 ms, not from $3 to $4"; exit 1; }
}

start=$(now_ms)
{ "$PROGRAM" game 2> err || echo $? > code; } | {
  read -r line
  echo $(($(now_ms) - start)) > first_line_ms
  echo "$line" > out
  cat >> out
}
exit_ms=$(($(now_ms) - start))

expect_between 'the first line' "$(cat first_line_ms)" 300 1300
expect_between 'the exit' "$exit_ms" 1500 2000
[ "$(cat code)" = 3 ]
grep -q stopped err
diff - out <<'END'
SHOT s1 1 10 H a 2 2-0 a x
PLAYER H a 2 +2
PLAYER A x 0 -2
FINAL 2-0
FEED clock stopped 0
FEED shot ended 0
FEED sub stopped 0
END
