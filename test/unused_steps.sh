#!/bin/sh
# Checks on the real clock that steps which are never used don't delay $PROGRAM's exit (P6).
set -eu

# The timed scripts take turns, so that this one's load doesn't slow the others.
exec 9< "$PROGRAM"
flock 9

now_ms() { echo $(($(date +%s%N) / 1000000)); }

# Short names take as long to free as long ones, and need less memory.
unused_steps() { yes 'sub 1000 floor f 5 H a b c d e' | head -n 16000000; }

{
  printf 'starters H a\nstarters A x\nshot 0 put s 1 H a 2\nstop 500\n'
  unused_steps
} | { "$PROGRAM" /dev/stdin 2> err || echo $? > code; } | {
  read -r _
  now_ms > start_ms
  cat > out
}
delay=$(($(now_ms) - $(cat start_ms) - 500))
[ "$delay" -le 500 ] || { echo "the exit came $delay ms after the stop"; exit 1; }
[ "$(cat code)" = 3 ]
grep -qx 'FINAL 2-0' out
