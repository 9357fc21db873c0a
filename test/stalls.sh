#!/bin/sh
# Checks that a step whose MS is 0 never times out, even if a busy system holds $PROGRAM up for
# longer than the timeout just as a call begins.
set -eu

{
  printf 'starters H a\nstarters A x\ntimeout 1\nretries 0\n'
  yes 'sub 0 void u' | head -n 1000000
} > game

"$PROGRAM" game > out &
pid=$!

# About one stall in fifty comes as a call begins.
for _ in $(seq 500); do
  kill -STOP "$pid" 2> /dev/null || break
  sleep 0.002
  kill -CONT "$pid" 2> /dev/null || break
  sleep 0.002
done

wait "$pid"
grep -qx 'FEED sub ended 0' out
