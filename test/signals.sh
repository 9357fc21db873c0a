#!/bin/sh
# Sends real signals to $PROGRAM before, during and after a run whose output isn't being read (R16).
set -eu
. "$(dirname "$0")/timed.sh"

fail() {
  echo "$1"
  kill -KILL "$pid" 2> /dev/null || true
  exit 1
}

# Output and errors go to one pipe, which descriptor 3 reads. Without env, SIGINT would be ignored.
start() {
  exec 3<&-
  env --default-signal "$PROGRAM" "$1" > pipe 2>&1 &
  pid=$!
  exec 3< pipe
}

expect_exit() {
  timeout 0.5 tail --pid="$pid" -s 0.01 -f /dev/null || fail "$2: no exit within 500 ms"
  code=0
  wait "$pid" 2> /dev/null || code=$?
  [ "$code" = "$1" ] || fail "$2: expected exit $1, but got $code"
}

# The clock's tick releases 3 MB of log, which is more than a pipe holds.
awk 'BEGIN {
  for (k = 0; k < 5; k++) names = names sprintf(" p%031d", k)
  print "starters H" names "\nstarters A" names "\nbuffer 10000\ntimeout 60000\nclock 400 tick 1"
  for (i = 0; i < 9000; i++) print "shot 0 put s" i " 1 H a 2"
}' > shots
{ cat shots; echo 'clock 0 silence'; } > endless
{ cat endless; echo 'stop 900'; } > stopping

# This run has ended by its first line, since all that it prints is 3 MB of summary.
awk 'BEGIN {
  print "starters H a\nstarters A x"
  for (i = 0; i < 75000; i++) printf "sub 0 put u%031d 1 H q r\n", i
}' > ended

"$PROGRAM" stopping > endless.out 2>&1 || [ $? = 3 ]
"$PROGRAM" ended > ended.out 2>&1
mkfifo pipe unfinished

for signals in 'INT TERM 130' 'TERM HUP 143' 'HUP INT 129'; do
  set -- $signals
  signal=$1 other=$2 killed=$3

  # While the file is being read, a signal ends the program in the usual way.
  start unfinished
  exec 4> unfinished
  kill -"$signal" "$pid"
  expect_exit "$killed" "$signal before the run"
  exec 4>&-
  diff /dev/null - <&3

  for run in 'endless 3' 'ended 0'; do
    set -- $run

    # A signal and its echoes lose nothing, however late the output is read.
    start "$1"
    read -r line <&3
    kill -"$signal" "$pid"
    kill -"$other" "$pid"
    kill -"$signal" "$pid"
    sleep 0.3
    { echo "$line"; cat <&3; } | cmp - "$1.out" || fail "$signal changed the output of $1"
    expect_exit "$2" "$signal in $1"

    # A later one doesn't wait for the reader.
    for first in "$signal" "$other"; do
      start "$1"
      read -r line <&3
      kill -"$first" "$pid"
      sleep 0.4
      kill -"$signal" "$pid"
      expect_exit "$killed" "$first and then $signal in $1"
    done
  done
done
