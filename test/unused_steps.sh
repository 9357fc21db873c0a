#!/bin/sh
# Checks on the real clock that, however a run ends, the steps that it never used don't delay
# $PROGRAM's exit (P6).
set -eu
. "$(dirname "$0")/timed.sh"

# Short names take as long to free as long ones, and need less memory.
unused_steps() { yes 'sub 1000 floor f 5 H a b c d e' | head -n 16000000; }

# The lines of `ending` end the run after 500 ms. `reader` takes the output after its first line.
expect_prompt_exit() {
  expected_code=$1
  ending=$2
  reader=${3:-cat}
  echo 0 > code
  {
    printf 'starters H a\nstarters A x\nclock 0 tick 1\nshot 0 put s 1 H a 2\n%b\n' "$ending"
    unused_steps
  } | { "$PROGRAM" /dev/stdin 2> err || echo $? > code; } | {
    read -r _
    now_ms > start_ms
    $reader > out
  }
  delay=$(($(now_ms) - $(cat start_ms) - 500))
  if [ "$delay" -gt 500 ] || [ "$(cat code)" != "$expected_code" ]; then
    printf '%s: exit %s came %s ms after the end\n' "$ending" "$(cat code)" "$delay"
    touch failed
  fi
  [ "$reader" != cat ] || grep -qx 'FINAL 2-0' out
}

expect_prompt_exit 3 'stop 500'
expect_prompt_exit 0 'sub 500 end'
expect_prompt_exit 1 'retries 0\nclock 500 fail'
expect_prompt_exit 6 'shot 500 void s' true
[ ! -e failed ]
