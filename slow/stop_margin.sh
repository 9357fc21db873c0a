#!/bin/sh
# Checks on the real clock that $PROGRAM keeps P6 with room to spare on each kind of full book. Of
# 15 stops, none may take over P6's limit, and half have to meet a tighter one of this script's own.
#
# It takes some minutes, and needs an idle machine. Run it in an empty folder.
set -eu
. "$(dirname "$0")/../test/timed.sh"

p6_limit_ms=500
usual_limit_ms=300
: > misses

# Prints the milliseconds from the stop to the exit. The first line marks the run's start.
time_exit() {
  $launcher "$PROGRAM" game 2> err | {
    read -r _ || true
    now_ms > start_ms
    cat > /dev/null
  }
  echo $(($(now_ms) - $(cat start_ms) - 1500))
  grep -q stopped err || { echo "$book: the run wasn't stopped. $(cat err)" >&2; exit 1; }
}

# The book's events take their kinds in rotation from the first argument, and all their players are
# new and have the longest names. After them, the sub feed is `silent`, or keeps `correcting` an
# early away check, which can change every lineup and row. A third argument scatters their times.
write_game() {
  awk -v kinds="$1" -v then="$2" -v stride="${3:-1}" -v size=$((size - 2)) '
    function name(n) { return sprintf(" p%031d", n * 104729 % 1000003) }
    function five(n) { return name(n) name(n + 1) name(n + 2) name(n + 3) name(n + 4) }
    BEGIN {
      print "starters H" five(0) "\nstarters A" five(0)
      print "report minutes\nstop 1500\ntimeout 9000\nshot 0 put s 1 H a 2"
      count = split(kinds, kind)
      for (i = 1; i <= size; i++) {
        event = sprintf("e%031d %d", i, 1 + int((i - 1) * stride % size * 36000 / size))
        next_kind = kind[1 + i % count]
        if (next_kind == "check") print "sub 0 floor " event " H" five(5 * i)
        if (next_kind == "away_check") print "sub 0 floor " event " A" five(5 * i)
        if (next_kind == "substitution") print "sub 0 put " event " H" name(i - 1) name(i + 4)
        if (next_kind == "refused") print "sub 0 put " event " H nobody" name(i)
        if (next_kind == "shot") print "shot 0 put " event " H" name(5 * i) " 2"
      }
      for (i = 0; then == "correcting" && i < 1000; i++) print "sub 0 floor late 0 A" five(i)
      print "sub 0 silence"
    }' > game
}

expect_margin() {
  book="$launcher, $size events, $*"
  write_game "$@"
  for _ in $(seq 15); do time_exit; done > unsorted
  sort -n unsorted > delays
  usual=$(sed -n 8p delays)
  worst=$(tail -n 1 delays)
  echo "$book: usually $usual ms, and at worst $worst ms"
  if [ "$worst" -gt "$p6_limit_ms" ]; then
    echo "$book: missed P6's $p6_limit_ms ms, at worst taking $worst ms" >> misses
  fi
  if [ "$usual" -gt "$usual_limit_ms" ]; then
    echo "$book: missed the script's own $usual_limit_ms ms, usually taking $usual ms" >> misses
  fi
}

expect_margins() {
  size=$1
  launcher=$2
  expect_margin check silent
  expect_margin 'check away_check' silent 7919
  for kinds in check substitution refused shot 'check shot'; do
    expect_margin "$kinds" correcting
  done
}

expect_margins 100000 env
expect_margins 25000 'taskset -c 0'
if [ -s misses ]; then
  echo 'FAILED:'
  cat misses
  exit 1
fi
