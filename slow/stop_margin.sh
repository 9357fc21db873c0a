#!/bin/sh
# Checks on the real clock that $PROGRAM keeps P6 with room to spare on a full book: of 15 stops,
# none may take over 500 ms, and half have to take at most 350 ms.
#
# It takes some minutes, and needs an idle machine. Run it in an empty folder.
set -eu

now_ms() { echo $(($(date +%s%N) / 1000000)); }

# Prints the milliseconds from the stop to the exit. The first line marks the run's start.
time_exit() {
  "$PROGRAM" game 2> err | {
    read -r _
    now_ms > start_ms
    cat > /dev/null
  }
  echo $(($(now_ms) - $(cat start_ms) - 1500))
  grep -q stopped err
}

# Each floor check has five new players of the longest names. After them, the feed is `silent`, or
# keeps `correcting` an early check, which changes every lineup.
write_game() {
  awk -v then="$1" 'BEGIN {
    print "starters H a b c d e\nstarters A v w x y z\nreport minutes\nstop 1500\ntimeout 9000"
    print "shot 0 put s 1 H a 2"
    for (i = 0; i < 99998; i++) {
      printf "sub 0 floor f%d %d H", i, 1 + int(i * 36000 / 99998)
      for (k = 0; k < 5; k++) printf " p%031d", (5 * i + k) * 104729 % 1000003
      print ""
    }
    if (then == "correcting") for (i = 0; i < 1000; i++) print "sub 0 floor late 0 A v w x y q" i
    print "sub 0 silence"
  }' > game
}

expect_margin() {
  write_game "$@"
  for _ in $(seq 15); do time_exit; done > unsorted
  sort -n unsorted > delays
  usual=$(sed -n 8p delays)
  worst=$(tail -n 1 delays)
  echo "$*: usually $usual ms, and at worst $worst ms"
  [ "$usual" -le 350 ] && [ "$worst" -le 500 ] || touch failed
}

expect_margin silent
expect_margin correcting
[ ! -e failed ]
