#!/bin/sh
# Checks P6 on the real clock with the longest summary that it covers: 100,000 events, nearly all
# floor checks that bring on five new players with the longest names.
set -eu
. "$(dirname "$0")/timed.sh"

# The checks arrive in no order. The last revises the only shot, which marks the run's end.
awk 'BEGIN {
  print "starters H a b c d e\nstarters A v w x y z\nreport minutes\nshot 0 put s 1 H a 2"
  for (n = 0; n < 99998; n++) {
    i = n * 7919 % 99998
    printf "sub 0 floor f%031d %d %s", i, 1 + int(i * 36000 / 99998), i % 2 ? "H" : "A"
    for (k = 0; k < 5; k++) printf " p%031d", (5 * i + k) * 104729 % 1000003
    print ""
  }
  print "sub 0 floor last 0 H a b c d f"
}' > game

# The other scripts may be using every core, so this takes the best of three runs.
for _ in 1 2 3; do
  { "$PROGRAM" game; echo $? > code; } | {
    read -r _
    read -r line
    now_ms > end_ms
    echo "$line" > out
    cat >> out
  }
  delay=$(($(now_ms) - $(cat end_ms)))
  [ "$delay" -gt 500 ] || break
done
[ "$delay" -le 500 ] || { echo "the exit came $delay ms after the run's end"; exit 1; }
[ "$(cat code)" = 0 ]

# The players' lines are made in pages, and have to be by name all the same.
for start in 'PLAYER H' 'PLAYER A' 'TIME H' 'TIME A'; do
  grep "^$start " out | cut -d ' ' -f 3 | LC_ALL=C sort --check --unique
done

awk '
  function seconds(played, parts) { split(played, parts, ":"); return parts[1] * 60 + parts[2] }
  { count[$1]++ }
  $1 == "REVISE" { print }
  $1 == "TIME" { player_time[$2] += seconds($4) }
  $1 == "UNIT" { unit_time[$2] += seconds($4); scored[$2] += $5; conceded[$2] += $6 }
  END {
    print count["CHANGED"], count["PLAYER"], count["TIME"], count["UNIT"]
    print "H", player_time["H"], unit_time["H"], scored["H"], conceded["H"]
    print "A", player_time["A"], unit_time["A"], scored["A"], conceded["A"]
  }' out > totals
diff - totals <<'END'
REVISE s 2 1 H a 2 2-0 a,b,c,d,f v,w,x,y,z
99999 500001 500001 72000
H 180000 36000 2 0
A 180000 36000 0 2
END
