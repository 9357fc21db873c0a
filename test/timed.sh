# For the scripts that time $PROGRAM on the real clock, which source this file. It isn't a test.

# Such scripts run one at a time, so that none is slowed by another's load. The lock lasts until the
# script ends.
exec 9< "$PROGRAM"
flock 9

now_ms() { echo $(($(date +%s%N) / 1000000)); }
