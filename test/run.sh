#!/bin/sh
# Tests the output and exit codes of the built program, $PROGRAM. It runs in an empty folder.
set -eu

# Runs the program, saves its output in the file out, and checks its exit code and message.
expect_exit() {
  expected_code=$1
  message=$2
  shift 2
  code=0
  "$PROGRAM" "$@" > out 2> err || code=$?
  if [ "$code" != "$expected_code" ] || ! grep -qF -- "$message" err; then
    echo "$*: expected $expected_code and '$message', but got $code and '$(cat err)'"
    exit 1
  fi
}

cat > game <<'END'
starters H a
starters A x
buffer 1
clock 400 tick 10
shot 0 put s1 10 H a 2
shot 0 put s1 10 H a 3
END
cat > expected <<'END'
SHOT s1 1 10 H a 2 2-0 a x
REVISE s1 2 10 H a 3 3-0 a x
PLAYER H a 3 +3
PLAYER A x 0 -3
FINAL 3-0
FEED clock ended 0
FEED shot ended 0
FEED sub ended 0
END

# There are no options, so each of these is a path.
for name in game -x --help -- -; do
  [ "$name" = game ] || cp game "./$name"
  "$PROGRAM" "$name" > out 2> err
  diff expected out
  diff /dev/null err
done

expect_exit 2 usage
expect_exit 2 usage game game
expect_exit 4 'cannot read' missing
expect_exit 4 'cannot read' .
expect_exit 4 'cannot read' ''

printf '# \377\nstarters H \377\n' > bad
expect_exit 5 'malformed line 2' bad
diff /dev/null out
