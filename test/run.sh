#!/bin/sh
# Tests the output and exit codes of the built program, $PROGRAM. It runs in an empty folder.
set -eu

# Runs a command, saves what it prints in the files out and err, and checks its exit code.
expect_exit() {
  expected_code=$1
  shift
  code=0
  "$@" > out 2> err || code=$?
  if [ "$code" != "$expected_code" ]; then
    echo "$*: expected exit code $expected_code, but got $code: $(cat err)"
    exit 1
  fi
}

expect_text() {
  grep -qF -- "$2" "$1" || { echo "expected '$2' in $1, but got: $(cat "$1")"; exit 1; }
}

cat > workload <<'END'
cores 2
bank vec 32 x 512
task ann
  write vec all
  move 1
  read vec all
end
END
expect_exit 0 "$PROGRAM" workload
expect_text out 'ann   lazy      4,096  2,048     2,048   2,048      2        1   2,048'

expect_exit 2 "$PROGRAM" missing
expect_text err 'no such file or folder'

# Standard output is closed.
expect_exit 3 sh -c '"$PROGRAM" workload >&-'
expect_text err 'regbench: the output is incomplete'

if [ -c /dev/full ]; then
  expect_exit 3 sh -c '"$PROGRAM" workload > /dev/full'
  expect_text err 'the disk is full'
fi

# The reader leaves early, and the report is more than a pipe holds.
awk 'BEGIN { for (task = 0; task < 20000; task++) print "task t" task "\nend" }' > many
expect_exit 0 sh -c '{ "$PROGRAM" many; echo "exit $?" >&2; } | head -n 1'
[ "$(cat err)" = 'exit 141' ]

# No machine can address this many cores.
printf 'cores 281474976710656\ntask ann\nend\n' > vast
expect_exit 102 "$PROGRAM" vast
expect_text err 'ran out of memory'

expect_exit 0 "$PROGRAM" --help
expect_text out usage
