#!/bin/sh
# Follows failing regressions with the built program, $PROGRAM, and checks its peak of memory.
set -eu

checker=
trap 'kill -KILL $checker 2> /dev/null || true' EXIT
echo 'CTRL 0 32 a5 0' > device.map
mkfifo log

start() {
  rm -rf traces
  mkdir traces
  "$PROGRAM" device.map traces 2> log &
  checker=$!
  exec 3< log
}

# Waits for this many more lines of the log, which is too long to keep.
await() { timeout 300 head -n "$1" <&3 > /dev/null; }

# Stops the checker, which has to end with these totals, and never to have taken 100 MB.
expect_end() {
  peak=$(awk '$1 == "VmHWM:" { print $2 }' /proc/$checker/status)
  kill -TERM $checker
  rest=$(cat <&3)
  code=0
  wait $checker || code=$?
  if [ "$peak" -ge 97000 ] || [ $code != 1 ] || [ "$rest" != "error: failed $1 unchecked=0" ]; then
    echo "expected '$1' in under 100 MB, but it took $peak KB and exited with $code:"
    echo "$rest" | tail
    exit 1
  fi
}

# Prints a write that's lost, and then this many reads of it.
polls() { echo 'W 0 1 f'; yes 'R 0 a5' | head -n "$1"; }

echo "400 tests each poll a lost write"
start
polls 20000 > one
for test in $(seq 400); do cp one traces/$test.trace; done
await 8000400
expect_end 'tests=400 mismatches=8000000'

# These have few enough mismatches to be quick, and enough to take 400 MB if they were all kept.
echo "they come one at a time"
start
for test in $(seq 100); do
  cp one traces/$test.trace
  await 20001
done
expect_end 'tests=100 mismatches=2000000'

# Follows 100 tests of 3 MB each, so that a fault takes several turns to confirm. Each ends in a
# mismatch, which shows when the checker has caught up.
start_long() {
  start
  { echo 'W 0 1 f'; yes "#$(printf '%0999d' 0)" | head -n 3000; echo 'R 0 a5'; } > long
  for test in $(seq 100); do cp long traces/$test.trace; done
  await 200
}

echo "long tests all begin to poll at the same moment"
start_long
kill -STOP $checker
for test in $(seq 100); do cat one >> traces/$test.trace; done
kill -CONT $checker
await 2000000
expect_end 'tests=100 mismatches=2000100'

echo "long tests are restarted, so that faults are found by the old shadow and then dropped"
start_long
for test in $(seq 100); do
  printf 'W 0 1 0' 1<> traces/$test.trace
  tail -n +2 one >> traces/$test.trace
  await 1
done
expect_end 'tests=200 mismatches=100'
