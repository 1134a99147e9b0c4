#!/bin/sh
# Follows failing regressions, and checks the checker's peak of memory.
. "$(dirname "$0")/helpers.sh"

echo 'CTRL 0 32 a5 0' > device.map

# These logs are too long to keep, so they go through a pipe, and only their ends are saved.
mkfifo pipe
log_to=pipe

follow() {
  new_folder
  start
  exec 3< pipe
}

skip_lines() { timeout 300 head -n "$1" <&3 > /dev/null; }

# The checker has to have nothing left to log but these totals, and never to have taken 100 MB.
stop_under_100_mb() {
  peak=$(awk '$1 == "VmHWM:" { print $2 }' /proc/$checker/status)
  kill -TERM $checker
  cat <&3 > log
  expect_end 1 "error: failed $1 unchecked=0"
  [ "$(wc -l < log)" = 1 ] || fail "expected only the totals"
  [ "$peak" -lt 97000 ] || fail "expected it to take under 100 MB, but it took $peak KB"
}

# Prints a write that's lost, and then this many reads of it.
polls() { echo 'W 0 1 f'; yes 'R 0 a5' | head -n "$1"; }

echo "400 tests each poll a lost write"
follow
polls 20000 > one
for test in $(seq 400); do cp one traces/$test.trace; done
skip_lines 8000400
stop_under_100_mb 'tests=400 mismatches=8000000'

# These have few enough mismatches to be quick, and enough to take 400 MB if they were all kept.
echo "they come one at a time"
follow
for test in $(seq 100); do
  cp one traces/$test.trace
  skip_lines 20001
done
stop_under_100_mb 'tests=100 mismatches=2000000'

# Follows 100 tests of 3 MB each, so that a fault takes several turns to confirm. Each ends in a
# mismatch, which shows when the checker has caught up.
follow_long() {
  follow
  { echo 'W 0 1 f'; yes "#$(printf '%0999d' 0)" | head -n 3000; echo 'R 0 a5'; } > long
  for test in $(seq 100); do cp long traces/$test.trace; done
  skip_lines 200
}

echo "long tests all begin to poll at the same moment"
follow_long
kill -STOP $checker
for test in $(seq 100); do cat one >> traces/$test.trace; done
kill -CONT $checker
skip_lines 2000000
stop_under_100_mb 'tests=100 mismatches=2000100'

echo "long tests are restarted, so that faults are found by the old shadow and then dropped"
follow_long
for test in $(seq 100); do
  printf 'W 0 1 0' 1<> traces/$test.trace
  tail -n +2 one >> traces/$test.trace
  skip_lines 1
done
stop_under_100_mb 'tests=200 mismatches=100'
