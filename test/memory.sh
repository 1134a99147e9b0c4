#!/bin/sh
# Follows failing regressions with the built program, $PROGRAM, and checks its peak of memory.
set -eu

checker=
trap 'kill -KILL $checker 2> /dev/null || true' EXIT
echo 'CTRL 0 32 a5 0' > device.map
mkfifo log

start() {
  rm -rf traces
  mkdir traces
  "$PROGRAM" device.map traces 2> log &
  checker=$!
  exec 3< log
}

# Waits for this many more lines of the log, which is too long to keep.
await() { timeout 300 head -n "$1" <&3 > /dev/null; }

# Stops the checker, which has to end with these totals, and never to have taken 100 MB.
expect_end() {
  peak=$(awk '$1 == "VmHWM:" { print $2 }' /proc/$checker/status)
  kill -TERM $checker
  rest=$(cat <&3)
  code=0
  wait $checker || code=$?
  if [ "$peak" -ge 97000 ] || [ $code != 1 ] || [ "$rest" != "error: failed $1 unchecked=0" ]; then
    echo "expected '$1' in under 100 MB, but it took $peak KB and exited with $code:"
    echo "$rest" | tail
    exit 1
  fi
}

# Prints a write that's lost, and then this many reads of it.
polls() { echo 'W 0 1 f'; yes 'R 0 a5' | head -n "$1"; }

echo "400 tests each poll a lost write"
start
polls 20000 > one
for test in $(seq 400); do cp one traces/$test.trace; done
await 8000400
expect_end 'tests=400 mismatches=8000000'
