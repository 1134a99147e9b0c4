#!/bin/sh
# Checks that each mismatch is reported exactly once under load.
. "$(dirname "$0")/helpers.sh"
patience=60

awk 'BEGIN { for (n = 0; n < 10000; n++) printf "R%d %x 128 0 0\n", n, n * 16 }' > device.map
new_folder
echo 'R 0 0' > traces/first.trace
start

# simulate NAME: writes a million lines in buffers that end mid-line, and notes the wrong reads.
simulate() {
  awk -v name="$1" 'BEGIN {
    for (n = 1; n <= 500000; n++) {
      address = n % 10000 * 16
      is_wrong = n % 5000 == 0
      printf "W %x %x%024x ffff\nR %x %x%024x\n", address, n, name, address, n, name + is_wrong
      if (is_wrong) printf "file=\"%s.trace\" line=%d\n", name, 2 * n > "expected." name
    }
  }' > "traces/$1.trace"
}

await 'test started'
simulators=
for name in 1 2 3 4; do
  simulate $name &
  simulators="$simulators $!"
done
wait $simulators
await 'error: mismatch' 400

# Overflow the kernel's queue of changes, which usually holds 16,384, and then write one more trace.
kill -STOP $checker
for _ in $(seq 20000); do
  echo >> traces/a.log
  echo >> traces/b.log
done
echo 'R 0 1' > traces/unannounced.trace
echo 'file="unannounced.trace" line=1' > expected.unannounced
kill -CONT $checker
await 'error: mismatch' 401

stop 1 'error: failed tests=6 mismatches=401 unchecked=0'
sort expected.* > wanted
grep '^error: mismatch' log | cut -d ' ' -f 3,4 | sort | diff wanted -

# More faults than the checker will hold for one audit, at the end of a long trace that has changed.
new_folder
yes "#$(printf '%0999d' 0)" | head -n 50000 > traces/flood.trace
start
await 'test started'
yes 'R 0 1' | head -n 300000 >> traces/flood.trace
await 'error: mismatch' 300000
stop 1 'error: failed tests=1 mismatches=300000 unchecked=0'
seq -f 'line=%.0f' 50001 350000 > wanted
grep '^error: mismatch' log | cut -d ' ' -f 4 | cmp wanted -

# Every kind of bit in each of many wide registers, with resets, and a flag that's lost now and then.
new_folder
awk 'BEGIN {
  for (n = 0; n < 10000; n++) {
    printf "R%d %x 128 f00 0 w1c=f%031x rc=f0 wo=f00 hw=f0%029xf\n", n, n * 16, 0, 0
  }
}' > device.map
awk 'BEGIN {
  for (n = 1; n <= 200000; n++) {
    at = n % 10000 * 16
    is_wrong = n % 5000 == 0
    printf "SET %x 50\nW %x f%028xzzz ffff\n", at, at, n
    printf "R %x 3%028x0%x%x\nR %x 7%028x000\n", at, n, is_wrong ? 1 : 5, n % 16, at, n
    line += 4
    if (is_wrong) printf "line=%d\n", line - 1 > "wanted"
    if (n % 15000 == 0) { printf "RESET\nR %x 0\n", at; line += 2 }
  }
}' > traces/flags.trace
start --once
expect_end 1 'error: failed tests=1 mismatches=40 unchecked=0'
grep '^error: mismatch' log | cut -d ' ' -f 4 | cmp wanted -

# With --resync, a write that each of many registers loses is reported once, however it's polled.
awk 'BEGIN { for (n = 0; n < 10000; n++) printf "R%d %x 128 0 0\n", n, n * 16 }' > device.map
rm traces/flags.trace
awk 'BEGIN {
  for (n = 0; n < 10000; n++) printf "W %x ab%030x ffff\n", n * 16, n
  for (n = 0; n < 1000000; n++) printf "R %x %x\n", n % 10000 * 16, n % 10000
  print "R 0 1"
}' > traces/polled.trace
start --once --resync
expect_end 1 'error: failed tests=1 mismatches=10001 unchecked=0'
{ seq -f 'line=%.0f' 10001 20000; echo line=1010001; } > wanted
grep '^error: mismatch' log | cut -d ' ' -f 4 | cmp wanted -
