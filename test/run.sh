#!/bin/sh
# Runs the checker on real files and signals.
. "$(dirname "$0")/helpers.sh"

# Starts the checker on a new folder with one good trace, and waits until it's following.
follow() {
  new_folder
  printf 'R 0 a5\n' > traces/first.trace
  start
  await 'test started file="first.trace"'
}

printf 'CTRL 0 32 a5 0\n' > device.map

echo "a mismatch is reported while the simulator still has the file open"
follow
exec 3> traces/live.trace
printf 'W 0 11223344 e\nR 0 112233a5\nR 0 11223344\n' >&3
await 'file="live.trace" line=3 register="CTRL" expected="0x112233a5" actual="0x11223344"'
exec 3>&-
stop 1 'error: failed tests=2 mismatches=1 unchecked=0'

echo "lines that land just before the signal are checked"
follow
kill -STOP $checker
printf 'R 0 0\n' > traces/last.trace
kill -TERM $checker
kill -CONT $checker
expect_end 1 'error: failed tests=2 mismatches=1 unchecked=0'

echo "a pipe or a link isn't followed"
follow
mkfifo traces/pipe.trace
ln -s first.trace traces/link.trace
await 'not checked file="pipe.trace"'
await 'not checked file="link.trace"'
stop 3 'warn: incomplete tests=1 mismatches=0 unchecked=2'

echo "each link that leads out is reported, and nothing else is logged"
follow
mkdir elsewhere traces/run1
printf 'R 0 0\n' > elsewhere/hidden.trace
ln -s "$PWD/traces/run1" traces/latest
ln -s "$PWD/traces/../traces" traces/top
ln -s ../device.map traces/firmware.hex
ln -s "$PWD/traces_old" traces/old
ln -s ../elsewhere traces/run2
for name in firmware.hex old run2; do
  await "not checked file=\"$name\" reason=\"it's a link that leads out of the folder\""
done
stop 3 'warn: incomplete tests=1 mismatches=0 unchecked=3'
test "$(wc -l < log)" = 5

echo "a link may name the folder as the command line does"
mkdir real
printf 'R 0 a5\n' > real/a.trace
ln -s real alias
ln -s "$PWD/alias/a.trace" real/first
"$PROGRAM" --once device.map "$PWD/alias"

echo "a restart is seen though the checker slept through it"
follow
printf 'W 0 1 f\nR 0 2\n' > traces/again.trace
await 'file="again.trace" line=2'
kill -STOP $checker
printf 'W 0 3 0\nR 0 a5\nR 0 1\n' > traces/again.trace
kill -CONT $checker
await 'file="again.trace" line=3 register="CTRL" expected="0x000000a5"'
stop 1 'error: failed tests=3 mismatches=2 unchecked=0'

echo "a trace that comes and goes unseen is reported"
follow
kill -STOP $checker
printf 'R 0 0\n' > traces/brief.trace
rm traces/brief.trace
printf 'R 0 0\n' > traces/archived.trace
mv traces/archived.trace .
printf 'R 0 a5\n' > traces/old_name.trace
mv traces/old_name.trace traces/new_name.trace
kill -CONT $checker
await 'not checked file="brief.trace"'
stop 3 'warn: incomplete tests=2 mismatches=0 unchecked=2'
await 'not checked file="archived.trace"'

echo "a runner works in one folder after another, all of the same name"
follow
for round in $(seq 300); do
  mkdir traces/cur
  printf 'R 0 a5\n' > traces/cur/$round.trace
  mv traces/cur traces/run$round
done
stop 0 'info: passed tests=301 mismatches=0 unchecked=0'

long_name=traces/$(printf '%0250d' 0)

# Each round is four changes, and the kernel's queue usually holds 16,384.
for rounds in 0 100 1000 4000; do
  echo "every change that's queued at the signal is heard, behind $rounds rounds of others"
  follow
  printf 'R 0 a5\n' > traces/before.trace
  await 'test started file="before.trace"'
  kill -STOP $checker
  mv traces/before.trace traces/between.trace
  for _ in $(seq $rounds); do
    echo >> "$long_name.a"
    echo >> "$long_name.b"
  done
  mv traces/between.trace traces/after.trace
  printf 'R 0 0\n' > traces/brief.trace
  rm traces/brief.trace
  kill -TERM $checker
  kill -CONT $checker
  expect_end 3 'warn: incomplete tests=2 mismatches=0 unchecked=1'
  await 'not checked file="brief.trace"'
done

for renamed in .trace ''; do
  echo "a trace is still one test after a$renamed is renamed twice while the checker is busy"
  follow
  if [ -z "$renamed" ]; then mkdir traces/a; trace=a/in.trace; else trace=a.trace; fi
  printf 'R 0 2\n' > traces/$trace
  await "mismatch file=\"$trace\""
  yes 'R 0 a5' | head -n 10000000 > traces/long.trace
  kill -STOP $checker
  mv traces/a$renamed traces/b$renamed
  for _ in $(seq 3000); do
    echo >> "$long_name.a"
    echo >> "$long_name.b"
  done
  mv traces/b$renamed traces/c$renamed

  # Each of these stops stands for a long turn, with a batch or two of changes heard in between.
  for _ in 1 2 3 4; do
    kill -CONT $checker
    sleep 0.03
    kill -STOP $checker
    sleep 1.1
  done
  kill -CONT $checker
  stop 1 'error: failed tests=3 mismatches=1 unchecked=0'
done

echo "it stops at a signal while the changes go on"
follow
timeout 60 sh -c 'while :; do echo >> traces/a.log; echo >> traces/b.log; done' &
writer=$!
until [ -s traces/b.log ]; do sleep 0.01; done
stop 0 'info: passed tests=1 mismatches=0 unchecked=0'
kill $writer  # This fails if the checker waited for the writer to end.
wait $writer || true
writer=

echo "a whole line has an end, though its trace grows while the checker is finishing"
new_folder
yes 'R 0 a5' | head -n 10000000 > traces/a.trace
start --once
await 'test started'
sleep 0.1
yes 'R 0 a5' | head -n 100000 > more
cat more >> traces/a.trace
expect_end 0 'info: passed tests=1 mismatches=0 unchecked=0'

echo "it stops when the folder is removed, once it has read the traces that were there"
follow
kill -STOP $checker
printf 'R 0 0\n' >> traces/first.trace
rm -r traces
kill -CONT $checker
await 'not checked file="."'
expect_end 1 'error: failed tests=1 mismatches=1 unchecked=1'

echo "a long trace that's changed at its start, and never closed, is caught at the end"
follow
exec 3> traces/long.trace
{ yes 'R 0 a5' | head -n 100000; echo 'R 0 0'; } >&3
await 'file="long.trace" line=100001'
exec 4<> traces/long.trace
sleep 0.05  # The file's time has to move on.
printf 'R 0 a4' >&4
stop 1 'error: failed tests=3 mismatches=3 unchecked=0'
exec 3>&- 4>&-

echo "a long trace that grows back with another first write isn't judged by the old shadow"
follow
# Each run has one wrong read, which shows when the checker has caught up.
long_run() { echo "W 0 $1 f"; yes '# the same in each run' | head -n 28000; echo 'R 0 0'; }
long_run 1 > traces/long.trace
await 'line=28002 register="CTRL" expected="0x00000001"'
kill -STOP $checker
{ long_run 2; echo 'R 0 2'; } > traces/long.trace
kill -CONT $checker
await 'line=28002 register="CTRL" expected="0x00000002"'
stop 1 'error: failed tests=3 mismatches=2 unchecked=0'
