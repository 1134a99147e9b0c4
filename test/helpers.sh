# How the scripts here start, await and stop the built program, $PROGRAM. Each script begins in an
# empty folder. This file has no #! line, so it isn't run by itself.
set -eu

patience=20  # how many seconds `await` waits
log_to=log   # where the checker's standard error goes
checker=     # the checker's process id
writer=      # that of a simulator which mustn't outlive the script
trap 'kill -KILL $checker 2> /dev/null || true; kill $writer 2> /dev/null || true' EXIT

# fail MESSAGE: ends the script, and shows the end of the log.
fail() {
  echo "$1. The log ends:"
  tail -n 30 log
  exit 1
}

new_folder() {
  rm -rf traces
  mkdir traces
}

# start [OPTION...]: starts the checker on device.map and traces, with an empty log.
start() {
  : > log
  "$PROGRAM" "$@" device.map traces 2> $log_to &
  checker=$!
}

# await TEXT [COUNT]: waits until a line of the log has this text, or this many lines do.
await() {
  for _ in $(seq $((patience * 20))); do
    if [ "$(grep -cF -- "$1" log)" -ge "${2:-1}" ]; then return; fi
    sleep 0.05
  done
  fail "expected ${2:-1} lines with '$1'"
}

# expect_end CODE LINE: waits for the checker to end, with this exit code and this last line.
expect_end() {
  code=0
  wait $checker || code=$?
  if [ "$code" != "$1" ] || [ "$(tail -n 1 log)" != "$2" ]; then
    fail "expected exit code $1 and '$2', but it exited with $code"
  fi
}

# stop CODE LINE: signals the checker, which has to end in the same way.
stop() {
  kill -TERM $checker
  expect_end "$1" "$2"
}
