#!/bin/sh
# Runs the built program, $PROGRAM, on real files. It starts in an empty folder.
set -eu

printf 'CTRL 0 32 a5 0\n' > device.map
mkdir traces
printf 'W 0 11223344 e\nR 0 112233a5\n' > traces/good.trace
"$PROGRAM" device.map traces 2> log
grep -qx 'info: passed tests=1 mismatches=0 unchecked=0' log
