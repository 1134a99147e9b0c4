# regcheck

Follows the register access traces that a simulator writes to a folder, and replays each line against a shadow of the device's registers as it lands. A read that differs from the shadow is reported at once, so you can stop a long run early.

## Running it
Build it with `stet build -o tmp/regcheck`. Then, with that on your PATH:

    cat > device.map <<END
    # NAME  ADDRESS  WIDTH  RESET  READ_ONLY
    CTRL    0x00     32     a5     ff00_0000
    KEY     0x10     128    0      0
    END
    mkdir traces
    cat > traces/smoke.trace <<END
    W 00 11223344 e  # bytes 1 to 3, though byte 3 is read-only
    R 00 002233a5
    R 00 112233a5
    END
    regcheck device.map traces

It logs this on standard error, and the last line when you press Ctrl-C:

    info: test started file="smoke.trace"
    error: mismatch file="smoke.trace" line=3 register="CTRL" expected="0x002233a5" actual="0x112233a5"
    error: failed tests=1 mismatches=1 unchecked=0

At SIGINT, SIGTERM or SIGHUP it checks what has landed, and exits. With `--once` it does that straight away, which suits a run that has finished.

| Exit code | Meaning |
|-|-|
| 0 | Every line was checked, and no read differed |
| 1 | A read differed |
| 2 | It couldn't start: the arguments or the map are wrong, or the folder can't be read |
| 3 | No read differed, but something was logged as `not checked`, or there was no trace |

## The files
The map has one register on a line, as above. WIDTH is in bits, from 1 to 128, in decimal. READ_ONLY is a mask of the bits that no write changes.

Each `*.trace` file in the folder, or below it, is one test. A line is `W ADDRESS DATA ENABLES` or `R ADDRESS DATA`, and has to end in a newline. Bit 0 of ENABLES is for the least significant byte.

All other numbers are hex, and may have `0x` and underscores. `#` starts a comment in both kinds of file.

A trace that's truncated, rewritten or replaced starts its test over from reset. NOTES.md has the finer rules.

Run it on the machine that runs the simulator. Linux doesn't announce another machine's writes to a network folder, so those are only checked at the end. It keeps each trace open, so `ulimit -Hn` has to exceed the number of traces.

## What's proved
- A write gives each enabled byte the written byte, and leaves every other byte and register as it was. Read-only bits keep their reset value.
- Once a line is parsed, a read of a mapped register is a mismatch just when it differs from the shadow, and the mismatch holds that register and both values. Only a write changes the shadow.
- A new shadow has the reset values, and so does that of a test that's been started over.
- Within one run of a test, the replay counts a line for each newline, and finds no line at fault twice. Each mismatch that's given to the report is logged once, and makes the verdict a failure.

## What's only tested
Parsing, cutting a file into lines, the text of the log, giving each file its own shadow, and all the work of following files, which includes noticing a restart. The tests compare the replay with a bit-by-bit model, and the whole program with a model on a simulated machine. The scripts in test/ use real files and signals, four simulators at once, and an overflow of the kernel's queue of changes.

On one machine it checked a 1.9 GB trace of 40 million lines in 12 seconds and 24 MB, and meanwhile reported another test's mismatch within 40 ms.
