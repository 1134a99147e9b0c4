# regcheck

Follows the register access traces that a simulator writes to a folder, and replays each line against a shadow of the device's registers as it lands. A read that differs from the shadow is reported at once, so you can stop a long run early.

## Running it
Build it with `stet build -o tmp/regcheck`. Then, with that on your PATH:

    cat > device.map <<END
    # NAME  ADDRESS  WIDTH  RESET  READ_ONLY
    CTRL    0x00     32     a5     ff00_0000
    KEY     0x10     128    0      0
    END
    mkdir traces
    cat > traces/smoke.trace <<END
    W 00 11223344 e  # bytes 1 to 3, though byte 3 is read-only
    R 00 002233a5
    R 00 112233a5
    END
    regcheck device.map traces

It logs this on standard error, and the last line when you press Ctrl-C:

    info: test started file="smoke.trace"
    error: mismatch file="smoke.trace" line=3 register="CTRL" expected="0x002233a5" actual="0x112233a5"
    error: failed tests=1 mismatches=1 unchecked=0

At SIGINT, SIGTERM or SIGHUP it checks what has landed, and exits. With `--once` it does that straight away, which suits a run that has finished.

| Exit code | Meaning |
|-|-|
| 0 | Every line was checked, and no read differed |
| 1 | A read differed |
| 2 | It couldn't start: the arguments or the map are wrong, or the folder can't be read |
| 3 | No read differed, but something was logged as `not checked`, or there was no trace |

## The files
The map has one register on a line, as above. WIDTH is in bits, from 1 to 128, in decimal. READ_ONLY is a mask of the bits that no write changes.

Each `*.trace` file in the folder, or below it, is one test. A line is `W ADDRESS DATA ENABLES` or `R ADDRESS DATA`, and has to end in a newline. Bit 0 of ENABLES is for the least significant byte.

All other numbers are hex, and may have `0x` and underscores. An address has up to 64 bits, data up to 128 and ENABLES up to 16. `#` starts a comment in both kinds of file.

A digit of a write's DATA may be `x` or `z`, in either case, for four undriven bits. As in Verilog, one that's the first digit also fills every place to its left, and a leading `0x` is still the prefix. The write is replayed if each such bit is in a byte that isn't enabled, beyond the width or read-only, as in `W 0 xxxxxx12 1`. A read with such a digit is `not checked`.

A write whose data or enables can't be used is `not checked`, and the bits that it may have changed become unknown in that test. Those are the writable bits of its enabled bytes, or all of the register's writable bits if the enables can't be read. A later write that's replayed makes the bytes that it enables known again, but a read doesn't. A read is compared on all the other bits, and in a mismatch `expected` shows the unknown bits as they were read.

That takes a `W` line of four fields, to an address in the map. Any other line that's skipped changes nothing, so if it was meant as a write, right reads after it may be reported as mismatches.

A trace that's truncated, rewritten or replaced starts its test over from reset. One that ends with nothing but blank lines, comments or leading zero bytes is `not checked`, since its simulator may have crashed. NOTES.md has the finer rules.

It reads nothing but the map and the folder. So any symbolic link that leads out of the folder is `not checked`, whatever it leads to.

Run it on the machine that runs the simulator. Linux doesn't announce another machine's writes to a network folder, so those are only checked at the end. It keeps each trace open, so `ulimit -Hn` has to exceed the number of traces, even with `--once`. A line is held in memory until it ends, however long it is.

## What's proved
- **A write** that parses, to an address in the map, is replayed just when it has no `x` or `z` in a writable bit of an enabled byte. It then gives each enabled byte the written byte, and leaves every other byte and register as it was. After any lines at all, read-only bits are known and have their reset value, and no bit beyond the width is set or unknown.
- **A skipped write** makes unknown just the bits that are described above, until they're written again. If a bit was ever unknown, the replay finds a line that counts as not checked.
- **A line of a trace** parses just as the grammar above says. No valid line is refused, and no number is cut short.
- **A map that's accepted** has the register of each line that isn't blank, and no others, and each reset value and read-only mask fits its width. That a valid map is accepted is proved for each line, and only tested for the whole file.
- **The replay** of a run's bytes finds just the faults that src/rules.stet defines, each once and on its own line. A read is a mismatch just when it differs, in a bit that's known, from the reset value with the replayed writes merged in, and the mismatch holds that register and both values. How the bytes are cut into pieces makes no difference, and a line with no newline isn't judged.
- **A new or restarted test** has the reset values, no unknown bits and no faults left from the old run. The replay is given the file's bytes from just where it had got to.
- **Between restarts,** each fault that's found goes to the report once and in order, and only after the check that the file still begins with what was replayed. A trace asks for more turns until it has been read as far as it was seen to go. Once it has been finished without an error from the disk, no fault is left waiting, and half an access at its end has been counted as not checked. So has a trace with nothing but blank lines, comments or leading zero bytes, and in any other trace with no access the replay finds a line that counts so.
- **The table of names** gives a file only a name that it has there. Keeping that table up to date is only tested.
- **The verdict** is a failure just when the report was given a mismatch, and a pass just when there was a test and nothing was mismatched or counted as not checked. Each mismatch is logged once.

## What's only tested
- Finding the traces, giving each file its own shadow and its turns, reading it to its end when the checker stops, and noticing each file, link or folder that can't be checked.
- Telling that a trace was restarted, including the check above, which compares a 64-bit checksum, and is skipped if the file's size and time of change are as they were. Also what's logged for the lines that a restart wipes out.
- That an empty trace is logged only once, and only at its end, and that no other is called empty.
- The text of the log, and the exit code.

That it reads only the map and the folder is checked at each file operation, against the limits in package.stet.

The tests compare the replay with a bit-by-bit model that draws `x` and `z` digits and skipped writes, where links lead with where the system follows them, and the whole program with a model on a simulated machine. That draws half lines, empty traces, restarts that have grown back, long traces, removals, renames, swaps, subfolders and hard links, both with a checker that keeps up and with one that's stopped meanwhile. The scripts in test/ use real files and signals, four simulators at once, a long queue of changes at the signal, an overflow of that queue, and 300,000 mismatches in a row.

## Speed
On one machine it checked a finished trace of 820 MB and 20 million lines in 4 to 5 seconds. A trace that's still being written is read again before a fault in it is reported, so a wrong read that was added to that one took 0.3 seconds to appear. Another test's took 5 ms meanwhile. Catching up with it while it grew, with mismatches throughout, took about 6 seconds and 6 MB.
