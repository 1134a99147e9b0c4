# regcheck

Follows the register access traces that a simulator writes to a folder, and replays each line against a shadow of the device's registers as it lands. A read that differs from the shadow is reported at once, so you can stop a long run early.

## Running it
Build it with `stet build -o tmp/regcheck`. Then, with that on your PATH:

    cat > device.map <<END
    # NAME  ADDRESS  WIDTH  RESET  READ_ONLY
    CTRL    0x00     32     a5     ff00_0000
    KEY     0x10     128    0      0
    END
    mkdir traces
    cat > traces/smoke.trace <<END
    W 00 11223344 e  # bytes 1 to 3, though byte 3 is read-only
    R 00 002233a5
    R 00 112233a5
    END
    regcheck device.map traces

It logs this on standard error, and the last line when you press Ctrl-C:

    info: test started file="smoke.trace"
    error: mismatch file="smoke.trace" line=3 register="CTRL" expected="0x002233a5" actual="0x112233a5"
    error: failed tests=1 mismatches=1 unchecked=0

At SIGINT, SIGTERM or SIGHUP it checks what has landed, and exits. With `--once` it does that straight away, which suits a run that has finished. It doesn't wait for a simulator that's still writing, so lines that land later may be left.

| Exit code | Meaning |
|-|-|
| 0 | Every line was checked, and no read differed |
| 1 | A read differed |
| 2 | It couldn't start: the arguments or the map are wrong, or the folder can't be read |
| 3 | No read differed, but something was logged as `not checked`, or there was no trace |

## The files
The map has one register on a line, as above. WIDTH is in bits, from 1 to 128, in decimal. READ_ONLY is a mask of the bits that keep their reset value. More masks may follow, as the next section shows.

Each `*.trace` file in the folder, or below it, is one test. A line is `W ADDRESS DATA ENABLES`, `R ADDRESS DATA`, `SET ADDRESS BITS` or `RESET`, and has to end in a newline. The first two are accesses. Bit 0 of ENABLES is for the least significant byte.

All other numbers are hex, and may have `0x` and underscores. An address has up to 64 bits, DATA and BITS up to 128 and ENABLES up to 16. `#` starts a comment in both kinds of file.

A digit of a write's DATA may be `x` or `z`, in either case, for four undriven bits. As in Verilog, one that's the first digit also fills every place to its left, and a leading `0x` is still the prefix. The write is replayed if each such bit is in a byte that isn't enabled, beyond the width, read-only, `rc`, `wo` or only `hw`, as in `W 0 xxxxxx12 1`. A read with such a digit is `not checked`.

**Have the simulator always print the prefix.** In bare hex, a value whose first digit is 0 and whose second is undriven comes out as `0x123456`, and nothing in the text tells that from a prefix. It's taken for `00123456`, so such a read can pass, and such a write gives known zeros, with no warning. With the prefix it's `0x0x123456`, and the undriven digit is seen.

A write whose data or enables can't be used is `not checked`, and the bits that it may have changed become unknown in that test. Those are the plain bits of its enabled bytes, and the `w1c` bits there that held 1. Every byte counts as enabled if the enables can't be read. A later write that's replayed makes the plain bits of its enabled bytes known again, but a read doesn't. A `w1c` bit is known again once it's written as 1 or `SET`, or if it's `hw` and a read that passes shows a 1. A read is compared on all the other bits, and in a mismatch `expected` shows the unknown bits as they were read.

That takes a `W` line of four fields, to an address in the map. An `R` line of three fields whose data can't be used still clears its register's `rc` bits. Any other line that's skipped changes nothing, so if it was meant to, right reads after it may be reported as mismatches.

A trace that's truncated, rewritten or replaced starts its test over from reset. One that ends with nothing but blank lines, comments, leading zero bytes and good `SET` and `RESET` lines is `not checked`, since its simulator may have crashed. NOTES.md has the finer rules.

A trace or its subfolder may be renamed, and the old name used again. But one that's gone before it can be opened is `not checked`, and some good cases look just the same if the checker is behind. One is a new trace that's moved to a new subfolder. Another is a new trace that's renamed right after its subfolder is, as in `mv t/p t/q; mv t/q/a.trace t/q/b.trace`, which renaming the trace first avoids. NOTES.md lists the rest.

It reads nothing but the map and the folder. So any symbolic link that leads out of the folder is `not checked`, whatever it leads to.

Save both kinds of file without a byte order mark, which spoils the first line.

Have the simulator truncate or replace a trace to restart it. If it writes over the old lines, the checker sees a mix of two runs, and may report a mismatch that neither had. Changing an earlier line in place, even a comment, counts as a restart, so the trace's mismatches are reported again.

Each subfolder takes one of Linux's inotify watches. If those run out, the reason that's logged is `too many files are open`, but the limit to raise is `fs.inotify.max_user_watches`.

Run it on the machine that runs the simulator. Linux doesn't announce another machine's writes to a network folder, so those are only checked at the end. It keeps each trace open, so `ulimit -Hn` has to exceed the number of traces, even with `--once`. A line is held in memory until it ends, however long it is, but a mismatch takes none once it's reported.

## Describing a real device
After READ_ONLY, a line of the map may have each of these once, in any order. A mask has to fit the width, and a bit that's in none is a plain one. `w1c` and `rc` bits are called flags.

| Field | Its bits |
|-|-|
| `w1c=MASK` | Writing 1 in an enabled byte clears one, and writing 0 leaves it |
| `rc=MASK` | Writes leave them. A read is compared and then clears them, even if it's a mismatch |
| `wo=MASK` | They must read as 0, whatever was written and whatever the reset value |
| `hw=MASK` | The hardware changes them at will, so they're never compared |
| `hw=MASK`, on a flag | The hardware may set it at any time, so reading 1 is always right. Once a read that passes has shown a 1, it must read 1 until it's cleared |

No bit may be in two of READ_ONLY, `w1c`, `rc` and `wo`, and an `hw` bit can't be read-only or `wo`.

`SET ADDRESS BITS` says that the hardware has just set these flags. A flag without `hw` is compared like a plain bit, so the simulator has to log each time that it's set. BITS is plain hex, and may be 0. The line is `not checked` if it has a bit that isn't a flag. `RESET` puts every register of that test back to its reset value, with every bit known. It logs nothing, and isn't a new test.

Here's a small UART, and a test of it:

    cat > uart.map <<END
    # NAME  ADDRESS  WIDTH  RESET  READ_ONLY
    CTRL    00       32     0      ffffff00
    STATUS  04       32     1      fffffffc  hw=3
    IRQ     08       32     0      ffff0000  w1c=ffff hw=ff00
    TX      0c       32     0      ffffff00  wo=ff
    ERR     10       32     0      ffffff00  rc=ff hw=f0
    END
    mkdir uart
    cat > uart/send.trace <<END
    W 00 83 1
    W 0c 41 1
    R 0c 0       # TX is write-only
    R 04 2       # STATUS may read anything in its two low bits
    R 04 1
    SET 08 5     # the hardware raises two interrupts,
    R 08 0105    # and bit 8, which is hw, needs no SET
    W 08 0101 3  # this clears bits 0 and 8
    R 08 0004
    SET 10 3
    R 10 13      # reading ERR clears it
    R 10 0
    RESET
    R 00 0
    R 08 8004    # bit 15 may have been set since, but bit 2 should be clear
    END
    regcheck --once uart.map uart

In a mismatch, `expected` differs from `actual` in just the wrong bits:

    info: test started file="send.trace"
    error: mismatch file="send.trace" line=15 register="IRQ" expected="0x00008000" actual="0x00008004"
    error: failed tests=1 mismatches=1 unchecked=0

## Reporting a lost write once
If the device loses a write to a register that's then polled, every read of it is a mismatch. With `--resync`, which works with or without `--once`, the checker reports a mismatch as usual and then believes the device. The shadow takes the value that was read, and the test goes on from there:

    echo 'DATA 04 32 0 0' > data.map
    mkdir lossy
    cat > lossy/poll.trace <<END
    W 4 11223344 f
    R 4 11220044  # a mismatch
    R 4 11220044  # now right
    W 4 55 1
    R 4 11220055  # right
    R 4 11223355  # a mismatch, with expected="0x11220055"
    END
    regcheck --once --resync data.map lossy

- Only the wrong bits change, in that register of that test, so an unknown bit stays unknown. `RESET` and a restart still go back to the map's reset values.
- A `w1c` flag that wrongly read 1 holds 1 until it's cleared, and one that wrongly read 0 holds 0. The read still clears its register's `rc` bits afterward.
- A bit that's read-only, `wo` or beyond the width is never believed, since the map says what it reads as. One that's stuck is still reported at every read, and so is an `rc` bit that's stuck at 1.
- The totals count the mismatches that were reported. Each test's first mismatch and the exit code are the same as without the option, unless a restart wipes out faults that are still being confirmed, as NOTES.md explains.

## What's proved
These hold with or without `--resync`, unless they say otherwise. The *replay* is the part that judges a trace's lines, and a *fault* is a mismatch or a line that's `not checked`.

- **A write** that parses, to an address in the map, is replayed just when it has no `x` or `z` in a plain or `w1c` bit of an enabled byte. It then gives each plain bit there the written bit, clears each `w1c` bit there that's written as 1, and leaves every other bit and register as it was. It never sets a flag. After any lines at all, read-only bits are known and have their reset value, and no bit beyond the width is set or unknown.
- **A skipped write** makes unknown just the bits that are described above, and they're known again just as it says. A trace in which a bit was ever unknown has a line that's `not checked`.
- **A read** is a mismatch just when it has a bit that's wrong by the rules above, and `expected` differs from it in just those bits. It then clears its register's `rc` bits, even if it was a mismatch or its data couldn't be used. One that passes also holds each `hw` `w1c` bit that it shows as 1. It changes nothing else, except with `--resync`.
- **With `--resync`,** a mismatch first gives each wrong plain bit or flag of its register the value that was read. It changes no other bit or register, and makes no bit known or unknown. So a plain or `w1c` bit that reads the same twice in a row is right the second time, and a known one without `hw` that changes in between is wrong.
- **With and without `--resync`,** the replay of the same lines finds the same first mismatch, if there is one, and the same lines that can't be checked.
- **A `SET`** puts a known 1 in just its bits, if they're all flags of a register in the map, and is otherwise a fault that changes nothing. **A `RESET`** gives every register its reset value, with every bit known.
- **A device that does what its map says** gets no mismatch from the replay of a trace that has no line missing or skipped, whenever its `hw` bits change. src/device.stet says what such a device may do.
- **A line of a trace** parses just as the grammar above says. No valid line is refused, and no number is cut short.
- **A map that's accepted** has the register of each line that isn't blank, and no others, each reset value and mask fits its width, and no bit is in two masks that can't share it. That a valid map is accepted is proved for each line, and only tested for the whole file.
- **The replay** of a run's bytes finds just the faults that src/rules.stet defines, each once and on its own line. A read is judged by the reset value with each earlier line applied in turn, and a mismatch holds that register and both values. How the bytes are cut into pieces makes no difference, and a line with no newline isn't judged.
- **A new or restarted test** has the reset values, no unknown bits and no faults left from the old run, and a restart keeps `--resync` on or off. The replay is given the file's bytes from just where it had got to.
- **Between restarts,** each fault that's found is reported once and in order, and only after a check that the file still begins with what was replayed. A trace isn't taken as caught up until it has been read as far as it was seen to go. This and the next rule assume that the disk gives no error.
- **When the checker finishes a trace,** no fault is left waiting. The run can't pass if what was read ends in half a line that isn't blank, or has no access.
- **The record of file names** only ever offers a trace a name that it lists for that trace. Keeping it up to date through renames and links is only tested, and so is the name in the log.
- **The verdict** is a failure just when a mismatch was reported, and a pass just when there was a test, no mismatch and nothing `not checked`.
- **Each mismatch that's reported** is handed to the log once. That doesn't prove that it arrives: after a signal, lines are dropped if the log goes to a full pipe that isn't read for 5 seconds, as with a pager. The exit code is still right.

## What's only tested
- Finding the traces, giving each file the map, the choice of `--resync`, its own shadow and its turns, reading what had landed when the checker stops, and noticing each file, link or folder that can't be checked.
- That a renamed trace stays one test, that nothing is called lost that never existed, that a whole line is never said to have no end, that it ends while a simulator goes on, and how much memory it takes.
- Telling that a trace was restarted, including the check above, which compares a 64-bit checksum, and is skipped if the file's size and time of change are as they were. Also what's logged for the lines that a restart wipes out.
- That an empty trace is logged only once, and only at its end, and that no other is called empty.
- The text of the log, the reason that's given for a wrong map, and the exit code, including that `--resync` leaves it the same.

That it reads only the map and the folder is checked at each file operation, against the limits in package.stet.

The tests compare the replay with a bit-by-bit model that draws every kind of bit, `x` and `z` digits, skipped writes, `SET` and `RESET`, and with a working device whose `hw` bits change at random. Those and the simulated machine below run with and without `--resync`. They compare where links lead with where the system follows them, and the whole program with a model on a simulated machine. That draws half lines, empty traces, restarts that have grown back, long traces, removals, renames, swaps, subfolders and hard links, both with a checker that keeps up and with one that's stopped meanwhile. Other tests draw runners that file their folders away while the checker hears of it late, and simulators that write while it finishes. The scripts in test/ use real files and signals, four simulators at once, a long queue of changes at the signal, an overflow of that queue, 300,000 mismatches in a row, 800,000 lines on 10,000 registers with flags, and a million polls of lost writes with `--resync`. They also follow 8,000,000 mismatches in 400 traces, and floods in 100 long traces at once, in under 100 MB.

## Speed
On one machine it checked a finished trace of 820 MB and 20 million lines in 4 to 5 seconds. A trace that's still being written is read again before a fault in it is reported, so a wrong read that was added to that one took 0.3 seconds to appear. Another test's took 5 ms meanwhile. Catching up with it while it grew, with mismatches throughout, took about 6 seconds and 6 MB.

A trace with tens of millions of mismatches is much slower to check while it's still being written, since it's read again for each batch of them. One with 20 million took 75 seconds, against 34 once it was finished, and the gap widens with the size.
