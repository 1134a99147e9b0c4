# regcheck

regcheck is for hardware verification engineers who simulate a device and log its register accesses. It follows the folder that the simulator writes those traces to, and replays each line as it lands against a *shadow*, which is its own copy of what the registers should hold. A read that differs from the shadow is a *mismatch*. It's reported at once, so you can stop a long run early. The program runs on Linux.

## Running it
The command is `regcheck [--once] [--resync] MAP FOLDER`. MAP is a file that describes the registers, and FOLDER is where the traces are. To try it, build it from the top of this project, and go to an empty folder:

    stet build -o tmp/regcheck
    export PATH="$PWD/tmp:$PATH"
    cd "$(mktemp -d)"

Then write a map and a trace, and start the checker:

    cat > device.map <<END
    # NAME  ADDRESS  WIDTH  RESET  READ_ONLY
    CTRL    0x00     32     a5     ff00_0000
    KEY     0x10     128    0      0
    END
    mkdir traces
    cat > traces/smoke.trace <<END
    W 00 11223344 e  # bytes 1 to 3, though byte 3 is read-only
    R 00 002233a5
    R 00 112233a5
    END
    regcheck device.map traces

It logs this on standard error, and the last line when you press Ctrl-C:

    info: test started file="smoke.trace"
    error: mismatch file="smoke.trace" line=3 register="CTRL" expected="0x002233a5" actual="0x112233a5"
    error: failed tests=1 mismatches=1 unchecked=0

Until you stop it, it keeps following the folder, so a line or a trace that you add from another terminal is checked straight away. At SIGINT, SIGTERM or SIGHUP it checks what has landed, and exits. With `--once` it does that without waiting for a signal, which suits a run that has finished.

A line or a file that it can't judge is logged as `not checked`, and keeps the run from passing.

| Exit code | Meaning |
|-|-|
| 0 | Every line was checked, and no read differed |
| 1 | A read differed |
| 2 | It couldn't start: the arguments or the map are wrong, or the folder can't be read |
| 3 | No read differed, but something was logged as `not checked`, or there was no trace |

## The formats
Both kinds of file are plain text, and match no particular simulator's. Fields are separated by spaces or tabs, and `#` starts a comment. Every number but WIDTH is in hex, and may have `0x` and underscores. An address has up to 64 bits.

### The map
Each line describes one register, as `NAME ADDRESS WIDTH RESET READ_ONLY`. WIDTH is in bits, from 1 to 128, in decimal. RESET is the value that the register starts with, and READ_ONLY is a mask of the bits that keep that value through every write.

After READ_ONLY, a line may have each of these masks once, in any order. A mask has to fit the width. A bit that's in no mask is called *plain*, and `w1c` and `rc` bits are called *flags*.

| Field | Its bits |
|-|-|
| `w1c=MASK` | Writing 1 in an enabled byte clears one, and writing 0 leaves it |
| `rc=MASK` | Writes leave them. A read is compared and then clears them, even if it's a mismatch |
| `wo=MASK` | They must read as 0, whatever was written and whatever the reset value |
| `hw=MASK` | The hardware changes them at will, so they're never compared |
| `hw=MASK`, on a flag | The hardware may set it at any time, so reading 1 is always right. Once a read that passes has shown a 1, it must read 1 until it's cleared |

No bit may be in two of READ_ONLY, `w1c`, `rc` and `wo`, and an `hw` bit can't be read-only or `wo`.

### The traces
Each `*.trace` file in the folder, or below it, is one test, and has its own shadow. Each line has to end in a newline, and is one of these:

| Line | Meaning |
|-|-|
| `W ADDRESS DATA ENABLES` | The register was written. Each bit of ENABLES enables one byte, and bit 0 is for the least significant. The other bytes keep their values |
| `R ADDRESS DATA` | The register was read, and returned DATA |
| `SET ADDRESS BITS` | The hardware has just set these flags. BITS may be 0, but can't have a bit that isn't a flag |
| `RESET` | Every register of this test went back to its reset value. This logs nothing, and isn't a new test |

DATA and BITS have up to 128 bits, and ENABLES up to 16. A flag without `hw` is compared like a plain bit, so the simulator has to log a `SET` each time that it's set.

A digit of a write's DATA may be `x` or `z`, in either case, for four undriven bits. As in Verilog, one that's the first digit also fills every place to its left. A leading `0x` is always the prefix, so see the advice under [Limits](#limits).

A trace that's truncated, rewritten or replaced starts its test over from reset. A trace or its subfolder may be renamed, and the old name used again.

## Checking a real device
Here's a small UART, and a test of it:

    cat > uart.map <<END
    # NAME  ADDRESS  WIDTH  RESET  READ_ONLY
    CTRL    00       32     0      ffffff00
    STATUS  04       32     1      fffffffc  hw=3
    IRQ     08       32     0      ffff0000  w1c=ffff hw=ff00
    TX      0c       32     0      ffffff00  wo=ff
    ERR     10       32     0      ffffff00  rc=ff hw=f0
    END
    mkdir uart
    cat > uart/send.trace <<END
    W 00 83 1
    W 0c 41 1
    R 0c 0       # TX is write-only
    R 04 2       # STATUS may read anything in its two low bits
    R 04 1
    SET 08 5     # the hardware raises two interrupts,
    R 08 0105    # and bit 8, which is hw, needs no SET
    W 08 0101 3  # this clears bits 0 and 8
    R 08 0004
    SET 10 3
    R 10 13      # reading ERR clears it
    R 10 0
    RESET
    R 00 0
    R 08 8004    # bit 15 may have been set since, but bit 2 should be clear
    END
    regcheck --once uart.map uart

In a mismatch, `expected` differs from `actual` in just the wrong bits:

    info: test started file="send.trace"
    error: mismatch file="send.trace" line=15 register="IRQ" expected="0x00008000" actual="0x00008004"
    error: failed tests=1 mismatches=1 unchecked=0

## Lines that can't be checked
A write with undriven bits is replayed as long as the register takes none of them, as in `W 0 xxxxxx12 1`. That means that each is in a byte that isn't enabled, or is beyond the width, read-only, `rc`, `wo` or only `hw`.

Any other write whose data or enables can't be used is skipped, and is `not checked`. The bits that it may have changed then become *unknown* in that test. Those are the plain bits of its enabled bytes, and the `w1c` bits there that held 1. Every byte counts as enabled if the enables can't be read. Later reads are compared on all the other bits, and in a mismatch `expected` shows the unknown bits as they were read.

A later write that's replayed makes the plain bits of its enabled bytes known again, but a read doesn't. A `w1c` bit is known again once it's written as 1 or `SET`, or if it's `hw` and a read that passes shows a 1. `RESET` makes every bit known.

A read whose data can't be used, as when it has an `x` or a `z`, is `not checked`, but still clears its register's `rc` bits.

Only writes and reads are *accesses*. A trace that ends with nothing but blank lines, comments and good `SET` and `RESET` lines is `not checked`, since its simulator may have crashed.

## Reporting a lost write once
If the device loses a write to a register that's then polled, every read of it is a mismatch. With `--resync`, which works with or without `--once`, the checker reports a mismatch as usual and then believes the device. The shadow takes the value that was read, and the test goes on from there:

    echo 'DATA 04 32 0 0' > data.map
    mkdir lossy
    cat > lossy/poll.trace <<END
    W 4 11223344 f
    R 4 11220044  # a mismatch
    R 4 11220044  # now right
    W 4 55 1
    R 4 11220055  # right
    R 4 11223355  # a mismatch, with expected="0x11220055"
    END
    regcheck --once --resync data.map lossy

- Only the wrong bits change, in that register of that test, so an unknown bit stays unknown. `RESET` and a restart still go back to the map's reset values.
- A `w1c` flag that wrongly read 1 holds 1 until it's cleared, and one that wrongly read 0 holds 0. The read still clears its register's `rc` bits afterward.
- A bit that's read-only, `wo` or beyond the width is never believed, since the map says what it reads as. One that's stuck is still reported at every read, and so is an `rc` bit that's stuck at 1.
- The totals count the mismatches that were reported. Each test's first mismatch and the exit code are the same as without the option, unless a restart wipes out faults that are still being confirmed, as NOTES.md explains.

## Limits
NOTES.md has the finer rules behind these.

### What the simulator writes
- **Have the simulator always print the `0x` prefix.** In bare hex, a value whose first digit is 0 and whose second is undriven comes out as `0x123456`, and nothing in the text tells that from a prefix. It's taken for `00123456`, so such a read can pass, and such a write gives known zeros, with no warning. With the prefix it's `0x0x123456`, and the undriven digit is seen.
- A line with the wrong number of fields or an address that isn't in the map is `not checked`, and so is a bad `SET`. Such a line changes nothing in the shadow. So if it was meant to, right reads after it may be reported as mismatches.
- Save both kinds of file without a byte order mark, which spoils the first line.
- Have the simulator truncate or replace a trace to restart it. If it writes over the old lines, the checker sees a mix of two runs, and may report a mismatch that neither had. Changing an earlier line in place, even a comment, counts as a restart, so the trace's mismatches are reported again.

### What happens in the folder
- A run can pass with a wrong read that the checker never saw. That happens if a restart wipes the line out before the checker looks, if the line is written after its trace has left the folder, or if the whole trace comes and goes in a new subfolder. The checker also doesn't wait for a simulator that's still writing when it stops.
- A trace that's gone before it can be opened is `not checked`, and some good cases look just the same if the checker is behind. One is a new trace that's moved to a new subfolder. Another is a new trace that's renamed right after its subfolder is, as in `mv t/p t/q; mv t/q/a.trace t/q/b.trace`, which renaming the trace first avoids.
- The checker reads nothing but the map and the folder, and follows no symbolic link to a trace. So any link that leads out of the folder is `not checked`, whatever it leads to.

### The machine
- Run it on the machine that runs the simulator. Linux doesn't announce another machine's writes to a network folder, so those are only checked at the end.
- It keeps each trace open, so `ulimit -Hn` has to exceed the number of traces, even with `--once`.
- Each subfolder that it follows takes one of Linux's inotify watches. If those run out, the reason that's logged is `too many files are open`, but the limit to raise is `fs.inotify.max_user_watches`.
- A line is held in memory until it ends, however long it is. A mismatch takes no memory once it's reported.
- After a signal, log lines are dropped if they go to a full pipe that isn't read for 5 seconds, as with a pager. The exit code is still right.
- A trace with tens of millions of mismatches is much slower to check while it's still being written, since it's read again for each batch of them. One with 20 million took 75 seconds, against 34 once it was finished, and the gap widens with the size.

## What's proved
`stet prove` shows that these hold for every input, with or without `--resync`. They're about how the checker judges one trace, and how it reaches its verdict. Keeping track of the folder's files is only tested.

- **The files are read as described above.** Every well-formed line is understood, and no number is cut short. A map that's accepted has just the registers that its lines give, with masks that fit and don't clash.
- **The shadow follows the rules above** for every write, read, `SET`, `RESET` and skipped line. A write changes only the enabled bytes of its own register, and nothing ever changes a read-only bit.
- **A read is a mismatch just when it has a bit that's wrong by those rules.** Each mismatch is found once, with its line, its register and both values. It makes no difference how the simulator's output is cut up, and half a line is never judged.
- **A device that does what its map says gets no mismatch,** whenever its `hw` bits change, as long as no line of its trace is missing or skipped.
- **`--resync` finds the same first mismatch in a trace,** and the same lines that can't be checked. It believes only the wrong bits of the register that was read, so a plain bit that reads the same twice in a row is reported at most once.
- **A new or restarted test starts from the reset values,** and no mismatch from its old run is reported as the new one's. Noticing the restart is only tested.
- **By the time that a trace is finished, each mismatch found in it has been sent to the log once, in order,** and each line that can't be checked has been counted. A trace that has no access, or ends in half a line that isn't blank or a comment, counts as `not checked` too. This assumes that the disk gives no error, and leaves out mismatches that a restart wipes out before they're reported.
- **A run fails just when a mismatch was reported.** It passes just when there was a test, no mismatch and nothing `not checked`.

That the program can read only the map and the folder isn't a proof, but is checked at each file operation as it runs.

## What's only tested
`stet test --scripts` tests the rest, on a simulated machine and on real files. These have held in every case that was tried, but a rare one could still break them.

- The checker finds every trace, and checks each with its own shadow and the map and options that you gave. When it stops, it finishes every trace as far as that had landed, even if the simulator goes on.
- It notices when a trace is restarted, and says so if that wiped out lines which it knew of. It tells a restart by a 64-bit checksum, and trusts a file whose size and time of change are as they were.
- A renamed trace stays one test, and is logged under its current name. Apart from the cases that NOTES.md lists, no trace is called lost that was in fact checked.
- A file, link or subfolder that can't be checked keeps the run from passing, and so does a disk error. No whole line is said to have no end, and no trace with an access is said to have none.
- A valid map is accepted as a whole, and a wrong one is refused with the right reason.
- The log's text and the exit code are as described, and `--resync` leaves the exit code the same, unless a restart races with the checker.
- Memory stays under 100 MB, in tests with up to 8,000,000 mismatches in 400 traces.

## Speed
On one machine it checked a finished trace of 820 MB and 20 million lines in 4 to 5 seconds. A trace that's still being written is read again before a mismatch in it is reported, so a wrong read that was added to that one took 0.3 seconds to appear. Another test's took 5 ms meanwhile. Catching up with it while it grew, with mismatches throughout, took about 6 seconds and 6 MB.
