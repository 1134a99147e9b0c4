# Reviews

## 2027-01-07, at b169581
Two bugs, neither of which gave a wrong mismatch or a false pass. Below, `d.map` is `CTRL 0 32 a5 0`, and `regcheck d.map t` is following `t`.

### Bugs
**1. A good run ends as incomplete, over traces that never existed.** This happens when a subfolder is renamed and its name is used again before the checker looks, as when a runner works in `cur` and then files it away:

    kill -STOP $checker
    mkdir t/cur; echo 'R 0 a5' > t/cur/a.trace; mv t/cur t/done
    mkdir t/cur; echo 'R 0 a5' > t/cur/b.trace
    kill -CONT $checker; sleep 1; kill -TERM $checker

- Right: `passed tests=2` and exit code 0, as `--once` gives. Both traces are in the folder and were checked, and NOTES.md's exceptions don't cover this.
- It logged `not checked file="done/b.trace" reason="it was gone before it could be opened"`, and exited with 3. There never was a `done/b.trace`.
- It needs no pause. A shell loop of 30 rounds of `mkdir t/cur; echo 'R 0 a5' > t/cur/test$i.trace; sleep .01; mv t/cur t/run$i`, while the checker caught up with another trace of 280 MB, logged 11 to 13 such names in each of three runs. A Python loop of 20 rounds with no sleep logged 11 with an idle checker.
- Two rarer orders, seen with the checker paused, also give `not checked` and exit code 3 for a trace that was checked in full, and NOTES.md doesn't list them. One is a new `t/p/a.trace` in an old subfolder, then `mv t/p t/q; mv t/q/a.trace t/q/b.trace`. The other is an open `t/a.trace`, then `mv t/a.trace t/b.trace; mkdir t/n; mv t/b.trace t/n/`.

**2. Mismatches are lost from the log if its reader pauses after the stop signal,** as a pager does:

    yes 'R 0 1' | head -n 1000 > t/a.trace
    timeout --foreground -s INT 1 regcheck d.map t 2>&1 | (sleep 10; cat > log)

- Right: 1,000 mismatches and the totals, since SPEC.md has each difference reported exactly once.
- The log had 617 mismatches, no totals, and nothing to say that it was cut short. The exit code was still 1. SIGTERM and SIGHUP do the same.
- It takes a full pipe and a pause of over 5 seconds. A slow but steady reader lost nothing, and nor did `--once`. Stet documents that limit for its log, so the owner may choose to accept it. README.md now mentions it.

### Known gaps, for the owner to decide
README.md or NOTES.md names each of these, and I reproduced each. The first three **exit with 0 though a wrong read was written**, and log no warning.
- A trace is removed, or renamed to `a.trace.1`, while the simulator has it open, and the wrong read comes 3 seconds later.
- A wrong read is appended and the trace is restarted before the checker looks.
- A trace comes and goes before the checker looks, in a new subfolder or while the kernel's queue has overflowed.
- With `--resync`, a stuck read-only bit still floods the log: 1,000 polls gave 1,000 mismatches, which is what the ticket set out to stop. So does an `rc` bit that's stuck at 1, as follows from the ticket's own rule.
- The ticket's "same exit code" fails if a trace is rewritten while its first mismatch is being confirmed. The same steps gave 3 without `--resync` and 0 with it. That took a trace of 1.5 GB and a timed pause.
- `latest.trace`, a link to a trace that is checked, turns a good run into exit code 3. So does a link out of the folder to a file that's no trace.
- After `W 0 11`, which lacks its enables, a right `R 0 11` is a mismatch, so the exit code is 1 and not 3.
- A log that's written to `t/log.trace` feeds on itself, at about 1 MB a second.

### What else I tried, and found right
- 6,000 random traces against my own bit-by-bit model of README.md, half with `--resync`. They had every kind of bit, widths from 1 to 128, `x` and `z`, bad enables, `SET`, `RESET` and CR LF. All 102,210 faults agreed.
- 600 random live runs on real files, with half lines, renamed traces and subfolders, and pauses. Each wrong read was reported once, before the signal. 48 runs also had a needless `not checked`. Of the 16 that I read, three were bug 1, and the rest involved a move to a new subfolder.
- Truncation under a running simulator, a trace cut short, hard links, `gzip` and back, a removed folder, scratch folders that come and go, `nohup`, a full or closed standard error, and too few file descriptors.
- Odd file names, including newlines and bytes that aren't UTF-8, 15 spellings of FOLDER, and a map from a pipe.
- 15,000 subfolders with a trace each, a map of a million registers, 12 million mismatches, a line of 1 GB, a hole of 10 GB, and 1,000 mismatches added live to a trace of 700 MB. None took over 25 seconds.

I didn't try unreadable files or network folders.

## 2027-01-07, second review, at 3762185
Four more bugs. None gave a false pass, or called a right read wrong. `d.map` is as above, and each example starts with an empty `t`.

### Bugs
**1. A good run ends as incomplete, over a line that's whole.** This happens when a trace grows while the checker is finishing:

    yes 'R 0 a5' | head -n 40000000 > t/a.trace
    regcheck --once d.map t & sleep .5
    yes 'R 0 a5' | head -n 100000 >> t/a.trace; wait $!

- Right: `passed` and exit code 0, as a second `--once` gives. NOTES.md has only a *last* line with *no* newline as `not checked`.
- It logged `not checked file="a.trace" line=40033134 reason="the line has no end"` and exited with 3, in three runs of three. That line had its newline, and 66,866 lines after it. The append had ended before the checker did.
- A stop signal does the same, with no large file to start from. A Python loop appended `R 0 a5` as fast as it could, one whole line to a write, and the checker got SIGTERM after a second. Two runs of eight exited with 3 in this way, and the rest with 0.

**2. A trace that's renamed twice while the checker is busy becomes a second test, and its mismatch is reported twice.**

    echo 'R 0 2' > t/a.trace; yes 'R 0 1' | head -n 12000000 > t/flood.trace
    regcheck d.map t 2> log & sleep .5
    mv t/a.trace t/b.trace
    for i in $(seq 3000); do echo >> t/sim_one.log; echo >> t/sim_two.log; done
    mv t/b.trace t/c.trace
    sleep 18; kill $!; wait; grep -v flood log

- Right: `tests=2 mismatches=12000001`. SPEC.md has each difference reported exactly once, and NOTES.md has a trace that's renamed to another `*.trace` go on as the same test. This one never had any other kind of name, or left the folder.
- It logged `test started` and the mismatch on line 1 for both `a.trace` and `c.trace`, with `tests=3 mismatches=12000002`, in three runs of three. With 1,000 rounds between the renames it was right.

**3. While it follows a folder, it keeps memory for mismatches that it has already reported.** Here one lost write is polled in each test of a regression, without `--resync`:

    { echo 'W 0 1 f'; yes 'R 0 a5' | head -n 20000; } > one
    for i in $(seq 1000); do cp one t/$i.trace; done
    regcheck d.map t 2> >(tail -n 1)

- Right: tens of MB. `--once` checks the same 137 MB of traces in 14 MB, and README.md warns of memory only for a long line.
- It held 4.4 GB once it had caught up. The totals were right. I didn't push it until it ran out, but the growth is steady: 0.45 GB for 100 traces and 1.8 GB for 400.
- The traces needn't come at once. After 200 that were written and closed one at a time, it sat idle with 0.9 GB.

**4. A trace that's full of mismatches takes minutes longer if it's still being written,** and the time grows much faster than its size:

    yes 'R 0 00000000000000000000000000000001 # poll' | head -n 50000000 > t/a.trace
    timeout 480 sh -c 'while :; do echo R 0 a5 >> t/a.trace; sleep .005; done' &
    time regcheck --once d.map t 2>&1 | tail -n 1

- Right: about the 57 seconds that those 2.2 GB take without the writer, which adds only 1 KB a second.
- It took 281 seconds. 20 million lines took 71, and 5 million took 11. The counts of mismatches were right, though the two longer runs also had one `not checked`, as bug 1 would give.
- NOTES.md says that a changed trace is read again, and this takes tens of millions of mismatches, so the owner may choose to accept it.

### More known gaps, for the owner to decide
These follow from README.md or NOTES.md, aren't in the list above, and were each reproduced. The first four **exit with 0, and log no warning**.
- A value whose first two digits are 0 and `x`, as Verilog's `%h` can print, is taken to have a prefix. After `W 0 00123456 f`, the read `R 0 0x123456` passes though four of its bits were undriven. In a write, those bits become known zeros.
- A trace ends in `R 0 1` with no newline, as after a crash, and is then restarted. The checker had read that line, and drops it. At a stop or a removal, the same line is `not checked`.
- The map is changed while the checker runs. Later tests are judged by the old one, so a read of the old reset value passes.
- A map whose registers overlap, such as `A 0 64 0 0` and `B 4 32 0 0`, is accepted, and a write to B doesn't show in A.
- A simulator that restarts by writing over its trace, without truncating it, can get a mismatch that neither run had. With `W 0 1 f` and `R 0 1` in the file, writing `W 0 2 f` and then `R 0 2` over them gave a mismatch on line 2, and exit code 1.
- Each mismatch is reported again if a header comment is patched in place at the end of a run, or if the trace is moved out for 3 seconds and back.
- One `x` in a read's `hw` bits hides a wrong plain bit in the same read, so the exit code is 3 and not 1.
- A byte order mark spoils a file's first line. A trace that begins `W 0 1 f` then has a right read reported as a mismatch, and a map that begins with a comment is refused.
- An empty placeholder that the real trace is renamed over turns a good run into exit code 3. An editor's lock link, such as `.#a.trace`, is `not checked` too.

### What else I tried, and found right
- 1,500 random live runs with restarts on real files, half with `--resync`: truncated, removed and made again, renamed over, and truncated under an open writer, with traces of up to several MB and a checker that was sometimes paused. None of the 11,025 mismatches was false or repeated, and none in a trace's last run was missed.
- A trace, subfolder, top folder or map that can't be read, from the start or later, and then made readable again.
- Running out of inotify watches, at the start and midway, by injecting the error. It exits with 2 or 3, though its reason, `too many files are open`, points at the wrong limit.
- Renaming a folder of 15,000 traces, while idle and while busy, and removing 60,000 other folders beside them. Neither delayed a new mismatch by more than 4 seconds. Also renaming a subfolder during `--once`, which never hid its mismatch.
- Paths of over 4,096 bytes, odd link targets, and a dozen wrong or unusual command lines.

I didn't try network folders.
