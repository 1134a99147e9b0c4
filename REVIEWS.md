# Reviews

## 2027-01-07, at b169581
Two bugs, neither of which gave a wrong mismatch or a false pass. Below, `d.map` is `CTRL 0 32 a5 0`, and `regcheck d.map t` is following `t`.

### Bugs
**1. A good run ends as incomplete, over traces that never existed.** This happens when a subfolder is renamed and its name is used again before the checker looks, as when a runner works in `cur` and then files it away:

    kill -STOP $checker
    mkdir t/cur; echo 'R 0 a5' > t/cur/a.trace; mv t/cur t/done
    mkdir t/cur; echo 'R 0 a5' > t/cur/b.trace
    kill -CONT $checker; sleep 1; kill -TERM $checker

- Right: `passed tests=2` and exit code 0, as `--once` gives. Both traces are in the folder and were checked, and NOTES.md's exceptions don't cover this.
- It logged `not checked file="done/b.trace" reason="it was gone before it could be opened"`, and exited with 3. There never was a `done/b.trace`.
- It needs no pause. A shell loop of 30 rounds of `mkdir t/cur; echo 'R 0 a5' > t/cur/test$i.trace; sleep .01; mv t/cur t/run$i`, while the checker caught up with another trace of 280 MB, logged 11 to 13 such names in each of three runs. A Python loop of 20 rounds with no sleep logged 11 with an idle checker.
- Two rarer orders, seen with the checker paused, also give `not checked` and exit code 3 for a trace that was checked in full, and NOTES.md doesn't list them. One is a new `t/p/a.trace` in an old subfolder, then `mv t/p t/q; mv t/q/a.trace t/q/b.trace`. The other is an open `t/a.trace`, then `mv t/a.trace t/b.trace; mkdir t/n; mv t/b.trace t/n/`.

**2. Mismatches are lost from the log if its reader pauses after the stop signal,** as a pager does:

    yes 'R 0 1' | head -n 1000 > t/a.trace
    timeout --foreground -s INT 1 regcheck d.map t 2>&1 | (sleep 10; cat > log)

- Right: 1,000 mismatches and the totals, since SPEC.md has each difference reported exactly once.
- The log had 617 mismatches, no totals, and nothing to say that it was cut short. The exit code was still 1. SIGTERM and SIGHUP do the same.
- It takes a full pipe and a pause of over 5 seconds. A slow but steady reader lost nothing, and nor did `--once`. Stet documents that limit for its log, so the owner may choose to accept it. README.md now mentions it.

### Known gaps, for the owner to decide
README.md or NOTES.md names each of these, and I reproduced each. The first three **exit with 0 though a wrong read was written**, and log no warning.
- A trace is removed, or renamed to `a.trace.1`, while the simulator has it open, and the wrong read comes 3 seconds later.
- A wrong read is appended and the trace is restarted before the checker looks.
- A trace comes and goes before the checker looks, in a new subfolder or while the kernel's queue has overflowed.
- With `--resync`, a stuck read-only bit still floods the log: 1,000 polls gave 1,000 mismatches, which is what the ticket set out to stop. So does an `rc` bit that's stuck at 1, as follows from the ticket's own rule.
- The ticket's "same exit code" fails if a trace is rewritten while its first mismatch is being confirmed. The same steps gave 3 without `--resync` and 0 with it. That took a trace of 1.5 GB and a timed pause.
- `latest.trace`, a link to a trace that is checked, turns a good run into exit code 3. So does a link out of the folder to a file that's no trace.
- After `W 0 11`, which lacks its enables, a right `R 0 11` is a mismatch, so the exit code is 1 and not 3.
- A log that's written to `t/log.trace` feeds on itself, at about 1 MB a second.

### What else I tried, and found right
- 6,000 random traces against my own bit-by-bit model of README.md, half with `--resync`. They had every kind of bit, widths from 1 to 128, `x` and `z`, bad enables, `SET`, `RESET` and CR LF. All 102,210 faults agreed.
- 600 random live runs on real files, with half lines, renamed traces and subfolders, and pauses. Each wrong read was reported once, before the signal. 48 runs also had a needless `not checked`. Of the 16 that I read, three were bug 1, and the rest involved a move to a new subfolder.
- Truncation under a running simulator, a trace cut short, hard links, `gzip` and back, a removed folder, scratch folders that come and go, `nohup`, a full or closed standard error, and too few file descriptors.
- Odd file names, including newlines and bytes that aren't UTF-8, 15 spellings of FOLDER, and a map from a pipe.
- 15,000 subfolders with a trace each, a map of a million registers, 12 million mismatches, a line of 1 GB, a hole of 10 GB, and 1,000 mismatches added live to a trace of 700 MB. None took over 25 seconds.

I didn't try unreadable files or network folders.
