# Notes

## Open questions about the spec
None.

## Rules that must always hold
1. After a write that's replayed, each plain bit of an enabled byte has the written bit, each `w1c` bit there that's written as 1 is a known 0, and every other bit has what it had before. A plain bit is one that's in none of its register's masks.
2. A read-only bit has its reset value, and is known, whatever is written, skipped or read, even with `--resync`.
3. A read is a mismatch just when it has a wrong bit. That's a `wo` bit that reads 1, an `hw` flag that reads 0 while the shadow holds a known 1, or any other bit without `hw` that's known and differs from the shadow. It's reported exactly once, with its file, line, register and both values, which differ in just the wrong bits.
4. Each test starts from the reset values, and one test's writes never affect another test.
5. A trace that's truncated or restarted starts its test over from reset, with every bit known.
6. A line that's only half written is never judged, and how the simulator's writes are cut up makes no difference.
7. A run never passes if something that the checker saw went unchecked, if a bit became unknown, or if a trace ended with no access. `SET` and `RESET` aren't accesses.
8. The checker reads nothing but its map and its folder.
9. A write never sets a flag, which is a `w1c` or `rc` bit. Only a plain bit, or a `w1c` bit that held 1, ever becomes unknown.
10. A read of a register clears its `rc` bits once it's compared, even if it's a mismatch or its data can't be used.
11. `RESET` puts every register of its test back to its reset value, with every bit known. What was reported stands.
12. A device that does just what its map says never gets a mismatch from a complete trace with no skipped line, whenever its `hw` bits change.
13. Without `--resync`, maps and traces that use none of `w1c`, `rc`, `wo`, `hw`, `SET` and `RESET` get the same mismatches, totals and exit code as they did before those were added.
14. With `--resync`, a mismatch is reported as it is without, and then each wrong plain bit or flag holds what was read, before the `rc` bits are cleared. The option changes no other bit, register or test, and no line that's `not checked`.
15. With `--resync`, each test's first mismatch and the run's exit code are the same as without it, apart from the race with a restart that's described below.
16. Without `--resync`, every log and exit code is as it was before that was added.
17. Memory doesn't grow with the mismatches that have been reported, and those that wait to be have a limit for the whole folder.
18. With `--once` or at a signal, the checker checks all that had landed when it began to finish, and ends even if a simulator never does. A line has no end only if the file was seen to end within it.

## Other rules
- An access has to give a register's exact address. Addresses may count bytes or words, so the map is checked for repeated names and addresses, but not for overlap.
- A write's data and enables beyond the register's width are ignored, as on a wider bus of up to 128 bits. A read with a bit set beyond the width is a mismatch.
- The formats of the map and the traces are the plain text that README.md gives, and match no particular simulator's.
- Without `--resync`, a wrong read changes nothing in the shadow but the `rc` bits that it clears. Each read that differs is reported, so a register that stays wrong is reported at every read of it, and a restarted test reports its mismatches afresh.
- `--resync` never believes a bit that's read-only, `wo` or beyond the width, but it does believe the same read's other wrong bits.
- `--resync` may change the exit code if a restart races with the checker. A fault that's wiped out while it's being confirmed is `not checked`, and after a mismatch the two modes find different faults. So if a trace is rewritten in that moment, with an earlier line changed so that its first mismatch is still there but is now right, one mode can exit with 3 and the other with 0.
- Even with `--resync`, a mismatch doesn't hold an `hw` flag that it shows as 1, since that bit wasn't wrong. It takes a read that passes.
- A line that can't be replayed, such as one for an address that isn't in the map, is `not checked`, and the rest go on.
- The map's keys are in lower case, and `SET` and `RESET` in upper case. A key may have a mask of 0, and still can't be repeated.
- Lines take effect in the order of the trace. If the hardware sets a flag in the same cycle as an access clears it, the one that wins has to be logged last.
- One `x` or `z` in a bit that's written makes the whole write a skipped one, so even the bits that were driven become unknown, and so does a `w1c` bit that held 1 and was written as 0. Enables of more than 16 bits count as enables that can't be read.
- A read with an `x` or `z` is `not checked` even if that's only in bits that aren't compared, and so is a write whose data can't be read even if the register would take none of it.
- An `x` or `z` counts toward the data's 128 bits as a digit other than 0 does, so a write with one beyond them is `not checked`, even in a byte that isn't enabled.
- The map is read once, at the start. Traces that are already in the folder are checked from their first line.
- A last line with no newline is `not checked` when the checker stops or the file is removed. A restart just drops it.
- When the checker finishes a trace, it checks what had landed when it began to finish, and up to 256 KB more. If that leaves it in the middle of a line, it looks once more for that line's end. A trace that's restarted again and again meanwhile is `not checked`.
- An empty trace is logged with its file and no line, and only when the checker stops or lets the file go. Only the file's last run matters, so an empty run that's restarted isn't logged, but an empty file that another replaces is. It still counts as a test. A trace with a line that's `not checked`, such as a bad `SET`, isn't also logged as empty.
- The totals and the exit code cover every run that was seen, so a restart doesn't clear a mismatch. Each run counts as a test.
- Zero bytes at the start of a trace are skipped. They're left by truncating a file that the simulator still has open.
- A restart in place is recognized by the file being shorter than at the last look, or no longer beginning with what was read. If it has grown back before the checker looks, with the very same bytes as far as they were read, it goes on as the same run, whose mismatches have been reported already.
- A fault in a line is reported only once the file is known still to begin with all that was replayed. For a trace that has changed, that means reading it again, at a few GB a second if it's in memory. The mismatch waits for that, however long the trace is. Other traces don't, unless over 200,000 faults are waiting in all.
- Beyond 256 KB, a write that leads to no fault compares only the last 4 KB that were read. The rest is compared about a second after the simulator closes the file, and when the checker stops. A restart that only this catches is reported then, and so is any wrong read that the old run's shadow had let through.
- Lines that a restart wipes out before they're read can't be checked. That's logged as `not checked` if the restart is recognized and the checker knew of them from an earlier look, even if they may have been the new run's. So is a line that's wiped out while its fault is being confirmed, unless the new run has the same bytes there.
- A trace that's renamed to another `*.trace` name in the folder goes on as the same test, however far behind the checker is. One that's removed or moved out is checked as far as it goes a second or two later, or is `not checked` if it was gone before it could be opened, even if another has taken its name. The checker can't tell that from a hard link that's made and removed, or removed and made again, before it looks, so those are `not checked` too. So may a trace be that was in fact checked, if it's moved to a new subfolder before it's opened, if it's renamed in or moved from a new or renamed subfolder before it's opened there, if it's renamed and renamed back before the checker looks, if it or its folder swaps names with another, or if the kernel's queue overflows between two of its renames. Each name is logged for such reasons only once.
- A trace that has been let go, as one is after it's moved out or renamed to `a.trace.1`, has no later lines checked. If it comes back it's a new test, and its mismatches are reported again. One that has a hard link elsewhere is looked for by listing the folder, so it isn't let go until it has been unchanged for a second, and may be let go too soon if its subfolder is renamed during that listing.
- A restart, or an overflow of the kernel's queue of changes, doesn't in itself keep a run from passing. So a run can pass with a wrong read that the checker never saw.
- A trace that comes and goes unannounced is never seen. That can happen in a subfolder that was made or renamed since the checker last looked, or while the kernel's queue of changes has overflowed.
- A trace that's only seen in such a subfolder, and is gone before it's opened, is `not checked` too. But if a folder of that name is then renamed or removed, the trace may have been in a later one, so any trace that turns up with the same file name is taken for it.
- A trace with several hard links is one test, reported under the first of its names that was seen and that it still has. A write through a link that isn't a `*.trace` in the folder isn't announced, so it waits for the trace's next change or for the checker to stop.
- A `*.trace` that's a symbolic link, a pipe or unreadable is `not checked`, and so is a subfolder that can't be read. That includes `latest.trace`, a link to a trace that's checked under its own name.
- No symbolic link is followed to a trace. One that leads out of the folder is `not checked`, whatever it leads to, even the map or nothing, and so is one that leads to such a link. One that leads to somewhere in the folder, whose traces are checked under their own names, is left alone unless it's a `*.trace`, forms a loop or can't be looked into.
- A link may get back into the folder by its real path, as `../traces/run1` does, or by FOLDER as it was given, if that's an absolute path. Any other way through what's outside counts as leading out, since the checker doesn't look there.
- The checker's own log mustn't be a `*.trace` in the folder. It would log each of its own lines as `not checked`, without end.
- If the folder itself is removed or moved, the checker finishes the traces that it has open, logs `file="."` as `not checked`, and exits. It does the same within about a second if FOLDER comes to lead elsewhere, as when a link is pointed at the next run or a folder above it is moved. It never goes on with a folder that takes the lost one's place.
