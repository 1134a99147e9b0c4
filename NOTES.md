# Notes

## Rules that must always hold
1. After a write that's replayed, each plain bit of an enabled byte has the written bit, each `w1c` bit there that's written as 1 is a known 0, and every other bit has what it had before. So a write never sets a flag, which is a `w1c` or `rc` bit. A plain bit is one that's in none of its register's masks.
2. A read-only bit has its reset value, and is known, whatever is written, skipped or read, even with `--resync`. Only a plain bit, or a `w1c` bit that held 1, ever becomes unknown.
3. A read is a mismatch just when it has a wrong bit. That's a `wo` bit that reads 1, an `hw` flag that reads 0 while the shadow holds a known 1, or any other bit without `hw` that's known and differs from the shadow. It's reported exactly once, with its file, line, register and both values, which differ in just the wrong bits.
4. A read of a register clears its `rc` bits once it's compared, even if it's a mismatch or its data can't be used.
5. Each test starts from the reset values, with every bit known, and one test's writes never affect another test. It goes back to those values at a `RESET`, and when its trace is truncated or restarted. What was reported stands.
6. A line that's only half written is never judged, and how the simulator's writes are cut up makes no difference.
7. A run never passes if something that the checker saw went unchecked, if a bit became unknown, or if a trace ended with no access. `SET` and `RESET` aren't accesses. The exception is a trace that's only glimpsed in a subfolder, which is described under [Lost traces](#lost-traces).
8. The checker reads nothing but its map and its folder.
9. A device that does just what its map says never gets a mismatch from a complete trace with no skipped line, whenever its `hw` bits change.
10. With `--resync`, a mismatch is reported as it is without, and then each wrong plain bit or flag holds what was read, before the `rc` bits are cleared. The option changes no other bit, register or test, and no line that's `not checked`. Each test's first mismatch and the run's exit code stay the same, apart from the race that's described under [`--resync`](#--resync).
11. Memory doesn't grow with the mismatches that have been reported, and those that wait to be have a limit for the whole folder.
12. With `--once` or at a signal, the checker checks all that had landed when it began to finish, and ends even if a simulator never does. A line has no end only if the file was seen to end within it.

## Other rules

### The map
- The map is read once, at the start.
- Its keys are in lower case. A key may have a mask of 0, and still can't be repeated.
- Addresses may count bytes or words, so the map is checked for repeated names and addresses, but not for overlap. An access has to give a register's exact address, and never shows in another register that overlaps it.

### A trace's lines
- Lines take effect in the order of the trace. If the hardware sets a flag in the same cycle as an access clears it, the one that wins has to be logged last.
- A line that can't be replayed is `not checked`, and the rest go on. Examples are an address that isn't in the map, and `SET` or `RESET` in lower case.
- A write's data and enables beyond the register's width are ignored, as on a wider bus of up to 128 bits. Enables of more than 16 bits count as enables that can't be read. A read with a bit set beyond the width is a mismatch.
- Without `--resync`, a wrong read changes nothing in the shadow but the `rc` bits that it clears. Even with it, a mismatch doesn't hold an `hw` flag that it shows as 1, since that bit wasn't wrong.

### Undriven digits
- One `x` or `z` in a bit that's written makes the whole write a skipped one. So even the bits that were driven become unknown, and so does a `w1c` bit that held 1 and was written as 0.
- A read with an `x` or `z` is `not checked` even if that's only in bits that aren't compared, and so is a write whose data can't be read even if the register would take none of it.
- An `x` or `z` counts toward the data's 128 bits as a digit other than 0 does, so a write with one beyond them is `not checked`, even in a byte that isn't enabled.

### `--resync`
- A read that's wrong in a bit that's never believed is still believed in its other wrong bits.
- The option may change the exit code if a restart races with the checker. A fault that's wiped out while it's being confirmed is `not checked`, and after a mismatch the two modes find different faults. So if a trace is rewritten in that moment, with an earlier line changed so that its first mismatch is still there but is now right, one mode can exit with 3 and the other with 0.

### Starting and finishing
- Traces that are already in the folder are checked from their first line.
- The checker finishes a trace when it stops or lets the file go. It checks what had landed when it began to finish, and up to 256 KB more. If that leaves it in the middle of a line, it looks once more for that line's end, and the line is `not checked` if it has none. A trace that's restarted again and again meanwhile is `not checked` too.
- A trace with no access is logged when it's finished, with its file and no line, and still counts as a test. Only the file's last run matters, so an empty run that's restarted isn't logged, but an empty file that another replaces is. A trace with a line that's `not checked`, such as a bad `SET`, isn't also logged as having no access.
- If the folder itself is removed or moved, the checker finishes the traces that it has open, logs `file="."` as `not checked`, and exits. It does the same within about a second if FOLDER comes to lead elsewhere, as when a link is pointed at the next run or a folder above it is moved. It never goes on with a folder that takes the lost one's place.

### Restarts
- Each run of a trace counts as a test, and reports its mismatches afresh. The totals and the exit code cover every run that was seen. Zero bytes at the start of a run are skipped, since they're left by truncating a file that the simulator still has open.
- A restart in place is recognized by the file being shorter than at the last look, or no longer beginning with what was read. If it has grown back with the very same bytes, as far as they were read, it goes on as the same run. Beyond 256 KB, a write that leads to no fault compares only the last 4 KB that were read. The rest is compared about a second after the simulator closes the file, and when the checker stops. Any wrong read that the old run's shadow had let through is reported then.
- A fault in a line is reported only once the file is known still to begin with all that was replayed. For a trace that has changed, that means reading it again, at a few GB a second if it's in memory. The mismatch waits for that, however long the trace is. Other traces don't, unless over 200,000 faults are waiting in all.
- A restart doesn't in itself keep a run from passing, and it just drops a last line with no newline. Lines that it wipes out unread are logged as `not checked` if the restart is recognized and the checker knew of them from an earlier look, even if they may have been the new run's. So is a line that's wiped out while its fault is being confirmed, unless the new run has the same bytes there.

### Renames and hard links
- A trace that's renamed to another `*.trace` name in the folder goes on as the same test, however far behind the checker is.
- One that's removed, moved out or given a name such as `a.trace.1` is finished and let go a second or two later. None of its later lines are checked. If it comes back it's a new test, and its mismatches are reported again.
- A trace with several hard links is one test, reported under the first of its names that was seen and that it still has. A write through a link that isn't a `*.trace` in the folder isn't announced, so it waits for the trace's next change or for the checker to stop.
- A trace that has a hard link elsewhere is looked for by listing the folder, so it isn't let go until it has been unchanged for a second. It may be let go too soon if its subfolder is renamed during that listing.

### Lost traces
- A trace that's gone before it can be opened is lost. It's `not checked`, even if another has taken its name. A name is logged only once for being lost, unreadable or a link.
- A trace that was in fact checked may be taken for lost, if the checker is behind and:
  - a hard link to it is made and removed, or removed and made again
  - it's moved to a new subfolder before it's opened
  - it's renamed in, or moved from, a new or renamed subfolder before it's opened there
  - it's renamed and renamed back
  - it or its folder swaps names with another
  - the kernel's queue of changes overflows between two of its renames
- Nothing is announced in a subfolder that was made or renamed since the checker last looked, or while the kernel's queue has overflowed. A trace that comes and goes there is never seen, and an overflow doesn't in itself keep a run from passing.
- A trace that's only glimpsed, in a listing of such a subfolder, is lost like any other if it's gone before it's opened. But if a folder of that name is then renamed or removed, the trace may have been in a later one, so any trace that turns up with the same file name is taken for it. This is the exception to rule 7.

### Symbolic links and files that can't be read
- A `*.trace` that's a symbolic link, a pipe or unreadable is `not checked`, and so is a subfolder that can't be read. That includes `latest.trace`, a link to a trace that's checked under its own name.
- Any other link is left alone if it leads to somewhere in the folder, unless it forms a loop or can't be looked into. It leads out even if it leads to the map, to nothing or to a link that leads out. It may get back in by the folder's real path, as `../traces/run1` does, or by FOLDER as it was given, if that's an absolute path. Any other way through what's outside counts as leading out, since the checker doesn't look there.
- The checker's own log mustn't be a `*.trace` in the folder. It would log each of its own lines as `not checked`, without end.
