# Notes

## Open questions about the spec
- The spec gives no format for the map or for a trace. Both are plain text here, with one register or one access on a line and numbers in hex. Is there a simulator whose format has to be matched?
- "Any difference is reported exactly once" is taken to mean once for each read that differs. A register that stays wrong is reported at each read of it, and a restarted test reports its mismatches afresh. Should a repeat be left out?
- The spec doesn't say what to do with a line that can't be replayed, such as one for an address that isn't in the map. It's reported and skipped, and the run doesn't pass.

## Rules that must always hold
1. After a write, each enabled byte has the written byte, and every other byte has what it had before.
2. A read-only bit has its reset value, whatever is written.
3. A read that differs from the shadow is reported exactly once, with its file, line, register and both values. A read that agrees is never reported.
4. Each test starts from the reset values, and one test's writes never affect another test.
5. A trace that's truncated or restarted starts its test over from reset.
6. A line that's only half written is never judged, and how the simulator's writes are cut up makes no difference.
7. A run never passes if something that the checker saw went unchecked.
