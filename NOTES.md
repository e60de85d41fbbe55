# Notes

## Open questions
- **What are "bytes processed"?** Taken to be all that the test's processes read and write, as the
  kernel counts it (`rchar` + `wchar` in /proc/PID/io), so that a test needs no changes. That leaves
  out mapped files, and sockets used through `send` and `recv`.
- **When has a run that exits with 0 ended early?** Taken to be when it processed over 1% fewer bytes
  than some accepted run. Logs vary a little, so demanding every byte would fail good runs.

## Rules that must always hold
1. Lining up two runs never goes back in time, and never skips a sample of either.
2. No sample is stretched over more of the other run's samples than the limit allows.
3. What a run used has no say in how it's lined up, so a regression can't hide itself.
4. A run is in the baseline only because someone accepted it.
5. A run that ended early never passes.
6. A run that stays above the normal band for a stretch never passes, and the stretch is reported.
