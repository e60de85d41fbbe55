# Notes

## Rules that must always hold
1. Lining up two runs never goes back in time, and never skips a sample of either.
2. No sample is stretched over more of the other run's samples than the limit allows.
3. What a run used has no say in how it's lined up, so a regression can't hide itself.
4. A run is in the baseline only because someone accepted it.
5. A run that ended early never passes. That includes one that timed out, whatever it exited with.
6. A run that stays above the normal band for a stretch never passes, and the stretch is reported.
7. A run with too few samples, or with a longer hole than `--missed` allows, never passes.
8. Rule 7 changes nothing in the report of a run that has enough samples and no such hole.
9. A run that lacks a phase that an accepted run named never passes.
10. Between runs with the same names, a sample is matched only within its own phase, or the one that
    it was joined to. Rules 1 to 3 hold across phases too.
11. Where no run has phases, nothing about phases changes a report.
12. A test that outlasts its limit is always stopped, and its samples are saved.
13. A test that ends within its limit is recorded just as it would be without one.
14. Older recordings still open, and stay accepted.
15. No process but the test's is ever signaled, with one exception. A bystander is a child that the
    recorder had before the test, or a descendant of one. A process that a bystander both starts and
    orphans during the test is taken for the test's, since the kernel doesn't say whose an orphan was.

## Other rules
- "Bytes processed" are all that the test's processes read and write, as the kernel counts it
  (`rchar` + `wchar` in /proc/PID/io). That leaves out mapped files, sockets used through `send` and
  `recv`, and the children of a process that sets `SA_NOCLDWAIT`.
- A run that exits with 0 has ended early if it processed over `--shortfall`, 1% by default, fewer
  bytes than some accepted run.
- A last phase with no bytes gets the same `--stretch` and `--slack` as any phase. With the defaults,
  400 busy samples and 210 quiet ones pass against 400 and 600.
- A pause that's followed by just a few bytes can stand in for that last phase. And a run that
  finished fails if it adds a summary after that phase.
- A run's usage is the sum over the test and all its descendants, including daemons.
- A daemon that exits is gone within about 20 ms, whatever the interval, and also while the test or what
  it leaves is being stopped.
- Children that the recorder had before the test, such as the `tee` of `2> >(tee log)`, aren't counted
  or stopped, and nor are their descendants, apart from the exception in rule 15. If one that was orphaned
  exits before a sample has seen that, its bytes are counted.
- A process whose parent ignores SIGCHLD has its bytes counted up to the last sample or naming
  that saw it.
- Memory is `RssAnon` + `RssShmem` + `VmSwap`. Mapped files aren't counted, and pages that processes
  share are counted for each of them.
- Times count from just before the test is started, and the first sample's is 0. So any delay in
  starting the test, or in taking that sample, counts toward a hole after it.
- No hole is counted before the first sample. So an older recording that stalled there can pass.
- A run ends when the test's own process does. Those that it leaves are held with SIGSTOP for a moment,
  so that none is missed, and get SIGCONT after their SIGTERM. So one that was paused tidies up too. If
  they can't all be held within 1 s, those that were found are signaled.
- SIGINT, SIGTERM or SIGHUP stops the test, and the run is saved as interrupted. A second signal
  doesn't hurry that, and under nohup SIGHUP does nothing. Once the test has ended, they're ignored.
- `--timeout` counts from the same moment as the samples' times. The first sample is always taken, and
  none is taken once the time is up. A test that's found to have ended by then hasn't timed out, even if
  the recorder was stalled past its limit.
- A sample that's under way when the time is up is dropped, and a name that was just noticed gets the
  last count of bytes.
- If standard error has no room for the line about timing out, that's printed once the run is saved.
- A signal to the recorder while a test that timed out is stopping doesn't hurry it, and the run is
  saved as interrupted. A test that was interrupted first doesn't time out as it stops.
- Older builds needn't read a run that "exited with 0 after it timed out".
- A test that timed out and is still there 5 s after SIGKILL is reported, and saved as killed by signal 9.
- If a process of the test can't be read, as under sudo, the test is stopped and nothing is saved.
  But once the test has timed out, the run is saved without the bytes that can't be read.
- The test gets standard input, output and error, and no other descriptor, so `<(command)` can't be
  one of its arguments.
- A run is saved only when it ends. It's lost if the disk is full or the store has gone by then, or if
  another signal kills the recorder.
- Names are trimmed and may repeat, blank lines are ignored, and bytes that aren't UTF-8 become U+FFFD.
  A line counts once it's ended, or the test has. Once the test has ended by itself, later names don't.
- A line that's overwritten before it's ended isn't a name. If the file still begins with the text that
  it had, only the rest is new. Otherwise each of its lines is.
- A process that runs as another user, or has its own /proc, needn't be able to name a phase.
- The first sample is always in the phase "start", however soon the test names another.
- A recording is damaged if its phases are out of order, among themselves or with its samples.
- A run that exited with 0 and lacks a phase is told so ahead of any other failure. It's told of the
  first accepted run whose names it lacks, even one that would be left out, and the first such name.
- A run's name can't be used again while its file is there. A run that didn't exit with 0 can't be
  accepted.
- Runs are lined up by the share of their own bytes that they've processed, and not by the count. So
  0.2% more bytes at the end of 10,000 samples move a change in the middle by 10 samples. Between runs
  with the same names, those are shares of each phase's bytes, and a pause ends with its phase.
- A pause takes in at most one sample of the steady, slow work on each side of it.
- A phase that doesn't fit, and has at most 5 samples in each run, becomes part of the next one, or of
  the one before if it's the last. If the whole is too long in one run, the report names the phase
  that took it in.
- An accepted run is left out for the first of these: another interval, far fewer bytes, a longer
  quiet ending, the whole run's length, other names, a phase that doesn't fit, and drift.
- A stretch that goes from one phase into a later one of the same name is `in phases "a" to "a"`.
- An accepted run is left out of the band, and named in the report, if it can't be lined up, has
  another interval, or processed over `--drift` fewer bytes. If all are left out, the run fails.
- A run fails if its quiet ending is too short for any accepted run, even if others are like it. A
  pause or a stall in an accepted run's last `--shortfall` of bytes counts as part of its ending.
  After a real speed-up, retire the older runs. One that has another interval, far fewer bytes or is
  over `--stretch` times as slow before its ending too is only left out.
- The quiet ending of an accepted run with another interval doesn't count. So after a change of
  interval, the first run to be accepted sets that length.
- Using less than the band is reported, and passes.
- `check` gives an error if an accepted recording has changed or gone, and `list` says so. Retire it,
  or accept it again.
