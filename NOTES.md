# Notes

## Rules that must always hold
1. Lining up two runs never goes back in time, never skips a sample of either, and stretches no sample
   over more of the other run's than the limit allows. That holds across phases too.
2. Between runs with the same names, a sample is matched only within its own phase, or the one that it
   was joined to.
3. What a run used has no say in how it's lined up, so a regression can't hide itself.
4. A run is in the baseline only because someone accepted it.
5. A run never passes if its recording shows that it ended early: it didn't exit with 0, it timed out,
   it lacks a phase that an accepted run named, or it falls further short of an accepted run's bytes or
   quiet ending than README.md allows.
6. A run whose samples stay above the normal band for a stretch never passes, and the stretch is reported.
7. A run with too few samples, or with a longer hole than `--missed` allows, never passes.
8. A test that's seen running past its limit is always stopped, and its samples are saved unless the run
   is lost in a way that README.md's limits give. One that ends within its limit is recorded just as it
   would be without one.
9. Older recordings still open, and stay accepted.
10. No process but the test's is ever signaled, with one exception. A bystander is a child that the
    recorder had before the test, or a descendant of one. A process that a bystander both starts and
    orphans during the test is taken for the test's, since the kernel doesn't say whose an orphan was.

## Other rules
These are the ones that neither SPEC.md nor README.md gives.

### Recording
- Times count from just before the test is started, and the first sample's is 0. So any delay in starting
  the test, or in taking that sample, counts toward a hole after it. No hole is counted before the first
  sample, so an older recording that stalled there can pass.
- Bystanders, such as the `tee` of `2> >(tee log)`, aren't counted, with the exception in rule 10. But if
  one that was orphaned exits before a sample has seen that, its bytes are counted.
- A daemon that exits is gone within about 20 ms, whatever the interval, and also while the test or what
  it leaves is being stopped.
- A run ends when the test's own process does. Those that it leaves are held with SIGSTOP for a moment,
  so that none is missed, and get SIGCONT after their SIGTERM. So one that was paused tidies up too. If
  they can't all be held within 1 s, those that were found are signaled.
- SIGINT, SIGTERM or SIGHUP stops the test, and the run is saved as interrupted. A second signal doesn't
  hurry that, and the test doesn't time out as it stops. Under nohup SIGHUP does nothing, and once the
  test has ended, all three are ignored.
- `--timeout` counts from the same moment as the samples' times, and the first sample is always taken. A
  later one that's under way when the time is up is dropped, and a name that was just noticed gets the
  last count of bytes. If standard error has no room for the line about timing out, that's printed once
  the run is saved. A test that's still there 5 s after SIGKILL is reported, and saved as killed by
  signal 9. Older builds needn't read a run that "exited with 0 after it timed out".

### Names of phases
- Names are trimmed and may repeat, blank lines are ignored, and bytes that aren't UTF-8 become U+FFFD.
- A line counts once it's ended, or the test has, so one that's overwritten before then isn't a name. Once
  the test has ended by itself, later names don't count.
- If the file still begins with the text that it had, only the rest is new. Otherwise each of its lines is.
- The first sample is always in the phase "start", however soon the test names another.
- A recording is damaged if its phases are out of order, among themselves or with its samples.

### Checking
- A run that exited with 0 and lacks a phase is told so ahead of any other failure, even if the accepted
  run that named it would be left out.
- A run fails if its quiet ending is too short for any accepted run, even if others are like it, so retire
  the older runs after a real speed-up. A pause or a stall in an accepted run's last `--shortfall` of bytes
  counts as part of its ending. One that has another interval or far fewer bytes, or is over `--stretch`
  times as slow before its ending too, is only left out. So after a change of interval, the first run to
  be accepted sets that length.
- An accepted run is left out for the first of these: another interval, far fewer bytes, the whole run's
  length, other names, a phase that doesn't fit, and drift.
- If phases that were joined are too long in one run, the report names the one that took the others in.
- A pause takes in at most one sample of the steady, slow work on each side of it. Between runs with the
  same names, it ends with its phase.
- A stretch that goes from one phase into a later one of the same name is `in phases "a" to "a"`.
- If an accepted recording has changed or gone, `check` gives an error until it's retired or accepted
  again. `list` says so too, unless a damaged recording stops it.
