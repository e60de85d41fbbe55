# Reviews

## 2027-01-09, at c2c6ab8

Tried on the built program, as root: odd and huge limits and tolerances; standard error closed, full, a
socket or a stopped terminal; blocked and ignored signals; daemons, wrappers and thousands of orphans; a
recorder inside another; odd names of runs and phases; stores that are linked, cut short or removed; 20
commands at once; real runs of one build against each other; and 3,400 made-up pairs of runs. Nothing
panicked. No other user or full disk could be tried.

### Bugs, worst first

**4. One damaged recording stops `list`.** Record and accept a, b and c, and then
`truncate -s 100 appetite-runs/runs/a.json`.

- Right: it says that a has changed since it was accepted, as NOTES.md promises, and lists b and c.
- Seen: only `the run a is damaged: must be JSON, but ends too soon`, and exit code 2. That goes on after
  `retire a`.

**6. A run is sometimes given 128 bytes that its test didn't process.** Run
`record aN --interval 20ms -- sleep 0.1` 200 times.

- Right: 6,976 bytes each time, which is what the kernel counted for `sleep` in 200 runs of 200.
- Seen: 7,104 in 43 of them. Against one of those, the same test fails with `ended early: it processed
  6,976 bytes, and b processed 7,104`. That can only fail a test that processes under about 13 KB.

### Known gaps, for the owner to decide

README.md or NOTES.md names each of these, and each could hurt a user.

- **A run can skip much of its work and pass.** One that did 90 of 200 rounds through `send` and `recv`
  passed. So did one that kept 1.2 s of a 3 s quiet ending. Neither report gave a hint.
- **A whole run is lost if its one save fails,** even after a timeout, where rule 12 says that its samples
  are saved. I saw that with a limit on file size, and without a timeout when the store was removed or
  its link was pointed elsewhere. It's also lost at SIGQUIT (`Ctrl-\`), or if /proc can't be read for 0.3 s.
- **A test that overruns while the recorder is stalled hasn't timed out.** One that ran for 1.5 s with
  `--timeout 500ms` was saved as `exited with 0`.
- **A test's own `trap "kill 0" EXIT` signals the recorder too.** So when it times out, it's saved as
  `was interrupted`, and how it ended is lost.

## 2027-01-09, at f84696d

The code is as it was, so the bugs above stand, and the numbers go on from them. This review looked
elsewhere, on the release build, as root. It tried quiet phases that log; tests that stop their own workers;
what the test inherits; odd programs, arguments and process names; a daemon whose main thread has gone;
4,000 signals that race the test's exit; a recording of 450,000 samples, for leaks; an emptied or linked
baseline; 1,500 made-up runs at other speeds; and 500 more with a `--stretch` of up to 255. No other user or
full disk was tried.

### Bugs, worst first

**8. A worker that the test stops as it ends sometimes has its bytes left out.** Save this as t.sh, and run
`record rN -- sh t.sh` some hundreds of times.

    sleep 3.2
    for i in 1 2 3 4 5 6 7 8; do
      sh -c 'head -c 5000000 /dev/zero >/dev/null; exec sleep 100' & pids="$pids $!"
    done
    sleep 0.5; kill $pids

- Right: about 80 MB each time, which is "all that the test's processes read and write". Each worker
  finished its I/O well before the end. With `wait` after the `kill`, 600 runs of 600 had that.
- Seen: 1 run of 600 got `FAIL: r203 ended early: it processed 70,143,603 bytes, and r1 processed
  80,161,663`. With no first line and `sleep 0.2`, 3 runs of 400 had 60 or 70 MB, where the kernel
  counted 80 MB in 300 of 300. With just one worker, 4 runs of 1,400 had 20 KB in place of 10 MB.

No run had fewer bytes than its last sample, so this fails a test only if over `--shortfall` of its bytes
come after that.

**9. An empty program name panics.** Run `record a -- "$TEST"` with TEST unset.

- Right: `can't run`, and exit code 2, as for any other program that isn't there.
- Seen: `stopped: Index at src/recorder.stet:195`, a stack trace, and exit code 101, which README.md gives
  for output that can't be written.

### Known gaps, for the owner to decide

README.md or NOTES.md allows each of these, and the first review didn't list them.

- **A run with a hole can be accepted with no warning, and then hides regressions there.** I paused a
  recorder for 22 samples, and accepted its run. A build that took a descriptor 12 samples early, inside
  that hole, passed against it, and failed against a whole recording. The report didn't mention the hole.
- **Without names, a quiet phase in the middle can be skipped whole.** A run that left out all 60 quiet
  samples between two busy phases of 200 passed, with no hint. With names, it failed. README.md's section
  on skipping covers only a last phase.
- **A test's own logger is stopped before it has finished.** After `record a -- bash -c 'exec > >(gzip >
  log.gz); seq 100000'`, log.gz was empty in 20 runs of 20, and `record` gave no warning. Without the
  recorder, it has every line.
- **One process that can't be read loses the whole run, and that needs no sudo.** `eval $(ssh-agent)` in
  the test was enough: `"/proc/23171/io": access is denied`, and nothing was saved. To stand in for an
  ordinary user, I took away the recorder's `CAP_SYS_PTRACE`, `CAP_DAC_OVERRIDE` and `CAP_DAC_READ_SEARCH`.
- **If a parent ignores SIGCHLD, its brief workers' bytes are counted by chance.** Four runs of one test
  that read 100 MB were saved with 2 to 22 MB. Against the largest, the other three `ended early`.
- **Memory in a file that isn't mapped goes unseen.** A build that took 400 MB more RAM through
  `memfd_create` passed.
