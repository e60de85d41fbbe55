# appetite

appetite is for a team that runs the same long software test on Linux for every release. It finds the
stretches of that test where a new build needs more memory, threads or file descriptors than earlier
builds did, even if the new build runs at another speed and its peaks haven't changed.

You record each run of the test, and accept the runs that you consider good. Those make up the
*baseline*. To check a new run, appetite lines it up with each accepted one by dynamic time warping,
which stretches time so that the same work meets. It goes by the bytes that the test has read and
written, a phase at a time if the test [names its phases](#naming-the-tests-phases). The least and the
most that the accepted runs used at each point make the normal *band*, and appetite reports where the
new run leaves it.

Read the [limits](#limits) before you rely on a pass.

## Record, accept and check

Run these commands from the top of this project. They build the program, record a small test and accept
that run. Then they record a slower and hungrier build of the same test, and check it. Each recording
takes under ten seconds.

    stet release -o out/appetite
    out/appetite record v1 --interval 100ms -- python3 test/workload.py 1
    out/appetite accept v1 --by Ada
    out/appetite record v2 --interval 100ms -- python3 test/workload.py 0.7 hungry
    out/appetite check v2

The last command prints this report, though your times and sizes will differ a little:

    FAIL: v2 needs more than it used to in 3 stretches
    Compared with v1

    Above the band:
      memory from 0:00:05.300 to 0:00:07.800, 70% to 99% of the work
        furthest at 0:00:05.300: 21,476 KiB, where the band is 17,368 KiB to 17,368 KiB
      threads from 0:00:05.300 to 0:00:07.800, 70% to 99% of the work
        furthest at 0:00:05.300: 4, where the band is 3 to 3
      descriptors from 0:00:05.300 to 0:00:07.800, 70% to 99% of the work
        furthest at 0:00:05.300: 6, where the band is 5 to 5

Runs are kept as JSON in appetite-runs/. A run's name can't be used again while its file is there, so
remove that folder before you repeat the example. Give each test a folder of its own with `--store FOLDER`.

| Command | What it does |
|-|-|
| `record NAME -- PROGRAM ARGUMENTS...` | It runs the test, and samples all its processes each second, or each `--interval`. It stops the test after any `--timeout`. |
| `accept NAME --by PERSON` | It adds a run that exited with 0 to the baseline. Accept several, so that the band shows how good runs vary. |
| `check NAME` | It compares a run with the other accepted runs. Using less than the band is reported, and passes. |
| `retire NAME` | It takes a run out of the baseline. |
| `list` | It lists the runs, and who accepted them. |

The exit code is 1 if the run didn't finish or didn't pass, and 2 for an error. It's 101 if the program
crashes or can't write its output, and 141 for a closed pipe.

| Option of `check` | Default | Meaning |
|-|-|-|
| `--margin`, `--margin-kib` | 2%, 256 | Memory may be above the band by the larger of these. Threads and descriptors have no margin. |
| `--sustain` | 3 | This many samples in a row above the band fail the run, and fewer are only mentioned. A run needs one more sample than this to pass. |
| `--shortfall` | 1% | A run that falls further short of any accepted run's bytes ended early. |
| `--stretch` | 3 | One sample may be matched with at most this many samples of the other run. |
| `--slack` | 2 | A change may come this many of an accepted run's samples sooner or later. |
| `--drift` | 5% | Runs aren't compared if matched samples are further apart than this share of the work. |
| `--missed` | 2 | A run can't pass if the recorder missed more samples than this in a row, which is called a hole. |

## What's proved

The compiler proves these for every input, unless the program panics. That it doesn't panic is only
tested, and [one case](#known-bugs) is known where it does.

**Lining up**
- An alignment covers every sample of both runs, in order, and matches none with more than
  `--stretch` samples. That holds across phases too. That it lands on the last sample of both is
  checked on every call.
- An accepted run with phases is lined up only with a run that has the same names. Samples are then
  matched only within their own phase, except that brief phases that don't fit may be joined to a
  neighbor. Brief means at most 5 samples between them, in each run.
- An accepted run without phases is lined up whole, whatever the new run named.
- Whatever the new run or the accepted ones used, the same samples are matched, and the same accepted
  runs are left out. Two runs with the same bytes and phases are held to the same band.
- An accepted run is left out only for one of these reasons, and the reason that's given is true:
  - It has another interval, or over `--drift` fewer bytes.
  - One run is over `--stretch` times as long as the other.
  - It has phases, and their names differ from the new run's.
  - A phase doesn't fit, alone or with some of its neighbors.
  - The alignment drifts by over `--drift`.

**The band**
- At each point it goes from the least to the most that the accepted runs used in the samples matched
  with that point, and in `--slack` more on each side. No other sample counts there.

**The verdict**
- `check` exits with 0 only if the run is recorded as having exited with 0, and its bytes are within
  `--shortfall` of every other accepted run's, or more. Unless it's compared with one, it fails.
- A run that passes has every other accepted run's names, in their order. One that exited with 0 and
  lacks a name fails for that reason, which gives the first such accepted run and its first such name.
- A run that passes has kept as much of each accepted run's quiet ending (its last part, with few
  bytes or none) as [How much of a test can be skipped](#how-much-of-a-test-can-be-skipped) says. That
  doesn't cover an accepted run that's left out and has another interval, has over `--drift` fewer bytes,
  or was too slow before its ending as well. A run fails for its quiet ending only if that's too short
  for the accepted run that's named.
- A run that didn't end early in those ways is compared, unless every accepted run is left out. If it
  processed its bytes and named its phases just as an accepted run did, and used no more at any sample,
  it passes, provided that it was sampled enough.
- If a run is compared, every stretch that's above the band and its margin for `--sustain` samples
  is found, fails it, and has an entry in the report. A compared run with no such stretch passes
  just if it was sampled enough: it has more than `--sustain` samples, and missed no more than
  `--missed` in a row. The hole that's found is the longest, and the first on a tie.

**The baseline and the recorder**
- A run is accepted only when the command line asks for that run to be.
- `check` picks the names that the baseline lists, apart from the run's own. It gives no verdict if an
  accepted recording has changed or gone. That it then compares the run with those very recordings,
  and so never with itself, is only tested.
- In the baseline that they've read, `accept` adds or replaces just the run that's named, and only if
  it exited with 0, and `retire` removes just that run.
- `record` saves only its run and a lock. It also makes one new file for the phases' names, and removes
  it. It changes no other file, though a program that it starts can.
- A run is recorded as having exited only with the code that waiting for the test gave, and only if
  the recorder was told of no signal while the test ran. Such a run always has a time for its end.
- A test is stopped for timing out only if it has a limit, and was seen running after its deadline. It
  then gets SIGTERM, and SIGKILL unless it's seen to end. Its run can't pass or be accepted, even if it
  exits with 0. That a test which outlasts its limit is stopped at all, and that its samples are kept,
  is only tested.

## What's only tested

- Tests alone show that the alignment is a good one, and so which runs of different speeds drift too far
  to compare. That includes placing each sample in the work, finding bursts and pauses, and measuring the
  work between two samples. Short runs get the cheapest alignment, as a plain version confirms. Long ones
  get the cheapest near a rough one.
- A plain version also confirms exactly which phases are joined, and which one is named when they don't
  fit. Examples cover which reason or accepted run a report gives, when several would be true.
- Each option's name is tested to set the tolerance that the table above gives.
- The report's wording and figures are tested. So are the phases that it gives for a stretch, and the
  stretches that it mentions without failing the run.
- Recording is tested on real processes. That covers the readings from /proc, the interval, times and
  phases that are saved, telling the test's processes from others, catching SIGINT, SIGTERM and SIGHUP,
  and stopping the test. Those tests have only run as root, and a fake stands in for what /proc denies to
  other users.
- Tests show that names written with `>` are kept, that a daemon is soon gone once it exits, and that each
  process that the test leaves gets SIGTERM once, while the recorder's other children don't.
  slow/crowd.py tries the first two with 3,000 processes.
- The time limit's deadline, its 20 ms and the 5 s before SIGKILL are tested, and slow/crowd.py times the
  stop with 3,000 processes. Tests also show that a test that ends within its limit is recorded as it
  would be without one. A test that outlasts SIGKILL was only tried by hand.
- Tests show that runs and the baseline are saved and read back as they were, and that the baseline
  survives crashes and commands that run at once.

## Recording a test

### What's measured

Each sample is read from /proc, and is the sum over the test and all its descendants, including daemons.
Memory is `RssAnon` + `RssShmem` + `VmSwap`. The bytes processed are `rchar` + `wchar` in /proc/PID/io,
which count what a process reads and writes.

To count missed samples, each sample's time is divided by the interval and rounded down. Where two
neighbors give 6 and 11, 4 were missed. The time when the recorder saw the test end counts as a last
neighbor, except in older recordings, which don't have it. If a run that exited with 0 has too few
samples or too long a hole, its report ends by saying so.

### Naming the test's phases

Bytes alone are a poor guide, so have the test say when each of its phases begins. `record` gives it a
path in `APPETITE_PHASES`, and any of its processes begins a phase by appending a line:

    echo load >> "$APPETITE_PHASES"
    ./load-catalog
    echo soak >> "$APPETITE_PHASES"
    ./idle-for 8h
    echo done >> "$APPETITE_PHASES"

Overwriting the file with `>` begins a phase too, but that [can lose a name](#what-a-test-cant-rely-on).

**Name a last phase such as "done",** once all the work is over. A run that quits partway through its
work then lacks that name, and fails:

    FAIL: v2 didn't run phase "done" where v1 did

A run needs each accepted run's names, in their order, though others may come between. Whatever precedes
the first name is the phase "start". Each stretch in the report says where it is, as you'll see if you
add `named` to the workload's arguments in the example above:

    memory from 0:00:05.400 to 0:00:07.900, 71% to 99% of the work, in phase "soak"

### Giving the test a time limit

By default a test may run forever. So that a build that hangs doesn't hold the rig, give it a limit:

    out/appetite record v3 --timeout 9h -- ./soak-test

That's a length of time such as `500ms` or `1h30m`, as for `--interval`, and at least 1ms. If the test is
still running then, `record` says so, takes no more samples and sends it SIGTERM. That takes about 20 ms
unless the recorder is stalled. SIGKILL follows if the test is still running 5 s later, and any processes
that it leaves are stopped next.

Only the test's own process gets that first SIGTERM, and a shell doesn't run its trap while it waits for a
command in the foreground. So **have a script start its long command with `exec`, or with `&` and `wait`.**

`record` then saves the run with its samples, bytes and phases, including those named while it stops. How
it ended shows whether the build could still shut down:

    FAIL: v3 ended early: it was killed by signal 9

Such a run never passes and can't be accepted, even if it `exited with 0 after it timed out`. If the
recorder gets Ctrl-C or another signal to stop during those 5 s, that doesn't hurry the test, but the run
is saved as interrupted and no longer shows how it ended.

### What the test leaves running

Once the test's own process has ended, every process that it leaves gets SIGTERM at once, however deep,
and only once. Commands that those then run to tidy up get no SIGTERM. Whatever is still running 5 s later
gets SIGKILL.

## How runs are lined up

| If an accepted run has | Then |
|-|-|
| The same names | It's lined up a phase at a time, by shares of each phase's own bytes. |
| No phases, as older recordings do | It's lined up whole, by shares of all its bytes. |
| Only some of the new run's names | It's left out. After you add a name, accept a run that has it. |

A phase doesn't fit if it has over `--stretch` times as many samples in one run as in the other. If it
has at most 5 in each, it becomes part of the next phase, or of the one before if it's the last, and
they're tried as one. Otherwise that accepted run is left out of the band. A report on the band names each
run that's left out, and says why. `--drift`, `--shortfall` and quiet endings go by the whole run, and
`--slack` reaches into neighboring phases.

Names are noticed within about 20 ms, so a phase's bytes may include that much of the next one's. So that
this can't upset a slow phase, **a burst at either end of a phase is left out of its bytes.** A burst
comes within three samples of the end, and has over twice the bytes of each of the next five samples
further in that have any. It's kept only if that halves the difference between the two runs' bytes.

A trickle of bytes, such as a log's, is part of a pause, and doesn't guide the alignment. **Time is
stretched evenly where up to 30 samples in a row average under a thousandth of the run's rate,** in either
of the two runs.

## Limits

### Time and memory

Checking three days of one-second samples against two accepted runs took 1.5 to 3.2 s in repeated runs on
one shared machine, with or without names. It needs about 71 MB if the test names a phase each hour, and
166 MB if it names none. Both time and memory grow in step with the length.

### Known bugs

- **One damaged recording stops `list`,** with exit code 2, even after that run is retired.
- **A run is sometimes given 128 bytes that its test didn't process.** Once it's accepted, that can fail
  a good run of a test that processes under about 13 KB.
- **A worker that the test kills as it ends occasionally has its latest bytes left out.** That fails a
  good run if over `--shortfall` of its bytes came after its last sample. Have the test `wait` for it.
- **An empty program name crashes `record`** with exit code 101, as in `record a -- "$UNSET"`.

### How much of a test can be skipped

A run can skip much of its work and pass, with no hint in the report. Work that processes no counted bytes
has only its length to go by, and cutting that short looks just like running it faster. Without names, a
quiet phase in the middle of a test can be skipped whole.

A run that exits with 0 can also leave out the last `--shortfall` of its bytes. And **with the defaults,
it can skip about two thirds of a last phase that has no bytes.** If that took an accepted run Q samples,
a run needs Q / `--stretch` - `--slack` of them, rounded down. This table is for a test that has 400 busy
samples first.

| Quiet samples in the accepted run | `--stretch` | The fewest that pass |
|-|-|-|
| 600 | 3 | 198 |
| 600 | 2 | 298 |
| 11 | 3 | 0 |

A sample counts toward that if it has no more bytes left than two of the accepted run's samples process
on average. So a pause that's followed by just a line of log can stand in for the last phase. And a run
that finished fails if it wrote more than that after the phase, where the accepted run wrote next to none.

The same formula holds from each of the accepted run's samples that has at most `--shortfall` of its
bytes left, so a slow phase can't be left out because a summary follows it. There a sample also counts
if it has no more than twice those bytes left, plus any that its run processed beyond the accepted run's.

To close the gaps at the end, have the test name a phase such as "done" after its quiet one, or read or
write more than `--shortfall` of its bytes after it.

### What isn't seen

- **Bytes that go through `send`, `recv` or a mapped file aren't counted.** A test that works that way
  can skip much of its work unnoticed.
- **If a parent ignores SIGCHLD, its brief workers' bytes are counted by chance,** since they count only
  up to the last sample or naming that saw each worker. Good runs may then seem to end early. The bytes of
  a worker whose parent sets `SA_NOCLDWAIT` are left out.
- **Memory in a file that isn't mapped goes unseen,** as after `memfd_create`, and so do the pages of
  ordinary files that are mapped. Pages that processes share are counted for each of them.
- **A run with a hole can be accepted with no warning,** and then hides regressions inside that hole. The
  rules on holes and on too few samples apply only to the run that's checked.

### Where bytes can mislead the alignment

Naming phases confines the first two of these to a single phase.

- **Phases that only log are lined up by time,** if the rest of the test processes far more, as after
  a 1 GB load. A change in their relative speed can then hide a regression, or report a false one.
- **A little more I/O in one place can fail a good run,** since runs are lined up by shares of their
  bytes. 0.2% more at the end of 10,000 samples moves a change in the middle by 10 samples, which
  fails the run unless `--slack` allows it.
- **A larger log counts as work.** That's so for one write of over 30 samples' worth of a trickle, and for
  a log that's over that rate in both runs. Those mislead the alignment if they come on a timer and the
  test's speed has changed. A smaller write in a pause marks nothing, so name a phase there.
- **Either end of a phase can be off by about two samples' bytes,** and a fast part there that lasts about
  three samples may be taken for a burst in just one run. That matters if another part of the same phase
  is far slower, so give such a part a name of its own.

### When a run is lost, or saved with the wrong ending

- **A run is saved just once, when it ends, and it's lost if that fails,** even after a timeout. That
  happens if the disk is full or the store has gone. It's also lost if a signal other than SIGINT, SIGTERM
  or SIGHUP kills the recorder, as SIGQUIT (`Ctrl-\`) does.
- **One process that can't be read loses the whole run,** and the test is stopped. That happens under
  sudo, but `ssh-agent` is enough for an ordinary user, and so is a moment when /proc can't be read. Once
  the test has timed out, the run is saved without the bytes that can't be read.
- **A test that overruns and ends while the recorder is stalled hasn't timed out.** It's saved as it ended.
- **A test's own `trap "kill 0" EXIT` signals the recorder too.** So when it times out, it's saved as
  interrupted, and how it ended is lost.

### What a test can't rely on

- **The test's own logger is stopped with its other leftovers,** with no warning, so `exec > >(gzip >
  log.gz)` can leave an empty log. Have the test wait for its logger.
- **The test gets standard input, output and error, and no other descriptor,** so `<(command)` can't be
  one of its arguments.
- **A name that's written with `>` can be lost,** if it's overwritten within about 20 ms or the
  overwriting leaves the text as it was. Two processes that have the file open at once with `>` also write
  over each other, as in any file. So append with `>>`.
- **A process that runs as another user, or has its own /proc as in a container, can't name a phase.** The
  path leads through the recorder's entry in /proc, so that no file is left behind. Name such a process's
  phases from the script that starts it.
- **Another process can be taken for the test's,** and so be counted and stopped. That's one that a child
  which the recorder already had, such as a shell's logger, both starts and orphans during the test.

## Working on appetite

src/main.stet has the commands. Recording starts in src/recorder.stet, judging in src/verdicts.stet and
lining up in src/matching.stet. The .tests files make up runs with src/made_up.tests, and the Python
scripts in test/ share test/helpers.py. A change has to pass `stet prove --thorough` and
`stet test --thorough --scripts`. NOTES.md has the rules that must always hold, and the smaller rules that
this page leaves out.
