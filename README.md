# appetite

Finds the stretches of a long test where a new build needs more memory, threads or descriptors than
accepted builds did, even if it runs at another speed and its peaks haven't changed.

It records each run through Linux's /proc. To check a run, it lines it up with each accepted one by
dynamic time warping on bytes processed, a phase at a time if the test names its phases. The least and
the most that they used at each point make the normal band, and it reports where the new run leaves that.

## Using it

`stet release -o out/appetite` builds it. This example uses a small test from this project:

    out/appetite record v1 --interval 100ms -- python3 test/workload.py 1
    out/appetite accept v1 --by Ada
    out/appetite record v2 --interval 100ms -- python3 test/workload.py 0.7 hungry
    out/appetite check v2

The last command prints something like this:

    FAIL: v2 needs more than it used to in 3 stretches
    Compared with v1

    Above the band:
      memory from 0:00:05.300 to 0:00:07.901, 70% to 99% of the work
        furthest at 0:00:05.300: 21,424 KiB, where the band is 17,316 KiB to 17,316 KiB
      threads from 0:00:05.300 to 0:00:07.901, 70% to 99% of the work
        furthest at 0:00:05.300: 4, where the band is 3 to 3
      descriptors from 0:00:05.300 to 0:00:07.901, 70% to 99% of the work
        furthest at 0:00:05.300: 6, where the band is 5 to 5

| Command | What it does |
|-|-|
| `record NAME -- PROGRAM ARGUMENTS...` | Runs the test, and samples all its processes each second, or each `--interval`. Stops it after any `--timeout` |
| `check NAME` | Compares a run with the other accepted runs |
| `accept NAME --by PERSON` | Adds a run to the baseline. Accept several, so that the band shows how good runs vary |
| `retire NAME` | Takes a run out of the baseline |
| `list` | Lists the runs, and who accepted them |

Runs are kept as JSON in appetite-runs/. Give each test a folder of its own with `--store FOLDER`.
The exit code is 1 if the run didn't finish or didn't pass, and 2 for an error. If the output can't
be written, it's 101, or 141 for a closed pipe.

| Option of `check` | Default | Meaning |
|-|-|-|
| `--margin`, `--margin-kib` | 2%, 256 | Memory may be above the band by the larger of these. Threads and descriptors have no margin |
| `--sustain` | 3 | This many samples in a row above the band fail the run. Fewer are only mentioned. A run needs one more sample than this to pass |
| `--shortfall` | 1% | A run that falls further short of any accepted run's bytes ended early |
| `--stretch` | 3 | The most samples that one sample may be matched with |
| `--slack` | 2 | A change may come this many of an accepted run's samples sooner or later |
| `--drift` | 5% | Runs aren't compared if matched samples are further apart than this share of the work |
| `--missed` | 2 | A run can't pass if the recorder missed more samples than this in a row |

To count missed samples, each sample's time is divided by the interval and rounded down. Where two
neighbors give 6 and 11, 4 were missed. The time when the recorder saw the test end counts as a last
neighbor, except in older recordings, which don't have it. If a run that exited with 0 has too few
samples or too long a hole, its report ends by saying so. Those rules apply only to the run that's
checked.

Checking three days of one-second samples against two accepted runs takes about 2 s and 160 MB, and
both grow in step with the length.

## Giving the test a time limit

By default a test may run forever. So that a build that hangs doesn't hold the rig, give it a limit:

    out/appetite record v3 --timeout 9h -- ./soak-test

That's a length of time such as `500ms` or `1h30m`, as for `--interval`, and at least 1ms. If the test is
still running then, within about 20 ms `record` says so, takes no more samples and sends it SIGTERM.
SIGKILL follows if it's still running 5 s later, and any processes that it leaves are stopped next.

Only the test's own process gets that first SIGTERM, and a shell doesn't run its trap while it waits for a
command in the foreground. So **have a script start its long command with `exec`, or with `&` and `wait`.**

The run is saved with its samples, bytes and phases, including those named while it stops. How it ended
shows whether the build could still shut down:

    FAIL: v3 ended early: it was killed by signal 9

Such a run never passes and can't be accepted, even if it `exited with 0 after it timed out`. Ctrl-C
during those 5 s doesn't hurry it, and the run is saved as interrupted.

## What the test leaves running

Once the test's own process has ended, every process that it leaves gets SIGTERM at once, however deep,
and only once. Commands that those then run to tidy up are left to finish. Whatever is still running 5 s
later gets SIGKILL.

## Naming the test's phases

Bytes alone are a poor guide, so have the test say when each of its steps begins. `record` gives it a
path in `APPETITE_PHASES`, and any of its processes begins a phase by appending a line:

    echo load >> "$APPETITE_PHASES"
    ./load-catalog
    echo soak >> "$APPETITE_PHASES"
    ./idle-for 8h
    echo done >> "$APPETITE_PHASES"

**Name a last phase such as "done",** once all the work is over. A run that quits partway through its
last step then lacks that name, and fails:

    FAIL: v2 didn't run phase "done" where v1 did

A run needs each accepted run's names, in their order, though others may come between. Whatever precedes
the first name is the phase "start". Each stretch in the report says where it is, as you'll see if you
add `named` to the workload's arguments in the example above:

    memory from 0:00:05.400 to 0:00:08.000, 70% to 99% of the work, in phase "soak"

| If an accepted run has | It is |
|-|-|
| The same names | Lined up a phase at a time, by shares of each phase's own bytes |
| No phases, as older recordings do | Lined up whole, by shares of all its bytes |
| Only some of the new run's names | Left out. After you add a name, accept a run that has it |

A phase doesn't fit if it has over `--stretch` times as many samples in one run as in the other. If it
has at most 5 in each, it becomes part of the next phase, or of the one before if it's the last, and
they're tried as one. Otherwise that accepted run is left out. `--drift`, `--shortfall` and quiet endings
go by the whole run, and `--slack` reaches into neighboring phases.

- Append with `>>`. Overwriting with `>` begins a phase too, but a name may then be lost if it's
  overwritten within about 20 ms, or if the overwriting leaves the text as it was. And two processes that
  have the file open at once with `>` write over each other, as in any file.
- The path leads through the recorder's entry in /proc, so that no file is ever left behind. A process
  that runs as another user, or has its own /proc as in a container, can't open it. Name its phases
  from the script that starts it.
- Names are noticed within about 20 ms, so a phase's bytes may include that much of the next one's.

So that this can't upset a slow phase, **a burst at either end of a phase is left out of its bytes.** A
burst comes within three samples of the end, and has over twice the bytes of each of the next five samples
further in that have any. It's kept only if that halves the difference between the two runs' bytes.

That has a limit. Either end can still be off by about two such samples' bytes, and a fast part that lasts
about three samples may be left out in just one run. That matters if another part of the same phase is far
slower, so give such a part a name of its own.

## Pauses and logs

A trickle of bytes, such as a log's, doesn't guide the alignment. **Time is stretched evenly where up to 30
samples in a row average under a thousandth of the run's rate,** in either of the two runs.

That has a limit. One write of over 30 samples' worth of such a trickle counts as work, and so does a log
that's over that rate in both runs. Those guide the alignment, which misleads it if they come on a timer
and the test's speed has changed. A smaller write in a pause doesn't mark a step, so name a phase there.

## Where bytes can mislead it

Naming phases confines the last two of these to a single phase.

- **`send`, `recv` and mapped files aren't counted** as bytes processed. A test that works that way
  can skip much of its work unnoticed.
- **Phases that only log are lined up by time,** if the rest of the test processes far more, as after
  a 1 GB load. A change in their relative speed can then hide a regression, or report a false one.
- **A little more I/O in one place can fail a good run,** since runs are lined up by shares of their
  bytes. 0.2% more at the end of 10,000 samples moves a change in the middle by 10 samples, which
  fails the run unless `--slack` allows it.

## How much of a test can be skipped

A run that exits with 0 can leave out the last `--shortfall` of its bytes and still pass. A last phase
with no bytes has only its length to go by, and cutting that short looks just like running it faster.
So **with the defaults, about two thirds of such a phase can be skipped.** If it took an accepted run Q
samples, a run needs Q / `--stretch` - `--slack` of them, rounded down. After 400 busy samples:

| Quiet samples in the accepted run | `--stretch` | The fewest that pass |
|-|-|-|
| 600 | 3 | 198 |
| 600 | 2 | 298 |
| 11 | 3 | 0 |

A sample counts toward that if it has no more bytes left than two of the accepted run's samples process
on average. So a pause that's followed by just a line of log can stand in for the last phase. And a run
that finished fails if it wrote more than that after the phase, where the accepted run wrote next to none.

The same formula holds from each of the accepted run's samples that has at most `--shortfall` of its
bytes left, so a slow phase can't be left out because a summary follows it. There a sample also counts
if it has no more than twice those bytes left, plus any that its run processed beyond the accepted run's.

To close these gaps, have the test name a phase such as "done" after that one, or read or write more
than `--shortfall` of its bytes after it.

## What's proved

These hold for every input, unless the program panics. That it doesn't is only tested.

**Lining up**
- An alignment covers every sample of both runs, in order, and matches none with more than
  `--stretch` samples. That holds across phases too. That it lands on the last sample of both is
  checked on every call.
- An accepted run with phases is lined up only with a run that has the same names. Samples are then
  matched only within their own phase, except that brief phases that don't fit may be joined to a
  neighbor. Brief means at most 5 samples between them, in each run.
- An accepted run without phases is lined up whole, whatever the new run named.
- Whatever the new run or the accepted ones used, the same samples are matched, and the same accepted
  runs are left out. Two runs with the same bytes and phases are held to the same band.
- An accepted run is left out only for one of these reasons, and the reason that's given is true:
  - It has another interval, or over `--drift` fewer bytes.
  - One run is over `--stretch` times as long as the other.
  - It has phases, and their names differ from the new run's.
  - A phase doesn't fit, alone or with some of its neighbors.
  - The alignment drifts by over `--drift`.
  - The new run's quiet ending is too short for it.

**The band**
- At each point it goes from the least to the most that the accepted runs used in the samples matched
  with that point, and in `--slack` more on each side. No other sample counts there.

**The verdict**
- `check` exits with 0 only if the run is recorded as having exited with 0, and its bytes are within
  `--shortfall` of every other accepted run's, or more. Unless it's compared with one, it fails.
- A run that passes has every other accepted run's names, in their order. One that exited with 0 and
  lacks a name fails for that reason, which gives the first such accepted run and its first such name.
- A run that passes has kept as much of each accepted run's quiet ending as the section above says.
  That doesn't cover an accepted run that's left out and has another interval, has over `--drift` fewer
  bytes, or was too slow before its ending as well.
- A run that didn't end early in those ways is compared, unless every accepted run is left out. If it
  processed its bytes and named its phases just as an accepted run did, and used no more at any sample,
  it passes, provided that it was sampled enough.
- If a run is compared, every stretch that's above the band and its margin for `--sustain` samples
  is found, fails it, and has an entry in the report. A compared run with no such stretch passes
  just if it was sampled enough: it has more than `--sustain` samples, and missed no more than
  `--missed` in a row. The hole that's found is the longest, and the first on a tie.

**The baseline and the recorder**
- A run is accepted only when the command line asks for that run to be.
- `check` picks the names that the baseline lists, apart from the run's own. It gives no verdict if an
  accepted recording has changed or gone. That it then compares the run with those very recordings,
  and so never with itself, is only tested.
- In the baseline that they've read, `accept` adds or replaces just the run that's named, and only if
  it exited with 0, and `retire` removes just that run.
- `record` saves only its run and a lock. It also makes one new file for the phases' names, and removes
  it. It changes no other file, though a program that it starts can.
- A run is recorded as having exited only with the code that waiting for the test gave, and only if
  the recorder was told of no signal while the test ran. Such a run always has a time for its end.
- A test is stopped for timing out only if it has a limit, and was seen running after its deadline. It
  then gets SIGTERM, and SIGKILL unless it's seen to end. Its run can't pass or be accepted, even if it
  exits with 0. That a test which outlasts its limit is stopped at all, and that its samples are kept,
  is only tested.

## What's only tested

- That the alignment is a good one, and so which runs of different speeds drift too far to compare.
  That includes placing each sample in the work, finding bursts and pauses, and measuring the work
  between two samples. Short runs get the cheapest alignment, as a plain version confirms. Long ones get
  the cheapest near a rough one.
- Exactly which phases are joined, and which one is named when they don't fit, as a plain version
  confirms. So is which reason is given for leaving a run out, when several are true.
- That each option's name sets the tolerance that the table above gives.
- The wording and figures of the report, the phases that it gives for a stretch, and the stretches that
  it mentions without failing the run.
- Recording: the readings from /proc, the interval, times and phases that are saved, telling the test's
  processes from others, catching SIGINT, SIGTERM and SIGHUP, and stopping the test. Real processes
  have only been recorded as root, and what /proc denies to other users is tested with a fake.
- That names written with `>` are kept, that a daemon is soon gone once it exits, and that each process
  that the test leaves gets SIGTERM once, while the recorder's other children don't. slow/crowd.py tries
  the first two with 3,000 processes.
- The time limit's timing: the deadline, the 20 ms and the 5 s before SIGKILL. So is that a test that
  ends within its limit is recorded as it would be without one. A test that outlasts SIGKILL was only
  tried by hand. slow/crowd.py times the stop with 3,000 processes.
- That runs and the baseline are saved and read back as they were, and that the baseline survives
  crashes and commands that run at once.

NOTES.md has the smaller rules, and REVIEWS.md has the known bugs.
