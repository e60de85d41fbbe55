import ./made_up { Phase, named_run, run_of }
import ./runs { NamedRun }
import ./tolerances { Tolerances }

fn report_on(run: Run, accepted: [NamedRun]) -> Text {
  of_verdict("new", run, verdicts.judge(run, accepted, Tolerances {}))
}

fn lasting(name: Str, seconds: Size) -> NamedRun { named_run(name, [Phase { seconds }]) }

test "a report says where each departure is, and how far it goes" {
  var run = run_of([Phase { seconds: 4000 }])
  for at in 3000..3700 { run.samples[at].usage.memory_kib += at }
  for at in 0..40 { run.samples[at].usage.descriptors = 4 }
  run.samples[100].usage.threads = 3
  run.samples[200].usage.threads = 7
  expect report_on(run, [lasting("a", 3000), lasting("b", 100), lasting("c", 5000)]) == """
    FAIL: new needs more than it used to in 1 stretch
    Compared with a, c
    Left out b: one run took too many times as long as the other (see --stretch)

    Above the band:
      memory from 0:50:00 to 1:01:39, 75% to 92% of the work
        furthest at 1:01:39: 54,899 KiB, where the band is 51,200 KiB to 51,200 KiB

    Above it too briefly to count, 2 times. The largest for each resource:
      threads from 0:03:20 to 0:03:20, 5% to 5% of the work
        furthest at 0:03:20: 7, where the band is 2 to 2

    Below the band:
      descriptors from 0:00:00 to 0:00:39, 0% to 0% of the work
        furthest at 0:00:00: 4, where the band is 5 to 5
    """
}

test "each other verdict says why" {
  good = lasting("a", 10)
  expect report_on(good.run, [good])
    == "PASS: new has no stretch where it needs more than it used to\nCompared with a"
  expect report_on(good.run, []) == "FAIL: new can't be compared: no other run has been accepted"
  expect report_on(Run { ..good.run, interval_ms: 500 }, [good])
    == "FAIL: new can't be lined up with any accepted run\nLeft out a: it was sampled at another interval"
  expect report_on(Run { ..good.run, ending: :killed(9) }, [good])
    == "FAIL: new ended early: it was killed by signal 9"
  expect report_on(run_of([Phase { seconds: 10, megabytes: 7 }]), [good])
    == "FAIL: new ended early: it processed 7,000,000 bytes, and a processed 100,000,000"
}

test "each accepted run that's left out is named with its reason" {
  (quick, slow) = (Phase { seconds: 20 }, Phase { seconds: 200 })
  uneven = named_run("uneven", [slow, quick])
  expect report_on(run_of([quick, slow]), [lasting("half", 220), uneven]) == """
    FAIL: new can't be lined up with any accepted run
    Left out half: it processed far fewer bytes (see --drift)
    Left out uneven: part of one run is too much slower than the other (see --stretch and --drift)
    """
}

test "a run that skips a quiet ending is told which accepted run had it" {
  whole = named_run("a", [Phase { seconds: 40 }, Phase { seconds: 60, megabytes: 0 }])
  expect report_on(lasting("new", 40).run, [whole]) == """
    FAIL: new seems to have ended early
    Left out a: it went on far longer after its last bytes (see --stretch and --slack)
    """
}

test "a test with no bytes has no share of the work to report" {
  idle = Phase { seconds: 5, megabytes: 0 }
  report = report_on(run_of([Phase { ..idle, threads: 3 }]), [named_run("a", [idle])])
  expect report.contains("threads from 0:00:00 to 0:00:04\n")
}

test "times have milliseconds when samples are close together" {
  expect summary(Run { ..lasting("a", 3).run, interval_ms: 20 })
    == "3 samples over 0:00:02.000, 100,000,000 bytes, exited with 0"
}

test "a run needs one more sample than --sustain" {
  (samples, sustain, line) = each(
    (1, 1, "Only 1 sample, where --sustain 1 needs 2"),
    (3, 3, "Only 3 samples, where --sustain 3 needs 4"),
    (
      3,
      Int.max_value(),
      "Only 3 samples, where --sustain 9223372036854775807 needs 9223372036854775808",
    ),
  )
  short = lasting("a", samples)
  expect of_verdict("new", short.run, verdicts.judge(short.run, [short], Tolerances { sustain }))
    == """
      FAIL: new wasn't sampled enough to pass
      Compared with a

      {line} (record with a shorter --interval)
      """
}

test "an accepted run needs no more samples than it has" {
  expect report_on(lasting("new", 4).run, [lasting("a", 2)]).starts_with("PASS")
}

test "a run that fails anyway is told of its sampling too, if it exited with 0" {
  short = lasting("a", 3)
  ending = "\n\nOnly 3 samples, where --sustain 3 needs 4 (record with a shorter --interval)"
  expect report_on(short.run, [])
    == "FAIL: new can't be compared: no other run has been accepted{ending}"
  expect report_on(run_of([Phase { seconds: 3, megabytes: 7 }]), [short])
    == "FAIL: new ended early: it processed 7,000,000 bytes, and a processed 100,000,000{ending}"
  expect report_on(Run { ..short.run, ending: :exited(3) }, [short])
    == "FAIL: new ended early: it exited with 3"
}

test "a hole is counted in the run's own intervals, and its time has the usual form" {
  var run = Run { ..lasting("new", 4).run, interval_ms: 100 }
  for at, elapsed_ms in [0, 199, 300, 400] { run.samples[at].elapsed_ms = elapsed_ms }
  verdict = verdicts.judge(run, [NamedRun { name: "a", run }], Tolerances { missed: 0 })
  expect of_verdict("new", run, verdict) == """
    FAIL: new wasn't sampled enough to pass
    Compared with a

    Missed 1 sample after 0:00:00.199 (see --missed)
    """
}

const load = Phase { name: "load", seconds: 40 }
const soak = Phase { name: "soak", seconds: 60, megabytes: 0 }
const done = Phase { name: "done", seconds: 0, megabytes: 0 }

test "a run that quits halfway through a quiet last step lacks the phase after it" {
  run = run_of([load, Phase { ..soak, seconds: 30 }])
  expect report_on(run, [named_run("old", [load, soak, done])])
    == `FAIL: new didn't run phase "done" where old did`
}

test "a missing phase comes ahead of every failure but the test's own" {
  larger = named_run("a", [Phase { ..load, megabytes: 900 }])
  other_interval = NamedRun { name: "b", run: Run { ..run_of([load, soak, done]), interval_ms: 5 } }
  accepted = [larger, other_interval, named_run("c", [load, done])]
  expect report_on(run_of([load]), accepted) == `FAIL: new didn't run phase "soak" where b did`
  expect report_on(lasting("new", 40).run, accepted)
    == `FAIL: new didn't run phase "load" where a did`
  expect report_on(Run { ..run_of([load]), ending: :exited(3) }, accepted)
    == "FAIL: new ended early: it exited with 3"
}

test "every stretch says which phases it's in, by its first and last samples" {
  empty = Phase { ..done, name: "empty" }
  var run = run_of([Phase { seconds: 10, megabytes: 0 }, empty, load, load, soak, done])
  plain = NamedRun { name: "plain", run: Run { ..run, phases: [] } }
  for at in 0..10 { run.samples[at].usage.threads = 3 }
  for at in 49..52 { run.samples[at].usage.threads = 3 }
  run.samples[10].usage.descriptors = 6
  for at in 89..150 { run.samples[at].usage.descriptors = 4 }
  expect report_on(run, [plain]).lines().filter(line => line.contains(" from ")) == [
    `  threads from 0:00:00 to 0:00:09, 0% to 0% of the work, in phase "start"`,
    `  threads from 0:00:49 to 0:00:51, 48% to 51% of the work, in phases "load" to "load"`,
    `  descriptors from 0:00:10 to 0:00:10, 0% to 0% of the work, in phase "load"`,
    `  descriptors from 0:01:29 to 0:02:29, 98% to 100% of the work, in phases "load" to "soak"`,
  ]
}

test "so does a stretch of a test with no bytes" {
  report = report_on(run_of([Phase { ..soak, threads: 3 }]), [named_run("a", [soak])])
  expect report.contains("threads from 0:00:00 to 0:00:59, in phase \"soak\"\n")
}
