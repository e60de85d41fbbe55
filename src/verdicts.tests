import ./made_up { Phase, named_run, run_of }
import ./runs { Ending }

const start = Phase { seconds: 60, memory_mib: 20 }
const peak = Phase { seconds: 100, memory_mib: 200, threads: 9, descriptors: 40 }
const rest = Phase { seconds: 40, megabytes: 0, memory_mib: 30 }
const finish = Phase { seconds: 100, memory_mib: 50 }

fn verdict_on(run: Run) -> Verdict {
  judge(run, [named_run("good", [start, peak, rest, finish])], Tolerances {})
}

fn comparison_of(run: Run) -> Comparison {
  :compared(comparison) = verdict_on(run).finding else panic("the run is compared")
  comparison
}

type TimePercent = Int where 50 <= it <= 200

fn at_speeds(phases: [Phase; 4], times: [TimePercent; 4]) -> Run {
  run_of(List.filled_by(4, at => Phase {
    ..phases[at],
    seconds: phases[at].seconds * times[at] / 100,
  }))
}

test "a change of speed alone is no departure" (times: [TimePercent; 4]) {
  comparison = comparison_of(at_speeds([start, peak, rest, finish], times))
  expect comparison.regressions + comparison.blips + comparison.savings == []
}

test "a small regression under the overall peak is found at any speed" (
  times: [TimePercent; 4],
  resource: Resource,
) {
  hungrier = match resource {
    :memory => Phase { ..finish, memory_mib: 52 }
    :threads => Phase { ..finish, threads: 3 }
    :descriptors => Phase { ..finish, descriptors: 6 }
  }

  run = at_speeds([start, peak, rest, hungrier], times)
  span = Span { from: run.samples.size - times[3], to: run.samples.size }
  expect comparison_of(run).regressions == [Departure { resource, span }]
  expect not verdict_on(run).passes()
}

test "holding the peak for more of the work is a regression, though the curve has the same shape" {
  early = Phase { ..peak, seconds: 30, megabytes: 50 }
  run = run_of([Phase { ..start, seconds: 30, megabytes: 50 }, early, peak, rest, finish])
  expect comparison_of(run).regressions
    == Resource.all.map(resource => Departure { resource, span: Span { from: 30, to: 58 } })
}

test "two samples above the band are a blip, and three are a regression" {
  length = each(1..=3)
  var run = run_of([start, peak, rest, finish])
  for at in 10..10 + length { run.samples[at].usage.threads += 1 }
  expect verdict_on(run).passes() == (length < 3)
  expect comparison_of(run).blips.size == if length < 3 { 1 } else { 0 }
}

test "using less is noted, and passes" {
  run = run_of([Phase { ..start, memory_mib: 10 }, peak, rest, finish])
  expect comparison_of(run).savings
    == [Departure { resource: :memory, span: Span { from: 0, to: 60 } }]
  expect verdict_on(run).passes()
}

test "a run that failed, was killed or was interrupted doesn't pass" {
  ending = each(Ending.exited(1), Ending.killed(9), Ending.interrupted, Ending.exited_after_timeout)
  expect verdict_on(Run { ..run_of([start, peak, rest, finish]), ending }).finding
    is :did_not_finish
}

test "nor does one that exits with 0 before its work is done" {
  expect verdict_on(run_of([start, peak, rest, Phase { ..finish, megabytes: 96 }])).finding
    == :fell_short("good", 300_000_000)
  expect verdict_on(run_of([start, peak, rest, Phase { ..finish, megabytes: 97 }])).finding
    is :compared(_)
}

test "accepting a short run doesn't let other short runs pass" {
  short = named_run("short", [start])
  whole = named_run("whole", [start, finish])
  expect judge(short.run, [short, whole], Tolerances {}).finding
    == :fell_short("whole", 200_000_000)
}

test "a run that skips a last phase with no bytes doesn't pass" {
  seconds = each(20, 400)
  busy = Phase { seconds: 1000 }
  whole = named_run("whole", [busy, Phase { seconds, megabytes: 0 }])
  expect not judge(run_of([busy]), [whole], Tolerances {}).passes()
}

fn ending_quietly(busy: Size, quiet: Size) -> NamedRun {
  named_run("{busy}+{quiet}", [Phase { seconds: busy }, Phase { seconds: quiet, megabytes: 0 }])
}

// These are the figures that README.md gives.
test "a quiet ending has to keep a third of its length, less a few samples" {
  (theirs, ours, stretch, passes) = each(
    (600, 210, 3, true),
    (600, 198, 3, true),
    (600, 197, 3, false),
    (600, 298, 2, true),
    (600, 297, 2, false),
    (11, 0, 3, true),
    (12, 0, 3, false),
  )
  allowed = Tolerances { stretch: u8(stretch) }
  expect judge(ending_quietly(400, ours).run, [ending_quietly(400, theirs)], allowed).passes()
    == passes
}

test "a run that stops before a quiet phase doesn't pass because a summary would have followed" {
  busy = Phase { seconds: 3600, megabytes: 3600 }
  ending = [Phase { seconds: 300, megabytes: 0 }, Phase { seconds: 1, megabytes: 10 }]
  whole = named_run("whole", [busy] + ending)
  expect judge(run_of([busy]), [whole], Tolerances {}).finding == :cut_short("whole")
}

// A slow phase and a summary, which have at most 1% of the bytes between them.
data Tail { seconds: TailSeconds, megabytes: TailMegabytes, summary_megabytes: SummaryMegabytes }

type TailSeconds = Int where 200 <= it <= 400
type TailMegabytes = Int where 0 <= it <= 8
type SummaryMegabytes = Int where 0 <= it <= 22

fn ending_with(tail: Tail) -> Run {
  run_of([
    Phase { seconds: 3000, megabytes: 3000 },
    Phase { seconds: tail.seconds, megabytes: tail.megabytes },
    Phase { seconds: 1, megabytes: tail.summary_megabytes },
  ])
}

type FewSamples = Int where 0 <= it <= 3

test "a run that stops as a slow last phase begins fails, whatever would have followed" (
  tail: Tail,
  kept: FewSamples,
) {
  whole = ending_with(tail)
  end = 3000 + kept
  run = Run { ..whole, samples: whole.samples[..end], total_bytes: whole.samples[end].bytes }
  expect judge(run, [NamedRun { name: "whole", run: whole }], Tolerances {}).finding
    == :cut_short("whole")
}

test "a run that finishes that phase passes, at another speed or with a longer summary" (
  tail: Tail,
  seconds: TailSeconds,
  extra: SummaryMegabytes,
) {
  // README.md gives the limit on a summary where the accepted run had next to none.
  longer = tail.summary_megabytes + if tail.summary_megabytes == 0 { 0 } else { extra }
  run = ending_with(Tail { ..tail, seconds, summary_megabytes: min(longer, 22) })
  expect judge(run, [NamedRun { name: "whole", run: ending_with(tail) }], Tolerances {}).passes()
}

test "a pause counts toward the quiet ending if very few bytes come after it" {
  (megabytes, passes) = each((1, true), (2, false))
  before = [
    Phase { seconds: 400, megabytes: 900 },
    Phase { seconds: 200, megabytes: 0 },
    Phase { seconds: 1, megabytes },
  ]
  whole = named_run("whole", before + [Phase { seconds: 400, megabytes: 0 }])
  expect judge(run_of(before), [whole], Tolerances {}).passes() == passes
}

test "accepting a run with a short quiet ending doesn't let shorter ones pass" {
  (busy, accepted_quiet, quiet) = each((400, 210, 190), (400, 210, 70), (400, 0, 0), (100, 0, 0))
  accepted = [ending_quietly(busy, accepted_quiet), ending_quietly(busy, 600)]
  expect judge(ending_quietly(busy, quiet).run, accepted, Tolerances {}).finding
    == :cut_short("{busy}+600")
}

test "a run is cut short by the first such accepted run, even one that would be left out" {
  (load, soak) = (Phase("load", 20), Phase("soak", 100, 0))
  run = run_of([load, Phase("extra", 0, 0), Phase("soak", 1, 0)])
  accepted = [
    NamedRun { name: "like", run },
    named_run("a", [load, soak]),
    named_run("b", [load, soak]),
  ]
  expect judge(run, accepted, Tolerances {}).finding == :cut_short("a")
}

test "an accepted run that's too slow throughout is no sign of ending early" {
  usual = ending_quietly(100, 50)
  expect judge(usual.run, [usual, ending_quietly(400, 200)], Tolerances {}).passes()
}

test "with no baseline, nothing passes" {
  expect judge(run_of([start]), [], Tolerances {}).finding == :not_compared([])
}

type BytePercent = Int where 99 <= it <= 101

// A soak test, whose named phases each take so much of their usual time and bytes.
fn soak_test(times: [TimePercent; 4], bytes: [BytePercent; 4]) -> Run {
  usual = [start, peak, Phase { ..rest, seconds: 200, megabytes: 100 }, finish]
  varied = List.filled_by(4, at => Phase {
    ..usual[at],
    name: "phase {at}",
    seconds: 4 * usual[at].seconds * times[at] / 100,
    megabytes: bytes[at] * if at == 2 { 1 } else { 100 },
  })

  run_of(varied + [Phase { name: "done", seconds: 0, megabytes: 0 }])
}

test "with names, phases whose speeds and bytes vary are no departure" (
  times: [TimePercent; 4],
  bytes: [BytePercent; 4],
) {
  accepted = NamedRun { name: "good", run: soak_test([100; 4], [100; 4]) }
  :compared(comparison) = judge(soak_test(times, bytes), [accepted], Tolerances {}).finding
    else panic("the run is compared")
  expect comparison.regressions + comparison.blips + comparison.savings == []
}
