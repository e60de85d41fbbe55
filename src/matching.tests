import random
import ./made_up { Phase, run_of }
import ./runs { PhaseStart }

fn line_up_phases(
  ours: [Phase],
  theirs: [Phase],
  allowed: Tolerances = Tolerances {},
) -> List<Span> {
  line_up(run_of(ours).progress(), run_of(theirs).progress(), allowed)
}

test "samples meet at the same work, when one phase is quicker and the other slower" {
  spans = line_up_phases(
    [Phase { seconds: 50 }, Phase { seconds: 200 }],
    [Phase { seconds: 100 }, Phase { seconds: 100 }],
  )

  // The cheapest alignment rounds the corner between the phases by a sample.
  for at, span in spans {
    same_work = if at <= 50 { 2 * at } else { 100 + (at - 50) / 2 }
    expect (span.from - same_work).abs() <= 1
  }
}

test "runs that were sampled at different rates aren't compared" {
  progress = run_of([Phase { seconds: 10 }]).progress()
  expect line_up(
    progress,
    Progress { ..progress, interval_ms: 500 },
    Tolerances {},
  ) fails :other_interval
}

test "a whole test isn't compared with part of one" {
  whole = [Phase { seconds: 100 }]
  expect line_up_phases(whole, [Phase { seconds: 100, megabytes: 95 }]).size == 100
  expect line_up_phases(whole, [Phase { seconds: 100, megabytes: 94 }]) fails :more_work
}

test "a run that's too slow overall isn't compared" {
  expect line_up_phases([Phase { seconds: 31 }], [Phase { seconds: 10 }]) fails :too_stretched
}

test "nor is one whose phases need too much stretching, though its length is the same" {
  ours = [Phase { seconds: 20 }, Phase { seconds: 200 }]
  theirs = [Phase { seconds: 200 }, Phase { seconds: 20 }]
  expect line_up_phases(ours, theirs) fails :drifted
  expect line_up_phases(ours, theirs, Tolerances { stretch: 10 }).size == 220
}

test "a short stall is absorbed" {
  stalled = [Phase { seconds: 300 }, Phase { seconds: 30, megabytes: 0 }, Phase { seconds: 300 }]
  expect line_up_phases(stalled, [Phase { seconds: 600, megabytes: 200 }]).size == 630
}

test "a quiet ending may be quicker" {
  (busy, quiet) = (Phase { seconds: 1000 }, Phase { seconds: 30, megabytes: 0 })
  expect line_up_phases([busy, Phase { ..quiet, seconds: 10 }], [busy, quiet]).size == 1010
}

test "an accepted run without phases is lined up as if ours had none" {
  theirs = [Phase { seconds: 30 }, Phase { seconds: 40, megabytes: 0 }]
  unnamed = [Phase { seconds: 50 }, Phase { seconds: 20, megabytes: 0 }]
  expect line_up_phases([Phase("a", 50), Phase("b", 5, 0), Phase("c", 15, 0)], theirs)
    == line_up_phases(unnamed, theirs)
}

test "the reasons that concern phases come after all others but drift" {
  (theirs, reason) = each<(List<Phase>, Mismatch)>(
    ([Phase("x", 20, 50), Phase("b", 200)], :more_work),
    ([Phase("x", 20), Phase("b", 200), Phase("c", 100, 0)], :other_phases),
    ([Phase("x", 200), Phase("b", 500)], :too_stretched),
    ([Phase("a", 200), Phase("b", 501)], :too_stretched),
    ([Phase("x", 200), Phase("b", 20)], :other_phases),
    ([Phase("a", 220, 200)], :other_phases),
    ([Phase("a", 200), Phase("b", 20)], :phase_too_stretched("a")),
    ([Phase("a", 20, 50), Phase("b", 200, 150)], :drifted),
  )
  expect line_up_phases([Phase("a", 20), Phase("b", 200)], theirs) fails found and found == reason
}

test "drift goes by the whole run's bytes, and not by a phase's" {
  (slow, quick) = (Phase { seconds: 200, megabytes: 1 }, Phase { seconds: 20, megabytes: 1 })
  ours = [Phase("index", 200, 1), quick, Phase("save", 100)]
  expect line_up_phases(ours, [Phase("index", 20, 1), slow, Phase("save", 100)]).size == 320
}

type Offset = Int where 0 <= it < 100

// A run that's busy for 10 samples, writes this log, and is busy for 10 more. The log has the bytes
// of each hundredth of a sample. In 100 samples, a thousandth of its average is 1,000 bytes.
fn with_log(log: [Size], offset: Offset, is_named: Bool) -> Progress {
  busy = List.filled(1000, Size(50_000))
  var bytes: List<Size> = [0], starts = List<PhaseStart>(), done = 0
  for number, part in [busy[..], log, busy[..]] {
    if is_named {
      starts.push(PhaseStart { name: "{number}", first_sample: bytes.size, bytes: done })
    }

    for tick, amount in part {
      done += amount
      if tick % 100 == offset { bytes.push(done) }
    }
  }

  Progress { interval_ms: 1000, bytes, total_bytes: done, phases: starts }
}

// The samples of the log are matched with those that are as far through it, give or take two.
fn expect_even(ours: Progress, theirs: Progress, offsets: [Offset; 2]) {
  (our_length, their_length) = (ours.bytes.size - 21, theirs.bytes.size - 21)
  for at, span in line_up(ours, theirs, Tolerances {})[11..11 + our_length] {
    their_tick = (100 * at + offsets[0]) * their_length / our_length
    nearest = 11 + (their_tick - offsets[1] + 50).floor_div(100)
    expect span.from - 2 <= nearest < span.to + 2
  }
}

type LogLength = Int where 40 <= it <= 79
type LogRate = Int where 0 <= it <= 700
type LinePeriod = Int where 50 <= it <= 2000

// Its lines come on a timer. The rate is in bytes for each sample, and the period in hundredths.
data TimedLog { samples: LogLength, rate: LogRate, period: LinePeriod, delay: u16, offset: Offset }

fn timed_log(log: TimedLog, is_named: Bool) -> Progress {
  line = log.rate * log.period / 100
  ticks = List.filled_by(
    100 * log.samples,
    tick => Size(if (tick + log.delay) % log.period == 0 { line } else { 0 }),
  )
  with_log(ticks, log.offset, is_named)
}

test "time is stretched evenly where a log is under a thousandth of the average rate" (
  ours: TimedLog,
  theirs: TimedLog,
  is_named: Bool,
) {
  expect_even(timed_log(ours, is_named), timed_log(theirs, is_named), [ours.offset, theirs.offset])
}

type LineSize = Int where 1 <= it <= 20_000
type LineGap = Int where 10 <= it <= 1000

test "whatever a test logs, it doesn't matter which samples catch the lines" (
  seed: u32,
  line: LineSize,
  mean_gap: LineGap,
  offsets: [Offset; 2],
  is_named: Bool,
) {
  var rng = random.new(seed)
  log = List.filled_by(7900, _ => Size(if rng.below(mean_gap) == 0 { line } else { 0 }))
  expect_even(with_log(log, offsets[0], is_named), with_log(log, offsets[1], is_named), offsets)
}
