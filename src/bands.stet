// What's normal at each point of a new run, going by the accepted ones.
import ./endings
import ./matching { Mismatch }
import ./runs { NamedRun, Progress, Resource, Run, Sample, Usage }
import ./tolerances { Tolerances }
import ./warping { Span }

// The least and the most of each resource that accepted runs used at one point of the test.
pub data Range { low: Usage, high: Usage }

pub data LeftOut { name: Text, reason: Mismatch }

// There's a range for each sample of the new run, unless every accepted run was left out.
pub data Band {
  ranges: List<Range> = [],
  built_from: List<Text> = [],
  left_out: List<LeftOut> = [],
}

// Lines up each accepted run with the new one, of which it's given only the progress.
pub fn build(progress: Progress, accepted: [NamedRun], allowed: Tolerances) -> Band {
  claim result.ranges.is_empty() or result.ranges.size == progress.bytes.size

  // Each run that can be lined up is used, and each other one is left out for the reason it gave.
  claim result.ranges.is_empty()
    == not any earlier in accepted { lines_up(progress, earlier.run, allowed) }
  claim result.built_from == names_lined_up(progress, accepted, allowed)
  claim every wanted: LeftOut {
    result.left_out.has(wanted)
      == any earlier in accepted { is_left_out(wanted, progress, earlier, allowed) }
  }

  // At each point, the band covers the samples that are matched with it, and their slack.
  claim every earlier in accepted { covers_run(result.ranges, progress, earlier.run, allowed) }

  // It's the narrowest band that does, so no other sample has a say at that point.
  claim is_narrowest(result.ranges, progress, accepted, allowed)

  // An accepted run that went just as the new one did is under the band, sample for sample.
  claim every earlier in accepted {
    if earlier.run.progress() == progress { is_under(earlier.run.samples, result.ranges) }
  }

  var band = Band {}
  for done, earlier in accepted {
    invariant band.ranges.is_empty() or band.ranges.size == progress.bytes.size
    invariant every other in accepted[..done] {
      covers_run(band.ranges, progress, other.run, allowed)
    }

    invariant band.built_from == names_lined_up(progress, accepted[..done], allowed)
    invariant is_narrowest(band.ranges, progress, accepted, allowed)
    invariant every other in accepted[..done] {
      if other.run.progress() == progress { is_under(other.run.samples, band.ranges) }
    }

    NamedRun { name, run } = earlier
    spans = matching.line_up(progress, run.progress(), allowed) catch reason {
      band.left_out.push(LeftOut { name, reason })
      continue
    }

    band.cover(spans.map(span => range_near(run.samples, span, allowed.slack)))
    band.built_from.push(name)
  }

  band
}

pub spec fn lines_up(progress: Progress, run: Run, allowed: Tolerances) -> Bool {
  matching.line_up(progress, run.progress(), allowed) returns _
}

spec fn names_lined_up(progress: Progress, accepted: [NamedRun], allowed: Tolerances) -> [Text] {
  accepted.filter(earlier => lines_up(progress, earlier.run, allowed)).map(earlier => earlier.name)
}

spec fn is_left_out(
  left_out: LeftOut,
  progress: Progress,
  earlier: NamedRun,
  allowed: Tolerances,
) -> Bool {
  left_out.name == earlier.name
    and matching.line_up(progress, earlier.run.progress(), allowed) fails reason
    and reason == left_out.reason
}

// These ask nothing of a run that can't be lined up.
spec fn covers_run(ranges: [Range], progress: Progress, run: Run, allowed: Tolerances) -> Bool {
  if matching.line_up(progress, run.progress(), allowed) returns spans {
    ranges.size == spans.size and every at, range in ranges {
      stays_inside_near(run.samples, spans[at], allowed.slack, range)
    }
  }
}

spec fn covers_point(
  range: Range,
  at: Int,
  progress: Progress,
  run: Run,
  allowed: Tolerances,
) -> Bool {
  if matching.line_up(progress, run.progress(), allowed) returns spans {
    0 <= at < spans.size and stays_inside_near(run.samples, spans[at], allowed.slack, range)
  }
}

// Each range lies inside any other that covers all the accepted runs at its point.
spec fn is_narrowest(
  ranges: [Range],
  progress: Progress,
  accepted: [NamedRun],
  allowed: Tolerances,
) -> Bool {
  every at, range in ranges {
    every other: Range {
      if (every earlier in accepted { covers_point(other, at, progress, earlier.run, allowed) }) {
        is_inside(range, other)
      }
    }
  }
}

spec fn stays_inside_near(samples: [Sample], span: Span, slack: Int, limits: Range) -> Bool {
  every at, sample in samples {
    if span.from - slack <= at < span.to + slack {
      is_within(limits.low, sample.usage) and is_within(sample.usage, limits.high)
    }
  }
}

pub spec fn is_under(samples: [Sample], ranges: [Range]) -> Bool {
  samples.size == ranges.size
    and every at, sample in samples { is_within(sample.usage, ranges[at].high) }
}

spec fn is_inside(range: Range, limits: Range) -> Bool {
  is_within(limits.low, range.low) and is_within(range.high, limits.high)
}

spec fn stays_within(samples: [Sample], ceiling: Usage) -> Bool {
  every sample in samples { is_within(sample.usage, ceiling) }
}

pub spec fn is_within(usage: Usage, ceiling: Usage) -> Bool {
  usage.memory_kib <= ceiling.memory_kib
    and usage.threads <= ceiling.threads
    and usage.descriptors <= ceiling.descriptors
}

fn Band.cover(edit self, take ranges: List<Range>) {
  require @ranges.is_empty() or @ranges.size == ranges.size
  claim @ranges.size == (old ranges).size
  claim if (old @ranges).is_empty() { @ranges == old ranges }
  claim every at, range in old @ranges { @ranges[at] == (old ranges)[at].joined(range) }

  for at, range in @ranges { ranges[at] = ranges[at].joined(range) }
  @ranges = ranges
}

fn range_near(samples: [Sample], span: Span, slack: Size) -> Range {
  require 0 <= span.from < span.to <= samples.size
  claim stays_inside_near(samples, span, slack, result)
  claim every other: Range {
    if stays_inside_near(samples, span, slack, other) { is_inside(result, other) }
  }

  nearby = span.widened(slack, samples.size)
  range_of(samples[nearby.from..nearby.to])
}

fn range_of(samples: [Sample]) -> Range {
  claim every floor: Usage {
    is_within(floor, result.low) == every sample in samples { is_within(floor, sample.usage) }
  }

  claim every ceiling: Usage {
    is_within(result.high, ceiling) == stays_within(samples, ceiling)
  }

  var range = Range { low: samples[0].usage, high: samples[0].usage }
  for sample in samples {
    range = range.joined(Range { low: sample.usage, high: sample.usage })
  }

  range
}

fn Range.joined(self, other: Range) -> Range {
  Range {
    low: combine(@low, other.low, (a, b) => min(a, b)),
    high: combine(@high, other.high, (a, b) => max(a, b)),
  }
}

fn combine(a: Usage, b: Usage, pick: fn(Size, Size) -> Size) -> Usage {
  Usage {
    memory_kib: pick(a.memory_kib, b.memory_kib),
    threads: pick(a.threads, b.threads),
    descriptors: pick(a.descriptors, b.descriptors),
  }
}

pub type Side = above | below

// Returns the side on which a usage has left the range, if it has.
pub fn Range.side_of(self, usage: Usage, resource: Resource, allowed: Tolerances) -> Side? {
  spec excess = usage.amount(resource) - @high.amount(resource)
  claim (result == :above) == match resource {
    :memory => excess > allowed.margin_kib and excess * 100 > @high.memory_kib * allowed.margin
    :threads | :descriptors => excess > 0
  }

  spec saving = @low.amount(resource) - usage.amount(resource)
  claim if result != :above {
    (result == :below) == match resource {
      :memory => saving > allowed.margin_kib and saving * 100 > @low.memory_kib * allowed.margin
      :threads | :descriptors => saving > 0
    }
  }

  (amount, low, high) = (usage.amount(resource), @low.amount(resource), @high.amount(resource))
  if amount > high + margin(resource, high, allowed) { return :above }
  if amount < low - margin(resource, low, allowed) { return :below }
  none
}

// Memory varies by a few pages from run to run, but one more thread or descriptor is a change.
fn margin(resource: Resource, normal: Size, allowed: Tolerances) -> Int {
  match resource {
    :memory => max(normal * allowed.margin / 100, allowed.margin_kib)
    :threads | :descriptors => 0
  }
}

// Whatever the new run or the accepted ones used, the same samples are matched, the same accepted
// runs are used or left out, and the same ones show that the new run was cut short.
pub proof fn usage_cannot_move_an_alignment(
  a: Run,
  a_accepted: [NamedRun],
  b: Run,
  b_accepted: [NamedRun],
  allowed: Tolerances,
) {
  require progressed_alike(a, b) and a_accepted.size == b_accepted.size
  require every at, earlier in a_accepted {
    earlier.name == b_accepted[at].name and progressed_alike(earlier.run, b_accepted[at].run)
  }

  claim every at, earlier in a_accepted {
    if matching.line_up(a.progress(), earlier.run.progress(), allowed) returns spans {
      matching.line_up(b.progress(), b_accepted[at].run.progress(), allowed) == spans
    }
  }

  claim if build(a.progress(), a_accepted, allowed) returns first
      and build(b.progress(), b_accepted, allowed) returns second {
    first.built_from == second.built_from and every left_out: LeftOut {
      first.left_out.has(left_out) == second.left_out.has(left_out)
    }
  }

  claim every at, earlier in a_accepted {
    endings.ends_too_soon(a.progress(), earlier.run.progress(), allowed)
      == endings.ends_too_soon(b.progress(), b_accepted[at].run.progress(), allowed)
  }

  prove a.progress() == b.progress()
  prove every at, earlier in a_accepted { earlier.run.progress() == b_accepted[at].run.progress() }

  same_names_line_up(a.progress(), a_accepted, b_accepted, allowed)
}

proof fn same_names_line_up(progress: Progress, a: [NamedRun], b: [NamedRun], allowed: Tolerances) {
  require a.size == b.size
  require every at, earlier in a {
    earlier.name == b[at].name
      and lines_up(progress, earlier.run, allowed) == lines_up(progress, b[at].run, allowed)
  }

  claim names_lined_up(progress, a, allowed) == names_lined_up(progress, b, allowed)

  if a.size > 0 {
    same_names_line_up(progress, a[..a.size - 1], b[..b.size - 1], allowed)
  }
}

spec fn progressed_alike(a: Run, b: Run) -> Bool {
  a.interval_ms == b.interval_ms
    and a.total_bytes == b.total_bytes
    and a.phases == b.phases
    and a.samples.size == b.samples.size
    and every at, sample in a.samples { sample.bytes == b.samples[at].bytes }
}
