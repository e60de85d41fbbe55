// What's normal at each point of a new run, going by the accepted ones.
import ./matching { Mismatch }
import ./runs { NamedRun, Progress, Resource, Sample, Usage }
import ./tolerances { Tolerances }

// The least and the most of each resource that accepted runs used at one point of the test.
pub data Range { low: Usage, high: Usage }

pub data LeftOut { name: Text, reason: Mismatch }

// There's a range for each sample of the new run, unless every accepted run was left out.
pub data Band {
  ranges: List<Range> = [],
  built_from: List<Text> = [],
  left_out: List<LeftOut> = [],
}

// Lines up each accepted run with the new one, of which it's given only the progress.
pub fn build(progress: Progress, accepted: [NamedRun], allowed: Tolerances) -> Band {
  claim result.ranges.is_empty() or result.ranges.size == progress.bytes.size
  claim if accepted.is_empty() { result.ranges.is_empty() }

  // The band never allows more than some accepted run has used.
  claim every ceiling: Usage {
    if (every earlier in accepted { stays_within(earlier.run.samples, ceiling) }) {
      every range in result.ranges { is_within(range.high, ceiling) }
    }
  }

  var band = Band {}
  for earlier in accepted {
    NamedRun { name, run } = earlier
    spans = matching.line_up(progress, run.progress(), allowed) catch reason {
      band.left_out.push(LeftOut { name, reason })
      continue
    }

    ranges = spans.map(span => {
      nearby = span.widened(allowed.slack, run.samples.size)
      range_of(run.samples[nearby.from..nearby.to])
    })

    band.cover(ranges)
    band.built_from.push(name)
  }

  band
}

spec fn stays_within(samples: [Sample], ceiling: Usage) -> Bool {
  every sample in samples { is_within(sample.usage, ceiling) }
}

spec fn is_within(usage: Usage, ceiling: Usage) -> Bool {
  usage.memory_kib <= ceiling.memory_kib
    and usage.threads <= ceiling.threads
    and usage.descriptors <= ceiling.descriptors
}

fn Band.cover(edit self, take ranges: List<Range>) {
  for at, range in @ranges { ranges[at] = ranges[at].joined(range) }
  @ranges = ranges
}

fn range_of(samples: [Sample]) -> Range {
  claim every ceiling: Usage {
    is_within(result.high, ceiling) == stays_within(samples, ceiling)
  }

  var range = Range { low: samples[0].usage, high: samples[0].usage }
  for sample in samples {
    range = range.joined(Range { low: sample.usage, high: sample.usage })
  }

  range
}

fn Range.joined(self, other: Range) -> Range {
  Range {
    low: combine(@low, other.low, (a, b) => min(a, b)),
    high: combine(@high, other.high, (a, b) => max(a, b)),
  }
}

fn combine(a: Usage, b: Usage, pick: fn(Size, Size) -> Size) -> Usage {
  Usage {
    memory_kib: pick(a.memory_kib, b.memory_kib),
    threads: pick(a.threads, b.threads),
    descriptors: pick(a.descriptors, b.descriptors),
  }
}

pub type Side = above | below

// Returns the side on which a usage has left the range, if it has.
pub fn Range.side_of(self, usage: Usage, resource: Resource, allowed: Tolerances) -> Side? {
  spec excess = usage.amount(resource) - @high.amount(resource)
  claim (result == :above) == match resource {
    :memory => excess > allowed.margin_kib and excess * 100 > @high.memory_kib * allowed.margin
    :threads | :descriptors => excess > 0
  }

  (amount, low, high) = (usage.amount(resource), @low.amount(resource), @high.amount(resource))
  if amount > high + margin(resource, high, allowed) { return :above }
  if amount < low - margin(resource, low, allowed) { return :below }
  none
}

// Memory varies by a few pages from run to run, but one more thread or descriptor is a change.
fn margin(resource: Resource, normal: Size, allowed: Tolerances) -> Int {
  match resource {
    :memory => max(normal * allowed.margin / 100, allowed.margin_kib)
    :threads | :descriptors => 0
  }
}
