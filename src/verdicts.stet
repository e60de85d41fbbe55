// Judges a run against the accepted ones.
import ./bands { Band, LeftOut, Range, Side }
import ./endings
import ./phases
import ./runs { NamedRun, Resource, Run, Sample }
import ./sampling { Lapse }
import ./streaks
import ./tolerances { Tolerances }
import ./warping { Span }

// An unbroken stretch of the run's samples in which one resource is outside the band.
pub data Departure { resource: Resource, span: Span }

pub data Comparison {
  band: Band,
  regressions: List<Departure>,  // above the band for long enough to fail the run
  blips: List<Departure>,        // above it too briefly for that
  savings: List<Departure>,      // below it, for as long as a regression would have to last
}

// What a run's samples show, however few of them there are.
pub type Finding =
  | did_not_finish
  | lacks_phase(of_run: Text, name: Text)
  | fell_short(of_run: Text, its_bytes: Size)
  | cut_short(of_run: Text)
  | not_compared(List<LeftOut>)
  | compared(Comparison)

pub fn Finding.is_clear(self) -> Bool {
  claim if result { self is :compared(_) }

  self is :compared(comparison) and comparison.regressions.is_empty()
}

pub data Verdict { finding: Finding, lapses: List<Lapse> }

pub fn Verdict.passes(self) -> Bool { @finding.is_clear() and @lapses.is_empty() }

pub fn judge(run: Run, accepted: [NamedRun], allowed: Tolerances) -> Verdict {
  // A run that ended early never passes.
  claim if result.passes() { run.ending is :exited(0) }
  claim if result.passes() {
    every earlier in accepted {
      (earlier.run.total_bytes - run.total_bytes) * 100
        <= earlier.run.total_bytes * allowed.shortfall
    }
  }

  // Nor does a run that lacks a phase that an accepted run named.
  claim if result.passes() {
    every earlier in accepted { phases.has_in_order(run.phases, earlier.run.phases) }
  }

  // Nor does a run that was compared with nothing.
  claim if accepted.is_empty() { not result.passes() }

  // A run passes only if it could have failed, by staying above the band once it had started.
  claim if result.passes() { run.samples[1..].size >= allowed.sustain }

  // It never went unwatched for long. Each of two neighbors may be anywhere in its own interval.
  claim if result.passes() {
    every at in 1..run.samples.size {
      run.samples[at].elapsed_ms - run.samples[at - 1].elapsed_ms
        < (allowed.missed + 2) * run.interval_ms
    }
  }

  claim if result.passes() and run.ended_ms is some(ended_ms) {
    ended_ms - run.samples[run.samples.size - 1].elapsed_ms < (allowed.missed + 2) * run.interval_ms
  }

  // Poor sampling changes no finding, and is held against a run just if it exited with 0.
  claim result.finding == examine(run, accepted, allowed)
  claim if run.ending is :exited(0) {
    result.lapses == sampling.lapses(run, allowed)
  } else {
    result.lapses.is_empty()
  }

  claim result.passes() == (result.finding.is_clear() and sampling.is_enough(run, allowed))

  Verdict {
    finding: examine(run, accepted, allowed),
    lapses: if run.succeeded() { sampling.lapses(run, allowed) } else { [] },
  }
}

fn examine(run: Run, accepted: [NamedRun], allowed: Tolerances) -> Finding {
  // A run that didn't end early is compared, so long as one accepted run can be lined up with it.
  claim (result is :compared(_))
    == (run.ending is :exited(0)
      and not (any earlier in accepted { ended_before(run, earlier.run, allowed) })
      and any earlier in accepted { bands.lines_up(run.progress(), earlier.run, allowed) })

  // A run that goes just as an accepted one did, and uses no more, is clear unless it ended early.
  claim if run.ending is :exited(0)
      and not (any earlier in accepted { ended_before(run, earlier.run, allowed) })
      and (any earlier in accepted { repeats(run, earlier.run) }) {
    result.is_clear()
  }

  // A missing phase comes ahead of every other failure of a run that exited with 0.
  claim (result is :lacks_phase(_, _))
    == (run.ending is :exited(0)
      and any earlier in accepted { not phases.has_in_order(run.phases, earlier.run.phases) })
  claim if result is :lacks_phase(of_run, name) {
    any at, earlier in accepted {
      earlier.name == of_run
        and phases.is_first_missing(name, earlier.run.phases, run.phases)
        and every other in accepted[..at] { phases.has_in_order(run.phases, other.run.phases) }
    }
  }

  // No reason to leave an accepted run out hides that its quiet ending was cut short.
  claim if any earlier in accepted {
    endings.ends_too_soon(run.progress(), earlier.run.progress(), allowed)
  } {
    result is not :compared(_) | :not_compared(_)
  }

  claim if result is :cut_short(of_run) {
    any earlier in accepted {
      earlier.name == of_run
        and endings.ends_too_soon(run.progress(), earlier.run.progress(), allowed)
    }
  }

  // The band comes from the run's progress alone.
  claim if result is :compared(comparison) {
    comparison.band == bands.build(run.progress(), accepted, allowed)
  }

  claim if result is :compared(comparison) {
    are_the_regressions(comparison.regressions, run.samples, comparison.band.ranges, allowed)
      and result.is_clear() == (comparison.regressions.size == 0)
  }

  if not run.succeeded() { return :did_not_finish }
  for earlier in accepted {
    if phases.first_missing(earlier.run.phases, run.phases) is some(name) {
      return :lacks_phase(earlier.name, name)
    }
  }

  for earlier in accepted {
    expected = earlier.run.total_bytes
    if run.total_bytes * 100 < expected * (100 - allowed.shortfall) {
      return :fell_short(earlier.name, expected)
    }
  }

  progress = run.progress()
  for earlier in accepted {
    if endings.is_cut_short(progress, earlier.run.progress(), allowed) {
      return :cut_short(earlier.name)
    }
  }

  band = bands.build(progress, accepted, allowed)
  if band.ranges.is_empty() { return :not_compared(band.left_out) }

  prove if any earlier in accepted { repeats(run, earlier.run) } {
    bands.is_under(run.samples, band.ranges)
  }

  above = departures(run.samples, band.ranges, :above, allowed)
  prove if above.first() is some(first) {
    at = first.span.from
    band.ranges[at].side_of(run.samples[at].usage, first.resource, allowed) == :above
  }

  below = departures(run.samples, band.ranges, :below, allowed)
  :compared(Comparison {
    band,
    regressions: above.filter(departure => departure.span.size() >= allowed.sustain),
    blips: above.filter(departure => departure.span.size() < allowed.sustain),
    savings: below.filter(departure => departure.span.size() >= allowed.sustain),
  })
}

fn departures(
  samples: [Sample],
  ranges: [Range],
  side: Side,
  allowed: Tolerances,
) -> List<Departure> {
  require ranges.size == samples.size
  claim every departure in result { stays_outside(departure, side, samples, ranges, allowed) }
  claim every wanted: Departure {
    if stays_outside(wanted, side, samples, ranges, allowed) {
      any departure in result { covers(departure, wanted) }
    }
  }

  Resource.all.flat_map(resource => departures_of(resource, samples, ranges, side, allowed))
}

fn departures_of(
  resource: Resource,
  samples: [Sample],
  ranges: [Range],
  side: Side,
  allowed: Tolerances,
) -> List<Departure> {
  require ranges.size == samples.size
  claim every departure in result { stays_outside(departure, side, samples, ranges, allowed) }
  claim every wanted: Departure {
    if wanted.resource == resource and stays_outside(wanted, side, samples, ranges, allowed) {
      any departure in result { covers(departure, wanted) }
    }
  }

  is_outside = List.filled_by(
    samples.size,
    at => ranges[at].side_of(samples[at].usage, resource, allowed) == side,
  )
  streaks.find(is_outside).map(span => Departure { resource, span })
}

spec fn repeats(run: Run, other: Run) -> Bool {
  run.progress() == other.progress()
    and every at, sample in run.samples { bands.is_within(sample.usage, other.samples[at].usage) }
}

// The run falls short of the other's phases, its bytes or its quiet ending.
spec fn ended_before(run: Run, other: Run, allowed: Tolerances) -> Bool {
  not phases.has_in_order(run.phases, other.phases)
    or (other.total_bytes - run.total_bytes) * 100 > other.total_bytes * allowed.shortfall
    or endings.ends_too_soon(run.progress(), other.progress(), allowed)
}

// Each one is above the band for long enough, and every stretch like that lies within one.
spec fn are_the_regressions(
  found: [Departure],
  samples: [Sample],
  ranges: [Range],
  allowed: Tolerances,
) -> Bool {
  (every departure in found { is_regression(departure, samples, ranges, allowed) })
    and every wanted: Departure {
      if is_regression(wanted, samples, ranges, allowed) {
        any departure in found { covers(departure, wanted) }
      }
    }
}

spec fn is_regression(
  departure: Departure,
  samples: [Sample],
  ranges: [Range],
  allowed: Tolerances,
) -> Bool {
  departure.span.to - departure.span.from >= allowed.sustain
    and stays_outside(departure, :above, samples, ranges, allowed)
}

spec fn stays_outside(
  departure: Departure,
  side: Side,
  samples: [Sample],
  ranges: [Range],
  allowed: Tolerances,
) -> Bool {
  Departure { resource, span } = departure
  0 <= span.from < span.to <= samples.size
    and ranges.size == samples.size
    and every at in span.from..span.to {
      ranges[at].side_of(samples[at].usage, resource, allowed) == side
    }
}

spec fn covers(outer: Departure, inner: Departure) -> Bool {
  outer.resource == inner.resource
    and outer.span.from <= inner.span.from
    and inner.span.to <= outer.span.to
}

// The measurements never guide their own alignment: two runs that processed their bytes and named
// their phases alike are held to the same band, whatever each of them used.
pub proof fn usage_cannot_move_the_band(a: Run, b: Run, accepted: [NamedRun], allowed: Tolerances) {
  require a.interval_ms == b.interval_ms and a.total_bytes == b.total_bytes
  require a.phases == b.phases
  require a.samples.map(sample => sample.bytes) == b.samples.map(sample => sample.bytes)
  claim if examine(a, accepted, allowed) is :compared(first)
      and examine(b, accepted, allowed) is :compared(second) {
    first.band == second.band
  }
}

// How much of a quiet ending a run may skip. After its first `their_busy` samples, the accepted run
// had no more bytes left than a run may leave out. Ours was further from its end for `our_busy`.
pub proof fn quiet_ending_cannot_be_skipped(
  run: Run,
  accepted: [NamedRun],
  allowed: Tolerances,
  earlier: NamedRun,
  our_busy: Size,
  their_busy: Size,
) {
  other = earlier.run
  average = other.total_bytes / other.samples.size
  surplus = max(run.total_bytes - other.total_bytes, 0)

  require accepted.has(earlier) and other.interval_ms == run.interval_ms
  require (run.total_bytes - other.total_bytes) * 100 <= run.total_bytes * allowed.drift
  require their_busy < other.samples.size and our_busy <= run.samples.size

  left = other.total_bytes - other.samples[their_busy].bytes
  our_left = if left <= average { 2 * average } else { 2 * left + surplus }

  require left * 100 <= other.total_bytes * allowed.shortfall
  require our_busy == 0 or run.total_bytes - run.samples[our_busy - 1].bytes > our_left

  // An accepted run that was far slower before its ending, and can't be lined up, has no say.
  require our_busy >= their_busy / allowed.stretch - allowed.slack
    or bands.lines_up(run.progress(), other, allowed)

  claim if examine(run, accepted, allowed).is_clear() {
    run.samples.size - our_busy
      >= (other.samples.size - their_busy) / allowed.stretch - allowed.slack
  }

  (ours, theirs) = (run.progress(), other.progress())
  their_left = max(left, average)
  endings.count_from_is_a_tail(theirs.bytes, other.total_bytes - their_left, their_busy)
  if our_busy > 0 {
    endings.count_from_is_a_tail(ours.bytes, run.total_bytes - our_left, our_busy - 1)
  }

  their_ending = endings.count_from(theirs.bytes, other.total_bytes - their_left)
  prove if examine(run, accepted, allowed).is_clear() {
    not endings.ends_too_soon(ours, theirs, allowed)
      and not endings.is_too_short_from(left, ours, theirs, allowed)
  }

  prove their_ending / allowed.stretch + (other.samples.size - their_ending) / allowed.stretch
    <= other.samples.size / allowed.stretch
}
