// Decides whether two runs can be compared, and if so, which of their samples belong together.
import ./guides { Position }
import ./phases
import ./pieces { Misfit }
import ./runs { Progress }
import ./tolerances { Percent, Tolerances }
import ./warping { Span }

pub type Mismatch =
  | other_interval
  | more_work
  | ended_sooner
  | too_stretched
  | other_phases
  | phase_too_stretched(name: Text)
  | drifted

// Returns the span of their samples for each of ours, or fails with a Mismatch.
pub fn line_up(ours: Progress, theirs: Progress, allowed: Tolerances) -> List<Span> {
  claim if succeeds {
    warping.is_alignment(result, ours.bytes.size, theirs.bytes.size, allowed.stretch)
  }

  // Where their run has phases, ours has the same names, and each sample keeps to its own phase.
  claim if succeeds and not theirs.phases.is_empty() {
    has_same_names(ours, theirs) and pieces.keeps_to_phases(result, ours, theirs, allowed.stretch)
  }

  // Where it has none, the runs are lined up whole, whatever ours has named.
  claim if succeeds and theirs.phases.is_empty() {
    (our_guide, their_guide) = whole_guides(ours, theirs)
    result == warping.align(our_guide, their_guide, allowed.stretch)
  }

  // These are all the reasons for not comparing two runs.
  claim succeeds
    == (is_same_test(ours, theirs, allowed)
      and not ends_too_soon(ours, theirs, allowed)
      and has_similar_length(ours, theirs, allowed)
      and (theirs.phases.is_empty() or has_same_names(ours, theirs))
      and keeps_in_step(ours, theirs, allowed))

  // A run that goes just as the other did is always compared with it, sample for sample.
  claim if ours == theirs and ours.bytes[ours.bytes.size - 1] <= ours.total_bytes {
    succeeds and warping.is_one_to_one(result)
  }

  // The reason that's given is a true one, and no other hides that ours ended early.
  claim (fails :ended_sooner) == ends_too_soon(ours, theirs, allowed)
  claim if fails :other_interval { ours.interval_ms != theirs.interval_ms }
  claim if fails :more_work { not has_enough_work(ours, theirs, allowed) }
  claim if fails :too_stretched { not has_similar_length(ours, theirs, allowed) }
  claim if fails :other_phases {
    not theirs.phases.is_empty() and not has_same_names(ours, theirs)
  }

  claim if fails :phase_too_stretched(name) {
    not theirs.phases.is_empty()
      and has_same_names(ours, theirs)
      and pieces.is_misfit(name, ours, theirs, allowed.stretch)
  }

  claim if fails :drifted { not keeps_in_step(ours, theirs, allowed) }

  if ours.interval_ms != theirs.interval_ms { fail Mismatch.other_interval }

  // Positions are shares of each run's own bytes, so half of a test would align with a whole one.
  if theirs.total_bytes * 100 < ours.total_bytes * (100 - allowed.drift) { fail Mismatch.more_work }

  // This fails the run, where the other reasons only leave theirs out, so it's tried before them.
  if skips_quiet_ending(ours, theirs, allowed) { fail Mismatch.ended_sooner }

  if not warping.can_align(ours.bytes.size, theirs.bytes.size, allowed.stretch) {
    fail Mismatch.too_stretched
  }

  if not theirs.phases.is_empty() and not phases.have_same_names(ours.phases, theirs.phases) {
    fail Mismatch.other_phases
  }

  (our_guide, their_guide) = whole_guides(ours, theirs)
  prove if ours == theirs and guides.is_guide(our_guide) {
    warping.are_alike(our_guide, their_guide)
  }

  spans = if theirs.phases.is_empty() {
    warping.align(our_guide, their_guide, allowed.stretch) else panic("their lengths allow it")
  } else {
    pieces.align(ours, theirs, allowed.stretch) catch Misfit { name } {
      fail Mismatch.phase_too_stretched(name)
    }
  }

  // Drift goes by the whole run's bytes, even where each phase was lined up by its own.
  if has_drifted(spans, our_guide, their_guide, allowed.drift) { fail Mismatch.drifted }
  spans
}

// Places each run's samples by all of its bytes, whatever its phases.
fn whole_guides(ours: Progress, theirs: Progress) -> (List<Position>, List<Position>) {
  guides.positions(
    guides.course_of(ours.bytes, ours.total_bytes),
    guides.course_of(theirs.bytes, theirs.total_bytes),
  )
}

// Where one phase needs more stretching than is allowed, it spills over into its neighbors.
fn has_drifted(spans: [Span], ours: [Position], theirs: [Position], drift: Percent) -> Bool {
  require spans.size == ours.size
  require every span in spans { 0 <= span.from and span.to <= theirs.size }
  claim result == not is_in_step(spans, ours, theirs, drift)
  claim if identical(ours, theirs) and guides.is_guide(ours) and warping.is_one_to_one(spans) {
    not result
  }

  for at, span in spans {
    for partner in span.from..span.to {
      prove if guides.is_guide(ours) { not (guides.gap(ours, at, ours, at) * 100.0 > 0.0) } by {
        guides.no_gap_from_itself(ours, at)
      }

      if guides.gap(ours, at, theirs, partner) * 100.0 > F64(drift) { return true }
    }
  }

  false
}

// A run that stops before a last phase with few bytes is still within `shortfall`, so only its time
// shows that it ended early. Such a phase may begin at any of their samples within that shortfall.
fn skips_quiet_ending(ours: Progress, theirs: Progress, allowed: Tolerances) -> Bool {
  claim result == any done in theirs.bytes {
    is_too_short_from(theirs.total_bytes - done, ours, theirs, allowed)
  }

  theirs.bytes.any(done => skips_ending_from(theirs.total_bytes - done, ours, theirs, allowed))
}

// Compares the endings from where their run had so many bytes left.
fn skips_ending_from(left: Int, ours: Progress, theirs: Progress, allowed: Tolerances) -> Bool {
  claim result == is_too_short_from(left, ours, theirs, allowed)

  // Our ending counts from twice as far back, to allow for timing. If their run went on to write a
  // summary, ours may have written a longer one.
  bytes_per_sample = theirs.total_bytes / theirs.bytes.size
  (their_left, our_left) = if left <= bytes_per_sample {
    (bytes_per_sample, 2 * bytes_per_sample)
  } else if left * 100 <= theirs.total_bytes * allowed.shortfall {
    (left, 2 * left + max(ours.total_bytes - theirs.total_bytes, 0))
  } else {
    return false
  }

  their_ending = samples_near_end(theirs, their_left)
  our_ending = samples_near_end(ours, our_left)

  // If theirs was too slow before its ending as well, ours is only a much quicker run.
  is_far_longer(their_ending, our_ending, allowed)
    and not is_far_longer(theirs.bytes.size - their_ending, ours.bytes.size - our_ending, allowed)
}

fn is_far_longer(their_samples: Int, our_samples: Int, allowed: Tolerances) -> Bool {
  their_samples / allowed.stretch > our_samples + allowed.slack
}

fn samples_near_end(progress: Progress, bytes_left: Int) -> Int {
  claim result == count_from(progress.bytes, progress.total_bytes - bytes_left)

  least = progress.total_bytes - bytes_left
  first = progress.bytes.partition_point(done => done < least)
  progress.bytes.size - first
}

spec fn is_same_test(ours: Progress, theirs: Progress, allowed: Tolerances) -> Bool {
  ours.interval_ms == theirs.interval_ms and has_enough_work(ours, theirs, allowed)
}

spec fn has_enough_work(ours: Progress, theirs: Progress, allowed: Tolerances) -> Bool {
  (ours.total_bytes - theirs.total_bytes) * 100 <= ours.total_bytes * allowed.drift
}

spec fn has_similar_length(ours: Progress, theirs: Progress, allowed: Tolerances) -> Bool {
  max(ours.bytes.size, theirs.bytes.size)
    <= min(ours.bytes.size, theirs.bytes.size) * allowed.stretch
}

spec fn has_same_names(ours: Progress, theirs: Progress) -> Bool {
  ours.phases.size == theirs.phases.size
    and every at, phase in theirs.phases { ours.phases[at].name == phase.name }
}

spec fn keeps_in_step(ours: Progress, theirs: Progress, allowed: Tolerances) -> Bool {
  (our_guide, their_guide) = whole_guides(ours, theirs)
  if theirs.phases.is_empty() {
    warping.align(our_guide, their_guide, allowed.stretch) is some(spans)
      and is_in_step(spans, our_guide, their_guide, allowed.drift)
  } else {
    pieces.align(ours, theirs, allowed.stretch) returns spans
      and is_in_step(spans, our_guide, their_guide, allowed.drift)
  }
}

// No matched samples have more than `drift` percent of the work between them.
spec fn is_in_step(spans: [Span], ours: [Position], theirs: [Position], drift: Percent) -> Bool {
  every at, span in spans {
    every partner in span.from..span.to {
      not (guides.gap(ours, at, theirs, partner) * 100.0 > F64(drift))
    }
  }
}

pub spec fn ends_too_soon(ours: Progress, theirs: Progress, allowed: Tolerances) -> Bool {
  is_same_test(ours, theirs, allowed) and any done in theirs.bytes {
    is_too_short_from(theirs.total_bytes - done, ours, theirs, allowed)
  }
}

// From where their run had so many bytes left, our ending is too short for theirs, though the rest
// of our run is long enough for the rest of it.
pub spec fn is_too_short_from(
  left: Int,
  ours: Progress,
  theirs: Progress,
  allowed: Tolerances,
) -> Bool {
  average = theirs.total_bytes / theirs.bytes.size
  surplus = if left > average { max(ours.total_bytes - theirs.total_bytes, 0) } else { 0 }
  their_ending = count_from(theirs.bytes, theirs.total_bytes - max(left, average))
  our_ending = count_from(ours.bytes, ours.total_bytes - 2 * max(left, average) - surplus)
  (left <= average or left * 100 <= theirs.total_bytes * allowed.shortfall)
    and our_ending < fewest_for(their_ending, allowed)
    and ours.bytes.size - our_ending >= fewest_for(theirs.bytes.size - their_ending, allowed)
}

// How many samples there are from the one where `least` bytes have been processed.
pub spec fn count_from(bytes: [Size], least: Int) -> Int { bytes.count(done => done >= least) }

pub proof fn count_from_is_a_tail(bytes: [Size], least: Int, at: Int) {
  require bytes.is_sorted() and 0 <= at < bytes.size
  claim (bytes[at] >= least) == (count_from(bytes, least) >= bytes.size - at)
}

// The fewest of our samples that can stand for so many of theirs.
spec fn fewest_for(their_samples: Int, allowed: Tolerances) -> Int {
  their_samples / allowed.stretch - allowed.slack
}
