// Decides whether two runs can be compared, and if so, which of their samples belong together.
import ./guides { Position }
import ./phases
import ./pieces { Misfit }
import ./runs { Progress }
import ./tolerances { Percent, Tolerances }
import ./warping { Span }

// Why an accepted run is left out of the band.
pub type Mismatch =
  | other_interval
  | more_work
  | too_stretched
  | other_phases
  | phase_too_stretched(name: Text)
  | drifted

// Returns the span of their samples for each of ours, or fails with a Mismatch.
pub fn line_up(ours: Progress, theirs: Progress, allowed: Tolerances) -> List<Span> {
  claim if succeeds {
    warping.is_alignment(result, ours.bytes.size, theirs.bytes.size, allowed.stretch)
  }

  // Where their run has phases, ours has the same names, and each sample keeps to its own phase.
  claim if succeeds and not theirs.phases.is_empty() {
    has_same_names(ours, theirs) and pieces.keeps_to_phases(result, ours, theirs, allowed.stretch)
  }

  // Where it has none, the runs are lined up whole, whatever ours has named.
  claim if succeeds and theirs.phases.is_empty() {
    (our_guide, their_guide) = whole_guides(ours, theirs)
    result == warping.align(our_guide, their_guide, allowed.stretch)
  }

  // These are all the reasons for not comparing two runs.
  claim succeeds
    == (is_same_test(ours, theirs, allowed)
      and has_similar_length(ours, theirs, allowed)
      and (theirs.phases.is_empty() or has_same_names(ours, theirs))
      and keeps_in_step(ours, theirs, allowed))

  // A run that goes just as the other did is always compared with it, sample for sample.
  claim if ours == theirs and ours.bytes[ours.bytes.size - 1] <= ours.total_bytes {
    succeeds and warping.is_one_to_one(result)
  }

  // The reason that's given is a true one.
  claim if fails :other_interval { ours.interval_ms != theirs.interval_ms }
  claim if fails :more_work { not has_enough_work(ours, theirs, allowed) }
  claim if fails :too_stretched { not has_similar_length(ours, theirs, allowed) }
  claim if fails :other_phases {
    not theirs.phases.is_empty() and not has_same_names(ours, theirs)
  }

  claim if fails :phase_too_stretched(name) {
    not theirs.phases.is_empty()
      and has_same_names(ours, theirs)
      and pieces.is_misfit(name, ours, theirs, allowed.stretch)
  }

  claim if fails :drifted { not keeps_in_step(ours, theirs, allowed) }

  if why_not_same_test(ours, theirs, allowed) is some(reason) { fail reason }
  if not warping.can_align(ours.bytes.size, theirs.bytes.size, allowed.stretch) {
    fail Mismatch.too_stretched
  }

  if not theirs.phases.is_empty() and not phases.have_same_names(ours.phases, theirs.phases) {
    fail Mismatch.other_phases
  }

  (our_guide, their_guide) = whole_guides(ours, theirs)
  prove if ours == theirs and guides.is_guide(our_guide) {
    warping.are_alike(our_guide, their_guide)
  }

  spans = if theirs.phases.is_empty() {
    warping.align(our_guide, their_guide, allowed.stretch) else panic("their lengths allow it")
  } else {
    pieces.align(ours, theirs, allowed.stretch) catch Misfit { name } {
      fail Mismatch.phase_too_stretched(name)
    }
  }

  // Drift goes by the whole run's bytes, even where each phase was lined up by its own.
  if has_drifted(spans, our_guide, their_guide, allowed.drift) { fail Mismatch.drifted }
  spans
}

// Returns a reason if their run is too unlike ours to have any say about it.
pub fn why_not_same_test(ours: Progress, theirs: Progress, allowed: Tolerances) -> Mismatch? {
  if ours.interval_ms != theirs.interval_ms { return :other_interval }

  // Positions are shares of each run's own bytes, so half of a test would align with a whole one.
  if theirs.total_bytes * 100 < ours.total_bytes * (100 - allowed.drift) { return :more_work }
  none
}

// Places each run's samples by all of its bytes, whatever its phases.
fn whole_guides(ours: Progress, theirs: Progress) -> (List<Position>, List<Position>) {
  guides.positions(
    guides.course_of(ours.bytes, ours.total_bytes),
    guides.course_of(theirs.bytes, theirs.total_bytes),
  )
}

// Where one phase needs more stretching than is allowed, it spills over into its neighbors.
fn has_drifted(spans: [Span], ours: [Position], theirs: [Position], drift: Percent) -> Bool {
  require spans.size == ours.size
  require every span in spans { 0 <= span.from and span.to <= theirs.size }
  claim result == not is_in_step(spans, ours, theirs, drift)
  claim if identical(ours, theirs) and guides.is_guide(ours) and warping.is_one_to_one(spans) {
    not result
  }

  for at, span in spans {
    for partner in span.from..span.to {
      prove if guides.is_guide(ours) { not (guides.gap(ours, at, ours, at) * 100.0 > 0.0) } by {
        guides.no_gap_from_itself(ours, at)
      }

      if guides.gap(ours, at, theirs, partner) * 100.0 > F64(drift) { return true }
    }
  }

  false
}

pub spec fn is_same_test(ours: Progress, theirs: Progress, allowed: Tolerances) -> Bool {
  ours.interval_ms == theirs.interval_ms and has_enough_work(ours, theirs, allowed)
}

spec fn has_enough_work(ours: Progress, theirs: Progress, allowed: Tolerances) -> Bool {
  (ours.total_bytes - theirs.total_bytes) * 100 <= ours.total_bytes * allowed.drift
}

spec fn has_similar_length(ours: Progress, theirs: Progress, allowed: Tolerances) -> Bool {
  max(ours.bytes.size, theirs.bytes.size)
    <= min(ours.bytes.size, theirs.bytes.size) * allowed.stretch
}

spec fn has_same_names(ours: Progress, theirs: Progress) -> Bool {
  ours.phases.size == theirs.phases.size
    and every at, phase in theirs.phases { ours.phases[at].name == phase.name }
}

spec fn keeps_in_step(ours: Progress, theirs: Progress, allowed: Tolerances) -> Bool {
  (our_guide, their_guide) = whole_guides(ours, theirs)
  if theirs.phases.is_empty() {
    warping.align(our_guide, their_guide, allowed.stretch) is some(spans)
      and is_in_step(spans, our_guide, their_guide, allowed.drift)
  } else {
    pieces.align(ours, theirs, allowed.stretch) returns spans
      and is_in_step(spans, our_guide, their_guide, allowed.drift)
  }
}

// No matched samples have more than `drift` percent of the work between them.
spec fn is_in_step(spans: [Span], ours: [Position], theirs: [Position], drift: Percent) -> Bool {
  every at, span in spans {
    every partner in span.from..span.to {
      not (guides.gap(ours, at, theirs, partner) * 100.0 > F64(drift))
    }
  }
}
