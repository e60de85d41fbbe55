// Lines up two runs that named the same phases, a piece at a time. A piece is a phase, with any
// brief ones that were joined to it.
import ./bursts { Bounds }
import ./guides { Course }
import ./phases
import ./runs { Progress }
import ./warping { Span, StretchLimit }

// A piece that doesn't fit is joined to another if it has at most this many samples in each run.
const max_brief_samples = 5

// The phase that has too many times as many samples in one run as in the other.
pub data Misfit { name: Text }

// Returns the span of their samples for each of ours, or fails with a Misfit.
pub fn align(ours: Progress, theirs: Progress, stretch: StretchLimit) -> List<Span> {
  require ours.phases.size == theirs.phases.size
  require warping.can_align(ours.bytes.size, theirs.bytes.size, stretch)
  claim if succeeds {
    warping.is_alignment(result, ours.bytes.size, theirs.bytes.size, stretch)
      and keeps_to_phases(result, ours, theirs, stretch)
  }

  claim if fails Misfit { name } { is_misfit(name, ours, theirs, stretch) }
  claim if ours == theirs { succeeds and warping.is_one_to_one(result) }

  cuts = choose_cuts(ours, theirs, stretch)
  var spans = List<Span>()
  for at in 1..cuts.size {
    invariant spans.size == phases.first_sample(ours, cuts[at - 1])
    invariant is_aligned(spans, phases.first_sample(theirs, cuts[at - 1]), stretch)
    invariant every cut in cuts[..at] {
      phases.first_sample(ours, cut) <= spans.size
        and phases.first_sample(theirs, cut) <= phases.first_sample(theirs, cuts[at - 1])
        and warping.is_cut_at(
          spans,
          phases.first_sample(ours, cut),
          phases.first_sample(theirs, cut),
        )
    }

    (from, to) = (cuts[at - 1], cuts[at])
    piece = align_piece(ours, theirs, from, to, stretch)
    append_piece(edit spans, piece, phases.first_sample(theirs, from))
  }

  spans
}

// The piece's spans count from their sample `first`.
fn append_piece(edit spans: List<Span>, piece: [Span], first: Size) {
  claim every stretch: StretchLimit {
    every size: Size {
      if is_aligned(old spans, first, stretch) and is_aligned(piece, size, stretch) {
        is_aligned(spans, first + size, stretch)
      }
    }
  }

  claim spans.size == (old spans).size + piece.size
  claim every at, span in spans {
    if at < (old spans).size {
      span == (old spans)[at]
    } else {
      span.from == first + piece[at - (old spans).size].from
        and span.to == first + piece[at - (old spans).size].to
    }
  }

  spans.append(piece.map(span => Span { from: first + span.from, to: first + span.to }))
}

// Returns the number of each piece's first phase, and then the number after the last phase.
fn choose_cuts(ours: Progress, theirs: Progress, stretch: StretchLimit) -> List<Int> {
  require ours.phases.size == theirs.phases.size
  claim if succeeds {
    result.first() == 0
      and result.last() == ours.phases.size + 1
      and every number in 1..=ours.phases.size {
        result.has(number) or may_be_joined_at(number, ours, theirs, stretch)
      }
  }

  claim if fails Misfit { name } { is_misfit(name, ours, theirs, stretch) }

  end = ours.phases.size + 1

  // Phases that have come since the last cut are part of the next one.
  var cuts: List<Int> = [0]
  for phase in 0..end {
    invariant cuts.first() == 0 and are_rising(cuts) and cuts[cuts.size - 1] <= phase
    invariant every number in 1..=phase {
      cuts.has(number) or may_be_joined_at(number, ours, theirs, stretch)
    }

    if can_stand(ours, theirs, cuts[cuts.size - 1], phase + 1, phase, stretch) {
      cuts.push(phase + 1)
    }
  }

  // If there's no next one, they're part of the piece before.
  while cuts[cuts.size - 1] != end {
    invariant cuts[cuts.size - 1] == end
      or 0 < misfit_size(cuts[cuts.size - 1], end, ours, theirs, stretch) <= 5
    invariant every number in 1..end {
      cuts.has(number) or may_be_joined_at(number, ours, theirs, stretch)
    }

    phase = cuts.remove(cuts.size - 1) - 1
    if can_stand(ours, theirs, cuts[cuts.size - 1], end, phase, stretch) { cuts.push(end) }
  }

  cuts
}

// Here and below, `from..to` are the numbers of the phases in a piece. Returns false if it has to
// be joined to another. If it's too long for that, it fails with the name of its main phase.
fn can_stand(
  ours: Progress,
  theirs: Progress,
  from: Int,
  to: Int,
  main_phase: Int,
  stretch: StretchLimit,
) -> Bool {
  require 0 <= from <= main_phase < to <= ours.phases.size + 1
  claim if succeeds and not result { 0 < misfit_size(from, to, ours, theirs, stretch) <= 5 }
  claim if fails Misfit { name } {
    name == phases.name_of(ours.phases, main_phase)
      and misfit_size(from, to, ours, theirs, stretch) > 5
  }

  claim if misfit_size(from, to, ours, theirs, stretch) == 0 { succeeds and result }

  if fits(ours, theirs, from, to, stretch) { return true }
  if is_brief(ours, theirs, from, to) { return false }
  fail Misfit { name: phases.name_of(ours.phases, main_phase) }
}

fn is_brief(ours: Progress, theirs: Progress, from: Int, to: Int) -> Bool {
  max(sample_count(ours, from, to), sample_count(theirs, from, to)) <= max_brief_samples
}

fn fits(ours: Progress, theirs: Progress, from: Int, to: Int, stretch: StretchLimit) -> Bool {
  warping.can_align(sample_count(ours, from, to), sample_count(theirs, from, to), stretch)
}

fn sample_count(run: Progress, from: Int, to: Int) -> Size {
  phases.first_sample(run, to) - phases.first_sample(run, from)
}

fn align_piece(
  ours: Progress,
  theirs: Progress,
  from: Int,
  to: Int,
  stretch: StretchLimit,
) -> List<Span> {
  require fits(ours, theirs, from, to, stretch)
  claim result.size == sample_count(ours, from, to)
  claim is_aligned(result, sample_count(theirs, from, to), stretch)
  claim if ours == theirs { warping.is_one_to_one(result) }

  if sample_count(ours, from, to) == 0 { return [] }
  (our_bounds, their_bounds) = bursts.bounds(counts_in(ours, from, to), counts_in(theirs, from, to))
  (our_course, their_course) =
    (course_in(ours, from, to, our_bounds), course_in(theirs, from, to, their_bounds))
  (our_guide, their_guide) = guides.positions(our_course, their_course)
  prove if ours == theirs { identical(our_course, their_course) }
  prove if ours == theirs { identical(our_guide, their_guide) }
  prove guides.is_guide(our_guide)
  prove if ours == theirs { warping.are_alike(our_guide, their_guide) }
  spans = warping.align(our_guide, their_guide, stretch) else panic("the piece fits")
  proof warping.their_samples_have_few_partners(spans, their_guide.size, stretch)
  spans
}

// A run's course through the piece's own bytes. What's a trickle still goes by the whole run.
fn course_in(run: Progress, from: Int, to: Int, bounds: Bounds) -> Course {
  claim result.bytes.size == sample_count(run, from, to) and result.bytes.is_sorted()
  claim every done in result.bytes { done <= result.total_bytes }

  Course {
    bytes: samples_in(run, from, to)
      .map(done => Size(done.clamp(bounds.from, bounds.to) - bounds.from)),
    total_bytes: bounds.to - bounds.from,
    trickle: guides.trickle_of(run.bytes.size, run.total_bytes),
  }
}

// The bytes that a run had processed at a piece's start, at each of its samples, and at its end.
fn counts_in(run: Progress, from: Int, to: Int) -> List<Size> {
  [phases.bytes_before(run, from)] + samples_in(run, from, to) + [phases.bytes_before(run, to)]
}

fn samples_in(run: Progress, from: Int, to: Int) -> [Size] {
  run.bytes[phases.first_sample(run, from)..phases.first_sample(run, to)]
}

// No sample is matched across the start of a phase, unless two phases were joined there.
pub spec fn keeps_to_phases(spans: [Span], ours: Progress, theirs: Progress, stretch: Int) -> Bool {
  ours.phases.size == theirs.phases.size and every at, phase in ours.phases {
    warping.is_cut_at(spans, phase.first_sample, theirs.phases[at].first_sample)
      or may_be_joined_at(at + 1, ours, theirs, stretch)
  }
}

// Some phases just before this one, or all those from it on, are brief and don't fit.
spec fn may_be_joined_at(number: Int, ours: Progress, theirs: Progress, stretch: Int) -> Bool {
  (any from in 0..number { 0 < misfit_size(from, number, ours, theirs, stretch) <= 5 })
    or 0 < misfit_size(number, ours.phases.size + 1, ours, theirs, stretch) <= 5
}

// The phase with this name is in a piece that doesn't fit, and isn't brief.
pub spec fn is_misfit(name: Str, ours: Progress, theirs: Progress, stretch: Int) -> Bool {
  end = ours.phases.size + 1
  any number in 0..end {
    phases.name_of(ours.phases, number) == name and any from in 0..=number {
      misfit_size(from, number + 1, ours, theirs, stretch) > 5
        or misfit_size(from, end, ours, theirs, stretch) > 5
    }
  }
}

// How many samples these phases have in the run where they're longer, or 0 if they fit.
spec fn misfit_size(from: Int, to: Int, ours: Progress, theirs: Progress, stretch: Int) -> Int {
  our_count = start_of(ours, to) - start_of(ours, from)
  their_count = start_of(theirs, to) - start_of(theirs, from)
  if our_count > their_count * stretch or their_count > our_count * stretch {
    max(our_count, their_count)
  } else {
    0
  }
}

spec fn start_of(run: Progress, number: Int) -> Int {
  if number <= 0 { return 0 }
  if number > run.phases.size { run.bytes.size } else { run.phases[number - 1].first_sample }
}

// Like `warping.is_alignment`, but there may be no samples.
spec fn is_aligned(spans: [Span], their_size: Int, stretch: Int) -> Bool {
  if spans.is_empty() { return their_size == 0 }
  warping.is_alignment(spans, spans.size, their_size, stretch)
    and every span in spans { 0 <= span.from and span.to <= their_size }
}

spec fn are_rising(cuts: [Int]) -> Bool {
  (every cut in cuts { cut >= 0 }) and every at in 1..cuts.size { cuts[at - 1] < cuts[at] }
}
