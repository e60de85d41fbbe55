// Lines up two runs that named the same phases, a piece at a time. A piece is a phase, with any
// brief ones that were joined to it.
import ./bursts { Bounds }
import ./guides { Course }
import ./phases
import ./runs { Progress }
import ./warping { Span, StretchLimit }

// A piece that doesn't fit is joined to another if it has at most this many samples in each run.
const max_brief_samples = 5

// The phase that has too many times as many samples in one run as in the other.
pub data Misfit { name: Text }

type Piece { ours: Part, theirs: Part }

// What one run did in a piece.
type Part {
  first_sample: Size,
  bytes: [Size],  // how many the run had processed at each of the part's samples
  bytes_before: Size,
  bytes_after: Size,
  trickle: Size,  // This goes by the whole run.
}
  claim @bytes.is_sorted()

// Here and below, `from..to` are the numbers of the phases in a piece.
fn Piece.new(ours: Progress, theirs: Progress, from: Int, to: Int) -> Piece {
  require 0 <= from < to <= ours.phases.size + 1
  claim result.ours.bytes.size == start_of(ours, to) - start_of(ours, from)
  claim result.theirs.bytes.size == start_of(theirs, to) - start_of(theirs, from)

  Piece { ours: Part(ours, from, to), theirs: Part(theirs, from, to) }
}

fn Part.new(run: Progress, from: Int, to: Int) -> Part {
  first_sample = phases.first_sample(run, from)
  Part {
    first_sample,
    bytes: run.bytes[first_sample..phases.first_sample(run, to)],
    bytes_before: phases.bytes_before(run, from),
    bytes_after: phases.bytes_before(run, to),
    trickle: guides.trickle_of(run.bytes.size, run.total_bytes),
  }
}

// Returns the span of their samples for each of ours, or fails with a Misfit.
pub fn align(ours: Progress, theirs: Progress, stretch: StretchLimit) -> List<Span> {
  require ours.phases.size == theirs.phases.size
  require warping.can_align(ours.bytes.size, theirs.bytes.size, stretch)
  claim if succeeds {
    warping.is_alignment(result, ours.bytes.size, theirs.bytes.size, stretch)
      and keeps_to_phases(result, ours, theirs, stretch)
  }

  claim if fails Misfit { name } { is_misfit(name, ours, theirs, stretch) }
  claim if ours == theirs { succeeds and warping.is_one_to_one(result) }

  cuts = choose_cuts(ours, theirs, stretch)
  var spans = List<Span>()
  for at in 1..cuts.size {
    invariant spans.size == phases.first_sample(ours, cuts[at - 1])
    invariant is_aligned(spans, phases.first_sample(theirs, cuts[at - 1]), stretch)
    invariant every cut in cuts[..at] {
      phases.first_sample(ours, cut) <= spans.size
        and phases.first_sample(theirs, cut) <= phases.first_sample(theirs, cuts[at - 1])
        and warping.is_cut_at(
          spans,
          phases.first_sample(ours, cut),
          phases.first_sample(theirs, cut),
        )
    }

    piece = Piece(ours, theirs, cuts[at - 1], cuts[at])
    append_spans(edit spans, piece.align(stretch), piece.theirs.first_sample)
  }

  spans
}

// The spans in `added` count from their sample `first`.
fn append_spans(edit spans: List<Span>, added: [Span], first: Size) {
  claim every stretch: StretchLimit {
    every size: Size {
      if is_aligned(old spans, first, stretch) and is_aligned(added, size, stretch) {
        is_aligned(spans, first + size, stretch)
      }
    }
  }

  claim spans.size == (old spans).size + added.size
  claim every at, span in spans {
    if at < (old spans).size {
      span == (old spans)[at]
    } else {
      span.from == first + added[at - (old spans).size].from
        and span.to == first + added[at - (old spans).size].to
    }
  }

  spans.append(added.map(span => Span { from: first + span.from, to: first + span.to }))
}

// Returns the number of each piece's first phase, and then the number after the last phase.
fn choose_cuts(ours: Progress, theirs: Progress, stretch: StretchLimit) -> List<Int> {
  require ours.phases.size == theirs.phases.size
  claim if succeeds {
    result.first() == 0
      and result.last() == ours.phases.size + 1
      and every number in 1..=ours.phases.size {
        result.has(number) or may_be_joined_at(number, ours, theirs, stretch)
      }
  }

  claim if fails Misfit { name } { is_misfit(name, ours, theirs, stretch) }

  end = ours.phases.size + 1

  // Phases that have come since the last cut are part of the next one.
  var cuts: List<Int> = [0]
  for phase in 0..end {
    invariant cuts.first() == 0 and are_rising(cuts) and cuts[cuts.size - 1] <= phase
    invariant every number in 1..=phase {
      cuts.has(number) or may_be_joined_at(number, ours, theirs, stretch)
    }

    piece = Piece(ours, theirs, cuts[cuts.size - 1], phase + 1)
    if piece.can_stand(phases.name_of(ours.phases, phase), stretch) { cuts.push(phase + 1) }
  }

  // If there's no next one, they're part of the piece before.
  while cuts[cuts.size - 1] != end {
    invariant cuts[cuts.size - 1] == end
      or 0 < misfit_size(cuts[cuts.size - 1], end, ours, theirs, stretch) <= 5
    invariant every number in 1..end {
      cuts.has(number) or may_be_joined_at(number, ours, theirs, stretch)
    }

    phase = cuts.remove(cuts.size - 1) - 1
    piece = Piece(ours, theirs, cuts[cuts.size - 1], end)
    prove 0 <= cuts[cuts.size - 1] <= phase < end
    if piece.can_stand(phases.name_of(ours.phases, phase), stretch) { cuts.push(end) }
  }

  cuts
}

// Returns false if the piece has to be joined to another. If it's too long for that, this fails
// with the name of its main phase.
fn Piece.can_stand(self, main_phase: Str, stretch: StretchLimit) -> Bool {
  spec size = size_unless_fitting(@ours.bytes.size, @theirs.bytes.size, stretch)
  claim if succeeds and not result { 0 < size <= 5 }
  claim if fails Misfit { name } { name == main_phase and size > 5 }
  claim if size == 0 { succeeds and result }

  if @fits(stretch) { return true }
  if @is_brief() { return false }
  fail Misfit { name: main_phase }
}

fn Piece.fits(self, stretch: StretchLimit) -> Bool {
  warping.can_align(@ours.bytes.size, @theirs.bytes.size, stretch)
}

fn Piece.is_brief(self) -> Bool {
  max(@ours.bytes.size, @theirs.bytes.size) <= max_brief_samples
}

// The spans count from the first sample of their part.
fn Piece.align(self, stretch: StretchLimit) -> List<Span> {
  require @fits(stretch)
  claim result.size == @ours.bytes.size
  claim is_aligned(result, @theirs.bytes.size, stretch)
  claim if @ours == @theirs { warping.is_one_to_one(result) }

  if @ours.bytes.is_empty() { return [] }
  (our_course, their_course) = @courses()
  (our_guide, their_guide) = guides.positions(our_course, their_course)
  prove if @ours == @theirs { identical(our_course, their_course) }
  prove if @ours == @theirs { identical(our_guide, their_guide) }
  proof warping.a_guide_is_like_itself(our_guide, their_guide)
  spans = warping.align(our_guide, their_guide, stretch) else panic("the piece fits")
  proof warping.their_samples_have_few_partners(spans, their_guide.size, stretch)
  spans
}

// Each run's course through the piece's own bytes.
fn Piece.courses(self) -> (Course, Course) {
  (our_bounds, their_bounds) = bursts.bounds(@ours.counts(), @theirs.counts())
  (@ours.course_within(our_bounds), @theirs.course_within(their_bounds))
}

// The bytes that the run had processed at the part's start, at each of its samples, and at its end.
fn Part.counts(self) -> List<Size> { [@bytes_before] + @bytes + [@bytes_after] }

fn Part.course_within(self, bounds: Bounds) -> Course {
  claim result.bytes.size == @bytes.size and result.bytes.is_sorted()
  claim every done in result.bytes { done <= result.total_bytes }

  Course {
    bytes: @bytes.map(done => Size(done.clamp(bounds.from, bounds.to) - bounds.from)),
    total_bytes: bounds.to - bounds.from,
    trickle: @trickle,
  }
}

// No sample is matched across the start of a phase, unless two phases were joined there.
pub spec fn keeps_to_phases(spans: [Span], ours: Progress, theirs: Progress, stretch: Int) -> Bool {
  ours.phases.size == theirs.phases.size and every at, phase in ours.phases {
    warping.is_cut_at(spans, phase.first_sample, theirs.phases[at].first_sample)
      or may_be_joined_at(at + 1, ours, theirs, stretch)
  }
}

// Some phases just before this one, or all those from it on, are brief and don't fit.
spec fn may_be_joined_at(number: Int, ours: Progress, theirs: Progress, stretch: Int) -> Bool {
  (any from in 0..number { 0 < misfit_size(from, number, ours, theirs, stretch) <= 5 })
    or 0 < misfit_size(number, ours.phases.size + 1, ours, theirs, stretch) <= 5
}

// The phase with this name is in a piece that doesn't fit, and isn't brief.
pub spec fn is_misfit(name: Str, ours: Progress, theirs: Progress, stretch: Int) -> Bool {
  end = ours.phases.size + 1
  any number in 0..end {
    phases.name_of(ours.phases, number) == name and any from in 0..=number {
      misfit_size(from, number + 1, ours, theirs, stretch) > 5
        or misfit_size(from, end, ours, theirs, stretch) > 5
    }
  }
}

// How many samples these phases have in the run where they're longer, or 0 if they fit.
spec fn misfit_size(from: Int, to: Int, ours: Progress, theirs: Progress, stretch: Int) -> Int {
  our_count = start_of(ours, to) - start_of(ours, from)
  their_count = start_of(theirs, to) - start_of(theirs, from)
  size_unless_fitting(our_count, their_count, stretch)
}

spec fn size_unless_fitting(our_count: Int, their_count: Int, stretch: Int) -> Int {
  if our_count > their_count * stretch or their_count > our_count * stretch {
    max(our_count, their_count)
  } else {
    0
  }
}

spec fn start_of(run: Progress, number: Int) -> Int {
  if number <= 0 { return 0 }
  if number > run.phases.size { run.bytes.size } else { run.phases[number - 1].first_sample }
}

// Like `warping.is_alignment`, but there may be no samples.
spec fn is_aligned(spans: [Span], their_size: Int, stretch: Int) -> Bool {
  if spans.is_empty() { return their_size == 0 }
  warping.is_alignment(spans, spans.size, their_size, stretch)
    and every span in spans { 0 <= span.from and span.to <= their_size }
}

spec fn are_rising(cuts: [Int]) -> Bool {
  (every cut in cuts { cut >= 0 }) and every at in 1..cuts.size { cuts[at - 1] < cuts[at] }
}
