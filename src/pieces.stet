// Lines up two runs that named the same phases, a piece at a time. A piece is a phase, with any
// brief ones that were joined to it.
import ./guides { Position }
import ./phases
import ./runs { Progress }
import ./warping { Span, Stretch }

// A piece that doesn't fit is joined to another if it has at most this many samples in each run.
const max_brief_samples = 5

// The phase that has too many times as many samples in one run as in the other.
pub data Misfit { name: Text }

// Returns the span of their samples for each of ours, or fails with a Misfit.
pub fn align(ours: Progress, theirs: Progress, stretch: Stretch) -> List<Span> {
  require ours.phases.size == theirs.phases.size
  require warping.can_align(ours.bytes.size, theirs.bytes.size, stretch)
  claim if succeeds {
    warping.is_alignment(result, ours.bytes.size, theirs.bytes.size, stretch)
  }

  cuts = choose_cuts(ours, theirs, stretch)
  var spans = List<Span>()
  for at in 1..cuts.size {
    spans.append(align_piece(ours, theirs, cuts[at - 1], cuts[at], stretch))
  }

  spans
}

// Returns the number of each piece's first phase, and then the number after the last phase.
fn choose_cuts(ours: Progress, theirs: Progress, stretch: Stretch) -> List<Int> {
  end = ours.phases.size + 1

  // Phases that have come since the last cut are part of the next one.
  var cuts: List<Int> = [0]
  for phase in 0..end {
    if can_stand(ours, theirs, cuts[cuts.size - 1], phase + 1, phase, stretch) {
      cuts.push(phase + 1)
    }
  }

  // If there's no next one, they're part of the piece before.
  while cuts[cuts.size - 1] != end {
    phase = cuts.remove(cuts.size - 1) - 1
    if can_stand(ours, theirs, cuts[cuts.size - 1], end, phase, stretch) { cuts.push(end) }
  }

  cuts
}

// Here and below, `from..to` are the numbers of the phases in a piece. Returns false if it has to
// be joined to another. If it's too long for that, it fails with the name of its main phase.
fn can_stand(
  ours: Progress,
  theirs: Progress,
  from: Int,
  to: Int,
  main_phase: Int,
  stretch: Stretch,
) -> Bool {
  if fits(ours, theirs, from, to, stretch) { return true }
  if is_brief(ours, theirs, from, to) { return false }
  fail Misfit { name: phases.name_of(ours.phases, main_phase) }
}

fn is_brief(ours: Progress, theirs: Progress, from: Int, to: Int) -> Bool {
  max(sample_count(ours, from, to), sample_count(theirs, from, to)) <= max_brief_samples
}

fn fits(ours: Progress, theirs: Progress, from: Int, to: Int, stretch: Stretch) -> Bool {
  warping.can_align(sample_count(ours, from, to), sample_count(theirs, from, to), stretch)
}

fn sample_count(run: Progress, from: Int, to: Int) -> Size {
  phases.first_sample(run, to) - phases.first_sample(run, from)
}

fn align_piece(
  ours: Progress,
  theirs: Progress,
  from: Int,
  to: Int,
  stretch: Stretch,
) -> List<Span> {
  require fits(ours, theirs, from, to, stretch)

  if sample_count(ours, from, to) == 0 { return [] }
  spans = warping.align(guide_of(ours, from, to), guide_of(theirs, from, to), stretch)
    else panic("the piece fits")
  first = phases.first_sample(theirs, from)
  spans.map(span => Span { from: first + span.from, to: first + span.to })
}

// Places a piece's samples by its own bytes. What's a trickle still goes by the whole run.
fn guide_of(run: Progress, from: Int, to: Int) -> List<Position> {
  before = phases.bytes_before(run, from)
  samples = run.bytes[phases.first_sample(run, from)..phases.first_sample(run, to)]
  guides.positions_with(
    samples.map(done => Size(done - before)),
    phases.bytes_before(run, to) - before,
    guides.trickle_of(run.bytes.size, run.total_bytes),
  )
}
