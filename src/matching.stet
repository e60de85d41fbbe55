// Decides whether two runs can be compared, and if so, which of their samples belong together.
import ./guides
import ./runs { Progress }
import ./tolerances { Tolerances }
import ./warping { Span }

pub type Mismatch = other_interval | more_work | too_stretched | drifted

// Returns the span of their samples for each of ours, or fails with a Mismatch.
pub fn line_up(ours: Progress, theirs: Progress, allowed: Tolerances) -> List<Span> {
  claim if succeeds {
    warping.is_alignment(result, ours.bytes.size, theirs.bytes.size, allowed.stretch)
  }

  if ours.interval_ms != theirs.interval_ms { fail Mismatch.other_interval }

  // Positions are shares of each run's own bytes, so half of a test would align with a whole one.
  if theirs.total_bytes * 100 < ours.total_bytes * (100 - allowed.drift) { fail Mismatch.more_work }

  our_guide = guides.positions(ours.bytes, ours.total_bytes)
  their_guide = guides.positions(theirs.bytes, theirs.total_bytes)
  spans = warping.align(our_guide, their_guide, allowed.stretch) else fail Mismatch.too_stretched

  // Where one phase needs more stretching than is allowed, it spills over into its neighbors.
  for at, span in spans {
    for partner in span.from..span.to {
      if guides.gap(our_guide, at, their_guide, partner) * 100.0 > F64(allowed.drift) {
        fail Mismatch.drifted
      }
    }
  }

  spans
}
