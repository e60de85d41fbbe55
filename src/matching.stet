// Decides whether two runs can be compared, and if so, which of their samples belong together.
import ./guides
import ./runs { Progress }
import ./tolerances { Tolerances }
import ./warping { Span }

pub type Mismatch = other_interval | more_work | too_stretched | drifted | ended_sooner

// Returns the span of their samples for each of ours, or fails with a Mismatch.
pub fn line_up(ours: Progress, theirs: Progress, allowed: Tolerances) -> List<Span> {
  claim if succeeds {
    warping.is_alignment(result, ours.bytes.size, theirs.bytes.size, allowed.stretch)
  }

  if ours.interval_ms != theirs.interval_ms { fail Mismatch.other_interval }

  // Positions are shares of each run's own bytes, so half of a test would align with a whole one.
  if theirs.total_bytes * 100 < ours.total_bytes * (100 - allowed.drift) { fail Mismatch.more_work }

  // This fails the run, where the other reasons only leave theirs out, so it's tried before them.
  if skips_quiet_ending(ours, theirs, allowed) { fail Mismatch.ended_sooner }

  our_guide = guides.positions(ours.bytes, ours.total_bytes)
  their_guide = guides.positions(theirs.bytes, theirs.total_bytes)
  spans = warping.align(our_guide, their_guide, allowed.stretch) else fail Mismatch.too_stretched

  // Where one phase needs more stretching than is allowed, it spills over into its neighbors.
  for at, span in spans {
    for partner in span.from..span.to {
      if guides.gap(our_guide, at, their_guide, partner) * 100.0 > F64(allowed.drift) {
        fail Mismatch.drifted
      }
    }
  }

  spans
}

// A run that stops before a last phase with no bytes has still processed them all, so only its time
// shows that it ended early. Our ending counts from twice as far back, to allow for timing.
fn skips_quiet_ending(ours: Progress, theirs: Progress, allowed: Tolerances) -> Bool {
  bytes_per_sample = theirs.total_bytes / theirs.bytes.size
  their_ending = samples_near_end(theirs, bytes_per_sample)
  our_ending = samples_near_end(ours, 2 * bytes_per_sample)

  // If theirs was too slow before its ending as well, ours is only a much quicker run.
  is_far_longer(their_ending, our_ending, allowed)
    and not is_far_longer(theirs.bytes.size - their_ending, ours.bytes.size - our_ending, allowed)
}

fn is_far_longer(their_samples: Int, our_samples: Int, allowed: Tolerances) -> Bool {
  their_samples / allowed.stretch > our_samples + allowed.slack
}

fn samples_near_end(progress: Progress, bytes_left: Int) -> Int {
  progress.bytes.count(done => progress.total_bytes - done <= bytes_left)
}
