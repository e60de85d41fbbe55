// Decides whether a run has left out too much of an accepted run's quiet ending.
import ./matching
import ./runs { Progress }
import ./tolerances { Tolerances }

// A run that stops before a last phase with few bytes is still within `shortfall`, so only its time
// shows that it ended early. Such a phase may begin at any of their samples within that shortfall.
pub fn is_cut_short(ours: Progress, theirs: Progress, allowed: Tolerances) -> Bool {
  claim result == ends_too_soon(ours, theirs, allowed)

  // A run that goes just as the other did is never cut short.
  claim if ours == theirs and ours.bytes[ours.bytes.size - 1] <= ours.total_bytes { not result }

  if matching.why_not_same_test(ours, theirs, allowed) is not none { return false }
  theirs.bytes.any(done => skips_ending_from(theirs.total_bytes - done, ours, theirs, allowed))
}

// Compares the endings from where their run had so many bytes left.
fn skips_ending_from(left: Int, ours: Progress, theirs: Progress, allowed: Tolerances) -> Bool {
  claim result == is_too_short_from(left, ours, theirs, allowed)

  // Our ending counts from twice as far back, to allow for timing. If their run went on to write a
  // summary, ours may have written a longer one.
  bytes_per_sample = theirs.total_bytes / theirs.bytes.size
  (their_left, our_left) = if left <= bytes_per_sample {
    (bytes_per_sample, 2 * bytes_per_sample)
  } else if left * 100 <= theirs.total_bytes * allowed.shortfall {
    (left, 2 * left + max(ours.total_bytes - theirs.total_bytes, 0))
  } else {
    return false
  }

  their_ending = samples_near_end(theirs, their_left)
  our_ending = samples_near_end(ours, our_left)

  // If theirs was too slow before its ending as well, ours is only a much quicker run.
  is_far_longer(their_ending, our_ending, allowed)
    and not is_far_longer(theirs.bytes.size - their_ending, ours.bytes.size - our_ending, allowed)
}

fn is_far_longer(their_samples: Int, our_samples: Int, allowed: Tolerances) -> Bool {
  their_samples / allowed.stretch > our_samples + allowed.slack
}

fn samples_near_end(progress: Progress, bytes_left: Int) -> Int {
  claim result == count_from(progress.bytes, progress.total_bytes - bytes_left)

  least = progress.total_bytes - bytes_left
  first = progress.bytes.partition_point(done => done < least)
  progress.bytes.size - first
}

pub spec fn ends_too_soon(ours: Progress, theirs: Progress, allowed: Tolerances) -> Bool {
  matching.is_same_test(ours, theirs, allowed) and any done in theirs.bytes {
    is_too_short_from(theirs.total_bytes - done, ours, theirs, allowed)
  }
}

// From where their run had so many bytes left, our ending is too short for theirs, though the rest
// of our run is long enough for the rest of it.
pub spec fn is_too_short_from(
  left: Int,
  ours: Progress,
  theirs: Progress,
  allowed: Tolerances,
) -> Bool {
  average = theirs.total_bytes / theirs.bytes.size
  surplus = if left > average { max(ours.total_bytes - theirs.total_bytes, 0) } else { 0 }
  their_ending = count_from(theirs.bytes, theirs.total_bytes - max(left, average))
  our_ending = count_from(ours.bytes, ours.total_bytes - 2 * max(left, average) - surplus)
  (left <= average or left * 100 <= theirs.total_bytes * allowed.shortfall)
    and our_ending < fewest_for(their_ending, allowed)
    and ours.bytes.size - our_ending >= fewest_for(theirs.bytes.size - their_ending, allowed)
}

// How many samples there are from the one where `least` bytes have been processed.
pub spec fn count_from(bytes: [Size], least: Int) -> Int { bytes.count(done => done >= least) }

pub proof fn count_from_is_a_tail(bytes: [Size], least: Int, at: Int) {
  require bytes.is_sorted() and 0 <= at < bytes.size
  claim (bytes[at] >= least) == (count_from(bytes, least) >= bytes.size - at)
}

// The fewest of our samples that can stand for so many of theirs.
spec fn fewest_for(their_samples: Int, allowed: Tolerances) -> Int {
  their_samples / allowed.stretch - allowed.slack
}
