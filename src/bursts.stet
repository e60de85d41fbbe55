// Decides where a phase's bytes begin and end. A name is noticed a little late, and a sample may be
// taken just as it's written, so either can catch any part of a burst of bytes there. Shares of a
// slow phase would then go by that chance.

// A step is the bytes between two counts. A burst is looked for in this many at each end.
const max_burst_steps = 3

// It's a step that's over twice each of the five nearest ones further in that have any bytes.
const burst_speedup = 2
const pace_steps = 5

// Counts of the bytes that a run had processed.
pub data Bounds { from: Size, to: Size }

// Returns the bounds of a phase in our run and in theirs. Each run gives its counts at the phase's
// name, at each of its samples, and at its end.
pub fn bounds(ours: [Size], theirs: [Size]) -> (Bounds, Bounds) {
  require ours.size >= 2 and theirs.size >= 2

  var our_bounds = without_bursts(ours), their_bounds = without_bursts(theirs)

  // A burst that makes the runs agree was the phase's own, and was caught whole.
  (our_end, their_end) = (ours[ours.size - 1], theirs[theirs.size - 1])
  if agree_better(our_bounds, their_bounds, our_end - our_bounds.to, their_end - their_bounds.to) {
    (our_bounds.to, their_bounds.to) = (our_end, their_end)
  }

  if agree_better(
    our_bounds,
    their_bounds,
    our_bounds.from - ours[0],
    their_bounds.from - theirs[0],
  ) {
    (our_bounds.from, their_bounds.from) = (ours[0], theirs[0])
  }

  (our_bounds, their_bounds)
}

// Adding these bytes to each run at least halves the difference between them.
fn agree_better(ours: Bounds, theirs: Bounds, our_burst: Int, their_burst: Int) -> Bool {
  difference = (ours.to - ours.from) - (theirs.to - theirs.from)
  2 * (difference + our_burst - their_burst).abs() <= difference.abs()
}

fn without_bursts(counts: [Size]) -> Bounds {
  require counts.size >= 2

  steps = List.filled_by(counts.size - 1, at => counts[at + 1] - counts[at])
  Bounds {
    from: counts[burst_length(steps)],
    to: counts[steps.size - burst_length(steps.reversed())],
  }
}

// How many steps a burst takes up at the start of these. That's always under half of them.
fn burst_length(steps: [Int]) -> Int {
  edge = min(max_burst_steps, (steps.size - 1) / 2)
  pace =
    steps[edge..steps.size - edge].filter(step => step > 0).first_items(pace_steps).max() else 0
  innermost = steps[..edge].find_last_where(step => step > burst_speedup * pace) else return 0
  innermost + 1
}
