// Where each sample lies in the test, worked out from bytes processed and nothing else.

// `work` is the share of the run's bytes that had been processed, from 0 to 1. It can't tell the
// samples of a pause apart, so `pause` says how far through one the sample is, also from 0 to 1.
pub data Position { work: F64, pause: F64 = 0.0 }

// A test counts as paused while it runs this many times slower than its average. That lets a
// trickle, such as a heartbeat in a log, be part of a pause.
const pause_slowdown = 1000

// Small enough that `pause` only breaks the ties that `work` leaves.
const pause_weight = 1e-6

// Returns a position for each count of the bytes processed so far.
pub fn positions(bytes: [Size], total_bytes: Size) -> List<Position> {
  require bytes.size > 0
  claim result.size == bytes.size
  claim if bytes.is_sorted() and bytes[bytes.size - 1] <= total_bytes { is_guide(result) }

  positions_with(bytes, total_bytes, trickle_of(bytes.size, total_bytes))
}

// The most bytes that a run may process between two samples of a pause.
pub fn trickle_of(samples: Size, total_bytes: Size) -> Size {
  total_bytes / samples / pause_slowdown
}

// Like `positions`, but with a given trickle, so that it can place just a part of a run.
pub fn positions_with(bytes: [Size], total_bytes: Size, trickle: Size) -> List<Position> {
  require bytes.size > 0
  claim result.size == bytes.size
  claim if bytes.is_sorted() and bytes[bytes.size - 1] <= total_bytes { is_guide(result) }

  var found = List<Position>()
  while found.size < bytes.size {
    invariant if bytes.is_sorted() and bytes[bytes.size - 1] <= total_bytes {
      is_guide(found)
        and if 0 < found.size < bytes.size {
          found[found.size - 1].work <= share(bytes[found.size], total_bytes)
        }
    }

    start = found.size
    var end = start + 1
    while end < bytes.size and bytes[end] - bytes[end - 1] <= trickle { end += 1 }

    work = share(bytes[start], total_bytes)
    proof share_never_goes_down(bytes[start], bytes[min(end, bytes.size - 1)], total_bytes)
    for at in start..end {
      invariant if bytes.is_sorted() and bytes[bytes.size - 1] <= total_bytes {
        is_guide(found) and if at > 0 { found[at - 1].work <= work }
      }

      found.push(Position { work, pause: share(at - start, end - start) })
    }
  }

  found
}

fn share(part: Size, whole: Size) -> F64 {
  claim if part <= whole { 0.0 <= result <= 1.0 }

  if whole == 0 { 0.0 } else { F64(part) / F64(whole) }
}

proof fn share_never_goes_down(less: Size, more: Size, whole: Size) {
  claim if less <= more <= whole { share(less, whole) <= share(more, whole) }
}

// Each position is in range, and the work never goes down.
pub spec fn is_guide(guide: [Position]) -> Bool {
  (every position in guide { 0.0 <= position.work <= 1.0 and 0.0 <= position.pause <= 1.0 })
    and every at in 1..guide.size { guide[at - 1].work <= guide[at].work }
}

// The cost of matching two samples.
pub fn distance(a: Position, b: Position) -> F64 {
  claim not (result < 0.0)

  (a.work - b.work).abs() + pause_weight * (a.pause - b.pause).abs()
}

// Returns the share of the work that lies between two samples, beyond what their timing explains.
// Each sample stands for any moment between its two neighbors.
pub fn gap(ours: [Position], our_index: Int, theirs: [Position], their_index: Int) -> F64 {
  (our_low, our_high) = work_around(ours, our_index)
  (their_low, their_high) = work_around(theirs, their_index)
  max(0.0, max(our_low - their_high, their_low - our_high))
}

pub proof fn no_gap_from_itself(guide: [Position], at: Int) {
  require is_guide(guide) and 0 <= at < guide.size
  claim not (gap(guide, at, guide, at) * 100.0 > 0.0)
}

fn work_around(guide: [Position], at: Int) -> (F64, F64) {
  low = if at == 0 { 0.0 } else { guide[at - 1].work }
  high = if at == guide.size - 1 { 1.0 } else { guide[at + 1].work }
  (low, high)
}
