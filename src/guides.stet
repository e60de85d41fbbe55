// Where each sample lies in the test, worked out from bytes processed and nothing else.

// `work` is the share of the run's bytes that had been processed, from 0 to 1. It can't tell the
// samples of a pause apart, so `pause` says how far through one the sample is, also from 0 to 1.
pub data Position { work: F64, pause: F64 = 0.0 }

// A test counts as paused while it runs this many times slower than its average. That lets a
// trickle, such as a heartbeat in a log, be part of a pause.
const pause_slowdown = 1000

// Small enough that `pause` only breaks the ties that `work` leaves.
const pause_weight = 1e-6

// Returns a position for each count of the bytes processed so far.
pub fn positions(bytes: [Size], total_bytes: Size) -> List<Position> {
  require bytes.size > 0
  claim result.size == bytes.size

  trickle = total_bytes / bytes.size / pause_slowdown
  var found = List<Position>()
  while found.size < bytes.size {
    start = found.size
    var end = start + 1
    while end < bytes.size and bytes[end] - bytes[end - 1] <= trickle { end += 1 }

    work = if total_bytes == 0 { 0.0 } else { F64(bytes[start]) / F64(total_bytes) }
    for at in start..end {
      found.push(Position { work, pause: F64(at - start) / F64(end - start) })
    }
  }

  found
}

// The cost of matching two samples.
pub fn distance(a: Position, b: Position) -> F64 {
  (a.work - b.work).abs() + pause_weight * (a.pause - b.pause).abs()
}

// Returns the share of the work that lies between two samples, beyond what their timing explains.
// Each sample stands for any moment between its two neighbors.
pub fn gap(ours: [Position], our_index: Int, theirs: [Position], their_index: Int) -> F64 {
  (our_low, our_high) = work_around(ours, our_index)
  (their_low, their_high) = work_around(theirs, their_index)
  max(0.0, max(our_low - their_high, their_low - our_high))
}

fn work_around(guide: [Position], at: Int) -> (F64, F64) {
  low = if at == 0 { 0.0 } else { guide[at - 1].work }
  high = if at == guide.size - 1 { 1.0 } else { guide[at + 1].work }
  (low, high)
}
