// Where each sample lies in the test, worked out from bytes processed and nothing else.
import ./streaks

// `work` is the share of the run's bytes that had been processed, from 0 to 1. It can't tell the
// samples of a pause apart, so `pause` says how far through one the sample is, also from 0 to 1.
pub data Position { work: F64, pause: F64 = 0.0 }

// A test counts as paused while it runs this many times slower than its average. That lets a
// trickle, such as a heartbeat in a log, be part of a pause.
const pause_slowdown = 1000

// A log comes in lines, so its rate is taken over as many as this many samples.
const max_trickle_samples = 30

// Small enough that `pause` only breaks the ties that `work` leaves.
const pause_weight = 1e-6

// How a run, or a part of one, got through its bytes.
pub data Course {
  bytes: List<Size>,  // how many had been processed at each sample
  total_bytes: Size,
  trickle: Size,  // the most that a pause may average for each sample
}

pub fn course_of(bytes: [Size], total_bytes: Size) -> Course {
  require bytes.size > 0

  Course { bytes, total_bytes, trickle: trickle_of(bytes.size, total_bytes) }
}

pub fn trickle_of(samples: Size, total_bytes: Size) -> Size {
  total_bytes / samples / pause_slowdown
}

// Returns a guide for our run and one for theirs. Each has a position for each of its samples.
pub fn positions(ours: Course, theirs: Course) -> (List<Position>, List<Position>) {
  require ours.bytes.size > 0 and theirs.bytes.size > 0
  claim result.0.size == ours.bytes.size and result.1.size == theirs.bytes.size
  claim if ours.is_in_order() { is_guide(result.0) }
  claim if theirs.is_in_order() { is_guide(result.1) }

  (our_paused, their_paused) = paused_steps(ours, theirs)
  (ours.guide(our_paused), theirs.guide(their_paused))
}

spec fn Course.is_in_order(self) -> Bool {
  @bytes.is_sorted() and @bytes.size > 0 and @bytes[@bytes.size - 1] <= @total_bytes
}

fn Course.guide(self, is_paused: [Bool]) -> List<Position> {
  require is_paused.size == @bytes.size - 1
  claim result.size == @bytes.size
  claim if @is_in_order() { is_guide(result) }

  Course { bytes, total_bytes, .. } = self
  var found = List<Position>()
  while found.size < bytes.size {
    invariant if @is_in_order() {
      is_guide(found)
        and if 0 < found.size < bytes.size {
          found[found.size - 1].work <= share(bytes[found.size], total_bytes)
        }
    }

    start = found.size
    var end = start + 1
    while end < bytes.size and is_paused[end - 1] { end += 1 }

    work = share(bytes[start], total_bytes)
    proof share_never_goes_down(bytes[start], bytes[min(end, bytes.size - 1)], total_bytes)
    for at in start..end {
      invariant if @is_in_order() {
        is_guide(found) and if at > 0 { found[at - 1].work <= work }
      }

      found.push(Position { work, pause: share(at - start, end - start) })
    }
  }

  found
}

// Says of each step, the bytes from one sample to the next, whether it's part of a pause. Near the
// limit for a trickle, that depends on when the samples fell. So that the runs can't disagree, work
// that either of them did in a pause is part of a pause in both.
fn paused_steps(ours: Course, theirs: Course) -> (List<Bool>, List<Bool>) {
  require ours.bytes.size > 0 and theirs.bytes.size > 0
  claim result.0.size == ours.bytes.size - 1 and result.1.size == theirs.bytes.size - 1

  (our_own, their_own) = (ours.trickling_steps(), theirs.trickling_steps())
  (our_pauses, their_pauses) = (ours.pauses(our_own), theirs.pauses(their_own))
  (ours.mark_within(their_pauses, our_own), theirs.mark_within(our_pauses, their_own))
}

// The shares of the work where a pause begins and ends.
data Pause { from: F64, to: F64 }

fn Course.pauses(self, is_paused: [Bool]) -> List<Pause> {
  streaks.find(is_paused).map(steps => Pause { from: @work_at(steps.from), to: @work_at(steps.to) })
}

// Also marks each step whose work lies within one of these pauses.
fn Course.mark_within(self, pauses: [Pause], take marked: List<Bool>) -> List<Bool> {
  claim result.size == (old marked).size

  for at in 0..marked.size {
    nearest = pauses.partition_point(pause => pause.to < @work_at(at + 1))
    if pauses.get(nearest) is some(pause) and pause.from <= @work_at(at) { marked[at] = true }
  }

  marked
}

// Marks the steps of each span that averages no more than a trickle. Each of its ends has to be
// at or beside a step that's as small, or it would reach into slow work on either side.
fn Course.trickling_steps(self) -> List<Bool> {
  require @bytes.size > 0
  claim result.size == @bytes.size - 1

  is_small = List.filled_by(@bytes.size - 1, at => @trickles(at, at + 1))
  may_end = List.filled_by(
    is_small.size,
    at => is_small[max(at - 1, 0)..min(at + 2, is_small.size)].has(true),
  )
  var marked = List.filled(is_small.size, false)
  for first in 0..marked.size {
    if not may_end[first] { continue }
    for last in reverse first..min(first + max_trickle_samples, marked.size) {
      if may_end[last] and @trickles(first, last + 1) {
        marked[first..last + 1].fill(true)
        break
      }
    }
  }

  marked
}

fn Course.trickles(self, from: Int, to: Int) -> Bool {
  @bytes[to] - @bytes[from] <= @trickle * (to - from)
}

fn Course.work_at(self, sample: Int) -> F64 { share(@bytes[sample], @total_bytes) }

fn share(part: Size, whole: Size) -> F64 {
  claim if part <= whole { 0.0 <= result <= 1.0 }

  if whole == 0 { 0.0 } else { F64(part) / F64(whole) }
}

proof fn share_never_goes_down(less: Size, more: Size, whole: Size) {
  claim if less <= more <= whole { share(less, whole) <= share(more, whole) }
}

// Each position is in range, and the work never goes down.
pub spec fn is_guide(guide: [Position]) -> Bool {
  (every position in guide { 0.0 <= position.work <= 1.0 and 0.0 <= position.pause <= 1.0 })
    and every at in 1..guide.size { guide[at - 1].work <= guide[at].work }
}

// The cost of matching two samples.
pub fn distance(a: Position, b: Position) -> F64 {
  claim not (result < 0.0)

  (a.work - b.work).abs() + pause_weight * (a.pause - b.pause).abs()
}

// Returns the share of the work that lies between two samples, beyond what their timing explains.
// Each sample stands for any moment between its two neighbors.
pub fn gap(ours: [Position], our_index: Int, theirs: [Position], their_index: Int) -> F64 {
  (our_low, our_high) = work_around(ours, our_index)
  (their_low, their_high) = work_around(theirs, their_index)
  max(0.0, max(our_low - their_high, their_low - our_high))
}

pub proof fn no_gap_from_itself(guide: [Position], at: Int) {
  require is_guide(guide) and 0 <= at < guide.size
  claim not (gap(guide, at, guide, at) * 100.0 > 0.0)
}

fn work_around(guide: [Position], at: Int) -> (F64, F64) {
  low = if at == 0 { 0.0 } else { guide[at - 1].work }
  high = if at == guide.size - 1 { 1.0 } else { guide[at + 1].work }
  (low, high)
}
