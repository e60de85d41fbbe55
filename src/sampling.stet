// Decides whether a run was sampled enough for a regression to have shown.
import ./runs { Run }
import ./tolerances { SampleCount, Tolerances }

// So many samples in a row were missed after the one that has this index.
pub data Hole { after: Int, missed: Int }

pub type Lapse = too_few(sustain: SampleCount) | hole(Hole)

pub fn lapses(run: Run, allowed: Tolerances) -> List<Lapse> {
  claim result.is_empty() == is_enough(run, allowed)
  claim every lapse in result {
    match lapse {
      :too_few(sustain) => sustain == allowed.sustain and run.samples.size < sustain + 1
      :hole(hole) => hole.missed > allowed.missed and is_first_longest(hole, run)
    }
  }

  var found = List<Lapse>()

  // The first sample is taken as the test starts, before it has used anything.
  if run.samples.size <= allowed.sustain { found.push(:too_few(allowed.sustain)) }
  hole = longest_hole(run)
  if hole.missed > allowed.missed { found.push(:hole(hole)) }
  found
}

// Its `missed` is 0 if there's no hole.
fn longest_hole(run: Run) -> Hole {
  claim every at in 0..run.samples.size { missed_after(run, at) <= result.missed }
  claim result.missed == 0 or is_first_longest(result, run)

  var slots = run.samples.map(sample => sample.elapsed_ms / run.interval_ms)
  if run.ended_ms is some(ended_ms) { slots.push(ended_ms / run.interval_ms) }

  var longest = Hole { after: 0, missed: 0 }
  for after in 0..slots.size - 1 {
    missed = slots[after + 1] - slots[after] - 1
    if missed > longest.missed { longest = Hole { after, missed } }
  }

  longest
}

pub spec fn is_enough(run: Run, allowed: Tolerances) -> Bool {
  run.samples.size >= allowed.sustain + 1
    and every at in 0..run.samples.size { missed_after(run, at) <= allowed.missed }
}

spec fn is_first_longest(hole: Hole, run: Run) -> Bool {
  0 <= hole.after < run.samples.size
    and hole.missed == missed_after(run, hole.after)
    and (every at in 0..hole.after { missed_after(run, at) < hole.missed })
    and every at in hole.after..run.samples.size { missed_after(run, at) <= hole.missed }
}

// The test's end counts as a sample's time, if the recording has it.
spec fn missed_after(run: Run, at: Int) -> Int {
  sample = run.samples.get(at) else return 0
  next_ms = (run.samples.get(at + 1)?.elapsed_ms else run.ended_ms) else return 0
  next_ms / run.interval_ms - sample.elapsed_ms / run.interval_ms - 1
}
