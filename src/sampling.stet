// Decides whether a run was sampled enough for a regression to have shown.
import ./runs { Run }
import ./tolerances { SampleCount, Tolerances }

// A way in which it wasn't.
pub type Lapse = too_few(sustain: SampleCount)

pub fn lapses(run: Run, allowed: Tolerances) -> List<Lapse> {
  claim result.is_empty() == is_enough(run, allowed)

  var found = List<Lapse>()

  // The first sample is taken as the test starts, before it has used anything.
  if run.samples.size <= allowed.sustain { found.push(:too_few(allowed.sustain)) }
  found
}

pub spec fn is_enough(run: Run, allowed: Tolerances) -> Bool {
  run.samples.size >= allowed.sustain + 1
}
