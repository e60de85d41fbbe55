// Answers questions about the phases that runs have named.
import ./runs { PhaseStart, Progress }

// Phases are numbered from 0, which is the one before the first name.
pub fn name_of(named: [PhaseStart], number: Int) -> Text {
  if number == 0 { "start" } else { named[number - 1].name }
}

// For the number after the last phase, these two give the run's end.
pub fn first_sample(run: Progress, number: Int) -> Size {
  if number == 0 { 0 } else { run.phases.get(number - 1)?.first_sample else run.bytes.size }
}

pub fn bytes_before(run: Progress, number: Int) -> Size {
  if number == 0 { 0 } else { run.phases.get(number - 1)?.bytes else run.total_bytes }
}

// Returns the number of the phase that a sample was taken in.
pub fn number_at(named: [PhaseStart], sample: Int) -> Int {
  named.partition_point(phase => phase.first_sample <= sample)
}

pub fn have_same_names(ours: [PhaseStart], theirs: [PhaseStart]) -> Bool {
  ours.size == theirs.size and every at, phase in ours { phase.name == theirs[at].name }
}

// Returns the first of the wanted names that can't be found in its turn. Others may come between.
pub fn first_missing(wanted: [PhaseStart], named: [PhaseStart]) -> Text? {
  claim (result is none) == has_in_order(named, wanted)
  claim if result is some(name) { is_first_missing(name, wanted, named) }

  var found = 0
  for at, phase in named {
    invariant every count in 0..=wanted.size {
      has_in_order(named[..at], wanted[..count]) == (count <= found)
    }

    if found < wanted.size and phase.name == wanted[found].name { found += 1 }
  }

  copy wanted.get(found)?.name
}

// Striking out some of `named` can leave just the wanted names.
pub spec fn has_in_order(named: [PhaseStart], wanted: [PhaseStart]) -> Bool {
  last_wanted = wanted.last() else return true
  last_named = named.last() else return false
  earlier = named[..named.size - 1]
  has_in_order(earlier, wanted)
    or (last_named.name == last_wanted.name and has_in_order(earlier, wanted[..wanted.size - 1]))
}

pub spec fn is_first_missing(name: Str, wanted: [PhaseStart], named: [PhaseStart]) -> Bool {
  any at, phase in wanted {
    phase.name == name
      and has_in_order(named, wanted[..at])
      and not has_in_order(named, wanted[..at + 1])
  }
}
