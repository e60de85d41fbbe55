// What is recorded of one run of the test.
import json { Json }

pub type Resource = memory | threads | descriptors

// What all of the test's processes hold at one moment.
pub data Usage { memory_kib: Size = 0, threads: Size = 0, descriptors: Size = 0 }

pub fn Usage.amount(self, resource: Resource) -> Size {
  // The claims about the band use this too, so they wouldn't notice if it mixed two up.
  claim if resource is :memory { result == @memory_kib }
  claim if resource is :threads { result == @threads }
  claim if resource is :descriptors { result == @descriptors }

  match resource {
    :memory => @memory_kib
    :threads => @threads
    :descriptors => @descriptors
  }
}

// `bytes` counts all that the test has read and written since it started.
pub data Sample { elapsed_ms: Size, bytes: Size, usage: Usage }

pub type Ending =
  | exited(code: Int)
  | killed(signal: Int)
  | interrupted           // the recorder was told to stop, whatever the test then exited with
  | exited_after_timeout  // with 0, which then doesn't mean that it finished

pub type IntervalMs = Int where it >= 1

// Where the test named a phase. What comes before the first one is the phase "start".
pub data PhaseStart {
  name: Text,
  first_sample: Size,  // how many samples had been taken
  bytes: Size,         // how many had been processed
}

// `total_bytes` includes what was processed between the last sample and the end.
pub data Run {
  command: List<Text>,
  started: Moment,
  interval_ms: IntervalMs,
  ending: Ending,
  total_bytes: Size,
  samples: List<Sample>,
  ended_ms: Size? = none,  // when the recorder saw the test end, which older recordings don't say
  phases: List<PhaseStart> = [],
}
  where samples.size > 0, "a run needs a sample",
    is_in_order(samples, total_bytes), "time and bytes processed can't go down",
    ends_after(samples, ended_ms), "a run can't end before a sample",
    are_in_order(phases), "phases have to be in order",
    phases.all(phase => lies_between_samples(phase, samples, total_bytes)),
    "a phase has to lie between the samples on each side of it"

pub Run is Json { is_saved = true }

fn is_in_order(samples: [Sample], total_bytes: Size) -> Bool {
  samples.all(sample => sample.bytes <= total_bytes) and every at in 1..samples.size {
    samples[at - 1].elapsed_ms <= samples[at].elapsed_ms
      and samples[at - 1].bytes <= samples[at].bytes
  }
}

fn ends_after(samples: [Sample], ended_ms: Size?) -> Bool {
  end = ended_ms else return true
  samples.all(sample => sample.elapsed_ms <= end)
}

fn are_in_order(phases: [PhaseStart]) -> Bool {
  every at in 1..phases.size {
    phases[at - 1].first_sample <= phases[at].first_sample
      and phases[at - 1].bytes <= phases[at].bytes
  }
}

fn lies_between_samples(phase: PhaseStart, samples: [Sample], total_bytes: Size) -> Bool {
  least = samples.get(phase.first_sample - 1)?.bytes else 0
  most = samples.get(phase.first_sample)?.bytes else total_bytes
  phase.first_sample <= samples.size and least <= phase.bytes <= most
}

pub fn Run.succeeded(self) -> Bool { @ending is :exited(0) }

// A run with its measurements left out. This is all that alignment is given.
pub data Progress {
  interval_ms: IntervalMs,
  bytes: List<Size>,
  total_bytes: Size,
  phases: List<PhaseStart>,
} where bytes.size > 0, bytes.is_sorted()

pub fn Run.progress(self) -> Progress {
  claim result.interval_ms == @interval_ms and result.total_bytes == @total_bytes
  claim result.bytes.size == @samples.size and result.phases == @phases
  claim every at, sample in @samples { result.bytes[at] == sample.bytes }

  Progress {
    interval_ms: @interval_ms,
    bytes: @samples.map(sample => sample.bytes),
    total_bytes: @total_bytes,
    phases: @phases,
  }
}

pub data NamedRun { name: Text, run: Run }
