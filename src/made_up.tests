// Builds runs for the tests of other modules.
import ./guides { Position }
import ./runs { NamedRun, PhaseStart, Run, Sample, Usage }

// A part of a test, which processes its bytes at a steady rate while it holds the same resources.
pub data Phase {
  name: Text? = none,  // Without one, the test doesn't say that it has begun.
  seconds: Size,
  megabytes: Size = 100,
  memory_mib: Size = 50,
  threads: Size = 2,
  descriptors: Size = 5,
}

// The short way to write one. `Phase("soak", 60, 0)` takes 60 seconds, and processes no bytes.
pub fn Phase.new(
  take name: Text?,
  seconds: Size,
  megabytes: Size = 100,
  descriptors: Size = 5,
) -> Phase {
  Phase { name, seconds, megabytes, descriptors }
}

// Returns a run that finished, and was sampled once a second.
pub fn run_of(phases: [Phase]) -> Run {
  var samples = List<Sample>(), starts = List<PhaseStart>(), done = 0
  for phase in phases {
    if phase.name is some(name) {
      starts.push(PhaseStart { name, first_sample: samples.size, bytes: done })
    }

    bytes = phase.megabytes * 1_000_000
    usage = Usage {
      memory_kib: phase.memory_mib * 1024,
      threads: phase.threads,
      descriptors: phase.descriptors,
    }

    for second in 0..phase.seconds {
      samples.push(Sample {
        elapsed_ms: samples.size * 1000,
        bytes: done + bytes * second / phase.seconds,
        usage,
      })
    }

    done += bytes
  }

  Run {
    command: ["soak"],
    started: Moment.epoch(),
    interval_ms: 1000,
    ending: :exited(0),
    total_bytes: done,
    samples,
    phases: starts,
  }
}

pub fn named_run(name: Str, phases: [Phase]) -> NamedRun { NamedRun { name, run: run_of(phases) } }

// The counts of bytes before the first of these steps, and after each of them.
pub fn running_total(steps: [Size], from: Size = 0) -> List<Size> {
  var counts: List<Size> = [from]
  for step in steps { counts.push(counts[counts.size - 1] + step) }
  counts
}

// The positions of a run that's lined up with one just like it.
pub fn guide_alone(bytes: [Size], total_bytes: Size) -> List<Position> {
  course = guides.course_of(bytes, total_bytes)
  guides.positions(course, course).0
}
