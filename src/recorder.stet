// Runs the test, and samples its processes until it ends.
import error
import exec { Child }
import sockets
import tasks
import unix { Process }
import ./proc
import ./runs { Ending, Run, Sample }

pub type Interval = Duration where it >= 1ms, "has to be at least 1ms"

// How long the test, and then what it leaves behind, get between SIGTERM and SIGKILL.
const stop_grace = 5s

// After a signal, this has to cover both of those waits.
const signal_grace = 30s

pub fn record(program: Setting, arguments: [Text], interval: Interval) -> Run {
  // A run has an exit code only if the test did exit with it, and no signal came meanwhile.
  claim if succeeds and result.ending is :exited(code) {
    any exec.wait_for_end returned status { status == :exited(code) }
  }

  claim if succeeds and result.ending is not :interrupted {
    last sockets.until_signal<Run> returned (_, none)
  }

  proc.check_support(Process.pid())

  // This keeps a daemon that the test starts among the processes that are measured.
  if Exec.adopt_orphans() is :failed(reason) {
    fail error.other("can't adopt the test's orphans: {reason}")
  }

  command = exec.any_program(program, arguments)
  (run, signal) =
    sockets.until_signal([:int, :term, :hup], signal_grace, () => run_test(command, interval))

  // A test may catch Ctrl-C and exit with 0, which doesn't mean that it finished.
  if signal is none { run } else { Run { ..run, ending: :interrupted } }
}

fn run_test(command: Command, interval: Interval) -> Run {
  started = Clock.now()
  child = start(command)
  var recording = Recording { began: Clock.monotonic() }
  ending = recording.follow(child, interval) catch e {
    stop_everything(child)
    fail e
  }

  // A second Ctrl-C would end this program at once, with the test running and its run unsaved.
  if ending is :interrupted {
    sockets.ignore_signals([:int], () => stop_everything(child))
  } else {
    stop_everything(child)
  }

  Run {
    command: command.words(),
    started,
    interval_ms: interval.ms(),
    ending,
    total_bytes: recording.bytes,
    samples: recording.samples,
  }
}

fn start(command: Command) -> Child {
  options = exec.Start { input: :inherit, output: :inherit, error: :inherit, group: :inherit }
  program = command.words()[0]
  match exec.start(command, options) {
    :started(child) => child
    :not_runnable => fail error.other("can't run {program}: it isn't a program")
    :failed(reason) => fail error.other("can't run {program}: {reason}")
  }
}

// A process that won't stop is no reason to lose hours of samples, so it's only reported.
fn stop_everything(child: Child) {
  tasks.uncanceled(forever, () => {
    _ = exec.stop(child, :term, stop_grace)
    exec.stop_adopted(:term, stop_grace) catch reason {
      Log.line("appetite: some of the test's processes are still running: {reason}")
    }
  })
}

type Recording {
  began: MonotonicTime,
  tree: proc.Tree = proc.Tree.new(),
  samples: List<Sample> = [],
  bytes: Size = 0,         // all that the test has processed
  reaped_bytes: Size = 0,  // the part of that from processes that this program has waited for
}

fn Recording.follow(edit self, child: Child, interval: Interval) -> Ending {
  claim if succeeds and result is :exited(code) {
    any exec.wait_for_end(waited) returned status { waited == child and status == :exited(code) }
  }

  loop {
    elapsed_ms = @elapsed_ms()
    usage = tasks.uncanceled(forever, () => @measure(child))
    @samples.push(Sample { elapsed_ms, bytes: @bytes, usage })

    // Samples keep to a fixed schedule, and any that are missed aren't made up.
    until_next = Duration.from_ms(interval.ms() - @elapsed_ms() % interval.ms())
    _ = tasks.limit_waits(until_next, () => Exec.wait_without_reaping(child))
    if tasks.is_canceled() { return :interrupted }
    if Exec.has_ended(child) { return tasks.uncanceled(forever, () => @finish(child)) }
  }
}

fn Recording.elapsed_ms(self) -> Size { (Clock.monotonic() - @began).ms() }

// Brings the count of bytes up to date, and returns what the test holds now.
fn Recording.measure(edit self, child: Child) -> runs.Usage {
  @reap_orphans()
  var roots = match Exec.adopted() {
    :ok(orphans) => orphans
    :failed(reason) => fail error.other("can't list the test's orphans: {reason}")
  }

  // The id is 0 once the test has been waited for.
  if Exec.pid(child) != 0 { roots.push(Exec.pid(child)) }
  reading = @tree.measure(roots)

  // A reading can miss the bytes of a process that's exiting, until its parent has waited for it.
  @bytes = max(@bytes, @reaped_bytes + reading.bytes)
  reading.usage
}

fn Recording.reap_orphans(edit self) {
  if Exec.unreaped() is :ok([]) { return }
  @reaped_bytes += proc.bytes_reaped(Process.pid(), () => {
    while Exec.reap() is :exited(pid, _) | :killed(pid, _) { @tree.forget(pid) }
  })
}

// Waits for the test, which has ended, and counts what it processed after the last sample.
fn Recording.finish(edit self, child: Child) -> Ending {
  var status = exec.StopResult.gone
  @reaped_bytes += proc.bytes_reaped(Process.pid(), () => status = exec.wait_for_end(child))
  _ = @measure(child)
  match status {
    :exited(code) => :exited(code)
    :killed(signal) => :killed(signal)
    :gone | :timed_out => panic("the test has ended, and is waited for only once")
  }
}
