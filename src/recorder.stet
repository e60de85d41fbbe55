// Runs the test, and samples its processes until it ends.
import error
import exec { Child }
import sockets
import tasks
import unix { Process }
import ./proc
import ./runs { Ending, Run, Sample }

pub type Interval = Duration where it >= 1ms, "has to be at least 1ms"

// How long the test, and then what it leaves behind, get between SIGTERM and SIGKILL.
const stop_grace = 5s

const stop_signals: List<unix.SignalKind> = [:int, :term, :hup]

// After one of those, the sample that's being taken has this long to finish.
const signal_grace = 30s

pub fn record(program: Setting, arguments: [Text], interval: Interval) -> Run {
  // A run has an exit code only if the test did exit with it, and no signal came while it ran.
  claim if succeeds and result.ending is :exited(code) {
    any exec.wait_for_end returned status { status == :exited(code) }
  }

  claim if succeeds and result.ending is not :interrupted {
    sockets.until_signal<Followed> returned _
      and every sockets.until_signal<Followed> returned outcome { outcome.1 is none }
  }

  // Without the time of its end, a hole there would go unnoticed.
  claim if succeeds and result.ending is :exited(_) { result.ended_ms is not none }

  proc.check_support(Process.pid())

  // This keeps a daemon that the test starts among the processes that are measured.
  if Exec.adopt_orphans() is :failed(reason) {
    fail error.other("can't adopt the test's orphans: {reason}")
  }

  command = exec.any_program(program, arguments)
  started = Clock.now()

  // Outside until_signal, these now do nothing until the program exits. They would end it with the
  // test's processes running, or its run unsaved.
  _ = Signals.catch(stop_signals, mutes: true, ms: 0)
  (followed, signal) =
    sockets.until_signal(stop_signals, signal_grace, () => run_test(command, interval))
  Followed { child, recording, ending } = take followed
  recording.stop_everything(child)

  Run {
    command: command.words(),
    started,
    interval_ms: interval.ms(),

    // A test may catch Ctrl-C and exit with 0, which doesn't mean that it finished.
    ending: if signal is none { ending } else { :interrupted },
    total_bytes: recording.bytes,
    samples: recording.samples,
    ended_ms: recording.ended_ms,
  }
}

// A test that has ended or been interrupted, and may still have processes running.
data Followed { child: Child, recording: Recording, ending: Ending }

fn run_test(command: Command, interval: Interval) -> Followed {
  bystanders = own_children()
  var recording = Recording { began: Clock.monotonic(), bystanders }
  child = start(command)
  ending = recording.follow(child, interval) catch e {
    sockets.ignore_signals(stop_signals, () => recording.stop_everything(child))
    fail e
  }

  Followed { child, recording, ending }
}

fn own_children() -> Set<Int> {
  (:ok(running), :ok(exited)) =
    (Exec.adopted(), Exec.unreaped()) else fail error.other("can't list this program's children")
  Set.of(running + exited)
}

fn start(command: Command) -> Child {
  options = exec.Start { input: :inherit, output: :inherit, error: :inherit, group: :inherit }
  program = command.words()[0]
  match exec.start(command, options) {
    :started(child) => child
    :not_runnable => fail error.other("can't run {program}: it isn't a program")
    :failed(reason) => fail error.other("can't run {program}: {reason}")
  }
}

type Recording {
  began: MonotonicTime,
  bystanders: Set<Int>,  // children that this program had before the test, such as a shell's logger
  tree: proc.Tree = proc.Tree.new(),
  samples: List<Sample> = [],
  ended_ms: Size? = none,
  bytes: Size = 0,         // all that the test has processed
  reaped_bytes: Size = 0,  // the part of that from processes that this program has waited for
}

fn Recording.follow(edit self, child: Child, interval: Interval) -> Ending {
  claim if succeeds and result is :exited(code) {
    any exec.wait_for_end(waited) returned status { waited == child and status == :exited(code) }
  }

  // A sample has the time when work on it began, and the first begins by starting the test. So a
  // stall at any point leaves a hole between two times.
  var elapsed_ms: Size = 0
  loop {
    usage = tasks.uncanceled(forever, () => @measure(child))
    @samples.push(Sample { elapsed_ms, bytes: @bytes, usage })

    // Samples keep to a fixed schedule, and any that are missed aren't made up.
    until_next = Duration.from_ms(interval.ms() - @elapsed_ms() % interval.ms())
    _ = tasks.limit_waits(until_next, () => Exec.wait_without_reaping(child))
    if tasks.is_canceled() { return :interrupted }
    if Exec.has_ended(child) { return tasks.uncanceled(forever, () => @finish(child)) }
    elapsed_ms = @elapsed_ms()
  }
}

fn Recording.elapsed_ms(self) -> Size { (Clock.monotonic() - @began).ms() }

// Brings the count of bytes up to date, and returns what the test holds now.
fn Recording.measure(edit self, child: Child) -> runs.Usage {
  @reap_orphans()
  var roots = @orphans()

  // The id is 0 once the test has been waited for.
  if Exec.pid(child) != 0 { roots.push(Exec.pid(child)) }
  reading = @tree.measure(roots)

  // A reading can miss the bytes of a process that's exiting, until its parent has waited for it.
  @bytes = max(@bytes, @reaped_bytes + reading.bytes)
  reading.usage
}

// The running processes of the test that have become this program's children.
fn Recording.orphans(self) -> List<Int> {
  match Exec.adopted() {
    :ok(pids) => pids.filter(pid => not @bystanders.has(pid))
    :failed(reason) => fail error.other("can't list the test's orphans: {reason}")
  }
}

fn Recording.reap_orphans(edit self) {
  if Exec.unreaped() is :ok([]) { return }
  loop {
    var reaped = Exec.reap.none_exited
    bytes = proc.bytes_reaped(Process.pid(), () => reaped = Exec.reap())
    pid = match reaped {
      :exited(id, _) | :killed(id, _) => id
      else => 0
    }

    // A bystander's id may go to one of the test's processes next.
    if @bystanders.has(pid) {
      _ = @bystanders.swap_remove(pid)
      continue
    }

    // Even if no orphan had exited, that may have waited for the test.
    @reaped_bytes += bytes
    if pid == 0 { return }
    @tree.forget(pid)
  }
}

// Waits for the test, which has ended, and counts what it processed after the last sample.
fn Recording.finish(edit self, child: Child) -> Ending {
  @ended_ms = @elapsed_ms()
  var status = exec.StopResult.gone
  @reaped_bytes += proc.bytes_reaped(Process.pid(), () => status = exec.wait_for_end(child))
  _ = @measure(child)
  match status {
    :exited(code) => :exited(code)
    :killed(signal) => :killed(signal)
    :gone | :timed_out => panic("the test has ended, and is waited for only once")
  }
}

// A process that won't stop is no reason to lose hours of samples, so it's only reported.
fn Recording.stop_everything(self, child: Child) {
  tasks.uncanceled(forever, () => {
    _ = exec.stop(child, :term, stop_grace)
    @stop_orphans() catch e {
      Log.line("appetite: some of the test's processes may still be running: {e}")
    }
  })
}

// exec.stop_adopted would stop the bystanders too.
fn Recording.stop_orphans(self) {
  began = Clock.monotonic()
  var told = Set<Int>(), had_none = false
  loop {
    // One that exits during a listing may leave orphans that only the next will show.
    orphans = @orphans()
    if orphans.is_empty() and had_none { return }
    had_none = orphans.is_empty()

    waited = Clock.monotonic() - began
    if waited > 2 * stop_grace { fail error.other("they outlasted SIGKILL") }
    for pid in orphans {
      if waited > stop_grace {
        _ = Exec.signal_adopted(pid, :kill)
      } else if not told.has(pid) {
        told.add(pid)
        _ = Exec.signal_adopted(pid, :term)
      }
    }

    if tasks.sleep(10ms) is not :woke { fail error.other("the wait for them was canceled") }
  }
}
