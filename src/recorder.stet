// Runs the test, and samples its processes until it ends.
import error
import exec { Child }
import sockets
import tasks
import unix { Process }
import ./chores { Occasion }
import ./naming { NameFile }
import ./notices { Notice }
import ./orphans { Orphans }
import ./proc
import ./runs { Ending, PhaseStart, Run, Sample }
import ./stopping

pub type Interval = Duration where it >= 1ms, "has to be at least 1ms"

const sigkill = 9

const stop_signals: List<unix.SignalKind> = [:int, :term, :hup]

// After one of those, the sample that's being taken has this long to finish.
const signal_grace = 30s

// The names that the test gives its phases are held on the same disk as `folder`.
pub fn record(
  program: Setting,
  arguments: [Text],
  interval: Interval,
  timeout: Interval?,
  folder: Path,
  edit notice: Notice,
) -> Run {
  // A run has an exit code only if the test did exit with it, and no signal came while it ran.
  claim if succeeds and result.ending is :exited(code) {
    any exec.wait_for_end returned status { status == :exited(code) }
  }

  claim if succeeds and result.ending is :exited_after_timeout {
    any exec.wait_for_end returned status { status == :exited(0) }
  }

  claim if succeeds and result.ending is not :interrupted {
    sockets.until_signal<Followed> returned _
      and every sockets.until_signal<Followed> returned outcome { outcome.1 is none }
  }

  claim if succeeds and result.ending is not :interrupted {
    every sockets.SignalQueue.next returned signal { signal is none }
  }

  // A test that was stopped for timing out is never recorded as having finished.
  claim if succeeds and result.succeeded() { Recording.stop_overdue never called }

  // It's stopped for that only if it has a limit, and has been seen running past it.
  claim before Recording.stop_overdue(_, _) { timeout is not none and has_timed_out returned true }

  // Without the time of its end, a hole there would go unnoticed.
  claim if succeeds and result.ending is :exited(_) | :exited_after_timeout {
    result.ended_ms is not none
  }

  proc.check_support(Process.pid())

  // This keeps a daemon that the test starts among the processes that are measured.
  if Exec.adopt_orphans() is :failed(reason) {
    fail error.other("can't adopt the test's orphans: {reason}")
  }

  command = exec.any_program(program, arguments)
  started = Clock.now()

  // Outside until_signal, these now do nothing until the program exits. They would end it with the
  // test's processes running, or its run unsaved.
  caught: List<unix.SignalKind> = match Signals.catch(stop_signals, mutes: true, ms: 0) {
    :held(_, signals) => signals  // without any that this program was started to ignore
    :failed(_) => []
  }

  (followed, signal) = sockets.until_signal(
    stop_signals,
    signal_grace,
    () => run_test(command, interval, timeout, folder),
  )
  (recording, ending) = wind_up(followed, caught, edit notice)

  // allow(slow-guard): it runs once, and keeps a run that couldn't be read back from being saved
  Run {
    command: command.words(),
    started,
    interval_ms: interval.ms(),

    // A test may catch Ctrl-C and exit with 0, which doesn't mean that it finished.
    ending: if signal is none { ending } else { :interrupted },
    total_bytes: recording.bytes,
    samples: recording.samples,
    ended_ms: recording.ended_ms,
    phases: recording.phases,
  }
}

// A test that may still have processes running.
data Followed { child: Child, recording: Recording }

fn run_test(command: Command, interval: Interval, timeout: Interval?, folder: Path) -> Followed {
  claim if succeeds and result.recording.status is :ended(:exited(code)) {
    has_exited_with(code, result.recording)
  }

  claim if succeeds {
    result.recording.status is not :running(_) | :ended(:exited_after_timeout)
  }

  claim if succeeds and result.recording.status is :timed_out {
    timeout is not none and has_timed_out returned true
  }

  name_file = tasks.uncanceled(forever, () => NameFile.create(folder, Process.pid()))
  orphans = Orphans.before_the_test()
  var recording = Recording { began: Clock.monotonic(), orphans, name_file }
  deadline = timeout.map(length => recording.began + length)
  child = start(command, recording.name_file.path)
  recording.follow(child, interval, deadline) catch e {
    sockets.ignore_signals(stop_signals, () => recording.stop_everything(child))
    fail e
  }

  Followed { child, recording }
}

// Stops the test if it has timed out, and then whatever it has left running.
fn wind_up(
  take followed: Followed,
  caught: [unix.SignalKind],
  edit notice: Notice,
) -> (Recording, Ending) {
  spec before = (old followed).recording
  claim if succeeds and before.status is :ended(ending) {
    result.1 == ending and result.0.ended_ms == before.ended_ms
  }

  claim if succeeds and before.status is :timed_out {
    Recording.stop_overdue returned _
      and (result.1 is :interrupted or is_how_it_stopped(result.1, result.0))
  }

  claim if before.status is not :timed_out { Recording.stop_overdue never called }
  claim if succeeds and result.1 is not :interrupted {
    every sockets.SignalQueue.next returned signal { signal is none }
  }

  edit recording = followed.recording
  ending = match recording.status {
    :running(_) => panic("the test is followed until it ends or times out")
    :ended(as_it_ended) => as_it_ended

    // Unlike until_signal, this lets no signal cut the test's grace short, not even a second
    // Ctrl-C.
    :timed_out => sockets.receive_signals(caught, signals => {
      notice.begin("appetite: the test timed out, so it's being stopped")
      stopped = recording.stop_overdue(followed.child)
      if signals.next(wait: 0s) is none { stopped } else { :interrupted }
    })
  }

  recording.stop_everything(followed.child)

  // A test that didn't end by itself may have named more phases as its processes stopped.
  if recording.status is :timed_out | :ended(:interrupted) {
    recording.begin_phases(recording.name_file.last_names())
  }

  (take followed.recording, ending)
}

fn start(command: Command, phases_path: Str) -> Child {
  // Starting the test opens no file for it.
  claim before exec.start(_, given) {
    given.input is :inherit and given.output is :inherit and given.error is :inherit
  }

  options = exec.Start {
    input: :inherit,
    output: :inherit,
    error: :inherit,
    group: :inherit,
    env: [exec.Variable { name: "APPETITE_PHASES", value: phases_path }],
  }

  program = command.words()[0]
  match exec.start(command, options) {
    :started(child) => child
    :not_runnable => fail error.other("can't run {program}: it isn't a program")
    :failed(reason) => fail error.other("can't run {program}: {reason}")
  }
}

// How far the recorder has followed the test.
type Status =
  | running(deadline: MonotonicTime?)
  | timed_out      // It was seen running past its deadline, so it has no ending until it's stopped.
  | ended(Ending)  // It ended by itself, or the recorder was interrupted.

type Recording {
  began: MonotonicTime,
  orphans: Orphans,
  name_file: NameFile,
  status: Status = :running(none),
  tree: proc.Tree = proc.Tree.new(),
  samples: List<Sample> = [],
  phases: List<PhaseStart> = [],
  ended_ms: Size? = none,
  bytes: Size = 0,  // all that the test has processed
}

// Samples the test until it ends or times out, or the recorder is interrupted.
fn Recording.follow(edit self, child: Child, interval: Interval, deadline: MonotonicTime?) {
  claim if succeeds and @status is :ended(:exited(code)) {
    any exec.wait_for_end(waited) returned status { waited == child and status == :exited(code) }
  }

  claim if succeeds and @status is :ended(:exited(_)) { @ended_ms is not none }
  claim if succeeds { @status is not :running(_) | :ended(:exited_after_timeout) }
  claim if succeeds and @status is :timed_out {
    deadline is not none and has_timed_out returned true
  }

  // A sample has the time when work on it began, and the first begins by starting the test. So a
  // stall at any point leaves a hole between two times.
  tasks.uncanceled(forever, () => @take_sample(child, 0, []))

  // A run needs that sample, so only later ones are given up at the deadline.
  @status = :running(deadline)
  var due_ms = @next_sample_ms(interval)
  loop {
    wait = Duration.from_ms((due_ms - @elapsed_ms()).clamp(0, chores.interval.ms()))
    _ = tasks.limit_waits(
      time_left(deadline).clamp(0s, wait),
      () => Exec.wait_without_reaping(child),
    )
    if tasks.is_canceled() {
      @status = :ended(:interrupted)
      tasks.uncanceled(forever, () => @count_and_begin_phases(child, @name_file.new_names()))
      return
    }

    if Exec.has_ended(child) {
      @status = :ended(tasks.uncanceled(forever, () => @finish(child)))
      return
    }

    elapsed_ms = @elapsed_ms()
    if has_timed_out(child, deadline) {
      @status = :timed_out
      return
    }

    if elapsed_ms < due_ms {
      tasks.uncanceled(forever, () => @tend(child))
    } else {
      tasks.uncanceled(forever, () => @take_sample(child, elapsed_ms, @name_file.new_names()))
      due_ms = @next_sample_ms(interval)
    }
  }
}

fn time_left(deadline: MonotonicTime?) -> Duration {
  if deadline is some(time) { time - Clock.monotonic() } else { forever }
}

// The clock is read first, so that a pause here can't count against a test that ends in time.
fn has_timed_out(child: Child, deadline: MonotonicTime?) -> Bool {
  claim result == (Exec.has_ended(child) returned false)
  claim Exec.has_ended called
    == (deadline is some(time) and any Clock.monotonic returned now { now >= time })

  time_left(deadline) <= 0s and not Exec.has_ended(child)
}

// Stops a test that has timed out. Its bytes and phases go on being counted meanwhile.
fn Recording.stop_overdue(edit self, child: Child) -> Ending {
  // It gets SIGTERM, and then SIGKILL unless it's seen to end.
  claim Exec.signal(child, :term) called
  claim if succeeds {
    Exec.has_ended(child) returned true or Exec.signal(child, :kill) called
  }

  claim if succeeds { is_how_it_stopped(result, self) }

  // No sample is added or lost meanwhile.
  claim @samples == old @samples

  if not stopping.stop_test(child, () => @tend(child)) {
    // It's stuck in the kernel, and can end in no other way if it ever gets out.
    Log.line("appetite: the test may still be running: it outlasted SIGKILL")
    return :killed(sigkill)
  }

  ending = @finish(child)
  if ending is :exited(0) { :exited_after_timeout } else { ending }
}

spec fn is_how_it_stopped(ending: Ending, recording: Recording) -> Bool {
  match ending {
    :exited(code) => code != 0 and has_exited_with(code, recording)
    :exited_after_timeout => has_exited_with(0, recording)
    :killed(_) => true
    :interrupted => false
  }
}

spec fn has_exited_with(code: Int, recording: Recording) -> Bool {
  recording.ended_ms is not none
    and any exec.wait_for_end returned status { status == :exited(code) }
}

// Samples keep to a fixed schedule, and any that are missed aren't made up.
fn Recording.next_sample_ms(self, interval: Interval) -> Int {
  (@elapsed_ms() / interval.ms() + 1) * interval.ms()
}

// `names` were given before this sample, so it belongs to the last of them.
fn Recording.take_sample(edit self, child: Child, elapsed_ms: Size, names: [Text]) {
  measured = @measure(child)
  @begin_phases(names)
  if measured is some(usage) { @samples.push(Sample { elapsed_ms, bytes: @bytes, usage }) }
}

fn Recording.tend(edit self, child: Child) {
  @tree.forget(chores.tend(edit @name_file, edit @orphans, :between_readings))
  @count_and_begin_phases(child, @name_file.take_names())
}

fn Recording.count_and_begin_phases(edit self, child: Child, names: [Text]) {
  if names.is_empty() { return }
  @count_bytes(child)
  @begin_phases(names)
}

fn Recording.begin_phases(edit self, names: [Text]) {
  for name in names {
    @phases.push(PhaseStart { name, first_sample: @samples.size, bytes: @bytes })
  }
}

fn Recording.elapsed_ms(self) -> Size { (Clock.monotonic() - @began).ms() }

// A test that has timed out keeps its samples, even if it shuts down in a way that can't be read.
fn Recording.count_bytes(edit self, child: Child) {
  _ = @measure(child) catch e {
    if @status is not :timed_out { fail e }
    @bytes = max(@bytes, @orphans.reaped_bytes)
  }
}

// Brings the count of bytes up to date, and returns what the test holds now. If the test times out
// meanwhile, it gives up and returns none.
fn Recording.measure(edit self, child: Child) -> runs.Usage? {
  @tree.forget(@orphans.reap())
  var roots = @orphans.running()

  // The id is 0 once the test has been waited for.
  if Exec.pid(child) != 0 { roots.push(Exec.pid(child)) }

  // An orphan that's reaped during the walk may have been read already, so it isn't added again.
  reaped_bytes = @orphans.reaped_bytes
  var tended = Clock.monotonic()
  reading = try @tree.measure(roots, () => {
    if @status is :running(deadline) and has_timed_out(child, deadline) { return none }
    if Clock.monotonic() - tended < chores.interval { return [] }
    tended = Clock.monotonic()
    occasion: Occasion = if Exec.has_ended(child) { :in_last_reading } else { :in_reading }
    chores.tend(edit @name_file, edit @orphans, occasion)
  })

  // A reading can miss the bytes of a process that's exiting, until its parent has waited for it.
  @bytes = max(@bytes, reaped_bytes + reading.bytes)
  reading.usage
}

// Waits for the test, which has ended, and counts what it processed after the last sample.
fn Recording.finish(edit self, child: Child) -> Ending {
  @ended_ms = @elapsed_ms()
  var status = exec.StopResult.gone
  @orphans.count_reaping(() => status = exec.wait_for_end(child))
  names = @name_file.last_names()
  @count_bytes(child)
  @begin_phases(names)
  match status {
    :exited(code) => :exited(code)
    :killed(signal) => :killed(signal)
    :gone | :timed_out => panic("the test has ended, and is waited for only once")
  }
}

fn Recording.stop_everything(edit self, child: Child) {
  stopping.stop_everything(child, edit @name_file, edit @orphans)
}
