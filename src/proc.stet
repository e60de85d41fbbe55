// Measures a tree of processes through /proc. Any process or thread may exit between two reads.
import error
import io
import ./runs { Usage }

pub data Reading { bytes: Size = 0, usage: Usage = Usage {} }

// Fails unless the kernel has the optional files that `measure` needs. There, one that's missing
// would be taken for a process that has exited.
pub fn check_support(own_pid: Int) {
  if not io.exists("/proc/{own_pid}/io")
      or not io.exists("/proc/{own_pid}/task/{own_pid}/children") {
    fail error.other(
      "recording needs /proc, with CONFIG_TASK_IO_ACCOUNTING and CONFIG_PROC_CHILDREN"
    )
  }
}

// Returns the bytes of the children that `reap` waits for. Only root may read those from a process
// that has exited, but the wait adds them to this program's own.
pub fn bytes_reaped(own_pid: Int, reap: fn()) -> Size {
  before = io.read("/proc/{own_pid}/io")
  reap()
  after = io.read("/proc/{own_pid}/io")

  // The first of those reads has been counted too.
  bytes_in(after) - bytes_in(before) - before.size
}

// Returns a path to an open file that works for other processes, even if the file has been removed.
// Its descriptor is told apart by a brief lock, since the runtime may open others at any time.
pub fn path_to(own_pid: Int, file: io.File) -> Text {
  before = locked_descriptors(own_pid)
  file.lock()
  added = locked_descriptors(own_pid).filter(descriptor => not before.has(descriptor))
  file.unlock()
  [descriptor] = added else fail error.other("can't find this program's own file in /proc")
  "/proc/{own_pid}/fd/{descriptor}"
}

fn locked_descriptors(own_pid: Int) -> List<Text> {
  var locked = List<Text>()
  for name in io.list_names("/proc/{own_pid}/fdinfo") {
    info = unless_gone(() => io.read("/proc/{own_pid}/fdinfo/{name}")) else continue
    if first_word(info, "lock") is not none { locked.push(name) }
  }

  locked
}

// The test's processes, as they were last seen. When a parent waits for its child, the kernel adds
// the child's bytes to the parent's. If the parent ignores SIGCHLD it drops them, so they're kept
// here.
pub type Tree {
  seen: Map<Int, Seen> = Map(),  // by id, with parents first
  dropped_bytes: Size = 0,
}

data Seen { parent: Parent?, bytes: Size }
data Parent { pid: Int, ignores_children: Bool }

pub fn Tree.new() -> Tree { Tree {} }

// Adds up these processes and all their descendants, and the bytes that the kernel has dropped.
//
// Parents are read first, so that a wait during the walk can hide bytes from this reading but not
// double them.
//
// A large tree is slow to walk, so `meanwhile` is called for each thread. It returns the processes
// that it has waited for, which are forgotten, or none to give up the walk. If it gives up or
// fails, nothing else changes.
pub fn Tree.measure<E>(edit self, roots: [Int], meanwhile: fn() -> List<Int>? fails E) -> Reading? {
  var total = Reading {}, seen = Map<Int, Seen>(), leaving = Set<Int>(), reaped = List<Int>()
  var waiting: List<(Int, Parent?)> = roots.map(pid => (pid, none))
  while waiting.pop() is some((pid, parent)) {
    // A process is listed twice if it gets a new parent during the walk.
    if seen.has(pid) { continue }

    threads = threads_of(pid)
    reading = measure_process(pid, threads)
    if reading.usage.threads == 0 and parent?.ignores_children == true {
      leaving.add(pid)
      continue
    }

    total.add(reading)

    // One that has exited may read as 0.
    seen[pid] = Seen { parent, bytes: max(reading.bytes, @seen.get(pid)?.bytes else 0) }

    var children = List<Int>()
    for thread in threads {
      just_reaped = try meanwhile()
      @forget(just_reaped)
      reaped.extend(just_reaped)
      children.append(children_of(pid, thread))
    }

    if not children.is_empty() {
      as_parent = Parent { pid, ignores_children: ignores_children(pid, threads) }
      for child in children { waiting.push((child, as_parent)) }
    }
  }

  @dropped_bytes += bytes_dropped(@seen, seen, leaving)
  @seen = seen
  @forget(reaped)
  total.bytes += @dropped_bytes
  total
}

// Notes that this program has waited for these processes, and so has their bytes already.
pub fn Tree.forget(edit self, reaped: [Int]) {
  if reaped.is_empty() { return }
  gone = Set.of(reaped)
  @seen.retain((pid, _) => not gone.has(pid))
}

// A process that nobody waited for takes with it the bytes of those that it waited for.
fn bytes_dropped(before: Map<Int, Seen>, now: Map<Int, Seen>, leaving: Set<Int>) -> Size {
  var dropped = Set<Int>(), bytes: Size = 0
  for pid, process in before {
    parent = process.parent else continue
    if now.has(pid) or not (parent.ignores_children or dropped.has(parent.pid)) { continue }

    // The walk can miss a process that's getting a new parent.
    if leaving.has(pid) or threads_of(pid).is_empty() {
      dropped.add(pid)
      bytes += process.bytes
    }
  }

  bytes
}

// A process, with the state of each of its threads, such as R for running or T for stopped.
pub data Member { pid: Int, states: List<u8> }

pub fn Member.is_running(self) -> Bool { @states.has('R') }

// Lists these processes and all their descendants, with parents first. What can't be read is left
// out, since that's no reason to leave the rest running.
pub fn family(roots: [Int]) -> List<Member> {
  var found = List<Member>(), waiting = copy roots
  while waiting.pop() is some(pid) {
    var states = List<u8>()
    {
      for thread in threads_of(pid) {
        // A thread that wasn't running can't have added a child since.
        states.extend(state_of(pid, thread))
        waiting.append(children_of(pid, thread))
      }
    } catch _ {}

    found.push(Member { pid, states })
  }

  found
}

// It's empty if the thread has gone.
fn state_of(pid: Int, thread: Int) -> List<u8> {
  status = unless_gone(() => io.read("/proc/{pid}/task/{thread}/status")) else return []
  copy (first_word(status, "State") else fail not_reported("State"))
}

fn Reading.add(edit self, other: Reading) {
  @bytes += other.bytes
  @usage.memory_kib += other.usage.memory_kib
  @usage.threads += other.usage.threads
  @usage.descriptors += other.usage.descriptors
}

fn measure_process(pid: Int, threads: [Int]) -> Reading {
  Reading { bytes: bytes_of(pid), usage: usage_of(pid, threads) else Usage {} } catch io.Error(e) {
    // The files of a process that has exited belong to root until it's waited for.
    if e.reason is :denied and any_live_status(pid, threads) is none { Reading {} } else { fail e }
  }
}

fn bytes_of(pid: Int) -> Size {
  counters = unless_gone(() => io.read("/proc/{pid}/io")) else return 0
  bytes_in(counters)
}

fn bytes_in(counters: [u8]) -> Size { field(counters, "rchar") + field(counters, "wchar") }

// Returns none if the process has exited. Any of its running threads can speak for it. The main one
// may be the first to go, and /proc/PID then shows no memory and no descriptors.
fn usage_of(pid: Int, threads: [Int]) -> Usage? {
  for thread in threads {
    if usage_seen_by(pid, thread) is some(usage) { return usage }
  }

  none
}

// The status is read last, since it shows that the thread was running for both reads.
fn usage_seen_by(pid: Int, thread: Int) -> Usage? {
  listed = unless_gone(() => io.list_names("/proc/{pid}/task/{thread}/fd")) catch e {
    if e.reason is :denied and live_status(pid, thread) is none { return none }
    fail e
  }

  descriptors = try listed
  status = try live_status(pid, thread)

  // Pages of mapped files are left out, since how many are resident depends on the page cache.
  Usage {
    memory_kib: field(status, "RssAnon") + field(status, "RssShmem") + field(status, "VmSwap"),
    threads: field(status, "Threads"),
    descriptors: descriptors.size,
  }
}

// SIGCHLD is signal 17, so it's the lowest bit of the fifth digit from the end of SigIgn.
fn ignores_children(pid: Int, threads: [Int]) -> Bool {
  status = any_live_status(pid, threads) else return false
  last_digits =
    first_word(status, "SigIgn")?.last_items(5).parse_digits(16) else fail not_reported("SigIgn")
  last_digits & 0x10000 != 0
}

// Returns the status file of a thread that hasn't exited. If it goes while the kernel is writing
// the file, that still has its memory, but no threads.
fn live_status(pid: Int, thread: Int) -> List<u8>? {
  status = try unless_gone(() => io.read("/proc/{pid}/task/{thread}/status"))
  if status.contains("\nVmRSS:") and not status.contains("\nThreads:\t0\n") { status } else { none }
}

// Returns none if the whole process has exited.
fn any_live_status(pid: Int, threads: [Int]) -> List<u8>? {
  for thread in threads {
    if live_status(pid, thread) is some(status) { return status }
  }

  none
}

fn threads_of(pid: Int) -> List<Int> {
  names = unless_gone(() => io.list_names("/proc/{pid}/task")) else return []
  names.map(name => parse_id(name))
}

fn children_of(pid: Int, thread: Int) -> List<Int> {
  listed = unless_gone(() => io.read("/proc/{pid}/task/{thread}/children")) else return []
  listed.words().map(parse_id)
}

fn parse_id(digits: [u8]) -> Int {
  digits.to_int() else fail error.other("/proc lists an id that isn't a number")
}

// Returns none if the process or thread has gone. That's ENOENT before its file is opened, and
// afterward ESRCH, which has no reason of its own.
fn unless_gone<T: Owned>(fetch: fn() -> T fails io.Error) -> T? {
  fetch() catch io.Error { reason: :missing | :other, .. } { return none }
}

// Reads the number from a line such as "RssAnon:   112 kB".
fn field(file: [u8], name: Str) -> Size {
  number = first_word(file, name)?.to_int() else fail not_reported(name)
  Size.of(number) else fail not_reported(name)
}

fn first_word(file: [u8], name: Str) -> [u8]? {
  for line in file.split('\n') {
    if line.cut(':') is (key, some(value)) and key == name.bytes { return value.words().first() }
  }

  none
}

fn not_reported(name: Str) -> error.Error {
  error.other("this kernel doesn't report {name} in /proc")
}
