// Measures a tree of processes through /proc. Any process or thread may exit between two reads.
import error
import io
import ./runs { Usage }

pub data Reading { bytes: Size = 0, usage: Usage = Usage {} }

// Fails unless the kernel has the optional files that `measure` needs. There, one that's missing
// would be taken for a process that has exited.
pub fn check_support(own_pid: Int) {
  if not io.exists("/proc/{own_pid}/io")
      or not io.exists("/proc/{own_pid}/task/{own_pid}/children") {
    fail error.other(
      "recording needs /proc, with CONFIG_TASK_IO_ACCOUNTING and CONFIG_PROC_CHILDREN"
    )
  }
}

// Returns the bytes of the children that `reap` waits for. Only root may read those from a process
// that has exited, but the wait adds them to this program's own.
pub fn bytes_reaped(own_pid: Int, reap: fn()) -> Size {
  before = io.read("/proc/{own_pid}/io")
  reap()
  after = io.read("/proc/{own_pid}/io")

  // The first of those reads has been counted too.
  bytes_in(after) - bytes_in(before) - before.size
}

// Adds up these processes and all their descendants.
//
// When a parent waits for its child, the kernel adds the child's bytes to the parent's. Parents are
// read first, so that a wait during the walk can hide bytes from this reading but not double them.
pub fn measure(roots: [Int]) -> Reading {
  var total = Reading {}, waiting = copy roots, seen = Set<Int>()
  while waiting.pop() is some(pid) {
    // A process is listed twice if it gets a new parent during the walk.
    if seen.has(pid) { continue }
    seen.add(pid)

    threads = threads_of(pid)
    total.add(measure_process(pid, threads))
    for thread in threads { waiting.append(children_of(pid, thread)) }
  }

  total
}

fn Reading.add(edit self, other: Reading) {
  @bytes += other.bytes
  @usage.memory_kib += other.usage.memory_kib
  @usage.threads += other.usage.threads
  @usage.descriptors += other.usage.descriptors
}

fn measure_process(pid: Int, threads: [Int]) -> Reading {
  Reading { bytes: bytes_of(pid), usage: usage_of(pid, threads) else Usage {} } catch io.Error(e) {
    // The files of a process that has exited belong to root until it's waited for.
    if e.reason is :denied and live_thread(pid, threads) is none { Reading {} } else { fail e }
  }
}

fn bytes_of(pid: Int) -> Size {
  counters = unless_gone(() => io.read("/proc/{pid}/io")) else return 0
  bytes_in(counters)
}

fn bytes_in(counters: [u8]) -> Size { field(counters, "rchar") + field(counters, "wchar") }

// Returns none if the process has exited.
fn usage_of(pid: Int, threads: [Int]) -> Usage? {
  (thread, status) = try live_thread(pid, threads)
  descriptors = try unless_gone(() => io.list_names("/proc/{pid}/task/{thread}/fd"))

  // Pages of mapped files are left out, since how many are resident depends on the page cache.
  Usage {
    memory_kib: field(status, "RssAnon") + field(status, "RssShmem") + field(status, "VmSwap"),
    threads: field(status, "Threads"),
    descriptors: descriptors.size,
  }
}

// Returns a thread that hasn't exited, and its status file. The main thread may be the first to go,
// and /proc/PID then shows no memory and no descriptors.
fn live_thread(pid: Int, threads: [Int]) -> (Int, List<u8>)? {
  for thread in threads {
    status = unless_gone(() => io.read("/proc/{pid}/task/{thread}/status")) else continue
    if status.contains("\nVmRSS:") { return (thread, status) }
  }

  none
}

fn threads_of(pid: Int) -> List<Int> {
  names = unless_gone(() => io.list_names("/proc/{pid}/task")) else return []
  names.map(name => parse_id(name))
}

fn children_of(pid: Int, thread: Int) -> List<Int> {
  listed = unless_gone(() => io.read("/proc/{pid}/task/{thread}/children")) else return []
  listed.words().map(parse_id)
}

fn parse_id(digits: [u8]) -> Int {
  digits.to_int() else fail error.other("/proc lists an id that isn't a number")
}

// Returns none if the process or thread has gone. That's ENOENT before its file is opened, and
// afterward ESRCH, which has no reason of its own.
fn unless_gone<T: Owned>(fetch: fn() -> T fails io.Error) -> T? {
  fetch() catch io.Error { reason: :missing | :other, .. } { return none }
}

// Reads the number from a line such as "RssAnon:   112 kB".
fn field(file: [u8], name: Str) -> Size {
  for line in file.split('\n') {
    if line.cut(':') is (key, some(value))
        and key == name.bytes
        and value.words().first()?.to_int() is some(number)
        and Size.of(number) is some(amount) {
      return amount
    }
  }

  fail error.other("this kernel doesn't report {name} in /proc")
}
