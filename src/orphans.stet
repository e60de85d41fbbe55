// Tells the test's orphans from this program's other children, and waits for those that exit.
import error
import exec
import unix { Machine, Process }
import ./proc

// The processes of the test that have become this program's children.
pub type Orphans {
  bystanders: Set<Int>,           // children that it had before the test, such as a shell's logger
  their_families: Map<Int, Int>,  // the ids and start times of those and their descendants then

  // From the processes that it has waited for, including the test's own.
  pub readonly reaped_bytes: Size = 0,
}

pub fn Orphans.before_the_test() -> Orphans {
  bystanders = own_children()
  var their_families = Map<Int, Int>()
  for member in proc.family(bystanders.keys()) {
    if start_time_of(member.pid) is some(time) { their_families[member.pid] = time }
  }

  Orphans { bystanders, their_families }
}

pub fn Orphans.running(edit self) -> List<Int> {
  pids = match adopted() {
    :ok(listed) => listed
    :failed(reason) => fail error.other("can't list the test's orphans: {reason}")
  }

  // A bystander's orphans come here too.
  for pid in pids {
    if @their_families.get(pid) is some(time) and start_time_of(pid) == time {
      @bystanders.add(pid)
    }
  }

  pids.filter(pid => not @bystanders.has(pid))
}

// Waits for those that have exited, and returns their ids.
pub fn Orphans.reap(edit self) -> List<Int> {
  var pids = List<Int>()
  if Exec.unreaped() is :ok([]) { return pids }
  loop {
    var reaped = Exec.reap.none_exited
    bytes = proc.bytes_reaped(Process.pid(), () => reaped = Exec.reap())
    pid = match reaped {
      :exited(id, _) | :killed(id, _) => id
      else => 0
    }

    // A bystander's id may go to one of the test's processes next.
    if @bystanders.has(pid) {
      _ = @bystanders.swap_remove(pid)
      continue
    }

    // Even if no orphan had exited, that may have waited for the test.
    @reaped_bytes += bytes
    if pid == 0 { return pids }
    pids.push(pid)
  }
}

// Adds the bytes of the process that `wait` waits for.
pub fn Orphans.count_reaping(edit self, wait: fn()) {
  @reaped_bytes += proc.bytes_reaped(Process.pid(), wait)
}

fn own_children() -> Set<Int> {
  (:ok(running), :ok(exited)) =
    (adopted(), Exec.unreaped()) else fail error.other("can't list this program's children")
  Set.of(running + exited)
}

// The listing gives up as busy after a second, even if this program was only paused for that long.
fn adopted() -> Exec.adopted {
  loop {
    listed = Exec.adopted()
    if listed is not :failed(:busy) { return listed }
  }
}

fn start_time_of(pid: Int) -> Int? {
  :ok(info) = Machine.process(pid) else return none
  info.start_time
}
