// Gives each process that the test leaves running one SIGTERM, however deep it is.
import exec
import tasks
import unix { Machine, ProcessControl }
import ./orphans { Orphans }
import ./proc

// How long to try to hold the processes that a test leaves still, if some of them won't be held.
const hold_limit = 1s

// Sends SIGTERM to the orphans and all their descendants. They're held still meanwhile, since a
// process that was just being started couldn't otherwise be told from one that's run to tidy up.
pub fn terminate(edit orphans: Orphans) {
  var held = Map<Int, Leftover>()

  // Even if the orphans can't be listed, those that are held have to be let go. The caller lists
  // them again next, and reports it.
  hold_families(edit orphans, edit held) catch _ {}
  for _, leftover in held { leftover.signal(:term) }

  // Children go first, so that no parent finds its child stopped.
  for leftover in reverse held.values() { leftover.signal(:cont) }
}

// Adds each process to `held` after its parent, until none is running that could start another.
fn hold_families(edit orphans: Orphans, edit held: Map<Int, Leftover>) {
  began = Clock.monotonic()
  var before = List<proc.Member>()
  loop {
    roots = Set.of(orphans.running())
    members = proc.family(roots.keys())
    for member in members {
      if held.has(member.pid) { continue }
      leftover = identify(member.pid, roots, held) else continue
      leftover.signal(:stop)
      held[member.pid] = leftover
    }

    is_still = members == before and not members.any(member => member.is_running())
    if is_still or Clock.monotonic() - began > hold_limit { return }
    before = members
    _ = tasks.sleep(1ms)
  }
}

// A process of the test, named so that a signal can't reach another that has taken its id.
type Leftover = orphan(pid: Int) | descendant(pid: Int, start_time: Int)

// Returns none unless the process that has this id now is the test's.
fn identify(pid: Int, orphans: Set<Int>, known: Map<Int, Leftover>) -> Leftover? {
  claim if result is some(:orphan(found)) { found == pid and orphans.has(pid) }
  claim if result is some(:descendant(found, start_time)) {
    found == pid
      and any Machine.process(asked) returned answer {
        asked == pid
          and answer is :ok(info)
          and known.has(info.parent)
          and info.start_time == start_time
      }
  }

  if orphans.has(pid) { return :orphan(pid) }
  :ok(info) = Machine.process(pid) else return none
  if known.has(info.parent) { :descendant(pid, try info.start_time) } else { none }
}

// One that has exited needs no signal, and one that's denied it is reported if it stays.
fn Leftover.signal(self, signal: unix.SignalKind) {
  match self {
    :orphan(pid) => _ = Exec.signal_adopted(pid, signal)
    :descendant(pid, start_time) => _ = ProcessControl.signal_exact(pid, start_time, signal)
  }
}
