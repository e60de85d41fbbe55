// Stops the test and what it leaves running: first with SIGTERM, and then with SIGKILL.
import error
import exec { Child }
import tasks
import unix
import ./chores
import ./leftovers
import ./naming { NameFile }
import ./orphans { Orphans }

// How long the test, and then what it leaves behind, get between SIGTERM and SIGKILL.
const grace = 5s

// Stops the test's own process, and returns false if that outlasts SIGKILL. Unlike exec.stop, this
// lets the caller get on with its chores.
pub fn stop_test<E>(child: Child, meanwhile: fn() fails E) -> Bool {
  signal_and_wait(child, :term, meanwhile) or signal_and_wait(child, :kill, meanwhile)
}

// Returns whether the test ends within the grace.
fn signal_and_wait<E>(child: Child, signal: unix.SignalKind, meanwhile: fn() fails E) -> Bool {
  _ = Exec.signal(child, signal, group: false)
  sent = Clock.monotonic()
  while not Exec.has_ended(child) {
    if Clock.monotonic() - sent >= grace { return false }
    meanwhile()
    _ = tasks.limit_waits(chores.interval, () => Exec.wait_without_reaping(child))
  }

  true
}

// A process that won't stop is no reason to lose hours of samples, so it's only reported.
pub fn stop_everything(child: Child, edit name_file: NameFile, edit orphans: Orphans) {
  tasks.uncanceled(forever, () => {
    if not Exec.has_ended(child) {
      _ = stop_test(child, () => {
        _ = chores.tend(edit name_file, edit orphans, :after_readings)
      })
    }

    stop_orphans(edit name_file, edit orphans) catch e {
      Log.line("appetite: some of the test's processes may still be running: {e}")
    }
  })
}

// exec.stop_adopted would stop the bystanders too.
fn stop_orphans(edit name_file: NameFile, edit orphans: Orphans) {
  leftovers.terminate(edit orphans)
  began = Clock.monotonic()
  var had_none = false
  loop {
    // One that exits during a listing may leave orphans that only the next will show.
    running = orphans.running()
    if running.is_empty() and had_none { return }
    had_none = running.is_empty()

    waited = Clock.monotonic() - began
    if waited > 2 * grace { fail error.other("they outlasted SIGKILL") }
    if waited > grace {
      for pid in running { _ = Exec.signal_adopted(pid, :kill) }
    }

    _ = chores.tend(edit name_file, edit orphans, :after_readings)
    if tasks.sleep(chores.interval) is not :woke {
      fail error.other("the wait for them was canceled")
    }
  }
}
