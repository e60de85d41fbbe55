// What can't wait for the next sample: a phase's name can be overwritten, and an orphan that has
// exited seems to be running until it's waited for.
import ./naming { NameFile }
import ./orphans { Orphans }

// Each loop that waits or works for longer than this calls `tend` this often.
pub const interval = 10ms

pub type Occasion =
  | between_readings
  | in_reading       // during a walk through the test's processes
  | in_last_reading  // during the walk that follows the test's end
  | after_readings   // while whatever is still running is being stopped

// Notices new names, and waits for the orphans that have exited. Returns the ids of those.
pub fn tend(edit name_file: NameFile, edit orphans: Orphans, occasion: Occasion) -> List<Int> {
  name_file.look() catch e {
    // By then, nothing that fails may keep the test's processes from being stopped.
    if occasion is not :after_readings { fail e }
  }

  match occasion {
    // If this keeps failing, so will any next reading, which decides what that means.
    :between_readings | :after_readings => orphans.reap() catch _ { [] }
    :in_reading => orphans.reap()

    // Reaping can hide an orphan from a reading, and no later one would make up for that.
    :in_last_reading => []
  }
}
