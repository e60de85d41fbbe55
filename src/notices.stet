// Prints to standard error without ever waiting long for room there.
import net
import tasks
import unix { Stderr }

// A line for standard error. The test shares that, and may have hung just because nobody is reading
// it. An ordinary print would then hang this program too, with the test running and its run
// unsaved.
pub type Notice { unprinted: List<u8> = [] }

pub fn Notice.new() -> Notice { Notice {} }

// Prints as much of the line as there's soon room for, and keeps the rest for `finish`.
pub fn Notice.begin(edit self, line: Str) {
  bytes = concat([line, "\n"])
  printed = match Exec.standard_stream(:error) {
    :ok(stream) => tasks.limit_waits(10ms, () => net.write_counted(stream, bytes, forever)).1
    :failed(_) => 0
  }

  @unprinted.extend(bytes[printed..])
}

// This may block. If it fails, there's nowhere left to say so.
pub fn Notice.finish(self) {
  if not @unprinted.is_empty() { _ = Stderr.write(@unprinted) }
}
