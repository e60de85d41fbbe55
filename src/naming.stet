// The file that the test writes its phases' names to. Unlike a pipe, it never fills up and blocks
// the test. It's reached through /proc and has no name of its own, so even a kill leaves nothing.
import io
import unicode
import ./proc

pub type NameFile {
  pub readonly path: Text,  // where the test finds it
  file: io.File,
  text: List<u8> = [],  // what it held at the last look
  lines: Lines = Lines {},
  noticed: List<Text> = [],  // the names that `take_names` has yet to return
}

// `folder` only chooses the disk.
pub fn NameFile.create(folder: Path, own_pid: Int) -> NameFile {
  // It touches just one file, which it has made itself. Creating it fails if the name is taken.
  claim never uses files except [files.read, io.create_new, io.remove, io.File.lock, io.File.unlock]
  claim io.create_new.calls.size <= 1
  claim before io.remove(path, _) { io.create_new(path) returned _ }
  claim before io.File.lock(locked) {
    any io.create_new returned made { locked.name == made.name }
  }

  claim before io.File.unlock(unlocked) {
    any io.create_new returned made { unlocked.name == made.name }
  }

  // That file isn't left behind.
  claim if succeeds { io.remove returned _ }

  // file_changes.create_unnamed would keep a lock on it, which a test that locks it would wait for.
  temporary: Path = "{folder}/phases-{Random.below(Int.max_value())}"
  file = io.create_new(temporary, replacing: none)
  io.remove(temporary, durable: false)
  NameFile { path: proc.path_to(own_pid, file), file }
}

// Notices any new names. This has to be called often, since the next one may overwrite them.
pub fn NameFile.look(edit self) {
  // If it's overwritten too quickly to be read whole, the next look will do.
  text = @file.read_all() catch io.Error { reason: :changed | :busy, .. } { return }
  if not text.starts_with(@text) {
    @text.clear()
    @lines = Lines {}
  }

  @noticed.append(@lines.add(text[@text.size..]))
  @text = text
}

// Returns the names that have been noticed since the last call.
pub fn NameFile.take_names(edit self) -> List<Text> { replace(edit @noticed, []) }

// The same, after a fresh look.
pub fn NameFile.new_names(edit self) -> List<Text> {
  @look()
  @take_names()
}

// The same, for when the test has ended, so its last line needs no newline.
pub fn NameFile.last_names(edit self) -> List<Text> { @new_names() + @lines.add("\n") }

// A name may be written in several pieces.
type Lines { unfinished: List<u8> = [] }

// Returns the names in the lines that these bytes finish.
fn Lines.add(edit self, bytes: [u8]) -> List<Text> {
  var names = List<Text>()
  for byte in bytes {
    if byte != '\n' {
      @unfinished.push(byte)
      continue
    }

    line = @unfinished.utf8_lossy()
    name = unicode.trim(line)
    if not name.is_empty() { names.push(name) }
    @unfinished.clear()
  }

  names
}
