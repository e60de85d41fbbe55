import system { FakeDisk }

with Fs, Disk, FileInfo, FileControl = FakeDisk.new()

fn names_in(pieces: [[u8]]) -> List<Text> {
  var lines = Lines {}, names = List<Text>()
  for piece in pieces { names.append(lines.add(piece)) }
  names
}

test "names are trimmed and may repeat, and blank lines are ignored" {
  expect names_in(["  load \n\n \t\nwarm up\r\nload\nstart\nunfinished"])
    == ["load", "warm up", "load", "start"]
}

test "a name that isn't UTF-8 is kept" {
  expect names_in([concat(["caf", [233], "\n"])]) == ["caf\u{FFFD}"]
}

test "it doesn't matter where a read ends" {
  written = " café \n\nwarm up\n".bytes
  cut = each(0..=written.size)
  expect names_in([written[..cut], written[cut..]]) == ["café", "warm up"]
}

// Some have the same length, and one begins with another.
table Word  | text: Str {
  load      | "load"
  soak      | "soak"
  load_more | "load more"
  up        | "up"
}

// The recorder looks after each naming. It may also look once so many bytes of it are written.
data Naming { word: Word, overwrites: Bool, partway: u8? }

test "each name is noticed once and whole, however it's written" (namings: List<Naming>) {
  writer = io.open_to_write("names")
  var name_file = NameFile { path: "", file: io.open("names") }
  for Naming { word, overwrites, partway } in namings {
    line = concat([word.text, "\n"])
    is_unchanged = overwrites and partway is none and io.read("names") == line
    if overwrites { writer.resize(0) }

    cut = (partway else 0) % line.size
    writer.add(line[..cut])
    if partway is not none { expect name_file.new_names().is_empty() }

    writer.add(line[cut..])
    expected: List<Text> = if is_unchanged { [] } else { [word.text] }
    expect name_file.new_names() == expected
  }

  expect name_file.last_names().is_empty()
}

test "a line that's overwritten before it's ended isn't a name" {
  writer = io.open_to_write("names")
  var name_file = NameFile { path: "", file: io.open("names") }
  writer.add("load\nso")
  name_file.look()
  writer.resize(0)
  writer.add("done")
  expect name_file.last_names() == ["load", "done"]
}
