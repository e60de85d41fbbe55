fn names_in(pieces: [[u8]]) -> List<Text> {
  var lines = Lines {}, names = List<Text>()
  for piece in pieces { names.append(lines.add(piece)) }
  names
}

test "names are trimmed and may repeat, and blank lines are ignored" {
  expect names_in(["  load \n\n \t\nwarm up\r\nload\nstart\nunfinished"])
    == ["load", "warm up", "load", "start"]
}

test "a name that isn't UTF-8 is kept" {
  expect names_in([concat(["caf", [233], "\n"])]) == ["caf\u{FFFD}"]
}

test "it doesn't matter where a read ends" {
  written = " café \n\nwarm up\n".bytes
  cut = each(0..=written.size)
  expect names_in([written[..cut], written[cut..]]) == ["café", "warm up"]
}
