// Each letter is a name.
fn phase_starts(letters: Str) -> List<PhaseStart> {
  letters.char_list().map(letter => PhaseStart { name: "{letter}", first_sample: 0, bytes: 0 })
}

test "names have to come in their order, as often as they're wanted" {
  (wanted, run, missing) = each<(Str, Str, Text?)>(
    ("", "", none),
    ("", "ab", none),
    ("abc", "abc", none),
    ("abc", "xaxbbcx", none),
    ("aba", "baba", none),
    ("abc", "", "a"),
    ("abc", "ab", "c"),
    ("abc", "ac", "b"),
    ("abc", "bac", "b"),
    ("aba", "aab", "a"),
    ("a", "A", "a"),
  )
  expect first_missing(phase_starts(wanted), phase_starts(run)) == missing
}
