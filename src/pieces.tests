import ./made_up { Phase, run_of }

fn pairs_of(ours: [Phase], theirs: [Phase]) -> List<(Int, Int)> {
  align(run_of(ours).progress(), run_of(theirs).progress(), 3).map(span => (span.from, span.to))
}

fn quiet(name: Str, seconds: Size) -> Phase { Phase { name, seconds, megabytes: 0 } }

fn one_to_one(size: Size) -> List<(Int, Int)> { List.filled_by(size, at => (at, at + 1)) }

test "each phase goes by shares of its own bytes" {
  (load, save) = (Phase { name: "load", seconds: 50 }, Phase { name: "save", seconds: 50 })
  expect pairs_of([Phase { ..load, megabytes: 80 }, Phase { ..save, megabytes: 120 }], [load, save])
    == one_to_one(100)
}

test "a pause ends with its phase" {
  expect pairs_of([quiet("a", 4), quiet("b", 12)], [quiet("a", 12), quiet("b", 12)])
    == [(0, 3), (3, 6), (6, 9), (9, 12)] + one_to_one(24)[12..]
}

test "what's a trickle goes by the whole run" {
  (load_megabytes, is_trickle) = each((100, false), (1_000_000, true))
  load = Phase { name: "load", seconds: 10, megabytes: load_megabytes }
  (first, second) =
    (Phase { name: "log", seconds: 10, megabytes: 1 }, Phase { seconds: 20, megabytes: 1 })
  swapped = [load, Phase { ..first, seconds: 20 }, Phase { ..second, seconds: 10 }]
  expect (pairs_of([load, first, second], swapped) == one_to_one(40)) == is_trickle
}

test "the first phase that's too many times as long in either run is named" {
  (short, long) =
    ([quiet("a", 6), quiet("b", 2), quiet("c", 2)], [quiet("a", 2), quiet("b", 7), quiet("c", 7)])
  expect pairs_of(short, long) fails Misfit { name: "b" }
  expect pairs_of(long, short) fails Misfit { name: "b" }
  expect pairs_of([Phase { seconds: 6 }, quiet("a", 9)], [quiet("a", 9)]) fails Misfit {
    name: "start",
  }
}
