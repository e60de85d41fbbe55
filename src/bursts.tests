// A phase's counts, if it begins at 1,000 bytes and takes these steps.
fn counts_of(steps: [Size]) -> List<Size> {
  var counts: List<Size> = [1000]
  for step in steps { counts.push(counts[counts.size - 1] + step) }
  counts
}

fn steady(length: Size) -> List<Size> { List.filled(length, 10) }

test "a burst is over twice the pace, and takes up to three steps" {
  (edge, left_out) = each<(List<Size>, Size)>(
    ([20], 0),
    ([21], 21),
    ([0, 500], 500),
    ([500, 500, 500], 1500),
    ([500, 10, 500], 1010),
    ([10, 10, 10, 500], 0),
    (List.filled(6, 500), 0),
    ([0, 500, 0, 0, 0, 0, 0, 0, 0, 0, 500], 0),
  )
  end = 1100 + edge.sum()
  expect without_bursts(counts_of(edge + steady(10))) == Bounds { from: 1000 + left_out, to: end }
  expect without_bursts(counts_of(steady(10) + edge.reversed()))
    == Bounds { from: 1000, to: end - left_out }
}

test "a burst counts if the runs agree better with it" {
  (their_steps, to) = each<(List<Size>, Size)>(
    (steady(10) + [300, 200], 1600),
    (steady(9) + [510], 1600),
    (steady(10) + [400], 1100),
    (steady(12) + [500], 1100),
  )
  expect bounds(counts_of(steady(10) + [500]), counts_of(their_steps)) == Bounds { from: 1000, to }
}

test "bursts at opposite ends don't stand for each other" {
  expect bounds(counts_of([500] + steady(10)), counts_of(steady(10) + [500]))
    == Bounds { from: 1500, to: 1600 }
}
