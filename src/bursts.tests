import ./made_up { running_total }

// Each phase begins at this count of bytes.
const start = 1000

fn steady(length: Size) -> List<Size> { List.filled(length, 10) }

test "a burst is over twice the pace, and takes up to three steps" {
  (edge, left_out) = each<(List<Size>, Size)>(
    ([20], 0),
    ([21], 21),
    ([0, 500], 500),
    ([500, 500, 500], 1500),
    ([500, 10, 500], 1010),
    ([10, 10, 10, 500], 0),
    (List.filled(6, 500), 0),
    ([0, 500, 0, 0, 0, 0, 0, 0, 0, 0, 500], 0),
  )
  end = start + 100 + edge.sum()
  expect without_bursts(running_total(edge + steady(10), start))
    == Bounds { from: start + left_out, to: end }
  expect without_bursts(running_total(steady(10) + edge.reversed(), start))
    == Bounds { from: start, to: end - left_out }
}

test "a burst counts if the runs agree better with it" {
  (their_steps, our_end, their_end) = each<(List<Size>, Size, Size)>(
    (steady(10) + [300, 200], 1600, 1600),
    (steady(9) + [510], 1600, 1600),
    (steady(10) + [400], 1100, 1100),
    (steady(12) + [500], 1100, 1120),
  )
  expect bounds(running_total(steady(10) + [500], start), running_total(their_steps, start))
    == (Bounds { from: start, to: our_end }, Bounds { from: start, to: their_end })
}

test "one at the start then counts in both runs too" {
  whole = Bounds { from: start, to: 1600 }
  expect bounds(running_total([500] + steady(10), start), running_total([510] + steady(9), start))
    == (whole, whole)
}

test "bursts at opposite ends don't stand for each other" {
  expect bounds(running_total([500] + steady(10), start), running_total(steady(10) + [500], start))
    == (Bounds { from: 1500, to: 1600 }, Bounds { from: start, to: 1100 })
}
