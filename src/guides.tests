test "work is the share of the run's own bytes" {
  expect positions([0, 10, 30], 40).map(position => position.work) == [0.0, 0.25, 0.75]
}

test "the samples of a pause are spread evenly through it, even with a trickle of bytes" {
  trickle: Size = each(0, 1)
  guide = positions([0, 50_000, 50_000, 50_000 + trickle, 50_000 + trickle, 100_000], 100_000)
  expect guide.map(position => position.work) == [0.0, 0.5, 0.5, 0.5, 0.5, 1.0]
  expect guide.map(position => position.pause) == [0.0, 0.0, 0.25, 0.5, 0.75, 0.0]
}

test "a test that processes no bytes is one long pause" {
  expect positions([0, 0], 0) == [Position { work: 0.0 }, Position { work: 0.0, pause: 0.5 }]
}

test "a gap is only what the timing of samples can't explain" {
  steady = positions([0, 1, 2, 3, 4, 5, 6, 7], 8)
  expect gap(steady, 1, steady, 3) == 0.0
  expect gap(steady, 1, steady, 5) == 0.25 and gap(steady, 5, steady, 1) == 0.25

  // A burst falls just before a sample in one run, and just after it in the other.
  expect gap(positions([0, 8, 8], 8), 1, positions([0, 0, 8], 8), 1) == 0.0
}
