import ./made_up { guide_alone, running_total }

test "work is the share of the run's own bytes" {
  expect guide_alone([0, 10, 30], 40).map(position => position.work) == [0.0, 0.25, 0.75]
}

test "the samples of a pause are spread evenly through it, even with a trickle of bytes" {
  trickle: Size = each(0, 1)
  guide = guide_alone([0, 50_000, 50_000, 50_000 + trickle, 50_000 + trickle, 100_000], 100_000)
  expect guide.map(position => position.work) == [0.0, 0.5, 0.5, 0.5, 0.5, 1.0]
  expect guide.map(position => position.pause) == [0.0, 0.0, 0.25, 0.5, 0.75, 0.0]
}

test "a test that processes no bytes is one long pause" {
  expect guide_alone([0, 0], 0) == [Position { work: 0.0 }, Position { work: 0.0, pause: 0.5 }]
}

test "a gap is only what the timing of samples can't explain" {
  steady = guide_alone([0, 1, 2, 3, 4, 5, 6, 7], 8)
  expect gap(steady, 1, steady, 3) == 0.0
  expect gap(steady, 1, steady, 5) == 0.25 and gap(steady, 5, steady, 1) == 0.25

  // A burst falls just before a sample in one run, and just after it in the other.
  expect gap(guide_alone([0, 8, 8], 8), 1, guide_alone([0, 0, 8], 8), 1) == 0.0
}

fn course_with(steps: [Size]) -> Course {
  bytes = running_total(steps)
  Course { bytes, total_bytes: bytes[steps.size], trickle: 10 }
}

test "a line is part of a pause if 30 samples around it average no more than a trickle" {
  (line, is_trickle) = each<(Size, Bool)>((300, true), (301, false))
  before = List.filled(each(0, 15, 40), Size(0))
  marked = course_with(before + [line] + List.filled(40, Size(0))).trickling_steps()
  expect marked == List.filled(before.size, true) + [is_trickle] + List.filled(40, true)
}

test "a pause takes in just one step of the slow work beside it" {
  expect course_with([11, 11, 0, 0, 0, 11, 11]).trickling_steps()
    == [false, true, true, true, true, true, false]
}

test "work that either run did in a pause is part of a pause in both" {
  (slow, quick) = (course_with([50, 10, 10, 10, 10, 50]), course_with([50, 20, 20, 50]))
  in_slow: List<Bool> = [false, true, true, true, true, false]
  in_quick: List<Bool> = [false, true, true, false]
  expect paused_steps(quick, slow) == (in_quick, in_slow)
  expect paused_steps(slow, quick) == (in_slow, in_quick)
}
