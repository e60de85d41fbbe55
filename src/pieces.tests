import ./made_up { Phase, run_of }
import ./runs { PhaseStart }

fn aligned(ours: [Phase], theirs: [Phase]) -> List<(Int, Int)> {
  align(run_of(ours).progress(), run_of(theirs).progress(), 3).map(span => (span.from, span.to))
}

fn one_to_one(size: Size) -> List<(Int, Int)> { List.filled_by(size, at => (at, at + 1)) }

test "each phase goes by shares of its own bytes" {
  (load, save) = (Phase("load", 50), Phase("save", 50))
  expect aligned([Phase { ..load, megabytes: 80 }, Phase { ..save, megabytes: 120 }], [load, save])
    == one_to_one(100)
}

test "a pause ends with its phase" {
  expect aligned([Phase("a", 4, 0), Phase("b", 12, 0)], [Phase("a", 12, 0), Phase("b", 12, 0)])
    == [(0, 3), (3, 6), (6, 9), (9, 12)] + one_to_one(24)[12..]
}

test "what's a trickle goes by the whole run" {
  (load_megabytes, is_trickle) = each((100, false), (1_000_000, true))
  load = Phase("load", 10, load_megabytes)
  (first, second) = (Phase("log", 10, 1), Phase { seconds: 20, megabytes: 1 })
  swapped = [load, Phase { ..first, seconds: 20 }, Phase { ..second, seconds: 10 }]
  expect (aligned([load, first, second], swapped) == one_to_one(40)) == is_trickle
}

test "the first phase that's too many times as long in either run is named" {
  (short, long) = (
    [Phase("a", 6, 0), Phase("b", 2, 0), Phase("c", 2, 0)],
    [Phase("a", 2, 0), Phase("b", 7, 0), Phase("c", 7, 0)],
  )
  expect aligned(short, long) fails Misfit { name: "b" }
  expect aligned(long, short) fails Misfit { name: "b" }
  expect aligned([Phase { seconds: 6 }, Phase("a", 9, 0)], [Phase("a", 9, 0)]) fails Misfit {
    name: "start",
  }
}

// A run whose phases have these lengths. The first is "start", and the others are named by number.
fn with_lengths(lengths: [Size]) -> Progress {
  run_of(List.filled_by(lengths.size, number => Phase {
    name: if number == 0 { none } else { "{number}" },
    seconds: lengths[number],
    megabytes: number % 3,
  })).progress()
}

test "a brief phase that doesn't fit joins the next, or the one before if it's the last" {
  (ours, theirs, cuts) = each<(List<Size>, List<Size>, List<Int>)>(
    ([1, 0, 3, 9], [1, 0, 1, 9], [0, 1, 2, 3, 4]),
    ([1, 1, 9], [1, 0, 9], [0, 1, 3]),
    ([1, 5, 9], [1, 1, 9], [0, 1, 3]),
    ([1, 0, 9], [0, 1, 9], [0, 2, 3]),
    ([1, 0, 1, 9], [0, 0, 0, 9], [0, 4]),
    ([1, 9, 1], [1, 9, 0], [0, 1, 3]),
    ([1, 9, 0, 1, 1], [1, 9, 0, 0, 0], [0, 1, 5]),
    ([1, 9, 3, 1], [1, 9, 1, 0], [0, 1, 4]),
  )
  expect choose_cuts(with_lengths(ours), with_lengths(theirs), 3) == cuts
  expect choose_cuts(with_lengths(theirs), with_lengths(ours), 3) == cuts
}

test "joined phases are tried whole, under the name of the one that took the others in" {
  (ours, theirs, name) = each<(List<Size>, List<Size>, Text)>(
    ([9, 6, 9], [9, 1, 9], "1"),
    ([9, 1, 9, 9], [9, 0, 3, 9], "2"),
    ([9, 3, 3, 9], [9, 0, 0, 9], "2"),
    ([9, 9, 1], [9, 3, 0], "1"),
    ([9, 1, 8, 1, 1], [9, 0, 3, 0, 0], "2"),
  )
  expect choose_cuts(with_lengths(ours), with_lengths(theirs), 3) fails misfit
    and misfit.name == name
}

test "joined phases share their bytes and their pauses" {
  (load, rest) = (Phase("load", 16, 16), Phase("rest", 16, 0))
  mount = Phase("mount", 4, 4)
  whole = Phase { ..load, seconds: 20, megabytes: 20 }
  expect aligned(
    [mount, load, rest, Phase("done", 4, 0)],
    [Phase("mount", 0, 0), whole, Phase("rest", 20, 0), Phase("done", 0, 0)],
  ) == one_to_one(40)
}

data PlainPiece { name: Text, ours: Int, theirs: Int }

// The rule for joining, done slowly: after each join, it starts again from the first phase.
fn plain_pieces(take left: List<PlainPiece>, stretch: Int) -> List<PlainPiece> {
  while left.find_where(it => it.ours > stretch * it.theirs or it.theirs > stretch * it.ours)
      is some(at) {
    piece = left.remove(at)
    if piece.ours > 5 or piece.theirs > 5 { fail Misfit { name: piece.name } }
    edit joined = left[min(at, left.size - 1)]
    joined.ours += piece.ours
    joined.theirs += piece.theirs
  }

  left
}

type Length = Int where 0 <= it <= 7
type SmallStretch = u8 where 1 <= it <= 4

// Returns the number of the piece that each sample is in.
fn piece_numbers(lengths: [Int]) -> List<Int> {
  var numbers = List<Int>()
  for number, length in lengths { numbers.grow_by(length, number) }
  numbers
}

test "samples are matched within the pieces that the plain rule gives" (
  lengths: [(Length, Length); 6],
  stretch: SmallStretch,
) {
  (our_size, their_size) = (lengths.sum(pair => Int(pair.0)), lengths.sum(pair => Int(pair.1)))
  if our_size == 0 or not warping.can_align(our_size, their_size, stretch) { return }
  ours = with_lengths(lengths.map(pair => Size(pair.0)))
  theirs = with_lengths(lengths.map(pair => Size(pair.1)))
  unjoined = List.filled_by(lengths.size, at => PlainPiece {
    name: if at == 0 { "start" } else { "{at}" },
    ours: lengths[at].0,
    theirs: lengths[at].1,
  })

  expected = plain_pieces(unjoined, stretch) catch misfit {
    expect align(ours, theirs, stretch) fails found and found == misfit
    return
  }

  cuts = choose_cuts(ours, theirs, stretch)
  expect List.filled_by(cuts.size - 1, at => Int(Part(ours, cuts[at], cuts[at + 1]).bytes.size))
    == expected.map(piece => piece.ours)

  our_pieces = piece_numbers(expected.map(piece => piece.ours))
  their_pieces = piece_numbers(expected.map(piece => piece.theirs))
  for at, span in align(ours, theirs, stretch) {
    expect their_pieces[span.from..span.to].all(piece => piece == our_pieces[at])
  }
}

type HalfLength = Int where 10 <= it <= 25
type SurplusPercent = Int where 0 <= it <= 20
type BurstPercent = Int where 0 <= it <= 30

// How one run of a test happened to go. It has a slow phase between two bursts of 2 GB.
data Timing {
  halves: [HalfLength; 2],  // how many samples each half of the slow bytes took
  surplus: SurplusPercent,  // how many more of those there were than usual
  before: Burst,
  after: Burst,
}

// A name is noticed during a burst, and samples may be taken in it too. Each of those comes a share
// of the burst later than the last.
data Burst { early_sample: BurstPercent?, name: BurstPercent, late_sample: BurstPercent? }

// Returns the count of bytes once the burst is over.
fn add_burst(
  edit bytes: List<Size>,
  edit starts: List<PhaseStart>,
  burst: Burst,
  from: Size,
) -> Size {
  var done = from
  if burst.early_sample is some(percent) {
    done += percent * 20_000_000
    bytes.push(done)
  }

  done += burst.name * 20_000_000
  starts.push(PhaseStart { name: "{starts.size}", first_sample: bytes.size, bytes: done })
  if burst.late_sample is some(percent) { bytes.push(done + percent * 20_000_000) }
  from + 2_000_000_000
}

// Also returns how far through the slow bytes each sample is.
fn timed(timing: Timing) -> (Progress, List<F64>) {
  var bytes: List<Size> = [0], starts = List<PhaseStart>(), shares = List<F64>()
  from = add_burst(edit bytes, edit starts, timing.before, 0)
  half_bytes = 100_000 * (100 + timing.surplus)
  shares.grow_to(bytes.size, 0.0)
  for half, length in timing.halves {
    for at in 0..length {
      done = half * half_bytes + half_bytes * at / length
      bytes.push(from + done)
      shares.push(F64(done) / F64(2 * half_bytes))
    }
  }

  total_bytes = add_burst(edit bytes, edit starts, timing.after, from + 2 * half_bytes)
  shares.grow_to(bytes.size, 1.0)
  (Progress { interval_ms: 1000, bytes, total_bytes, phases: starts }, shares)
}

test "slow samples meet at the same work, however the bursts around them were caught" (
  our_timing: Timing,
  their_timing: Timing,
) {
  ((ours, our_shares), (theirs, their_shares)) = (timed(our_timing), timed(their_timing))
  for at, span in align(ours, theirs, 3) {
    // A sample takes up to a twentieth of the slow bytes.
    nearby = span.widened(1, their_shares.size)
    expect their_shares[nearby.from..nearby.to].any(share => (share - our_shares[at]).abs() < 0.06)
  }
}
