import ./made_up { guide_alone, running_total }

// The guide of a run that processes these amounts between its samples.
fn guide_of(amounts: [u8]) -> List<Position> {
  bytes = running_total(amounts.map(amount => Size(amount)))
  guide_alone(bytes, bytes[bytes.size - 1])
}

fn cost_of(spans: [Span], ours: [Position], theirs: [Position]) -> F64 {
  var total = 0.0
  for at, span in spans {
    for partner in span.from..span.to { total += guides.distance(ours[at], theirs[partner]) }
  }

  total
}

// The textbook method, on a whole table. It gives infinity if there's no alignment.
fn plain_least_cost(ours: [Position], theirs: [Position], stretch: Int) -> F64 {
  var least = List.filled(ours.size + 1, List.filled(theirs.size + 1, F64.infinity()))
  least[0][0] = 0.0
  for row in 1..=ours.size {
    for column in 1..=theirs.size {
      for count in 1..=stretch {
        for (height, width) in [(count, 1), (1, count)] {
          if height > row or width > column { continue }
          block = List.filled(height, Span { from: column - width, to: column })
          cost = least[row - height][column - width] + cost_of(block, ours[row - height..], theirs)
          least[row][column] = min(least[row][column], cost)
        }
      }
    }
  }

  least[ours.size][theirs.size]
}

fn pairs_of(spans: List<Span>?) -> List<(Int, Int)> {
  (spans else panic("they align")).map(span => (span.from, span.to))
}

test "a run is matched with itself sample for sample" (amounts: List<u8>) {
  guide = guide_of(amounts)
  expect pairs_of(align(guide, guide, 3)) == List.filled_by(guide.size, at => (at, at + 1))
}

test "time is stretched where a run was slow, and only there" {
  quick = guide_of([9, 9, 9])
  slow = guide_of([8, 1, 1, 8, 9])
  expect pairs_of(align(quick, slow, 3)) == [(0, 1), (1, 4), (4, 5), (5, 6)]
  expect pairs_of(align(slow, quick, 3)) == [(0, 1), (1, 2), (1, 2), (1, 2), (2, 3), (3, 4)]
}

test "a longer pause is stretched evenly" {
  ours = guide_of(concat([[50], List.filled(60, u8(0)), [50]]))
  theirs = guide_of(concat([[51], List.filled(90, u8(0)), [50]]))
  for at, (from, _) in pairs_of(align(ours, theirs, 3)) { expect (from - at * 3 / 2).abs() <= 2 }
}

test "a run can be as long as the limit allows, and no longer" {
  expect pairs_of(align(guide_of([1]), guide_of([1; 5]), 3)) == [(0, 3), (3, 6)]
  expect align(guide_of([1]), guide_of([1; 6]), 3) is none
}

type SmallStretch = u8 where 1 <= it <= 5

test "the alignment is the cheapest there is" (a: List<u8>, b: List<u8>, stretch: SmallStretch) {
  (ours, theirs) = (guide_of(a), guide_of(b))
  least = plain_least_cost(ours, theirs, stretch)
  match align(ours, theirs, stretch) {
    some(spans) => expect (cost_of(spans, ours, theirs) - least).abs() < 1e-9
    none => expect least == F64.infinity()
  }
}

// A part of a test, which takes a different time in each run. With no bytes, it's a pause.
data Section { kilobytes: u8, our_samples: u8, their_samples: u8 }

fn guide_through(sections: [Section], length: fn(Section) -> Int) -> List<Position> {
  var bytes: List<Size> = [0], done = 0
  for section in sections {
    size = Int(section.kilobytes) * 1000
    for at in 0..length(section) { bytes.push(done + size * at / length(section)) }
    done += size
  }

  guide_alone(bytes, done)
}

test "long runs always align when their lengths allow it" (
  sections: [Section; 8],
  stretch: SmallStretch,
) {
  ours = guide_through(sections, section => section.our_samples)
  theirs = guide_through(sections, section => section.their_samples)
  fits = max(ours.size, theirs.size) <= stretch * min(ours.size, theirs.size)
  expect (align(ours, theirs, stretch) is not none) == fits
}

test "the corridor holds the only alignment that there is at the limit" {
  (size, stretch) = each((601, 1), (257, 2), (333, 3), (45, 20), (3, 255))
  short = guide_of(List.filled_by(size - 1, at => if at < size / 3 { u8(200) } else { 0 }))
  long = guide_of(List.filled(size * stretch - 1, u8(1)))
  expect pairs_of(align(short, long, u8(stretch)))
    == List.filled_by(size, at => (at * stretch, (at + 1) * stretch))
  expect pairs_of(align(long, short, u8(stretch)))
    == List.filled_by(long.size, at => (at / stretch, at / stretch + 1))
}

test "the corridor loses nothing on a test whose phases change speed" {
  sections = [
    Section { kilobytes: 10, our_samples: 200, their_samples: 90 },
    Section { kilobytes: 0, our_samples: 100, their_samples: 160 },
    Section { kilobytes: 90, our_samples: 80, their_samples: 230 },
    Section { kilobytes: 0, our_samples: 30, their_samples: 0 },
    Section { kilobytes: 40, our_samples: 250, their_samples: 120 },
  ]
  ours = guide_through(sections, section => section.our_samples)
  theirs = guide_through(sections, section => section.their_samples)
  spans = align(ours, theirs, 3) else panic("they align")
  expect (cost_of(spans, ours, theirs) - plain_least_cost(ours, theirs, 3)).abs() < 1e-9
}
