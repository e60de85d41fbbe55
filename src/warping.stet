// Dynamic time warping. It sees only positions, and knows nothing of what a run used.
import ./guides { Position }

// How far time may be stretched: the most samples of one run that a single sample of the other may
// be matched with.
pub type StretchLimit = u8 where it >= 1

// Runs with up to this many samples between them are searched in full.
const full_search_size = 512

// How far the search may stray from a rough alignment, in that alignment's samples.
const corridor_radius = 16

// The indexes `from..to`, which leave out `to`.
pub data Span { from: Int, to: Int }

pub fn Span.size(self) -> Int { @to - @from }

// Adds `extra` indexes on each side, as far as a list of `size` items has them.
pub fn Span.widened(self, extra: Size, size: Size) -> Span {
  Span { from: max(@from - extra, 0), to: min(@to + extra, size) }
}

// An alignment gives each of our samples the span of their samples that it's matched with.
pub spec fn is_alignment(spans: [Span], our_size: Int, their_size: Int, stretch: Int) -> Bool {
  spans.size == our_size
    and spans.size > 0
    and spans[0].from == 0
    and spans[spans.size - 1].to == their_size
    and moves_forward(spans)
    and is_bounded(spans, stretch)
}

// No span is empty, and each begins where the last one ended, unless both are the same one sample.
pub spec fn moves_forward(spans: [Span]) -> Bool {
  (every span in spans { span.from < span.to }) and every at in 1..spans.size {
    spans[at].from == spans[at - 1].to
      or (spans[at] == spans[at - 1] and spans[at].to == spans[at].from + 1)
  }
}

// None of our samples has more than `stretch` partners, and nor has any of theirs.
pub spec fn is_bounded(spans: [Span], stretch: Int) -> Bool {
  (every span in spans { span.to - span.from <= stretch }) and every at in 0..spans.size {
    if 0 < stretch <= at { spans[at - stretch].to <= spans[at].from }
  }
}

// The same rules from their side, where `is_alignment` only implies them. Each of their samples has
// a partner, and none has two that are `stretch` or more apart.
pub proof fn their_samples_have_few_partners(
  spans: [Span],
  their_size: Int,
  stretch: StretchLimit,
) {
  require is_alignment(spans, spans.size, their_size, stretch)
  claim every partner in 0..their_size {
    any span in spans { span.from <= partner < span.to }
  }

  claim every first in 0..spans.size {
    every later in first..spans.size {
      spans[first].from <= spans[later].from
        and spans[first].to <= spans[later].to
        and (later - first < stretch or spans[first].to <= spans[later].from)
    }
  }
}

// Our samples before `our_first` are matched only with theirs before `their_first`, and the rest
// only with the rest.
pub spec fn is_cut_at(spans: [Span], our_first: Int, their_first: Int) -> Bool {
  every at, span in spans {
    if at < our_first { span.to <= their_first } else { their_first <= span.from }
  }
}

// It costs nothing to match each sample with the one at the same index.
pub spec fn are_alike(ours: [Position], theirs: [Position]) -> Bool {
  ours.size == theirs.size
    and every at in 0..ours.size { guides.distance(ours[at], theirs[at]) == 0.0 }
}

pub proof fn a_guide_is_like_itself(ours: [Position], theirs: [Position]) {
  claim if identical(ours, theirs) and guides.is_guide(ours) { are_alike(ours, theirs) }
}

pub spec fn is_one_to_one(spans: [Span]) -> Bool {
  every at, span in spans { span.from == at and span.to == at + 1 }
}

// Matches our next few samples with their next one, or our next one with their next few.
data Move { ours: StretchLimit, theirs: StretchLimit } where ours == 1 or theirs == 1

// Returns the alignment with the least total distance, of those in the corridor. There's none if
// one run has more than `stretch` times the other's samples.
pub fn align(ours: [Position], theirs: [Position], stretch: StretchLimit) -> List<Span>? {
  require ours.size > 0 and theirs.size > 0
  claim (result is none) == (ours.size > theirs.size * stretch or theirs.size > ours.size * stretch)
  claim if result is some(spans) { is_alignment(spans, ours.size, theirs.size, stretch) }
  claim if are_alike(ours, theirs) { result is some(spans) and is_one_to_one(spans) }

  if not can_align(ours.size, theirs.size, stretch) { return none }
  corridor = corridor_for(ours, theirs, stretch)
  follow(cheapest_moves(ours, theirs, corridor, stretch), corridor, theirs.size, stretch)
}

pub fn can_align(our_size: Size, their_size: Size, stretch: StretchLimit) -> Bool {
  our_size <= their_size * stretch and their_size <= our_size * stretch
}

// The samples of theirs that are worth trying for each of ours. Trying every pair would take hours
// on a long test, so it's first aligned at half the detail, and only pairs near that are tried.
fn corridor_for(ours: [Position], theirs: [Position], stretch: StretchLimit) -> List<Span> {
  claim result.size == ours.size
  claim if are_alike(ours, theirs) { holds_diagonal(result) }

  if ours.size + theirs.size <= full_search_size {
    return List.filled(ours.size, Span { from: 0, to: theirs.size })
  }

  rough = align(every_other(ours), every_other(theirs), stretch)
    else panic("halving both runs keeps them within the limit")
  List.filled_by(ours.size, at => {
    earlier = rough[max(at / 2 - corridor_radius, 0)]
    later = rough[min(at / 2 + corridor_radius, rough.size - 1)]
    Span { from: 2 * earlier.from, to: 2 * later.to }.widened(2 * corridor_radius, theirs.size)
  })
}

spec fn holds_diagonal(corridor: [Span]) -> Bool {
  every at, span in corridor { span.from <= at < span.to }
}

fn every_other(guide: [Position]) -> List<Position> {
  List.filled_by(guide.size.ceil_div(2), at => guide[2 * at])
}

// For each of our samples, and each of theirs in its part of the corridor, finds the first move of
// the cheapest way from that pair to the end of both runs.
fn cheapest_moves(
  ours: [Position],
  theirs: [Position],
  corridor: [Span],
  stretch: StretchLimit,
) -> List<List<Move>> {
  require corridor.size == ours.size
  claim result.size == ours.size
  claim every row in result {
    every move in row { move.ours <= stretch and move.theirs <= stretch }
  }

  spec is_free = are_alike(ours, theirs) and holds_diagonal(corridor)
  claim if is_free { moves_along_diagonal(result, corridor, 0) }

  var moves = List.filled(ours.size, List<Move>())
  var costs = List.filled(ours.size + 1, CostRow {})
  costs[ours.size] = CostRow { from: theirs.size, to_end: [0.0] }
  for row in reverse 0..ours.size {
    invariant every later in costs { later.is_never_negative() }
    invariant if is_free {
      costs[row].at(row) == 0.0 and moves_along_diagonal(moves, corridor, row)
    }

    Span { from, to } = corridor[row]
    var row_costs = CostRow { from }, row_moves = List<Move>()
    for column in from..to {
      invariant if is_free and column > row {
        row_costs.to_end[row - from] == 0.0 and row_moves[row - from] == Move { ours: 1, theirs: 1 }
      }

      (move, cost) = cheapest_move(ours[row..], theirs, column, costs[row..], stretch)
      row_moves.push(move)
      row_costs.to_end.push(cost)
    }

    moves[row] = row_moves
    costs[row] = row_costs

    // No move from an earlier row reaches this one, so its memory can go.
    if row + stretch < costs.size { costs[row + stretch] = CostRow {} }
  }

  moves
}

// From the row `first` on, two samples with the same index are matched with just each other.
spec fn moves_along_diagonal(moves: [List<Move>], corridor: [Span], first: Int) -> Bool {
  0 <= first and corridor.size == moves.size and every row in first..moves.size {
    moves[row].get(row - corridor[row].from) == Move { ours: 1, theirs: 1 }
  }
}

// The least cost to the end, from one of our samples and each of theirs starting at `from`.
data CostRow { from: Int = 0, to_end: List<F64> = [] }

// There's no way to the end from outside the corridor.
fn CostRow.at(self, column: Int) -> F64 { @to_end.get(column - @from) else F64.infinity() }

spec fn CostRow.is_never_negative(self) -> Bool {
  every cost in @to_end { not (cost < 0.0) }
}

// `ours` and `costs` both begin at the sample to move from.
fn cheapest_move(
  ours: [Position],
  theirs: [Position],
  column: Int,
  costs: [CostRow],
  stretch: StretchLimit,
) -> (Move, F64) {
  proved require every row in costs { row.is_never_negative() }
  require ours.size > 0 and costs.size > ours.size and 0 <= column < theirs.size
  claim result.0.ours <= stretch and result.0.theirs <= stretch

  // No move can beat one that costs nothing, and the first to be tried wins a tie.
  spec is_free = guides.distance(ours[0], theirs[column]) == 0.0 and costs[1].at(column + 1) == 0.0
  claim not (result.1 < 0.0)
  claim if is_free { result.0 == Move { ours: 1, theirs: 1 } and result.1 == 0.0 }

  var best = Move { ours: 1, theirs: 1 }, least = F64.infinity(), matched = 0.0
  for count in 1..=min(Int(stretch), ours.size) {
    invariant not (matched < 0.0) and not (least < 0.0)
    invariant if count == 1 { matched == 0.0 and least == F64.infinity() }
    invariant if is_free and count > 1 { best == Move { ours: 1, theirs: 1 } and least == 0.0 }

    matched += guides.distance(ours[count - 1], theirs[column])
    cost = matched + costs[count].at(column + 1)
    if cost < least { (best, least) = (Move { ours: u8(count), theirs: 1 }, cost) }
  }

  matched = 0.0
  for count in 1..=min(Int(stretch), theirs.size - column) {
    invariant not (matched < 0.0) and not (least < 0.0)
    invariant if is_free { best == Move { ours: 1, theirs: 1 } and least == 0.0 }

    matched += guides.distance(ours[0], theirs[column + count - 1])
    cost = matched + costs[1].at(column + count)
    if cost < least { (best, least) = (Move { ours: 1, theirs: u8(count) }, cost) }
  }

  (best, least)
}

// Makes the moves from the start of both runs to their end.
fn follow(
  moves: [List<Move>],
  corridor: [Span],
  their_size: Int,
  stretch: StretchLimit,
) -> List<Span> {
  require moves.size > 0
  proved require every row in moves {
    every move in row { move.ours <= stretch and move.theirs <= stretch }
  }

  claim is_alignment(result, moves.size, their_size, stretch)
  claim if moves_along_diagonal(moves, corridor, 0) { is_one_to_one(result) }

  var spans = List<Span>(), column = 0
  while spans.size != moves.size {
    invariant if spans.is_empty() {
      column == 0
    } else {
      is_alignment(spans, spans.size, column, stretch)
    }

    invariant every span in spans { span.to <= column }

    move = moves[spans.size][column - corridor[spans.size].from]
    spans.grow_by(move.ours, Span { from: column, to: column + move.theirs })
    column += move.theirs
  }

  if column != their_size {
    panic("the corridor always has a way to the end of both runs")
  }

  spans
}
