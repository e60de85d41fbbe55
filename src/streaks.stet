// Finds streaks, which are unbroken spans of samples that have something in common.
import ./warping { Span }

// Returns the longest possible spans of marked samples, in order.
pub fn find(marked: [Bool]) -> List<Span> {
  claim every span in result { is_whole_streak(marked, span) }
  claim every at, is_marked in marked {
    if is_marked {
      any span in result { span.from <= at < span.to }
    }
  }

  var found = List<Span>(), start = 0
  for at, is_marked in marked {
    invariant every index in start..at { marked[index] }
    invariant start == 0 or not marked[start - 1] or (start == at and marked.get(at) != true)
    invariant start == at or marked.get(at) == true
    invariant every index in 0..start {
      if marked[index] {
        any span in found { span.from <= index < span.to }
      }
    }

    if is_marked and marked.get(at + 1) == true { continue }
    if is_marked { found.push(Span { from: start, to: at + 1 }) }
    start = at + 1
  }

  found
}

// Every sample in the span is marked, and neither of those beside it is.
pub spec fn is_whole_streak(marked: [Bool], span: Span) -> Bool {
  0 <= span.from < span.to <= marked.size
    and (every at in span.from..span.to { marked[at] })
    and (span.from == 0 or not marked[span.from - 1])
    and (span.to == marked.size or not marked[span.to])
}

expect find([]).is_empty()
expect find([true, true, false, false, true]) == [Span { from: 0, to: 2 }, Span { from: 4, to: 5 }]
