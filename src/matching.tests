import ./made_up { Phase, run_of }

fn line_up_phases(
  ours: [Phase],
  theirs: [Phase],
  allowed: Tolerances = Tolerances {},
) -> List<Span> {
  line_up(run_of(ours).progress(), run_of(theirs).progress(), allowed)
}

test "samples meet at the same work, when one phase is quicker and the other slower" {
  spans = line_up_phases(
    [Phase { seconds: 50 }, Phase { seconds: 200 }],
    [Phase { seconds: 100 }, Phase { seconds: 100 }],
  )

  // The cheapest alignment rounds the corner between the phases by a sample.
  for at, span in spans {
    same_work = if at <= 50 { 2 * at } else { 100 + (at - 50) / 2 }
    expect (span.from - same_work).abs() <= 1
  }
}

test "runs that were sampled at different rates aren't compared" {
  progress = run_of([Phase { seconds: 10 }]).progress()
  expect line_up(
    progress,
    Progress { ..progress, interval_ms: 500 },
    Tolerances {},
  ) fails :other_interval
}

test "a whole test isn't compared with part of one" {
  whole = [Phase { seconds: 100 }]
  expect line_up_phases(whole, [Phase { seconds: 100, megabytes: 95 }]).size == 100
  expect line_up_phases(whole, [Phase { seconds: 100, megabytes: 94 }]) fails :more_work
}

test "a run that's too slow overall isn't compared" {
  expect line_up_phases([Phase { seconds: 31 }], [Phase { seconds: 10 }]) fails :too_stretched
}

test "nor is one whose phases need too much stretching, though its length is the same" {
  ours = [Phase { seconds: 20 }, Phase { seconds: 200 }]
  theirs = [Phase { seconds: 200 }, Phase { seconds: 20 }]
  expect line_up_phases(ours, theirs) fails :drifted
  expect line_up_phases(ours, theirs, Tolerances { stretch: 10 }).size == 220
}

test "a short stall is absorbed" {
  stalled = [Phase { seconds: 300 }, Phase { seconds: 30, megabytes: 0 }, Phase { seconds: 300 }]
  expect line_up_phases(stalled, [Phase { seconds: 600, megabytes: 200 }]).size == 630
}

test "a quiet ending may be quicker, but not missing" {
  (busy, quiet) = (Phase { seconds: 1000 }, Phase { seconds: 30, megabytes: 0 })
  expect line_up_phases([busy, Phase { ..quiet, seconds: 10 }], [busy, quiet]).size == 1010
  expect line_up_phases([busy], [busy, quiet]) fails :ended_sooner
}

fn busy(name: Str, seconds: Size, megabytes: Size = 100) -> Phase {
  Phase { name, seconds, megabytes }
}

test "an accepted run without phases is lined up as if ours had none" {
  theirs = [Phase { seconds: 30 }, Phase { seconds: 40, megabytes: 0 }]
  unnamed = [Phase { seconds: 50 }, Phase { seconds: 20, megabytes: 0 }]
  expect line_up_phases([busy("a", 50), busy("b", 5, 0), busy("c", 15, 0)], theirs)
    == line_up_phases(unnamed, theirs)
}

test "the reasons that concern phases come after all others but drift" {
  (theirs, reason) = each<(List<Phase>, Mismatch)>(
    ([busy("x", 20, 50), busy("b", 200)], :more_work),
    ([busy("x", 20), busy("b", 200), busy("c", 100, 0)], :ended_sooner),
    ([busy("x", 200), busy("b", 500)], :too_stretched),
    ([busy("a", 200), busy("b", 501)], :too_stretched),
    ([busy("x", 200), busy("b", 20)], :other_phases),
    ([busy("a", 220, 200)], :other_phases),
    ([busy("a", 200), busy("b", 20)], :phase_too_stretched("a")),
    ([busy("a", 20, 50), busy("b", 200, 150)], :drifted),
  )
  expect line_up_phases([busy("a", 20), busy("b", 200)], theirs) fails found and found == reason
}

test "drift goes by the whole run's bytes, and not by a phase's" {
  (slow, quick) = (Phase { seconds: 200, megabytes: 1 }, Phase { seconds: 20, megabytes: 1 })
  ours = [busy("index", 200, 1), quick, busy("save", 100)]
  expect line_up_phases(ours, [busy("index", 20, 1), slow, busy("save", 100)]).size == 320
}
