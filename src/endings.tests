import ./made_up { Phase, run_of }

const busy = Phase { seconds: 1000 }
const quiet = Phase { seconds: 30, megabytes: 0 }

fn cuts_short(ours: [Phase], theirs: [Phase]) -> Bool {
  is_cut_short(run_of(ours).progress(), run_of(theirs).progress(), Tolerances {})
}

test "a quiet ending may be quicker, but not missing" {
  expect not cuts_short([busy, Phase { ..quiet, seconds: 10 }], [busy, quiet])
  expect cuts_short([busy], [busy, quiet])
}

test "that holds whatever the phases are named" {
  expect cuts_short(
    [Phase("a", 20), Phase("b", 200)],
    [Phase("x", 20), Phase("b", 200), Phase("c", 100, 0)],
  )
}

test "a run with another interval or far fewer bytes has no say" {
  theirs = run_of([busy, quiet]).progress()
  expect not is_cut_short(
    run_of([busy]).progress(),
    Progress { ..theirs, interval_ms: 500 },
    Tolerances {},
  )
  expect not cuts_short([busy], [Phase { ..busy, megabytes: 94 }, quiet])
}
