import json

const saved = """
  \{"command":["soak"],"started":"2027-01-09T08:00:00Z","interval_ms":1000,"ending":\{"exited":0},
  "total_bytes":90,"samples":[
  \{"elapsed_ms":5,"bytes":10,"usage":\{"memory_kib":800,"threads":1,"descriptors":3}},
  \{"elapsed_ms":1005,"bytes":70,"usage":\{"memory_kib":900,"threads":2,"descriptors":4}}]}
  """

test "a saved run is read" {
  run = json.decode_saved<Run>(saved)
  expect run.succeeded() and run.ended_ms is none and run.phases.is_empty()
  expect Resource.all.map(resource => run.samples[1].usage.amount(resource)) == [900, 2, 4]
}

test "a run that couldn't have been recorded is refused" {
  (good, bad) = each(
    (`"bytes":70`, `"bytes":9`),
    (`"total_bytes":90`, `"total_bytes":69`),
    (`"elapsed_ms":1005`, `"elapsed_ms":4`),
    (`"threads":2`, `"threads":-2`),
    (`"interval_ms":1000`, `"interval_ms":0`),
    (`"total_bytes":90`, `"total_bytes":90,"ended_ms":1004`),
  )
  expect json.try_decode<Run>(saved.replace(good, bad)) is none
}

test "a run with no samples is refused" {
  (head, _) = saved.cut_text(`"samples"`)
  expect json.try_decode<Run>(head + `"samples":[]}`) is none
}

// The saved run has samples at 10 and 70 of its 90 bytes.
fn saved_with(phases: [(Int, Int)]) -> Text {
  listed = phases.map(((first_sample, bytes)) => {
    `{"name":"load","first_sample":` + "{first_sample},\"bytes\":{bytes}}"
  })

  saved.replace(`"samples"`, `"phases":[` + listed.join(",") + `],"samples"`)
}

test "phases may lie anywhere between their samples, and may be empty" {
  phases = [(0, 0), (0, 10), (1, 10), (1, 10), (1, 70), (2, 70), (2, 90)]
  run = json.decode_saved<Run>(saved_with(phases))
  expect run.phases.map(phase => (Int(phase.first_sample), Int(phase.bytes))) == phases
}

test "a run whose phases are out of order is refused" {
  phases = each<List<(Int, Int)>>(
    [(2, 70), (1, 70)],
    [(1, 30), (1, 29)],
    [(-1, 0)],
    [(3, 90)],
    [(0, 11)],
    [(1, 9)],
    [(1, 71)],
    [(2, 69)],
    [(2, 91)],
  )
  expect json.try_decode<Run>(saved_with(phases)) is none
}
