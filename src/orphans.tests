import exec { FakeExec }

test "listing the orphans is tried again after a pause, but not after an error"
    with Exec = FakeExec.new() {
  answer = each<Exec.adopted>(:ok([7]), :failed(:denied))
  Exec.adopted.answer_next(:failed(:busy))
  Exec.adopted.answer_next(answer)
  expect adopted() == answer
}
