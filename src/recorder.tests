import exec { FakeExec }
import unix { FakeMachine, FakeProcess, ProcessInfo }

test "listing the orphans is tried again after a pause, but not after an error"
    with Exec = FakeExec.new() {
  answer = each<Exec.adopted>(:ok([7]), :failed(:denied))
  Exec.adopted.answer_next(:failed(:busy))
  Exec.adopted.answer_next(answer)
  expect adopted() == answer
}

test "a listed id isn't the test's if it has gone, or a stranger has taken it"
    with Process = FakeProcess.new(), Machine = FakeMachine.new() {
  for (pid, parent) in [(20, 10), (30, 5)] {
    Machine.processes[pid] = ProcessInfo { name: "soak", parent, memory: none, start_time: 77 }
  }

  (orphans, known) = (Set.of([10]), Map.of_pairs([(10, Leftover.orphan(10))]))
  expect identify(10, orphans, known) == :orphan(10)
  expect identify(20, orphans, known) == :descendant(20, 77)
  expect identify(each(30, 40), orphans, known) is none
}
