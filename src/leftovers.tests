import unix { FakeMachine, FakeProcess, ProcessInfo }

test "a listed id isn't the test's if it has gone, or a stranger has taken it"
    with Process = FakeProcess.new(), Machine = FakeMachine.new() {
  for (pid, parent) in [(20, 10), (30, 5)] {
    Machine.processes[pid] = ProcessInfo { name: "soak", parent, memory: none, start_time: 77 }
  }

  (orphans, known) = (Set.of([10]), Map.of_pairs([(10, Leftover.orphan(10))]))
  expect identify(10, orphans, known) == :orphan(10)
  expect identify(20, orphans, known) == :descendant(20, 77)
  expect identify(each(30, 40), orphans, known) is none
}
