// This shows that a run can get somewhere, so that its claims aren't true of nothing.

import ./barrier { Locks, locks }

with Locks = locks()

test "a run ends its round once a held-up report and a departure have come in" {
  var run = Run.new(Tree.open(2), 3)
  for name in ["ann", "bo", "cy"] { run.join(name) }
  expect run.arrive(0, 5) is none and run.arrive(2, 7) is none and run.arrive(2, 100) is none

  run.start_leaving(2)
  expect run.arrive(3, 0) is none
  run.finish_leaving(4)
  expect run.collect(1, 0) is none
  expect run.pass_up(0) == Map.of_pairs([(1, 5), (2, 0), (3, 7)])
  expect run.pass_up(0) is none and run.collect(1, 0) == 12

  run.catch_up(3)
  expect run.arrive(5, 1) is none
  expect run.arrive(6, 2) == Map.of_pairs([(1, 1), (3, 2)])
}
