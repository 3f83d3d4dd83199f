// This shows that a run can get somewhere, so that its claims aren't true of nothing.

import ./barrier { Locks, locks }

with Locks = locks()

test "a run ends its round once a held-up report and a departure have come in" {
  var run = Run.new(Tree.open(2), 3)
  for name in ["ann", "bo", "cy"] { run.join(name) }
  expect run.arrive(0, 5) is none and run.arrive(2, 7) is none and run.arrive(2, 100) is none

  run.start_leaving(2)
  expect run.arrive(3, none) is none
  run.finish_leaving(4)
  expect run.collect(1, 0) is none
  expect run.pass_up(0) == Map.of_pairs([(1, 5), (2, none), (3, 7)])
  expect run.pass_up(0) is none and run.collect(1, 0) == 12

  run.catch_up(3)
  expect run.arrive(5, 1) is none
  expect run.arrive(6, 2) == Map.of_pairs([(1, 1), (3, 2)])
}

test "a run dismisses a latecomer once its quorum is met, and takes no number from it" {
  var run = Run.new(Tree.open(2, quorum: 2), 1)
  for name in ["ann", "bo", "cy"] { run.join(name) }
  expect run.arrive(0, 5) is none and run.arrive(2, 7) is none and run.pass_up(0) is none

  run.start_headcount()
  run.count_next_group(0)
  run.start_dismissing(1)
  run.take_cutoff(0)
  expect run.timeouts.cutoffs.is_empty()
  run.count_next_group(1)
  run.start_dismissing(2)
  run.take_cutoff(0)
  run.cut_off(0, root)
  for ticket in 0..3 { run.find_latecomer(ticket) }
  expect run.timeouts.latecomers == [Latecomer { id: 2, round: 0 }]

  expect run.arrive(1, 100) is none
  run.dismiss(0)
  expect run.arrive(4, none) == Map.of_pairs([(1, 5), (2, none), (3, 7)])
  expect run.counters.hub.board.last.dismissed_names() == ["bo"]
}

test "a run's round waits for a successor, whose seat is kept until the old member has been heard" {
  var run = Run.new(Tree.open(2), 1)
  for name in ["ann", "bo"] { run.join(name) }
  expect run.arrive(0, 5) is none

  run.start_replacing(2, "cy")
  expect not run.is_in_hand(3) and run.arrive(2, none) is none
  run.finish_leaving(4)
  expect run.arrive(1, 100) is none
  expect run.arrive(3, 7) == Map.of_pairs([(1, 5), (2, none), (3, 7)])
}
