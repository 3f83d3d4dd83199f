// Dropping a barrier breaks it and frees its groups. How it ended is remembered for a while.

import cores
import tasks
import ./barrier {
  Barrier, Broken, Locks, Member, Timeout, lock_count, locks, expect_no_trace_of_groups, tree_of,
}
import ./tests/helpers { join_many }

with Locks = barrier.locks()

test "dropping a barrier wakes its waiters" {
  gate = Barrier.new()
  var ann = gate.join("ann"), bo = gate.join("bo")
  ann.arrive(1)
  waiter = ann
  _ = tasks.all(
    () => {
      _ = tasks.sleep(1s)
      tree_of(gate).close()
    },
    () => {
      var member = copy waiter
      expect member.wait() fails :closed
    },
  )

  _ = take gate
  expect bo.arrive(2) fails :closed
}

test "dropping a barrier doesn't take back a total or a reason that one member has been given" {
  gate = Barrier.new()
  var ann = gate.join("ann"), bo = gate.join("bo")
  bo.arrive(2)
  expect ann.arrive_and_wait(1) == 3
  reason = Broken.timed_out(Timeout { round: 1, latecomers: ["bo"] })
  expect ann.arrive_and_wait(1, 0s) fails Broken(told) and told == reason
  _ = take gate
  expect bo.wait() == 3
  expect bo.arrive(2) fails Broken(told) and told == reason
}

test "only the latest dropped barriers are remembered" {
  endings_per_lock = each(0, 1, 3)
  forgotten = 70
  with Locks = locks(endings_per_lock) {
    var members = List<Member>()
    for number in 0..forgotten + endings_per_lock * lock_count {
      gate = Barrier.new()
      members.push(gate.join("ann"))
      members[number].arrive(number)
    }

    for number, edit member in members {
      if number < forgotten {
        expect member.poll() fails :closed
      } else {
        expect member.poll() == number
      }

      expect member.arrive(1) fails :closed
    }
  }
}

test "a dropped barrier is forgotten after 16 more drops, if they all fall on its lock" {
  var members = List<Member>(), kept = List<Barrier>()
  for number in 0..17 {
    gate = Barrier.new()
    members.push(gate.join("ann"))
    members[number].arrive(5)
    for _ in 0..63 { kept.push(Barrier.new()) }
  }

  expect members[0].poll() fails Broken(told) and "{told}" == "the barrier was closed"
  for edit member in members[1..] { expect member.poll() == 5 }
}

test "dropping a barrier frees every group, even if it has shrunk or broken" {
  gate = Barrier.new(2)
  members = join_many(gate, each(3, 4, 200))
  if each(false, true) {
    for member in members { member.leave() }
    _ = gate.join("new")
  }

  if each(false, true) { gate.break_with("stop") }
  _ = take gate
  expect_no_trace_of_groups()
}

test "a timeout that races the dropping of its barrier leaves nothing behind" {
  gate = Barrier.new(2)
  var members = join_many(gate, 5)
  members[0].arrive(1)
  simulate(only: [], () => cores.each(2, thread => {
    if thread == 1 { return tree_of(gate).close() }
    var member = copy members[0]
    expect member.wait(0s) fails Broken(_)
  }))

  expect_no_trace_of_groups()
}

test "a dismissal that races the dropping of its barrier leaves nothing behind" {
  gate = Barrier.new(2, quorum: 1)
  var members = join_many(gate, 5)
  members[0].arrive(1)
  simulate(only: [], () => cores.each(2, thread => {
    if thread == 1 { return tree_of(gate).close() }
    var member = copy members[0]
    total = member.wait(0s) catch :closed { return }
    expect total == 1
  }))

  expect members[4].arrive(1) fails :closed
  expect_no_trace_of_groups()
}

test "a task that's stopped as it drops a barrier leaves nothing behind" {
  is_broken = each(false, true)
  simulate(
    only: [:task_panic],
    () => tasks.isolated(() => {
      gate = Barrier.new(2)
      _ = join_many(gate, 5)
      if is_broken { gate.break_with("stop") }
    }) catch tasks.StopReport(_) {},
  )

  for made in Locks.add_hub.calls { expect Locks.is_closed(made.args._lock, made.args.key) }
  if Locks.ensure_group.calls.size > 0 { expect_no_trace_of_groups() }
}
