// Calls meet a dismissal that's partway through: one that has sealed its round, or been abandoned.

import cores
import sim
import tasks
import ./barrier {
  Barrier, Canceled, Locks, Misuse, RoundReport, lock_count, expect_no_trace_of_groups, id_of,
  position_of, tree_of,
}
import ./tests/helpers { join_many, members_with_lanes }

with Locks = barrier.locks()

test "one who joins a sealed round is answered like any dismissed member" {
  gate = Barrier.new(quorum: 1)
  var members = join_many(gate, 3)
  for edit member in members[..2] { member.arrive(1) }
  Locks.start_dismissing(tree_of(gate).root_lock, tree_of(gate).key, 0)
  Locks.finish_batch(tree_of(gate).root_lock, tree_of(gate).key, 0, number: 0)
  var newcomer = if each(false, true) { gate.join("new") } else { members[1].replace("new") }
  expect newcomer.round() == 0 and newcomer.arrive(100) fails :dismissed(0)
  expect newcomer.poll() fails :not_arrived and newcomer.replace("newer") fails :dismissed(0)
  expect gate.roll_call().members.all(member => member.name != "new")

  expect members[0].wait_for_report(0s)
    == RoundReport { round: 0, total: 2, count: 2, dismissed: ["m2", "new"] }
  expect newcomer.arrive(100) fails :dismissed(0)
  newcomer.leave()
  expect newcomer.arrive(100) fails :has_left
}

// Leaves a barrier as a stopped timeout leaves one that's too large for its cleanup to finish.
fn abandon_dismissal(gate: Barrier) {
  round = gate.roll_call().round
  Locks.start_dismissing(tree_of(gate).root_lock, tree_of(gate).key, round)
  tree_of(gate).abandon(round)
}

test "sleepers take over a dismissal at once, even if one that does so is stopped in its turn" {
  sim.set_max_delay(0ms)
  gate = Barrier.new(2, quorum: 1)
  count = each(4, 10)
  var members = members_with_lanes(gate, count)
  late = [members.remove(count - 1), members.remove(0)]
  for edit member in members { member.arrive(1) }
  dismissed = ["m0", "m{count - 1}"]
  start = Clock.monotonic()
  _ = simulate(
    only: [:task_panic],
    () => tasks.all(
      () => {
        _ = tasks.sleep(1ms)
        abandon_dismissal(gate)
      },
      () => tasks.each_index(
        members.size,
        number => tasks.isolated(() => {
          var member = copy members[number]
          expect member.wait_for_report()
            == RoundReport { round: 1, total: count - 2, count: count - 2, dismissed }
          expect Clock.monotonic() - start == 1ms
        }) catch tasks.StopReport(_) {},
      ),
    ),
  )

  for member in late { expect member.replace("new") fails Misuse.dismissed(1) }
}

test "calls that race to take over a dismissal all find it complete" {
  gate = Barrier.new(2, quorum: 1)
  var members = join_many(gate, 7)
  members[3].arrive(1)
  late = gate.roll_call().latecomers()
  abandon_dismissal(gate)
  simulate(only: [], () => cores.each(5, thread => {
    var member = copy members[thread]
    match thread {
      0 => { expect member.arrive(1) fails :dismissed(0) }
      1 => member.leave()
      2 => { expect member.replace("new") fails Misuse.dismissed(0) }
      3 => { expect member.poll_for_report()?.dismissed == late }
      else => { expect gate.roll_call().latecomers() == ["m3"] }
    }

    expect tree_of(gate).position(id_of(members[3])).round == 1
  }))
}

test "an abandoned dismissal refuses latecomers at every lock, and a canceled wait leaves it alone" {
  gate = Barrier.new(2, quorum: 1)
  var members = join_many(gate, 5 * lock_count), first = members.remove(0)
  first.arrive(1)
  abandon_dismissal(gate)
  expect tasks.limit_waits(1s, () => {
    _ = tasks.sleep(2s)
    first.wait()
  }) fails Canceled {}

  expect Locks.next_batch never called

  // This doesn't take over, as a member's own call would.
  for late in members {
    expect tree_of(gate).arrive(id_of(late), position_of(late), 1) fails Misuse.dismissed(0)
  }

  expect first.poll_for_report()?.dismissed.size == members.size
  _ = take gate
  expect_no_trace_of_groups()
}

test "a poll that takes over a dismissal doesn't wait for a join, and a wait does" {
  gate = Barrier.new(2, quorum: 1)
  var members = join_many(gate, 2), first = members.remove(0)
  first.arrive(1)
  _ = Locks.admit(tree_of(gate).root_lock, tree_of(gate).key, "slow")
  abandon_dismissal(gate)
  expect first.poll() is none
  _ = tasks.all(
    () => { expect first.wait_for_report().dismissed == ["m1", "slow"] },
    () => {
      _ = tasks.sleep(1ms)
      Locks.ensure_group(tree_of(gate).root_lock + 1, tree_of(gate).key, 2, 1)
    },
  )
}
