import cores
import sim
import ./tests/helpers { join_many, members_with_lanes }

with Locks = locks()

test "a round ends at its last arrival, and every member gets its total" {
  gate = Barrier.new(each(2, 4, 65, 256))
  count = each(1, 2, 5, 7, 21, 300)
  var members = join_many(gate, count)
  for round in 0..3 {
    for number in 0..count {
      if number > 0 { expect members[0].poll() is none }
      members[number].arrive(number + round)
    }

    for edit member in members {
      expect member.round() == round
      expect member.poll() == count * (count - 1) / 2 + count * round
    }
  }
}

test "a waiter sleeps until the last member arrives, and one that's busy holds nobody up" {
  sim.set_max_delay(0ms)
  gate = Barrier.new()
  members = join_many(gate, 3)
  start = Clock.monotonic()
  ends = tasks.map_index(3, number => {
    (before, after) = [(0s, 0s), (2s, 0s), (1s, 9s)][number]
    var member = copy members[number]
    _ = tasks.sleep(before)
    member.arrive(10)
    _ = tasks.sleep(after)
    (member.wait(), Clock.monotonic() - start)
  })

  expect ends == [(30, 2s), (30, 2s), (30, 10s)]
}

test "a round waits for a newcomer, even one in a group that was complete" {
  gate = Barrier.new(2)
  var members = join_many(gate, 3)
  members[1].arrive(1)
  members[2].arrive(2)
  var newcomer = gate.join("new")
  members[0].arrive(4)
  expect members[0].poll() is none
  newcomer.arrive(8)
  expect members[0].poll() == 15 and newcomer.poll() == 15
}

test "a total is exact beyond the range of an Int" {
  gate = Barrier.new(2)
  value = each(Int.max_value(), Int.min_value())
  var members = join_many(gate, 9)
  for edit member in members { member.arrive(value) }
  expect members[0].poll() == i128(value) * 9
}

test "a member arrives once in a round, whichever copy is used" {
  gate = Barrier.new()
  var ann = gate.join("ann"), bo = gate.join("bo"), twin = copy ann
  expect ann.poll() fails :not_arrived
  expect ann.wait() fails :not_arrived
  ann.arrive(1)
  expect ann.arrive(10) fails :already_arrived
  expect twin.arrive(10) fails :already_arrived
  bo.arrive(2)
  expect bo.poll() == 3

  // A copy that has missed a round catches up.
  twin.arrive(4)
  bo.arrive(8)
  expect twin.round() == 1 and twin.poll() == 12
  expect ann.poll() fails :overtaken
}

test "a copy whose total is gone can still arrive in the current round" {
  gate = Barrier.new()
  var ann = gate.join("ann")
  ann.arrive(1)
  var twin = copy ann
  expect twin.wait() == 1 and twin.arrive_and_wait(2) == 2
  expect ann.poll() fails :overtaken
  expect ann.arrive_and_wait(4) == 4
}

test "a member whose wait was broken is given the same reason if it arrives again" {
  gate = Barrier.new()
  var members = join_many(gate, 2)
  reason = Broken.timed_out(Timeout { round: 0, latecomers: ["m1"] })
  for _ in 0..2 {
    expect members[0].arrive_and_wait(1, 0s) fails Broken(told) and told == reason
  }
}

test "a canceled wait can be taken up again" {
  gate = Barrier.new()
  var ann = gate.join("ann"), bo = gate.join("bo")
  ann.arrive(1)
  expect tasks.limit_waits(1s, () => ann.wait()) fails Canceled {}
  bo.arrive(2)
  expect ann.wait() == 3
}

test "a canceled wait fails even if its total is ready, which can still be collected" {
  gate = Barrier.new()
  var ann = gate.join("ann")
  ann.arrive(1)
  expect tasks.limit_waits(1s, () => {
    _ = tasks.sleep(2s)
    ann.wait()
  }) fails Canceled {}

  expect ann.poll() == 1
}

test "barriers that share locks don't affect each other" {
  gates = List.filled_by(lock_count + 1, _ => Barrier.new())
  var members = gates.map(gate => gate.join("ann"))
  for number, edit member in members { member.arrive(number) }
  for number, edit member in members { expect member.poll() == number }
}

test "256 members in groups of four have a lock for each group" {
  gate = Barrier.new()
  var members = join_many(gate, 256)
  for edit member in members { member.arrive(1) }
  stripes = locks().size
  expect Set.of(Locks.arrive.calls.map(call => call.args._lock % stripes)).size == 64
}

test "two barriers' roots are behind different locks" {
  gates = [Barrier.new(), Barrier.new()]
  for gate in gates { _ = gate.join("ann") }
  expect Set.of(Locks.admit.calls.map(call => call.args._lock % lock_count)).size == 2
}

// A group that's still there can't refuse an arrival from a round that it hasn't reached.
fn has_group(lock: Int, key: Notify, number: Size) -> Bool {
  place = Place { group: number, slot: 0 }
  probe = Arrival { place, round: 99, serial: 1, tally: group.Tally { count: 1 }, seat_count: 999 }
  Locks.arrive(lock, key, probe) is not :refused
}

test "dropping a barrier frees every group, even if it has shrunk or broken" {
  gate = Barrier.new(2)
  members = join_many(gate, each(3, 4, 200))
  if each(false, true) {
    for member in members { member.leave() }
    _ = gate.join("new")
  }

  if each(false, true) { gate.break_with("stop") }
  _ = take gate
  expect_no_trace_of_groups()
}

test "a timeout that races the dropping of its barrier leaves nothing behind" {
  gate = Barrier.new(2)
  var members = join_many(gate, 5)
  members[0].arrive(1)
  simulate(only: [], () => cores.each(2, thread => {
    if thread == 1 { return gate.tree.close() }
    var member = copy members[0]
    expect member.wait(0s) fails Broken(_)
  }))

  expect_no_trace_of_groups()
}

test "a dismissal that races the dropping of its barrier leaves nothing behind" {
  gate = Barrier.new(2, quorum: 1)
  var members = join_many(gate, 5)
  members[0].arrive(1)
  simulate(only: [], () => cores.each(2, thread => {
    if thread == 1 { return gate.tree.close() }
    var member = copy members[0]
    total = member.wait(0s) catch :closed { return }
    expect total == 1
  }))

  expect members[4].arrive(1) fails :closed
  expect_no_trace_of_groups()
}

test "a task that's stopped as it drops a barrier leaves nothing behind" {
  is_broken = each(false, true)
  simulate(
    only: [:task_panic],
    () => tasks.isolated(() => {
      gate = Barrier.new(2)
      _ = join_many(gate, 5)
      if is_broken { gate.break_with("stop") }
    }) catch tasks.StopReport(_) {},
  )

  for made in Locks.add_hub.calls { expect Locks.is_closed(made.args._lock, made.args.key) }
  if Locks.ensure_group.calls.size > 0 { expect_no_trace_of_groups() }
}

fn expect_no_trace_of_groups() {
  expect Locks.ensure_group called
  for made in Locks.ensure_group.calls {
    expect not has_group(made.args._lock, made.args.key, made.args.number)

    // Nor is anything left that would stop the group from being made again.
    Locks.ensure_group(made.args._lock, made.args.key, 2, made.args.number)
    expect has_group(made.args._lock, made.args.key, made.args.number)
    Locks.retire_group(made.args._lock, made.args.key, made.args.number)
    Locks.forget(made.args._lock, made.args.key)
  }
}

test "dropping a barrier wakes its waiters" {
  gate = Barrier.new()
  var ann = gate.join("ann"), bo = gate.join("bo")
  ann.arrive(1)
  waiter = ann
  _ = tasks.all(
    () => {
      _ = tasks.sleep(1s)
      gate.tree.close()
    },
    () => {
      var member = copy waiter
      expect member.wait() fails :closed
    },
  )

  _ = take gate
  expect bo.arrive(2) fails :closed
}

test "dropping a barrier doesn't take back a total or a reason that one member has been given" {
  gate = Barrier.new()
  var ann = gate.join("ann"), bo = gate.join("bo")
  bo.arrive(2)
  expect ann.arrive_and_wait(1) == 3
  reason = Broken.timed_out(Timeout { round: 1, latecomers: ["bo"] })
  expect ann.arrive_and_wait(1, 0s) fails Broken(told) and told == reason
  _ = take gate
  expect bo.wait() == 3
  expect bo.arrive(2) fails Broken(told) and told == reason
}

test "only the latest dropped barriers are remembered" {
  endings_per_lock = each(0, 1, 3)
  forgotten = 70
  with Locks = locks(endings_per_lock) {
    var members = List<Member>()
    for number in 0..forgotten + endings_per_lock * lock_count {
      gate = Barrier.new()
      members.push(gate.join("ann"))
      members[number].arrive(number)
    }

    for number, edit member in members {
      if number < forgotten {
        expect member.poll() fails :closed
      } else {
        expect member.poll() == number
      }

      expect member.arrive(1) fails :closed
    }
  }
}

test "a round ends when the only member that it lacks leaves" {
  gate = Barrier.new(2)
  count = each(2..12)
  leaver = each(0..count)
  var members = join_many(gate, count)
  absent = members.remove(leaver)
  for edit member in members { member.arrive(1) }
  expect members[0].poll() is none
  absent.leave()
  for edit member in members { expect member.poll() == count - 1 }

  // The member that was moved finds its new seat.
  for edit member in members { member.arrive(2) }
  for edit member in members { expect member.poll() == 2 * (count - 1) }
}

test "a member that arrives and then leaves counts in that round, and in no other" {
  gate = Barrier.new(2)
  count = each(2..12)
  leaver = each(0..count)
  var members = join_many(gate, count), early = members.remove(leaver)
  early.arrive(100)
  early.leave()
  early.leave()
  for expected in [100 + count - 1, count - 1] {
    for edit member in members { member.arrive(1) }
    expect members[0].poll() == expected
    for edit member in members[1..] { expect member.poll() == expected }
  }
}

test "a member that has left can't arrive or collect, even if its seat has been taken" {
  gate = Barrier.new()
  var ann = gate.join("ann"), bo = gate.join("bo")
  bo.arrive(1)
  bo.leave()
  ann.leave()
  var cy = gate.join("cy")
  expect ann.arrive(2) fails :has_left
  expect bo.poll() fails :has_left

  // The round ended when its last member left, and took bo's number with it.
  cy.arrive(4)
  expect cy.round() == 1 and cy.poll() == 4
}

test "breaking wakes every waiter with the first reason" {
  sim.set_max_delay(0ms)
  gate = Barrier.new(2)
  var members = join_many(gate, 9), busy = gate.join("busy")
  start = Clock.monotonic()
  _ = tasks.all(
    () => {
      _ = tasks.sleep(1s)
      gate.break_with("disk full")
      gate.break_with("too late")
    },
    () => tasks.each_index(members.size, number => {
      var member = copy members[number]
      member.arrive(1)
      expect member.wait() fails :requested("disk full")
      expect Clock.monotonic() - start == 1s
    }),
  )

  expect busy.arrive(1) fails :requested("disk full")
  expect gate.join("new") fails :requested("disk full")

  // Leaving doesn't end a round that has been broken.
  members[0].leave()
  busy.leave()
  expect members[1].arrive(1) fails :requested("disk full")
}

test "a break reaches every group, even where several share a lock" {
  gate = Barrier.new(2)
  var members = join_many(gate, 5 * lock_count)
  gate.break_with("stop")
  for edit member in members { expect member.arrive(1) fails :requested("stop") }
}

test "a round that ended before the break still gives its total" {
  gate = Barrier.new()
  var ann = gate.join("ann"), bo = gate.join("bo")
  ann.arrive(1)
  bo.arrive(2)
  expect ann.wait() == 3
  ann.arrive(4)
  gate.break_with("stop")
  expect bo.wait() == 3
  expect ann.wait() fails :requested("stop")
}

test "a waiter that's canceled after a break is still told the reason" {
  gate = Barrier.new()
  var members = join_many(gate, 2)
  members[0].arrive(1)
  gate.break_with("stop")
  expect tasks.limit_waits(1s, () => {
    _ = tasks.sleep(2s)
    members[0].wait()
  }) fails :requested("stop")
}

fn depths(gate: Barrier) -> List<Size> { gate.roll_call().members.map(member => member.depth) }

test "a newcomer goes to the shallowest group with room, and the tree shrinks as members leave" {
  gate = Barrier.new(2)
  var members = join_many(gate, 7)
  expect depths(gate) == [0, 0, 1, 1, 1, 1, 2]

  members.remove(3).leave()
  members.remove(1).leave()
  members.append(join_many(gate, 3))
  expect depths(gate) == [0, 1, 1, 1, 2, 0, 1, 2]

  // The gaps that no newcomer fills are closed as the round ends.
  for _ in 0..6 { members.remove(0).leave() }
  expect depths(gate) == [1, 2]
  for edit member in members { member.arrive(1) }
  expect depths(gate) == [0, 0]
}

test "a roll call says who has arrived, in the order in which they joined" {
  gate = Barrier.new(2)
  var members = join_many(gate, 5)
  members[2].arrive(1)
  members[0].leave()
  expect gate.roll_call().round == 0
  expect gate.roll_call().latecomers() == ["m1", "m3", "m4"]

  gate.break_with("stop")
  expect gate.roll_call() fails :requested("stop")
}

test "a round that times out gives every waiter the same latecomers" {
  sim.set_max_delay(0ms)
  gate = Barrier.new(2)
  var members = join_many(gate, 8)
  for edit member in members { member.arrive(1) }
  for edit member in members { expect member.wait(0s) == 8 }

  members[0].leave()
  start = Clock.monotonic()
  reason = Broken.timed_out(Timeout { round: 1, latecomers: ["m3", "m7"] })
  _ = tasks.map([1, 2, 4, 5, 6], number => {
    var member = copy members[number]
    expect member.arrive_and_wait(1, 1s * number) fails Broken(told) and told == reason
    expect Clock.monotonic() - start == 1s
  })

  expect members[3].arrive(1) fails Broken(told) and told == reason
  expect "{reason}" == "round 1 timed out waiting for m3, m7"
}

test "one who joins a sealed round is answered like any dismissed member" {
  gate = Barrier.new(quorum: 1)
  var members = join_many(gate, 3)
  for edit member in members[..2] { member.arrive(1) }
  Locks.start_dismissing(gate.tree.root_lock, gate.tree.key, 0)
  Locks.finish_batch(gate.tree.root_lock, gate.tree.key, 0, number: 0)
  var newcomer = if each(false, true) { gate.join("new") } else { members[1].replace("new") }
  expect newcomer.round() == 0 and newcomer.arrive(100) fails :dismissed(0)
  expect newcomer.poll() fails :not_arrived and newcomer.replace("newer") fails :dismissed(0)
  expect gate.roll_call().members.all(member => member.name != "new")

  expect members[0].wait_for_report(0s)
    == RoundReport { round: 0, total: 2, count: 2, dismissed: ["m2", "new"] }
  expect newcomer.arrive(100) fails :dismissed(0)
  newcomer.leave()
  expect newcomer.arrive(100) fails :has_left
}

test "a caller's own deadline doesn't break the barrier" {
  gate = Barrier.new()
  var members = join_many(gate, 2)
  expect tasks.limit_waits(1s, () => members[0].arrive_and_wait(1, 5s)) fails Canceled {}
  expect members[1].arrive_and_wait(2, 0s) == 3
}

test "a member that's made to leave while it waits doesn't break the barrier" {
  gate = Barrier.new()
  var members = join_many(gate, 2)
  members[0].arrive(1)
  evicted = members[0]
  _ = tasks.all(
    () => { expect members[0].wait(5s) fails :has_left },
    () => {
      _ = tasks.sleep(1s)
      evicted.leave()
    },
  )

  expect members[1].arrive_and_wait(2, 0s) == 3
}

test "a follower whose bell is never rung is only held up until its nap ends" {
  sim.set_max_delay(0ms)
  gate = Barrier.new()
  var members = members_with_lanes(gate, 8)

  var follower = members.remove(0)
  start = Clock.monotonic()
  others = members
  _ = tasks.all(
    () => { expect follower.arrive_and_wait(1) == 8 },
    () => {
      _ = tasks.sleep(1ms)

      // This leads the follower's lane, and then acts as if its thread were hogged.
      turn = tasks.isolated(() => gate.tree.line_up(others[0].id, others[0].position))
      expect turn is :waiting(:leader(_))
      for other in others {
        var member = copy other
        member.arrive(1)
      }
    },
  )

  expect Clock.monotonic() - start == waiter.longest_nap
}

test "a report counts the numbers that were brought, and is collected in place of the total" {
  gate = Barrier.new(each(2, 4))
  var ann = gate.join("ann"), bo = gate.join("bo"), cy = gate.join("cy")
  ann.arrive(5)
  bo.leave()
  expect ann.poll_for_report() is none
  cy.arrive(-5)
  report = RoundReport { round: 0, total: 0, count: 2 }
  expect ann.wait_for_report() == report and cy.poll_for_report() == report
  expect cy.poll() fails :not_arrived
  expect ann.arrive_and_wait(1, 0s) fails Broken(reason)
    and "{reason}" == "round 1 timed out waiting for cy"
}

// Leaves a barrier as a stopped timeout leaves one that's too large for its cleanup to finish.
fn abandon_dismissal(gate: Barrier) {
  round = gate.roll_call().round
  Locks.start_dismissing(gate.tree.root_lock, gate.tree.key, round)
  gate.tree.abandon(round)
}

test "sleepers take over a dismissal at once, even if one that does so is stopped in its turn" {
  sim.set_max_delay(0ms)
  gate = Barrier.new(2, quorum: 1)
  count = each(4, 10)
  var members = members_with_lanes(gate, count)
  late = [members.remove(count - 1), members.remove(0)]
  for edit member in members { member.arrive(1) }
  dismissed = ["m0", "m{count - 1}"]
  start = Clock.monotonic()
  _ = simulate(
    only: [:task_panic],
    () => tasks.all(
      () => {
        _ = tasks.sleep(1ms)
        abandon_dismissal(gate)
      },
      () => tasks.each_index(
        members.size,
        number => tasks.isolated(() => {
          var member = copy members[number]
          expect member.wait_for_report()
            == RoundReport { round: 1, total: count - 2, count: count - 2, dismissed }
          expect Clock.monotonic() - start == 1ms
        }) catch tasks.StopReport(_) {},
      ),
    ),
  )

  for member in late { expect member.replace("new") fails Misuse.dismissed(1) }
}

test "calls that race to take over a dismissal all find it complete" {
  gate = Barrier.new(2, quorum: 1)
  var members = join_many(gate, 7)
  members[3].arrive(1)
  late = gate.roll_call().latecomers()
  abandon_dismissal(gate)
  simulate(only: [], () => cores.each(5, thread => {
    var member = copy members[thread]
    match thread {
      0 => { expect member.arrive(1) fails :dismissed(0) }
      1 => member.leave()
      2 => { expect member.replace("new") fails Misuse.dismissed(0) }
      3 => { expect member.poll_for_report()?.dismissed == late }
      else => { expect gate.roll_call().latecomers() == ["m3"] }
    }

    expect gate.tree.position(members[3].id).round == 1
  }))
}

test "an abandoned dismissal refuses latecomers at every lock, and a canceled wait leaves it alone" {
  gate = Barrier.new(2, quorum: 1)
  var members = join_many(gate, 5 * lock_count), first = members.remove(0)
  first.arrive(1)
  abandon_dismissal(gate)
  expect tasks.limit_waits(1s, () => {
    _ = tasks.sleep(2s)
    first.wait()
  }) fails Canceled {}

  expect Locks.next_batch never called

  // This doesn't take over, as a member's own call would.
  for late in members {
    expect gate.tree.arrive(late.id, late.position, 1) fails Misuse.dismissed(0)
  }

  expect first.poll_for_report()?.dismissed.size == members.size
  _ = take gate
  expect_no_trace_of_groups()
}

test "a poll that takes over a dismissal doesn't wait for a join, and a wait does" {
  gate = Barrier.new(2, quorum: 1)
  var members = join_many(gate, 2), first = members.remove(0)
  first.arrive(1)
  _ = Locks.admit(gate.tree.root_lock, gate.tree.key, "slow")
  abandon_dismissal(gate)
  expect first.poll() is none
  _ = tasks.all(
    () => { expect first.wait_for_report().dismissed == ["m1", "slow"] },
    () => {
      _ = tasks.sleep(1ms)
      Locks.ensure_group(gate.tree.root_lock + 1, gate.tree.key, 2, 1)
    },
  )
}

test "a member that leaves a broken barrier can still collect a round that had ended" {
  gate = Barrier.new()
  var ann = gate.join("ann"), bo = gate.join("bo")
  ann.arrive(5)
  bo.arrive(7)
  gate.break_with("stop")
  ann.leave()
  expect ann.poll() == 12
  expect ann.arrive(1) fails Broken(told) and "{told}" == "the barrier was broken: stop"
}

test "under a second `with Locks`, a leave and a break do nothing, and an arrival fails" {
  gate = Barrier.new()
  var ann = gate.join("ann"), bo = gate.join("bo")
  with Locks = locks() {
    ann.leave()
    gate.break_with("stop")
    expect ann.arrive(1) fails Broken(told) and "{told}" == "the barrier was closed"
  }

  ann.arrive(5)
  bo.arrive(7)
  expect ann.poll() == 12 and bo.poll() == 12
}

test "a dropped barrier is forgotten after 16 more drops, if they all fall on its lock" {
  var members = List<Member>(), kept = List<Barrier>()
  for number in 0..17 {
    gate = Barrier.new()
    members.push(gate.join("ann"))
    members[number].arrive(5)
    for _ in 0..63 { kept.push(Barrier.new()) }
  }

  expect members[0].poll() fails Broken(told) and "{told}" == "the barrier was closed"
  for edit member in members[1..] { expect member.poll() == 5 }
}
