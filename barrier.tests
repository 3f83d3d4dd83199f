// Rounds, joins and leaves, one call at a time. Other subjects have files of their own. Those are
// in tests/, unless they reach inside a barrier, with the helpers at the end of this file.

import sim
import ./tests/helpers { join_many }

with Locks = locks()

test "a round ends at its last arrival, and every member gets its total" {
  gate = Barrier.new(each(2, 4, 65, 256))
  count = each(1, 2, 5, 7, 21, 300)
  var members = join_many(gate, count)
  for round in 0..3 {
    for number in 0..count {
      if number > 0 { expect members[0].poll() is none }
      members[number].arrive(number + round)
    }

    for edit member in members {
      expect member.round() == round
      expect member.poll() == count * (count - 1) / 2 + count * round
    }
  }
}

test "a waiter sleeps until the last member arrives, and one that's busy holds nobody up" {
  sim.set_max_delay(0ms)
  gate = Barrier.new()
  members = join_many(gate, 3)
  start = Clock.monotonic()
  ends = tasks.map_index(3, number => {
    (before, after) = [(0s, 0s), (2s, 0s), (1s, 9s)][number]
    var member = copy members[number]
    _ = tasks.sleep(before)
    member.arrive(10)
    _ = tasks.sleep(after)
    (member.wait(), Clock.monotonic() - start)
  })

  expect ends == [(30, 2s), (30, 2s), (30, 10s)]
}

test "a round waits for a newcomer, even one in a group that was complete" {
  gate = Barrier.new(2)
  var members = join_many(gate, 3)
  members[1].arrive(1)
  members[2].arrive(2)
  var newcomer = gate.join("new")
  members[0].arrive(4)
  expect members[0].poll() is none
  newcomer.arrive(8)
  expect members[0].poll() == 15 and newcomer.poll() == 15
}

test "a total is exact beyond the range of an Int" {
  gate = Barrier.new(2)
  value = each(Int.max_value(), Int.min_value())
  var members = join_many(gate, 9)
  for edit member in members { member.arrive(value) }
  expect members[0].poll() == i128(value) * 9
}

test "a member arrives once in a round, whichever copy is used" {
  gate = Barrier.new()
  var ann = gate.join("ann"), bo = gate.join("bo"), twin = copy ann
  expect ann.poll() fails :not_arrived
  expect ann.wait() fails :not_arrived
  ann.arrive(1)
  expect ann.arrive(10) fails :already_arrived
  expect twin.arrive(10) fails :already_arrived
  bo.arrive(2)
  expect bo.poll() == 3

  // A copy that has missed a round catches up.
  twin.arrive(4)
  bo.arrive(8)
  expect twin.round() == 1 and twin.poll() == 12
  expect ann.poll() fails :overtaken
}

test "a copy whose total is gone can still arrive in the current round" {
  gate = Barrier.new()
  var ann = gate.join("ann")
  ann.arrive(1)
  var twin = copy ann
  expect twin.wait() == 1 and twin.arrive_and_wait(2) == 2
  expect ann.poll() fails :overtaken
  expect ann.arrive_and_wait(4) == 4
}

test "a canceled wait can be taken up again" {
  gate = Barrier.new()
  var ann = gate.join("ann"), bo = gate.join("bo")
  ann.arrive(1)
  expect tasks.limit_waits(1s, () => ann.wait()) fails Canceled {}
  bo.arrive(2)
  expect ann.wait() == 3
}

test "a canceled wait fails even if its total is ready, which can still be collected" {
  gate = Barrier.new()
  var ann = gate.join("ann")
  ann.arrive(1)
  expect tasks.limit_waits(1s, () => {
    _ = tasks.sleep(2s)
    ann.wait()
  }) fails Canceled {}

  expect ann.poll() == 1
}

test "barriers that share locks don't affect each other" {
  gates = List.filled_by(lock_count + 1, _ => Barrier.new())
  var members = gates.map(gate => gate.join("ann"))
  for number, edit member in members { member.arrive(number) }
  for number, edit member in members { expect member.poll() == number }
}

test "256 members in groups of four have a lock for each group" {
  gate = Barrier.new()
  var members = join_many(gate, 256)
  for edit member in members { member.arrive(1) }
  stripes = locks().size
  expect Set.of(Locks.arrive.calls.map(call => call.args._lock % stripes)).size == 64
}

test "two barriers' roots are behind different locks" {
  gates = [Barrier.new(), Barrier.new()]
  for gate in gates { _ = gate.join("ann") }
  expect Set.of(Locks.admit.calls.map(call => call.args._lock % lock_count)).size == 2
}

test "a round ends when the only member that it lacks leaves" {
  gate = Barrier.new(2)
  count = each(2..12)
  leaver = each(0..count)
  var members = join_many(gate, count)
  absent = members.remove(leaver)
  for edit member in members { member.arrive(1) }
  expect members[0].poll() is none
  absent.leave()
  for edit member in members { expect member.poll() == count - 1 }

  // The member that was moved finds its new seat.
  for edit member in members { member.arrive(2) }
  for edit member in members { expect member.poll() == 2 * (count - 1) }
}

test "a member that arrives and then leaves counts in that round, and in no other" {
  gate = Barrier.new(2)
  count = each(2..12)
  leaver = each(0..count)
  var members = join_many(gate, count), early = members.remove(leaver)
  early.arrive(100)
  early.leave()
  early.leave()
  for expected in [100 + count - 1, count - 1] {
    for edit member in members { member.arrive(1) }
    expect members[0].poll() == expected
    for edit member in members[1..] { expect member.poll() == expected }
  }
}

test "a member that has left can't arrive or collect, even if its seat has been taken" {
  gate = Barrier.new()
  var ann = gate.join("ann"), bo = gate.join("bo")
  bo.arrive(1)
  bo.leave()
  ann.leave()
  var cy = gate.join("cy")
  expect ann.arrive(2) fails :has_left
  expect bo.poll() fails :has_left

  // The round ended when its last member left, and took bo's number with it.
  cy.arrive(4)
  expect cy.round() == 1 and cy.poll() == 4
}

fn depths(gate: Barrier) -> List<Size> { gate.roll_call().members.map(member => member.depth) }

test "a newcomer goes to the shallowest group with room, and the tree shrinks as members leave" {
  gate = Barrier.new(2)
  var members = join_many(gate, 7)
  expect depths(gate) == [0, 0, 1, 1, 1, 1, 2]

  members.remove(3).leave()
  members.remove(1).leave()
  members.append(join_many(gate, 3))
  expect depths(gate) == [0, 1, 1, 1, 2, 0, 1, 2]

  // The gaps that no newcomer fills are closed as the round ends.
  for _ in 0..6 { members.remove(0).leave() }
  expect depths(gate) == [1, 2]
  for edit member in members { member.arrive(1) }
  expect depths(gate) == [0, 0]
}

test "a roll call says who has arrived, in the order in which they joined" {
  gate = Barrier.new(2)
  var members = join_many(gate, 5)
  members[2].arrive(1)
  members[0].leave()
  expect gate.roll_call().round == 0
  expect gate.roll_call().latecomers() == ["m1", "m3", "m4"]

  gate.break_with("stop")
  expect gate.roll_call() fails :requested("stop")
}

test "a report counts the numbers that were brought, and is collected in place of the total" {
  gate = Barrier.new(each(2, 4))
  var ann = gate.join("ann"), bo = gate.join("bo"), cy = gate.join("cy")
  ann.arrive(5)
  bo.leave()
  expect ann.poll_for_report() is none
  cy.arrive(-5)
  report = RoundReport { round: 0, total: 0, count: 2 }
  expect ann.wait_for_report() == report and cy.poll_for_report() == report
  expect cy.poll() fails :not_arrived
  expect ann.arrive_and_wait(1, 0s) fails Broken(reason)
    and "{reason}" == "round 1 timed out waiting for cy"
}

test "under a second `with Locks`, a leave and a break do nothing, and an arrival fails" {
  gate = Barrier.new()
  var ann = gate.join("ann"), bo = gate.join("bo")
  with Locks = locks() {
    ann.leave()
    gate.break_with("stop")
    expect ann.arrive(1) fails Broken(told) and "{told}" == "the barrier was closed"
  }

  ann.arrive(5)
  bo.arrive(7)
  expect ann.poll() == 12 and bo.poll() == 12
}

pub fn tree_of(gate: Barrier) -> Tree { gate.tree }
pub fn id_of(member: Member) -> MemberId { member.id }
pub fn position_of(member: Member) -> Position { member.position }

// Expects every group that the test has made to have been freed.
pub fn expect_no_trace_of_groups() {
  expect Locks.ensure_group called
  for made in Locks.ensure_group.calls {
    expect not has_group(made.args._lock, made.args.key, made.args.number)

    // Nor is anything left that would stop the group from being made again.
    Locks.ensure_group(made.args._lock, made.args.key, 2, made.args.number)
    expect has_group(made.args._lock, made.args.key, made.args.number)
    Locks.retire_group(made.args._lock, made.args.key, made.args.number)
    Locks.forget(made.args._lock, made.args.key)
  }
}

// A group that's still there can't refuse an arrival from a round that it hasn't reached.
fn has_group(lock: Int, key: Notify, number: Size) -> Bool {
  place = Place { group: number, slot: 0 }
  probe = Arrival { place, round: 99, serial: 1, tally: group.Tally { count: 1 }, seat_count: 999 }
  Locks.arrive(lock, key, probe) is not :refused
}
