// A barrier is broken on request, or by a timeout that has no quorum.

import barrier { Barrier, Broken, Canceled, Locks, Timeout }
import sim
import tasks
import ./helpers { join_many }

with Locks = barrier.locks()

test "breaking wakes every waiter with the first reason" {
  sim.set_max_delay(0ms)
  gate = Barrier.new(2)
  var members = join_many(gate, 9), busy = gate.join("busy")
  start = Clock.monotonic()
  _ = tasks.all(
    () => {
      _ = tasks.sleep(1s)
      gate.break_with("disk full")
      gate.break_with("too late")
    },
    () => tasks.each_index(members.size, number => {
      var member = copy members[number]
      member.arrive(1)
      expect member.wait() fails :requested("disk full")
      expect Clock.monotonic() - start == 1s
    }),
  )

  expect busy.arrive(1) fails :requested("disk full")
  expect gate.join("new") fails :requested("disk full")

  // Leaving doesn't end a round that has been broken.
  members[0].leave()
  busy.leave()
  expect members[1].arrive(1) fails :requested("disk full")
}

test "a break reaches every group, even where several share a lock" {
  gate = Barrier.new(2)
  var members = join_many(gate, 5 * barrier.locks().size)
  gate.break_with("stop")
  for edit member in members { expect member.arrive(1) fails :requested("stop") }
}

test "a round that ended before the break still gives its total" {
  gate = Barrier.new()
  var ann = gate.join("ann"), bo = gate.join("bo")
  ann.arrive(1)
  bo.arrive(2)
  expect ann.wait() == 3
  ann.arrive(4)
  gate.break_with("stop")
  expect bo.wait() == 3
  expect ann.wait() fails :requested("stop")
}

test "a member that leaves a broken barrier can still collect a round that had ended" {
  gate = Barrier.new()
  var ann = gate.join("ann"), bo = gate.join("bo")
  ann.arrive(5)
  bo.arrive(7)
  gate.break_with("stop")
  ann.leave()
  expect ann.poll() == 12
  expect ann.arrive(1) fails Broken(told) and "{told}" == "the barrier was broken: stop"
}

test "a waiter that's canceled after a break is still told the reason" {
  gate = Barrier.new()
  var members = join_many(gate, 2)
  members[0].arrive(1)
  gate.break_with("stop")
  expect tasks.limit_waits(1s, () => {
    _ = tasks.sleep(2s)
    members[0].wait()
  }) fails :requested("stop")
}

test "a round that times out gives every waiter the same latecomers" {
  sim.set_max_delay(0ms)
  gate = Barrier.new(2)
  var members = join_many(gate, 8)
  for edit member in members { member.arrive(1) }
  for edit member in members { expect member.wait(0s) == 8 }

  members[0].leave()
  start = Clock.monotonic()
  reason = Broken.timed_out(Timeout { round: 1, latecomers: ["m3", "m7"] })
  _ = tasks.map([1, 2, 4, 5, 6], number => {
    var member = copy members[number]
    expect member.arrive_and_wait(1, 1s * number) fails Broken(told) and told == reason
    expect Clock.monotonic() - start == 1s
  })

  expect members[3].arrive(1) fails Broken(told) and told == reason
  expect "{reason}" == "round 1 timed out waiting for m3, m7"
}

test "a member whose wait was broken is given the same reason if it arrives again" {
  gate = Barrier.new()
  var members = join_many(gate, 2)
  reason = Broken.timed_out(Timeout { round: 0, latecomers: ["m1"] })
  for _ in 0..2 {
    expect members[0].arrive_and_wait(1, 0s) fails Broken(told) and told == reason
  }
}

test "a caller's own deadline doesn't break the barrier" {
  gate = Barrier.new()
  var members = join_many(gate, 2)
  expect tasks.limit_waits(1s, () => members[0].arrive_and_wait(1, 5s)) fails Canceled {}
  expect members[1].arrive_and_wait(2, 0s) == 3
}

test "a member that's made to leave while it waits doesn't break the barrier" {
  gate = Barrier.new()
  var members = join_many(gate, 2)
  members[0].arrive(1)
  evicted = members[0]
  _ = tasks.all(
    () => { expect members[0].wait(5s) fails :has_left },
    () => {
      _ = tasks.sleep(1s)
      evicted.leave()
    },
  )

  expect members[1].arrive_and_wait(2, 0s) == 3
}
