// A barrier with a quorum goes on without its latecomers.

import barrier { Barrier, Broken, Locks, Member, RoundReport }
import sim
import tasks
import ./helpers { members_with_lanes, seating }

with Locks = barrier.locks()

// ann has brought 5 and cy 7, while bo and di are late.
fn two_of_four(gate: Barrier) -> (Member, Member, Member, Member) {
  var ann = gate.join("ann"), bo = gate.join("bo"), cy = gate.join("cy"), di = gate.join("di")
  ann.arrive(5)
  cy.arrive(7)
  (ann, bo, cy, di)
}

fn without_bo_and_di() -> RoundReport {
  RoundReport { round: 0, total: 12, count: 2, dismissed: ["bo", "di"] }
}

test "a timeout with the quorum met dismisses the latecomers" {
  gate = Barrier.new(each(2, 4), quorum: 2)
  var (ann, bo, cy, di) = two_of_four(gate)
  expect ann.wait(0s) == 12
  expect cy.poll_for_report() == without_bo_and_di()
  expect gate.roll_call().round == 1 and seating(gate) == [("ann", 0), ("cy", 0)]
  expect bo.arrive(100) fails :dismissed(0)
  ann.arrive(1)
  cy.arrive(2)
  report = RoundReport { round: 1, total: 3, count: 2, dismissed: [] }
  expect ann.poll_for_report() == report and cy.wait_for_report() == report
  expect di.arrive(1) fails :dismissed(0)
  di.leave()
  expect di.arrive(1) fails :has_left
  expect "{barrier.Misuse.dismissed(0)}" == "the member was dismissed from round 0"
}

test "a timeout that's short of the quorum breaks the barrier" {
  gate = Barrier.new(each(2, 4), quorum: 3)
  var (ann, bo, cy, _) = two_of_four(gate)
  reason = "round 0 timed out waiting for bo, di"
  expect ann.wait(0s) fails Broken(told) and "{told}" == reason
  expect cy.poll() fails Broken(told) and "{told}" == reason
  expect bo.arrive(1) fails Broken(told) and "{told}" == reason
}

test "a round with nobody late ends, whatever the quorum" {
  gate = Barrier.new(quorum: 3)
  var ann = gate.join("ann"), cy = gate.join("cy")
  ann.arrive(5)
  cy.arrive(7)
  expect ann.wait(0s) == 12 and cy.wait(0s) == 12
}

test "a leaver counts toward the quorum only if it brought a number, and is never late" {
  quorum = each(2, 3)
  gate = Barrier.new(each(2, 4), quorum)
  var ann = gate.join("ann"), bo = gate.join("bo"), cy = gate.join("cy")
  _ = gate.join("di")
  ann.arrive(4)
  ann.leave()
  bo.leave()
  cy.arrive(0)
  if quorum == 2 {
    expect cy.wait_for_report(0s) == RoundReport { round: 0, total: 4, count: 2, dismissed: ["di"] }
  } else {
    expect cy.wait(0s) fails Broken(told) and "{told}" == "round 0 timed out waiting for di"
  }
}

test "the tree closes up over the dismissed, whose threads can join again" {
  gate = Barrier.new(2, quorum: 1)
  var members = ["a", "b", "c", "d", "e", "f", "g"].map(name => gate.join(name))
  expect seating(gate).map(seat => seat.1) == [0, 0, 1, 1, 1, 1, 2]
  var g = members.remove(6), f = members.remove(5)
  f.arrive(1)
  g.arrive(2)
  expect g.wait_for_report(0s)
    == RoundReport { round: 0, total: 3, count: 2, dismissed: ["a", "b", "c", "d", "e"] }
  expect seating(gate) == [("f", 0), ("g", 0)]

  var new_a = gate.join("a")
  expect seating(gate) == [("f", 0), ("g", 0), ("a", 1)]
  expect f.poll() == 3
  f.arrive(10)
  g.arrive(10)
  expect f.poll() is none and g.poll() is none
  expect members[0].arrive(100) fails :dismissed(0)
  new_a.arrive(1)
  expect f.poll() == 21 and g.poll() == 21 and new_a.poll() == 21
}

test "of two members with one name, only the late one is dismissed" {
  gate = Barrier.new(quorum: 1)
  var first = gate.join("w"), second = gate.join("w")
  second.arrive(9)
  expect second.wait_for_report(0s)
    == RoundReport { round: 0, total: 9, count: 1, dismissed: ["w"] }
  expect first.arrive(1) fails :dismissed(0)
  expect second.arrive_and_wait(4) == 4
}

test "a report outlasts a break or a drop, whose reason the dismissed are given" {
  gate = Barrier.new(each(2, 4), quorum: 2)
  var (ann, bo, cy, _) = two_of_four(gate)
  expect ann.wait(0s) == 12
  var held: Barrier? = gate, reason = "the barrier was closed"
  if each(true, false) and held is some(open) {
    open.break_with("stop")
    reason = "the barrier was broken: stop"
  } else {
    held = none
  }

  expect cy.poll_for_report() == without_bo_and_di()
  expect bo.arrive(1) fails Broken(told) and "{told}" == reason
}

test "a member that's dismissed before it has collected the round before can still do so" {
  gate = Barrier.new(2, quorum: 1)
  var (ann, _, cy, _) = two_of_four(gate)
  expect ann.wait(0s) == 12
  ann.arrive(1)
  expect ann.wait_for_report(0s).dismissed == ["cy"]
  for _ in 0..each(0, 3) { expect ann.arrive_and_wait(1) == 1 }
  expect cy.arrive(1) fails :dismissed(1)

  var held: Barrier? = gate
  is_dropped = each(false, true)
  if is_dropped { held = none }
  expect cy.wait_for_report() == without_bo_and_di() and cy.round() == 1
  if not is_dropped { expect cy.arrive(1) fails :dismissed(1) }
}

test "polls and canceled waits dismiss nobody" {
  gate = Barrier.new(quorum: 1)
  var (ann, bo, _, di) = two_of_four(gate)
  expect ann.poll() is none and ann.poll_for_report() is none
  expect tasks.limit_waits(1s, () => ann.wait_for_report(5s)) fails barrier.Canceled {}
  bo.arrive(1)
  di.arrive(1)
  expect ann.poll_for_report() == RoundReport { round: 0, total: 14, count: 4 }
}

test "one waiter's timeout wakes all the others at once" {
  sim.set_max_delay(0ms)
  gate = Barrier.new(quorum: 2)
  count = each(4, 16, 50)
  var members = members_with_lanes(gate, count)

  late = each(0, count - 1)
  _ = members.remove(late)
  waiters = members
  start = Clock.monotonic()
  tasks.each_index(waiters.size, number => tasks.isolated(() => {
    var member = copy waiters[number]
    member.arrive(1)
    expect member.wait_for_report(if number == 1 { 2ms } else { forever })
      == RoundReport { round: 1, total: count - 1, count: count - 1, dismissed: ["m{late}"] }
    expect Clock.monotonic() - start == 2ms
  }))
}

test "a dismissed member that leaves a broken barrier can still collect the round before" {
  gate = Barrier.new(quorum: 1)
  var ann = gate.join("ann"), bo = gate.join("bo")
  ann.arrive(1)
  bo.arrive(2)
  expect ann.poll() == 3
  ann.arrive(4)
  expect ann.wait_for_report(0s) == RoundReport { round: 1, total: 4, count: 1, dismissed: ["bo"] }
  gate.break_with("stop")
  bo.leave()
  expect bo.poll_for_report() == RoundReport { round: 0, total: 3, count: 2, dismissed: [] }
  expect bo.arrive(1) fails Broken(told) and "{told}" == "the barrier was broken: stop"
}

test "a member and its successors can meet the quorum by themselves" {
  gate = Barrier.new(quorum: 3)
  var worker = gate.join("a")
  for name in ["b", "c", "d", "e"] { _ = gate.join(name) }
  for name in ["f", "g"] {
    worker.arrive(5)
    worker = worker.replace(name)
  }

  worker.arrive(5)
  expect worker.wait_for_report(0s)
    == RoundReport { round: 0, total: 15, count: 3, dismissed: ["b", "c", "d", "e"] }
  expect gate.roll_call().round == 1 and seating(gate) == [("g", 0)]
}

test "a successor that has moved up is dismissed like any latecomer" {
  gate = Barrier.new(2, quorum: 1)
  var a = gate.join("a"), b = gate.join("b"), c = gate.join("c"), d = gate.join("d")
  a.leave()
  b.arrive(1)
  var e = d.replace("e")
  expect seating(gate) == [("b", 0), ("c", 1), ("e", 0)]
  expect b.wait_for_report(0s)
    == RoundReport { round: 0, total: 1, count: 1, dismissed: ["c", "e"] }
  expect c.arrive(1) fails :dismissed(0) and e.arrive(1) fails :dismissed(0)
  expect d.arrive(1) fails :has_left
}

test "a wait whose member has been replaced dismisses nobody when its time runs out" {
  gate = Barrier.new(quorum: 1)
  var ann = gate.join("ann"), bo = gate.join("bo")
  bo.arrive(1)
  replaced = bo
  (_, successor) = tasks.all(
    () => { expect bo.wait(3s) fails :has_left },
    () => {
      _ = tasks.sleep(10ms)
      replaced.replace("cy")
    },
  )

  expect gate.roll_call().round == 0 and gate.roll_call().latecomers() == ["ann", "cy"]
  var cy = copy successor
  ann.arrive(2)
  cy.arrive(4)
  expect ann.poll_for_report() == RoundReport { round: 0, total: 7, count: 3, dismissed: [] }
}

// This only compiles while these calls don't need `tasks`, though each can finish a dismissal.
fn look_without_tasks(gate: Barrier, edit member: Member) -> Bool uses Locks {
  member.poll() is none and member.poll_for_report() is none and gate.roll_call().round == 0
}

test "a poll and a roll call need nothing but the locks" {
  gate = Barrier.new(quorum: 1)
  var (ann, _, _, _) = two_of_four(gate)
  expect look_without_tasks(gate, edit ann)
}
