// One call swaps a member for a successor.

import barrier { Attendance, Barrier, Broken, Locks, RoundReport }
import ./helpers { seating }

with Locks = barrier.locks()

test "a round waits for the successor, and takes no number from the old member" {
  gate = Barrier.new(2)
  var ann = gate.join("ann"), bo = gate.join("bo")
  ann.arrive(5)
  var cy = bo.replace("cy")
  expect ann.poll() is none
  expect gate.roll_call().round == 0
  expect gate.roll_call().members == [
    Attendance { name: "ann", depth: 0, has_arrived: true },
    Attendance { name: "cy", depth: 0, has_arrived: false },
  ]
  expect bo.arrive(100) fails :has_left
  cy.arrive(7)
  report = RoundReport { round: 0, total: 12, count: 2, dismissed: [] }
  expect ann.poll_for_report() == report and cy.poll_for_report() == report
}

test "a successor has the old member's seat, and is listed last" {
  gate = Barrier.new(2)
  var members = ["a", "b", "c", "d", "e", "f"].map(name => gate.join(name))
  expect seating(gate) == [("a", 0), ("b", 0), ("c", 1), ("d", 1), ("e", 1), ("f", 1)]
  members[0] = members[0].replace("g")
  members[3] = members[3].replace("h")
  expect seating(gate) == [("b", 0), ("c", 1), ("e", 1), ("f", 1), ("g", 0), ("h", 1)]
  for edit member in members { member.arrive(1) }
  for edit member in members { expect member.poll() == 6 }
}

test "a number that the old member has brought still counts" {
  gate = Barrier.new()
  var ann = gate.join("ann"), bo = gate.join("bo")
  bo.arrive(3)
  var cy = bo.replace("cy")
  ann.arrive(5)
  expect ann.poll() is none
  cy.arrive(7)
  report = RoundReport { round: 0, total: 15, count: 3, dismissed: [] }
  expect ann.poll_for_report() == report and cy.poll_for_report() == report
  expect bo.poll() fails :has_left
}

test "a lone member is replaced once, and its round goes on" {
  gate = Barrier.new()
  ann = gate.join("ann")
  var cy = ann.replace("bo").replace("cy")
  expect ann.replace("di") fails :has_left
  expect gate.roll_call().round == 0 and seating(gate) == [("cy", 0)]
  cy.arrive(4)
  expect cy.poll_for_report() == RoundReport { round: 0, total: 4, count: 1, dismissed: [] }

  _ = take gate
  expect cy.replace("di") fails Broken(told) and "{told}" == "the barrier was closed"
}

test "a late successor is dismissed, and can't then be replaced" {
  gate = Barrier.new(quorum: 1)
  var ann = gate.join("ann"), bo = gate.join("bo")
  ann.arrive(5)
  cy = bo.replace("cy")
  expect ann.wait_for_report(0s) == RoundReport { round: 0, total: 5, count: 1, dismissed: ["cy"] }
  expect cy.replace("di") fails :dismissed(0)
  expect bo.replace("di") fails :has_left
  expect gate.roll_call().round == 1 and seating(gate) == [("ann", 0)]
}

test "a timeout names a late successor, and later replacements are given that reason" {
  gate = Barrier.new()
  var ann = gate.join("ann"), bo = gate.join("bo")
  ann.arrive(5)
  cy = bo.replace("cy")
  reason = "round 0 timed out waiting for cy"
  expect ann.wait(0s) fails Broken(told) and "{told}" == reason
  expect cy.replace("di") fails Broken(told) and "{told}" == reason
  expect bo.replace("di") fails Broken(told) and "{told}" == reason
}

test "a successor moves up to a shallower gap, and leaves its seat to the next newcomer" {
  gate = Barrier.new(2)
  var a = gate.join("a"), b = gate.join("b"), c = gate.join("c")
  a.leave()
  var d = c.replace("d")
  expect seating(gate) == [("b", 0), ("d", 0)]
  var e = gate.join("e")
  expect seating(gate) == [("b", 0), ("d", 0), ("e", 1)]

  b.arrive(1)
  d.arrive(2)
  e.arrive(4)
  var members = [b, d, e]
  for edit member in members {
    expect member.poll_for_report() == RoundReport { round: 0, total: 7, count: 3, dismissed: [] }
  }
}

test "a successor passes over a deeper gap, and can move to a seat that has brought a number" {
  gate = Barrier.new(2)
  var members = ["a", "b", "c", "d", "e", "f", "g"].map(name => gate.join(name))
  expect seating(gate).map(seat => seat.1) == [0, 0, 1, 1, 1, 1, 2]
  members[2].leave()
  h = members[1].replace("h")
  expect seating(gate).last() == ("h", 0)
  members[0].arrive(5)
  members[0].leave()
  members[6].arrive(3)
  i = members[6].replace("i")
  expect seating(gate) == [("d", 1), ("e", 1), ("f", 1), ("h", 0), ("i", 0)]
  expect gate.roll_call().latecomers() == ["d", "e", "f", "h", "i"]

  var staying = [members[3], members[4], members[5], h, i]
  for edit member in staying[..4] { member.arrive(1) }
  expect staying[0].poll() is none
  staying[4].arrive(7)
  for edit member in staying {
    expect member.poll_for_report() == RoundReport { round: 0, total: 19, count: 7, dismissed: [] }
  }
}

test "a copy from before the member changed seats hands on the seat that it has now" {
  gate = Barrier.new(2)
  var members = ["a", "b", "c"].map(name => gate.join(name))
  stale = members[2]
  members.remove(0).leave()
  for edit member in members { member.arrive(1) }
  expect members[0].poll() == 2

  var successor = stale.replace("d")
  expect successor.round() == 1 and seating(gate) == [("b", 0), ("d", 0)]
  successor.arrive(2)
  expect members[0].arrive_and_wait(3, 0s) == 5
}
