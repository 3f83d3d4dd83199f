// One call swaps a member for a successor.

import barrier { Attendance, Barrier, Broken, Locks, RoundReport }

with Locks = barrier.locks()

fn seating(gate: Barrier) -> List<(Text, Size)> {
  gate.roll_call().members.map(member => (member.name, member.depth))
}

test "a round waits for the successor, and takes no number from the old member" {
  gate = Barrier.new(2)
  var ann = gate.join("ann"), bo = gate.join("bo")
  ann.arrive(5)
  var cy = bo.replace("cy")
  expect ann.poll() is none
  expect gate.roll_call().round == 0
  expect gate.roll_call().members == [
    Attendance { name: "ann", depth: 0, has_arrived: true },
    Attendance { name: "cy", depth: 0, has_arrived: false },
  ]
  expect bo.arrive(100) fails :has_left
  cy.arrive(7)
  report = RoundReport { round: 0, total: 12, count: 2, dismissed: [] }
  expect ann.poll_for_report() == report and cy.poll_for_report() == report
}

test "a successor has the old member's seat, and is listed last" {
  gate = Barrier.new(2)
  var members = ["a", "b", "c", "d", "e", "f"].map(name => gate.join(name))
  expect seating(gate) == [("a", 0), ("b", 0), ("c", 1), ("d", 1), ("e", 1), ("f", 1)]
  members[0] = members[0].replace("g")
  members[3] = members[3].replace("h")
  expect seating(gate) == [("b", 0), ("c", 1), ("e", 1), ("f", 1), ("g", 0), ("h", 1)]
  for edit member in members { member.arrive(1) }
  for edit member in members { expect member.poll() == 6 }
}

test "a number that the old member has brought still counts" {
  gate = Barrier.new()
  var ann = gate.join("ann"), bo = gate.join("bo")
  bo.arrive(3)
  var cy = bo.replace("cy")
  ann.arrive(5)
  expect ann.poll() is none
  cy.arrive(7)
  report = RoundReport { round: 0, total: 15, count: 3, dismissed: [] }
  expect ann.poll_for_report() == report and cy.poll_for_report() == report
  expect bo.poll() fails :has_left
}

test "a lone member is replaced once, and its round goes on" {
  gate = Barrier.new()
  ann = gate.join("ann")
  var cy = ann.replace("bo").replace("cy")
  expect ann.replace("di") fails :has_left
  expect gate.roll_call().round == 0 and seating(gate) == [("cy", 0)]
  cy.arrive(4)
  expect cy.poll_for_report() == RoundReport { round: 0, total: 4, count: 1, dismissed: [] }

  _ = take gate
  expect cy.replace("di") fails Broken(told) and "{told}" == "the barrier was closed"
}

test "a late successor is dismissed, and can't then be replaced" {
  gate = Barrier.new(quorum: 1)
  var ann = gate.join("ann"), bo = gate.join("bo")
  ann.arrive(5)
  cy = bo.replace("cy")
  expect ann.wait_for_report(0s) == RoundReport { round: 0, total: 5, count: 1, dismissed: ["cy"] }
  expect cy.replace("di") fails :dismissed(0)
  expect bo.replace("di") fails :has_left
  expect gate.roll_call().round == 1 and seating(gate) == [("ann", 0)]
}

test "a timeout names a late successor, and later replacements are given that reason" {
  gate = Barrier.new()
  var ann = gate.join("ann"), bo = gate.join("bo")
  ann.arrive(5)
  cy = bo.replace("cy")
  reason = "round 0 timed out waiting for cy"
  expect ann.wait(0s) fails Broken(told) and "{told}" == reason
  expect cy.replace("di") fails Broken(told) and "{told}" == reason
  expect bo.replace("di") fails Broken(told) and "{told}" == reason
}

test "a successor leaves a shallower gap to the next newcomer" {
  gate = Barrier.new(2)
  members = ["a", "b", "c"].map(name => gate.join(name))
  members[0].leave()
  _ = members[2].replace("d")
  _ = gate.join("e")
  expect seating(gate) == [("b", 0), ("d", 1), ("e", 0)]
}

test "a copy from before the member changed seats hands on the seat that it has now" {
  gate = Barrier.new(2)
  var members = ["a", "b", "c"].map(name => gate.join(name))
  stale = members[2]
  members.remove(0).leave()
  for edit member in members { member.arrive(1) }
  expect members[0].poll() == 2

  var successor = stale.replace("d")
  expect successor.round() == 1 and seating(gate) == [("b", 0), ("d", 0)]
  successor.arrive(2)
  expect members[0].arrive_and_wait(3, 0s) == 5
}
