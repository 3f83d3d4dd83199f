// Joins members and plays round 0 with them. Waiters only get lanes, and so wake each other, from
// the round after the one in which they joined.
pub fn members_with_lanes(gate: Barrier, count: Size) -> List<Member> {
  var members = join_many(gate, count)
  for edit member in members { member.arrive(0) }
  for edit member in members { expect member.poll() == 0 }
  members
}

// Returns each member's name and depth, in the order in which they joined.
pub fn seating(gate: Barrier) -> List<(Text, Size)> {
  gate.roll_call().members.map(member => (member.name, member.depth))
}
