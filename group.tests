// A group in round 0, whose first two slots hold tokens 10 and 11.
fn pair() -> Group {
  var group = Group.new(2, 0)
  _ = group.exchange(0, 0, Occupant { token: 10, due: 0 })
  _ = group.exchange(1, 0, Occupant { token: 11, due: 0 })
  group
}

test "a group has a subtotal once all have arrived, and then counts the next round afresh" {
  var group = pair()
  for round in 0..3 {
    expect group.subtotal(round) is none
    expect group.arrive(0, 10, round, 5)
    expect group.subtotal(round) is none
    expect group.arrive(1, 11, round, round)
    expect group.subtotal(round) == 5 + round
  }
}

test "a repeat, a stranger and an arrival at an empty slot are refused" {
  var group = pair()
  expect group.arrive(0, 10, 0, 5)
  expect not group.arrive(0, 10, 0, 5)
  expect not group.arrive(1, 10, 0, 5)
  expect not group.arrive(2, 10, 0, 5)
  expect group.arrive(1, 11, 0, 1)
  expect group.subtotal(0) == 6
}

test "an occupant that moves takes its arrival with it" {
  var from = pair(), to = Group.new(2, 0)
  expect from.arrive(0, 10, 0, 5) and from.arrive(1, 11, 0, 7)
  _ = to.exchange(3, 0, from.exchange(1, 0, none))
  expect from.subtotal(0) == 5 and to.subtotal(0) == 7
}

test "a newcomer reopens a group that was complete" {
  var group = pair()
  expect group.arrive(0, 10, 0, 5) and group.arrive(1, 11, 0, 7)
  _ = group.exchange(2, 0, Occupant { token: 12, due: 0 })
  expect group.subtotal(0) is none
}
