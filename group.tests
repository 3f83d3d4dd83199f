// These are about group 1 of a tree of width 2. It has seats 2 and 3, and groups 3 and 4 below it.
fn member(slot: Size, id: Int, round: Round, value: Int, seat_count: Size = 4) -> Arrival {
  tally = Tally { count: 1, numbers: 1, sum: value }
  Arrival { place: Place { group: 1, slot }, round, serial: id, tally, seat_count }
}

fn from_below(count: Int, sum: Int) -> Arrival {
  tally = Tally { count, numbers: count, sum }
  Arrival {
    place: Place { group: 1, slot: 2 },
    round: 0,
    serial: count,
    tally,
    seat_count: 6 + count,
  }
}

test "a group reports once all have arrived, and then counts the next round afresh" {
  var group = Group.new(2, 1)
  for round in 0..3 {
    expect group.record(member(0, 10, round, 5))
    expect group.report(round) is none
    expect group.record(member(1, 11, round, round))
    expect group.report(round)?.tally == Tally { count: 2, numbers: 2, sum: 5 + round }
  }
}

test "a repeat, an earlier occupant and an earlier round are refused" {
  var group = Group.new(2, 1)
  expect group.record(member(0, 10, 1, 5))
  expect not group.record(member(0, 10, 1, 5))
  expect not group.record(member(0, 9, 1, 5))
  expect not group.record(member(1, 11, 0, 5))
  expect group.tally == Tally { count: 1, numbers: 1, sum: 5 }
}

test "a newcomer who takes over a seat adds to what its last occupant brought" {
  var group = Group.new(2, 1)
  expect group.record(member(0, 10, 0, 5)) and group.record(member(1, 11, 0, 7))
  expect group.record(member(0, 12, 0, 100))
  expect group.report(0)?.tally == Tally { count: 3, numbers: 3, sum: 112 }
}

test "a group waits for the groups below, whose later reports replace their earlier ones" {
  var group = Group.new(2, 1)
  expect group.record(member(0, 10, 0, 1, seat_count: 7)) and group.record(member(1, 11, 0, 2))
  expect group.report(0) is none
  expect group.record(from_below(1, 10)) and group.record(from_below(2, 30))
  expect not group.record(from_below(1, 10))
  expect group.report(0)?.tally == Tally { count: 4, numbers: 4, sum: 33 }
}

test "a seat that has had two occupants doesn't stand in for one that's missing" {
  var group = Group.new(2, 1)
  expect group.record(member(0, 10, 0, 5)) and group.record(member(0, 12, 0, 100))
  expect group.report(0) is none
  expect group.record(member(1, 11, 0, 7))
  expect group.report(0)?.tally == Tally { count: 3, numbers: 3, sum: 112 }
}

test "a group counts the numbers at its own seats, without leavers or the groups below" {
  var group = Group.new(2, 1)
  leaver = Arrival { ..member(0, 10, 0, 0), tally: Tally { count: 1 } }
  expect group.record(leaver) and group.record(from_below(2, 30))
  expect group.own_numbers(0) == 0
  expect group.record(member(0, 12, 0, 0)) and group.record(member(1, 11, 0, 7))
  expect group.own_numbers(0) == 2 and group.own_numbers(1) == 0
  expect group.record(member(1, 11, 1, 7)) and group.own_numbers(1) == 1
}

test "a cutoff only stops the numbers of that round's members who haven't arrived" {
  var group = Group.new(2, 1)
  expect group.record(member(0, 10, 1, 5))
  group.cut_off(Cutoff { round: 1, last_id: 11 })
  group.cut_off(each(Cutoff { round: 0, last_id: 99 }, Cutoff { round: 1, last_id: 10 }))
  late = member(1, 11, 1, 7)
  expect group.is_too_late(late)
  for other in [
    member(0, 10, 1, 5),
    member(1, 12, 1, 7),
    member(1, 11, 2, 7),
    Arrival { ..late, tally: Tally { count: 1 } },
    Arrival { ..from_below(1, 10), round: 1 },
  ] {
    expect not group.is_too_late(other)
  }
}
