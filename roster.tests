fn five() -> Roster {
  var roster = Roster.new()
  for seat, name in ["ann", "bo", "cy", "di", "ed"] { expect roster.add(10 + seat, name) == seat }
  roster
}

test "a newcomer takes the first seat whose member has finished leaving" {
  var roster = five()
  for id in [13, 10, 11] { expect roster.start_leaving(id) == id - 10 }
  for id in [13, 11, 11] { roster.finish_leaving(id) }
  expect roster.seat_of(10) is none and roster.start_leaving(11) is none
  expect [20, 21, 22].map(id => roster.add(id, "new")) == [1, 3, 5]
}

test "the last members take the seats of those who have left" {
  var roster = five()
  for id in [10, 12] { _ = roster.start_leaving(id) }
  roster.finish_leaving(10)
  roster.close_gaps()
  expect roster.seats.map(seat => seat?.name else "") == ["di", "bo", "ed"]
  expect roster.seat_of(13) == 0 and roster.seat_of(11) == 1 and roster.seat_of(14) == 2
  expect roster.start_leaving(12) is none
  expect roster.add(20, "new") == 3
}

test "a successor is shown in its seat at once, and takes it once the leaver has finished" {
  var roster = five()
  roster.start_replacing(11, 20, "new")
  names = ["ann", "new", "cy", "di", "ed"]
  expect roster.with_successors_seated().map(seat => seat?.name else "") == names
  expect roster.seat_of(11) is none and roster.seat_of(20) is none
  for _ in 0..2 { roster.finish_leaving(11) }
  expect roster.seats.map(seat => seat?.name else "") == names
  expect roster.seat_of(20) == 1 and roster.add(21, "newer") == 5
}
