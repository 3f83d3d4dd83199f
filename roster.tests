test "the last member takes the seat of one that's removed" {
  var roster = Roster.new()
  for seat, name in ["ann", "bo", "cy"] { expect roster.add(10 + seat, name) == seat }

  expect roster.remove(10) == 0
  expect roster.seats.map(entry => entry.name) == ["cy", "bo"]
  expect roster.seat_of(12) == 0 and roster.seat_of(11) == 1 and roster.seat_of(10) is none
  expect roster.remove(10) is none
  expect roster.remove(11) == 1
  expect roster.add(13, "di") == 1
}
