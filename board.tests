// Round 0 has ended with a total of 6. The members have ids 1, 2 and 3.
fn second_round() -> Board {
  var board = Board.new()
  for name in ["ann", "bo", "cy"] { _ = board.admit(name) }
  expect board.end_round_if_complete(0, Tally { count: 3, numbers: 3, sum: 6 })
  board
}

test "a member is dismissed once, and only from a round that's dismissing" {
  var board = second_round()
  expect not board.start_dismissing(0) and board.cutoff(1) is none and board.dismiss(1, 1) is none
  expect board.start_dismissing(1) and board.cutoff(1) == Cutoff { round: 1, last_id: 3 }
  expect board.dismiss(2, 0) is none
  for id in [3, 1] {
    expect board.dismiss(id, 1)?.seat == id - 1 and board.dismiss(id, 1) is none
  }

  expect board.end_round_if_complete(1, Tally { count: 3, numbers: 1, sum: 4 })
  expect board.last.dismissed_names() == ["ann", "cy"]

  expect board.dismiss(2, 2) is none
  expect board.end_round_if_complete(2, Tally { count: 1, numbers: 1, sum: 4 })
  expect board.last.dismissed_names().is_empty()
}

test "a dismissed member is told which round it missed and how the one before went, until it leaves" {
  var board = second_round()
  _ = board.start_dismissing(1)
  _ = board.dismiss(1, 1)
  for round in 1..4 {
    expect board.position(1) fails :dismissed(1) and board.outcome(1, 0)?.summary.total == 6
    expect board.end_round_if_complete(round, Tally { count: board.expected })
  }

  expect board.start_leaving(1) is none
  expect board.position(1) fails :has_left and board.outcome(1, 0) fails :has_left
}

test "a round that's dismissing can be broken on request, but not by a timeout" {
  var board = second_round()
  _ = board.start_dismissing(1)
  expect not board.break_with(:timed_out(Timeout { round: 1, latecomers: ["bo"] }))
  expect board.break_with(:requested("stop"))
  expect board.dismiss(2, 1) is none and not board.start_dismissing(1) and board.cutoff(1) is none
}

test "a round expects a successor as soon as the old member starts to leave" {
  var board = second_round()
  position = Position { round: 1, seat: 1, seat_count: 3 }
  expect board.start_replacing(2, 2, "di")
    == Succession { vacated: position, successor: 4, position }
  expect board.start_replacing(2, 2, "ed") fails :has_left
  expect not board.end_round_if_complete(1, Tally { count: 3 })
  board.finish_leaving(2)
  expect board.end_round_if_complete(1, Tally { count: 4 })
  expect board.position(4) == Position { round: 2, seat: 1, seat_count: 3 }
}

test "a sealed round dismisses newcomers and successors as they join, and the next one doesn't" {
  var board = second_round()
  board.seal(1)
  _ = board.start_dismissing(1)
  board.seal(0)
  expect board.admit("di").1.has_seat()

  board.seal(1)
  expect board.admit("ed") == (5, Position.placeholder(1))
  expect not board.start_replacing(2, 1, "flo").position.has_seat()
  expect board.position(5) fails :dismissed(1) and board.position(6) fails :dismissed(1)
  expect board.end_round_if_complete(1, Tally { count: 4 })
  expect board.last.dismissed_names() == ["ed", "flo"]
  expect board.admit("gus").1 == Position { round: 2, seat: 3, seat_count: 4 }
}
