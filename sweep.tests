fn dismissing_board(count: Size) -> Board {
  var board = Board.new()
  for _ in 0..count { _ = board.admit("m") }
  expect board.start_dismissing(0)
  board
}

test "a pass has each seat once, from the last group to the root, and then seals the round" {
  width: Width = each(2, 3, 256)
  count = each(1, 1024, 2500)
  var board = dismissing_board(count), sweep = Sweep.new(width, board), ids = List<MemberId>()
  while not board.is_sealed {
    batch = sweep.next_batch(width, board, 0) else panic("the round is dismissing")
    expect batch.entries.size <= seats_per_batch
    for group in reverse batch.first_group..batch.end_group {
      for slot, held in reverse batch.entries_of(width, group) {
        entry = board.roster.seats[group * width + slot] else panic("every seat is taken")
        expect held == Occupant { id: entry.id, is_leaving: entry.is_leaving }
        ids.push(held?.id else 0)
      }
    }

    // A second thread that finishes the same batch doesn't move it on again.
    for _ in 0..2 { sweep.finish_batch(width, edit board, 0, batch.number) }
  }

  expect ids == List.filled_by(count, at => count - at)
  expect sweep.next_batch(width, board, 0)?.end_group == group_count(width, count)
}

test "a thread that's still in an earlier round neither gets a batch nor finishes one" {
  var board = dismissing_board(1)
  expect board.end_round_if_complete(0, group.Tally { count: 1 }) and board.start_dismissing(1)
  var sweep = Sweep.new(4, board)
  expect sweep.next_batch(4, board, 0) is none
  sweep.finish_batch(4, edit board, 0, 0)
  expect not board.is_sealed
}

test "a flood of newcomers seals the round before the first pass is over" {
  var board = dismissing_board(3 * seats_per_batch), sweep = Sweep.new(4, board)
  for _ in 0..most_newcomers { _ = board.admit("new") }
  sweep.finish_batch(4, edit board, 0, 0)
  expect not board.is_sealed
  _ = board.admit("new")
  sweep.finish_batch(4, edit board, 0, 1)
  expect board.is_sealed and sweep.groups_left == seats_per_batch / 4
}
