// Why a full count means that nobody is missing. The board expects one arrival for each member who
// has been counted in this round, one for each who's still awaited, and one for each successor that
// has yet to get its seat.

part of proved

spec fn is_awaited(seat: Entry?, brought: Ledger) -> Bool {
  seat is some(entry) and not brought.has(entry.id)
}

spec fn Snapshot.agrees_with(self, board: Board, brought: Ledger) -> Bool {
  opaque

  seats = board.roster.seats
  board.expected
      == brought.size
        + seats.count(seat => is_awaited(seat, brought))
        + board.roster.successors.size
    and (every seat, successor in board.roster.successors {
      seat < seats.size
        and seats[seat] is some(entry)
        and entry.is_leaving
        and entry.id < successor.id
        and not @refuses_member(seat, @round, successor.id)
        and not brought.has(successor.id)
    })
    and (every seat, held in seats {
      if held is some(entry) {
        @refuses_member(seat, @round, entry.id) == brought.has(entry.id)
      }
    })
    and (every id: MemberId { id <= board.last_id or not brought.has(id) })
    and every seat: Size {
      every id: MemberId { id <= board.last_id or not @refuses_member(seat, @round, id) }
    }
}

// A ticket is for its member's seat in this round, or else it will be refused.
spec fn Snapshot.honors(self, board: Board, ticket: Ticket) -> Bool {
  Position { round, seat, .. } = ticket.position
  seats = board.roster.seats
  @has_seat(seat)
    and round <= @round
    and ticket.id <= board.last_id
    and (@refuses_member(seat, round, ticket.id)
      or (ticket.purpose is not :free_seat
        and round == @round
        and seat < seats.size
        and (seats[seat]?.id == ticket.id or board.roster.successors.get(seat)?.id == ticket.id)))
    and (every at, successor in board.roster.successors {
      successor.id != ticket.id or (round == @round and at == seat and ticket.purpose is :arrive)
    })
    and every at, held in seats {
      if held is some(entry) and entry.id == ticket.id {
        (round < @round or at == seat)
          and (ticket.purpose is :arrive or (entry.is_leaving and round == @round))
      }
    }
}

spec fn Snapshot.honors_all(self, board: Board, tickets: [Ticket]) -> Bool {
  every ticket in tickets { @honors(board, ticket) }
}

proof fn member_is_no_longer_awaited(
  before: Snapshot,
  now: Snapshot,
  board: Board,
  earlier: Ledger,
  brought: Ledger,
  seat: Size,
  id: MemberId,
  value: Int?,
) {
  require before.agrees_with(board, earlier), now.has_counted_member(before, seat, id, value)
  require seat < board.roster.seats.size and board.roster.seats[seat]?.id == id
  require not earlier.has(id), brought.size == earlier.size + 1
  require every other: MemberId { brought.has(other) == (other == id or earlier.has(other)) }

  claim now.agrees_with(board, brought)

  count_differs_at(
    board.roster.seats,
    seat,
    held => is_awaited(held, brought),
    held => is_awaited(held, earlier),
  )
}

// Whether `next` is `board` with a newcomer in a seat that was free.
spec fn has_admitted(board: Board, next: Board, id: MemberId, seat: Size) -> Bool {
  (seats, next_seats) = (board.roster.seats, next.roster.seats)
  id == next.last_id
    and id > board.last_id
    and next.expected == board.expected + 1
    and identical(next.roster.successors, board.roster.successors)
    and seat <= seats.size
    and (seat == seats.size or seats[seat] is none)
    and next_seats.size == max(seats.size, seat + 1)
    and next_seats[seat]?.id == id
    and every at, held in seats { at == seat or next_seats[at] == held }
}

proof fn newcomer_is_awaited(
  now: Snapshot,
  board: Board,
  next: Board,
  brought: Ledger,
  id: MemberId,
  seat: Size,
) {
  require now.agrees_with(board, brought), has_admitted(board, next, id, seat)

  claim now.agrees_with(next, brought)

  seats = board.roster.seats
  newcomer = next.roster.seats[seat]
  if seat < seats.size {} else { prove next.roster.seats == seats + [newcomer] }
}

// Whether `next` is `board` with one member leaving, and its successor due at `seat`. That's -1 if
// the round is sealed.
spec fn has_replaced(board: Board, next: Board, vacated: Size, seat: Int) -> Bool {
  (seats, next_seats) = (board.roster.seats, next.roster.seats)
  (successors, next_successors) = (board.roster.successors, next.roster.successors)
  next.last_id > board.last_id
    and next.expected == board.expected + Int(seat >= 0)
    and next_seats.size == seats.size
    and -1 <= seat < seats.size
    and vacated < seats.size
    and seats[vacated] is some(entry)
    and not entry.is_leaving
    and next_seats[vacated] == Entry { ..entry, is_leaving: true }
    and (every at, held in seats { at == vacated or at == seat or next_seats[at] == held })
    and if seat == vacated {
      next_successors.size == successors.size + 1
        and next_successors.get(vacated)?.id == next.last_id
        and every at: Size {
          at == vacated or next_successors.get(at) == successors.get(at)
        }
    } else {
      identical(next_successors, successors)
        and (seat < 0 or (seats[seat] is none and next_seats[seat]?.id == next.last_id))
    }
}

proof fn successor_is_awaited(
  now: Snapshot,
  board: Board,
  next: Board,
  brought: Ledger,
  vacated: Size,
  seat: Int,
) {
  require now.agrees_with(board, brought), has_replaced(board, next, vacated, seat)

  claim now.agrees_with(next, brought)

  unfold now.agrees_with(board, brought)
  (seats, next_seats) = (board.roster.seats, next.roster.seats)
  ats = range_list(0, seats.size)
  count_differs_at(
    ats,
    if seat >= 0 { seat } else { vacated },
    at => is_awaited(next_seats.get(at) else none, brought),
    at => is_awaited(seats.get(at) else none, brought),
  )
}

proof fn tickets_outlast_replacement(
  now: Snapshot,
  board: Board,
  next: Board,
  brought: Ledger,
  tickets: [Ticket],
  vacated: Size,
  seat: Int,
) {
  require now.agrees_with(board, brought), has_replaced(board, next, vacated, seat)
  require now.honors_all(board, tickets)

  claim now.honors_all(next, tickets)

  unfold now.agrees_with(board, brought)
}

proof fn tickets_expire(
  now: Snapshot,
  board: Board,
  next: Board,
  brought: Ledger,
  tickets: [Ticket],
) {
  require now.is_tree(), now.agrees_with(board, brought), now.honors_all(board, tickets)
  require has_everyone(board, brought), next.has_ended_round(board, now.tally(root))

  claim now.next_round().honors_all(next, tickets)
}
