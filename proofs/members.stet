// Why a full count means that nobody is missing. The board expects one arrival for each member who
// has been counted in this round, and one for each who's still awaited.

part of proved

spec fn is_awaited(seat: Entry?, brought: Ledger) -> Bool {
  seat is some(entry) and not brought.has(entry.id)
}

spec fn Snapshot.agrees_with(self, board: Board, brought: Ledger) -> Bool {
  opaque

  seats = board.roster.seats
  board.expected == brought.size + seats.count(seat => is_awaited(seat, brought))
    and (every seat, held in seats {
      if held is some(entry) {
        @refuses_member(seat, @round, entry.id) == brought.has(entry.id)
      }
    })
    and (every id: MemberId { id <= board.last_id or not brought.has(id) })
    and every seat: Size {
      every id: MemberId { id <= board.last_id or not @refuses_member(seat, @round, id) }
    }
}

// A ticket is for its member's seat in this round, or else it will be refused.
spec fn Snapshot.honors(self, board: Board, ticket: Ticket) -> Bool {
  Position { round, seat, .. } = ticket.position
  seats = board.roster.seats
  @has_seat(seat)
    and round <= @round
    and ticket.id <= board.last_id
    and (@refuses_member(seat, round, ticket.id)
      or (ticket.purpose is not :free_seat
        and round == @round
        and seat < seats.size
        and seats[seat]?.id == ticket.id))
    and every at, held in seats {
      if held is some(entry) and entry.id == ticket.id {
        (round < @round or at == seat)
          and (ticket.purpose is :arrive or (entry.is_leaving and round == @round))
      }
    }
}

spec fn Snapshot.honors_all(self, board: Board, tickets: [Ticket]) -> Bool {
  every ticket in tickets { @honors(board, ticket) }
}

proof fn member_is_no_longer_awaited(
  before: Snapshot,
  now: Snapshot,
  board: Board,
  earlier: Ledger,
  brought: Ledger,
  seat: Size,
  id: MemberId,
  value: Int,
) {
  require before.agrees_with(board, earlier), now.has_counted_member(before, seat, id, value)
  require seat < board.roster.seats.size and board.roster.seats[seat]?.id == id
  require not earlier.has(id), brought.size == earlier.size + 1
  require every other: MemberId { brought.has(other) == (other == id or earlier.has(other)) }

  claim now.agrees_with(board, brought)

  unfold before.agrees_with(board, earlier)
  prove every at, held in board.roster.seats { at == seat or held?.id != id }
  count_differs_at(
    board.roster.seats,
    seat,
    held => is_awaited(held, brought),
    held => is_awaited(held, earlier),
  )
}

// Whether `next` is `board` with a newcomer in a seat that was free.
spec fn has_admitted(board: Board, next: Board, id: MemberId, seat: Size) -> Bool {
  (seats, next_seats) = (board.roster.seats, next.roster.seats)
  id == next.last_id
    and id > board.last_id
    and next.expected == board.expected + 1
    and seat <= seats.size
    and (seat == seats.size or seats[seat] is none)
    and next_seats.size == max(seats.size, seat + 1)
    and next_seats[seat]?.id == id
    and every at, held in seats { at == seat or next_seats[at] == held }
}

proof fn newcomer_is_awaited(
  now: Snapshot,
  board: Board,
  next: Board,
  brought: Ledger,
  id: MemberId,
  seat: Size,
) {
  require now.agrees_with(board, brought), has_admitted(board, next, id, seat)

  claim now.agrees_with(next, brought)

  unfold now.agrees_with(board, brought)
  seats = board.roster.seats
  newcomer = next.roster.seats[seat]
  prove is_awaited(newcomer, brought)
  if seat < seats.size {
    prove next.roster.seats == seats.with_item_at(seat, newcomer)
    count_with(seats, seat, newcomer, held => is_awaited(held, brought))
  } else {
    prove next.roster.seats == seats + [newcomer]
  }

  prove next.roster.seats.count(held => is_awaited(held, brought))
    == seats.count(held => is_awaited(held, brought)) + 1
  unfold now.agrees_with(next, brought)
}

proof fn newcomer_is_honored(
  now: Snapshot,
  board: Board,
  next: Board,
  tickets: [Ticket],
  new: Ticket,
) {
  require now.honors_all(board, tickets), has_admitted(board, next, new.id, new.position.seat)
  require now.has_seat(new.position.seat), new.position.round == now.round, new.purpose is :arrive

  claim now.honors_all(next, tickets + [new])

  prove now.honors(next, new)
  prove every ticket in tickets { now.honors(next, ticket) } by { prove now.honors(board, ticket) }
}

proof fn everyone_is_awaited(now: Snapshot, board: Board, brought: Ledger) {
  require now.is_fresh(), brought.size == 0, board.expected == board.roster.seats.size
  require every held in board.roster.seats { held is not none }

  claim now.agrees_with(board, brought)

  prove board.roster.seats.count(seat => is_awaited(seat, brought)) == board.roster.seats.size
}

proof fn tickets_expire(
  now: Snapshot,
  board: Board,
  next: Board,
  brought: Ledger,
  tickets: [Ticket],
) {
  require now.is_tree(), now.agrees_with(board, brought), now.honors_all(board, tickets)
  require has_everyone(board, brought), next.has_ended_round(board, now.tally(root))

  claim now.next_round().honors_all(next, tickets)

  next_round_is_fresh(now)
  unfold now.agrees_with(board, brought)
}
