// Why a dismissal is fair. A headcount never exceeds the numbers that have been brought, so the
// quorum is met. And a member whose group has a cutoff for it, and no number from it, never gets
// one in.

part of proved

// A timeout's count of the numbers in the first few groups.
data Headcount { round: Round, groups: Size = 0, numbers: Int = 0 }

// A member whose group hadn't heard from it, after taking a cutoff that covers it.
data Latecomer { id: MemberId, round: Round }

// What threads have found as they settle timeouts, and every member that they've ever dismissed.
data Timeouts {
  headcounts: List<Headcount> = [],
  cutoffs: List<Cutoff> = [],
  latecomers: List<Latecomer> = [],
  dismissed: List<MemberId> = [],
}

spec fn Snapshot.is_fair(self, board: Board, timeouts: Timeouts, brought: Ledger) -> Bool {
  @bounds_all(timeouts.headcounts, numbers_in(brought))
    and @has_due_cutoffs(board, timeouts.cutoffs)
    and @shuts_out_all(board, timeouts, brought)
}

spec fn Snapshot.numbers_before(self, end: Int) -> Int {
  range_list(0, end).sum(number => @own_numbers(number))
}

spec fn Snapshot.bounds_all(self, headcounts: [Headcount], numbers: Int) -> Bool {
  opaque

  (every number in 0..@groups.size { @own_numbers(number) >= 0 })
    and @numbers_before(@groups.size) == numbers
    and every count in headcounts {
      count.groups <= @groups.size
        and count.round <= @round
        and (count.round < @round or count.numbers <= @numbers_before(count.groups))
    }
}

// Only a round that's dismissing has cutoffs.
spec fn is_due(cutoff: Cutoff, board: Board) -> Bool {
  cutoff.round < board.round or (cutoff.round == board.round and board.is_dismissing)
}

spec fn Snapshot.has_due_cutoffs(self, board: Board, cutoffs: [Cutoff]) -> Bool {
  (every cutoff in cutoffs { is_due(cutoff, board) }) and every number in 0..@groups.size {
    if @cutoff(number) is some(cutoff) { is_due(cutoff, board) }
  }
}

// The member has brought no number to this round, and can't.
spec fn Snapshot.shuts_out(self, board: Board, id: MemberId, brought: Ledger) -> Bool {
  id <= board.last_id
    and not has_number(brought, id)
    and not board.roster.keeps_seat_for(id)
    and every seat, held in board.roster.seats { held?.id != id or @cuts_off(seat, id) }
}

spec fn Snapshot.shuts_out_all(self, board: Board, timeouts: Timeouts, brought: Ledger) -> Bool {
  (every late in timeouts.latecomers {
    late.round < @round or (late.round == @round and @shuts_out(board, late.id, brought))
  })
    and (every id in timeouts.dismissed { board.has_gone(id) and @shuts_out(board, id, brought) })
    and every entry in board.dismissed { timeouts.dismissed.has(entry.id) }
}

proof fn numbers_before_grows(before: Snapshot, now: Snapshot, at: Int, more: Int, end: Int) {
  require now.has_taken(before, at, more), 0 <= end <= now.groups.size

  claim now.numbers_before(end) == before.numbers_before(end) + if 0 <= at < end { more } else { 0 }

  if end > 0 { numbers_before_grows(before, now, at, more, end - 1) }
}

proof fn headcounts_stay_bounded(
  before: Snapshot,
  now: Snapshot,
  at: Int,
  more: Int,
  headcounts: [Headcount],
  numbers: Int,
) {
  require before.bounds_all(headcounts, numbers), now.is_like(before)
  require now.has_taken(before, at, more), 0 <= at < now.groups.size, more >= 0

  claim now.bounds_all(headcounts, numbers + more)

  numbers_before_grows(before, now, at, more, now.groups.size)
}

proof fn part_is_no_more(now: Snapshot, part: Int, end: Int) {
  require 0 <= part <= end, every number in 0..end { now.own_numbers(number) >= 0 }

  claim now.numbers_before(part) <= now.numbers_before(end)

  if end > part { part_is_no_more(now, part, end - 1) }
}

proof fn next_round_is_fair(
  now: Snapshot,
  board: Board,
  next: Board,
  timeouts: Timeouts,
  brought: Ledger,
  empty: Ledger,
) {
  require now.is_tree(), now.round == board.round, now.is_fair(board, timeouts, brought)
  require next.has_ended_round(board, now.tally(root)), now.next_round().is_fresh(), empty.size == 0

  claim now.next_round().is_fair(next, timeouts, empty)
}

// Whether this is `before`, but for its cutoffs.
spec fn Snapshot.counts_as(self, before: Snapshot) -> Bool {
  @is_like(before)
    and (every number in 0..@groups.size {
      @tally(number) == before.tally(number)
        and @passed_up(number) == before.passed_up(number)
        and @known_seats(number) == before.known_seats(number)
        and @own_numbers(number) == before.own_numbers(number)
        and every slot in 0..2 * @width {
          @has_heard_from(number, slot) == before.has_heard_from(number, slot)
        }
    })
    and every at: Size {
      every round: Round {
        every serial: Int {
          @refuses_member(at, round, serial) == before.refuses_member(at, round, serial)
            and @refuses_report(at, round, serial) == before.refuses_report(at, round, serial)
        }
      }
    }
}

proof fn cutoff_changes_no_count(
  before: Snapshot,
  now: Snapshot,
  board: Board,
  tickets: [Ticket],
  reports: [Sent],
  headcounts: [Headcount],
  brought: Ledger,
) {
  require now.counts_as(before), before.is_tree()
  require is_sound(before, board, tickets, reports, brought)
  require before.is_on_its_way(board, tickets, reports)
  require before.bounds_all(headcounts, numbers_in(brought))

  claim is_sound(now, board, tickets, reports, brought)
  claim now.is_on_its_way(board, tickets, reports)
  claim now.bounds_all(headcounts, numbers_in(brought))

  sums_agree(before, now, now.groups.size)
  prove every count in headcounts {
    now.numbers_before(count.groups) == before.numbers_before(count.groups)
  } by {
    sums_agree(before, now, count.groups)
  }

  prove every number in 0..now.groups.size { now.is_complete(number) == before.is_complete(number) }
}

proof fn sums_agree(before: Snapshot, now: Snapshot, end: Int) {
  require now.counts_as(before), 0 <= end <= now.groups.size

  spec groups = range_list(0, end)

  claim groups.sum(number => now.held_count(number))
    == groups.sum(number => before.held_count(number))
  claim groups.sum(number => now.held_numbers(number))
    == groups.sum(number => before.held_numbers(number))
  claim groups.sum(number => now.held_sum(number)) == groups.sum(number => before.held_sum(number))
  claim now.numbers_before(end) == before.numbers_before(end)

  if end > 0 { sums_agree(before, now, end - 1) }
}
