// Why a round does end. A group only waits for slots that really are in use, and it reports
// whenever it has heard from them all. So once everyone is in, the reports reach the root level by
// level.

part of proved

spec fn Snapshot.is_on_its_way(self, board: Board, tickets: [Ticket], reports: [Sent]) -> Bool {
  seats = board.roster.seats
  @knows_of(seats.size)
    and @has_sent(reports, seats.size)
    and @has_heard_from_gaps(seats)
    and are_within(tickets, @round, seats.size)
}

// No group has heard of more seats than there are, or from a slot that it doesn't know to be in
// use.
spec fn Snapshot.knows_of(self, seat_count: Int) -> Bool {
  opaque

  every number in 0..@groups.size {
    known = @known_seats(number)
    known <= seat_count
      and (@tally(number).count <= 0 or number * @width < known)
      and every slot in 0..2 * @width {
        if @has_heard_from(number, slot) {
          @tally(number).count > 0 and is_in_use(@width, number, slot, known)
        }
      }
  }
}

// Each complete group's latest tally is among the reports.
spec fn Snapshot.has_sent(self, reports: [Sent], seat_count: Int) -> Bool {
  opaque

  (every sent in reports {
    sent.round < @round
      or (sent.round == @round and sent.from * @width < sent.report.seat_count <= seat_count)
  })
    and every number in 1..@groups.size {
      if @is_complete(number) {
        any sent in reports { @is_latest(sent, number) }
      }
    }
}

spec fn Snapshot.is_latest(self, sent: Sent, from: Int) -> Bool {
  sent.from == from and sent.round == @round and sent.report.tally == @tally(from)
}

spec fn Snapshot.has_heard_from_seat(self, seat: Int) -> Bool {
  @has_heard_from(group_of(@width, seat), slot_of(@width, seat))
}

spec fn Snapshot.has_heard_from_gaps(self, seats: [Entry?]) -> Bool {
  every seat, held in seats { held is not none or @has_heard_from_seat(seat) }
}

spec fn are_within(tickets: [Ticket], round: Int, seat_count: Int) -> Bool {
  every ticket in tickets {
    at = ticket.position
    at.round < round or (at.round == round and at.seat < at.seat_count <= seat_count)
  }
}

proof fn refusal_means_heard(now: Snapshot) {
  require now.is_tree()

  claim every seat: Size {
    every id: MemberId {
      if now.refuses_member(seat, now.round, id) { now.has_heard_from_seat(seat) }
    }
  }
}

proof fn more_seats_do_no_harm(now: Snapshot, reports: [Sent], seat_count: Int, more: Int) {
  require now.knows_of(seat_count), now.has_sent(reports, seat_count), seat_count <= more

  claim now.knows_of(more) and now.has_sent(reports, more)
}

// Whether the group at `at` has counted something new, which came to a slot that's in use.
spec fn Snapshot.has_news(self, before: Snapshot, at: Int, slot: Int, known: Int) -> Bool {
  0 <= slot < 2 * @width
    and is_in_use(@width, at, slot, known)
    and @tally(at).count > 0
    and @has_noted(before, at, slot, known)
    and @is_like(before)
    and 0 <= at < @groups.size
    and every number in 0..@groups.size { number == at or @tally(number) == before.tally(number) }
}

proof fn news_is_known(
  before: Snapshot,
  now: Snapshot,
  at: Int,
  slot: Int,
  known: Int,
  seat_count: Int,
) {
  require before.knows_of(seat_count), now.has_news(before, at, slot, known), known <= seat_count

  claim now.knows_of(seat_count) and at * now.width < now.known_seats(at) <= seat_count
  claim every number in 0..now.groups.size {
    number == at or now.is_complete(number) == before.is_complete(number)
  }
}

proof fn news_is_sent(
  before: Snapshot,
  now: Snapshot,
  at: Size,
  verdict: Verdict,
  earlier: [Sent],
  reports: [Sent],
  seat_count: Int,
) {
  require before.has_sent(earlier, seat_count),
    now.is_like(before),
    now.has_reported(at, verdict),
    verdict is not :refused | :too_late
  require at * now.width < now.known_seats(at) <= seat_count
  require every number in 0..now.groups.size {
    number == at
      or (now.is_complete(number) == before.is_complete(number)
        and now.tally(number) == before.tally(number))
  }

  require if verdict is :completed(report) {
    reports.last() is some(sent)
      and reports == earlier + [sent]
      and sent.from == at
      and sent.round == now.round
      and sent.report == report
  } else {
    reports == earlier
  }

  claim now.has_sent(reports, seat_count)
}

proof fn fresh_round_is_on_its_way(
  now: Snapshot,
  board: Board,
  tickets: [Ticket],
  reports: [Sent],
) {
  require now.is_fresh(), now.groups.size > 0, every held in board.roster.seats { held is not none }
  require every ticket in tickets { ticket.position.round < now.round }
  require every sent in reports { sent.round < now.round }

  claim now.is_on_its_way(board, tickets, reports)
}

// Every seat has been heard from, and every report has been delivered.
spec fn Snapshot.is_quiet(self, reports: [Sent], seat_count: Int) -> Bool {
  (every seat in 0..seat_count { @has_seat(seat) and @has_heard_from_seat(seat) })
    and @refuses_all(reports)
}

spec fn Snapshot.refuses_all(self, reports: [Sent]) -> Bool {
  every sent in reports {
    @refuses_report(sent.from, sent.round, sent.report.tally.count)
  }
}

// The group holds nothing back, and has counted something if it's in use.
spec fn Snapshot.is_done(self, number: Int, seat_count: Int) -> Bool {
  @passed_up(number) == @tally(number)
    and (number * @width >= seat_count or @tally(number).count > 0)
}

proof fn slot_is_heard(now: Snapshot, reports: [Sent], seat_count: Int, number: Int, slot: Int) {
  require now.is_tree(), now.is_quiet(reports, seat_count), 0 <= number < now.groups.size
  require 0 <= slot < 2 * now.width, is_in_use(now.width, number, slot, seat_count)
  require every below in number + 1..now.groups.size { now.is_done(below, seat_count) }

  claim now.has_heard_from(number, slot)

  width = now.width
  if slot < width {
    seat_is_at(width, number, slot)
  } else {
    below = group_below(width, number, slot)
    seat_is_at(width, below, 0)
    prove now.is_done(below, seat_count)
  }
}

proof fn seat_is_at(width: Width, group: Int, slot: Int) {
  require group >= 0, 0 <= slot < width

  claim group_of(width, group * width + slot) == group
    and slot_of(width, group * width + slot) == slot
}

// By induction from the last group, since those below a group have higher numbers.
proof fn quiet_groups_are_done(now: Snapshot, reports: [Sent], seat_count: Int, first: Int) {
  require now.is_tree(),
    now.is_quiet(reports, seat_count),
    now.knows_of(seat_count),
    now.has_sent(reports, seat_count)
  require first > root
  require every number in 0..now.groups.size {
    now.passed_up(number).count >= 0 and precedes(now.passed_up(number), now.tally(number))
  }

  decreases max(now.groups.size - first, 0)

  claim every number in first..now.groups.size { now.is_done(number, seat_count) }

  if first >= now.groups.size { return }
  quiet_groups_are_done(now, reports, seat_count, first + 1)
  if first * now.width < seat_count {
    prove every slot in 0..2 * now.width {
      if is_in_use(now.width, first, slot, seat_count) { now.has_heard_from(first, slot) }
    } by {
      slot_is_heard(now, reports, seat_count, first, slot)
    }

    prove now.has_heard_from(first, 0)

    // So it has reported its latest tally, and that report has been delivered.
    prove now.is_complete(first)
    prove now.refuses_report(first, now.round, now.tally(first).count)
  }
}
