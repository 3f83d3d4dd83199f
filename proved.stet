// The proof that joins the parts. Nothing here is built into a program.
//
// No call holds two locks, so whatever threads do to a barrier is a series of steps, each under one
// lock. A `Run` takes those steps on the real board and groups. Its methods can be called in any
// order, and any arrival or report can be held up for ever, or repeated. Its claims hold
// throughout.
//
// The steps are written by hand to match the calls in tree/, and no proof ties the two together. So
// a change to what those calls do under each lock needs a matching change here.
//
// It leaves out breaks, after which the board's own claim says that no round ends.

part proofs/counters
part proofs/dismissals
part proofs/members
part proofs/progress
part proofs/snapshot
part proofs/totals

import ./board { Board, Position, Succession }
import ./group { Arrival, Cutoff, Group, Report, Round, Tally }
import ./hub { Hub, Verdict, arrive_below_root }
import ./layout { Place, Width, group_below, is_in_use, place_of_group, place_of_seat, root }
import ./roster { Entry, MemberId }
import ./tree { Quorum, Tree }

// What each member has brought to a round, going by which arrivals weren't refused. One that left
// or was dismissed without arriving has brought nothing.
type Ledger = Map<MemberId, Int?>

spec fn has_number(brought: Ledger, id: MemberId) -> Bool {
  brought.get(id) is some(value) and value is not none
}

spec fn meets(quorum: Quorum?, brought: Ledger) -> Bool {
  quorum is some(needed) and numbers_in(brought) >= needed
}

spec fn numbers_in(brought: Ledger) -> Int { brought.values().count(value => value is not none) }
spec fn total_of(brought: Ledger) -> Int { brought.values().sum(value => value else 0) }

// A position that the board once gave to some thread, and what that thread may do next.
data Ticket { id: MemberId, position: Position, purpose: Purpose }
type Purpose = arrive | tell_group | free_seat

// A report that some thread has been given to take to the group above.
data Sent { from: Size, round: Round, report: Report }

pub type Run {
  counters: Counters,
  tickets: List<Ticket> = [],
  reports: List<Sent> = [],
  delivered: List<Sent> = [],
  brought: Ledger = Map(),
  timeouts: Timeouts = Timeouts {},
}
  // No round ever has a number from a member who was dismissed from it, or from an earlier one.
  claim every id in @timeouts.dismissed { not has_number(@brought, id) }
  // The board only dismisses from a round that has its quorum.
  claim not @counters.hub.board.is_dismissing or meets(@counters.tree.quorum, @brought)
  claim @counters.is_working()
  claim is_sound(@counters.now(), @counters.hub.board, @tickets, @reports, @brought)
  claim @counters.now().is_on_its_way(@counters.hub.board, @tickets, @reports)
  claim @counters.now().refuses_all(@delivered)
  claim @counters.now().is_fair(@counters.hub.board, @timeouts, @brought)
  claim every id, parting in @counters.hub.board.partings {
    not parting.next.has_seat()
      or @tickets.has(Ticket { id, position: parting.next, purpose: :arrive })
  }
  // A full count at the root would have ended the round.
  claim @counters.hub.board.expected == 0
    or @counters.now().tally(root).count != @counters.hub.board.expected

spec fn is_sound(
  now: Snapshot,
  board: Board,
  tickets: [Ticket],
  reports: [Sent],
  brought: Ledger,
) -> Bool {
  now.adds_up_to(brought.size, numbers_in(brought), total_of(brought))
    and now.explains_all(reports)
    and now.agrees_with(board, brought)
    and now.honors_all(board, tickets)
    and every seat in 0..board.roster.seats.size { now.has_seat(seat) }
}

// Whether everyone on the roster has arrived, or has told its group that it's leaving. That
// includes the dismissed and the replaced. A successor that has yet to get its seat hasn't arrived.
spec fn has_everyone(board: Board, brought: Ledger) -> Bool {
  board.roster.successors.is_empty() and every seat in board.roster.seats {
    if seat is some(entry) { brought.has(entry.id) }
  }
}

// The spec's promise, about a step that returns the ledger if it ends the round.
spec fn keeps_promise(before: Board, now: Board, ended: Ledger?) -> Bool {
  brought = ended else return identical(now, before)
  now.round == before.round + 1
    and has_everyone(before, brought)
    and now.last.total == total_of(brought)
    and now.last.numbers == numbers_in(brought)
    and now.last.names_exactly(before.dismissed)
    and every entry in before.dismissed { not has_number(brought, entry.id) }
}

// A round that has had any members is never left open once they're all in, and every report has
// been delivered.
pub proof fn no_round_is_stuck(run: Run) {
  require has_everyone(run.counters.hub.board, run.brought)
  require every sent in run.reports { run.delivered.has(sent) }

  claim run.brought.size == 0

  (now, board) = (run.counters.now(), run.counters.hub.board)
  seats = board.roster.seats
  unfold now.agrees_with(board, run.brought)
  quiet_groups_are_done(now, run.reports, seats.size, 1)
  root_precedes_total(now, now.groups.size)
  count_range(seats, seat => is_awaited(seat, run.brought))
}

// Nobody acts for a successor until it has its seat. The replacement hasn't returned it by then,
// and a timeout only dismisses those who are seated.
fn Run.is_in_hand(self, ticket: Size) -> Bool {
  ticket < @tickets.size
    and @counters.hub.board.roster.successors.all(
      (_, successor) => successor.id != @tickets[ticket].id
    )
}

// A run can seat as many members as its groups have room for.
pub fn Run.new(tree: Tree, lower_groups: u32) -> Run {
  counters = Counters.new(tree, lower_groups)
  brought = Ledger()
  proof fresh_round_adds_up(counters.now())
  Run { counters, brought }
}

pub fn Run.join(edit self, name: Str) {
  require @counters.hub.board.roster.seats.size / @counters.tree.width <= @counters.lower.size

  spec now = @counters.now()
  spec board = @counters.hub.board
  prove now.has_seat(board.roster.seats.size)

  (id, position) = @counters.hub.board.admit(name)
  if not position.has_seat() { return @timeouts.dismissed.push(id) }

  ticket = Ticket { id, position, purpose: :arrive }
  proof {
    more_seats_do_no_harm(now, @reports, board.roster.seats.size, position.seat_count)
    prove now.tally(root).count <= board.expected by {
      if now.tally(root).count >= @brought.size {
        full_count_is_everything(now, @brought.size, numbers_in(@brought), total_of(@brought))
      }
    }

    newcomer_is_awaited(now, board, @counters.hub.board, @brought, id, position.seat)
  }

  @tickets.push(ticket)
}

// A member learns its next position as it collects a total.
pub fn Run.collect(edit self, id: MemberId, round: Round) -> i128? {
  outcome = try @counters.hub.board.outcome(id, round)
  if outcome.next.has_seat() {
    @tickets.push(Ticket { id, position: outcome.next, purpose: :arrive })
  }

  outcome.summary.total
}

// A copy of a member whose arrival was refused asks where it should have been.
pub fn Run.catch_up(edit self, id: MemberId) {
  @tickets.push(Ticket { id, position: @counters.hub.board.position(id), purpose: :arrive })
}

pub fn Run.start_leaving(edit self, id: MemberId) {
  proof unfold @counters.now().agrees_with(@counters.hub.board, @brought)
  position = @counters.hub.board.start_leaving(id) else return
  @tickets.push(Ticket { id, position, purpose: :tell_group })
}

// From here the old member is like any leaver. Finishing its departure seats the successor, unless
// that has moved up.
pub fn Run.start_replacing(edit self, id: MemberId, name: Str) {
  spec now = @counters.now()
  spec board = @counters.hub.board
  proof unfold now.agrees_with(board, @brought)

  Succession { vacated, successor, position } =
    @counters.hub.board.start_replacing(@counters.tree.width, id, name)
  prove now.tally(root).count <= board.expected by {
    if now.tally(root).count >= @brought.size {
      full_count_is_everything(now, @brought.size, numbers_in(@brought), total_of(@brought))
    }
  }

  proof {
    next = @counters.hub.board
    seat = if position.has_seat() { Int(position.seat) } else { -1 }
    prove has_replaced(board, next, vacated.seat, seat)
    successor_is_awaited(now, board, next, @brought, vacated.seat, seat)
    tickets_outlast_replacement(now, board, next, @brought, @tickets, vacated.seat, seat)
  }

  @tickets.push(Ticket { id, position: vacated, purpose: :tell_group })
  if position.has_seat() {
    @tickets.push(Ticket { id: successor, position, purpose: :arrive })
  } else {
    @timeouts.dismissed.push(successor)
  }
}

pub fn Run.finish_leaving(edit self, ticket: Size) {
  require ticket < @tickets.size and @tickets[ticket].purpose is :free_seat

  proof unfold @counters.now().agrees_with(@counters.hub.board, @brought)
  proof refusal_means_heard(@counters.now())
  @counters.hub.board.finish_leaving(@tickets[ticket].id)
}

// A timeout counts the numbers in a round, one group at a time.
pub fn Run.start_headcount(edit self) {
  proof unfold @counters.now().bounds_all(@timeouts.headcounts, numbers_in(@brought))
  @timeouts.headcounts.push(Headcount { round: @counters.hub.board.round })
}

pub fn Run.count_next_group(edit self, headcount: Size) {
  require headcount < @timeouts.headcounts.size
  require @timeouts.headcounts[headcount].groups <= @counters.lower.size

  proof unfold @counters.now().bounds_all(@timeouts.headcounts, numbers_in(@brought))
  Headcount { round, groups, numbers } = @timeouts.headcounts[headcount]
  found = @counters.group(groups).own_numbers(round)
  prove round < @counters.hub.board.round or found == @counters.now().own_numbers(groups)
  @timeouts.headcounts.push(Headcount { round, groups: groups + 1, numbers: numbers + found })
}

pub fn Run.start_dismissing(edit self, headcount: Size) {
  require headcount < @timeouts.headcounts.size

  spec now = @counters.now()
  Headcount { round, groups, numbers } = @timeouts.headcounts[headcount]
  quorum = @counters.tree.quorum else return
  if numbers < quorum { return }
  proof {
    unfold now.agrees_with(@counters.hub.board, @brought)
    part_is_no_more(now, groups, now.groups.size)
  }

  _ = @counters.hub.board.start_dismissing(round)
}

// Any thread can carry on a dismissal that has begun, without counting.
pub fn Run.take_cutoff(edit self, round: Round) {
  @timeouts.cutoffs.push(@counters.hub.board.cutoff(round) else return)
}

pub fn Run.seal(edit self, round: Round) {
  proof unfold @counters.now().agrees_with(@counters.hub.board, @brought)
  @counters.hub.board.seal(round)
}

pub fn Run.cut_off(edit self, cutoff: Size, group: Size) {
  require cutoff < @timeouts.cutoffs.size and group <= @counters.lower.size

  spec before = @counters.now()
  @counters.cut_off(group, @timeouts.cutoffs[cutoff])
  proof cutoff_changes_no_count(
    before,
    @counters.now(),
    @counters.hub.board,
    @tickets,
    @reports,
    @timeouts.headcounts,
    @brought,
  )
}

// A timeout asks about a member, once its group has a cutoff for it. An arrival that's too late has
// found the same.
pub fn Run.find_latecomer(edit self, ticket: Size) {
  require @is_in_hand(ticket)

  spec now = @counters.now()
  prove now.honors(@counters.hub.board, @tickets[ticket])

  Ticket { id, position, .. } = @tickets[ticket]
  place = place_of_seat(@counters.tree.width, position.seat)
  group = @counters.group(place.group)
  cutoff = group.cutoff else return
  if not cutoff.covers(position.round, id) or group.has_heard(place.slot, position.round, id) {
    return
  }

  prove not now.refuses_member(position.seat, position.round, id)
  prove now.cuts_off(position.seat, id)
  @timeouts.latecomers.push(Latecomer { id, round: position.round })
}

pub fn Run.dismiss(edit self, latecomer: Size) {
  require latecomer < @timeouts.latecomers.size

  proof unfold @counters.now().agrees_with(@counters.hub.board, @brought)
  Latecomer { id, round } = @timeouts.latecomers[latecomer]
  position = @counters.hub.board.dismiss(id, round) else return
  @timeouts.dismissed.push(id)
  @tickets.push(Ticket { id, position, purpose: :arrive })
  @tickets.push(Ticket { id, position, purpose: :tell_group })
}

// Takes a member, or one that's leaving, as far as its own group.
pub fn Run.arrive(edit self, ticket: Size, value: Int?) -> Ledger? {
  require @is_in_hand(ticket)

  spec member = (old @tickets)[ticket].id
  spec is_current = (old @tickets)[ticket].position.round == old @counters.hub.board.round
  spec is_member = (old @counters.hub.board.roster.seats).any(seat => seat?.id == member)
  spec is_due = is_current and is_member and not (old @brought).has(member)

  claim keeps_promise(old @counters.hub.board, @counters.hub.board, result)

  // A member's first arrival in the current round is accepted, and nothing else is. Only a round
  // that's dismissing can find it too late instead.
  claim if Counters.count_member returned :too_late { old @counters.hub.board.is_dismissing }
  claim (Counters.count_member returned :refused) == not is_due
  claim if is_due and not Counters.count_member returned :too_late {
    (result else @brought).get(member) is some(entered) and entered == value
  } else {
    identical(@brought, old @brought)
  }

  spec before = @counters.now()
  spec board = @counters.hub.board
  proof unfold before.agrees_with(board, @brought)

  Ticket { id, position, purpose } = @tickets[ticket]
  prove before.honors(board, @tickets[ticket])
  verdict = @counters.count_member(id, position, value)
  spec now = @counters.at(before.round)
  if verdict is :too_late { return none }
  if purpose is :tell_group { @tickets.push(Ticket { id, position, purpose: :free_seat }) }
  if verdict is :refused { return none }

  @brought[id] = value
  proof member_adds_to_total(
    before,
    now,
    position.seat,
    id,
    value,
    old @brought.size,
    numbers_in(old @brought),
    total_of(old @brought),
  )
  proof member_is_no_longer_awaited(
    before,
    now,
    board,
    old @brought,
    @brought,
    position.seat,
    id,
    value,
  )
  if verdict is :completed(report) {
    from = place_of_seat(@counters.tree.width, position.seat).group
    @reports.push(Sent { from, round: position.round, report })
  }

  proof headcounts_stay_bounded(
    before,
    now,
    group_of(now.width, position.seat),
    Int(value is not none),
    @timeouts.headcounts,
    numbers_in(old @brought),
  )
  prove now.is_fair(board, @timeouts, @brought)
  prove now.explains_all(@reports)
  prove now.honors_all(board, @tickets)
  proof {
    (at, seat_count) = (group_of(now.width, position.seat), board.roster.seats.size)
    news_is_known(
      before,
      now,
      at,
      slot_of(now.width, position.seat),
      position.seat_count,
      seat_count,
    )
    news_is_sent(before, now, at, verdict, old @reports, @reports, seat_count)
    prove now.has_heard_from_gaps(board.roster.seats)
    prove now.refuses_all(@delivered)
  }

  settle(
    @counters,
    proof_only(board),
    verdict,
    @tickets,
    @reports,
    @delivered,
    @timeouts,
    edit @brought,
  )
}

// Takes a report up one level.
pub fn Run.pass_up(edit self, sent: Size) -> Ledger? {
  require sent < @reports.size

  claim keeps_promise(old @counters.hub.board, @counters.hub.board, result)

  spec before = @counters.now()
  spec board = @counters.hub.board

  Sent { from, round, report } = @reports[sent]
  verdict = @counters.count_report(from, round, report)
  @delivered.push(Sent { from, round, report })
  spec now = @counters.at(before.round)
  if verdict is :refused { return none }

  proof report_keeps_total(
    before,
    now,
    from,
    report.tally,
    @brought.size,
    numbers_in(@brought),
    total_of(@brought),
  )
  if verdict is :completed(next) {
    @reports.push(Sent {
      from: place_of_group(@counters.tree.width, from).group,
      round,
      report: next,
    })
  }

  prove now.explains_all(@reports)
  prove now.honors_all(board, @tickets)
  prove now.agrees_with(board, @brought)
  proof headcounts_stay_bounded(before, now, root, 0, @timeouts.headcounts, numbers_in(@brought))
  prove now.is_fair(board, @timeouts, @brought)
  proof {
    (at, seat_count) = (group_of(now.width, from - 1), board.roster.seats.size)

    news_is_known(
      before,
      now,
      at,
      now.width + slot_of(now.width, from - 1),
      report.seat_count,
      seat_count,
    )
    news_is_sent(before, now, at, verdict, old @reports, @reports, seat_count)
    prove now.has_heard_from_gaps(board.roster.seats)
  }

  settle(
    @counters,
    proof_only(board),
    verdict,
    @tickets,
    @reports,
    @delivered,
    @timeouts,
    edit @brought,
  )
}

// If the verdict announces the round's end, returns its ledger and starts a new one.
fn settle(
  counters: Counters,
  board: ProofOnly<Board>,
  verdict: Verdict,
  tickets: [Ticket],
  reports: [Sent],
  delivered: [Sent],
  timeouts: Timeouts,
  edit brought: Ledger,
) -> Ledger? {
  spec now = counters.at(board.round)

  proved require now.is_tree() and board.broken is none and counters.has_judged(board, verdict)
  proved require is_sound(now, board, tickets, reports, brought)
  proved require now.is_on_its_way(board, tickets, reports) and now.refuses_all(delivered)
  proved require now.is_fair(board, timeouts, brought)

  claim keeps_promise(board, counters.hub.board, result)
    and identical(result else brought, old brought)
  claim is_sound(counters.now(), counters.hub.board, tickets, reports, brought)
  claim counters.now().is_fair(counters.hub.board, timeouts, brought)
  claim counters.now().is_on_its_way(counters.hub.board, tickets, reports)
    and counters.now().refuses_all(delivered)
    and (result is none or counters.now().tally(root).count == 0)

  if verdict is not :ended_round | :ended_with_sleepers(_) { return none }
  proof {
    unfold now.agrees_with(board, brought)
    full_count_is_everything(now, brought.size, numbers_in(brought), total_of(brought))
    next_round_is_fresh(now)
    fresh_round_adds_up(counters.now())
    reports_expire(now, reports)
    tickets_expire(now, board, counters.hub.board, brought, tickets)
    fresh_round_is_on_its_way(counters.now(), counters.hub.board, tickets, reports)
  }

  ended = replace(edit brought, Map())
  proof next_round_is_fair(now, board, counters.hub.board, timeouts, ended, brought)
  ended
}
