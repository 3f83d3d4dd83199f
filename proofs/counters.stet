// A barrier's real hub and groups, in one value. Each method is what happens under one lock.

part of proved

// A group that no join has made yet is just like a new one, so here they all exist from the start.
type Counters { tree: Tree, hub: Hub, lower: List<Group> }

spec fn Counters.at(self, round: Int) -> Snapshot {
  Snapshot { width: @tree.width, groups: [@hub.group] + @lower, round }
}

spec fn Counters.now(self) -> Snapshot { @at(@hub.board.round) }

fn Counters.new(tree: Tree, lower_groups: u32) -> Counters {
  claim result.now().is_tree() and result.now().is_fresh() and result.hub.board.is_new()
  claim every number in 0..result.now().groups.size { result.now().cutoff(number) is none }

  lower = List.filled_by(lower_groups, at => Group.new(tree.width, at + 1))
  Counters { tree, hub: Hub.new(tree.width), lower }
}

// The round has ended with the root's tally if the verdict says so, and otherwise goes on as it
// was.
spec fn Counters.has_judged(self, before: Board, verdict: Verdict) -> Bool {
  if verdict is not :ended_round | :ended_with_sleepers(_) { return identical(@hub.board, before) }
  @hub.board.has_ended_round(before, @at(before.round).tally(root))
}

// This is `Stripe.arrive`, with a list in place of its maps.
fn Counters.deliver(edit self, arrival: Arrival) -> Verdict {
  spec before = (old self).now()
  spec at = arrival.place.group

  proved require @is_working() and at < before.groups.size and arrival.place.slot < 2 * before.width
  proved require arrival.round == before.round
    or before.groups[at].refuses(arrival.place.slot, arrival.round, arrival.serial)

  claim (result is :refused)
    == before.groups[at].refuses(arrival.place.slot, arrival.round, arrival.serial)
  claim (result is :too_late) == before.groups[at].is_too_late(arrival)
  claim if result is :refused | :too_late {
    identical(@now(), before) and identical(@hub.board, old @hub.board)
  } else {
    @at(before.round).has_accepted(before, arrival)
      and @at(before.round).has_noted(before, at, arrival.place.slot, arrival.seat_count)
  }

  claim @has_judged(old @hub.board, result)
  claim if result is :counted and at == root {
    @at(before.round).tally(root).count != @hub.board.expected
  }

  claim @at(before.round).has_reported(at, result)

  if arrival.place.group == root { return @hub.arrive(arrival) }
  arrive_below_root(edit @lower[arrival.place.group - 1], arrival)
}

fn Counters.count_member(edit self, id: MemberId, position: Position, value: Int?) -> Verdict {
  spec before = (old self).now()
  spec at = group_of(before.width, position.seat)
  spec is_refused = before.refuses_member(position.seat, position.round, id)
  spec is_too_late = not is_refused and value is not none and before.cuts_off(position.seat, id)

  proved require @is_working() and before.has_seat(position.seat)
  proved require position.round == before.round or is_refused

  claim (result is :refused) == is_refused and (result is :too_late) == is_too_late
  claim if is_refused or is_too_late {
    identical(@now(), before) and identical(@hub.board, old @hub.board)
  } else {
    @at(before.round).has_counted_member(before, position.seat, id, value)
      and @at(before.round)
        .has_noted(before, at, slot_of(before.width, position.seat), position.seat_count)
  }

  claim @has_judged(old @hub.board, result) and @at(before.round).is_tree()
  claim if result is :counted and at == root {
    @at(before.round).tally(root).count != @hub.board.expected
  }

  claim @at(before.round).has_reported(at, result)

  arrival = @tree.member_arrival(id, position, value)
  verdict = @deliver(arrival)
  proof if not is_refused and not is_too_late {
    member_is_counted(before, @at(before.round), arrival, position.seat, value)
  }

  verdict
}

fn Counters.count_report(edit self, from: Size, round: Round, report: Report) -> Verdict {
  spec before = (old self).now()
  spec at = group_of(before.width, from - 1)
  spec is_refused = before.refuses_report(from, round, report.tally.count)

  proved require @is_working() and root < from < before.groups.size and report.tally.count > 0
  proved require round == before.round or is_refused

  claim (result is :refused) == is_refused and result is not :too_late
  claim if is_refused {
    identical(@now(), before) and identical(@hub.board, old @hub.board)
  } else {
    @at(before.round).has_counted_report(before, from, report.tally)
      and @at(before.round)
        .has_noted(before, at, before.width + slot_of(before.width, from - 1), report.seat_count)
  }

  claim @has_judged(old @hub.board, result) and @at(before.round).is_tree()
  claim if result is :counted and at == root {
    @at(before.round).tally(root).count != @hub.board.expected
  }

  claim @at(before.round).has_reported(at, result)
  claim @at(before.round).refuses_report(from, round, report.tally.count)

  arrival = @tree.group_arrival(from, round, report)
  prove is_from_group(before.width, arrival, from)
  verdict = @deliver(arrival)
  proof if not is_refused { report_is_counted(before, @at(before.round), arrival, from) }
  verdict
}

fn Counters.group(self, number: Size) -> read Group {
  if number == root { @hub.group } else { @lower[number - 1] }
}

fn Counters.cut_off(edit self, at: Size, cutoff: Cutoff) {
  spec before = (old self).now()

  proved require @is_working() and at < before.groups.size

  claim @is_working() and @now().counts_as(before) and identical(@hub.board, old @hub.board)
  claim every number in 0..before.groups.size {
    @now().cutoff(number) == before.cutoff(number)
      or (@now().cutoff(number) == cutoff
        and if before.cutoff(number) is some(earlier) {
          cutoff.covers(earlier.round, earlier.last_id)
        })
  }

  if at == root { @hub.group.cut_off(cutoff) } else { @lower[at - 1].cut_off(cutoff) }
}

spec fn Counters.is_working(self) -> Bool { @now().is_tree() and @hub.board.broken is none }
