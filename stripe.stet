// What one lock guards: some of the groups of every barrier, and the boards of the barriers whose
// roots are among them. Each method runs under that lock, which its first argument picks.

part of barrier

internal type Verdict =
  // It's a repeat, or out of date, or the barrier is broken.
  | refused
  | counted
  // It completed its group, whose report has to be taken to the group above.
  | completed(Report)
  // It was the last that the round lacked, so the waiters have to be woken.
  | ended_round

// A barrier's key is also what its members wait on.
pub port type Stripe {
  groups: Map<(Notify, Size), Group> = Map(),
  boards: Map<Notify, Board> = Map(),
  barriers_made: Size = 0,
}

internal fn Stripe.count_barrier(edit self, _lock: Int) -> Size {
  @barriers_made += 1
  @barriers_made
}

// These are called under a group's lock.

internal fn Stripe.ensure_group(edit self, _lock: Int, key: Notify, width: Width, number: Size) {
  _ = @groups.get_or_insert_by((key, number), () => Group.new(width, number))
}

internal fn Stripe.remove_group(edit self, _lock: Int, key: Notify, number: Size) {
  _ = @groups.swap_remove((key, number))
}

internal fn Stripe.arrive(edit self, _lock: Int, key: Notify, arrival: Arrival) -> Verdict {
  edit counter = @groups.get((key, arrival.place.group)) else return :refused
  if not counter.record(arrival) { return :refused }
  if arrival.place.group != root {
    return if counter.report(arrival.round) is some(report) { :completed(report) } else { :counted }
  }

  edit current = @boards.get(key) else return :refused
  if current.end_round_if_complete(arrival.round, counter.tally) { :ended_round } else { :counted }
}

internal fn Stripe.report(self, _lock: Int, key: Notify, number: Size, round: Round) -> Report?
    uses nothing {
  (try @groups.get((key, number))).report(round)
}

internal fn Stripe.has_arrived(
  self,
  _lock: Int,
  key: Notify,
  place: Place,
  round: Round,
  id: MemberId,
) -> Bool uses nothing {
  @groups.get((key, place.group)) is some(counter) and counter.has_heard(place.slot, round, id)
}

// These are called under the root's lock.

internal fn Stripe.add_board(edit self, _lock: Int, key: Notify) { @boards[key] = Board.new() }

// Returns the most seats that the barrier has had, or none if it was already closed.
internal fn Stripe.remove_board(edit self, _lock: Int, key: Notify) -> Size? uses tasks {
  removed = try @boards.swap_remove(key)
  key.wake_all()
  removed.most_seats
}

// Returns the most seats that the barrier has had, if it's now broken.
internal fn Stripe.break_with(edit self, _lock: Int, key: Notify, take reason: Broken) -> Size?
    uses tasks {
  edit current = try @boards.get(key)
  if current.break_with(reason) { key.wake_all() }
  if current.broken is none { none } else { current.most_seats }
}

internal fn Stripe.admit(edit self, _lock: Int, key: Notify, name: Str) -> (MemberId, Position)
    fails Broken {
  @board(key).admit(name)
}

internal fn Stripe.start_leaving(edit self, _lock: Int, key: Notify, id: MemberId) -> Position? {
  edit current = try @boards.get(key)
  current.start_leaving(id)
}

internal fn Stripe.finish_leaving(edit self, _lock: Int, key: Notify, id: MemberId) {
  if edit @boards.get(key) is some(current) { current.finish_leaving(id) }
}

internal fn Stripe.position(self, _lock: Int, key: Notify, id: MemberId) -> Position
    fails Misuse | Broken uses nothing {
  @board(key).position(id)
}

internal fn Stripe.outcome(self, _lock: Int, key: Notify, id: MemberId, round: Round) -> Outcome?
    fails Misuse | Broken uses nothing {
  @board(key).outcome(id, round)
}

// Returns the round that's under way, and who has each seat.
internal fn Stripe.seating(self, _lock: Int, key: Notify) -> (Round, List<Entry?>) fails Broken
    uses nothing {
  current = @board(key)
  current.check_unbroken()
  (current.round, current.roster.seats)
}

internal fn Stripe.check_unbroken(self, _lock: Int, key: Notify) fails Broken uses nothing {
  @board(key).check_unbroken()
}

fn Stripe.board(self, key: Notify) -> edit Board fails Broken {
  @boards.get(key) else fail Broken.closed
}
