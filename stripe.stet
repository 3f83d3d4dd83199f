// What one lock guards: the roots of some barriers, and some of the lower groups of every barrier.
// Each method runs under that lock, which its first argument picks.

part of barrier

// What a member finds as it begins to wait.
internal type Turn = told(News) | waiting(Duty) | shares_threads

// What ends a wait in the relay, with the bells that the waiter has to ring if its round has ended.
internal data Release { news: News, bells: Bells = no_bells }

// The round that's under way, who has each seat or is taking it over, and the latest id given out.
internal data Seating { round: Round, seats: List<Entry?>, last_id: MemberId }

// The latest members to join, and how many seats there now are.
internal data Newcomers { members: List<RollLine>, seat_count: Size }

// What holds for all of a barrier's lower groups at one lock. A stopped task has time to leave one
// at each lock, and not to visit each group.
type Notice =
  // Any groups that are left take no arrivals, and a join that's under way mustn't remake the
  // others.
  | broken
  // A group takes this before its next arrival.
  | cutoff(Cutoff)

// A barrier's key is also what its members wait on.
pub port type Stripe {
  groups: Map<(Notify, Size), Group> = Map(),
  hubs: Map<Notify, Hub> = Map(),
  notices: Map<Notify, Notice> = Map(),
  endings: Endings,
  barriers_made: Size = 0,
}
  claim every _, hub in @hubs { hub.relay.is_in(hub.board.round) }

internal fn Stripe.count_barrier(edit self, _lock: Int) -> Size {
  @barriers_made += 1
  @barriers_made
}

// This only needs a lock so that its caller doesn't need `tasks`.
internal fn Stripe.wake(self, _lock: Int, key: Notify, lanes: LaneBells?) uses tasks {
  claim wake_waiters(key, lanes) called

  wake_waiters(key, lanes)
}

// These are called under a group's lock.

internal fn Stripe.ensure_group(edit self, _lock: Int, key: Notify, width: Width, number: Size) {
  if @notices.get(key) is some(:broken) { return }
  _ = @groups.get_or_insert_by((key, number), () => Group.new(width, number))
}

// Removes a group of a broken barrier, and puts all of its groups here out of use.
internal fn Stripe.retire_group(edit self, _lock: Int, key: Notify, number: Size) {
  _ = @groups.swap_remove((key, number))
  @notices[key] = :broken
}

// Forgets a closed barrier, once its groups are gone.
internal fn Stripe.forget(edit self, _lock: Int, key: Notify) { _ = @notices.swap_remove(key) }

internal fn Stripe.arrive(edit self, _lock: Int, key: Notify, arrival: Arrival) -> Verdict {
  if arrival.place.group == root {
    edit hub = @hubs.get(key) else return :refused
    return hub.arrive(arrival)
  }

  edit counter = @groups.get((key, arrival.place.group)) else return :refused
  match @notices.get(key) {
    some(:broken) => return :refused
    some(:cutoff(cutoff)) => counter.cut_off(cutoff)
    none => {}
  }

  arrive_below_root(edit counter, arrival)
}

internal fn Stripe.report(self, _lock: Int, key: Notify, number: Size, round: Round) -> Report?
    uses nothing {
  (try @groups.get((key, number))).report(round)
}

internal fn Stripe.has_arrived(
  self,
  _lock: Int,
  key: Notify,
  place: Place,
  round: Round,
  id: MemberId,
) -> Bool uses nothing {
  if place.group == root {
    return @hubs.get(key) is some(hub) and hub.group.has_heard(place.slot, round, id)
  }

  @groups.get((key, place.group)) is some(counter) and counter.has_heard(place.slot, round, id)
}

internal fn Stripe.own_numbers(self, _lock: Int, key: Notify, number: Size, round: Round) -> Int
    uses nothing {
  if number == root { return @hubs.get(key)?.group.own_numbers(round) else 0 }
  @groups.get((key, number))?.own_numbers(round) else 0
}

// Returns false if there's no such group.
internal fn Stripe.cut_off(
  edit self,
  _lock: Int,
  key: Notify,
  number: Size,
  cutoff: Cutoff,
) -> Bool {
  if number == root {
    edit hub = @hubs.get(key) else return false
    hub.group.cut_off(cutoff)
  } else {
    edit counter = @groups.get((key, number)) else return false
    counter.cut_off(cutoff)
  }

  true
}

// Has every group here take the cutoff. The one that's named shows that the barrier is still in
// use.
internal fn Stripe.post_cutoff(edit self, _lock: Int, key: Notify, number: Size, cutoff: Cutoff) {
  if not @groups.has((key, number)) { return }
  match @notices.get(key) {
    some(:broken) => {}
    some(:cutoff(latest)) if latest.covers(cutoff.round, cutoff.last_id) => {}
    else => @notices[key] = :cutoff(cutoff)
  }
}

// These are called under the root's lock.

internal fn Stripe.add_hub(edit self, _lock: Int, key: Notify, width: Width) {
  @hubs[key] = Hub.new(width)
}

// Returns the most seats that the barrier has had. A drop that's stopped starts again, and is given
// the same answer.
internal fn Stripe.remove_hub(edit self, lock: Int, key: Notify) -> Size? uses tasks {
  hub = @hubs.swap_remove(key) else return @seats_if_broken(lock, key)
  @endings.add(key, ending_of(hub.board))
  hub.wake_everyone(key)
  hub.board.most_seats
}

// Returns the most seats that the barrier has had, if it's now broken.
internal fn Stripe.break_with(edit self, lock: Int, key: Notify, take reason: Broken) -> Size?
    uses tasks {
  edit hub = try @hubs.get(key)
  if hub.board.break_with(reason) { hub.wake_everyone(key) }
  @seats_if_broken(lock, key)
}

// Returns the most seats that the barrier has had, if it's broken or closed.
internal fn Stripe.seats_if_broken(self, _lock: Int, key: Notify) -> Size? uses nothing {
  hub = @hubs.get(key) else {
    ending = @endings.get(key) catch _ { return none }
    return ending.most_seats
  }

  if hub.board.broken is none { none } else { hub.board.most_seats }
}

internal fn Stripe.admit(edit self, _lock: Int, key: Notify, name: Str) -> (MemberId, Position)
    fails Broken {
  @hub(key).board.admit(name)
}

internal fn Stripe.start_leaving(edit self, _lock: Int, key: Notify, id: MemberId) -> Position? {
  edit hub = try @hubs.get(key)
  hub.board.start_leaving(id)
}

internal fn Stripe.start_replacing(
  edit self,
  _lock: Int,
  key: Notify,
  id: MemberId,
  name: Str,
) -> Succession fails Misuse | Broken {
  edit hub = @hub(key)
  hub.board.start_replacing(hub.group.width, id, name)
}

internal fn Stripe.finish_leaving(edit self, _lock: Int, key: Notify, id: MemberId) {
  if edit @hubs.get(key) is some(hub) { hub.board.finish_leaving(id) }
}

internal fn Stripe.start_dismissing(edit self, _lock: Int, key: Notify, round: Round) {
  edit hub = @hubs.get(key) else return
  if hub.board.start_dismissing(round) { hub.sweep = Sweep.new(hub.group.width, hub.board) }
}

internal fn Stripe.next_batch(self, _lock: Int, key: Notify, round: Round) -> Batch? uses nothing {
  hub = try @hubs.get(key)
  hub.sweep.next_batch(hub.group.width, hub.board, round)
}

internal fn Stripe.finish_batch(edit self, _lock: Int, key: Notify, round: Round, number: Size) {
  edit hub = @hubs.get(key) else return
  hub.sweep.finish_batch(hub.group.width, edit hub.board, round, number)
}

// Calls on everyone to take over a round's dismissal, and gives the root its cutoff. Returns that
// and the number of seats, unless the round isn't dismissing.
internal fn Stripe.abandon(edit self, _lock: Int, key: Notify, round: Round) -> (Cutoff, Size)?
    uses tasks {
  edit hub = try @hubs.get(key)

  // The stopped task may have just ended the round, and not yet have woken anyone.
  hub.wake_everyone(key)
  cutoff = try hub.board.cutoff(round)
  hub.group.cut_off(cutoff)
  hub.sweep.is_abandoned = true
  (cutoff, hub.board.roster.seats.size)
}

internal fn Stripe.abandoned_round(self, _lock: Int, key: Notify) -> Round? uses nothing {
  hub = try @hubs.get(key)
  if hub.is_abandoned() { hub.board.round } else { none }
}

internal fn Stripe.dismiss(
  edit self,
  _lock: Int,
  key: Notify,
  id: MemberId,
  round: Round,
) -> Position? {
  edit hub = try @hubs.get(key)
  hub.board.dismiss(id, round)
}

internal fn Stripe.position(self, _lock: Int, key: Notify, id: MemberId) -> Position
    fails Misuse | Broken uses nothing {
  @hub(key).board.position(id)
}

internal fn Stripe.news(self, _lock: Int, key: Notify, id: MemberId, round: Round) -> News?
    fails Misuse | Broken uses nothing {
  hub = @hubs.get(key) else return :ended(@endings.get(key).outcome(id, round))
  hub.news(id, round)
}

// Gives a waiter its part in the relay, unless there's already news of its round.
internal fn Stripe.line_up(
  edit self,
  _lock: Int,
  key: Notify,
  id: MemberId,
  position: Position,
) -> Turn fails Misuse | Broken uses tasks {
  edit hub = @hubs.get(key) else return :told(:ended(@endings.get(key).outcome(id, position.round)))
  if hub.news(id, position.round) is some(news) { return :told(news) }
  visit = Visit { round: position.round, seat: position.seat, unit: tasks.current_unit() }
  if hub.relay.shares_threads(visit) { return :shares_threads }
  :waiting(hub.relay.line_up(hub.board.round, position.seat, hub.board.roster.first_gap()))
}

// Like `news`, for a waiter that has a part in the relay.
internal fn Stripe.check(
  self,
  _lock: Int,
  key: Notify,
  id: MemberId,
  round: Round,
  duty: Duty,
) -> Release? fails Misuse | Broken uses nothing {
  hub = @hubs.get(key) else return Release { news: :ended(@endings.get(key).outcome(id, round)) }

  news = try hub.news(id, round)
  if news is :abandoned { return Release { news } }
  Release { news, bells: hub.relay.bells_for(round, duty) }
}

// Takes a waiter's duty back. If it's too late for that, returns the bells that it still has to
// ring.
internal fn Stripe.withdraw(edit self, _lock: Int, key: Notify, round: Round, duty: Duty) -> Bells {
  edit hub = @hubs.get(key) else return no_bells
  if round != hub.board.round { return hub.relay.bells_for(round, duty) }
  hub.relay.withdraw(round, duty)
  no_bells
}

internal fn Stripe.note_missed_watch(edit self, _lock: Int, key: Notify) {
  if edit @hubs.get(key) is some(hub) { hub.relay.note_missed_watch() }
}

internal fn Stripe.seating(self, _lock: Int, key: Notify) -> Seating fails Broken uses nothing {
  claim if succeeds {
    @hubs.get(key) is some(hub)
      and result.round == hub.board.round
      and result.seats == hub.board.roster.with_successors_seated()
  }

  current = @hub(key).board
  current.check_unbroken()
  seats = current.roster.with_successors_seated()
  Seating { round: current.round, seats, last_id: current.last_id }
}

// Returns the members whose ids are above this, unless the round has ended or broken.
internal fn Stripe.newcomers(
  self,
  _lock: Int,
  key: Notify,
  round: Round,
  after: MemberId,
) -> Newcomers? uses nothing {
  current = (try @hubs.get(key)).board
  if current.round != round or current.broken is not none { return none }
  Newcomers { members: current.newcomers(after), seat_count: current.roster.seats.size }
}

internal fn Stripe.has_dismissed_since(self, _lock: Int, key: Notify, round: Round) -> Bool
    fails Broken uses nothing {
  current = @hub(key).board
  current.check_unbroken()
  current.has_dismissed_since(round)
}

internal fn Stripe.is_closed(self, _lock: Int, key: Notify) -> Bool uses nothing {
  not @hubs.has(key)
}

fn Stripe.hub(self, key: Notify) -> edit Hub fails Broken {
  @hubs.get(key) else fail @endings.get(key).reason
}
