// How one barrier's groups work together.
//
// An arrival holds one lock at a time. Whoever completes a group lets go of its lock, and then
// takes its subtotal to the group above. Whoever completes the root ends the round.
//
// A change of membership holds every lock, but a subtotal may still be on its way between two
// groups, and the change may make it wrong. So the change gives a new token to each group from the
// one that it alters up to the root, and takes their subtotals up itself. A subtotal that then
// comes under an old token is refused, and so none is counted twice, or lost.

import tasks { Notify }
import ./barrier { Arrival, Locks }
import ./board { Broken, Misuse, Position, Timeout, Vacancy }
import ./group { Group, Occupant, Round, Token }
import ./layout { Place, Width, depth, group_count, place_of_group, place_of_seat, root }

pub type Tree { pub readonly key: Notify, width: Width, root_lock: Size }

// The round that's under way, and its members in the order in which they joined.
pub data RollCall { round: Int, members: List<Attendance> }

// `depth` is the number of groups above the member's own.
pub data Attendance { name: Text, depth: Size, has_arrived: Bool }

// Returns the names of the members who haven't arrived.
pub fn RollCall.latecomers(self) -> List<Text> {
  @members.filter(member => not member.has_arrived).map(member => member.name)
}

pub fn Tree.open(width: Width) -> Tree {
  key = Notify.new()
  atomic Locks {
    // Barriers start at different locks, so that their roots don't all compete for one.
    tree = Tree { key, width, root_lock: Locks.count_barrier(0) }
    Locks.add_board(tree.root_lock, key)
    Locks.add_group(tree.root_lock, key, root, Group.new(width, 0))
    tree
  }
}

pub fn Tree.close(self) {
  atomic Locks {
    if Locks.remove_board(@root_lock, @key) is some(members) { @remove_groups(members) }
  }
}

// A broken barrier has no groups. So every arrival is refused, and then learns why from the board.
pub fn Tree.break_with(self, reason: Broken) {
  atomic Locks { @tear_down(reason) }
}

// Counts a member's arrival, and returns the position at which it was counted. `hint` is where the
// member last knew itself to be. While that's right, nobody has to look it up at the root.
pub fn Tree.arrive(self, id: Token, hint: Position, value: Int) -> Position {
  var position = hint
  loop {
    place = place_of_seat(@width, position.seat)
    arrival = Arrival { place, token: id, round: position.round, value }
    if @climb(arrival) { return position }

    actual = Locks.position(@root_lock, @key, id)
    if actual == position { fail Misuse.already_arrived }
    position = actual
  }
}

// Delivers a member's arrival, and then the subtotal of each group that this completes. Returns
// false if the member's own group refused it.
fn Tree.climb(self, first: Arrival) -> Bool {
  // It takes one lock for each level, at most.
  spec levels = layout.levels_above(@width, first.place.group)

  claim Locks.arrive.calls.size <= levels + 1
  claim never uses Locks except [Locks.arrive]

  var arrival = first
  loop {
    invariant Locks.arrive.calls.size + layout.levels_above(@width, arrival.place.group) == levels

    match Locks.arrive(@lock(arrival.place.group), @key, arrival) {
      :completed(token, subtotal) => arrival = @report(arrival, token, subtotal)
      :counted => return true
      :ended_round => {
        _wake = Wake { key: @key }
        return true
      }

      // Higher up, a refusal means that a change to the tree has taken over.
      :refused => return arrival.place.group != first.place.group
    }
  }
}

// Wakes the waiters as it's dropped. Waking them under the root's lock, which they all need next,
// makes a round of 64 threads four times as slow. As a cleanup, the wake still happens if a limit
// stops the task just after it has ended the round.
unique type Wake { key: Notify } cleanup wake(key)

fn wake(key: Notify) { key.wake_all() }

// Returns the arrival, one level up, of the group that `last` completed.
fn Tree.report(self, last: Arrival, token: Token, subtotal: i128) -> Arrival {
  place = place_of_group(@width, last.place.group)
  Arrival { place, token, round: last.round, value: subtotal }
}

pub fn Tree.total(self, id: Token, round: Round) -> i128? {
  Locks.total(@root_lock, @key, id, round)
}

pub fn Tree.join(self, name: Str) -> (Token, Position) {
  atomic Locks {
    (id, position) = Locks.admit(@root_lock, @key, name)
    Position { seat, round } = position
    place = place_of_seat(@width, seat)
    if is_first_in_branch(place) {
      Locks.add_group(@lock(place.group), @key, place.group, Group.new(@width, round))
    }

    _ = @exchange(place, round, Occupant { token: id, due: round })

    // The id is a token that no group has had.
    @renew_path(place.group, round, id)
    (id, position)
  }
}

// The member in the last seat moves to the leaver's, which keeps the tree as shallow as it can be.
// It finds that out when it next arrives.
pub fn Tree.leave(self, id: Token) {
  atomic Locks {
    Vacancy { seat, last_seat, round, token } = Locks.dismiss(@root_lock, @key, id) else return
    var leaver = @vacate_last_seat(last_seat, round, token)
    if seat != last_seat {
      place = place_of_seat(@width, seat)
      leaver = @exchange(place, round, leaver)
      @renew_path(place.group, round, token)
    }

    if leaver is some(occupant) and occupant.due > round {
      Locks.keep_contribution(@root_lock, @key, occupant.value)
    }

    Locks.end_round_if_complete(@root_lock, @key, round)
  }
}

pub fn Tree.roll_call(self) -> RollCall {
  atomic Locks { @call_roll() }
}

// Settles a round for a member whose time is up, so that afterward it has either ended or broken.
pub fn Tree.time_out(self, id: Token, round: Round) {
  atomic Locks {
    if @total(id, round) is not none { return }

    roll = @call_roll()
    latecomers = roll.latecomers()
    if not latecomers.is_empty() { return @tear_down(:timed_out(Timeout { round, latecomers })) }

    // Nobody is late, but a subtotal is still on its way up, so this finishes the job.
    token = Locks.new_token(@root_lock, @key)
    for group in reverse 1..group_count(@width, roll.members.size) { @renew(group, round, token) }
    Locks.end_round_if_complete(@root_lock, @key, round)
  }
}

// Whether a seat is the one that its group comes and goes with. The root is always there.
fn is_first_in_branch(seat: Place) -> Bool { seat.slot == 0 and seat.group != root }

// The functions below are called with every lock held.

fn Tree.call_roll(self) -> RollCall {
  (round, entries) = Locks.members(@root_lock, @key)
  var seats = List<Size>.filled_by(entries.size, seat => seat)
  seats.sort_by_int(seat => entries[seat].id)
  members = seats.map(seat => {
    place = place_of_seat(@width, seat)
    Attendance {
      name: entries[seat].name,
      depth: depth(@width, place.group),
      has_arrived: Locks.has_arrived(@lock(place.group), @key, place, round),
    }
  })

  RollCall { round, members }
}

// Empties the last seat, removes its group if that's now empty, and returns who was there.
fn Tree.vacate_last_seat(self, seat: Size, round: Round, token: Token) -> Occupant? {
  var place = place_of_seat(@width, seat)
  occupant = @exchange(place, round, none)
  if is_first_in_branch(place) {
    Locks.remove_group(@lock(place.group), @key, place.group)
    place = place_of_group(@width, place.group)
    _ = @exchange(place, round, none)
  }

  @renew_path(place.group, round, token)
  occupant
}

fn Tree.renew_path(self, lowest: Size, round: Round, token: Token) {
  var group = lowest
  while group != root {
    @renew(group, round, token)
    group = place_of_group(@width, group).group
  }
}

// Brings a group's slot in the group above up to date, and voids any subtotal on its way there.
fn Tree.renew(self, group: Size, round: Round, token: Token) {
  occupant = Locks.renew(@lock(group), @key, group, round, token)
  _ = @exchange(place_of_group(@width, group), round, occupant)
}

fn Tree.exchange(self, place: Place, round: Round, incoming: Occupant?) -> Occupant? {
  Locks.exchange(@lock(place.group), @key, place, round, incoming)
}

fn Tree.tear_down(self, reason: Broken) {
  if Locks.break_with(@root_lock, @key, reason) is some(members) { @remove_groups(members) }
}

fn Tree.remove_groups(self, members: Size) {
  for group in 0..group_count(@width, members) { Locks.remove_group(@lock(group), @key, group) }
}

// Lock numbers wrap around, so in a large tree several groups share each lock.
fn Tree.lock(self, group: Size) -> Int { @root_lock + group }
