// Settling a round once a wait has run out of time. The timeout calls the roll. If nobody is late,
// it helps the round to end. Otherwise it dismisses the latecomers if the quorum is met, and breaks
// the barrier if it isn't.

part of tree

// Settles a round for a member whose time is up, so that afterward it has either ended or broken.
pub fn Tree.time_out(self, id: MemberId, round: Round) {
  // It only breaks the barrier to name the latecomers in a roll call of this round's members.
  claim before Tree.late_members(_, asked, seats) {
    asked == round
      and last Locks.seating returned seating
      and seating.round == round
      and seating.seats == seats
  }

  // If that has none, it names those who have joined since.
  claim before Tree.late_newcomers(_, asked, _) {
    asked == round and last Tree.late_members returned absent and absent.is_empty()
  }

  claim before Tree.break_with(_, reason) {
    reason is :timed_out(late)
      and late.round == round
      and not late.latecomers.is_empty()
      and last Tree.late_members returned absent
      and (late.latecomers == absent
        or (absent.is_empty()
          and last Tree.late_newcomers returned some((names, _))
          and late.latecomers == names))
  }

  // It dismisses them instead if the round's groups have as many numbers as the quorum.
  claim before Tree.has_quorum(_, asked, seat_count) {
    asked == round
      and last Tree.late_members(_, _, called) returned absent
      and if absent.is_empty() {
        last Tree.late_newcomers returned some((_, count_now)) and seat_count == count_now
      } else {
        seat_count == called.size
      }
  }

  claim before Tree.break_with { last Tree.has_quorum returned false }
  claim before Tree.go_on_without_latecomers(_, asked) {
    asked == round and last Tree.has_quorum returned true
  }

  // It goes on until the round is over, or the board fails it.
  claim fails
    or Tree.outcome_after_takeover returned some(_)
    or any Locks.seating returned seating { seating.round != round }

  // One try settles the round, unless another thread is partway through a call.
  while @outcome_after_takeover(id, round) is none {
    // After a break, it's for the loop's test to say whether this round ended first.
    Seating { round: current, seats, last_id } = Locks.seating(@root_lock, @key) catch _ {
      continue
    }

    if current != round { return }

    var latecomers = @late_members(round, seats), seat_count = seats.size
    if latecomers.is_empty() {
      @help_finish(round, seats)
      (latecomers, seat_count) = @late_newcomers(round, last_id) else continue
    }

    if @has_quorum(round, seat_count) {
      @go_on_without_latecomers(round)
    } else {
      @break_with(:timed_out(Timeout { round, latecomers }))
    }
  }
}

// Calls the roll of these seats, and returns the names of those who haven't arrived.
fn Tree.late_members(self, round: Round, seats: [Entry?]) -> List<Text> {
  claim last Tree.call_roll(_, asked, members) returned roll
    and (asked, members) == (round, in_joining_order(seats))
    and result == absent_names(roll)

  absent_names(@call_roll(round, in_joining_order(seats)))
}

fn absent_names(roll: [RollLine]) -> List<Text> {
  claim result == roll.flat_map(line => if line.has_arrived { [] } else { [line.name] })

  roll.filter_map(line => if line.has_arrived { none } else { line.name })
}

// A roll call of a large barrier is so slow that whoever is late may always have joined since it
// began. So this only asks about those who have, until it has caught up with the joins. Returns the
// first that it finds late, and how many seats there were by then.
fn Tree.late_newcomers(self, round: Round, after: MemberId) -> (List<Text>, Size)? {
  claim if result is some((names, _)) {
    not names.is_empty()
      and last Tree.call_roll(_, asked, _) returned roll
      and asked == round
      and names == absent_names(roll)
  }

  var latest = after
  loop {
    Newcomers { members, seat_count } = try Locks.newcomers(@root_lock, @key, round, latest)
    latest = (try members.last()).id
    names = absent_names(@call_roll(round, members))
    if not names.is_empty() { return (names, seat_count) }
  }
}

// Finishes the job of any thread that's partway through arriving or leaving.
fn Tree.help_finish(self, round: Round, seats: [Entry?]) {
  for seat, held in seats {
    if held is some(entry) and entry.is_leaving {
      @vacate(entry.id, Position { round, seat, seat_count: seats.size }, Directly {})
    }
  }

  for group in reverse 1..group_count(@width, seats.size) { @pass_up(group, round, Directly {}) }
}

// The root hasn't heard from a group that has a latecomer, so this asks each group.
fn Tree.has_quorum(self, round: Round, seat_count: Size) -> Bool {
  // Each group is asked once, about this round.
  claim before Locks.own_numbers(_, _, group, asked) {
    group == Locks.own_numbers.calls.size and asked == round
  }

  claim if @quorum is some(needed) {
    Locks.own_numbers.calls.size == group_count(@width, seat_count)
      and result == (numbers_found() >= needed)
  } else {
    not result
  }

  quorum = @quorum else return false
  var numbers = 0
  for group in 0..group_count(@width, seat_count) {
    invariant Locks.own_numbers.calls.size == group and numbers == numbers_found()

    numbers += Locks.own_numbers(@lock(group), @key, group, round)
  }

  numbers >= quorum
}

spec fn numbers_found() -> Int { Locks.own_numbers.calls.sum(call => call.result else 0) }
