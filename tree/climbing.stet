// Counting an arrival, and taking the count up the tree.
//
// Whoever completes a group lets go of its lock, and then takes its report to the group above. The
// root's board knows how many arrivals the round needs, and ends it when the root has counted that
// many. A report covers all that the group has counted in the round and replaces any earlier one,
// so it does no harm if one comes early, late or twice.

part of tree

// What a member's own group made of its arrival.
type Reception = accepted | refused | too_late

// Counts a member's arrival, and returns the position at which it was counted. That's `known`,
// unless the caller's copy of the member has missed a round.
pub fn Tree.arrive(self, id: MemberId, known: Position, value: Int) -> Position {
  // It takes one lock for each level at most, and two more each time that its group refuses it.
  claim if succeeds { @climbed_once(result.seat) }
  claim before Locks.position { last Tree.deliver returned :refused | :too_late }
  claim never uses Locks except [Locks.arrive, Locks.position, Locks.dismiss, finish_climb]

  // It only dismisses its own member, whose number has been turned away.
  claim before Locks.dismiss(_, _, latecomer, round) {
    latecomer == id and last Tree.deliver(_, arrival) returned :too_late and arrival.round == round
  }

  claim if succeeds { Locks.dismiss never called }

  // It brings the caller's number, to a position that the board gave, until that's accepted.
  claim before Tree.deliver(_, arrival) {
    Tree.deliver never returned :accepted
      and (arrival == @member_arrival(id, known, value)
        or any Locks.position(_, _, asked) returned actual {
          asked == id and arrival == @member_arrival(id, actual, value)
        })
  }

  claim succeeds == (Tree.deliver returned :accepted)

  var position = known
  loop {
    invariant position == known
      or any Locks.position(_, _, asked) returned actual { asked == id and actual == position }

    match @deliver(@member_arrival(id, position, value), Directly {}) {
      :accepted => return position
      :refused => {
        actual = @position(id)
        if actual.round == position.round { fail Misuse.already_arrived }
        position = actual
      }

      // Whoever set the cutoff may not have told the board yet. It will see the member out.
      :too_late => {
        _ = Locks.dismiss(@root_lock, @key, id, position.round)
        _ = @position(id)
        panic("a member that has missed a cutoff has no position")
      }
    }
  }
}

// Whether the arrivals so far, apart from refused ones, are no more than this seat has levels.
pub spec fn Tree.climbed_once(self, seat: Size) -> Bool {
  Locks.arrive.calls.size - Locks.position.calls.size <= levels_above(@width, seat / @width) + 1
}

pub fn Tree.member_arrival(self, id: MemberId, position: Position, value: Int?) -> Arrival {
  Position { round, seat, seat_count } = position
  tally = if value is some(sum) { Tally { count: 1, numbers: 1, sum } } else { Tally { count: 1 } }
  Arrival { place: place_of_seat(@width, seat), round, serial: id, tally, seat_count }
}

pub fn Tree.group_arrival(self, group: Size, round: Round, report: Report) -> Arrival {
  Report { tally, seat_count } = report
  Arrival { place: place_of_group(@width, group), round, serial: tally.count, tally, seat_count }
}

// Delivers an arrival, and then the report of each group that this completes.
fn Tree.deliver<W: Waker>(self, first: Arrival, waker: W) -> Reception {
  claim last Tree.climb(_, arrival) returned answer and arrival == first and answer == result

  climbing = Climbing { tree: self, group: first.place.group, round: first.round }
  reception = @climb(first, waker)
  climbing.cancel_cleanup()
  reception
}

// Takes a group's report up, if it's complete. Whoever completed it may be held up on the way.
fn Tree.pass_up<W: Waker>(self, group: Size, round: Round, waker: W) {
  require group != root

  claim last Locks.report(_, _, asked, asked_round) returned found
    and (asked, asked_round) == (group, round)
    and if found is some(report) {
      last Tree.deliver(_, arrival) returned _ and arrival == @group_arrival(group, round, report)
    }

  report = Locks.report(@lock(group), @key, group, round) else return
  _ = @deliver(@group_arrival(group, round, report), waker)
}

unique type Climbing { tree: Tree, group: Size, round: Round }
  cleanup finish_climb(tree, group, round)

// A stopped climb may have been holding any of these groups' reports, or have just ended the round.
// This can't use `pass_up`, whose own cleanup it is.
fn finish_climb(tree: Tree, lowest: Size, round: Round) {
  claim Locks.wake(_, tree.key) called

  var group = lowest
  while group != root {
    if Locks.report(tree.lock(group), tree.key, group, round) is some(report) {
      _ = tree.climb(tree.group_arrival(group, round, report), ThroughLocks {})
    }

    group = place_of_group(tree.width, group).group
  }

  ThroughLocks {}.wake(tree, none)
}

// Does the work of `deliver`, with no protection against a stop.
inline fn Tree.climb<W: Waker>(self, first: Arrival, waker: W) -> Reception {
  // It takes one lock for each level, at most.
  spec levels = levels_above(@width, first.place.group)

  claim Locks.arrive.calls.size <= levels + 1
  claim if result is not :accepted { Locks.arrive.calls.size == 1 }
  claim never uses Locks except [Locks.arrive, Locks.wake]

  // Each group is asked under its own lock, and is given the report of the one before it.
  claim before Locks.arrive(lock, key, arrival) {
    lock == @root_lock + arrival.place.group and key == @key
  }

  claim before Locks.arrive(_, _, arrival) {
    (Locks.arrive never called and arrival == first)
      or (last Locks.arrive(_, _, below) returned :completed(report)
        and below.place.group != root
        and arrival == @group_arrival(below.place.group, below.round, report))
  }

  // No report is dropped, and the end of a round is announced.
  claim Locks.arrive called and not last Locks.arrive returned :completed(_)
  claim (result is :refused) == (Locks.arrive.calls[0].result is some(:refused))
  claim (result is :too_late) == (Locks.arrive.calls[0].result is some(:too_late))
  claim after Locks.arrive returned :ended_round | :ended_with_sleepers(_) {
    wake_waiters(@key) called or Locks.wake(_, @key) called
  }

  var arrival = first
  loop {
    invariant if Locks.arrive.calls.size == 0 {
      arrival == first
    } else {
      arrival.place.group < first.place.group
        and Locks.arrive.calls[0].result is some(:completed(_))
    }

    match Locks.arrive(@lock(arrival.place.group), @key, arrival) {
      :completed(report) => arrival = @group_arrival(arrival.place.group, arrival.round, report)
      :counted => return :accepted
      :ended_round => {
        waker.wake(self, none)
        return :accepted
      }

      :ended_with_sleepers(lanes) => {
        waker.wake(self, lanes)
        return :accepted
      }

      // Higher up, a refusal means that a later report has got there first.
      :refused | :too_late if arrival.place.group != first.place.group => return :accepted
      :refused => return :refused
      :too_late => return :too_late
    }
  }
}

pub fn Tree.position(self, id: MemberId) -> Position { Locks.position(@root_lock, @key, id) }
