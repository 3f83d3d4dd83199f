// All of a tree's groups at one moment, and what one accepted arrival does to them. The other
// proofs can then speak of seats and groups, and leave the arithmetic of slots to this one.

part of proved

// The round is the one that's under way.
spec data Snapshot { width: Width, groups: List<Group>, round: Int }

spec fn Snapshot.is_tree(self) -> Bool {
  @groups.size > 0 and @round >= 0 and every number, group in @groups {
    group.width == @width and group.number == number and group.round <= @round
  }
}

spec fn Snapshot.has_seat(self, seat: Int) -> Bool {
  seat >= 0 and group_of(@width, seat) < @groups.size
}

spec fn group_of(width: Width, seat: Int) -> Int {
  opaque

  claim if seat >= 0 { 0 <= result <= seat }

  seat / width
}

spec fn slot_of(width: Width, seat: Int) -> Int {
  opaque

  claim if seat >= 0 {
    0 <= result < width and group_of(width, seat) * width + result == seat
  }

  seat % width
}

// What a group has counted in this round.
spec fn Snapshot.tally(self, number: Int) -> Tally {
  opaque

  @groups.get(number)?.tally_in(@round) else Tally {}
}

// How much of that the group above it has been told of.
spec fn Snapshot.passed_up(self, number: Int) -> Tally {
  opaque

  claim if number == root { result == Tally {} }

  if number <= root { return Tally {} }
  above = @groups.get(group_of(@width, number - 1)) else return Tally {}
  above.reported_to(@width + slot_of(@width, number - 1), @round)
}

// The most seats that a group has heard of in this round.
spec fn Snapshot.known_seats(self, number: Int) -> Int {
  opaque

  if @groups.get(number) is some(group) and group.round == @round { group.seat_count } else { 0 }
}

spec fn Snapshot.own_numbers(self, number: Int) -> Int {
  opaque

  @groups.get(number)?.own_numbers_in(@round) else 0
}

spec fn Snapshot.cutoff(self, number: Int) -> Cutoff? {
  opaque

  @groups.get(number)?.cutoff
}

// Whether the seat's group has a cutoff that covers this member, in this round.
spec fn Snapshot.cuts_off(self, seat: Int, id: Int) -> Bool {
  @cutoff(group_of(@width, seat)) is some(cutoff) and cutoff.covers(@round, id)
}

spec fn Snapshot.has_heard_from(self, number: Int, slot: Int) -> Bool {
  opaque

  @groups.get(number) is some(group) and group.has_heard_from(slot, @round)
}

spec fn Snapshot.is_complete(self, number: Int) -> Bool {
  @tally(number).count > 0 and every slot in 0..2 * @width {
    if is_in_use(@width, number, slot, @known_seats(number)) { @has_heard_from(number, slot) }
  }
}

spec fn Snapshot.refuses_member(self, seat: Int, round: Int, id: Int) -> Bool {
  opaque

  seat >= 0
    and @groups.get(group_of(@width, seat)) is some(group)
    and group.refuses(slot_of(@width, seat), round, id)
}

spec fn Snapshot.refuses_report(self, from: Int, round: Int, count: Int) -> Bool {
  opaque

  from > root
    and @groups.get(group_of(@width, from - 1)) is some(above)
    and above.refuses(@width + slot_of(@width, from - 1), round, count)
}

// Whether this is `before`, once one group has accepted the arrival.
spec fn Snapshot.has_accepted(self, before: Snapshot, arrival: Arrival) -> Bool {
  Place { group: at, slot } = arrival.place
  before.is_tree()
    and @is_like(before)
    and at < @groups.size
    and arrival.round == @round
    and not before.groups[at].refuses(slot, @round, arrival.serial)
    and @groups[at].has_accepted(before.groups[at], arrival)
    and every number, group in @groups { number == at or identical(group, before.groups[number]) }
}

spec fn Snapshot.is_like(self, other: Snapshot) -> Bool {
  @width == other.width and @groups.size == other.groups.size and @round == other.round
}

// Whatever was refused is still refused.
spec fn Snapshot.remembers(self, before: Snapshot) -> Bool {
  every at: Size {
    every round: Round {
      every serial: Int {
        (not before.refuses_member(at, round, serial) or @refuses_member(at, round, serial))
          and (not before.refuses_report(at, round, serial) or @refuses_report(at, round, serial))
      }
    }
  }
}

// One group's tally has grown by this much, and no other's has changed.
spec fn Snapshot.has_added(
  self,
  before: Snapshot,
  at: Int,
  count: Int,
  numbers: Int,
  sum: Int,
) -> Bool {
  @is_like(before)
    and 0 <= at < @groups.size
    and @tally(at).count == before.tally(at).count + count
    and @tally(at).numbers == before.tally(at).numbers + numbers
    and @tally(at).sum == before.tally(at).sum + sum
    and every number in 0..@groups.size { number == at or @tally(number) == before.tally(number) }
}

// One group has been brought this many more numbers at its own seats, and no cutoff has moved.
spec fn Snapshot.has_taken(self, before: Snapshot, at: Int, numbers: Int) -> Bool {
  every number in 0..@groups.size {
    @own_numbers(number) == before.own_numbers(number) + (if number == at { numbers } else { 0 })
      and @cutoff(number) == before.cutoff(number)
  }
}

spec fn Snapshot.has_counted_member(
  self,
  before: Snapshot,
  seat: Int,
  id: Int,
  value: Int?,
) -> Bool {
  @has_added(before, group_of(@width, seat), 1, Int(value is not none), value else 0)
    and @has_taken(before, group_of(@width, seat), Int(value is not none))
    and @remembers(before)
    and (every number in 0..@groups.size { @passed_up(number) == before.passed_up(number) })
    and every at: Size {
      every other: MemberId {
        @refuses_member(at, @round, other)
          == (before.refuses_member(at, @round, other) or (at == seat and other <= id))
      }
    }
}

spec fn Snapshot.has_counted_report(self, before: Snapshot, from: Int, tally: Tally) -> Bool {
  replaced = before.passed_up(from)
  root < from < @groups.size
    and tally.count > replaced.count
    and @has_added(
      before,
      group_of(@width, from - 1),
      tally.count - replaced.count,
      tally.numbers - replaced.numbers,
      tally.sum - replaced.sum,
    )
    and @has_taken(before, root, 0)
    and @remembers(before)
    and (every number in 0..@groups.size {
      @passed_up(number) == if number == from { tally } else { before.passed_up(number) }
    })
    and every seat: Size {
      every id: MemberId {
        @refuses_member(seat, @round, id) == before.refuses_member(seat, @round, id)
      }
    }
}

// What a verdict says of the group that gave it.
spec fn Snapshot.has_reported(self, at: Int, verdict: Verdict) -> Bool {
  match verdict {
    :refused | :too_late => true
    :completed(report) =>
      at != root and report.tally == @tally(at) and report.seat_count == @known_seats(at)
    else => at == root or not @is_complete(at)
  }
}

// One more slot has been heard from, by a sender who knew of this many seats.
spec fn Snapshot.has_noted(self, before: Snapshot, at: Int, slot: Int, seat_count: Int) -> Bool {
  every number in 0..@groups.size {
    known = before.known_seats(number)
    @known_seats(number) == (if number == at { max(known, seat_count) } else { known })
      and every other in 0..2 * @width {
        @has_heard_from(number, other)
          == (before.has_heard_from(number, other) or (number == at and other == slot))
      }
  }
}

spec fn is_from_seat(width: Width, arrival: Arrival, seat: Int) -> Bool {
  seat >= 0
    and arrival.place.group == group_of(width, seat)
    and arrival.place.slot == slot_of(width, seat)
    and arrival.tally.count == 1
}

spec fn is_from_group(width: Width, arrival: Arrival, from: Int) -> Bool {
  from > root
    and arrival.place.group == group_of(width, from - 1)
    and arrival.place.slot == width + slot_of(width, from - 1)
    and arrival.serial == arrival.tally.count
    and arrival.serial > 0
}

proof fn nothing_is_forgotten(before: Snapshot, now: Snapshot, arrival: Arrival) {
  require now.has_accepted(before, arrival)
  require arrival.place.slot < now.width or arrival.serial == arrival.tally.count

  claim now.remembers(before)
}

proof fn member_is_counted(
  before: Snapshot,
  now: Snapshot,
  arrival: Arrival,
  seat: Int,
  value: Int?,
) {
  require now.has_accepted(before, arrival), is_from_seat(now.width, arrival, seat)
  require arrival.tally.numbers == Int(value is not none) and arrival.tally.sum == (value else 0)

  claim now.has_counted_member(before, seat, arrival.serial, value)
}

proof fn report_is_counted(before: Snapshot, now: Snapshot, arrival: Arrival, from: Int) {
  require now.has_accepted(before, arrival), is_from_group(now.width, arrival, from)
  require from < now.groups.size

  claim now.has_counted_report(before, from, arrival.tally)

  nothing_is_forgotten(before, now, arrival)
}

spec fn Snapshot.next_round(self) -> Snapshot { Snapshot { ..self, round: @round + 1 } }

// Nothing has been counted in this round.
spec fn Snapshot.is_fresh(self) -> Bool {
  (every number in 0..@groups.size {
    @known_seats(number) == 0
      and @own_numbers(number) == 0
      and every slot in 0..2 * @width { not @has_heard_from(number, slot) }
  })
    and (every number in 0..@groups.size {
      @tally(number) == Tally {} and @passed_up(number) == Tally {}
    })
    and every seat: Size {
      every id: MemberId { not @refuses_member(seat, @round, id) }
    }
}

proof fn next_round_is_fresh(now: Snapshot) {
  require now.is_tree()

  claim now.next_round().is_fresh() and now.next_round().remembers(now)
}
