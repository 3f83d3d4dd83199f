// One small counter in the tree. It counts the arrivals at its own seats, adds the counts that the
// groups below it report, and does the same for the numbers that they bring. It knows nothing of
// locks.
//
// Nothing has to visit a group when a round ends. It starts counting afresh when it first hears of
// a later round.

import ./layout { Place, Width, is_in_use, slots_in_use }
import ./marks { Marks }

// Rounds are numbered from 0.
internal type Round = Int where it >= 0

// A count of arrivals, how many of them brought a number, and the sum of those.
internal data Tally { count: Int = 0, numbers: Int = 0, sum: i128 = 0 }

// A member's arrival at its seat, or a group's report of all the arrivals at it and below it.
internal data Arrival {
  place: Place,
  round: Round,
  // Tells news from a repeat. A member gives its id, which is higher than that of anyone who had
  // the seat earlier in the round. A group gives its count.
  serial: Int,
  tally: Tally,
  // How many seats the sender knows the tree to have in this round. Joins may have added more.
  seat_count: Size,
}

// All that a group has counted in a round, and the most seats that it has heard of.
internal data Report { tally: Tally, seat_count: Size }

// Who is too late to bring a number: in this round, the members whose ids go up to `last_id`.
internal data Cutoff { round: Round, last_id: Int }

pub fn Cutoff.covers(self, round: Int, id: Int) -> Bool {
  round < @round or (round == @round and id <= @last_id)
}

// The latest report from a group below.
data Subtotal { round: Int = -1, tally: Tally = Tally {} }

// An ordinary arrival only writes to the fields that are about this round, which are side by side.
internal type Group {
  pub readonly width: Width,
  pub readonly number: Size,
  // For each seat, the id of the last member to arrive there.
  ids: List<Int>,
  // Most groups have none below them, so this only grows when one reports.
  subtotals: List<Subtotal> = [],
  // The fields below are about this round.
  pub readonly round: Round = 0,
  slots_heard: Size = 0,
  pub readonly seat_count: Size = 0,
  pub readonly tally: Tally = Tally {},
  seats_heard: Marks = Marks.new(),
  // This comes after them, so that they fit in one cache line at the root.
  pub readonly cutoff: Cutoff? = none,
  // What each member that it has accepted brought.
  accepted: ProofOnly<List<Tally>> = proof_only([]),
}
  claim @ids.size == @width and @subtotals.size <= @width
  claim every subtotal in @subtotals { subtotal.round <= @round }
  claim @slots_heard == @slots_heard_in(@round)
  // Its tally is that of its own members, and of the latest report from each group below.
  claim @tally.count
    == @accepted.sum(tally => tally.count) + @subtotals.sum(below => below.tally_in(@round).count)
  claim @tally.numbers
    == @accepted.sum(tally => tally.numbers)
      + @subtotals.sum(below => below.tally_in(@round).numbers)
  claim @tally.sum
    == @accepted.sum(tally => tally.sum) + @subtotals.sum(below => below.tally_in(@round).sum)

spec fn Subtotal.tally_in(self, round: Int) -> Tally {
  if @round == round { @tally } else { Tally {} }
}

// Whether anything has come to this slot in this round, which has to be the group's latest.
pub spec fn Group.has_heard_from(self, slot: Int, round: Int) -> Bool {
  if round != @round { return false }
  if 0 <= slot < @width { return @seats_heard.has(u8(slot)) }
  @subtotals.get(slot - @width) is some(latest) and latest.round == round
}

spec fn Group.slots_heard_in(self, round: Int) -> Int {
  opaque

  range_list(0, 2 * @width).count(slot => @has_heard_from(slot, round))
}

// What it has counted in a round, which has to be its latest or one that it hasn't reached.
pub spec fn Group.tally_in(self, round: Int) -> Tally {
  if round == @round { @tally } else { Tally {} }
}

// The part of that which the group below this slot has reported.
pub spec fn Group.reported_to(self, slot: Int, round: Int) -> Tally {
  claim if not @has_heard_from(slot, round) and round >= @round { result == Tally {} }

  if @subtotals.get(slot - @width) is some(latest) { latest.tally_in(round) } else { Tally {} }
}

// Whether an arrival at this slot would be a repeat, or out of date.
pub spec fn Group.refuses(self, slot: Int, round: Int, serial: Int) -> Bool {
  latest = @ids.get(slot) else @reported_to(slot, round).count
  round < @round or (@has_heard_from(slot, round) and serial <= latest)
}

// All that accepting an arrival does, for the proof about the whole tree.
pub spec fn Group.has_accepted(self, before: Group, arrival: Arrival) -> Bool {
  Arrival { place, round, serial, tally, seat_count } = arrival
  replaced = before.reported_to(place.slot, round)
  (@width, @number, @round) == (before.width, before.number, round)
    and @cutoff == before.cutoff
    and @own_numbers_in(round)
      == before.own_numbers_in(round) + if place.slot < @width { tally.numbers } else { 0 }
    and @seat_count
      == if before.round == round { max(before.seat_count, seat_count) } else { seat_count }
    and @tally.count == before.tally_in(round).count - replaced.count + tally.count
    and @tally.numbers == before.tally_in(round).numbers - replaced.numbers + tally.numbers
    and @tally.sum == before.tally_in(round).sum - replaced.sum + tally.sum
    and (every slot in 0..2 * @width {
      @has_heard_from(slot, round) == (slot == place.slot or before.has_heard_from(slot, round))
    })
    and (every slot in 0..@width {
      @ids.get(slot) == if slot == place.slot { serial } else { before.ids.get(slot) }
    })
    and every slot in @width..2 * @width {
      @reported_to(slot, round)
        == if slot == place.slot { tally } else { before.reported_to(slot, round) }
    }
}

pub fn Group.new(width: Width, number: Size) -> Group {
  Group { width, number, ids: List.filled(width, 0) }
}

// Whether a slot has had this arrival, or a later one.
pub fn Group.has_heard(self, slot: Size, round: Round, serial: Int) -> Bool {
  require slot < 2 * @width

  claim result == @refuses(slot, round, serial)

  if round != @round { return round < @round }
  if slot < @width { return @seats_heard.has(u8(slot)) and serial <= @ids[slot] }
  @subtotal(slot, round) is some(tally) and serial <= tally.count
}

// Moves the cutoff on. One from a thread that's behind the times changes nothing.
pub fn Group.cut_off(edit self, cutoff: Cutoff) {
  claim identical(self, Group { ..old self, cutoff: @cutoff })
  claim @cutoff is some(latest)
    and latest.covers(cutoff.round, cutoff.last_id)
    and (latest == cutoff or latest == old @cutoff)
    and if old @cutoff is some(earlier) { latest.covers(earlier.round, earlier.last_id) }

  if @cutoff is some(latest) and latest.covers(cutoff.round, cutoff.last_id) { return }
  @cutoff = cutoff
}

// Whether this is a number from a member who hadn't arrived by the cutoff.
pub fn Group.is_too_late(self, arrival: Arrival) -> Bool {
  @cutoff is some(cutoff)
    and cutoff.covers(arrival.round, arrival.serial)
    and arrival.place.slot < @width
    and arrival.tally.numbers > 0
    and not @has_heard(arrival.place.slot, arrival.round, arrival.serial)
}

// Returns how many numbers have been brought to its own seats in this round.
pub fn Group.own_numbers(self, round: Round) -> Int {
  claim result == @own_numbers_in(round)

  if round != @round { return 0 }
  var own = @tally.numbers
  for at, below in @subtotals {
    invariant own == @tally.numbers - @subtotals[..at].sum(done => done.tally_in(@round).numbers)

    if below.round == round { own -= below.tally.numbers }
  }

  own
}

pub spec fn Group.own_numbers_in(self, round: Int) -> Int {
  if round == @round { @accepted.sum(tally => tally.numbers) } else { 0 }
}

// Returns what the group below has reported to this slot in this round.
fn Group.subtotal(self, slot: Size, round: Round) -> Tally? {
  latest = try @subtotals.get(slot - @width)
  if latest.round == round { latest.tally } else { none }
}

// Counts an arrival. Returns false, and changes nothing, if it's a repeat or out of date.
pub fn Group.record(edit self, arrival: Arrival) -> Bool {
  require arrival.place.slot < 2 * @width
  require arrival.place.slot < @width or arrival.serial == arrival.tally.count

  spec at = arrival.place.slot
  spec before = if old @round == arrival.round { old @tally } else { Tally {} }

  // Each arrival is accepted once.
  claim result == not (old self).has_heard(at, arrival.round, arrival.serial)
  claim @has_heard(at, arrival.round, arrival.serial)
  claim every slot in 0..2 * @width {
    every round: Round {
      every serial: Int {
        if (old self).has_heard(slot, round, serial) { @has_heard(slot, round, serial) }
      }
    }
  }

  claim if result { @has_accepted(old self, arrival) }

  // A member's number is added, while a group's report takes the place of its last one.
  spec replaced = if at < old @width {
    Tally {}
  } else {
    (old self).subtotal(at, arrival.round) else Tally {}
  }

  claim if result {
    @round == arrival.round
      and @tally.count == before.count - replaced.count + arrival.tally.count
      and @tally.numbers == before.numbers - replaced.numbers + arrival.tally.numbers
      and @tally.sum == before.sum - replaced.sum + arrival.tally.sum
  } else {
    identical(self, old self)
  }

  // What a later report will replace is the last one accepted from that group in that round.
  claim every slot in @width..2 * @width {
    @subtotal(slot, arrival.round)
      == if result and slot == at {
        arrival.tally
      } else {
        (old self).subtotal(slot, arrival.round)
      }
  }

  claim every slot in @width..2 * @width {
    every round: Round { round <= @round or @subtotal(slot, round) is none }
  }

  Arrival { place, round, serial, tally, seat_count } = arrival
  if @has_heard(place.slot, round, serial) { return false }
  proof later_round_is_unheard(self, round)
  if round > @round {
    @round = round
    @slots_heard = 0
    @seat_count = 0
    @tally = Tally {}
    @seats_heard.clear(@width)
    @accepted = proof_only([])
  }

  if place.slot < @width {
    if not @seats_heard.has(u8(place.slot)) { @slots_heard += 1 }
    @seats_heard.add(u8(place.slot))
    @accepted = proof_only(@accepted + [tally])

    // Writing even the same id would take its cache line from the other members.
    if @ids[place.slot] != serial { @ids[place.slot] = serial }
  } else {
    if @subtotal(place.slot, round) is some(earlier) {
      @tally = @tally.minus(earlier)
    } else {
      @slots_heard += 1
    }

    @subtotals.grow_to(@width, Subtotal {})
    @subtotals[place.slot - @width] = Subtotal { round, tally }
  }

  @tally = @tally.plus(tally)
  @seat_count = max(@seat_count, seat_count)

  // Only this slot is news, so the count of slots rises by one at most.
  proof {
    prove every slot in 0..2 * @width {
      @has_heard_from(slot, round) == (slot == at or (old self).has_heard_from(slot, round))
    }

    prove @slots_heard
      == (old self).slots_heard_in(round) + Int(not (old self).has_heard_from(at, round))
    one_more_slot(old self, round, at, slot => @has_heard_from(slot, round))
    unfold @slots_heard_in(round)
  }

  true
}

// Returns the group's report for the one above, once it has heard from all the slots that it knows
// to be in use. If it then hears from a newcomer, it has a new report.
pub fn Group.report(self, round: Round) -> Report? {
  claim if result is some(report) {
    round == @round and report == Report { tally: @tally, seat_count: @seat_count }
  }

  claim if round == @round and @has_heard_from_all(round) { result is not none }
  claim if result is not none and @has_no_strays(round) { @has_heard_from_all(round) }

  proof count_of_subset(
    range_list(0, 2 * @width),
    slot => @has_heard_from(slot, @round),
    slot => is_in_use(@width, @number, slot, @seat_count),
  )

  if round != @round or @slots_heard < slots_in_use(@width, @number, @seat_count) { return none }
  Report { tally: @tally, seat_count: @seat_count }
}

// Whether it has heard from every slot that it knows to be in use.
pub spec fn Group.has_heard_from_all(self, round: Int) -> Bool {
  every slot in 0..2 * @width {
    if is_in_use(@width, @number, slot, @seat_count) { @has_heard_from(slot, round) }
  }
}

// Whether it has heard from no other slot. That's so if each sender counts its own seat.
pub spec fn Group.has_no_strays(self, round: Int) -> Bool {
  every slot in 0..2 * @width {
    if @has_heard_from(slot, round) { is_in_use(@width, @number, slot, @seat_count) }
  }
}

proof fn later_round_is_unheard(group: Group, round: Int) {
  claim if round > group.round { group.slots_heard_in(round) == 0 }
}

proof fn one_more_slot(before: Group, round: Int, at: Int, is_heard: fn(Int) -> Bool) {
  require 0 <= at < 2 * before.width
  require every slot in 0..2 * before.width {
    is_heard(slot) == (slot == at or before.has_heard_from(slot, round))
  }

  claim range_list(0, 2 * before.width).count(is_heard)
    == before.slots_heard_in(round) + Int(not before.has_heard_from(at, round))

  slots = range_list(0, 2 * before.width)
  count_differs_at(slots, at, is_heard, slot => before.has_heard_from(slot, round))
}

proof fn count_of_subset(slots: [Int], in_part: fn(Int) -> Bool, in_whole: fn(Int) -> Bool) {
  claim if every slot in slots { not in_part(slot) or in_whole(slot) } {
    slots.count(in_part) <= slots.count(in_whole)
      and (slots.count(in_part) < slots.count(in_whole)
        or every slot in slots { in_part(slot) == in_whole(slot) })
  }
}

fn Tally.plus(self, other: Tally) -> Tally {
  Tally { count: @count + other.count, numbers: @numbers + other.numbers, sum: @sum + other.sum }
}

fn Tally.minus(self, other: Tally) -> Tally {
  Tally { count: @count - other.count, numbers: @numbers - other.numbers, sum: @sum - other.sum }
}
