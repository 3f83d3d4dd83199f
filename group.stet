// One small counter in the tree. It counts the arrivals at its own seats, adds the counts that the
// groups below it report, and does the same for the numbers that they bring. It knows nothing of
// locks.
//
// Nothing has to visit a group when a round ends. It starts counting afresh when it first hears of
// a later round.

import ./layout { Place, Width, slots_in_use }

// Rounds are numbered from 0.
internal type Round = Int where it >= 0

// A number of arrivals, and the sum of what they brought.
internal data Tally { count: Int = 0, sum: i128 = 0 }

// A member's arrival at its seat, or a group's report of all the arrivals at it and below it.
internal data Arrival {
  place: Place,
  round: Round,
  // Tells news from a repeat. A member gives its id, which is higher than that of anyone who had
  // the seat earlier in the round. A group gives its count.
  serial: Int,
  tally: Tally,
  // How many seats the sender knows the tree to have in this round. Joins may have added more.
  seats: Size,
}

// All that a group has counted in a round, and the most seats that it has heard of.
internal data Report { tally: Tally, seats: Size }

// The latest that a slot has heard, and all that has come through it in that round.
data Slot { round: Int = -1, serial: Int = 0, tally: Tally = Tally {} }

internal type Group {
  width: Width,
  number: Size,
  slots: List<Slot>,
  // The fields below are about this round.
  round: Round = 0,
  slots_heard: Size = 0,
  seats: Size = 0,
  pub readonly tally: Tally = Tally {},
}
  claim every slot in @slots { slot.round <= @round }
  claim @slots_heard == @slots.count(slot => slot.round == @round)
  claim @tally.count == @slots.sum(slot => slot.tally_in(@round).count)
  claim @tally.sum == @slots.sum(slot => slot.tally_in(@round).sum)

pub fn Group.new(width: Width, number: Size) -> Group {
  Group { width, number, slots: List.filled(2 * width, Slot {}) }
}

// Whether a slot has had this arrival, or a later one.
pub fn Group.has_heard(self, slot: Size, round: Round, serial: Int) -> Bool {
  require slot < @slots.size

  latest = @slots[slot]
  round < @round or (round == latest.round and serial <= latest.serial)
}

// Counts an arrival. Returns false, and changes nothing, if it's a repeat or out of date.
pub fn Group.record(edit self, arrival: Arrival) -> Bool {
  require arrival.place.slot < @slots.size

  spec at = arrival.place.slot
  spec before = if old @round == arrival.round { old @tally } else { Tally {} }

  // Each arrival is accepted once.
  claim result == not (old self).has_heard(at, arrival.round, arrival.serial)
  claim @has_heard(at, arrival.round, arrival.serial)
  claim every slot in 0..@slots.size {
    every round: Round {
      every serial: Int {
        if (old self).has_heard(slot, round, serial) { @has_heard(slot, round, serial) }
      }
    }
  }

  // A member's number is added, while a group's report takes the place of its last one.
  spec replaced = if at < old @width { Tally {} } else { (old @slots)[at].tally_in(arrival.round) }

  claim if result {
    @round == arrival.round
      and @tally.count == before.count - replaced.count + arrival.tally.count
      and @tally.sum == before.sum - replaced.sum + arrival.tally.sum
  } else {
    identical(self, old self)
  }

  Arrival { place, round, serial, tally, seats } = arrival
  if @has_heard(place.slot, round, serial) { return false }
  if round > @round {
    @round = round
    @slots_heard = 0
    @seats = 0
    @tally = Tally {}
  }

  edit slot = @slots[place.slot]
  earlier = slot.tally_in(round)
  updated = if place.slot < @width { earlier.plus(tally) } else { tally }
  if slot.round != round { @slots_heard += 1 }
  slot = Slot { round, serial, tally: updated }
  @tally = @tally.minus(earlier).plus(updated)
  @seats = max(@seats, seats)
  true
}

// Returns the group's report for the one above, once it has heard from all the slots that it knows
// to be in use. If it then hears from a newcomer, it has a new report.
pub fn Group.report(self, round: Round) -> Report? {
  claim if result is some(report) { round == @round and report.tally == @tally }

  if round != @round or @slots_heard < slots_in_use(@width, @number, @seats) { return none }
  Report { tally: @tally, seats: @seats }
}

fn Slot.tally_in(self, round: Int) -> Tally {
  if @round == round { @tally } else { Tally {} }
}

fn Tally.plus(self, other: Tally) -> Tally {
  Tally { count: @count + other.count, sum: @sum + other.sum }
}

fn Tally.minus(self, other: Tally) -> Tally {
  Tally { count: @count - other.count, sum: @sum - other.sum }
}
