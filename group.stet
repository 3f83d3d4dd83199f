// One small counter in the tree. It counts the arrivals of its occupants, which are members and
// groups below it, and adds up what they bring. It knows nothing of locks or of other groups.
//
// Nothing has to visit a group when a round ends. It starts counting afresh when it first hears of
// a later round.

import ./layout { Width }

// Rounds are numbered from 0.
internal type Round = Int where it >= 0

// Identifies an occupant. Tokens aren't reused, so an arrival that was meant for a slot's earlier
// occupant is refused.
pub type Token = Int

internal data Occupant {
  token: Token,
  // The first round in which it hasn't arrived.
  due: Round,
  // What it brought to the round before that.
  value: i128 = 0,
}

internal type Group {
  pub readonly slots: List<Occupant?>,
  // The round that `arrived` and `sum` are about.
  pub readonly round: Round,
  occupied: Size,
  arrived: Size,
  sum: i128,
}
  claim every slot in @slots { not has_arrived(slot, @round + 1) }
  claim @occupied == @slots.count(slot => slot is not none)
  claim @arrived == @slots.count(slot => has_arrived(slot, @round))
  claim @sum == @slots.sum(slot => contribution(slot, @round))

pub fn Group.new(width: Width, round: Round) -> Group {
  claim result.round == round and result.slots.size == 2 * width
  claim every slot in result.slots { slot is none }

  Group { slots: List<Occupant?>.filled(2 * width, none), round, occupied: 0, arrived: 0, sum: 0 }
}

// Counts an arrival. Returns false, and changes nothing, if the token isn't in that slot or isn't
// due in that round.
pub fn Group.arrive(edit self, slot: Size, token: Token, round: Round, value: i128) -> Bool {
  require slot < @slots.size

  claim result
    == ((old @slots)[slot] is some(occupant)
      and occupant.token == token
      and occupant.due == round
      and round >= old @round)
  claim if result {
    @round == round
      and @slots == (old @slots).with_item_at(slot, Occupant { token, due: round + 1, value })
  } else {
    identical(self, old self)
  }

  occupant = @slots[slot] else return false
  if occupant.token != token or occupant.due != round or round < @round { return false }

  @advance_to(round)
  @slots[slot] = Occupant { token, due: round + 1, value }
  @arrived += 1
  @sum += value
  true
}

// Fills or empties a slot during `round`, and returns its earlier occupant. An occupant that has
// arrived takes its arrival with it.
pub fn Group.exchange(edit self, slot: Size, round: Round, incoming: Occupant?) -> Occupant? {
  require slot < @slots.size, round >= @round
  require not (incoming is some(occupant) and occupant.due - 1 > round)

  claim result == (old @slots)[slot]
  claim @round == round and @slots == (old @slots).with_item_at(slot, incoming)

  @advance_to(round)
  outgoing = replace(edit @slots[slot], incoming)
  if outgoing is some(occupant) {
    @occupied -= 1
    if occupant.due > round {
      @arrived -= 1
      @sum -= occupant.value
    }
  }

  if incoming is some(occupant) {
    @occupied += 1
    if occupant.due > round {
      @arrived += 1
      @sum += occupant.value
    }
  }

  outgoing
}

// Returns the sum of what the occupants brought to a round, or none until they've all arrived.
pub fn Group.subtotal(self, round: Round) -> i128? {
  require round >= @round

  claim (result is not none) == every slot in @slots { slot is none or has_arrived(slot, round) }
  claim if result is some(sum) { sum == @slots.sum(slot => contribution(slot, round)) }

  if round > @round {
    return if @occupied == 0 { 0 } else { none }
  }

  if @arrived == @occupied { @sum } else { none }
}

fn Group.advance_to(edit self, round: Round) {
  require round >= @round

  claim @round == round and @slots == old @slots

  if round == @round { return }
  @round = round
  @arrived = 0
  @sum = 0
}

pub spec fn has_arrived(slot: Occupant?, round: Int) -> Bool {
  slot is some(occupant) and occupant.due > round
}

pub spec fn contribution(slot: Occupant?, round: Int) -> Int {
  if slot is some(occupant) and occupant.due > round { occupant.value } else { 0 }
}
