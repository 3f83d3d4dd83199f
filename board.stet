// What a barrier keeps at its root: who belongs, which round it is, and how the last one ended.

import ./group { Round, Token }
import ./roster { Roster }

// Why a barrier can't be used any more.
pub type Broken =
  // A wait for a round ran out of time.
  | timed_out(Timeout)
  // Someone called `break_with`, and gave this reason.
  | requested(Text)
  // Its `Barrier` was dropped.
  | closed

// The latecomers are the members who hadn't arrived, in the order in which they joined. There's
// always at least one.
pub data Timeout { round: Int, latecomers: List<Text> }

Broken is Shown {
  fn text(self) -> Text {
    match self {
      :timed_out(late) => "round {late.round} timed out waiting for {late.latecomers.join(", ")}"
      :requested(reason) => "the barrier was broken: {reason}"
      :closed => "the barrier was closed"
    }
  }
}

// A call that a member wasn't in a position to make. It has changed nothing.
pub type Misuse =
  // It arrived again without collecting its round's total.
  | already_arrived
  // It asked for a total without arriving.
  | not_arrived
  // It asked for a total that's gone, since a copy of it has been through a later round.
  | overtaken
  | has_left

Misuse is Shown {
  fn text(self) -> Text {
    match self {
      :already_arrived => "the member has already arrived"
      :not_arrived => "the member hasn't arrived"
      :overtaken => "a copy of the member has been through a later round"
      :has_left => "the member has left the barrier"
    }
  }
}

// A member's seat, and the round that's under way.
internal data Position { seat: Size, round: Round }

// What a member's leaving asks of the tree: `seat` goes to the member in `last_seat`.
internal data Vacancy { seat: Size, last_seat: Size, round: Round, token: Token }

pub type Board {
  pub readonly roster: Roster,
  pub readonly round: Round = 0,
  // One total is enough, since the next round can't end until each member has arrived again.
  last_total: i128 = 0,
  // What has been brought to this round by members who have since left.
  left_behind: i128 = 0,
  next_token: Token = 0,
  pub readonly broken: Broken? = none,
}
  // The first reason stands, so everyone who asks is given the same one.
  claim every method {
    if old @broken is some(reason) { @broken == reason }
  }

pub fn Board.new() -> Board { Board { roster: Roster.new() } }

pub fn Board.new_token(edit self) -> Token {
  @next_token += 1
  @next_token
}

pub fn Board.admit(edit self, name: Str) -> (Token, Position) {
  @check_unbroken()
  id = @new_token()
  (id, Position { seat: @roster.add(id, name), round: @round })
}

// Returns none if the member has already left, or if the barrier is broken and so has no tree.
pub fn Board.dismiss(edit self, id: Token) -> Vacancy? {
  if @broken is not none { return none }
  seat = try @roster.remove(id)
  Vacancy { seat, last_seat: @roster.seats.size, round: @round, token: @new_token() }
}

pub fn Board.keep_contribution(edit self, value: i128) { @left_behind += value }

pub fn Board.position(self, id: Token) -> Position {
  @check_unbroken()
  Position { seat: @roster.seat_of(id) else fail Misuse.has_left, round: @round }
}

// Ends the round, given the sum that has reached the root of the tree.
pub fn Board.end_round(edit self, subtotal: i128) {
  @last_total = subtotal + @left_behind
  @left_behind = 0
  @round += 1
}

// Returns the total of a round that a member has arrived in, or none if it hasn't ended. A round
// that ended before the barrier broke still has its total, so all of its members agree on how it
// went.
pub fn Board.total(self, id: Token, round: Round) -> i128? fails Broken | Misuse {
  claim if round >= @round and @broken is some(reason) { fails Broken(told) and told == reason }
  claim if succeeds { (result is not none) == (round == @round - 1) }

  if round >= @round { @check_unbroken() }
  if @roster.seat_of(id) is none { fail Misuse.has_left }
  if round < @round - 1 { fail Misuse.overtaken }
  if round < @round { @last_total } else { none }
}

// Returns false if it was already broken.
pub fn Board.break_with(edit self, take reason: Broken) -> Bool {
  claim result == (old @broken is none)
  claim if result { @broken == old reason }

  if @broken is not none { return false }
  @broken = reason
  true
}

pub fn Board.check_unbroken(self) {
  if @broken is some(reason) { fail reason }
}
