// What a barrier keeps at its root: who belongs, which round it is, and how the last one ended.

import ./group { Cutoff, Round, Tally }
import ./layout { Width, later_seats_are_no_shallower, levels_above_seat }
import ./roster { Entry, MemberId, RollLine, Roster, is_staying, line_of }

// Why a barrier can't be used any more.
pub type Broken =
  // A wait for a round ran out of time.
  | timed_out(Timeout)
  // Someone called `break_with`, and gave this reason.
  | requested(Text)
  // Its `Barrier` was dropped, and no earlier reason is known.
  | closed

// The latecomers are the members who hadn't arrived, in the order in which they joined. There's
// always at least one.
pub data Timeout { round: Int, latecomers: List<Text> }

Broken is Shown {
  fn text(self) -> Text {
    match self {
      :timed_out(late) => "round {late.round} timed out waiting for {late.latecomers.join(", ")}"
      :requested(reason) => "the barrier was broken: {reason}"
      :closed => "the barrier was closed"
    }
  }
}

// A call that a member wasn't in a position to make. It has changed nothing.
pub type Misuse =
  // It arrived again without collecting its round's total.
  | already_arrived
  // It asked for a total without arriving.
  | not_arrived
  // It asked for a total that's gone, since a copy of it has been through a later round.
  | overtaken
  | has_left
  // It was dismissed for missing this round, and has yet to leave.
  | dismissed(Int)

Misuse is Shown {
  fn text(self) -> Text {
    match self {
      :already_arrived => "the member has already arrived"
      :not_arrived => "the member hasn't arrived"
      :overtaken => "a copy of the member has been through a later round"
      :has_left => "the member has left the barrier"
      :dismissed(round) => "the member was dismissed from round {round}"
    }
  }
}

// A member's seat in a round, and how many seats that round had so far. For a member that has no
// seat, it's a placeholder in which only the round means anything.
internal data Position { round: Round, seat: Size, seat_count: Size }

// Returns seat 0 of 0, which no member can have. One that's given this can't arrive, and has to ask
// the board why.
pub fn Position.placeholder(round: Round) -> Position { Position { round, seat: 0, seat_count: 0 } }

pub fn Position.has_seat(self) -> Bool { @seat_count > 0 }

// How a round ended. If any were dismissed, their names are shared, so that a member who only wants
// the total doesn't copy them.
internal data Summary { total: i128 = 0, numbers: Int = 0, dismissed: Frozen<List<Text>>? = none }

pub fn Summary.dismissed_names(self) -> List<Text> {
  if @dismissed is some(names) { names.value } else { [] }
}

// A round's summary, and where a member sits in the next one.
internal data Outcome { summary: Summary, next: Position }

// A replacement that has begun: the position that the old member is leaving, and who takes over.
internal data Succession { vacated: Position, successor: MemberId, position: Position }

// What the end of an ordinary round writes, from `round` to `expected`, is in one cache line.
pub type Board {
  pub readonly last_id: MemberId = 0,
  pub readonly most_seats: Size = 0,
  pub readonly round: Round = 0,
  // The next round can't end until each member has arrived again, or has been given a `parting`.
  pub readonly last: Summary = Summary {},
  // How many have been members in this round. One who leaves still has to be heard from.
  pub readonly expected: Size = 0,
  // Whether a timeout has found this round's quorum met.
  pub readonly is_dismissing: Bool = false,
  // Whether this round dismisses newcomers as they join.
  pub readonly is_sealed: Bool = false,
  pub readonly broken: Broken? = none,
  pub readonly roster: Roster,
  // Who has been dismissed from this round so far.
  pub readonly dismissed: List<Entry> = [],
  // The latest round that has begun to dismiss.
  pub readonly latest_dismissal: Round? = none,
  // For each dismissed member until it leaves: the outcome of the round before the one that it
  // missed, which it may not have collected. Its `next` is in the missed round.
  pub readonly partings: Map<MemberId, Outcome> = Map(),
}
  claim @is_dismissing or (@dismissed.is_empty() and not @is_sealed)
  // Nothing can give a sealed round more to wait for.
  claim every method {
    if old @is_sealed and @round == old @round { @is_sealed and @expected == old @expected }
  }
  // It never forgets that a round has dismissed, even once the dismissed have left.
  claim @is_dismissing == @has_dismissed_since(@round)
  claim if @latest_dismissal is some(latest) { latest <= @round }
  claim every method {
    every round: Round {
      not (old self).has_dismissed_since(round) or @has_dismissed_since(round)
    }
  }
  // The dismissed are no longer members, and nobody who has gone comes back.
  claim every entry in @dismissed { @has_gone(entry.id) }
  claim every id, parting in @partings { @has_gone(id) and parting.next.round <= @round }
  claim every method {
    every id: MemberId { not (old self).has_gone(id) or @has_gone(id) }
  }
  // Only leaving changes what a dismissed member is told.
  claim every method except [start_leaving] {
    every id, parting in old @partings { identical(@partings.get(id), parting) }
  }
  // Within a round, only `dismiss` changes who has been dismissed, until the round is sealed.
  claim every method except [dismiss] {
    @round != old @round or @is_sealed or @dismissed == old @dismissed
  }
  claim every method except [dismiss, admit, start_replacing] {
    @round != old @round or @dismissed == old @dismissed
  }
  claim @roster.seats.size <= @most_seats
  claim every held in @roster.seats {
    if held is some(entry) { entry.id <= @last_id }
  }
  claim every _, successor in @roster.successors { successor.id <= @last_id }
  // A round's summary never changes, so every member is told the same one.
  claim every method {
    @round == old @round + 1 or (@round == old @round and identical(@last, old @last))
  }
  // The first reason stands, and no round ends after it, so everyone is given the same one.
  claim every method {
    if old @broken is some(reason) { @broken == reason and @round == old @round }
  }

pub fn Board.new() -> Board { Board { roster: Roster.new() } }

pub spec fn Board.has_gone(self, id: MemberId) -> Bool {
  id <= @last_id
    and not @roster.keeps_seat_for(id)
    and every held in @roster.seats { not is_staying(held) or held?.id != id }
}

pub spec fn Board.is_new(self) -> Bool {
  (@round, @expected, @roster.seats.size, @roster.successors.size) == (0, 0, 0, 0)
    and @broken is none
    and not @is_dismissing
}

pub fn Board.admit(edit self, name: Str) -> (MemberId, Position) {
  claim fails == (old @broken is not none)

  // Ids rise, so they give the order in which members joined.
  claim if succeeds { result.0 > old @last_id and result.1.round == @round }

  // In a sealed round, it's dismissed in place of being seated.
  claim if succeeds {
    result.1.has_seat() != @is_sealed
      and if @is_sealed { @has_turned_away(old self, result.0, name) }
  }

  @check_unbroken()
  @last_id += 1
  if @is_sealed {
    next = Position.placeholder(@round)
    @dismissed.push(Entry { id: @last_id, name })
    @partings[@last_id] = Outcome { summary: @last, next }
    return (@last_id, next)
  }

  @expected += 1
  seat = @roster.add(@last_id, name)
  @most_seats = max(@most_seats, @roster.seats.size)
  (@last_id, @position_at(seat))
}

// Whether this is `before`, with a newcomer named once and told which round it missed.
pub spec fn Board.has_turned_away(self, before: Board, id: MemberId, name: Str) -> Bool {
  @dismissed.last() is some(entry)
    and entry.id == id
    and entry.name == name
    and @dismissed == before.dismissed + [entry]
    and @partings.get(id) is some(parting)
    and parting.next == Position.placeholder(@round)
}

// Returns none if the member has already left, or if the barrier is broken.
pub fn Board.start_leaving(edit self, id: MemberId) -> Position? {
  claim (result is not none)
    == (@broken is none and (old @roster.seats).any(held => held?.id == id))
  claim if @broken is none { @roster.seat_of(id) is none and not @partings.has(id) }
  claim every other: MemberId {
    other == id or identical(@partings.get(other), (old @partings).get(other))
  }

  if @broken is not none { return none }
  _ = @partings.swap_remove(id)
  seat = try @roster.start_leaving(id)
  @position_at(seat)
}

// Makes a member start to leave, and has the round expect its successor too.
pub fn Board.start_replacing(edit self, width: Width, id: MemberId, name: Str) -> Succession {
  spec seat_held = (old @roster).seat_of(id)

  claim if @broken is some(reason) {
    fails Broken(told) and told == reason
  } else if @partings.get(id) is some(parting) {
    fails Misuse(:dismissed(round)) and round == parting.next.round
  } else if seat_held is none {
    fails Misuse(:has_left)
  } else {
    succeeds
  }

  // A member is replaced at most once, since nobody who has gone comes back.
  claim if (old self).has_gone(id) { fails }
  claim if succeeds { @has_gone(id) } else { identical(self, old self) }

  // The successor is the latest to join this round, and the tree is no larger for it.
  claim if succeeds {
    result.successor > old @last_id
      and @round == old @round
      and result.position.round == @round
      and result.vacated.round == @round
      and result.vacated.seat == seat_held
      and @roster.seats.size == old @roster.seats.size
  }

  claim if succeeds {
    result.position.has_seat() != @is_sealed
      and if @is_sealed { @has_turned_away(old self, result.successor, name) }
  }

  // No free seat is shallower than the successor's, and it only moves to go up.
  claim if succeeds and not @is_sealed {
    every seat, held in old @roster.seats {
      held is not none
        or levels_above_seat(width, seat) >= levels_above_seat(width, result.position.seat)
    }
  }

  claim if succeeds and not @is_sealed {
    (seat, entry) = (result.position.seat, Entry { id: result.successor, name })
    if seat == seat_held {
      @roster.successors.get(seat) == entry
    } else {
      @roster.seats.get(seat) is some(held)
        and held == entry
        and levels_above_seat(width, seat) < levels_above_seat(width, result.vacated.seat)
    }
  }

  vacated = @position(id)
  if @is_sealed or @roster.has_room_above(width, vacated.seat) {
    _ = @roster.start_leaving(id)
    (successor, position) = @admit(name)
    proof later_seats_are_no_shallower(width, position.seat)
    return Succession { vacated, successor, position }
  }

  @last_id += 1
  @expected += 1
  @roster.start_replacing(id, @last_id, name)
  Succession { vacated, successor: @last_id, position: vacated }
}

// Lets latecomers be dismissed from this round. Returns false if it has ended or broken, or has
// already begun to dismiss.
pub fn Board.start_dismissing(edit self, round: Round) -> Bool {
  claim result == (@broken is none and round == @round and not old @is_dismissing)
  claim @is_dismissing == (old @is_dismissing or result)

  if @broken is not none or round != @round or @is_dismissing { return false }
  @is_dismissing = true
  @latest_dismissal = round
  true
}

// Returns a cutoff for the members so far, if this round is dismissing and hasn't ended or broken.
pub fn Board.cutoff(self, round: Round) -> Cutoff? {
  claim (result is not none) == (@broken is none and round == @round and @is_dismissing)
  claim if result is some(cutoff) { cutoff == Cutoff { round, last_id: @last_id } }

  if @broken is not none or round != @round or not @is_dismissing { return none }
  Cutoff { round, last_id: @last_id }
}

// Keeps a round that's dismissing from having to wait for any more newcomers.
pub fn Board.seal(edit self, round: Round) {
  claim @is_sealed == (old @is_sealed or (round == @round and @is_dismissing))

  if round == @round and @is_dismissing { @is_sealed = true }
}

// Whether this round, or a later one, has begun to dismiss.
pub fn Board.has_dismissed_since(self, round: Round) -> Bool {
  @latest_dismissal is some(latest) and latest >= round
}

// Makes a member that has missed this round's cutoff start to leave. Returns none if it's already
// leaving, or if the round isn't one that's dismissing.
pub fn Board.dismiss(edit self, id: MemberId, round: Round) -> Position? {
  spec seat_held = (old @roster).seat_of(id)

  claim (result is not none)
    == (@broken is none and round == @round and @is_dismissing and seat_held is not none)

  // It's named once, and is kept the summary that everyone else was given of the round before.
  claim if result is some(position) {
    position.round == round
      and position.seat == seat_held
      and (old @roster.seats)[position.seat] is some(entry)
      and @dismissed == old @dismissed + [entry]
      and @partings.get(id) is some(parting)
      and parting.next == position
      and identical(parting.summary, @last)
  } else {
    identical(self, old self)
  }

  if @broken is not none or round != @round or not @is_dismissing { return none }
  seat = try @roster.seat_of(id)
  @dismissed.push(@roster.seats[seat] else panic("a member's seat isn't empty"))
  _ = @roster.start_leaving(id)
  next = @position_at(seat)
  @partings[id] = Outcome { summary: @last, next }
  next
}

pub fn Board.finish_leaving(edit self, id: MemberId) { @roster.finish_leaving(id) }

pub fn Board.position(self, id: MemberId) -> Position {
  claim if @broken is some(reason) {
    fails Broken(told) and told == reason
  } else if @partings.get(id) is some(parting) {
    fails Misuse(:dismissed(round)) and round == parting.next.round
  } else if @roster.seat_of(id) is none {
    fails Misuse(:has_left)
  }

  @check_unbroken()
  if @roster.seat_of(id) is some(seat) { return @position_at(seat) }
  parting = @partings.get(id) else fail Misuse.has_left
  fail Misuse.dismissed(parting.next.round)
}

// Returns a line for each member whose id is above this, in the order in which they joined. That
// includes successors who have yet to be given their seats.
pub fn Board.newcomers(self, after: MemberId) -> List<RollLine> {
  var found = List<RollLine>()
  for id in after + 1..=@last_id {
    seat = @roster.seat_of(id) else continue
    entry = @roster.seats[seat] else panic("a member's seat isn't empty")
    found.push(line_of(entry, seat))
  }

  for seat, successor in @roster.successors {
    if successor.id > after { found.push(line_of(successor, seat)) }
  }

  found.sort_by_int(line => line.id)
  found
}

// Given what the root has counted in a round, ends that round if nobody is missing.
pub fn Board.end_round_if_complete(edit self, round: Round, tally: Tally) -> Bool {
  claim result == (@broken is none and round == old @round and tally.count == old @expected)
  claim if result {
    @round == round + 1 and @last.total == tally.sum and @last.numbers == tally.numbers
  }

  claim if result { @has_ended_round(old self, tally) }
  claim if not result { identical(self, old self) }

  if @broken is not none or round != @round or tally.count != @expected { return false }
  @last = Summary { total: tally.sum, numbers: tally.numbers }
  if @is_dismissing {
    @last.dismissed = Frozen.of(names_in_joining_order(@dismissed))
    (@is_dismissing, @is_sealed, @dismissed) = (false, false, [])
  }

  @round += 1
  @roster.close_gaps()
  @expected = @roster.seats.size
  true
}

pub fn names_in_joining_order(entries: [Entry]) -> List<Text> {
  entries.sorted_by(entry => entry.id).map(entry => entry.name)
}

// Whether this names each of these members once, and nobody else.
pub spec fn Summary.names_exactly(self, members: [Entry]) -> Bool {
  names = @dismissed else return members.is_empty()
  is_permutation(names.value, members.map(entry => entry.name))
}

// Whether this is `before`, once its round has ended with this tally. The next one has the members
// who stayed, with no gaps, and so no more levels than they need.
pub spec fn Board.has_ended_round(self, before: Board, tally: Tally) -> Bool {
  tally.count == before.expected
    and @last.total == tally.sum
    and @last.numbers == tally.numbers
    and @last.names_exactly(before.dismissed)
    and not @is_dismissing
    and identical(@partings, before.partings)
    and identical(@roster.successors, before.roster.successors)
    and @round == before.round + 1
    and @last_id == before.last_id
    and @broken is none
    and @expected == @roster.seats.size
    and @expected == before.roster.seats.count(is_staying)
    and (every held in @roster.seats { is_staying(held) and before.roster.seats.has(held) })
    and every held in before.roster.seats { not is_staying(held) or @roster.seats.has(held) }
}

// Returns how a round that a member has arrived in ended, or none if it hasn't. A round that ended
// before the barrier broke still has its total, so all of its members agree on how it went.
pub inline fn Board.outcome(self, id: MemberId, round: Round) -> Outcome? fails Broken | Misuse {
  claim if round >= @round and @broken is some(reason) { fails Broken(told) and told == reason }
  claim if succeeds and not @partings.has(id) {
    (result is not none) == (round == @round - 1)
      and if result is some(ended) {
        identical(ended.summary, @last)
          and ended.next.round == @round
          and ended.next.seat == @roster.seat_of(id)
      }
  }

  // A dismissed member can collect the round before the one that it missed, and no other.
  claim if @partings.get(id) is some(parting) {
    if round == parting.next.round - 1 { succeeds and identical(result, parting) } else { fails }
  }

  claim if round == @round - 1 and @roster.seat_of(id) is not none { succeeds }

  if round >= @round { @check_unbroken() }
  seat = @roster.seat_of(id) else {
    parting = @partings.get(id) else fail Misuse.has_left
    if round != parting.next.round - 1 { fail Misuse.overtaken }
    return parting
  }

  if round < @round - 1 { fail Misuse.overtaken }
  if round < @round { Outcome { summary: @last, next: @position_at(seat) } } else { none }
}

// Returns false if it was already broken, or if the reason is a timeout of a round that has ended
// or is dismissing.
pub fn Board.break_with(edit self, take reason: Broken) -> Bool {
  spec is_too_late =
    old reason is :timed_out(late) and (late.round != old @round or old @is_dismissing)

  claim result == (old @broken is none and not is_too_late)
  claim if result { @broken == old reason }

  if @broken is not none { return false }
  if reason is :timed_out(timeout) and (timeout.round != @round or @is_dismissing) { return false }
  @broken = reason
  true
}

pub fn Board.check_unbroken(self) {
  if @broken is some(reason) { fail reason }
}

fn Board.position_at(self, seat: Size) -> Position {
  Position { round: @round, seat, seat_count: @roster.seats.size }
}
