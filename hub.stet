// What an arrival does at the root, and at a group below it, once that has been found and locked.

import tasks { Notify }
import ./board { Board, Outcome }
import ./group { Arrival, Group, Report, Round }
import ./layout { Width, root }
import ./relay { LaneBells, Relay }
import ./roster { MemberId }
import ./sweep { Sweep }

internal type Verdict =
  // It's a repeat, or out of date, or the barrier is broken.
  | refused
  // Its member missed the cutoff, and is to be dismissed.
  | too_late
  | counted
  // It completed its group, whose report has to be taken to the group above.
  | completed(Report)
  // It was the last that the round lacked, so the waiters have to be woken.
  | ended_round
  // The same, and these sleepers have no leader to ring them.
  | ended_with_sleepers(LaneBells)

pub fn arrive_below_root(edit counter: Group, arrival: Arrival) -> Verdict {
  if counter.is_too_late(arrival) { return :too_late }
  if not counter.record(arrival) { return :refused }
  if counter.report(arrival.round) is some(report) { :completed(report) } else { :counted }
}

// What a barrier keeps under its root's lock. The root group's counts and the board's round end up
// side by side, so that an arrival needs few cache lines.
internal data Hub { group: Group, board: Board, relay: Relay, sweep: Sweep = Sweep {} }

pub fn Hub.new(width: Width) -> Hub {
  Hub { group: Group.new(width, root), board: Board.new(), relay: Relay.new() }
}

pub fn Hub.arrive(edit self, arrival: Arrival) -> Verdict {
  claim if (old @relay).is_in(old @board.round) { @relay.is_in(@board.round) }

  if @board.broken is not none { return :refused }
  if @group.is_too_late(arrival) { return :too_late }
  if not @group.record(arrival) { return :refused }
  if not @board.end_round_if_complete(arrival.round, @group.tally) { return :counted }
  bells = @relay.end_round(arrival.round, @board.roster.seats.size) else return :ended_round
  :ended_with_sleepers(bells)
}

// Why a member has nothing more to wait for.
internal type News =
  | ended(Outcome)
  // The round's dismissal has been abandoned, so it won't end until someone takes that over.
  | abandoned

// Returns none if there's nothing to do but wait for the member's round to end.
pub inline fn Hub.news(self, id: MemberId, round: Round) -> News? {
  if @board.outcome(id, round) is some(outcome) { return :ended(outcome) }
  if @is_abandoned() { :abandoned } else { none }
}

pub fn Hub.is_abandoned(self) -> Bool { @board.is_dismissing and @sweep.is_abandoned }

pub fn Hub.wake_everyone(self, key: Notify) {
  key.wake_all()
  @relay.ring_all()
}
