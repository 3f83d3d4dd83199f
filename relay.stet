// Who wakes whom when a round ends.
//
// Waking a thread takes longer than all the rest of a crossing, so if one thread woke them all, the
// other processors would mostly be idle. Instead, the seats are split into a few *lanes*, whose
// waiters wake each other. The system tends to run a thread where it last ran, so each lane settles
// on one processor, and its wakes needn't interrupt another.
//
// A lane's last waiter is its *leader*, and the others sleep on their seats' *bells*. The leader
// rings the lane's first sleeper, and each sleeper rings the next. If a lane has no leader, as when
// a member is still busy, whoever ends the round rings its first sleeper.
//
// Only one wake travels along a lane. Two would drift onto different processors.

import tasks { Notify }
import ./group { Round }

pub const lane_count = 4

// A program can only start 256 threads. So the waiters of a much larger barrier share threads, and
// one wake for all of them is quicker.
const most_relayed_seats = 512

// The first bell of each lane that has sleepers and no leader.
internal type LaneBells = [Notify?; lane_count]

// A waiter's part in one round.
internal type Duty =
  // It sleeps on this bell, and then rings the next sleeper before the lane's end.
  | follower(Follower)
  // It waits on the barrier's key, and then rings the first sleeper in this lane.
  | leader(Lane)
  // It waits on the barrier's key, and rings nobody.
  | outsider

internal data Follower { bell: Notify, seat: Size, lane_end: Size }
internal data Lane { number: Size, start: Size, end: Size }

// Each seat keeps its bell, since wakes on keys that keep changing often disturb other threads.
data Berth { bell: Notify, sleeps_in: Round? = none }

// Like a group, this starts afresh when it first hears of a later round.
data Turnout { round: Round = 0, waiters: u16 = 0, has_leader: Bool = false }

internal type Relay {
  // How many seats the current round began with.
  seats: Size = 0,
  turnouts: [Turnout; lane_count] = [Turnout {}; lane_count],
  berths: List<Berth> = [],
}

pub fn Relay.new() -> Relay { Relay {} }

fn Relay.lane(self, number: Size) -> Lane {
  start = (number * @seats).ceil_div(lane_count)
  Lane { number, start, end: ((number + 1) * @seats).ceil_div(lane_count) }
}

// Gives a part to a waiter in the current round. A newcomer with an extra seat stands in for a
// member who has left, if there's a `gap`, since it's likely to be moved there.
pub fn Relay.line_up(edit self, round: Round, own_seat: Size, gap: Size?) -> Duty {
  seat = if own_seat < @seats { own_seat } else { gap else own_seat }
  if seat >= @seats or @seats > most_relayed_seats { return :outsider }

  while @berths.size < @seats { @berths.push(Berth { bell: Notify.new() }) }
  lane = @lane(seat * lane_count / @seats)
  edit berth = @berths[seat]
  edit turnout = @turnouts[lane.number]
  if turnout.round != round { turnout = Turnout { round } }
  if berth.sleeps_in == round or turnout.has_leader { return :outsider }

  if turnout.waiters + 1 == lane.end - lane.start {
    turnout.has_leader = true
    return :leader(lane)
  }

  turnout.waiters += 1
  berth.sleeps_in = round
  :follower(Follower { bell: berth.bell, seat, lane_end: lane.end })
}

// Takes back the part of a waiter who gives it up before the current round has ended.
// Doing so twice does no harm.
pub fn Relay.withdraw(edit self, round: Round, duty: Duty) {
  match duty {
    :follower(follower) => if @berths[follower.seat].sleeps_in == round {
      @berths[follower.seat].sleeps_in = none
      @turnouts[follower.seat * lane_count / @seats].waiters -= 1
    }

    :leader(lane) => @turnouts[lane.number].has_leader = false
    :outsider => {}
  }
}

// Returns the bell that a waiter rings once its round has ended.
pub fn Relay.bell_for(self, round: Round, duty: Duty) -> Notify? {
  match duty {
    :follower(follower) => @next_sleeper(round, follower.seat + 1, follower.lane_end)
    :leader(lane) => @next_sleeper(round, lane.start, lane.end)
    :outsider => none
  }
}

fn Relay.next_sleeper(self, round: Round, start: Size, end: Size) -> Notify? {
  for seat in start..end {
    if @berths[seat].sleeps_in == round { return @berths[seat].bell }
  }

  none
}

// Returns the bells that whoever ended this round rings, and starts one with `next_seats` seats.
pub fn Relay.end_round(edit self, round: Round, next_seats: Size) -> LaneBells {
  var bells: LaneBells = [none; lane_count]
  for number, turnout in @turnouts {
    if turnout.round == round and turnout.waiters > 0 and not turnout.has_leader {
      bells[number] = @bell_for(round, :leader(@lane(number)))
    }
  }

  if @seats != next_seats { @seats = next_seats }
  bells
}

pub fn Relay.ring_all(self) {
  for berth in @berths { berth.bell.wake_all() }
}

pub fn ring(bell: Notify?) {
  if bell is some(key) { key.wake_all() }
}
