// Who wakes whom when a round ends.
//
// Waking a thread takes longer than all the rest of a crossing, so if one thread woke them all, the
// other processors would mostly be idle. Instead, the seats are split into a few *lanes*, whose
// waiters wake each other. The system tends to run a thread where it last ran, so each lane settles
// on one processor, and its wakes needn't interrupt another.
//
// A lane's last waiter is its *leader*, and the others sleep on their seats' *bells*. The leader
// rings the lane's first sleeper, and each sleeper rings the next. If a lane has no leader, as when
// a member is still busy, whoever ends the round rings its first sleeper.
//
// Only one wake travels along a lane, since two would drift onto different processors. But in a
// short lane, the leader rings everyone.

part proofs/relay

import tasks { Notify, UnitId }
import ./group { Round }
import ./watches { Watches }

const lane_count = 4

// A program can only start 256 threads. So the waiters of a much larger barrier share threads, and
// one wake for all of them is quicker.
const most_relayed_seats = 512

// In a very small barrier, everyone would have a lane to themselves.
pub fn suits(seat_count: Size) -> Bool { lane_count < seat_count <= most_relayed_seats }

// A leader rings up to this many sleepers, if that's the whole of its lane.
const most_rung_at_once = 3

internal type Bells = [Notify?; most_rung_at_once]
internal type LaneBells = [Bells; lane_count]

pub const no_bells: Bells = [none; most_rung_at_once]

// A waiter's part in one round.
internal type Duty =
  // It sleeps on its bell, and then rings the next sleeper.
  | follower(Follower)
  // It waits on the barrier's key, and then starts the rings in its lane.
  | leader(Leader)
  // It waits on the barrier's key, and rings nobody.
  | outsider

internal data Follower { bell: Notify, seat: Size, lane: Lane }
internal data Leader { lane: Lane, may_watch: Bool }
internal data Lane { number: Size, start: Size, end: Size }

// Each seat keeps its bell, since wakes on keys that keep changing often disturb other threads.
// It remembers an even round and an odd one. A member who moves into the seat may go to sleep there
// before the last round's sleeper has been rung.
data Berth { bell: Notify, sleeps_in: [Round?; 2] = [none; 2] }

fn Berth.has_sleeper(self, round: Round) -> Bool { @sleeps_in[round % 2] == round }

// Like a group, this starts afresh when it first hears of a later round.
data Turnout { round: Round = 0, waiters: u16 = 0, has_leader: Bool = false }

// A waiter that came to line up. Tasks in one unit of work are on one thread.
internal data Visit { round: Round, seat: Size, unit: UnitId }

internal type Relay {
  // How many seats the current round began with.
  seat_count: Size = 0,
  turnouts: [Turnout; lane_count] = [Turnout {}; lane_count],
  watches: Watches = Watches.new(),
  berths: List<Berth> = [],
  latest: Visit? = none,
  has_shared_thread: Bool = false,
}

pub fn Relay.new() -> Relay {
  claim result.is_in(0)

  Relay {}
}

fn Relay.lane(self, number: Size) -> Lane {
  require number < lane_count

  // Each seat is in exactly one lane.
  claim result.number == number and result.end <= @seat_count
  claim every seat in 0..@seat_count {
    (result.start <= seat < result.end) == (lane_of(seat, @seat_count) == number)
  }

  start = (number * @seat_count).ceil_div(lane_count)
  Lane { number, start, end: ((number + 1) * @seat_count).ceil_div(lane_count) }
}

// Returns true once two waiters have been seen on one thread. From then on the relay isn't used,
// since a single wake reaches all of a thread's tasks, and one of them could hold the others' rings
// up.
pub fn Relay.shares_threads(edit self, visit: Visit) -> Bool {
  claim every round: Round { @is_in(round) == (old self).is_in(round) }

  if replace(edit @latest, visit) is some(last)
      and last.round == visit.round
      and last.unit == visit.unit
      and last.seat != visit.seat {
    @has_shared_thread = true
  }

  @has_shared_thread
}

// Gives a part to a waiter in the current round. A newcomer with an extra seat stands in for a
// member who has left, if there's a `gap`, since it's likely to be moved there.
pub fn Relay.line_up(edit self, round: Round, own_seat: Size, gap: Size?) -> Duty {
  claim if (old self).is_in(round) { @is_in(round) } by {
    if result is :follower(follower) { one_sleeper_differs(self, old self, round, follower.seat) }
  }

  // A follower gets a bell that nobody else has in this round, and no other sleeper is disturbed,
  // even one from the round before.
  claim if result is :follower(follower) {
    not (old self).is_asleep(round, follower.seat)
      and @berths.get(follower.seat)?.bell == follower.bell
      and follower.lane.start <= follower.seat < follower.lane.end
      and follower.lane.number < lane_count
      and follower.lane == @lane(follower.lane.number)
  }

  claim every seat: Size {
    @is_asleep(round, seat)
        == ((old self).is_asleep(round, seat)
          or (result is :follower(follower) and follower.seat == seat))
      and @is_asleep(round - 1, seat) == (old self).is_asleep(round - 1, seat)
  }

  // A lane only counts as led once someone has been told to lead it.
  claim every number in 0..lane_count {
    @has_leader(round, number)
      == ((old self).has_leader(round, number)
        or (result is :leader(leader) and leader.lane == @lane(number)))
  }

  seat = if own_seat < @seat_count { own_seat } else { gap else own_seat }
  if seat >= @seat_count or @seat_count > most_relayed_seats { return :outsider }

  while @berths.size < @seat_count {
    invariant every at, made in @berths {
      made.sleeps_in == ((old @berths).get(at)?.sleeps_in else [none; 2])
    }

    @berths.push(Berth { bell: Notify.new() })
  }

  lane = @lane(seat * lane_count / @seat_count)
  edit berth = @berths[seat]
  edit turnout = @turnouts[lane.number]
  if turnout.round != round { turnout = Turnout { round } }
  if berth.has_sleeper(round) or turnout.has_leader { return :outsider }

  if turnout.waiters + 1 == lane.end - lane.start {
    turnout.has_leader = true
    return :leader(Leader { lane, may_watch: @watches.allow() })
  }

  turnout.waiters += 1
  berth.sleeps_in[round % 2] = round
  :follower(Follower { bell: berth.bell, seat, lane })
}

// Takes back the part of a waiter who gives it up before the current round has ended.
// Doing so twice does no harm.
pub fn Relay.withdraw(edit self, round: Round, duty: Duty) {
  claim if (old self).is_in(round) { @is_in(round) } by {
    if duty is :follower(follower) and (old self).is_asleep(round, follower.seat) {
      one_sleeper_differs(old self, self, round, follower.seat)
    }
  }

  claim every seat: Size {
    @is_asleep(round, seat)
      == ((old self).is_asleep(round, seat)
        and not (duty is :follower(follower) and follower.seat == seat))
  }

  claim every number in 0..lane_count {
    @has_leader(round, number)
      == ((old self).has_leader(round, number)
        and not (duty is :leader(leader) and leader.lane.number == number))
  }

  match duty {
    :follower(follower) => if @berths[follower.seat].has_sleeper(round) {
      @berths[follower.seat].sleeps_in[round % 2] = none
      @turnouts[follower.seat * lane_count / @seat_count].waiters -= 1
    }

    :leader(leader) => @turnouts[leader.lane.number].has_leader = false
    :outsider => {}
  }
}

// Returns the bells that a waiter rings once its round has ended.
pub fn Relay.bells_for(self, round: Round, duty: Duty) -> Bells {
  claim if duty is :leader(leader) { @reaches_all(round, leader.lane, result) }

  // In a long lane, a follower rings the next sleeper.
  claim if duty is :follower(follower) and not follower.lane.is_short() {
    @rings_first(round, follower.seat + 1, follower.lane.end, result)
  }

  match duty {
    :follower(follower) if follower.lane.is_short() => no_bells
    :follower(follower) => @sleepers(round, follower.seat + 1, follower.lane.end, count: 1)
    :leader(leader) => @first_sleepers(round, leader.lane)
    :outsider => no_bells
  }
}

fn Lane.is_short(self) -> Bool { @end - @start <= most_rung_at_once + 1 }

fn Relay.first_sleepers(self, round: Round, lane: Lane) -> Bells {
  @sleepers(round, lane.start, lane.end, count: if lane.is_short() { most_rung_at_once } else { 1 })
}

fn Relay.sleepers(self, round: Round, start: Size, end: Size, count: Size) -> Bells {
  require 1 <= count <= most_rung_at_once

  claim @rings_first(round, start, end, result)
  claim @rings_every(round, start, end, result) or @sleepers_among(round, start, end) > count

  var bells = no_bells, found = 0
  for done, berth in @berths[start..end] {
    invariant 0 <= found < count and found == @sleepers_among(round, start, start + done)
    invariant every seat in start..start + done {
      not @is_asleep(round, seat) or bells[..found].has(@berths[seat].bell)
    }

    if not berth.has_sleeper(round) { continue }
    bells[found] = berth.bell
    found += 1
    if found == count {
      proof sleepers_split(self, round, start, start + done + 1, end)
      break
    }
  }

  bells
}

// Returns the bells that whoever ended this round rings, and starts one with `next_seats` seats.
pub fn Relay.end_round(edit self, round: Round, next_seat_count: Size) -> LaneBells? {
  claim if (old self).is_in(round) { @is_in(round + 1) }

  // Every lane that has sleepers has either a leader, or bells here.
  claim if (old self).is_in(round) {
    every number in 0..lane_count { (old self).is_served(round, (old self).lane(number), result) }
  }

  var bells: LaneBells? = none
  for number, turnout in @turnouts {
    if turnout.round == round and turnout.waiters > 0 and not turnout.has_leader {
      var lanes = bells else [no_bells; lane_count]
      lanes[number] = @first_sleepers(round, @lane(number))
      bells = lanes
    }
  }

  // Writing even the same number would take its cache line from the other processors.
  if @seat_count != next_seat_count { @seat_count = next_seat_count }
  bells
}

pub fn Relay.note_missed_watch(edit self) { @watches.note_miss() }

pub fn Relay.ring_all(self) {
  for berth in @berths { berth.bell.wake_all() }
}

pub fn ring(bells: Bells) {
  for bell in bells {
    if bell is some(key) { key.wake_all() }
  }
}
