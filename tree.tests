// These tests run a tree beside a plain list of members. Arrivals, departures and replacements go
// one lock at a time, so that any number of them can be held partway while other things happen.

import random
import ./barrier { locks }
import ./hub { Verdict }

with Locks = locks()

data ModelMember { id: MemberId, name: Text, position: Position, has_arrived: Bool = false }

// A member that has begun to leave, whose group may have heard of it. `successor` is one that's
// waiting for its seat.
data Departure {
  id: MemberId,
  position: Position,
  successor: MemberId? = none,
  was_heard: Bool = false,
}

type Trial {
  tree: Tree,
  in_flight: List<Arrival> = [],
  departures: List<Departure> = [],
  members: List<ModelMember> = [],
  round: Round = 0,
  total: i128 = 0,
  numbers: Size = 0,
  joins: Size = 0,
  // Whether this round has had any members.
  is_begun: Bool = false,
}

fn Trial.join(edit self) {
  name = "m{@joins}"
  @joins += 1
  (id, position) = @tree.join(name)
  expect position.round == @round
  @expect_newcomer_at_first_level_with_room()
  @members.push(ModelMember { id, name, position })
  @is_begun = true
}

// A seat whose member is still leaving isn't free, except to its successor.
fn Trial.expect_newcomer_at_first_level_with_room(self) {
  var taken = @tree.roll_call().members.map(member => member.depth)
  newcomer = taken.pop()
  for departure in @departures {
    if departure.position.round == @round and departure.successor is none {
      taken.push(depth_of_seat(@tree.width, departure.position.seat))
    }
  }

  expect newcomer == first_level_with_room(@tree.width, taken)
}

// The root holds `width` members, and each level holds `width` times as many as the one above.
fn first_level_with_room(width: Int, depths: [Size]) -> Int {
  var level = 0
  while depths.count(depth => depth == level) == width.pow(level + 1) { level += 1 }
  level
}

// Nobody has a successor until its replacement has returned, so nobody can make a call with it.
fn Trial.is_in_hand(self, index: Size) -> Bool {
  @departures.all(departure => departure.successor != @members[index].id)
}

fn Trial.start_replacing(edit self, index: Size) {
  if not @is_in_hand(index) { return }
  name = "m{@joins}"
  @joins += 1
  replaced = @members.remove(index)
  Succession { vacated, successor: id, position } =
    Locks.start_replacing(@tree.root_lock, @tree.key, replaced.id, name)
  expect (position.round, vacated.round, vacated.seat) == (@round, @round, replaced.position.seat)
  @expect_newcomer_at_first_level_with_room()

  // It only changes seats to go up.
  has_moved = position.seat != vacated.seat
  expect has_moved
    == (depth_of_seat(@tree.width, position.seat) < depth_of_seat(@tree.width, vacated.seat))
  successor: MemberId? = if has_moved { none } else { id }
  @departures.push(Departure { id: replaced.id, position: vacated, successor })
  @members.push(ModelMember { id, name, position })
}

fn Trial.start_leaving(edit self, index: Size) {
  if not @is_in_hand(index) { return }
  id = @members.remove(index).id
  position = Locks.start_leaving(@tree.root_lock, @tree.key, id) else panic("it's a member")
  @departures.push(Departure { id, position })
}

fn Trial.go_on_leaving(edit self, index: Size) {
  Departure { id, position, was_heard, .. } = @departures[index]
  if was_heard {
    Locks.finish_leaving(@tree.root_lock, @tree.key, id)
    _ = @departures.remove(index)
  } else {
    _ = @deliver(@tree.member_arrival(id, position, none))
    @departures[index].was_heard = true
  }
}

// Takes a member only as far as its own group.
fn Trial.arrive(edit self, index: Size, value: Int) {
  if not @is_in_hand(index) { return }
  verdict = @deliver(@tree.member_arrival(@members[index].id, @members[index].position, value))
  expect (verdict is :refused) == @members[index].has_arrived
  if verdict is not :refused { (@total, @numbers) = (@total + value, @numbers + 1) }
  @members[index].has_arrived = true
}

fn Trial.deliver(edit self, arrival: Arrival) -> Verdict {
  verdict = Locks.arrive(@tree.lock(arrival.place.group), @tree.key, arrival)
  if verdict is :completed(report) {
    @in_flight.push(@tree.group_arrival(arrival.place.group, arrival.round, report))
  }

  verdict
}

fn Trial.is_everyone_in(self) -> Bool { @is_begun and @members.all(member => member.has_arrived) }

fn Trial.is_quiet(self) -> Bool {
  @in_flight.all(arrival => arrival.round != @round)
    and @departures.all(departure => departure.was_heard or departure.position.round != @round)
}

fn Trial.collect(edit self) {
  for edit member in @members {
    outcome = @tree.outcome_after_takeover(member.id, @round) else panic("the round has ended")
    expect outcome.summary.total == @total and outcome.summary.numbers == @numbers
    member.position = outcome.next
    member.has_arrived = false
  }

  @round += 1
  (@total, @numbers) = (0, 0)
  @is_begun = not @members.is_empty()
}

fn Trial.compare(edit self) {
  roll = @tree.roll_call()
  if roll.round != @round {
    expect @is_everyone_in()
    @collect()

    // As a round begins, nobody is below a level that has room.
    depths = roll.members.map(member => member.depth)
    shallowest_gap = first_level_with_room(@tree.width, depths)
    expect depths.all(depth => depth <= shallowest_gap)
  } else if @is_quiet() {
    expect not @is_everyone_in()
  }

  expect roll.round == @round
  expect roll.members.map(member => (member.name, member.has_arrived))
    == @members.map(member => (member.name, member.has_arrived))
}

fn Trial.take_random_step(edit self, edit rng: random.Rng, usual_size: Size) {
  count = @members.size
  late = @members.find_where(member => not member.has_arrived)
  match rng.below(27) {
    0..=2 if rng.below(2 * usual_size) >= count => @join()
    0..=2 => @start_leaving(rng.below(count))
    3..=8 if count > 0 => @arrive(rng.below(count), rng.below(2001) - 1000)
    9..=13 => if late is some(index) { @arrive(index, rng.below(2001) - 1000) }
    14 if count > 0 and @is_everyone_in() => {
      @tree.time_out(@members[0].id, @round)
      expect @tree.outcome_after_takeover(@members[0].id, @round) is not none
    }
    15..=20 if not @departures.is_empty() => @go_on_leaving(rng.below(@departures.size))
    21 if count > 0 => @start_replacing(rng.below(count))
    else => if not @in_flight.is_empty() {
      _ = @deliver(@in_flight.remove(rng.below(@in_flight.size)))
    }
  }
}

type SmallWidth = Int where 2 <= it <= 4
type UsualSize = Int where 1 <= it <= 24

test "a tree agrees with a plain list, however long its reports are held up" (
  seed: u32,
  width: SmallWidth,
  usual_size: UsualSize,
) {
  var rng = random.new(seed), trial = Trial { tree: Tree.open(width) }
  for _ in 0..usual_size { trial.join() }
  for _ in 0..400 {
    trial.take_random_step(edit rng, usual_size)
    trial.compare()
  }

  // Whatever state that has left, a timeout names just those who haven't arrived.
  trial.join()
  waiter = trial.members[trial.members.size - 1].id
  latecomers = trial.members.filter(member => not member.has_arrived).map(member => member.name)
  expect trial.tree.time_out(waiter, trial.round) fails :timed_out(_)
  expect trial.tree.outcome_after_takeover(waiter, trial.round) fails :timed_out(late)
    and late == Timeout { round: trial.round, latecomers }
}

test "whatever is held up, a timeout dismisses just those who haven't arrived, if the quorum is met" (
  seed: u32,
  width: SmallWidth,
  usual_size: UsualSize,
) {
  quorum = 1 + Int(seed) % 3
  var rng = random.new(seed), trial = Trial { tree: Tree.open(width, quorum) }
  for _ in 0..12 {
    while trial.members.size < usual_size { trial.join() }
    for _ in 0..rng.below(40) {
      trial.take_random_step(edit rng, usual_size)
      trial.compare()
    }

    // These make sure of a waiter and a latecomer.
    for _ in 0..2 { trial.join() }
    waiter = trial.members[trial.members.size - 1].id
    trial.arrive(trial.members.size - 1, 1)
    latecomers = trial.members.filter(member => not member.has_arrived)
    names = latecomers.map(member => member.name)
    round = trial.round
    if trial.numbers < quorum {
      expect trial.tree.time_out(waiter, round) fails :timed_out(late) and late.latecomers == names
      return
    }

    trial.tree.time_out(waiter, round)
    expect trial.tree.outcome_after_takeover(waiter, round)?.summary.dismissed_names() == names
    trial.members.retain(member => member.has_arrived)
    trial.compare()
    for late in latecomers {
      expect trial.tree.arrive(late.id, late.position, 1) fails :dismissed(missed)
        and missed == round
    }
  }
}

test "an arrival that misses the cutoff is dismissed, though the timeout has got no further" {
  var trial = Trial { tree: Tree.open(2, quorum: 1) }
  for _ in 0..4 { trial.join() }
  trial.arrive(1, 5)
  tree = trial.tree
  Locks.start_dismissing(tree.root_lock, tree.key, 0)
  batch = Locks.next_batch(tree.root_lock, tree.key, 0) else panic("it's under way")
  for group in 0..2 {
    expect Locks.cut_off(tree.lock(group), tree.key, group, batch.cutoff)
  }

  late = trial.members[each(0, 3)]
  for _ in 0..2 {
    expect tree.arrive(late.id, late.position, 100) fails :dismissed(0)
  }

  expect tree.arrive(
    trial.members[1].id,
    trial.members[1].position,
    100,
  ) fails Misuse.already_arrived

  // One that leaves first isn't dismissed, and a newcomer can still arrive.
  tree.leave(trial.members[2].id)
  expect tree.arrive(trial.members[2].id, trial.members[2].position, 100) fails :has_left
  (id, position) = tree.join("new")
  _ = tree.arrive(id, position, 2)
  tree.time_out(id, 0)
  summary = tree.outcome_after_takeover(id, 0)?.summary else panic("the round has ended")
  expect (summary.total, summary.numbers) == (7, 2) and summary.dismissed_names() == ["m0", "m3"]
}

test "a timeout waits for a join to make its group, and then dismisses the newcomer" {
  var trial = Trial { tree: Tree.open(2, quorum: 1) }
  for _ in 0..2 { trial.join() }
  trial.arrive(0, 5)
  tree = trial.tree
  waiter = trial.members[0].id
  (id, position) = Locks.admit(tree.root_lock, tree.key, "slow")
  _ = tasks.all(
    () => tree.time_out(waiter, 0),
    () => {
      _ = tasks.sleep(1ms)
      tree.ensure_groups(position.seat)
    },
  )

  expect tree.outcome_after_takeover(waiter, 0)?.summary.dismissed_names() == ["m1", "slow"]
  expect tree.arrive(id, position, 1) fails :dismissed(0)
}

test "the old member's own leave can finish a replacement that's held up" {
  var trial = Trial { tree: Tree.open(2) }
  for _ in 0..3 { trial.join() }
  index = each(0, 2)
  id = trial.members[index].id
  trial.start_replacing(index)
  trial.tree.leave(id)
  trial.compare()
  for _ in 0..2 { trial.go_on_leaving(0) }
  for member in trial.members { _ = trial.tree.arrive(member.id, member.position, 1) }
  expect trial.tree.outcome_after_takeover(trial.members[2].id, 0)?.summary.total == 3
}

// Three members in groups of two, so that the last is alone below the root. They've all arrived,
// and that group's report hasn't reached the root.
fn trial_with_report_in_flight() -> Trial {
  var trial = Trial { tree: Tree.open(2) }
  for _ in 0..3 { trial.join() }
  for index in 0..3 { trial.arrive(index, 1) }
  expect trial.in_flight.size == 1
  trial
}

test "a report that set out before a newcomer joined its group doesn't end the round" {
  var trial = trial_with_report_in_flight()
  trial.join()
  expect trial.deliver(trial.in_flight.remove(0)) is :counted
  expect trial.tree.roll_call().latecomers() == ["m3"]
}

test "a round with no latecomers doesn't time out, even if a report or a departure is held up" {
  var trial = trial_with_report_in_flight()
  trial.join()
  trial.start_leaving(3)
  trial.tree.time_out(trial.members[0].id, 0)
  expect trial.tree.outcome_after_takeover(trial.members[0].id, 0)?.summary.total == 3
  expect trial.deliver(trial.in_flight.remove(0)) is :refused
}

test "a timeout that loses a race with the round's end doesn't break the barrier" {
  var trial = trial_with_report_in_flight()
  expect trial.deliver(trial.in_flight.remove(0)) is :ended_round
  trial.tree.break_with(:timed_out(Timeout { round: 0, latecomers: ["m2"] }))
  trial.compare()
  for index in 0..3 { trial.arrive(index, 1) }
}

test "a newcomer's report isn't lost if those who are first in the groups above are still joining" {
  tree = Tree.open(2)
  slow = List.filled_by(6, _ => Locks.admit(tree.root_lock, tree.key, "slow"))
  (id, position) = tree.join("quick")
  _ = tree.arrive(id, position, 100)

  for group in 1..=2 { Locks.ensure_group(tree.lock(group), tree.key, 2, group) }
  for (other, seat) in slow { _ = tree.arrive(other, seat, 1) }
  expect tree.outcome_after_takeover(id, 0)?.summary.total == 106
}

test "a timeout finds the late among those who have joined since its roll call" {
  var trial = trial_with_report_in_flight()
  expect trial.tree.late_newcomers(0, after: 3) is none
  for _ in 0..3 { trial.join() }
  trial.arrive(4, 1)
  trial.start_replacing(0)
  trial.join()
  expect trial.tree.late_newcomers(0, after: 4) == (["m5", "m6", "m7"], 7)
  expect trial.tree.late_newcomers(1, after: 4) is none
}
