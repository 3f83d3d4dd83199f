// These tests run a tree beside a plain list of members. Arrivals go up one lock at a time, so that
// any number of subtotals can be held between two groups while other things happen.

import random
import ./barrier { Verdict, locks }

with Locks = locks()

data ModelMember { id: Token, name: Text, has_arrived: Bool = false }

type Trial {
  tree: Tree,
  in_flight: List<Arrival> = [],
  members: List<ModelMember> = [],
  round: Round = 0,
  total: i128 = 0,
  joins: Size = 0,
}

fn Trial.join(edit self) {
  name = "m{@joins}"
  @joins += 1
  (id, position) = @tree.join(name)
  expect position.round == @round

  depths = @tree.roll_call().members.map(member => member.depth)
  expect depths.last() == first_level_with_room(@tree.width, depths[..depths.size - 1])
  @members.push(ModelMember { id, name })
}

// The root holds `width` members, and each level holds `width` times as many as the one above.
fn first_level_with_room(width: Int, depths: [Size]) -> Int {
  var level = 0
  while depths.count(depth => depth == level) == width.pow(level + 1) { level += 1 }
  level
}

fn Trial.leave(edit self, index: Size) {
  @tree.leave(@members.remove(index).id)
  if @members.is_empty() { @start_next_round() }
}

// Takes a member only as far as its own group.
fn Trial.arrive(edit self, index: Size, value: Int) {
  id = @members[index].id
  place = place_of_seat(@tree.width, Locks.position(@tree.root_lock, @tree.key, id).seat)
  verdict = @deliver(Arrival { place, token: id, round: @round, value })
  expect (verdict is :refused) == @members[index].has_arrived
  if verdict is not :refused { @total += value }
  @members[index].has_arrived = true
}

fn Trial.deliver(edit self, arrival: Arrival) -> Verdict {
  verdict = Locks.arrive(@tree.lock(arrival.place.group), @tree.key, arrival)
  if verdict is :completed(token, subtotal) {
    @in_flight.push(@tree.report(arrival, token, subtotal))
  }

  verdict
}

fn Trial.is_everyone_in(self) -> Bool {
  not @members.is_empty() and @members.all(member => member.has_arrived)
}

fn Trial.start_next_round(edit self) {
  @round += 1
  @total = 0
  for edit member in @members { member.has_arrived = false }
}

fn Trial.compare(edit self) {
  roll = @tree.roll_call()
  if roll.round != @round {
    expect @is_everyone_in()
    for member in @members { expect @tree.total(member.id, @round) == @total }
    @start_next_round()
  } else if @in_flight.all(arrival => arrival.round != @round) {
    expect not @is_everyone_in()
  }

  expect roll.round == @round
  expect roll.members.map(member => (member.name, member.has_arrived))
    == @members.map(member => (member.name, member.has_arrived))

  // Nobody is below a level that has room.
  depths = roll.members.map(member => member.depth)
  shallowest_gap = first_level_with_room(@tree.width, depths)
  expect depths.all(depth => depth <= shallowest_gap)
}

fn Trial.take_random_step(edit self, edit rng: random.Rng, usual_size: Size) {
  count = @members.size
  late = @members.find_where(member => not member.has_arrived)
  match rng.below(20) {
    0..=2 if rng.below(2 * usual_size) >= count => @join()
    0..=2 => @leave(rng.below(count))
    3..=8 if count > 0 => @arrive(rng.below(count), rng.below(2001) - 1000)
    9..=13 => if late is some(index) { @arrive(index, rng.below(2001) - 1000) }
    14 if @is_everyone_in() => {
      @tree.time_out(@members[0].id, @round)
      expect @tree.total(@members[0].id, @round) is not none
    }
    else => if not @in_flight.is_empty() {
      _ = @deliver(@in_flight.remove(rng.below(@in_flight.size)))
    }
  }
}

type SmallWidth = Int where 2 <= it <= 4
type UsualSize = Int where 1 <= it <= 24

test "a tree agrees with a plain list, however long its subtotals are held up" (
  seed: u32,
  width: SmallWidth,
  usual_size: UsualSize,
) {
  var rng = random.new(seed), trial = Trial { tree: Tree.open(width) }
  for _ in 0..usual_size { trial.join() }
  for _ in 0..300 {
    trial.take_random_step(edit rng, usual_size)
    trial.compare()
  }

  // Whatever state that has left, a timeout names just those who haven't arrived.
  trial.join()
  first = trial.members[0].id
  latecomers = trial.members.filter(member => not member.has_arrived).map(member => member.name)
  trial.tree.time_out(first, trial.round)
  expect trial.tree.total(first, trial.round) fails :timed_out(late)
    and late == Timeout { round: trial.round, latecomers }
}

// Three members in groups of two, so that the last is alone below the root. They've all arrived,
// and that group's subtotal hasn't reached the root.
fn trial_with_subtotal_in_flight() -> Trial {
  var trial = Trial { tree: Tree.open(2) }
  for _ in 0..3 { trial.join() }
  for index in 0..3 { trial.arrive(index, 1) }
  expect trial.in_flight.size == 1
  trial
}

test "a subtotal that set out before a newcomer joined its group doesn't end the round" {
  var trial = trial_with_subtotal_in_flight()
  trial.join()
  expect trial.deliver(trial.in_flight.remove(0)) is :refused
  expect trial.tree.roll_call().latecomers() == ["m3"]
}

test "a round with no latecomers doesn't time out, even if a subtotal is held up" {
  var trial = trial_with_subtotal_in_flight()
  trial.tree.time_out(trial.members[0].id, 0)
  expect trial.tree.total(trial.members[0].id, 0) == 3
  expect trial.deliver(trial.in_flight.remove(0)) is :refused
}
