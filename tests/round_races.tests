// Several threads use one barrier at once, through its public calls. A simulation can switch
// between them at every lock.

import barrier { Barrier, Broken, Locks, Member }
import cores
import sim
import tasks
import ./helpers { join_many, members_with_lanes }

// How one round went for one thread. Each thread brings a bit of its own, so a total says who was
// counted.
data Crossing { thread: Int, round: Int, outcome: Outcome }
type Outcome = total(i128) | left_early | broken(Broken)

type Diary { crossings: List<Crossing> = [] }
fn Diary.add(edit self, take crossing: Crossing) { @crossings.push(crossing) }
fn Diary.all(self) -> List<Crossing> { @crossings }
locked port Crossings = Diary { add, all }

with Locks = barrier.locks(), Crossings = Diary {}

// Returns false if the barrier is broken.
fn cross(edit member: Member, thread: Int, timeout: Duration = forever) -> Bool {
  var round = member.round()
  outcome: Outcome = {
    member.arrive(1 << thread)
    round = member.round()
    Outcome.total(member.wait(timeout))
  } catch Broken(reason) {
    Outcome.broken(reason)
  }

  Crossings.add(Crossing { thread, round, outcome })
  outcome is not :broken(_)
}

fn expect_exact_totals(crossings: [Crossing]) {
  for crossing in crossings {
    if crossing.outcome is :total(total) {
      peers = crossings.filter(other => other.round == crossing.round)
      expect total == peers.sum(peer => 1 << peer.thread)
      expect peers.all(peer => peer.outcome is not :broken(_))
    }
  }
}

test "every total is exact while threads join and leave" {
  gate = Barrier.new(2)
  founders = join_many(gate, 7)
  rounds = [1, 3, 0, 2, 3, 1, 3, 2, 1]
  simulate(only: [], () => cores.each(rounds.size, thread => {
    var member = if thread < founders.size { copy founders[thread] } else { gate.join("m{thread}") }
    for _ in 0..rounds[thread] { expect cross(edit member, thread) }
    if thread % 2 == 1 {
      member.arrive(1 << thread)
      Crossings.add(Crossing { thread, round: member.round(), outcome: :left_early })
    }

    member.leave()
  }))

  crossings = Crossings.all()
  expect_exact_totals(crossings)
  expect gate.roll_call().members.is_empty()

  // No round went ahead without one of the founders.
  for thread in 0..founders.size {
    expect crossings.filter(crossing => crossing.thread == thread).map(crossing => crossing.round)
      == List.filled_by(rounds[thread] + thread % 2, round => round)
  }
}

// Simulated threads are all one unit of work, and the barrier then uses a single wake. As units of
// their own they wake each other, as real ones do.
test "threads that wake each other get exact totals, and never wait for a lost wake" {
  sim.set_max_delay(0ms)
  gate = Barrier.new(2)
  founders = join_many(gate, each(7, 21))
  start = Clock.monotonic()
  simulate(only: [], () => cores.each(founders.size, thread => tasks.isolated(() => {
    var member = copy founders[thread]
    for round in 0..4 {
      if round > 0 and thread == 2 * round {
        newcomer = gate.join("new")
        member.leave()
        member = copy newcomer
      }

      expect cross(edit member, thread, 1s)
    }
  })))

  expect_exact_totals(Crossings.all())
  expect Locks.check.calls.size > 0
  expect Clock.monotonic() == start
}

test "threads that race two breaks all stop in the same round, for the same reason" {
  gate = Barrier.new(2)
  members = join_many(gate, 7)
  simulate(only: [], () => cores.each(members.size + 1, thread => {
    if thread == members.size {
      _ = tasks.sleep(1ms * Sim.below(3))
      return gate.break_with("from outside")
    }

    var member = copy members[thread]
    while cross(edit member, thread) {
      if thread == 6 and member.round() == 2 { gate.break_with("from inside") }
    }
  }))

  crossings = Crossings.all()
  expect_exact_totals(crossings)
  lasts = crossings.filter(crossing => crossing.outcome is :broken(_))
  expect lasts.size == members.size
  expect lasts.all(last => last.round == lasts[0].round and last.outcome == lasts[0].outcome)
}

test "a round that races its timeouts ends for everyone, or for nobody" {
  gate = Barrier.new(2)
  members = join_many(gate, 7)
  timeout = each(0s, 2ms, 1s)
  simulate(only: [], () => cores.each(members.size, thread => {
    var member = copy members[thread]
    if thread % 3 == 0 { _ = tasks.sleep(1ms * Sim.below(3)) }
    _ = cross(edit member, thread, timeout)
  }))

  crossings = Crossings.all()
  expect_exact_totals(crossings)
  expect crossings.size == members.size
  expect crossings.all(crossing => crossing.outcome == crossings[0].outcome)
  if crossings[0].outcome is :broken(reason) {
    expect reason is :timed_out(late) and not late.latecomers.is_empty()
  }
}

test "a waiter whose time runs out just as its round ends gets the total, despite a later break" {
  gate = Barrier.new()
  var members = join_many(gate, 2)
  members[0].arrive(1)
  totals = simulate(only: [], () => cores.map([0, 1], thread => {
    var member = copy members[thread]
    if thread == 1 {
      member.arrive(2) catch Broken(_) { return 0 }
    }

    total = member.wait(0s) catch Broken(_) { return 0 }
    gate.break_with("done")
    total
  }))

  expect totals[0] == totals[1]
}

test "however a round goes, its members agree, though the barrier is dropped at once" {
  gate = Barrier.new(2)
  var members = members_with_lanes(gate, each(2, 4, 9))

  // The others are asleep as the round is settled, or else still busy with other work.
  var owner = members.remove(0)
  for edit member in members { member.arrive(1) }
  others = members
  work = each(0s, 1h)
  timeout = barrier.Timeout { round: 1, latecomers: ["late"] }
  reasons: List<Broken> = [:requested("stop"), :timed_out(timeout), :closed]
  expected = each([Outcome.total(others.size)] + reasons.map(reason => Outcome.broken(reason)))
  var held: Barrier? = gate
  (_, outcomes) = simulate(
    only: [],
    () => tasks.all(
      () => {
        _ = tasks.sleep(5ms * Sim.below(4))
        match expected {
          :total(_) => owner.arrive(0)
          :broken(:requested(reason)) => if held is some(open) { open.break_with(reason) }
          :broken(:timed_out(_)) => if held is some(open) {
            _ = open.join("late")
            expect owner.arrive_and_wait(0, 0s) fails Broken(_)
          }
          else => {}
        }

        held = none
      },
      () => tasks.map(others, other => tasks.isolated(() => {
        var member = copy other
        _ = tasks.sleep(work)
        Outcome.total(member.wait()) catch Broken(reason) { Outcome.broken(reason) }
      })),
    ),
  )

  expect outcomes.all(outcome => outcome == expected)
}

test "a roll call that races a break fails, or else is right" {
  gate = Barrier.new(2)
  var members = join_many(gate, 7)
  for edit member in members[1..] { member.arrive(1) }
  simulate(only: [], () => cores.each(2, thread => {
    if thread == 1 { return gate.break_with("stop") }
    roll = gate.roll_call() catch :requested("stop") { return }
    expect roll.latecomers() == ["m0"]
  }))
}

test "nobody can arrive after a break, even one that raced a join" {
  gate = Barrier.new(2)
  var members = join_many(gate, each(6, 7))
  newcomers = simulate(only: [], () => cores.map([0, 1], thread => {
    var newcomer: Member? = none
    if thread == 1 {
      gate.break_with("stop")
    } else {
      newcomer = gate.join("new") catch :requested("stop") { return none }
    }

    newcomer
  }))

  members.extend(newcomers.filter_map(newcomer => newcomer))
  for edit member in members { expect member.arrive(1) fails :requested("stop") }
}

test "an arrival locks at most its own group and those above it" {
  gate = Barrier.new(4, quorum: each<barrier.Quorum?>(none, 1))
  var members = join_many(gate, 340)
  roll = gate.roll_call()
  for round in 0..2 {
    at_start = Locks.arrive.calls.size
    for number, edit member in members {
      before = Locks.arrive.calls.size
      member.arrive(1)
      expect Locks.arrive.calls.size - before <= roll.members[number].depth + 1
    }

    // With no newcomers, that's one lock for each member and each of the 84 groups below the root.
    if round > 0 { expect Locks.arrive.calls.size - at_start == 340 + 84 }
    for edit member in members { expect member.poll() == 340 }
  }

  expect Locks.position never called
}
