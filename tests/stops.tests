// A limit on time or memory can stop a task between any two locks. The other members go on.

import barrier { Barrier, Locks, Member }
import sim
import tasks
import ./helpers { arrive_all, join_many, members_with_lanes }

with Locks = barrier.locks()

fn stop_anywhere<E: Copy>(call: concurrent fn() fails E) fails E {
  simulate(only: [:task_panic], () => tasks.isolated(call) catch tasks.StopReport(_) {})
}

test "a round ends once a member that was stopped as it arrived is made to leave" {
  gate = Barrier.new(2)
  var members = join_many(gate, 7)
  last = members.remove(6)
  for edit member in members { member.arrive(1) }
  stop_anywhere(() => {
    var member = copy last
    member.arrive(0)
  })

  last.leave()
  expect members[0].poll() == 6
}

type Call = arrive | leave | join | replace | cross | break_barrier

test "wherever a call is stopped, a sleeper wakes as soon as nobody is late" {
  sim.set_max_delay(0ms)
  gate = Barrier.new(2)
  count = each(2, 6, 8)
  var members = join_many(gate, count)
  stopped = members.remove(each(0, count - 1))
  for edit member in members { member.arrive(1) }
  call = each(Call.all)
  sleeper = members[0]
  (settled_at, woke_at) = tasks.all(
    () => {
      _ = tasks.sleep(1s)
      stop_anywhere(() => {
        var member = copy stopped
        match call {
          :arrive => member.arrive(0)
          :leave => member.leave()
          :join => gate.join("visitor").leave()
          :replace => member.replace("successor").leave()
          :cross => { _ = member.arrive_and_wait(0, 0s) }
          :break_barrier => gate.break_with("stop")
        }
      })

      // A supervisor finishes what the roll call shows to be undone.
      roll = gate.roll_call() catch _ { return Clock.monotonic() }
      if roll.round == 0 and not roll.latecomers().is_empty() {
        if call is :break_barrier { gate.break_with("stop") } else { stopped.leave() }
      }

      Clock.monotonic()
    },
    () => {
      var member = copy sleeper
      if call is :break_barrier {
        expect member.wait(1h) fails :requested("stop")
      } else {
        expect member.wait(1h) == count - 1
      }

      Clock.monotonic()
    },
  )

  expect woke_at <= settled_at
}

test "a replacement that's stopped leaves no successor, and holds nobody up" {
  sim.set_max_delay(0ms)
  gate = Barrier.new(2)
  count = each(2, 8)
  leaver: Member? = if each(false, true) { gate.join("leaver") } else { none }
  var members = join_many(gate, count)

  // A successor moves up to this gap.
  if leaver is some(member) { member.leave() }
  index = each(0, count - 1)
  has_arrived = each(false, true)
  var replaced = members.remove(index)
  if has_arrived { replaced.arrive(100) }
  for edit member in members[1..] { member.arrive(1) }
  successor: Member? = simulate(only: [:task_panic], () => {
    tasks.isolated(() => replaced.replace("new")) catch tasks.StopReport(_) { return none }
  })

  names = gate.roll_call().members.map(member => member.name)
  expect names.has("new") == (successor is not none)
  members[0].arrive(1)
  if successor is some(member) {
    expect members[0].poll() is none and not names.has("m{index}")
    member.leave()
  } else if names.has("m{index}") {
    replaced.leave()
  }

  expect members[0].poll() == count - 1 + if has_arrived { 100 } else { 0 }
}

test "a timeout that's stopped dismisses every latecomer and wakes the sleepers, or dismisses none" {
  sim.set_max_delay(0ms)
  gate = Barrier.new(2, quorum: 2)
  count = each(4, 8)
  var members = join_many(gate, count)
  var stopped = members.remove(count - 1), sleeper = members.remove(1)
  stopped.arrive(1)
  sleeper.arrive(2)
  names = gate.roll_call().latecomers()
  (settled_at, woke_at) = tasks.all(
    () => {
      _ = tasks.sleep(1s)
      stop_anywhere(() => {
        var member = copy stopped
        _ = member.wait(0s)
      })

      roll = gate.roll_call()
      if roll.round == 0 {
        expect roll.latecomers() == names
        for edit member in members { member.arrive(10) }
      } else {
        for edit member in members { expect member.arrive(10) fails :dismissed(0) }
      }

      Clock.monotonic()
    },
    () => {
      var member = copy sleeper
      report = member.wait_for_report(1h)
      expect (report.total, report.dismissed) == (3, names)
        or (report.total == 3 + 10 * names.size and report.dismissed.is_empty())
      Clock.monotonic()
    },
  )

  expect woke_at <= settled_at
}

// Calls the roll, and then has each member arrive with 1. Returns the different answers.
fn answers(gate: Barrier, edit members: [Member]) -> List<Text> {
  var found = Set<Text>()
  {
    _ = gate.roll_call()
    found.add("ok")
  } catch e {
    found.add("{e}")
  }

  found.extend(arrive_all(edit members, 1))
  found.keys()
}

test "a break that's stopped refuses every arrival, or none" {
  gate = Barrier.new()
  var members = join_many(gate, 5)
  stop_anywhere(() => gate.break_with("stop"))
  found = answers(gate, edit members)
  expect found == ["ok"] or found == ["the barrier was broken: stop"]
}

test "a timeout that's stopped as it breaks the barrier refuses every arrival, or none" {
  gate = Barrier.new()
  var members = ["a", "b", "c", "d", "e"].map(name => gate.join(name)), a = members.remove(0)
  a.arrive(1)
  stop_anywhere(() => {
    var member = copy a
    _ = member.wait(0s) catch barrier.Broken(_) { return }
  })

  found = answers(gate, edit members)
  expect found == ["round 0 timed out waiting for b, c, d, e"]
    or (found == ["ok"] and a.poll() == 5)
}

// With 140 members in groups of two, some groups share a lock.
test "wherever a break is stopped, members at every depth and lock are told the same" {
  gate = Barrier.new(2)
  var members = join_many(gate, each(3, 140))
  by_timeout = each(false, true)
  var first = members.remove(0)
  first.arrive(1)
  stop_anywhere(() => {
    if not by_timeout { return gate.break_with("stop") }
    var member = copy first
    _ = member.wait(0s) catch barrier.Broken(_) { return }
  })

  expect answers(gate, edit members).size == 1
}

test "waiters who wake each other lose no wake, wherever a dismissal is stopped" {
  sim.set_max_delay(0ms)
  gate = Barrier.new(2, quorum: 1)
  var members = members_with_lanes(gate, 9)

  late = members.remove(each(0, 8))
  for edit member in members { member.arrive(1) }
  stopped = members.remove(0)
  (settled_at, wakes) = tasks.all(
    () => {
      _ = tasks.sleep(1ms)
      stop_anywhere(() => {
        var member = copy stopped
        _ = member.wait(0s)
      })

      // This ends the round if the timeout was stopped before it began to dismiss.
      late.leave()
      Clock.monotonic()
    },
    () => tasks.map(members, sleeper => {
      // The simulation can stop a sleeper too, since each is a unit of work.
      woke_at: MonotonicTime? = tasks.isolated(() => {
        var member = copy sleeper
        expect member.wait() == 8
        Clock.monotonic()
      }) catch tasks.StopReport(_) {
        none
      }

      woke_at
    }),
  )

  expect wakes.filter_map(woke_at => woke_at).all(woke_at => woke_at <= settled_at)
}
