// Time stands still in these tests unless everyone is asleep. So a wake that's lost shows up as a
// waiter who finishes late, at the end of its nap.

import sim
import ./barrier { Barrier, Locks, Member, locks, id_of, position_of, tree_of }
import ./tests/helpers { members_with_lanes }

with Locks = locks()

// Returns members that have lanes, and stops the simulation from delaying their tasks.
fn settled_members(gate: Barrier, count: Size) -> List<Member> {
  sim.set_max_delay(0ms)
  members_with_lanes(gate, count)
}

// Has each member cross on a task of its own, and `act` after 2 ms. Returns how each wait ended.
fn cross(members: [Member], patience: fn(Int) -> Duration, act: fn()) -> List<Text> {
  start = Clock.monotonic()
  limits = List.filled_by(members.size, patience)
  (_, ends) = tasks.all(
    () => {
      _ = tasks.sleep(2ms)
      act()
    },
    () => tasks.map_index(members.size, number => {
      // Simulated tasks all seem to share a thread, unless each is a unit of work.
      end = tasks.isolated(() => {
        var member = copy members[number]
        "{tasks.limit_waits(limits[number], () => member.arrive_and_wait(1))}" catch e { "{e}" }
      })

      "{end} at {Clock.monotonic() - start}"
    }),
  )

  expect Locks.check.calls.size > 0 or Locks.withdraw.calls.size > 0
  ends
}

test "every waiter is woken at once, whichever member is last" {
  gate = Barrier.new()
  count = each(5, 16, 50)
  var members = settled_members(gate, count), last = members.remove(each(0, 3, count - 1))
  ends = cross(members, _ => forever, () => last.arrive(1) catch e { panic("{e}") })
  expect ends.all(end => end == "{count} at 2ms")
}

test "a waiter reads the root once for each time that it wakes" {
  gate = Barrier.new()
  count = each(16, 50)
  var members = settled_members(gate, count), last = members.remove(0)
  polls = Locks.news.calls.size
  _ = cross(members, _ => forever, () => last.arrive(1) catch e { panic("{e}") })

  // Each of the three leaders also looks as its watch ends, and as it goes to sleep.
  expect Locks.check.calls.size == members.size + 3 * 2
  expect Locks.news.calls.size == polls
  expect Locks.withdraw never called
}

test "a waiter that gives up doesn't strand those that it was to wake" {
  gate = Barrier.new()
  var members = settled_members(gate, 50), last = members.remove(49)
  every = each(2, 3, 5)
  patience = List.filled_by(49, number => if number % every == 0 { 1ms } else { 1s })
  ends = cross(members, number => patience[number], () => last.arrive(1) catch e { panic("{e}") })
  for number, end in ends {
    expect end == if number % every == 0 { "{barrier.Canceled {}} at 1ms" } else { "50 at 2ms" }
  }
}

test "a waiter that fails once its round has ended still rings those that it was to wake" {
  gate = Barrier.new()
  count = each(16, 50)
  var members = settled_members(gate, count), last = members.remove(count - 1)
  every = each(2, 3, 5)
  ends = cross(
    members,
    _ => forever,
    () => {
      for number in 0..members.size by every { members[number].leave() }
      last.arrive(1) catch e { panic("{e}") }
    },
  )

  for number, end in ends {
    expect end
      == "{if number % every == 0 { "{barrier.Misuse.has_left}" } else { "{count}" }} at 2ms"
  }
}

test "a break reaches every follower at once" {
  gate = Barrier.new()
  var members = settled_members(gate, 50)
  _ = members.remove(each(0, 49))
  ends = cross(members, _ => forever, () => gate.break_with("stop"))
  expect ends.all(end => end == "the barrier was broken: stop at 2ms")
}

test "closing the barrier reaches every follower at once" {
  gate = Barrier.new()
  var members = settled_members(gate, 50)
  _ = members.remove(each(0, 49))
  added = Locks.add_hub.calls[0].args
  ends = cross(members, _ => forever, () => { _ = Locks.remove_hub(added._lock, added.key) })
  expect ends.all(end => end == "the barrier was closed at 2ms")
}

test "a follower's timeout is on time, whether it's shorter or longer than a nap" {
  gate = Barrier.new()
  var members = settled_members(gate, 16)
  timeout = each(-1s, 0ms, 3ms, longest_nap, 25ms)
  start = Clock.monotonic()
  expect members[0].arrive_and_wait(1, timeout) fails :timed_out(late)
    and late.latecomers.size == 15
  expect Clock.monotonic() - start == max(timeout, 0s)
}

test "a wait with no timeout outlasts its nap, however long the round takes" {
  gate = Barrier.new()
  var members = settled_members(gate, 16), first = members.remove(0)
  others = members
  start = Clock.monotonic()
  _ = tasks.all(
    () => { expect first.arrive_and_wait(1) == 1 },
    () => {
      _ = tasks.sleep(1000h)
      for other in others { other.leave() }
    },
  )

  expect Clock.monotonic() - start == 1000h
}

test "a newcomer waits in the lane of a member that has left" {
  gate = Barrier.new()
  var members = settled_members(gate, 16)
  members.push(gate.join("new"))
  members.remove(5).leave()
  var last = members.remove(0)
  ends = cross(members, _ => forever, () => last.arrive(1) catch e { panic("{e}") })
  expect ends.all(end => end == "16 at 2ms")
  expect Locks.line_up never returned :waiting(:outsider)
}

test "leaders mostly stop spinning when rounds are long" {
  gate = Barrier.new()
  var members = settled_members(gate, 8)
  rounds = 60
  for _ in 0..rounds {
    var last = copy members[0]
    _ = cross(members[1..], _ => forever, () => last.arrive(1) catch e { panic("{e}") })
  }

  // Three lanes have leaders, and all of their watches miss.
  expect 0 < Locks.note_missed_watch.calls.size < 3 * rounds / 2
}

test "members that share a thread stop using the relay" {
  gate = Barrier.new()
  members = settled_members(gate, 16)
  tasks.each_index(16, number => {
    var member = copy members[number]
    for _ in 0..10 { expect member.arrive_and_wait(1) == 16 }
  })

  expect Locks.line_up.calls.size <= 2 * 16
}

test "a follower whose bell is never rung is only held up until its nap ends" {
  sim.set_max_delay(0ms)
  gate = Barrier.new()
  var members = members_with_lanes(gate, 8)

  var follower = members.remove(0)
  start = Clock.monotonic()
  others = members
  _ = tasks.all(
    () => { expect follower.arrive_and_wait(1) == 8 },
    () => {
      _ = tasks.sleep(1ms)

      // This leads the follower's lane, and then acts as if its thread were hogged.
      turn = tasks.isolated(() => tree_of(gate).line_up(id_of(others[0]), position_of(others[0])))
      expect turn is :waiting(:leader(_))
      for other in others {
        var member = copy other
        member.arrive(1)
      }
    },
  )

  expect Clock.monotonic() - start == longest_nap
}
