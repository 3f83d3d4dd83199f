// Members are replaced while other threads act. A simulation can switch between them at every lock.

import barrier { Barrier, Broken, Locks, Member, RoundReport }
import cores
import sim
import tasks
import ./helpers { join_many, members_with_lanes }

with Locks = barrier.locks()

fn names(gate: Barrier) -> List<Text> { gate.roll_call().members.map(member => member.name) }

// Everyone arrives with 1, apart from one member, which is removed and returned.
fn hold_back(edit members: List<Member>, index: Size) -> Member {
  late = members.remove(index)
  for edit member in members { member.arrive(1) }
  late
}

// Replaces a member with "new" on one thread, while `other` runs on another. Returns none if the
// replacement failed, which it may only do with this message.
fn replace_during<E: Copy>(member: Member, refusal: Str, other: concurrent fn() fails E) -> Member?
    fails E {
  found = simulate(only: [], () => cores.map([0, 1], thread => {
    var successor: Member? = none
    if thread == 0 {
      other()
    } else {
      successor = member.replace("new") catch e {
        expect "{e}" == refusal
        return none
      }
    }

    successor
  }))

  found[1]
}

test "of several supervisors, one hires a successor, and none finds a member missing" {
  gate = Barrier.new(2)
  var members = join_many(gate, 7)
  late = hold_back(edit members, each(0, 6))
  found = simulate(only: [], () => cores.map([0, 1, 2], _ => {
    successor: Member? = late.replace("new") catch :has_left { none }
    expect names(gate).size == 7 and gate.roll_call().latecomers() == ["new"]
    successor
  }))

  [hired] = found.filter_map(successor => successor) else panic("exactly one succeeds")
  expect members[0].poll() is none
  var successor = copy hired
  expect successor.arrive_and_wait(10, 0s) == 16
}

test "an arrival that races its member's replacement counts exactly if it succeeds" {
  gate = Barrier.new(2)
  var members = join_many(gate, 7)
  late = hold_back(edit members, each(0, 6))
  var total = 6, successor = copy late
  for (brought, hired) in simulate(only: [], () => cores.map([0, 1], thread => {
    var member = copy late, found: (Int, Member?) = (0, none)
    if thread == 0 {
      member.arrive(100) catch :has_left { return found }
      found.0 = 100
    } else {
      found.1 = member.replace("new")
    }

    found
  })) {
    total += brought
    if hired is some(member) { successor = copy member }
  }

  // If that arrival ended the round, the successor is in the next one.
  if successor.round() == 1 {
    expect members[0].poll() == 106 and gate.roll_call().latecomers().size == 7
    return
  }

  expect members[0].poll() is none
  successor.arrive(10)
  expect members[0].poll() == total + 10
}

test "a member that leaves as it's replaced has a successor only if the round waits for it" {
  gate = Barrier.new(2)
  var members = join_many(gate, 7)
  late = hold_back(edit members, each(0, 6))
  if replace_during(late, "the member has left the barrier", () => late.leave()) is some(hired) {
    expect members[0].poll() is none and gate.roll_call().latecomers() == ["new"]
    hired.leave()
  }

  expect members[0].poll() == 6 and names(gate).size == 6
}

test "a dismissal that races a replacement takes the old member or its successor" {
  gate = Barrier.new(2, quorum: 1)
  var members = join_many(gate, 5)
  index = each(0, 4)
  late = hold_back(edit members, index)
  successor = replace_during(late, "the member was dismissed from round 0", () => {
    var waiter = copy members[0]
    expect waiter.wait(0s) == 4
  })

  dismissed = if successor is none { "m{index}" } else { "new" }
  expect members[1].poll_for_report()
    == RoundReport { round: 0, total: 4, count: 4, dismissed: [dismissed] }
  expect (successor else late).replace("newer") fails :dismissed(0)
  expect names(gate).size == 4
}

test "a timeout that races a replacement names the old member or its successor" {
  gate = Barrier.new(2)
  var members = join_many(gate, 5)
  index = each(0, 4)
  late = hold_back(edit members, index)
  successor = replace_during(late, "round 0 timed out waiting for m{index}", () => {
    var waiter = copy members[0]
    expect waiter.wait(0s) fails :timed_out(_)
  })

  expect members[1].poll() fails :timed_out(timeout)
    and (timeout.latecomers == ["m{index}"]
      or (timeout.latecomers == ["new"] and successor is not none))
}

test "a replacement that races a break or a drop fails with the reason, or its successor does" {
  gate = Barrier.new(2)
  late = join_many(gate, 7)[each(0, 6)]
  reason = each(Broken.requested("stop"), Broken.closed)
  var held: Barrier? = gate
  _ = simulate(
    only: [],
    () => tasks.all(
      () => {
        _ = tasks.sleep(1ms * Sim.below(2))
        if reason is :requested(text) and held is some(open) { open.break_with(text) }
        held = none
      },
      () => tasks.isolated(() => {
        var successor = late.replace("new") catch Broken(told) {
          expect told == reason
          return
        }

        expect successor.arrive_and_wait(1) fails Broken(told) and told == reason
      }),
    ),
  )
}

test "waiters who wake each other lose no wake when a sleeper is replaced" {
  sim.set_max_delay(0ms)
  gate = Barrier.new(2)
  count = each(7, 21)
  var members = members_with_lanes(gate, count)

  // The supervisor's own member keeps the round open until the others are asleep.
  replaced = each(1, count - 1)
  start = Clock.monotonic()
  simulate(only: [], () => cores.each(count, thread => tasks.isolated(() => {
    var member = copy members[thread]
    if thread == replaced {
      expect member.arrive_and_wait(1) fails :has_left
    } else if thread == 0 {
      _ = tasks.sleep(1ms)
      var successor = members[replaced].replace("new")
      member.arrive(1)
      expect successor.arrive_and_wait(100) == count + 100
    } else {
      expect member.arrive_and_wait(1) == count + 100
    }
  })))

  expect Clock.monotonic() - start == 1ms
}
