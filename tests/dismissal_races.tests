// Timeouts dismiss latecomers while other threads act. A simulation can switch between them at
// every lock.

import barrier { Barrier, Broken, Locks, Member, Misuse, RollCall, RoundReport }
import cores
import sim
import tasks
import ./helpers { join_many }

// How one try at a round went. Each thread brings a bit of its own, so a total says who was
// counted.
data Attempt { thread: Int, end: End }
type End = crossed(RoundReport) | dismissed(Int) | broken(Broken)

type Diary { attempts: List<Attempt> = [] }
fn Diary.add(edit self, take one: Attempt) { @attempts.push(one) }
fn Diary.all(self) -> List<Attempt> { @attempts }
locked port Attempts = Diary { add, all }

with Locks = barrier.locks(), Attempts = Diary {}

fn attempt(edit member: Member, thread: Int, timeout: Duration) -> Attempt {
  member.arrive(1 << thread) catch e {
    match e {
      Misuse(:dismissed(round)) => return Attempt { thread, end: :dismissed(round) }
      Broken(reason) => return Attempt { thread, end: :broken(reason) }
      Misuse(other) => fail other
    }
  }

  end = End.crossed(member.wait_for_report(timeout)) catch Broken(reason) { End.broken(reason) }
  Attempt { thread, end }
}

fn Attempt.report(self) -> RoundReport? {
  if @end is :crossed(report) { report } else { none }
}

// Each report has exactly the arrivals that succeeded and those that failed as dismissed.
fn expect_true_reports(attempts: [Attempt]) {
  reports = attempts.filter_map(one => one.report())
  for report in reports {
    crossers = attempts.filter(one => one.report()?.round == report.round)
    expect crossers.all(one => one.report() == report)
    expect report.total == crossers.sum(one => 1 << one.thread) and report.count == crossers.size
    expect report.dismissed.sorted()
      == attempts
        .filter(one => one.end == :dismissed(report.round))
        .map(one => "m{one.thread}")
        .sorted()
  }

  for one in attempts {
    if one.end is :dismissed(round) { expect reports.any(report => report.round == round) }
  }
}

test "threads that all time out, round after round, get true reports and never break the barrier" {
  gate = Barrier.new(2, quorum: 1)
  members = join_many(gate, each(3, 7))
  simulate(only: [], () => cores.each(members.size, thread => {
    var member = copy members[thread]
    for _ in 0..3 {
      if thread % 3 == 2 { _ = tasks.sleep(1ms * Sim.below(2)) }
      latest = attempt(edit member, thread, 0s)
      Attempts.add(latest)
      if latest.end is :dismissed(_) {
        member.leave()
        member = gate.join("m{thread}")
      }
    }

    // It stays until it's dismissed or the others have finished, so that it learns which.
    _ = tasks.sleep(1h)
    member.arrive(0) catch :dismissed(round) {
      Attempts.add(Attempt { thread, end: :dismissed(round) })
    }
  }))

  attempts = Attempts.all()
  expect attempts.all(one => one.end is not :broken(_))
  expect_true_reports(attempts)
}

test "timeouts that race the arrival which makes the quorum either dismiss or break, and not both" {
  gate = Barrier.new(2, quorum: 3)
  members = join_many(gate, 5)
  simulate(only: [], () => cores.each(members.size, thread => {
    var member = copy members[thread]
    if thread == 3 { _ = tasks.sleep(1ms * Sim.below(2)) }
    Attempts.add(attempt(edit member, thread, if thread % 4 == 0 { 0s } else { forever }))
  }))

  attempts = Attempts.all()
  expect_true_reports(attempts)
  if attempts.any(one => one.end is :broken(_)) {
    expect attempts.all(one => one.end == attempts[0].end)
  } else {
    expect attempts.count(one => one.end is :crossed(_)) >= 3
  }
}

test "a timeout that found too few doesn't break a round from which another has dismissed" {
  gate = Barrier.new(quorum: 2)
  var members = join_many(gate, 4)
  members[0].arrive(1)
  simulate(only: [], () => cores.each(2, thread => {
    var member = copy members[thread]
    if thread == 1 {
      member.arrive(2) catch Broken(_) { return }
    }

    _ = member.wait(0s) catch Broken(_) {
      expect Locks.dismiss never called
      return
    }
  }))
}

test "waiters who time out together dismiss each latecomer once, and nobody from the next round" {
  gate = Barrier.new(2, quorum: 1)
  var members = join_many(gate, 7)
  waiters = [0, 3, 6]
  for thread in waiters { members[thread].arrive(1) }
  simulate(only: [], () => cores.each(waiters.size, at => {
    var member = copy members[waiters[at]]
    expect member.wait_for_report(0s)
      == RoundReport { round: 0, total: 3, count: 3, dismissed: ["m1", "m2", "m4", "m5"] }
    expect member.arrive_and_wait(2) == 6
  }))
}

test "a newcomer that races a timeout is in that round or the next" {
  gate = Barrier.new(2, quorum: 1)
  var members = join_many(gate, each(2, 3, 6))
  members[0].arrive(1)
  var report: RoundReport? = none, newcomer: Member? = none
  for (collected, joined) in simulate(only: [], () => cores.map([0, 1], thread => {
    var member = copy members[0]
    found: (RoundReport?, Member?) = if thread == 0 {
      (member.wait_for_report(0s), none)
    } else {
      (none, gate.join("new"))
    }

    found
  })) {
    (report, newcomer) = (collected else report, joined else newcomer)
  }

  var member = copy newcomer else panic("it has joined")
  if report?.dismissed.has("new") == true {
    expect member.arrive(1) fails :dismissed(0)
  } else {
    expect member.round() == 1 and gate.roll_call().latecomers() == ["m0", "new"]
  }
}

test "a latecomer that leaves as it's dismissed is answered as having left" {
  gate = Barrier.new(2, quorum: 1)
  var members = join_many(gate, 4)
  members[0].arrive(1)
  late = gate.roll_call().latecomers()
  leaver = each(1, 3)
  simulate(only: [], () => cores.each(2, thread => {
    if thread == 1 { return members[leaver].leave() }
    var member = copy members[0]
    report = member.wait_for_report(0s)
    expect (report.total, report.count) == (1, 1)
    expect report.dismissed == late or report.dismissed == late.filter(name => name != "m{leaver}")
  }))

  expect members[leaver].arrive(1) fails :has_left
  expect gate.roll_call().latecomers() == ["m0"]
}

test "a dismissal that races a break ends the round for everyone, or for nobody" {
  gate = Barrier.new(2, quorum: 1)
  var members = join_many(gate, 5)
  for edit member in members { member.arrive(0) }
  for edit member in members[..2] {
    expect member.poll() == 0
    member.arrive(1)
  }

  ends = simulate(only: [], () => cores.map([0, 1, 2], thread => {
    if thread == 2 {
      gate.break_with("stop")
      return "stop"
    }

    var member = copy members[thread]
    "{member.wait_for_report(0s).dismissed}" catch :requested(reason) { reason }
  }))

  expect ends[0] == ends[1] and (ends[0] == "stop" or ends[0] == "{["m2", "m3", "m4"]}")

  // Whether they were dismissed or not, the latecomers still have their last total.
  for edit member in members[2..] {
    expect member.arrive(1) fails :requested("stop") and member.poll() == 0
  }
}

// What becomes of the first round's members once it has ended.
type Sequel = nothing | latecomers_leave | next_round_dismisses

test "whatever follows a dismissal, a roll call that races it only shows true arrivals" {
  gate = Barrier.new(2, quorum: 1)
  var members = join_many(gate, 5)
  waiter = each(0, 4)
  for thread in [waiter, 2] { members[thread].arrive(1) }
  sequel = each(Sequel.all)
  rolls = simulate(only: [], () => cores.map([0, 1], thread => {
    var roll: RollCall? = none, member = copy members[waiter]
    if thread == 0 {
      roll = gate.roll_call()
      return roll
    }

    expect member.wait(0s) == 2
    match sequel {
      :nothing => {}
      :latecomers_leave => for late in [1, 3, 4 - waiter] { members[late].leave() }
      :next_round_dismisses => { expect member.arrive_and_wait(1, 0s) == 1 }
    }

    roll
  }))

  roll = rolls[0] else panic("the first thread called the roll")
  arrived = roll.members.filter(member => member.has_arrived).map(member => member.name)
  if roll.round == 0 {
    expect arrived == ["m{waiter}", "m2"].sorted()
  } else {
    expect arrived.is_empty()
      or (sequel is :next_round_dismisses and roll.round == 1 and arrived == ["m{waiter}"])
  }
}
