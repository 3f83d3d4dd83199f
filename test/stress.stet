// Runs the barrier on real threads, and at sizes that a simulation can't reach.

import barrier { Barrier, Locks, Member, RoundReport }
import cores
import random
import tasks
import /tests/helpers { join_many }

data Wrong { what: Text }

// Regulars cross every round with a 1. Meanwhile visitors keep joining, crossing with a large
// number and leaving, which moves members about. The totals have to account for all of it.
fn churn(width: barrier.Width, regulars: Size, visitors: Size, rounds: Size) {
  visit = 1 << 16
  visits_each = rounds / 4
  gate = Barrier.new(width)

  // The visitors join first, so that the regulars are moved when they leave.
  members = List.filled_by(visitors + regulars, thread => gate.join("t{thread}"))
  cores.each(members.size, thread => {
    var member = copy members[thread]
    if thread < visitors {
      for number in 0..visits_each {
        if number > 0 { member = gate.join("t{thread}") }
        member.arrive(visit)
        if number % 2 == 0 { _ = member.wait(60s) }
        member.leave()
      }

      return
    }

    var visits: i128 = 0
    while visits < visitors * visits_each or member.round() < rounds {
      total = member.arrive_and_wait(1, 60s)
      if total % visit != regulars { fail Wrong { what: "a round's total was {total}" } }
      visits += total / visit
    }

    if visits != visitors * visits_each { fail Wrong { what: "{visits} visits were counted" } }
  })

  if gate.roll_call().members.size != regulars { fail Wrong { what: "a visitor is still there" } }
}

// Waiters keep giving up and waiting again, which hands their parts in the relay back. Then one of
// them breaks the barrier.
fn impatience(threads: Size, rounds: Size) {
  gate = Barrier.new()
  members = List.filled_by(threads, thread => gate.join("t{thread}"))
  cores.each(threads, thread => {
    var member = copy members[thread]
    for round in 0..rounds {
      // Some of these outlast a nap.
      if thread == round % threads and round % 10 == 0 { _ = tasks.sleep(1ms * (round % 13)) }
      member.arrive(thread)
      patience = if (thread + round) % 3 == 0 { 1ms } else { 60s }
      total = tasks.limit_waits(patience, () => member.wait()) catch barrier.Canceled(_) {
        member.wait(60s)
      }

      if total != threads * (threads - 1) / 2 {
        fail Wrong { what: "an impatient total was {total}" }
      }
    }

    if thread == 0 { return gate.break_with("done") }
    _ = member.arrive_and_wait(0, 60s) catch barrier.Broken.requested(_) { return }
    fail Wrong { what: "a round ended without a member" }
  })
}

fn crowd(count: Size) {
  gate = Barrier.new()
  var members = join_many(gate, count)
  for member in members[..count / 2] { member.leave() }
  for edit member in members[count / 2..] { member.arrive(1) }
  if members[count - 1].wait(0s) != count - count / 2 { fail Wrong { what: "the crowd's total" } }

  _ = members[count - 1].arrive_and_wait(1, 1ms) catch barrier.Broken.timed_out(late) {
    if late.latecomers.size == count - count / 2 - 1 { return }
    0
  }

  fail Wrong { what: "the crowd's latecomers" }
}

// What one thread saw: a report for each arrival that succeeded, and the rounds that it missed.
data Diary { thread: Int, reports: List<RoundReport> = [], missed: List<Int> = [] }

type Shelf { diaries: List<Diary> = [] }
fn Shelf.add(edit self, take diary: Diary) { @diaries.push(diary) }
fn Shelf.all(self) -> List<Diary> { @diaries }
locked port Diaries = Shelf { add, all }

// Some threads pause for about as long as the others wait. One that's dismissed joins again.
fn stragglers(threads: Size, rounds: Size) {
  timeout = 1ms
  gate = Barrier.new(quorum: 1)
  members = List.filled_by(threads, thread => gate.join("t{thread}"))
  cores.each(threads, thread => {
    var member = copy members[thread], diary = Diary { thread }
    while member.round() < rounds {
      if (member.round() + thread) % 7 == 0 { _ = tasks.sleep(timeout * (member.round() % 4) / 2) }
      member.arrive(1 << thread) catch barrier.Misuse.dismissed(round) {
        diary.missed.push(round)
        member.leave()
        member = gate.join("t{thread}")
        continue
      }

      diary.reports.push(member.wait_for_report(timeout))
    }

    member.leave()
    Diaries.add(diary)
  })

  diaries = Diaries.all()
  for round in 0..rounds { check_round(round, diaries) }
  if diaries.all(diary => diary.missed.is_empty()) { fail Wrong { what: "nobody was dismissed" } }
}

fn check_round(round: Int, diaries: [Diary]) {
  var reports = List<RoundReport>(), total: i128 = 0, missing = List<Text>()
  for diary in diaries {
    for report in diary.reports.filter(report => report.round == round) {
      reports.push(report)
      total += 1 << diary.thread
    }

    for _ in diary.missed.filter(missed => missed == round) { missing.push("t{diary.thread}") }
  }

  // A round whose members all left, to join again, has nobody to collect its report.
  first = reports.first() else {
    if missing.is_empty() { return }
    fail Wrong { what: "round {round} dismissed {missing}, and had no report" }
  }

  if reports.any(report => report != first)
      or (first.total, first.count) != (total, reports.size)
      or first.dismissed.sorted() != missing.sorted() {
    fail Wrong { what: "round {round} had a total of {total}, and dismissed {missing}" }
  }
}

// A monitor keeps calling the roll, while a member that never arrives is dismissed from each round.
fn monitored(rounds: Size) {
  gate = Barrier.new(quorum: 1)
  members = join_many(gate, 3)
  cores.each(2, thread => {
    while thread == 1 {
      roll = gate.roll_call()
      if roll.members.any(member => member.name == "idle" and member.has_arrived) {
        fail Wrong { what: "a straggler was shown as having arrived in round {roll.round}" }
      }

      if roll.round == rounds or tasks.is_canceled() { return }
    }

    var regulars = copy members
    for round in 0..rounds {
      _ = gate.join("idle")
      for edit member in regulars { member.arrive(1) }
      report = regulars[0].wait_for_report(1ms)
      if report != (RoundReport { round, total: 3, count: 3, dismissed: ["idle"] })
          or regulars[1].poll_for_report() != report
          or regulars[2].poll_for_report() != report {
        fail Wrong { what: "the report of monitored round {round}" }
      }
    }
  })
}

// Half of a crowd is dismissed at once.
fn exodus(count: Size) {
  gate = Barrier.new(quorum: count / 2)
  var members = join_many(gate, count)
  for number in 1..count by 2 { members[number].arrive(1) }
  report = members[1].wait_for_report(0s)
  if report.dismissed != List.filled_by(count / 2, number => "m{2 * number}") {
    fail Wrong { what: "the crowd's dismissed" }
  }

  for number in 3..count by 2 {
    if members[number].poll() != count / 2 { fail Wrong { what: "the rest of the crowd's total" } }
  }
}

// Supervisors all try to replace the same member, each time as a second barrier lets them go.
fn rivals(threads: Size, tries: Size) {
  gate = Barrier.new(2)
  targets = join_many(gate, tries)
  start = Barrier.new()
  starters = List.filled_by(threads, thread => start.join("t{thread}"))
  cores.each(threads, thread => {
    var starter = copy starters[thread]
    _ = starter.arrive_and_wait(0, 60s)
    for target in targets {
      successor: Member? = target.replace("t{thread}") catch barrier.Misuse.has_left { none }
      size = gate.roll_call().members.size
      if size != tries { fail Wrong { what: "a roll call had {size} members" } }
      successes = starter.arrive_and_wait(Int(successor is not none), 60s)
      if successes != 1 { fail Wrong { what: "a member had {successes} successors" } }
    }
  })
}

// In about one round in eight, each thread replaces its own member before it arrives.
fn turnover(threads: Size, rounds: Size) {
  gate = Barrier.new(2)
  members = List.filled_by(threads, thread => gate.join("t{thread}"))
  cores.each(threads, thread => {
    var member = copy members[thread], rng = random.new(thread)
    for round in 0..rounds {
      if rng.below(8) == 0 { member = member.replace("t{thread}") }
      member.arrive(1 << thread)
      report = member.wait_for_report(60s)
      if report != (RoundReport { round, total: (1 << threads) - 1, count: threads }) {
        fail Wrong { what: "round {round} had {report.count} numbers, worth {report.total}" }
      }
    }
  })
}

// A whole crowd is replaced in one round.
fn new_shift(count: Size) {
  gate = Barrier.new()
  var members = join_many(gate, count)
  depths = gate.roll_call().members.map(member => member.depth)
  for edit member in members {
    member.arrive(1)
    member = member.replace("new")
  }

  if gate.roll_call().members.map(member => member.depth) != depths {
    fail Wrong { what: "the new shift's seats" }
  }

  for edit member in members { member.arrive(2) }
  if members[0].poll() != 3 * count { fail Wrong { what: "the new shift's total" } }
}

fn main() {
  with Locks = barrier.locks() {
    churn(width: 2, regulars: 2, visitors: 2, rounds: 20_000)
    churn(width: 2, regulars: 9, visitors: 7, rounds: 2000)
    churn(width: 4, regulars: 224, visitors: 32, rounds: 100)
    impatience(threads: 16, rounds: 500)
    impatience(threads: 100, rounds: 200)
    crowd(200_000)
    with Diaries = Shelf {} { stragglers(threads: 16, rounds: 1000) }
    monitored(rounds: 1000)
    exodus(200_000)
    rivals(threads: 8, tries: 1000)
    turnover(threads: 16, rounds: 1000)
    new_shift(200_000)
  }
}
