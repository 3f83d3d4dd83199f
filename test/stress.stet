// Runs the barrier on real threads, and at sizes that a simulation can't reach.

import barrier { Barrier, Locks }
import cores

data Wrong { what: Text }

// Regulars cross every round with a 1. Meanwhile visitors keep joining, crossing with a large
// number and leaving, which moves members about. The totals have to account for all of it.
fn churn(width: barrier.Width, regulars: Size, visitors: Size, rounds: Size) {
  visit = 1 << 16
  visits_each = rounds / 4
  gate = Barrier.new(width)

  // The visitors join first, so that the regulars are moved when they leave.
  members = List.filled_by(visitors + regulars, thread => gate.join("t{thread}"))
  cores.each(members.size, thread => {
    var member = copy members[thread]
    if thread < visitors {
      for number in 0..visits_each {
        if number > 0 { member = gate.join("t{thread}") }
        member.arrive(visit)
        if number % 2 == 0 { _ = member.wait(60s) }
        member.leave()
      }

      return
    }

    var visits: i128 = 0
    while visits < visitors * visits_each or member.round() < rounds {
      total = member.arrive_and_wait(1, 60s)
      if total % visit != regulars { fail Wrong { what: "a round's total was {total}" } }
      visits += total / visit
    }

    if visits != visitors * visits_each { fail Wrong { what: "{visits} visits were counted" } }
  })

  if gate.roll_call().members.size != regulars { fail Wrong { what: "a visitor is still there" } }
}

fn crowd(count: Size) {
  gate = Barrier.new()
  var members = List.filled_by(count, number => gate.join("m{number}"))
  for member in members[..count / 2] { member.leave() }
  for edit member in members[count / 2..] { member.arrive(1) }
  if members[count - 1].wait(0s) != count - count / 2 { fail Wrong { what: "the crowd's total" } }

  _ = members[count - 1].arrive_and_wait(1, 1ms) catch barrier.Broken.timed_out(late) {
    if late.latecomers.size == count - count / 2 - 1 { return }
    0
  }

  fail Wrong { what: "the crowd's latecomers" }
}

fn main() {
  with Locks = barrier.locks() {
    churn(width: 2, regulars: 2, visitors: 2, rounds: 20_000)
    churn(width: 2, regulars: 9, visitors: 7, rounds: 2000)
    churn(width: 4, regulars: 224, visitors: 32, rounds: 100)
    crowd(200_000)
  }
}
