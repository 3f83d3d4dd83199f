// Times the tree beside a plain barrier, which has one counter behind one lock.

import barrier { Barrier, Locks }
import cores
import tasks { Notify }

type PlainBarrier { size: Int, arrived: Int = 0, sum: Int = 0, totals: List<Int> = [] }

// Returns true if that ended the round.
fn PlainBarrier.arrive(edit self, value: Int) -> Bool {
  @arrived += 1
  @sum += value
  if @arrived < @size { return false }
  @totals.push(@sum)
  (@arrived, @sum) = (0, 0)
  true
}

fn PlainBarrier.has_ended(self, round: Int) -> Bool uses nothing { round < @totals.size }

locked port Plain = PlainBarrier { arrive, has_ended }

fn nanos_each<E>(count: Int, work: fn() fails E) -> Int fails E {
  start = Clock.monotonic()
  work()
  (Clock.monotonic() - start).micros() * 1000 / count
}

fn time_plain(threads: Size, rounds: Size) -> Int {
  ended = Notify.new()
  with Plain = PlainBarrier { size: threads } {
    nanos_each(rounds, () => cores.each(threads, _ => {
      for round in 0..rounds {
        if Plain.arrive(1) { ended.wake_all() }
        _ = ended.wait_until(60s, () => Plain.has_ended(round))
      }
    }))
  }
}

fn time_tree(threads: Size, rounds: Size) -> Int {
  gate = Barrier.new()
  members = List.filled_by(threads, thread => gate.join("t{thread}"))
  nanos_each(rounds, () => cores.each(threads, thread => {
    var member = copy members[thread]
    for _ in 0..rounds { _ = member.arrive_and_wait(1, 60s) }
  }))
}

fn time_each_call(count: Size) {
  gate = Barrier.new()
  var members = List<barrier.Member>()
  join = nanos_each(count, () => { members = List.filled_by(count, _ => gate.join("m")) })

  // A member's first arrival can take more locks than its later ones.
  for edit member in members { member.arrive(1) }
  for edit member in members { _ = member.poll() }
  arrive = nanos_each(count, () => {
    for edit member in members { member.arrive(1) }
  })

  poll = nanos_each(count, () => {
    for edit member in members { _ = member.poll() }
  })

  replacement = nanos_each(count, () => {
    for edit member in members { member = member.replace("m") }
  })

  // The leaves begin in a fresh round too.
  for edit member in members { member.arrive(1) }
  leave = nanos_each(count, () => {
    for member in members { member.leave() }
  })

  calls = "join {join}, arrive {arrive}, poll {poll}, replace {replacement}, leave {leave}"
  Console.print("{count} members: {calls} ns")
}

fn main() {
  with Locks = barrier.locks() {
    for threads in [1, 2, 4, 16, 64, 256] {
      rounds = 500_000 / (threads * min(threads, 4))
      tree = time_tree(threads, rounds)
      Console.print("{threads} threads: {tree} ns a round, plain {time_plain(threads, rounds)}")
    }

    for count in [1000, 1_000_000] { time_each_call(count) }
  }
}
