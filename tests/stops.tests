// A limit on time or memory can stop a task between any two locks. The other members go on.

import barrier { Barrier, Locks }
import sim
import tasks

with Locks = barrier.locks()

fn stop_anywhere<E: Copy>(call: concurrent fn() fails E) fails E {
  sim.allow_panics(10)
  simulate(only: [:task_panic], () => tasks.isolated(call) catch tasks.StopReport(_) {})
}

test "a round ends once a member that was stopped as it arrived is made to leave" {
  gate = Barrier.new(2)
  var members = List.filled_by(7, number => gate.join("m{number}"))
  last = members.remove(6)
  for edit member in members { member.arrive(1) }
  stop_anywhere(() => {
    var member = copy last
    member.arrive(0)
  })

  last.leave()
  expect members[0].poll() == 6
}
