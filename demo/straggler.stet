// Three workers measure something in each round. One gets stuck, and the others go on without it.

import barrier { Barrier, Locks }
import cores
import tasks

fn main() {
  with Locks = barrier.locks() {
    gate = Barrier.new(quorum: 2)
    names = ["ann", "bo", "cy"]
    members = names.map(name => gate.join(name))
    cores.each(members.size, thread => {
      var member = copy members[thread]
      for round in 0..3 {
        if names[thread] == "bo" and round == 1 { _ = tasks.sleep(2s) }
        member.arrive(10 * (thread + round)) catch barrier.Misuse.dismissed(missed) {
          Console.print("{names[thread]} missed round {missed}")
          break
        }

        report = member.wait_for_report(1s)
        if thread == 0 {
          Console.print("round {round}: mean {report.total / report.count}")
          for name in report.dismissed { Console.print("going on without {name}") }
        }
      }

      member.leave()
    })
  }
}
