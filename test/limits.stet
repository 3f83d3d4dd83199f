// Has real CPU limits stop calls on large barriers. A stopped task's cleanups have a limit too,
// which a simulation doesn't show.

import barrier { Barrier, Locks, Member }
import tasks

data Wrong { what: Text }

fn join_many(gate: Barrier, count: Size) -> List<Member> {
  List.filled_by(count, number => gate.join("m{number}"))
}

fn with_cpu_limit<E: Copy>(limit: Duration, call: concurrent fn() fails E) fails E {
  tasks.isolated(limits: tasks.Limits { cpu: :total(limit) }, call) catch tasks.StopReport(_) {}
}

// Has each member arrive, and returns the different answers.
fn arrive_all(edit members: [Member], value: Int) -> List<Text> {
  var answers = Set<Text>()
  for edit member in members {
    member.arrive(value) catch e {
      answers.add("{e}")
      continue
    }

    answers.add("ok")
  }

  answers.keys()
}

fn stopped_break(width: barrier.Width, count: Size) {
  gate = Barrier.new(width)
  var members = join_many(gate, count), expected = "ok"
  with_cpu_limit(50ms, () => gate.break_with("stop"))
  _ = gate.roll_call() catch :requested("stop") {
    expected = "the barrier was broken: stop"
    barrier.RollCall { round: 0, members: [] }
  }

  answers = arrive_all(edit members, 1)
  if answers != [expected] { fail Wrong { what: "arrivals after a break gave {answers}" } }
}

fn main() {
  with Locks = barrier.locks() { stopped_break(width: 4, count: 1_000_000) }
}
