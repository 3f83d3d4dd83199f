// Has real CPU limits stop calls on large barriers. A stopped task's cleanups have a limit too,
// which a simulation doesn't show.

import barrier { Barrier, Locks, Member }
import tasks

data Wrong { what: Text }

fn join_many(gate: Barrier, count: Size) -> List<Member> {
  List.filled_by(count, number => gate.join("m{number}"))
}

fn with_cpu_limit<E: Copy>(limit: Duration, call: concurrent fn() fails E) fails E {
  tasks.isolated(limits: tasks.Limits { cpu: :total(limit) }, call) catch tasks.StopReport(_) {}
}

// Has each member arrive, and returns the different answers.
fn arrive_all(edit members: [Member], value: Int) -> List<Text> {
  var answers = Set<Text>()
  for edit member in members {
    member.arrive(value) catch e {
      answers.add("{e}")
      continue
    }

    answers.add("ok")
  }

  answers.keys()
}

fn expect_arrivals(edit members: [Member], expected: Str) {
  answers = arrive_all(edit members, 1)
  if answers != [expected] {
    fail Wrong { what: "arrivals gave {answers}, and not {expected}" }
  }
}

fn stopped_break(width: barrier.Width, count: Size) {
  gate = Barrier.new(width)
  var members = join_many(gate, count)
  with_cpu_limit(50ms, () => gate.break_with("stop"))
  _ = gate.roll_call() catch :requested("stop") {
    return expect_arrivals(edit members, "the barrier was broken: stop")
  }

  expect_arrivals(edit members, "ok")
}

// Hands a barrier to the task that's to drop it.
type Shelf { gate: Barrier? }
fn Shelf.remove(edit self) -> Barrier? { @gate.take() }
shared port Owner = Shelf { remove }

fn stopped_drop(width: barrier.Width, count: Size) {
  gate = Barrier.new(width)
  var members = join_many(gate, count)
  with Owner = Shelf { gate } {
    with_cpu_limit(50ms, () => { _held = Owner.remove() })
  }

  expect_arrivals(edit members, "the barrier was closed")
}

fn main() {
  with Locks = barrier.locks() {
    stopped_break(width: 4, count: 1_000_000)
    stopped_break(width: 2, count: 2_000_000)
    stopped_drop(width: 2, count: 2_000_000)
  }
}
