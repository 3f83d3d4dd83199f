// Has real CPU limits stop calls on large barriers. A stopped task's cleanups have a limit too,
// which a simulation doesn't show.

import barrier { Barrier, Locks, Member, RoundReport }
import cores
import tasks
import /tests/helpers { arrive_all, join_many }

data Wrong { what: Text }

fn with_cpu_limit<E: Copy>(limit: Duration, call: concurrent fn() fails E) fails E {
  tasks.isolated(limits: tasks.Limits { cpu: :total(limit) }, call) catch tasks.StopReport(_) {}
}

fn expect_arrivals(edit members: [Member], expected: Str) {
  answers = arrive_all(edit members, 1)
  if answers != [expected] {
    fail Wrong { what: "arrivals gave {answers}, and not {expected}" }
  }
}

fn stopped_break(width: barrier.Width, count: Size) {
  gate = Barrier.new(width)
  var members = join_many(gate, count)
  with_cpu_limit(50ms, () => gate.break_with("stop"))
  _ = gate.roll_call() catch :requested("stop") {
    return expect_arrivals(edit members, "the barrier was broken: stop")
  }

  expect_arrivals(edit members, "ok")
}

// Hands a barrier to the task that's to drop it.
type Shelf { gate: Barrier? }
fn Shelf.remove(edit self) -> Barrier? { @gate.take() }
shared port Owner = Shelf { remove }

fn stopped_drop(width: barrier.Width, count: Size) {
  gate = Barrier.new(width)
  var members = join_many(gate, count)
  with Owner = Shelf { gate } {
    with_cpu_limit(50ms, () => { _held = Owner.remove() })
  }

  expect_arrivals(edit members, "the barrier was closed")
}

// The first two have arrived, with 1 and 2.
fn crowd_of_latecomers(gate: Barrier, count: Size) -> List<Member> {
  var members = join_many(gate, count)
  for number in 0..2 { members[number].arrive(number + 1) }
  members
}

fn time_out_with_cpu_limit(waiter: Member, limit: Duration) {
  with_cpu_limit(limit, () => {
    var member = copy waiter
    _ = member.wait(0s)
  })
}

fn expect_everyone_or_nobody_dismissed(report: RoundReport?, count: Size, answers: [Text]) {
  RoundReport { round, total, count: numbers, dismissed } = report
    else fail Wrong { what: "the round is stuck, and arrivals gave {answers}" }

  is_nobody = answers == ["ok"] and (numbers, dismissed.size) == (count, 0)
  is_everyone = answers == ["the member was dismissed from round 0"]
    and numbers == 2
    and dismissed == List.filled_by(count - 2, number => "m{number + 2}")
  if (round, total) != (0, 3) or not (is_nobody or is_everyone) {
    fail Wrong { what: "{dismissed.size} were dismissed, and arrivals gave {answers}" }
  }
}

fn stopped_dismissal(count: Size, limit: Duration) {
  gate = Barrier.new(quorum: 1)
  var members = crowd_of_latecomers(gate, count)
  time_out_with_cpu_limit(members[0], limit)
  answers = arrive_all(edit members[2..], 0)
  expect_everyone_or_nobody_dismissed(members[1].poll_for_report(), count, answers)
}

// The second member is asleep, and nobody makes another call until it has had time to wake.
fn stopped_dismissal_with_sleeper(count: Size, limit: Duration) {
  gate = Barrier.new(quorum: 1)
  var members = crowd_of_latecomers(gate, count)
  reports = cores.map([0, 1], thread => {
    var member = copy members[thread], report: RoundReport? = none
    if thread == 0 {
      _ = tasks.sleep(20ms)
      time_out_with_cpu_limit(member, limit)
    } else {
      report = tasks.limit_waits(
        limit + 4s,
        () => member.wait_for_report(),
      ) catch barrier.Canceled(_) {
        none
      }
    }

    report
  })

  // If it's still asleep, the timeout has to have been stopped before it began to dismiss.
  answers = arrive_all(edit members[2..], 0)
  report = if answers == ["ok"] { members[1].poll_for_report() } else { reports[1] }
  expect_everyone_or_nobody_dismissed(report, count, answers)
}

// The first thing that anyone does after the stop.
type Sequel = arrive | poll | wait | limited_polls | roll_call | leave | replace

fn Sequel.act(self, gate: Barrier, punctual: Member, latecomers: [Member]) {
  var member = copy punctual, probes = copy latecomers
  match self {
    :arrive => { _ = arrive_all(edit probes, 0) }
    :poll => { _ = member.poll() }
    :wait => {
      _ = tasks.limit_waits(100ms, () => member.wait()) catch barrier.Canceled(_) { 0 }
    }
    :limited_polls => for _ in 0..100 {
      with_cpu_limit(50ms, () => {
        var poller = copy punctual
        _ = poller.poll()
      })
    }

    :roll_call => { _ = gate.roll_call() }
    :leave => for probe in probes { probe.leave() }
    :replace => for probe in probes {
      _ = probe.replace("new") catch barrier.Misuse.dismissed(0) { continue }
    }
  }
}

// Whatever comes next, the round then has ended without any latecomer, or dismisses nobody.
fn stopped_dismissal_and_then(sequel: Sequel, width: barrier.Width) {
  count = 300_000
  gate = Barrier.new(width, quorum: 1)
  var members = crowd_of_latecomers(gate, count)
  time_out_with_cpu_limit(members[0], 120ms)
  sequel.act(gate, members[1], [members[2], members[count - 1]])

  // A join shows which round it is, and does nothing to end one.
  if gate.join("witness").round() == 0 { return expect_arrivals(edit members[3..count - 1], "ok") }
  report = members[1].poll_for_report()
  expect_everyone_or_nobody_dismissed(report, count, arrive_all(edit members[3..count - 1], 0))
}

fn main() {
  with Locks = barrier.locks() {
    stopped_break(width: 4, count: 1_000_000)
    stopped_break(width: 2, count: 2_000_000)
    stopped_drop(width: 2, count: 2_000_000)
    stopped_dismissal(200_000, limit: 50ms)
    stopped_dismissal_with_sleeper(200_000, limit: 50ms)
    stopped_dismissal_with_sleeper(1_000_000, limit: 400ms)
    for sequel in Sequel.all {
      stopped_dismissal_and_then(sequel, width: 2)
      stopped_dismissal_and_then(sequel, width: 256)
    }
  }
}
