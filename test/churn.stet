// Times a large barrier out while other threads keep changing its members.

import barrier { Barrier, Locks, Member, RoundReport }
import cores
import tasks
import /tests/helpers { join_many }

data Wrong { what: Text }

type Flag { is_raised: Bool = false }
fn Flag.raise(edit self) { @is_raised = true }
fn Flag.get(self) -> Bool uses nothing { @is_raised }
locked port HasReturned = Flag { raise, get }

const crowd = 200_000
const longest_churn = 5s

// All but the last have arrived with 1.
fn crowd_with_straggler(gate: Barrier) -> List<Member> {
  var members = join_many(gate, crowd)
  for edit member in members[..crowd - 1] { member.arrive(1) }
  members
}

fn timed_wait(waiter: Member, patience: Duration) -> RoundReport {
  var member = copy waiter
  start = Clock.monotonic()
  report = member.wait_for_report(50ms)
  HasReturned.raise()
  took = Clock.monotonic() - start
  if took > patience { fail Wrong { what: "a timeout took {took}" } }
  report
}

// A newcomer joins each millisecond, and never arrives.
fn trickle() {
  gate = Barrier.new(quorum: 1)
  members = crowd_with_straggler(gate)
  start = Clock.monotonic()
  var report: RoundReport? = none, joined = List<Text>()
  with HasReturned = Flag {} {
    for (collected, names) in cores.map([0, 1], thread => {
      var found: (RoundReport?, List<Text>) = (none, [])
      if thread == 0 { found.0 = timed_wait(members[0], patience: 2s) }
      while not HasReturned.get() and Clock.monotonic() - start < longest_churn {
        name = "new{found.1.size}"
        _ = gate.join(name)
        found.1.push(name)
        if tasks.sleep(1ms) is not :woke { break }
      }

      found
    }) {
      report = collected else report
      joined.extend(names)
    }
  }

  RoundReport { round, total, count, dismissed } = report else panic("the first thread waited")
  if (round, total, count) != (0, crowd - 1, crowd - 1) or dismissed.first() != "m{crowd - 1}" {
    fail Wrong { what: "round {round} had {count} numbers, worth {total}" }
  }

  roll = gate.roll_call()
  next = roll.members[crowd - 1..].map(member => member.name)
  if roll.round != 1 or dismissed[1..] + next != joined {
    fail Wrong { what: "each newcomer should be dismissed or in the next round" }
  }
}

// Each of these keeps the round from ending by itself.
type Churn =
  | joins
  // Each late member arrives, once the next has joined.
  | handovers
  // Each late member leaves, once the next has joined.
  | departures
  | replacements
  // Each late member arrives, once one that had arrived has been replaced.
  | replacements_of_the_arrived

// Returns the member that's now late.
fn Churn.step(self, gate: Barrier, late: Member, arrived: Member) -> Member {
  var current = copy late
  if self is :replacements { return late.replace("new") }
  if self is :replacements_of_the_arrived {
    next = arrived.replace("new")
    current.arrive(0)
    return next
  }

  next = gate.join("new")
  if self is :handovers { current.arrive(0) }
  if self is :departures { late.leave() }
  next
}

// With a quorum the round ends, and without one it ends or the barrier breaks.
fn outlast(churn: Churn, quorum: barrier.Quorum?, pause: Duration) {
  gate = Barrier.new(quorum: quorum)
  members = crowd_with_straggler(gate)

  // Joining flat out adds over a million members to be dismissed.
  patience = if pause > 0s { 2s } else { 4s }
  stragglers = [members[crowd - 1], gate.join("second straggler")]
  start = Clock.monotonic()
  with HasReturned = Flag {} {
    cores.each(3, thread => {
      if thread == 2 {
        _ = timed_wait(members[0], patience) catch e {
          HasReturned.raise()
          if e is barrier.Broken(_) and quorum is none and Clock.monotonic() - start < patience {
            return
          }

          fail Wrong { what: "{churn}, each {pause}, with a quorum of {quorum else 0}, held up" }
        }

        return
      }

      var late = copy stragglers[thread], turn = thread
      while not HasReturned.get() and Clock.monotonic() - start < longest_churn {
        turn = (turn + 2) % (crowd - 2)

        // One who has been dismissed joins again.
        late = churn.step(gate, late, members[1 + turn]) catch _ {
          gate.join("new") catch _ { return }
        }

        if pause > 0s and tasks.sleep(pause) is not :woke { return }
      }
    })
  }
}

fn main() {
  with Locks = barrier.locks() {
    trickle()
    for churn in Churn.all {
      for pause in [1ms, 0s] {
        outlast(churn, quorum: 1, pause)
        outlast(churn, quorum: none, pause)
      }
    }
  }
}
