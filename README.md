# barrier
A reusable barrier for threads that come and go. In each round, every member arrives with a number, is free to do other work, and then collects the round's total. Members sit in a tree of small locked counters, which grows and shrinks as they join and leave.

Add it to a program with `stet add path/to/this/folder sync/barrier`, and put `may use tasks`, indented, below its line in package.stet.

```stet
import cores
import sync/barrier { Barrier, Locks }

fn main() {
  // One `with`, around the threads, serves any number of barriers.
  with Locks = barrier.locks() {
    gate = Barrier.new()

    // Join before the threads start, or the first to arrive could end a round by itself.
    members = ["ann", "bo", "cy"].map(name => gate.join(name))
    cores.each(members.size, thread => {
      var member = copy members[thread]
      for round in 0..2 {
        member.arrive(thread + round)
        // Work that doesn't need the total can go here.
        total = member.wait(5s)
        if thread == 0 { Console.print("round {round}: {total}") }
      }

      member.leave()
    })
  }
}
```
This prints `round 0: 3` and `round 1: 6`. In demo/main.stet, threads are hired partway through, and one is late. Build it with `stet build demo/main.stet -o tmp/demo`.

| Call | What it does |
|-|-|
| `Barrier.new(width = 4)` | Makes a barrier. Each group holds `width` members (2 to 256), and has up to `width` groups below it. |
| `gate.join(name)` | Adds a member to the round that's under way, in the shallowest group with room. |
| `member.arrive(n)` | Announces an arrival, without waiting. |
| `member.wait(timeout = forever)` | Returns the round's exact total, as an i128. If time runs out, the barrier breaks, and the reason names the latecomers. |
| `member.poll()` | Returns the total, or none if the round hasn't ended. |
| `member.arrive_and_wait(n, timeout = forever)` | Does both. |
| `member.round()` | Returns the number of the member's round. |
| `member.leave()` | Stops rounds from waiting for it. A number that it has already brought still counts. Its seat goes to the next newcomer, or else the tree closes up as the round ends. Dropping a `Member` doesn't do this. |
| `gate.break_with(reason)` | Breaks the barrier for good, and wakes every waiter with that reason. |
| `gate.roll_call()` | Returns the round, and each member's name and depth and whether it has arrived. |

Calls fail with `Broken` (`timed_out`, `requested`, or `closed` once the `Barrier` is dropped), or with `Misuse`, as for arriving twice. A wait whose task is canceled fails with `Canceled`, which leaves the barrier working.

## What it costs
No call ever holds two locks.
- An arrival locks its own group, and goes up a level only if that group has then heard from everyone. With groups of four, that's at most four locks for 340 members, and under 1.25 on average in a round with no newcomers.
- A wait locks the root before it sleeps, and reads it under a shared lock when it wakes. With 5 to 512 members on threads of their own, the waiters wake each other along four lanes, and each lane's last waiter may spin for 30 µs or more first. Spinning is mostly turned off while it doesn't pay.
- A join takes at most one lock for each level. A leave costs an arrival and two more.
- A timeout, a break and a roll call visit every group.

bench/rounds.stet times a simulation in which each thread arrives, works for up to 3 µs and waits, and a member is replaced in about one round in twenty. On four cores:

| Threads | 4 | 16 | 64 | 256 |
|-|-|-|-|-|
| A round, in µs | 4.2 | 44 | 200 | 690 |

Those vary by a fifth or more with what else the machine is doing. With 256 threads the program peaks at 29 MB, nearly all of which is the runtime's.

bench/main.stet measured about 50 ns for an arrival, 350 ns for a join and 110 ns for a leave, among 1,000 members with no contention. It also times a fixed barrier with one lock, whose rounds are about a fifth shorter for 4 threads, and a third longer for 16 to 256. bench/shapes.stet times long rounds, and tasks that share threads. Nothing has been timed on more than four cores.

## What's proved
- A group never accepts the same arrival twice. One that it accepts changes its count and sum by exactly what was brought, and a lower group's report takes the place of its earlier one.
- The root ends a round exactly when it's given a count for that round that equals the number it expects, unless the barrier is broken. The total that it records is the sum that came with that count.
- A newcomer is given the first free seat, no later seat is shallower, and a seat's depth is at most logarithmic in its number. Closing the gaps leaves one seat for each member who stays.
- From a member's group upward, one delivery of an arrival takes at most one lock for each level.
- Once the root has recorded a reason for breaking, that never changes, no round ends, and the root gives that reason to everyone who asks about a round that hadn't ended.

## What's only tested
How the parts work together: that a round ends exactly when every member has arrived or left, that its total has each contribution once, that the right latecomers are named, and that waiters are woken, and wake each other. The tests compare every public call with a plain barrier, compare the tree with a plain list while arrivals and departures are held partway, and simulate racing threads. test/stress.stet runs 256 real threads, and a barrier of 200,000 members.

Sums are checked for overflow at run time, though no real round could overflow an i128.
