# barrier
A reusable barrier for threads that come and go. In each round, every member arrives with a number, is free to do other work, and then collects the round's total. Members sit in a tree of small locked counters, which grows and shrinks as they join and leave.

Add it to a program with `stet add path/to/this/folder sync/barrier`, and put `may use tasks`, indented, below its line in package.stet.

```stet
import cores
import sync/barrier { Barrier, Locks }

fn main() {
  // One `with`, around the threads, serves any number of barriers.
  with Locks = barrier.locks() {
    gate = Barrier.new()

    // Join before the threads start, or the first to arrive could end a round by itself.
    members = ["ann", "bo", "cy"].map(name => gate.join(name))
    cores.each(members.size, thread => {
      var member = copy members[thread]
      for round in 0..2 {
        member.arrive(thread + round)
        // Work that doesn't need the total can go here.
        total = member.wait(5s)
        if thread == 0 { Console.print("round {round}: {total}") }
      }

      member.leave()
    })
  }
}
```
This prints `round 0: 3` and `round 1: 6`. In demo/main.stet, threads are hired partway through, and one is late. Build it with `stet build demo/main.stet -o tmp/demo`.

| Call | What it does |
|-|-|
| `Barrier.new(width = 4)` | Makes a barrier. Each group holds `width` members (2 to 256), and has up to `width` groups below it. |
| `gate.join(name)` | Adds a member to the round that's under way, in the shallowest group with room. |
| `member.arrive(n)` | Announces an arrival, without waiting. |
| `member.wait(timeout = forever)` | Returns the round's exact total, as an i128. If time runs out, the barrier breaks, and the reason names the latecomers. |
| `member.poll()` | Returns the total, or none if the round hasn't ended. |
| `member.arrive_and_wait(n, timeout = forever)` | Does both. |
| `member.round()` | Returns the number of the member's round. |
| `member.leave()` | Stops rounds from waiting for it. A number that it has already brought still counts. Its seat goes to the next newcomer, or else the tree closes up as the round ends. Dropping a `Member` doesn't do this. |
| `gate.break_with(reason)` | Breaks the barrier for good, and wakes every waiter with that reason. |
| `gate.roll_call()` | Returns the round, and each member's name and depth and whether it has arrived. |

Calls fail with `Broken` (`timed_out`, `requested`, or `closed` once the `Barrier` is dropped), or with `Misuse`, as for arriving twice. A wait whose task is canceled fails with `Canceled`, which leaves the barrier working.

## What it costs
No call ever holds two locks.
- An arrival locks its own group, and goes up a level only if that group has then heard from everyone. With groups of four, that's at most four locks for 340 members, and under 1.25 on average in a round with no newcomers.
- A wait reads the root under a shared lock, before it sleeps and when it wakes.
- A join takes at most one lock for each level. A leave costs an arrival and two more.
- A timeout, a break and a roll call visit every group.

On four cores, bench/main.stet measured about 30 ns for an arrival, 220 ns for a join and 80 ns for a leave, among 1,000 members with no contention. A whole round took 0.7 µs for 2 threads, 5 µs for 4 and 0.7 ms for 256. On so few cores the tree doesn't beat a fixed barrier with one lock, which took 0.5 µs, 3 µs and 0.7 ms. It hasn't been timed on more.

## What's proved
- A group never accepts the same arrival twice. One that it accepts changes its count and sum by exactly what was brought, and a lower group's report takes the place of its earlier one.
- The root ends a round exactly when it's given a count for that round that equals the number it expects, unless the barrier is broken. The total that it records is the sum that came with that count.
- A newcomer is given the first free seat, no later seat is shallower, and a seat's depth is at most logarithmic in its number. Closing the gaps leaves one seat for each member who stays.
- From a member's group upward, one delivery of an arrival takes at most one lock for each level.
- Once the root has recorded a reason for breaking, that never changes, no round ends, and the root gives that reason to everyone who asks about a round that hadn't ended.

## What's only tested
How the parts work together: that a round ends exactly when every member has arrived or left, that its total has each contribution once, that the right latecomers are named, and that waiters are woken. The tests compare the tree with a plain list while arrivals and departures are held partway, and simulate racing threads. test/stress.stet runs 256 real threads, and a barrier of 200,000 members.

Sums are checked for overflow at run time, though no real round could overflow an i128.
