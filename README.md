# barrier
A reusable barrier for threads that come and go. In each round, every member arrives with a number, is free to do other work, and then collects the round's total. Members sit in a tree of small locked counters, which grows and shrinks as they join and leave.

Add it to a program with `stet add path/to/this/folder sync/barrier`, and put `may use tasks`, indented, below its line in package.stet.

```stet
import cores
import sync/barrier { Barrier, Locks }

fn main() {
  // One `with`, around the threads, serves any number of barriers.
  with Locks = barrier.locks() {
    gate = Barrier.new()

    // Join before the threads start, or the first to arrive could end a round by itself.
    members = ["ann", "bo", "cy"].map(name => gate.join(name))
    cores.each(members.size, thread => {
      var member = copy members[thread]
      for round in 0..2 {
        member.arrive(thread + round)
        // Work that doesn't need the total can go here.
        total = member.wait(5s)
        if thread == 0 { Console.print("round {round}: {total}") }
      }

      member.leave()
    })
  }
}
```
This prints `round 0: 3` and `round 1: 6`. In demo/main.stet, threads are hired partway through, and one is late. Build it with `stet build demo/main.stet -o tmp/demo`.

## Going on without a straggler
Give a barrier a quorum, and a timeout dismisses the latecomers instead of breaking it, so long as that many members have brought a number. The round ends with the total of those.

```stet
gate = Barrier.new(quorum: 2)
names = ["ann", "bo", "cy"]
members = names.map(name => gate.join(name))
cores.each(members.size, thread => {
  var member = copy members[thread]
  for round in 0..3 {
    if names[thread] == "bo" and round == 1 { _ = tasks.sleep(2s) }
    member.arrive(10 * (thread + round)) catch barrier.Misuse.dismissed(missed) {
      Console.print("{names[thread]} missed round {missed}")
      break
    }

    report = member.wait_for_report(1s)
    if thread == 0 {
      Console.print("round {round}: mean {report.total / report.count}")
      for name in report.dismissed { Console.print("going on without {name}") }
    }
  }

  member.leave()
})
```
This is demo/straggler.stet. Round 1 goes on without bo after a second, and round 2 doesn't wait for it. A dismissed member should still `leave`, so that the barrier can forget it. Until then, it can still collect the round before the one that it missed. Its thread can `join` again.

The round ends soon after time runs out, however long joins or replacements go on. A newcomer that races the dismissal is in that round or the next, and may have been dismissed by the time that `join` returns it.

## Replacing a worker
`replace` swaps a member for a fresh one, and the round can't end in between. If several supervisors try, one gets the successor and the others fail with `has_left`.

```stet
gate = Barrier.new()
var ann = gate.join("ann"), bo = gate.join("bo")
ann.arrive(5)
var cy = bo.replace("cy")
cy.arrive(7)
Console.print("{ann.wait()}")
```
This prints `12`.

## Calls
| Call | What it does |
|-|-|
| `Barrier.new(width = 4, quorum = none)` | Makes a barrier. Each group holds `width` members (2 to 256), and has up to `width` groups below it. A quorum is 1 or more. |
| `gate.join(name)` | Adds a member to the round that's under way, in the shallowest group with room. |
| `member.arrive(n)` | Announces an arrival, without waiting. |
| `member.wait(timeout = forever)` | Returns the round's exact total, as an i128. If time runs out, the latecomers are dismissed if there's a quorum and it's met. Otherwise the barrier breaks, and the reason names them. |
| `member.poll()` | Returns the total, or none if the round hasn't ended. |
| `member.wait_for_report(timeout = forever)`, `member.poll_for_report()` | Collect a `RoundReport` in place of the total. It has the `round`, the `total`, the `count` of numbers that were brought, and the names of the `dismissed`. |
| `member.arrive_and_wait(n, timeout = forever)` | Arrives, and then waits for the total. |
| `member.round()` | Returns the number of the member's round. |
| `member.leave()` | Stops rounds from waiting for it. A number that it has already brought still counts. Its seat goes to the next newcomer, or else the tree closes up as the round ends. Dropping a `Member` doesn't do this. |
| `member.replace(name)` | Makes the member leave, and returns a successor, without waiting. That takes its seat, unless a shallower group has room, and then it goes to the shallowest. The round that's under way waits for the successor, even if the old member had arrived. Any thread can call it, with any copy. It fails, and changes nothing, if the member has left, been replaced or been dismissed. |
| `gate.break_with(reason)` | Breaks the barrier for good, and wakes every waiter with that reason. |
| `gate.roll_call()` | Returns the round, and each member's name and depth and whether it has arrived. |

Calls fail with `Broken` (`timed_out`, `requested`, or `closed` once the `Barrier` is dropped), or with `Misuse`, as for arriving twice or after being `dismissed(round)`. A wait whose task is canceled fails with `Canceled`, which leaves the barrier working.

Dropping a `Barrier` is like any other break: a round that had ended still gives its total, and an earlier reason stands. New barriers take 64 locks in turn, and each lock remembers that for the last 16 of its barriers to be dropped, which is about 1,000 in all. Members of older ones are told `closed`. To change the 16, pass `barrier.locks` an `endings_per_lock`.

## What may surprise you
- **A member that's replaced or made to leave while it waits isn't woken.** Its wait fails with `has_left`, but may not do so until the round ends or its time runs out. So don't run the successor on that thread, or wait for that thread to end before the successor arrives.
- **A timeout's reason can leave out a late seat.** If a latecomer is replaced while the timeout looks, and others are late too, neither it nor its successor may be named. A supervisor that restarts those who are named should allow for its own replacements.
- **Telling everyone about a large timeout takes quadratic time,** since each call that fails gets its own copy of the latecomers' names. With 100,000 members and half of them late, that took 79 s. With a quorum, a dismissal doesn't have that cost.
- **A quorum counts numbers, and not seats.** One worker that keeps arriving and being replaced can meet it alone, and then dismiss everyone else. So a quorum isn't always a majority.
- **Use a barrier under the `with Locks` that it was made in.** Under a second one, `leave` and `break_with` silently do nothing, and an arrival fails as `closed`. So don't give a helper a `with` of its own.

## What it costs
No call ever holds two locks.
- An arrival locks its own group, and goes up a level only if that group has then heard from everyone. With groups of four, that's at most four locks for 340 members, and under 1.25 on average in a round with no newcomers.
- A wait locks the root before it sleeps, and reads it under a shared lock when it wakes. With 5 to 512 members on threads of their own, the waiters wake each other along four lanes, and each lane's last waiter may spin for 30 µs or more first. Spinning is mostly turned off while it doesn't pay.
- A join takes at most one lock for each level. A leave costs an arrival and two more, and with a quorum one more read of the root.
- A replacement takes the locks of a leave. It makes no group. The successor's first arrival may climb to the root, as a newcomer's may. Whoever ends a round with any leaves or replacements in it goes over the seats once.
- A timeout, a break and a roll call visit every group. Each call that a timeout fails gets its own copy of the latecomers' names, as does each report of the dismissed.
- A report takes the same locks as a total, and a quorum costs an arrival or a wait nothing until a timeout. Each dismissal then takes four locks, and a million take about a second with groups of four. If a join is partway through making a group, the timeout waits for it to finish.
- If a limit stops a wait that's dismissing from more than about 16,000 members, those who are waiting finish the job. If nobody is, the next wait, poll, roll call, leave, replacement or latecomer's arrival does, and takes that much longer.

bench/rounds.stet times a simulation in which each thread arrives, works for up to 3 µs and waits, and one member joins as another leaves in about one round in twenty. On four cores:

| Threads | 4 | 16 | 64 | 256 |
|-|-|-|-|-|
| A round, in µs | 4.2 | 44 | 200 | 690 |

Those vary by a fifth or more with what else the machine is doing. With 256 threads the program peaks at 29 MB, nearly all of which is the runtime's.

bench/main.stet measured about 50 ns for an arrival, 350 ns for a join, 110 ns for a leave and 200 ns for a replacement, among 1,000 members with no contention. It also times a fixed barrier with one lock, whose rounds are about a fifth shorter for 4 threads, and a third longer for 16 to 256. In some runs with 256 threads, though, this barrier takes twice its usual time there. bench/shapes.stet times long rounds, and tasks that share threads. Nothing has been timed on more than four cores.

## What's proved
A barrier's *root* is its top group, which also keeps the list of members and ends each round. The proofs are about the root, the other groups and the order in which they're called. The short functions that pass a call on to them, and its answer back, are mostly only tested. That includes `arrive_and_wait`, and whether a leave, a replacement, a break, a timeout or a lookup is passed the right member, round and reason.

**Rounds.** These hold for any width, and any order of joins, arrivals, departures, replacements and dismissals, however long a step is held up and however often it's repeated. Any thread may carry a dismissal on, or *seal* its round, after which newcomers are dismissed as they join:
- A round only ends when every member has arrived in it, left or been dismissed. No round ends between a replaced member's leaving and its successor's joining.
- Its total and its count have each contribution exactly once. A member's first arrival in the current round is accepted, unless the round has begun to dismiss. A repeated or out-of-date arrival isn't.
- A round only begins to dismiss if at least a quorum of numbers have been brought to it.
- No round has a number from a member who was dismissed from it, or from an earlier one. So a member whose arrival was accepted isn't dismissed from that round.
- A round's report names each member who was dismissed from it once, and nobody else. The order of the names is only tested.
- A round has ended once every member's group has been told that it arrived, left or was dismissed, and each group's count has been passed up. That a dismissal gets that far is only tested.

That proof is in proved.stet, which takes the steps that threads take, one lock at a time, on the real root and groups. It's of one unbroken barrier, whose groups all exist from the start. Its steps were written by hand to match the calls in tree.stet, and no proof ties the two together. But this much is proved of those calls:
- An arrival that completes a group takes its count to the group above. That a dismissal does is only tested.
- A leaver's seat is only freed or handed on after its group has been told, and a replacement only returns its successor after that.
- A timeout only starts to dismiss after asking each group once for its numbers, and finding the quorum met. Taking a dismissal over never starts one. A member who has a seat is only dismissed if its group had stopped taking late numbers and still hadn't heard from it.

**The parts.**
- A group's count and sum are those of the members that it has accepted, plus the latest from each group below. In the steps above, it passes them up exactly when it has heard from every seat and group that it knows to be in use.
- The root gives every member who collects a round the same total, count and names, even one that has since been dismissed. `arrive` passes its number on unchanged. `wait`, `poll` and their `_for_report` forms return what they were given when they asked about the member's round.
- A member that has left or been dismissed never gets its place back. Until a dismissed one leaves or the barrier breaks, the root refuses it with the round that it missed.
- The root accepts a replacement exactly if the barrier is unbroken and the member hasn't left, been replaced or been dismissed. So a member is replaced at most once. A refusal changes nothing there, and gives the barrier's reason, the missed round or `has_left`. The successor is the latest to join, and no seat is added. Unless the round is sealed, it's given the old member's seat or a shallower one, and no free seat is shallower than that.
- A round is only sealed once it has begun to dismiss, and then the number of arrivals that it waits for never grows. Exactly those who join a sealed round get no seat, and each is named in its report.
- A newcomer that's seated is given the first free seat, no later seat is shallower, and a seat's depth is at most logarithmic in its number. Each round begins with exactly the members who stayed, and no gaps.
- A roll call lists each member who isn't leaving once, in the order in which they joined, with its group's word on whether it has arrived. It only returns that list if the root then says that neither its round nor a later one has begun to dismiss. How it revises the list otherwise, and the depths that it shows, are only tested.
- A timeout names exactly those whom a roll call of its round showed as absent. If there were none, it names those that a second look at the newcomers found, and that look is only tested. It only breaks the barrier if it names someone and found no quorum. It can't break a round that has begun to dismiss.
- Once the root has recorded a reason for breaking, that never changes, no round ends, and the root gives that reason to everyone who asks about a round that hadn't ended. A wait only fails as broken if that's the answer for its round.
- What's remembered of a dropped barrier has its last round's report, what its dismissed members had yet to collect, and its first reason. Storing and finding that are only tested.

**Locks.**
- An arrival that succeeds takes at most one lock for each level, and two more each time that an out-of-date copy has to catch up. It asks for a different lock number for each group. A join takes one for each level.
- Until its time runs out, or it takes over a dismissal, a wait only calls on the root. If it succeeds, it has locked that at most three times to change something. How often it reads the root depends on how often it's woken, and is only tested.

**Waking.**
- Whoever ends a round calls the function that wakes its waiters.
- Where waiters wake each other, each lane that has sleepers has someone to start waking it, and each sleeper is assigned someone to wake it.

## What's only tested
- That waiters really wake, and on time: when a round ends, when another waiter gives up or fails, and on a break or a close.
- Making, finding and freeing groups behind the locks, that 64 groups get 64 locks, and that barriers which share locks don't affect each other.
- That every arrival after a break or a drop fails, even if a limit stopped that.
- That no roll call shows a member as having arrived in the round that it's dismissed from.
- That a roll call or a timeout finds a successor while its replacement is still under way, and that replacing a member of a dropped barrier gives the reason.
- That only a wait whose time has run out begins a dismissal, that it then dismisses every latecomer, and that a timeout returns however long joins and replacements go on.
- What a `Member` remembers between calls, its `Misuse` failures, and canceled waits.
- That a task which a limit stops partway through a call holds nobody up, and leaves no successor, and that a dismissal which it had begun is finished.

The tests compare every public call with a plain barrier, compare the tree with a plain list while arrivals, departures and replacements are held partway, and simulate racing threads and stopped tasks. test/stress.stet runs 256 real threads, 16 that keep dismissing each other, 16 that keep replacing their members, 8 that race to replace one, and barriers of 200,000 members. test/churn.stet times those out while other threads keep changing their members, and test/limits.stet has real CPU limits stop calls on up to two million.

## What's checked at run time
The proofs are about calls that return, and don't rule out a panic. Indexes and sums are checked at run time, though no real round could overflow an i128.
