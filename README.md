# barrier
This package is for programs whose threads work in rounds, where every thread has to finish one round before any begins the next. It gives them a reusable barrier that threads can join and leave as the program runs.

Each thread takes part as a *member*. In each round, a member *arrives* with a number, is free to do other work, and then collects the total of everyone's numbers. Members are kept in small *groups*, which form a tree and have their own locks, so threads don't all compete for one.

## Running rounds
Add the package to a program with `stet add path/to/this/folder sync/barrier`, and put `may use tasks`, indented, below its line in package.stet. This is a whole program.

```stet
import cores
import sync/barrier { Barrier, Locks }

fn main() {
  // One `with`, around the threads, serves any number of barriers.
  with Locks = barrier.locks() {
    gate = Barrier.new()

    // Join before the threads start, or the first to arrive could end a round by itself.
    members = ["ann", "bo", "cy"].map(name => gate.join(name))
    cores.each(members.size, thread => {
      var member = copy members[thread]
      for round in 0..2 {
        member.arrive(thread + round)
        // Work that doesn't need the total can go here.
        total = member.wait(5s)
        if thread == 0 { Console.print("round {round}: {total}") }
      }

      member.leave()
    })
  }
}
```
It prints `round 0: 3` and `round 1: 6`. If a wait ran out of time, the barrier would *break*: every waiter would fail with the same reason, which names the latecomers. In demo/main.stet, threads are hired partway through, and one is late. You can build that with `stet build demo/main.stet -o tmp/demo`.

The next two examples leave out the imports, `main` and the `with`, so put them inside the `with` above. They also leave out the threads, and make every member's calls in turn.

### Going on without a straggler
If you give a barrier a *quorum*, a timeout *dismisses* the latecomers instead of breaking it, so long as that many members have brought a number. The round ends with the total of those.

```stet
gate = Barrier.new(quorum: 2)
var ann = gate.join("ann"), bo = gate.join("bo"), cy = gate.join("cy")
ann.arrive(5)
cy.arrive(7)
report = ann.wait_for_report(1s)
Console.print("{report.total}, without {report.dismissed.join(", ")}")
bo.arrive(1) catch barrier.Misuse.dismissed(_) { bo.leave() }
```
After a second, this prints `12, without bo`. A dismissed member should still `leave`, so that the barrier can forget it. Until then, it can collect the round before the one that it missed. Its thread can `join` again. demo/straggler.stet is a whole program that goes on without a straggler.

### Replacing a worker
`replace` swaps a member for a fresh one, its *successor*, and the round can't end in between. If several threads try, one gets the successor and the others fail with `has_left`.

```stet
gate = Barrier.new()
var ann = gate.join("ann"), bo = gate.join("bo")
ann.arrive(5)
var cy = bo.replace("cy")
cy.arrive(7)
Console.print("{ann.wait()}")
```
This prints `12`.

## Calls
| Call | What it does |
|-|-|
| `Barrier.new(width = 4, quorum = none)` | Makes a barrier. Each group has `width` seats for members (2 to 256), and up to `width` groups below it. A quorum is 1 or more. |
| `gate.join(name)` | Adds a member to the round that's under way, without waiting. It's seated in the shallowest group with room. Names needn't be unique. |
| `member.arrive(n)` | Announces an arrival, without waiting. |
| `member.wait(timeout = forever)` | Waits for the round to end, and returns its exact total as an i128. |
| `member.poll()` | Returns the total, or none if the round hasn't ended. |
| `member.wait_for_report(timeout = forever)`, `member.poll_for_report()` | Collect a `RoundReport` in place of the total. It has the `round`, the `total`, the `count` of numbers that were brought, and the names of the `dismissed`. |
| `member.arrive_and_wait(n, timeout = forever)` | Arrives, and then waits for the total. |
| `member.round()` | Returns the number of the member's round, counting from 0. |
| `member.leave()` | Stops rounds from waiting for the member. A number that it has already brought still counts. Any thread can call this, and a second call does nothing. Dropping a `Member` doesn't make it leave. |
| `member.replace(name)` | Makes the member leave and returns its successor, without waiting. The round waits for the successor, even if the old member had arrived. Any thread can call this. It fails if the member has left, been replaced or been dismissed. |
| `gate.break_with(reason)` | Breaks the barrier for good, and wakes every waiter with that reason. A round that had ended still gives its total, and an earlier reason stands. |
| `gate.roll_call()` | Returns the round, and each member's name, its depth in the tree and whether it has arrived. |

Members are always listed in the order in which they joined. Calls fail with `Broken` (`timed_out`, `requested` or `closed`), or with `Misuse`, as for arriving twice or after being dismissed. A wait whose task is canceled fails with `Canceled`, which leaves the barrier working.

Dropping a `Barrier` breaks it as `closed`, and how it had ended is only remembered for a while. New barriers take 64 locks in turn, and each lock remembers the last 16 of its barriers to be dropped. That's usually about 1,000 in all, but can be as few as 16. Members of older ones are just told `closed`. To change the 16, pass `barrier.locks` an `endings_per_lock`.

## What may surprise you
- **A member that's replaced or made to leave while it waits isn't woken.** Its wait fails with `has_left`, but may not do so until the round ends or its time runs out. So don't run the successor on that thread, or wait for that thread to end before the successor arrives.
- **A timeout's reason can leave out a late seat.** If a latecomer is replaced while the timeout looks, and others are late too, neither it nor its successor may be named. A supervisor that restarts those who are named should allow for its own replacements.
- **Telling everyone about a large timeout takes quadratic time,** since each call that fails gets its own copy of the latecomers' names. With 100,000 members and half of them late, that took 79 s. With a quorum, a dismissal doesn't have that cost.
- **A quorum counts numbers, and not seats.** One worker that keeps arriving and being replaced can meet it alone, and then dismiss everyone else. So a quorum isn't always a majority.
- **Use a barrier under the `with Locks` that it was made in.** Under a second one, `leave` and `break_with` silently do nothing, and an arrival fails as `closed`. So don't give a helper a `with` of its own.

## What it costs
An arrival takes at most one lock for each level of the tree, and no call holds two at once. With groups of four, that's at most four locks for 340 members, and under 1.25 on average. A wait may spin for 30 µs or more before it sleeps. A break, a roll call and each wait that times out visit every group, and dismissing a million members takes about a second. A barrier keeps the memory of its largest size until it's dropped.

With no contention, an arrival took about 50 ns, a join 350 ns, a leave 110 ns and a replacement 200 ns (bench/main.stet). With each thread working for up to 3 µs, a round took this long on four cores (bench/rounds.stet):

| Threads | 4 | 16 | 64 | 256 |
|-|-|-|-|-|
| A round, in µs | 4.2 | 44 | 200 | 690 |

Rounds of a fixed barrier with one lock were about a fifth shorter for 4 threads, and usually a third longer for 16 to 256. These times vary by a fifth or more, and nothing has been timed on more than four cores.

## What's proved
`stet prove` checks these promises about rounds, for any width and however the threads' steps are ordered or held up.
- A round only ends when every member has arrived, left or been dismissed. It never ends between a replaced member's leaving and its successor's joining.
- It has ended once every group has heard from its members and passed its count up the tree.
- Its total and its count have each accepted number exactly once. A member's first arrival in a round is accepted, unless that round has begun to dismiss, and a second isn't.
- Nobody is dismissed unless the quorum is met. A member whose arrival was accepted isn't dismissed from that round, and a dismissed member adds nothing to that round or a later one.
- A report names each member who was dismissed from its round once, and nobody else.

That proof, in proved.stet, runs the groups' real code for one unbroken barrier. But its steps were written by hand to match the package's calls, and no proof ties the two together. The following are proved of the calls themselves.
- An arrival or a departure that completes a group passes its count up. A dismissal does so for each complete group that it visits.
- Everyone who collects a round is given the same total, count and names.
- A member is replaced at most once, a refused replacement changes nothing, and nobody who has left or been dismissed gets their place back.
- No free seat is shallower than the one that a newcomer or a successor is given. Each round begins with exactly the members who stayed, and no empty seats between them.
- Every roll call lists each member once, in joining order, with its depth. It only shows a member as having arrived if that member's group said so.
- A timeout only breaks the barrier if it found latecomers and no quorum, and it names exactly those that it found. It only begins to dismiss if it found the quorum met.
- Once a barrier is broken, its reason never changes and no round ends. Everyone who asks about a round that hadn't ended is given that reason.
- A join and a successful arrival take at most one lock for each level, though an out-of-date copy of a member takes more to catch up. A successful wait takes the top group's lock at most three times to change anything, unless it times out or has to finish a dismissal.
- A call that ends a round goes on to wake its waiters. Where waiters wake each other, each is assigned someone to wake it.

The proofs don't rule out a panic. Indexes and sums are checked at run time, though no real round could overflow an i128.

## What's only tested
- Waiters really wake, and on time, when a round ends or the barrier breaks.
- The short functions that pass a public call on, such as `arrive_and_wait` and `leave`, pass the right member, round, number and reason.
- Only a wait whose time has run out begins a dismissal. It then visits every group, dismisses every latecomer and lists them in joining order.
- A timeout returns however long joins and replacements go on, and finds late members who join while it looks.
- No roll call shows a member as having arrived in the round that it's dismissed from.
- Every arrival after a break or a drop fails, and a dropped barrier is remembered as described above.
- Groups are made and freed correctly, and barriers that share locks don't affect each other.
- A `Member` keeps track of its round, `Misuse` is reported, and a canceled wait does no harm.
- A task that a CPU or memory limit stops partway through a call holds nobody up.

The tests compare every call with a plain barrier, and simulate racing threads and stopped tasks. The scripts in test/ run up to 256 real threads, and up to two million members. `stet test --scripts` runs them all. NOTES.md has the finer rules, such as those for races.
