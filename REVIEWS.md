# Reviews
Bugs 1 and 2 of each review have been fixed. Each one's bug 3 is as it was, and README.md or NOTES.md now says so. The owner has settled the five questions as the program stands, and README.md lists them under "What may surprise you".

## 2027-01-07, a second review, of a30aee6
Three more bugs, all minor, and all possible with five members or fewer. I saw no wrong total and no hang. The code hasn't changed since the review below, so its bugs are still open.

### 1. A roll call that races a dismissal says that the latecomer has arrived
Give a barrier a quorum of 1 and three members. In each round, one thread joins "idle", which never arrives or leaves. It then has the three arrive, calls `wait_for_report(1ms)` for one, and polls for the others. Another thread calls `roll_call()` over and over.

**Right answer:** a roll call shows idle as not having arrived, or leaves it out. README.md says that it tells whether each member has arrived, and the comment on `roll_call` only excuses one who arrives during the call. NOTES.md also excuses a leaver, but idle hasn't left.

**What it did:** in 1,000 rounds, 565 roll calls showed idle with `has_arrived: true`, though every report named it as dismissed. With 256 members it was 571 in 1,000 rounds, and with 10,000 it was 178 in 200. So a monitor can record a straggler as present in the very round that it missed.

### 2. After a break that a limit stops, the broken barrier goes on accepting arrivals
```stet
gate = Barrier.new()
var members = List.filled_by(1_000_000, n => gate.join("m{n}"))
tasks.isolated(limits: tasks.Limits { cpu: :total(50ms) }, () => gate.break_with("stop"))
  catch tasks.StopReport(_) {}
```
Then call the roll, sleep for a second, and have every member arrive.

**Right answer:** either the barrier isn't broken, or every arrival fails with "stop". The comment on `break_with` promises that of every later arrival, and README.md lists "every arrival after a break fails" as tested. NOTES.md excuses an arrival that races a break, but these came a second after it.

**What it did,** in 5 runs of 5: the roll call failed with "the barrier was broken: stop", and then 183,388 to 348,552 arrivals succeeded. A wait after one still failed with the reason, so the harm is the work that a member does in between.

A timeout that's stopped does the same. With 20,000 members, in a task that had already used 38 of its 50 ms, the three latecomers that the reason named all arrived successfully. Five members are enough in a test: put the `isolated` call in `simulate(only: [:task_panic], …)`, and the fifth can arrive after a roll call has failed.

### 3. A member that leaves a broken barrier can still collect
ann arrives with 5, and bo with 7. Then call `gate.break_with("stop")`, `ann.leave()` and `ann.poll()`.

**Right answer:** it fails with `has_left`. NOTES.md says "Once a member has left, it can't collect", and only excepts a dropped barrier.

**What it did:** it returned 12. A dismissed member that leaves after a break can also still collect the round before the one that it missed. The total is right, and the tests' plain barrier ignores such a leave too, so changing NOTES.md may be enough.

### For the owner to decide
README.md or NOTES.md allows the first two, and I saw all three.
- **Telling everyone about a large timeout takes quadratic time.** With no quorum, half of the members arrive and wait with a timeout of zero, and the rest then try to arrive. On one thread that took 1.8 s for 20,000 members, 13 s for 40,000 and 79 s for 100,000, though the caller never looked at a name. With a quorum, 100,000 took 0.08 s. Should a failure be as cheap as a total?
- **One worker that keeps being replaced can meet a quorum by itself.** With five members and a quorum of 3, ann arrives with 5 and is replaced, and so does her successor. The next successor arrives with 5 and times out. The report had a total of 15 from 3 numbers, and dismissed the other four. That would surprise a program that takes its quorum for a majority. Should a seat count once?
- **Under a second `with Locks`, a leave and a break silently do nothing.** They returned normally, and back under the first `with` the member was still there and the barrier unbroken. An arrival there failed with "the barrier was closed". README.md shows one `with`, but a helper could add its own. Should it warn against that?

### What else I tried
None of these found anything.
- Waits inside `within`, `uncanceled`, `as_cleanup` and `cancel_when`, with huge timeouts, with timeouts under a millisecond, and after long computing. No timeout came early, and no cancel broke the barrier.
- Threads that spin on `poll`, three monitors calling the roll of 100,000 members, 10,000 busy barriers on 2 to 8 threads, and one busy barrier beside 100,000 that each had a sleeper.
- How soon 5 to 40 threads wake, while they join, leave, are replaced and give up their waits. In 16,000 rounds, none had its total over 6 ms after the last arrival, as a lost wake would cause.
- Memory over a million dropped barriers, and over tasks that were stopped while they owned a large one. The speed of a barrier that has shrunk from a million members.
- Joins and replacements with large names under a memory limit, and timeouts under 299 different memory limits.
- The benchmarks before and after `replace` was added, which agree to within their noise, and `stet release` in a scratch copy.

## 2027-01-07, of b0d3510
Three bugs, all seen in optimized builds on four cores. The first two need a quorum and tens of thousands of members. I saw no wrong total.

### 1. A wait that a CPU limit stops leaves the latecomers half dismissed, and the round stuck
```stet
gate = Barrier.new(quorum: 1)
var members = List.filled_by(200_000, n => gate.join("m{n}"))
members[0].arrive(1)
members[1].arrive(2)
first = members[0]
tasks.isolated(limits: tasks.Limits { cpu: :total(50ms) }, () => {
  var member = copy first
  _ = member.wait(0s)
}) catch tasks.StopReport(_) {}
```
**Right answer:** either nobody is dismissed, or all 199,998 latecomers are and round 0 ends with 3. NOTES.md says "A wait that's stopped once it has begun to dismiss still dismisses every latecomer", and README.md that a stopped task "holds nobody up, and leaves nobody half dismissed".

**What it did,** in 5 runs of 5: it logged "cleanup failed", and a roll call showed round 0 with 82,593 to 134,463 members, the same a second later. Each remaining latecomer's arrival then failed as dismissed. After that, a roll call showed round 0 with two members and nobody late, which breaks rule 2. `members[1].poll()` gave none, and its `wait()` slept until I canceled it. Only another timeout ended the round, so members who wait with the default timeout would hang.

It also happened every time with 150,000 members and 50 ms, 500,000 and 200 ms, and 1,000,000 and 400 ms. With 50 ms, it happened once in 5 with 100,000, and never with 50,000. A faster machine may need more members.

### 2. With a quorum, a timeout doesn't return for as long as newcomers keep joining
Give a barrier a quorum of 1 and 200,000 members, and have all but one arrive. One thread calls `wait_for_report(50ms)`. Meanwhile another calls `gate.join("new")` and sleeps for 1 ms, over and over. Its newcomers don't arrive, as if they were still working.

**Right answer:** the round ends soon after 50 ms, without the latecomer and those who had joined by about then. README.md says that when time runs out the latecomers are dismissed, and that even a million take about a second. NOTES.md lets a racing newcomer be in the next round. If each newcomer arrives at once, the same wait takes under 0.2 s.

**What it did:** the wait took 120 s, and only returned because I stopped the joins. A `tasks.limit_waits(2s, …)` around it didn't end it. The round stayed open for everyone, and about 100,000 newcomers were dismissed from it, each soon after it joined.

It also lasted as long as the joins did (20 s) with 50,000 members and a join each 1 ms, 200,000 and one each 5 ms, and 1,000,000 and one each 20 ms. With 10,000 and one each 1 ms, it took 0.1 s. Workers who join again when they're dismissed, as README.md suggests, can prolong it too: among 200,000 members, 100 whose work takes 100 ms were dismissed 510 times from one round, in 0.66 s.

### 3. A dropped barrier's total can be forgotten after 16 more drops, and not about 1,000
Do this 17 times: make a barrier, join it, arrive with 5, make 63 other barriers that are kept, and drop the first. Then poll the earliest member.

**Right answer:** 5. README.md and NOTES.md say that the totals of about the last 1,000 barriers to be dropped are remembered, and only 17 have been dropped.

**What it did:** it failed with "the barrier was closed". With 3 kept for each one dropped, that happened after 257 drops. With none kept, the total survived 1,000. This is minor, and changing the promise may be enough.

### For the owner to decide
NOTES.md allows both of these, and I saw both.
- **A member that's replaced while it waits isn't woken.** With ann absent, bo's `wait(3s)` failed with `has_left` after 3 s, though bo was replaced after 10 ms. With no timeout it sleeps until the round ends. So a program would hang if it ran the successor on bo's thread, or waited for that thread to end first. Should a replacement or a leave wake it?
- **A timeout can leave a late seat out of its reason.** Among 200,000 members, the first and the last were late, and the last was replaced while the timeout looked. The reason named only the first, in 4 runs of 4, though neither the last nor its successor had arrived. A supervisor that restarts those who are named would miss one. Should the successor be named?

### What else I tried
None of these found anything.
- README.md's three examples, in a new project that adds the package as it says.
- 3 to 250 real threads with groups of 2, 3, 65 and 256, with and without a quorum, while two supervisors replaced and removed members at random. In 1.9 million rounds, with 900,000 dismissals, every report matched a separate record of the arrivals that had succeeded.
- Joins and replacements that real CPU limits stopped, and large timeouts that memory limits stopped.
- Up to 100,000 waiters timing out together, 5,000 rounds of zero timeouts in one task, 21,000 waits canceled by deadlines under 0.5 ms, and waiters that share a thread with a busy task.

**What's called proved.** In a scratch copy I made eight slips at once, and `stet prove` still proved all 244 claims. `arrive_and_wait` halved its number and its total, `leave` and `replace` acted on another member, a timeout, a dismissal and a poll each used another round, `break_with` changed its reason, and a roll call halved its depths. The committed code has none of these slips, but nothing proved rules them out. README.md now says so.
