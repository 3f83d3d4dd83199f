# Reviews

## 2027-01-07, of b0d3510
Three bugs, all seen in optimized builds on four cores. The first two need a quorum and tens of thousands of members. I saw no wrong total.

### 1. A wait that a CPU limit stops leaves the latecomers half dismissed, and the round stuck
```stet
gate = Barrier.new(quorum: 1)
var members = List.filled_by(200_000, n => gate.join("m{n}"))
members[0].arrive(1)
members[1].arrive(2)
first = members[0]
tasks.isolated(limits: tasks.Limits { cpu: :total(50ms) }, () => {
  var member = copy first
  _ = member.wait(0s)
}) catch tasks.StopReport(_) {}
```
**Right answer:** either nobody is dismissed, or all 199,998 latecomers are and round 0 ends with 3. NOTES.md says "A wait that's stopped once it has begun to dismiss still dismisses every latecomer", and README.md that a stopped task "holds nobody up, and leaves nobody half dismissed".

**What it did,** in 5 runs of 5: it logged "cleanup failed", and a roll call showed round 0 with 82,593 to 134,463 members, the same a second later. Each remaining latecomer's arrival then failed as dismissed. After that, a roll call showed round 0 with two members and nobody late, which breaks rule 2. `members[1].poll()` gave none, and its `wait()` slept until I canceled it. Only another timeout ended the round, so members who wait with the default timeout would hang.

It also happened every time with 150,000 members and 50 ms, 500,000 and 200 ms, and 1,000,000 and 400 ms. With 50 ms, it happened once in 5 with 100,000, and never with 50,000. A faster machine may need more members.

### 2. With a quorum, a timeout doesn't return for as long as newcomers keep joining
Give a barrier a quorum of 1 and 200,000 members, and have all but one arrive. One thread calls `wait_for_report(50ms)`. Meanwhile another calls `gate.join("new")` and sleeps for 1 ms, over and over. Its newcomers don't arrive, as if they were still working.

**Right answer:** the round ends soon after 50 ms, without the latecomer and those who had joined by about then. README.md says that when time runs out the latecomers are dismissed, and that even a million take about a second. NOTES.md lets a racing newcomer be in the next round. If each newcomer arrives at once, the same wait takes under 0.2 s.

**What it did:** the wait took 120 s, and only returned because I stopped the joins. A `tasks.limit_waits(2s, …)` around it didn't end it. The round stayed open for everyone, and about 100,000 newcomers were dismissed from it, each soon after it joined.

It also lasted as long as the joins did (20 s) with 50,000 members and a join each 1 ms, 200,000 and one each 5 ms, and 1,000,000 and one each 20 ms. With 10,000 and one each 1 ms, it took 0.1 s. Workers who join again when they're dismissed, as README.md suggests, can prolong it too: among 200,000 members, 100 whose work takes 100 ms were dismissed 510 times from one round, in 0.66 s.

### 3. A dropped barrier's total can be forgotten after 16 more drops, and not about 1,000
Do this 17 times: make a barrier, join it, arrive with 5, make 63 other barriers that are kept, and drop the first. Then poll the earliest member.

**Right answer:** 5. README.md and NOTES.md say that the totals of about the last 1,000 barriers to be dropped are remembered, and only 17 have been dropped.

**What it did:** it failed with "the barrier was closed". With 3 kept for each one dropped, that happened after 257 drops. With none kept, the total survived 1,000. This is minor, and changing the promise may be enough.

### For the owner to decide
NOTES.md allows both of these, and I saw both.
- **A member that's replaced while it waits isn't woken.** With ann absent, bo's `wait(3s)` failed with `has_left` after 3 s, though bo was replaced after 10 ms. With no timeout it sleeps until the round ends. So a program would hang if it ran the successor on bo's thread, or waited for that thread to end first. Should a replacement or a leave wake it?
- **A timeout can leave a late seat out of its reason.** Among 200,000 members, the first and the last were late, and the last was replaced while the timeout looked. The reason named only the first, in 4 runs of 4, though neither the last nor its successor had arrived. A supervisor that restarts those who are named would miss one. Should the successor be named?

### What else I tried
None of these found anything.
- README.md's three examples, in a new project that adds the package as it says.
- 3 to 250 real threads with groups of 2, 3, 65 and 256, with and without a quorum, while two supervisors replaced and removed members at random. In 1.9 million rounds, with 900,000 dismissals, every report matched a separate record of the arrivals that had succeeded.
- Joins and replacements that real CPU limits stopped, and large timeouts that memory limits stopped.
- Up to 100,000 waiters timing out together, 5,000 rounds of zero timeouts in one task, 21,000 waits canceled by deadlines under 0.5 ms, and waiters that share a thread with a busy task.

**What's called proved.** In a scratch copy I made eight slips at once, and `stet prove` still proved all 244 claims. `arrive_and_wait` halved its number and its total, `leave` and `replace` acted on another member, a timeout, a dismissal and a poll each used another round, `break_with` changed its reason, and a roll call halved its depths. The committed code has none of these slips, but nothing proved rules them out. README.md now says so.
