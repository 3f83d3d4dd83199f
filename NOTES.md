# Notes

## Open questions about the spec
- **Can a dismissed member still collect the round before the one that it missed?** A waiter that's slow to wake can be dismissed from the next round before it has its total. The ticket says that every waiter gets it, so that report is kept for the member until it leaves. The alternative is to fail the wait as dismissed, and then a round's report could be lost to everyone.
- **Is a new case of `Misuse` acceptable to old programs?** The dismissed fail with `Misuse.dismissed(round)`, which a barrier with no quorum never gives. But a `match` that lists every case of `Misuse` needs another arm to compile, and `Misuse` loses the `name` and `all` that a variant has while its cases hold nothing. The alternative is a new type of failure, which would break every signature that says `fails Misuse | Broken`.

## Rules that must always hold
1. Nobody gets past a round until every member has arrived in it, left or been dismissed.
2. Once they all have, the round ends, and nobody is left waiting.
3. A round's total has each of its contributions exactly once. Everyone who collects its total or its report gets the same one, and that counts each number once and names exactly those who were dismissed.
4. A newcomer goes to the shallowest group that has room.
5. An arrival locks only the groups between its member and the root, and the tree is no deeper, as each round begins, than its members need.
6. A timeout that breaks the barrier names exactly the members who still hadn't arrived when it looked, just after time ran out.
7. Breaking the barrier wakes every waiter, and they all get the same reason.
8. Nobody is dismissed from a round unless a wait for that round timed out with the quorum met.
9. A member whose arrival succeeded is never dismissed from that round, and a dismissed member adds nothing to that round or any later one.

## Other rules that a user would notice
- A join never waits. The newcomer takes part in the round that's under way, which then waits for it too, and can dismiss it.
- A timeout breaks a barrier that has no quorum, and every waiter gets the same list of latecomers.
- With a quorum, a timeout dismisses every latecomer if at least that many members have brought a number. Otherwise it breaks the barrier, and dismisses nobody. A member who arrived and then left has brought a number. One who left without arriving hasn't, and isn't late.
- A round with nobody late ends as usual, whatever the quorum. Polls and canceled waits dismiss nobody.
- An arrival that races a dismissal either succeeds and counts, or fails as dismissed. A newcomer that races one is in that round or the next, so a report can name a thread whose new member's number it also counts.
- Once one timeout has begun to dismiss, no other breaks that round. `break_with` or a drop still can, and then the round has no report.
- An arrival by any copy of a dismissed member fails with the round that it missed, until the member leaves. A broken or dropped barrier gives its reason instead.
- A report can be collected exactly when the total can, and in its place.
- A broken barrier stays broken.
- The last total and the reason of about 1,000 dropped barriers are remembered. Rules 3 and 7 lapse for older ones.
- Rounds are numbered from 0. A round also ends when its last member leaves, so nothing carries over to later members.
- Every copy of a `Member` is the same member. A copy that has missed rounds arrives in the current one.
- The copy that arrived has to collect the total before it arrives again, unless a later round has ended and that total is gone.
- Once a member has left, it can't collect. A dropped barrier no longer knows who left, though, and answers them like the others.
- Any thread can make a member leave, and leaving twice does nothing. If that member is waiting, it fails with `has_left`, but it may sleep on until its round ends or its time runs out.
- Names needn't be unique. Latecomers and the dismissed are listed in the order in which they joined.
- A round that ended before a break still gives its total.
- A timeout never breaks a round in which everyone has arrived.
- A canceled wait fails even if its total is ready, and `poll` can still collect it. If its round was broken, it fails with that reason instead.
- An arrival that races a break may succeed. Its wait then fails with the reason. One that starts after `break_with` has returned always fails.
- If a limit stops a task partway through `arrive` or `leave`, that either takes effect in full or not at all. A `join` that's stopped is undone. A wait that's stopped once it has begun to dismiss still dismisses every latecomer.
- Waiters wake each other. If one can't run, because another task is hogging its thread, those after it are woken up to 10 ms late.
- Timeouts needn't be fast for thousands of waiters.
- A barrier keeps the memory of its largest size until it's dropped, and remembers each dismissed member until that leaves.
