# Notes

## Open questions about the spec
None.

## Rules that must always hold
1. Nobody gets past a round until every member has arrived in it, left or been dismissed.
2. Once they all have, the round ends, and nobody is left waiting.
3. A round's total has each of its contributions exactly once. Everyone who collects its total or its report gets the same one, and that counts each number once and names exactly those who were dismissed.
4. Every newcomer, a successor too, goes to the shallowest group that has room. One that's dismissed as it joins goes to no group.
5. An arrival locks only the groups between its member and the root, and the tree is no deeper, as each round begins, than its members need.
6. A timeout that breaks the barrier names exactly the members who still hadn't arrived when it looked, just after time ran out.
7. Breaking the barrier wakes every waiter, and they all get the same reason.
8. Nobody is dismissed from a round unless a wait for that round timed out with the quorum met.
9. A member whose arrival succeeded is never dismissed from that round, and a dismissed member adds nothing to that round or any later one.
10. When a replacement succeeds, no round ends between the old member's leaving and its successor's joining.
11. A member is replaced at most once, and a replacement that fails changes nothing.
12. A member that's dismissed from a round is never shown as having arrived in it.
13. Once a round has begun to dismiss, it ends or the barrier breaks, whoever joins and whichever task is stopped.

## Other rules that a user would notice
- A join never waits. The newcomer takes part in the round that's under way, which then waits for it too, and can dismiss it.
- A timeout breaks a barrier that has no quorum, and every waiter gets the same list of latecomers.
- With a quorum, a timeout dismisses every latecomer if at least that many members have brought a number. Otherwise it breaks the barrier, and dismisses nobody. A member who arrived and then left has brought a number. One who left without arriving hasn't, and isn't late.
- A round with nobody late ends as usual, whatever the quorum. Polls and canceled waits never begin a dismissal.
- An arrival that races a dismissal either succeeds and counts, or fails as dismissed. A newcomer that races one is in that round or the next, so a report can name a thread whose new member's number it also counts.
- A timeout settles its round soon after time runs out, however long joins and replacements go on. Those who join while it first goes over the members can still arrive. Once it has been over them all, or about 1,000 have joined, later newcomers and successors are dismissed from it as they join, and take no seat.
- Once one timeout has begun to dismiss, no other breaks that round. `break_with` or a drop still can, and then the round has no report.
- A roll call that races a dismissal leaves out those who have been dismissed by its end. If the round has ended by then, it shows the next one, with nobody as having arrived.
- An arrival by any copy of a dismissed member fails with the round that it missed, until the member leaves. A broken or dropped barrier gives its reason instead.
- A dismissed member can collect the round before the one that it missed, until it leaves.
- A report can be collected exactly when the total can, and in its place.
- A broken barrier stays broken.
- The last total and the reason of about 1,000 dropped barriers are remembered, 16 for each lock. Rules 3 and 7 lapse for older ones.
- Rounds are numbered from 0. A round also ends when its last member leaves, so nothing carries over to later members.
- Every copy of a `Member` is the same member. A copy that has missed rounds arrives in the current one.
- The copy that arrived has to collect the total before it arrives again, unless a later round has ended and that total is gone.
- Once a member has left, it can't collect. Leaving a broken barrier does nothing, though, and a dropped one no longer knows who left, so it answers them like the others.
- Any thread can make a member leave, and leaving twice does nothing. If that member is waiting, it fails with `has_left`, but it may sleep on until its round ends or its time runs out.
- A replacement never waits for a round. The old member has left, so it's neither late nor dismissed, and a number that it has brought still counts, toward a quorum too. The successor is the latest to join, and the round that's under way waits for it, even if the old member had arrived.
- A successor takes the old member's seat unless a shallower group has room. The seat that it passes over is free for the next newcomer.
- Replacing a member fails with `has_left` if it has left or been replaced, and with the round that it missed if it's dismissed. A broken or dropped barrier gives its reason instead.
- A roll call or a timeout that races a replacement finds the old member or its successor, and never both. So a successor can be late, or dismissed, before the call has returned it. An old member that goes while they look may be shown as having arrived, like any leaver, and then neither is named as late, unless nobody else is.
- A replacement that races a break may succeed, and so may the old member's arrival if it races the replacement. That number then counts.
- Names needn't be unique. Latecomers and the dismissed are listed in the order in which they joined.
- A round that ended before a break still gives its total.
- A timeout never breaks a round in which everyone has arrived.
- A canceled wait fails even if its total is ready, and `poll` can still collect it. If its round was broken, it fails with that reason instead.
- An arrival that races a break may succeed. Its wait then fails with the reason. One that starts after `break_with` has returned always fails.
- If a limit stops `break_with`, or a timeout that breaks the barrier, then either it's unbroken or every later arrival fails with the reason. The same goes for a drop, though that may not free all of a very large barrier.
- If a limit stops a task partway through `arrive` or `leave`, that either takes effect in full or not at all. A `join` that's stopped is undone. If a `replace` is stopped, the old member either stays or leaves, and there's no successor, though a timeout that races the stop can still name one.
- A wait that's stopped dismisses either nobody or every latecomer. With more than about 16,000 members, it leaves the rest of that work to whoever is waiting, or else to the next wait, poll, roll call, leave, replacement or latecomer's arrival. That call takes as long as the dismissal would have, and if it's stopped too, the next carries on from there. A join, a break or a drop that comes first races the dismissal.
- Waiters wake each other. If one can't run, because another task is hogging its thread, those after it are woken up to 10 ms late.
- Timeouts needn't be fast for thousands of waiters.
- A barrier keeps the memory of its largest size until it's dropped, and remembers each dismissed member until that leaves.
