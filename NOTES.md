# Notes

## Open questions about the spec
None.

## Rules that must always hold
1. Nobody gets past a round until every member has arrived in it, left or been dismissed.
2. Once they all have, the round ends, and nobody is left waiting.
3. A round's total has each of its contributions exactly once. Everyone who collects its total or its report gets the same one, and that counts each number once and names exactly those who were dismissed.
4. Every newcomer, a successor too, goes to the shallowest group that has room. One that's dismissed as it joins goes to no group.
5. An arrival locks only the groups between its member and the root, and the tree is no deeper, as each round begins, than its members need.
6. A timeout that breaks the barrier names exactly the members who still hadn't arrived when it looked, just after time ran out.
7. Breaking the barrier wakes every waiter, and they all get the same reason.
8. Nobody is dismissed from a round unless a wait for that round timed out with the quorum met.
9. A member whose arrival succeeded is never dismissed from that round, and a dismissed member adds nothing to that round or any later one.
10. When a replacement succeeds, no round ends between the old member's leaving and its successor's joining.
11. A member is replaced at most once, and a replacement that fails changes nothing.
12. A member that's dismissed from a round is never shown as having arrived in it.
13. Once a round has begun to dismiss, it ends or the barrier breaks, whoever joins and whichever task is stopped.

## Other rules that a user would notice
- A round also ends when its last member leaves, so nothing carries over to later members.
- Every copy of a `Member` is the same member, and one that has missed rounds arrives in the current one. The copy that arrived has to collect the total before it arrives again, unless a later round has ended and that total is gone.
- A member that has left or been replaced is never late. It counts toward a quorum only if it had brought a number.
- A member that has left can't collect. But leaving a broken barrier does nothing, and a dropped one no longer knows who left, so there it's answered like the others.
- A successor is the latest to join. It takes the old member's seat, unless a shallower group has room, and then that seat is free for the next newcomer.
- An arrival or a replacement fails with `has_left` if its member has left or been replaced, and with the round that it missed if it's dismissed and has yet to leave. A broken or dropped barrier gives its reason instead.
- A timeout never breaks a round in which nobody is late, whatever the quorum, or one that has begun to dismiss. `break_with` or a drop still can, and then the round has no report.
- A timeout settles its round soon after time runs out. Those who join while a dismissal first goes over the members can still arrive. Once it has been over them all, or about 1,000 have joined, later newcomers and successors are dismissed as they join.
- A canceled wait fails even if its total is ready, and `poll` can still collect it. If its round was broken, it fails with that reason instead.
- Calls that race can go either way:
  - An arrival that races a dismissal counts, or fails as dismissed. A newcomer that races one is in that round or the next, so a report can name a thread whose new member's number it also counts.
  - An arrival that races its member's replacement may succeed, and then it counts. An arrival or a replacement that races a break may succeed too, and a wait then fails with the reason. One that starts after `break_with` has returned always fails.
  - A roll call that races a dismissal leaves out those who have been dismissed by its end. If the round has ended by then, it shows the next one, with nobody as having arrived.
  - A roll call or a timeout that races a replacement finds the old member or its successor, and never both. So a successor can be late, or dismissed, before it has been returned. An old member that goes while they look may be shown as having arrived, like any leaver, and then neither is named as late, unless nobody else is.
- A call that a limit stops takes effect in full or not at all, with these exceptions:
  - A stopped `join` is undone. After a stopped `replace`, the old member either stays or leaves, and there's no successor, though a timeout that races the stop can still name one.
  - A stopped drop refuses every later arrival, but may never free all the memory of a very large barrier.
  - A wait that's stopped as it dismisses from more than about 16,000 members leaves the rest to whoever is waiting, or else to the next wait, poll, roll call, leave, replacement or latecomer's arrival. That call takes as long as the dismissal would have, and if it's stopped too, the next carries on. A join, a break or a drop that comes first races the dismissal.
- Waiters wake each other. If one can't run, because another task is hogging its thread, those after it are woken up to 10 ms late.
- Rules 3 and 7 lapse for a dropped barrier once it has been forgotten.
