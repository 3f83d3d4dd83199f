# Notes

## Open questions about the spec
- **What does a join do while a round is under way?** The spec has threads join "between rounds", but with split arrival there's no moment when every thread is between two. So a join never waits, and the newcomer belongs to the first round that hasn't ended. That round then waits for it too.
- **Does a timeout break the barrier?** The spec says that the *round* times out, so it does: every waiter gets the same list of latecomers.
- **Can a broken barrier be mended?** The spec doesn't say, so it stays broken, and callers make a new one.
- **How long should a dropped barrier's last total and reason be kept?** Nothing says when the last copy of a `Member` has asked, and keeping them for ever would leak. So the latest 1,000 or so are kept, as README.md describes, and rules 3 and 7 lapse for older ones. The alternative is to keep them until every member has left, which leaks in a program that doesn't call `leave`.
- **Should a waiter be woken as soon as another thread makes it leave?** It sleeps on until its round ends or its time runs out, which may be never. The alternative is for a leave to wake the barrier's waiters, which would slow every round that has one.
- **Will a barrier have thousands of waiters?** The spec is about threads, of which there are at most 256. Tasks can be far more, and a timeout copies its latecomers' names for each: with 20,000 waiting and 20,000 late, that took 6 to 9 s. Sharing one list would avoid it, but changes the public type of `Timeout.latecomers`.

## Rules that must always hold
1. Nobody gets past a round until every member has arrived in it or left.
2. Once they all have, the round ends, and nobody is left waiting.
3. A round's total has each of its contributions exactly once, and every member is told the same total.
4. A newcomer goes to the shallowest group that has room.
5. An arrival locks only the groups between its member and the root, and the tree is no deeper, as each round begins, than its members need.
6. A round that times out names exactly the members who still hadn't arrived when it looked, just after time ran out.
7. Breaking the barrier wakes every waiter, and they all get the same reason.

## Other rules that a user would notice
- Rounds are numbered from 0. A round also ends when its last member leaves, so nothing carries over to later members.
- Every copy of a `Member` is the same member. A copy that has missed rounds arrives in the current one.
- The copy that arrived has to collect the total before it arrives again, unless a later round has ended and that total is gone.
- Once a member has left, it can't collect. A dropped barrier no longer knows who left, though, and answers them like the others.
- Any thread can make a member leave, and leaving twice does nothing. If that member is waiting, it fails with `has_left`, at the latest when the round ends or its time runs out.
- Names needn't be unique. Latecomers are listed in the order in which they joined.
- A round that ended before a break still gives its total.
- A timeout never breaks a round in which everyone has arrived.
- A canceled wait fails even if its total is ready, and `poll` can still collect it. If its round was broken, it fails with that reason instead.
- An arrival that races a break may succeed. Its wait then fails with the reason. One that starts after `break_with` has returned always fails.
- If a limit stops a task partway through `arrive` or `leave`, that either takes effect in full or not at all. A `join` that's stopped is undone.
- Waiters wake each other. If one can't run, because another task is hogging its thread, those after it are woken up to 10 ms late.
- A barrier keeps the memory of its largest size until it's dropped.
