# Notes

## Open questions about the spec
- **What does a join do while a round is under way?** The spec has threads join "between rounds", but with split arrival there's no moment when every thread is between two. So a join never waits, and the newcomer belongs to the first round that hasn't ended. That round then waits for it too.
- **Does a timeout break the barrier?** The spec says that the *round* times out, so it does: every waiter gets the same list of latecomers.
- **Can a broken barrier be mended?** The spec doesn't say, so it stays broken, and callers make a new one.

## Rules that must always hold
1. Nobody gets past a round until every member has arrived in it or left.
2. Once they all have, the round ends, and nobody is left waiting.
3. A round's total has each of its contributions exactly once, and every member is told the same total.
4. A newcomer goes to the shallowest group that has room.
5. An arrival locks only the groups between its member and the root, and the tree is never deeper than its current members need.
6. A round that times out names exactly the members who hadn't arrived.
7. Breaking the barrier wakes every waiter, and they all get the same reason.
