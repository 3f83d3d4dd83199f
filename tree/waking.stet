// Waking the waiters, which is the job of whichever call ends their round. That's never done under
// the root's lock, which they all need next, since it makes a round of 64 threads four times as
// slow.

part of tree

trait Waker { wake(self, tree: Tree, lanes: LaneBells?) }

// Wakes them with no lock held. That takes `tasks`.
data Directly {}

Directly is Waker {
  fn wake(self, tree: Tree, lanes: LaneBells?) {
    claim wake_waiters(tree.key, lanes) called

    wake_waiters(tree.key, lanes)
  }
}

// Has the locks wake them, for a call that doesn't list `tasks` in its `uses`. A poll and a roll
// call don't, and either can finish a dismissal. Any lock but the root's would do.
data ThroughLocks {}

ThroughLocks is Waker {
  fn wake(self, tree: Tree, lanes: LaneBells?) {
    claim Locks.wake(_, tree.key, lanes) called

    Locks.wake(tree.lock(lock_count / 2), tree.key, lanes)
  }
}

// Wakes those who wait on the barrier's key, and rings the sleepers who have no leader to do so.
pub fn wake_waiters(key: Notify, lanes: LaneBells?) {
  key.wake_all()
  if lanes is some(leaderless) {
    for bells in leaderless { ring(bells) }
  }
}
