// How one barrier's groups work together. Each job is in a part of its own, and they all keep to
// two rules.
//
// Nothing ever holds two locks, since a package can't unless its user marks it as trusted.
//
// A limit can stop a task between any two locks, and then only its cleanups run. So each job that a
// round depends on has a cleanup that finishes it. A cleanup has a limit too, so what it has to do
// mustn't grow with the barrier.

part tree/breaking
part tree/climbing
part tree/dismissing
part tree/joining
part tree/leaving
part tree/replacing
part tree/roll_calls
part tree/timeouts
part tree/waiting
part tree/waking

import tasks { Notify }
import ./barrier { Locks, Newcomers, Release, Seating, Turn, lock_count }
import ./board { Broken, Misuse, Outcome, Position, Succession, Timeout }
import ./group { Arrival, Cutoff, Report, Round, Tally }
import ./hub { News }
import ./layout {
  Place, Width, depth_of_seat, group_count, levels_above, levels_above_seat, place_of_group,
  place_of_seat, root,
}
import ./relay { Bells, Duty, LaneBells, ring }
import ./roster { Entry, MemberId, RollLine, in_joining_order }
import ./sweep { Occupant }

pub type Quorum = Int where it >= 1

pub type Tree {
  pub readonly key: Notify,
  pub readonly width: Width,
  pub readonly quorum: Quorum?,
  root_lock: Size,
}

pub fn Tree.open(width: Width, quorum: Quorum? = none) -> Tree {
  // Barriers start at different locks, so that their roots don't all compete for one.
  tree = Tree { key: Notify.new(), width, quorum, root_lock: Locks.count_barrier(0) }
  Locks.add_hub(tree.root_lock, tree.key, width)
  tree
}

// Lock numbers wrap around, so in a large tree several groups share each lock.
fn Tree.lock(self, group: Size) -> Int { @root_lock + group }

// Returns how many of these seats it takes for their lower groups to cover all the locks in use.
fn Tree.seats_at_every_lock(self, seat_count: Size) -> Size {
  min(seat_count, (lock_count + 1) * @width)
}
