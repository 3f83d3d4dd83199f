// Breaking a barrier, and closing one that has been dropped. The root records the reason and wakes
// the waiters, and then the lower groups are removed.

part of tree

pub fn Tree.close(self) {
  breaking = Breaking { tree: self }
  if Locks.remove_hub(@root_lock, @key) is some(seat_count) { @remove_groups(seat_count) }
  breaking.cancel_cleanup()
}

pub fn Tree.break_with(self, reason: Broken) {
  breaking = Breaking { tree: self }
  if Locks.break_with(@root_lock, @key, reason) is some(seat_count) { @remove_groups(seat_count) }
  breaking.cancel_cleanup()
}

unique type Breaking { tree: Tree } cleanup finish_break(tree)

// One group at each lock is enough to turn every arrival away. Dropping the barrier frees the rest.
fn finish_break(tree: Tree) {
  seat_count = Locks.seats_if_broken(tree.root_lock, tree.key) else return
  if Locks.is_closed(tree.root_lock, tree.key) { return tree.remove_groups(seat_count) }
  tree.remove_groups(tree.seats_at_every_lock(seat_count))
}

// A broken barrier loses its lower groups. So an arrival is refused, and then learns why from the
// board. Until then groups stay in memory, even when the tree has shrunk, because their slots are
// what refuses a repeated arrival from an out-of-date copy of a member.
fn Tree.remove_groups(self, seat_count: Size) {
  for group in 1..group_count(@width, seat_count) { Locks.retire_group(@lock(group), @key, group) }

  // A member's timeout can race the dropping of its barrier, and nobody else would then tidy up.
  if not Locks.is_closed(@root_lock, @key) { return }
  for group in 1..group_count(@width, @seats_at_every_lock(seat_count)) {
    Locks.forget(@lock(group), @key)
  }
}
