// Adding a member. A join only has to raise the number of arrivals that the board expects, and see
// that the newcomer's group exists. That group may already have reported, but the newcomer's
// arrival makes it report again.

part of tree

pub fn Tree.join(self, name: Str) -> (MemberId, Position) {
  // It locks the root, and then one group on each level down to the newcomer's.
  claim never uses Locks except [Locks.admit, Locks.ensure_group, undo_join]
  claim Locks.admit.calls.size == 1
  claim if succeeds {
    Locks.ensure_group.calls.size == levels_above(@width, result.1.seat / @width)
  }

  (id, position) = Locks.admit(@root_lock, @key, name)

  // In a sealed round that's a placeholder, whose seat is at the root and needs no group made.
  joining = Joining { tree: self, id, seat: position.seat }
  @ensure_groups(position.seat)
  joining.cancel_cleanup()
  (id, position)
}

// A join that's stopped never returns its member, so nobody else could make that leave.
unique type Joining { tree: Tree, id: MemberId, seat: Size } cleanup undo_join(tree, id, seat)

fn undo_join(tree: Tree, id: MemberId, seat: Size) {
  tree.ensure_groups(seat)
  finish_leave(tree, id)
}

// The groups above a seat's may be missing too, if those who are first in them are still joining.
fn Tree.ensure_groups(self, seat: Size) {
  var group = place_of_seat(@width, seat).group
  while group != root {
    Locks.ensure_group(@lock(group), @key, @width, group)
    group = place_of_group(@width, group).group
  }
}
