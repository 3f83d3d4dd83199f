// Swapping a member for a successor. The member leaves, in a round that has been told to expect one
// more. Its group would take that for a repeat if it had heard from the successor first, so the
// successor only gets the seat as the departure is finished, by whichever thread does that. One
// that moves up to a gap is seated at once, like any newcomer.

part of tree

// Returns the successor's id and position.
pub fn Tree.replace(self, id: MemberId, name: Str) -> (MemberId, Position) {
  // It takes the locks of a leave, and only fails if the board refuses it.
  claim never uses Locks except [Locks.start_replacing, Tree.vacate, see_both_out]
  claim Locks.start_replacing.calls.size == 1 and fails == (Locks.start_replacing failed)

  // The old member is seen out before anyone is given its successor.
  claim before Locks.start_replacing(_, _, leaver, named) { leaver == id and named == name }
  claim if succeeds {
    last Locks.start_replacing returned started
      and result == (started.successor, started.position)
      and Tree.vacate.calls.size == 1
      and every Tree.vacate(_, leaver, position) returned _ {
        leaver == id and position == started.vacated
      }
  }

  Succession { vacated, successor, position } = Locks.start_replacing(@root_lock, @key, id, name)
  replacing = Replacing { tree: self, id, successor }
  @vacate(id, vacated, Directly {})
  replacing.cancel_cleanup()
  (successor, position)
}

// A replacement that's stopped never returns its successor, so that has to leave too.
unique type Replacing { tree: Tree, id: MemberId, successor: MemberId }
  cleanup see_both_out(tree, id, successor)

fn see_both_out(tree: Tree, id: MemberId, successor: MemberId) {
  finish_leave(tree, id)
  finish_leave(tree, successor)
}
