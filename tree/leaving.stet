// Taking a member out. The board marks it as leaving, its group is told, and then its seat is
// freed. The group is told by an arrival with no number, which it refuses if the member has already
// arrived.
//
// The tree shrinks as the round ends, and each member learns its next seat as it collects the
// total.

part of tree

pub fn Tree.leave(self, id: MemberId) {
  leaving = Leaving { tree: self, id }
  @see_out(id)
  leaving.cancel_cleanup()
}

unique type Leaving { tree: Tree, id: MemberId } cleanup finish_leave(tree, id)

fn finish_leave(tree: Tree, id: MemberId) {
  // If an earlier try told the group, this one is refused there, and wouldn't take its report up.
  position = Locks.start_leaving(tree.root_lock, tree.key, id) else return
  finish_climb(tree, place_of_seat(tree.width, position.seat).group, position.round)
  tree.see_out(id)
}

// Each step is safe to repeat, so one thread can finish what another began.
fn Tree.see_out(self, id: MemberId) {
  claim before Tree.vacate(_, leaver, vacated) {
    leaver == id
      and last Locks.start_leaving(_, _, id) returned some(position)
      and vacated == position
  }

  claim after Locks.start_leaving returned some(_) { Tree.vacate called }
  claim never uses Locks.finish_leaving except [Tree.vacate]

  position = Locks.start_leaving(@root_lock, @key, id) else return
  @vacate(id, position, Directly {})
}

// Finishes a departure that the board has begun, be it a leave, a replacement or a dismissal.
fn Tree.vacate<W: Waker>(self, id: MemberId, position: Position, waker: W) {
  // A seat is only freed once its group has been told, by an arrival that brings nothing.
  claim before Tree.deliver(_, arrival) {
    arrival == @member_arrival(id, position, none)
      and (arrival.serial, arrival.round, arrival.tally) == (id, position.round, Tally { count: 1 })
      and arrival.place == place_of_seat(@width, position.seat)
  }

  claim before Locks.finish_leaving(_, _, leaver) { leaver == id and Tree.deliver returned _ }
  claim Locks.finish_leaving called

  _ = @deliver(@member_arrival(id, position, none), waker)
  Locks.finish_leaving(@root_lock, @key, id)
}
