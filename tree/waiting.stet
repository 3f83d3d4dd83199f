// What a member asks of the root while it polls or waits. waiter.stet decides how it sleeps.

part of tree

// Reads the root once.
pub fn Tree.news(self, id: MemberId, round: Round) -> News? {
  Locks.news(@root_lock, @key, id, round)
}

pub fn Tree.line_up(self, id: MemberId, position: Position) -> Turn {
  Locks.line_up(@root_lock, @key, id, position)
}

pub fn Tree.check(self, id: MemberId, round: Round, duty: Duty) -> Release? {
  Locks.check(@root_lock, @key, id, round, duty)
}

pub fn Tree.withdraw(self, round: Round, duty: Duty) -> Bells {
  Locks.withdraw(@root_lock, @key, round, duty)
}

pub fn Tree.note_missed_watch(self) { Locks.note_missed_watch(@root_lock, @key) }
