// How dropped barriers ended. An owner often drops one as soon as it has the last total or has
// broken it, before the other members have woken, and they have to be told what it was told.
//
// A `Member` is a plain value, so there's no knowing when the last one has asked. Each lock
// therefore remembers only its latest few barriers.

import tasks { Notify }
import ./board { Board, Broken, Outcome, Position, Summary }
import ./group { Round }
import ./roster { MemberId }

// `round` is the one that never ended.
internal data Ending {
  round: Round,
  last: Summary,
  partings: Map<MemberId, Outcome>,
  reason: Broken,
  most_seats: Size,
}

pub fn ending_of(board: Board) -> Ending {
  // Dropping a barrier keeps its last summary, and any reason for which it had broken.
  claim result.round == board.round and identical(result.last, board.last)
  claim identical(result.partings, board.partings)
  claim if board.broken is some(reason) { result.reason == reason }

  Ending {
    round: board.round,
    last: board.last,
    partings: board.partings,
    reason: board.broken else :closed,
    most_seats: board.most_seats,
  }
}

pub fn Ending.outcome(self, id: MemberId, round: Round) -> Outcome fails Broken {
  claim if round == @round - 1 {
    succeeds and identical(result.summary, @last)
  } else if @partings.get(id) is some(parting) and round == parting.next.round - 1 {
    succeeds and identical(result, parting)
  } else {
    fails Broken(told) and told == @reason
  }

  if round != @round - 1 {
    if @partings.get(id) is some(parting) and round == parting.next.round - 1 { return parting }
    fail @reason
  }

  Outcome { summary: @last, next: Position.placeholder(@round) }
}

internal type Endings {
  capacity: Size,
  by_key: Map<Notify, Ending> = Map(),
  oldest_first: Deque<Notify> = Deque(),
}

pub fn Endings.new(capacity: Size) -> Endings { Endings { capacity } }

pub fn Endings.add(edit self, key: Notify, take ending: Ending) {
  @by_key[key] = ending
  @oldest_first.push_back(key)
  if @oldest_first.size > @capacity and @oldest_first.pop_front() is some(oldest) {
    _ = @by_key.swap_remove(oldest)
  }
}

// All that's known of a forgotten barrier is that it was closed.
pub fn Endings.get(self, key: Notify) -> read Ending fails Broken {
  @by_key.get(key) else fail Broken.closed
}
