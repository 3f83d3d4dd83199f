// How far a round's dismissal has got. That's kept at the root, and not by the task that began it,
// so that any other can carry on from there. tree/dismissing.stet explains the stages.

import ./board { Board }
import ./group { Cutoff, Round }
import ./layout { Width, group_count }
import ./roster { Entry, MemberId }

// That's about a millisecond's work, which fits in any CPU limit.
const seats_per_batch = 1024

// Joins can be quicker than dismissals, so a flood of them mustn't have the whole of a pass. The
// round is sealed early once more than this many have joined.
const most_newcomers = 1024

// A seat's entry without its name, which would take longer to copy than all the rest.
internal data Occupant { id: MemberId, is_leaving: Bool }

fn occupant_of(held: Entry?) -> Occupant? {
  held.map(entry => Occupant { id: entry.id, is_leaving: entry.is_leaving })
}

// The groups from `first_group` up to `end_group`, and who has their seats.
internal data Batch {
  number: Size,
  cutoff: Cutoff,
  first_group: Size,
  end_group: Size,
  entries: List<Occupant?>,
  // How many seats the whole tree has.
  seat_count: Size,
}

pub fn Batch.entries_of(self, width: Width, group: Size) -> [Occupant?] {
  @entries[(group - @first_group) * width..].first_items(width)
}

internal data Sweep {
  groups_left: Size = 0,
  batches_done: Size = 0,
  // The latest member's id as it began.
  last_id: MemberId = 0,
  is_abandoned: Bool = false,
}

pub fn Sweep.new(width: Width, board: Board) -> Sweep {
  Sweep { groups_left: group_count(width, board.roster.seats.size), last_id: board.last_id }
}

// Everyone is given the same batch until someone has finished it. Returns none if the round isn't
// dismissing.
pub fn Sweep.next_batch(self, width: Width, board: Board, round: Round) -> Batch? {
  cutoff = try board.cutoff(round)
  seats = board.roster.seats
  first_group = @first_in_batch(width)
  entries = seats[first_group * width..min(@groups_left * width, seats.size)].map(occupant_of)
  Batch {
    number: @batches_done,
    cutoff,
    first_group,
    end_group: @groups_left,
    entries,
    seat_count: seats.size,
  }
}

// Moves on from a batch, unless someone else has. After the root's, it seals the round and starts
// again, for those who have joined in the meantime.
pub fn Sweep.finish_batch(edit self, width: Width, edit board: Board, round: Round, number: Size) {
  if board.cutoff(round) is none or number != @batches_done { return }
  @batches_done += 1
  @groups_left = @first_in_batch(width)
  if @groups_left == 0 or board.last_id - @last_id > most_newcomers { board.seal(round) }
  if @groups_left == 0 { @groups_left = group_count(width, board.roster.seats.size) }
}

fn Sweep.first_in_batch(self, width: Width) -> Size {
  max(@groups_left - seats_per_batch / width, 0)
}
