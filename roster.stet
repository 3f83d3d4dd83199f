// Who the members are, and which seat each has. Nobody changes seats during a round, so one who
// leaves makes a gap. That's filled by a newcomer, or else by the last member as the round ends.
// The seat of one who is replaced passes straight to its successor, unless that has moved up to a
// gap.

import ./layout { Width, depth_of_seat, later_seats_are_no_shallower, levels_above_seat }

// Ids are given out in rising order.
internal type MemberId = Int

// A member that's leaving keeps its seat until its group has heard from it.
internal data Entry { id: MemberId, name: Text, is_leaving: Bool = false }

pub type Roster {
  pub readonly seats: List<Entry?> = [],
  seat_by_id: Map<MemberId, Size> = Map(),
  empty_seats: Heap<Size> = Heap(),
  has_gaps: Bool = false,
  // By seat, who is to take over from a member that's leaving.
  pub readonly successors: Map<Size, Entry> = Map(),
}
  claim every seat, held in @seats {
    if held is some(entry) { @seat_by_id.get(entry.id) == seat }
  }
  claim every id, seat in @seat_by_id { seat < @seats.size and @seats[seat]?.id == id }
  claim @has_gaps or every held in @seats { is_staying(held) }
  // No two members or successors have the same id.
  claim every _, successor in @successors {
    not @seat_by_id.has(successor.id) and not successor.is_leaving
  }
  claim every seat, successor in @successors {
    every other_seat, other in @successors { other.id != successor.id or other_seat == seat }
  }
  claim is_heap(@empty_seats.items(), is_lower)
  claim every seat: Size {
    @empty_seats.items().count_of(seat) == Int(is_empty(@seats, seat))
  }

pub fn Roster.new() -> Roster { Roster {} }

// Returns none if there's no such member, or it's leaving.
pub fn Roster.seat_of(self, id: MemberId) -> Size? {
  claim if result is some(seat) { seat < @seats.size }
  claim every seat, held in @seats { (result == seat) == (is_staying(held) and held?.id == id) }

  seat = try @seat_by_id.get(id)
  if is_staying(@seats[seat]) { seat } else { none }
}

// Whether this is a successor that has yet to be given its seat.
pub spec fn Roster.keeps_seat_for(self, id: MemberId) -> Bool {
  any _, successor in @successors { successor.id == id }
}

pub fn Roster.first_gap(self) -> Size? {
  claim if result is some(gap) { is_empty(@seats, gap) }
  claim every seat, held in @seats { held is not none or (result is some(gap) and gap <= seat) }

  @empty_seats.peek()
}

// Whether a group that's shallower than this seat's has a free seat.
pub fn Roster.has_room_above(self, width: Width, seat: Size) -> Bool {
  claim result == any at, held in @seats {
    held is none and levels_above_seat(width, at) < levels_above_seat(width, seat)
  }

  gap = @first_gap() else return false
  proof later_seats_are_no_shallower(width, gap)
  depth_of_seat(width, gap) < depth_of_seat(width, seat)
}

// Gives a newcomer the first free seat, and returns it.
pub fn Roster.add(edit self, id: MemberId, name: Str) -> Size {
  require not @seat_by_id.has(id)
  proved require not @keeps_seat_for(id)

  claim result == old @seats.size or is_empty(old @seats, result)
  claim every seat in 0..result { (old @seats)[seat] is not none }
  claim @seats.size == max(old @seats.size, result + 1) and @seats[result] == Entry { id, name }
  claim every seat, held in old @seats { seat == result or @seats[seat] == held }

  seat = @empty_seats.pop(is_lower) else @seats.size
  if seat == @seats.size { @seats.push(none) }
  @seats[seat] = Entry { id, name }
  @seat_by_id[id] = seat
  seat
}

// Marks a member as leaving, and returns its seat. Returns none if it no longer has one.
pub fn Roster.start_leaving(edit self, id: MemberId) -> Size? {
  claim if result is some(seat) { seat < @seats.size }
  claim every seat, held in old @seats { (result == seat) == (held?.id == id) }
  claim @seats.size == old @seats.size
  claim every seat, held in old @seats {
    @seats[seat]
      == if held is some(entry) and entry.id == id {
        Entry { ..entry, is_leaving: true }
      } else {
        held
      }
  }

  seat = try @seat_by_id.get(id)
  edit entry = @seats[seat] else panic("a member's seat isn't empty")
  entry.is_leaving = true
  @has_gaps = true
  seat
}

// Marks a member as leaving, and keeps its seat for a successor.
pub fn Roster.start_replacing(edit self, id: MemberId, successor: MemberId, name: Str) {
  require not @seat_by_id.has(successor)
  proved require not @keeps_seat_for(successor)

  seat = @start_leaving(id) else panic("only a member can be replaced")
  @successors[seat] = Entry { id: successor, name }
}

// Gives a leaver's seat to its successor, or else frees it, unless that has been done.
pub fn Roster.finish_leaving(edit self, id: MemberId) {
  claim @seats.size == old @seats.size
  claim every seat, held in old @seats {
    @seats[seat] == if held?.id == id { (old @successors).get(seat) } else { held }
  }

  claim every seat: Size {
    @successors.get(seat)
      == if (old @seats).get(seat) is some(held) and held?.id == id {
        none
      } else {
        (old @successors).get(seat)
      }
  }

  seat = @seat_by_id.swap_remove(id) else return
  if @successors.swap_remove(seat) is some(successor) {
    @seat_by_id[successor.id] = seat
    @seats[seat] = successor
    return
  }

  @seats[seat] = none
  @empty_seats.push(seat, is_lower)
  @has_gaps = true
}

// Returns the seats as users see them, in which a successor is a member from the start.
pub fn Roster.with_successors_seated(self) -> List<Entry?> {
  claim result.size == @seats.size
  claim every seat, held in @seats {
    result[seat] == if @successors.has(seat) { @successors.get(seat) } else { held }
  }

  var seats = @seats
  for seat, successor in @successors {
    invariant seats.size == @seats.size and every at, held in @seats {
      seats[at]
        == if @successors.has(at) and not _rest.has(at) { @successors.get(at) } else { held }
    }

    seats[seat] = successor
  }

  seats
}

// Drops the leavers, and moves the last members into the gaps.
pub fn Roster.close_gaps(edit self) {
  claim every held in @seats { is_staying(held) }
  claim @seats.size == (old @seats).count(is_staying)

  // They're the same members as before.
  claim every held in @seats { (old @seats).has(held) }
  claim every held in old @seats { not is_staying(held) or @seats.has(held) }

  if not @has_gaps { return }

  for seat in reverse 0..@seats.size {
    invariant seat <= @seats.size and every later in seat..@seats.size { is_staying(@seats[later]) }
    invariant @seats.count(is_staying) == (old @seats).count(is_staying)
    invariant every held in @seats { (old @seats).has(held) }
    invariant every held in old @seats { not is_staying(held) or @seats.has(held) }
    invariant every at, held in @seats {
      if held is some(entry) { @seat_by_id.get(entry.id) == at }
    }

    invariant every id, at in @seat_by_id { at < @seats.size and @seats[at]?.id == id }

    if is_staying(@seats[seat]) { continue }
    if @seats.swap_remove(seat) is some(leaver) { _ = @seat_by_id.swap_remove(leaver.id) }
    if seat < @seats.size and @seats[seat] is some(moved) { @seat_by_id[moved.id] = seat }
  }

  @empty_seats.clear()
  @has_gaps = false
}

// A member's line on a roll. Only its group knows whether it has arrived, so that's filled in
// later.
internal data RollLine { id: MemberId, name: Text, seat: Size, has_arrived: Bool = false }

pub fn line_of(take entry: Entry, seat: Size) -> RollLine {
  RollLine { id: entry.id, name: take entry.name, seat }
}

// Returns a line for each member that's staying, in the order in which they joined.
pub fn in_joining_order(take seats: List<Entry?>) -> List<RollLine> {
  claim result.size == (old seats).count(is_staying)
  claim every line in result {
    line.seat < (old seats).size
      and (old seats)[line.seat] == Entry { id: line.id, name: line.name }
      and not line.has_arrived
  }

  claim every seat, held in old seats {
    if held is some(entry) and not entry.is_leaving {
      result.has(RollLine { id: entry.id, name: entry.name, seat })
    }
  }

  claim every at in 1..result.size { result[at - 1].id <= result[at].id }

  var found = List<RollLine>()
  found.reserve(seats.size)
  for seat, held in take seats {
    entry = take held else continue
    if not entry.is_leaving { found.push(line_of(entry, seat)) }
  }

  found.sort_by_int(line => line.id)
  found
}

pub fn is_staying(seat: Entry?) -> Bool { seat is some(entry) and not entry.is_leaving }

fn is_lower(a: Size, b: Size) -> Bool { a < b }

spec fn is_empty(seats: [Entry?], seat: Int) -> Bool {
  0 <= seat < seats.size and seats[seat] is none
}
